// Looks in the picture for the tide's crest, the foam and the lighthouses.
import shading { Vec2, direction, vec2 }
import test_tabs { BrowserTab, TestColor, wait }
import ./helpers/browsing {
  brightness, color, color_of_place, draw, is_sand, is_water, open_estuary, twin_after,
}
import ./rules/grid
import ./rules/tide { period }

with test_tabs

// No ship comes this far north.
const empty_row = 10

// The column of the palest water in that row, out at sea.
fn crest_column(tab: BrowserTab) -> Int {
  pixels = List.filled_by(150, k => (color(tab, F64(k) * 0.2, F64(empty_row) + 0.5).g, k / 5))
  (palest, column) = pixels.max() else panic("it's empty")
  expect pixels.count(((green, _)) => green + 25 < palest) > 110
  column
}

fn ticks_from_high_water(seconds: F64, column: Int) -> Int {
  harbor = twin_after(seconds).harbor
  since = harbor.tide.phase(empty_row * grid.width + column, harbor.now)
  min(since, period - since)
}

test "the pale crest is where the rules have high water, and it runs inland" {
  set_time_limit(8m)
  tab = open_estuary()
  wait(15s)
  draw(tab)
  first = crest_column(tab)
  expect ticks_from_high_water(16.0, first) <= 3

  wait(1500ms)
  draw(tab)
  later = crest_column(tab)
  expect ticks_from_high_water(18.0, later) <= 3 and later > first + 10
}

// The pixels down a column of open sea that are paler than those on both sides of them. The crest
// runs down the column, so it makes none.
fn flecks_in(tab: BrowserTab, x: F64) -> Int {
  reds = List.filled_by(60, k => color(tab, x, 1.0 + F64(k) * 0.2).r)
  List.filled_by(56, k => reds[k + 2] - max(reds[k], reds[k + 4])).count(gain => gain >= 4)
}

fn is_surf(seen: TestColor) -> Bool { seen.b > 180 and (seen.r - seen.b).abs() < 25 }

test "flecks of foam lie on the sea, and the flood has a line of surf between the sand and the water" {
  set_time_limit(8m)
  tab = open_estuary()
  wait(16s)
  draw(tab)
  flecks = [24.0, 26.0, 28.0, 30.0, 32.0, 34.0].sum(x => flecks_in(tab, x))
  expect 4 <= flecks <= 40

  shore = List.filled_by(50, k => color(tab, 56.0, 6.4 + F64(k) * 0.2))
  edge = shore.find_where(is_surf) else panic("there's no surf")
  expect is_sand(shore[0]) and is_water(shore[49]) and shore.count(is_surf) <= 8
  expect shore[edge + 8..].all(seen => seen.g > seen.r)
}

const headlands: List<Vec2> = [vec2(46.5, 4.5), vec2(48.5, 101.5)]

// How bright it is just outside a lighthouse's gallery, every ten degrees from east toward south.
fn around(tab: BrowserTab, tower: Vec2) -> List<Int> {
  List.filled_by(36, k => color_of_place(tab, tower + direction(F32(k) * 0.174533) * 4).r)
}

fn bearing_of_beam(tab: BrowserTab, tower: Vec2) -> Int {
  reds = around(tab, tower)
  brightest = reds.max() else panic("it's empty")
  expect reds.count(red => red + 30 < brightest) >= 30
  10 * (reds.find(brightest) else panic("it's among them"))
}

test "a lighthouse stands on each headland, and after dark its beam goes round" {
  set_time_limit(8m)
  tab = open_estuary()
  draw(tab)
  for tower in headlands {
    (gallery, lantern) =
      (color_of_place(tab, tower + vec2(0.8, 0)), color_of_place(tab, tower + vec2(0.4, 0)))
    expect brightness(gallery) > 550 and brightness(lantern) < 400
  }

  tab.press("f")
  wait(36s)
  tab.press("p")
  draw(tab)
  before = headlands.map(tower => bearing_of_beam(tab, tower))

  // It turns 40 degrees in a second.
  wait(1500ms)
  draw(tab)
  for k, tower in headlands {
    expect 65 <= (bearing_of_beam(tab, tower) - before[k]).floor_mod(360) <= 95
  }
}
