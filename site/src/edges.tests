// A window that isn't the chart's shape shows sea and land beyond the chart.
import shading { Vec2, vec2 }
import test_tabs { BrowserTab, TestColor, css, open_blank_tab, wait }
import ./helpers/looking { draw, is_open_water, is_sand, lens_for, open_in }
import ./lens { Lens }

with test_tabs

fn hold_at(tab: BrowserTab, lens: Lens, at: Vec2) {
  pixel = lens.to_window(at)
  tab.point_at(css("canvas"), F64(pixel.x), F64(pixel.y))
  tab.pointer_down()
  wait(3s)
  tab.pointer_up()
}

// It takes three loads, which come from this row of the northern bank.
fn build_island(tab: BrowserTab, lens: Lens, at: Vec2, row: F32) {
  for load in 0..3 {
    hold_at(tab, lens, vec2(F32(52 + load * 6), row))
    hold_at(tab, lens, at)
  }
}

fn color_of(tab: BrowserTab, lens: Lens, at: Vec2) -> TestColor {
  pixel = lens.to_window(at)
  tab.color_at(css("canvas"), F64(pixel.x), F64(pixel.y))
}

test "an island at the sea's edge doesn't run on to the side of a wide window" {
  set_time_limit(8m)
  (tab, lens) = (open_blank_tab(), lens_for(1000, 400))
  open_in(tab, 1000, 400)
  tab.press("p")
  build_island(tab, lens, vec2(1, 44), 16)
  draw(tab)
  expect is_sand(color_of(tab, lens, vec2(1, 44)))
  expect is_open_water(color_of(tab, lens, vec2(-20, 44)))
}

// The chart is turned in this window, and has room on every side.
test "whichever edge sand is heaped on, the sea all round beyond the chart stays open" {
  set_time_limit(8m)
  (tab, lens) = (open_blank_tab(), lens_for(500, 600))
  open_in(tab, 500, 600)
  tab.press("p")
  islands = [vec2(1, 1), vec2(18, 1), vec2(1, 107), vec2(18, 107)]
  for k, at in islands { build_island(tab, lens, at, F32([12, 19, 64, 86][k])) }
  draw(tab)
  for at in islands { expect is_sand(color_of(tab, lens, at)) }

  for x in -4..25 {
    for y in [-4, 112] {
      expect is_open_water(color_of(tab, lens, vec2(F32(x), F32(y))))
    }
  }

  for y in -4..112 { expect is_open_water(color_of(tab, lens, vec2(-4, F32(y)))) }
}
