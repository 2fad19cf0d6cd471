// A window that isn't the chart's shape shows sea and land beyond the chart.
import shading { Vec2, vec2 }
import test_tabs { BrowserTab }
import ./helpers/browsing { color_of_place, draw, hold, is_open_water, is_sand, open_in }

with test_tabs

// It takes three loads, which come from this row of the northern bank.
fn build_island(tab: BrowserTab, at: Vec2, row: F32) {
  for load in 0..3 {
    hold(tab, vec2(F32(52 + load * 6), row), 3s)
    hold(tab, at, 3s)
  }
}

test "an island at the sea's edge doesn't run on to the side of a wide window" {
  set_time_limit(8m)
  tab = open_in(1000, 400)
  tab.press("p")
  build_island(tab, vec2(1, 44), 16)
  draw(tab)
  expect is_sand(color_of_place(tab, vec2(1, 44)))
  expect is_open_water(color_of_place(tab, vec2(-20, 44)))
}

// The chart is turned in this window, and has room on every side.
test "whichever edge sand is heaped on, the sea all round beyond the chart stays open" {
  set_time_limit(8m)
  tab = open_in(500, 600)
  tab.press("p")
  islands = [vec2(1, 1), vec2(18, 1), vec2(1, 107), vec2(18, 107)]
  for k, at in islands { build_island(tab, at, F32([12, 19, 64, 86][k])) }
  draw(tab)
  for at in islands { expect is_sand(color_of_place(tab, at)) }

  for x in -4..25 {
    for y in [-4, 112] {
      expect is_open_water(color_of_place(tab, vec2(F32(x), F32(y))))
    }
  }

  for y in -4..112 { expect is_open_water(color_of_place(tab, vec2(-4, F32(y)))) }
}
