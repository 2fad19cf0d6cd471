import shading { vec2 }
import test_tabs { BrowserTab, css, wait }
import ../helpers/browsing { color, draw, hold, is_sand, is_water, open_estuary, point, spread }

// A test's tab can click the right button, but can't hold it down. So this tests which tool it
// takes, and the page's tests hold Shift, which does the same.
test "the right button and Shift use the other tool" {
  (chosen, other) = each((Tool.scoop, Tool.dump), (Tool.dump, Tool.scoop))
  expect tool_for(PointerEvent { button: 0 }, chosen) == chosen
  expect tool_for(PointerEvent { button: 2 }, chosen) == other
  expect tool_for(PointerEvent { button: 0, shift: true }, chosen) == other
}

fn is_chosen(tab: BrowserTab, tool: Str) -> Bool { tab.attribute(tool, "aria-pressed") == "true" }

test "the other tool puts back what was scooped, and a right click works the dredger"
    with test_tabs {
  set_time_limit(8m)
  tab = open_estuary()
  tab.press("p")
  hold(tab, vec2(54, 64), 500ms)
  expect not tab.is_visible("Hopper 0%") and is_chosen(tab, "Scoop")

  tab.key_down("shift")
  hold(tab, vec2(20, 5), 2s)
  tab.key_up("shift")
  expect tab.is_visible("Hopper 0%") and is_chosen(tab, "Scoop")

  // Only letting go of the dredger changes the tool for an empty hopper.
  tab.click("Dump")
  point(tab, vec2(20, 5))
  expect is_chosen(tab, "Dump")
  tab.right_click(css("canvas"))
  expect is_chosen(tab, "Scoop")
}

// A test's tab turns the wheel over the middle of the canvas, which is at (96, 54).
test "the wheel zooms in five times at most, and out as far as the whole chart" with test_tabs {
  set_time_limit(8m)
  tab = open_estuary()
  tab.press("p")
  draw(tab)
  whole = spread(tab, :marram, :saltings)

  // Five times as far from the middle as this bank, there's only sea.
  expect is_sand(color(tab, 84, 46)) and is_water(color(tab, 36, 14))
  for _ in 0..20 { tab.scroll_by(css("canvas"), 0.0, -200.0) }
  draw(tab)
  expect (spread(tab, :marram, :saltings) - whole * 5.0).abs() < 1.0 and tab.is_visible("Hopper 0%")
  expect is_sand(color(tab, 36, 14))

  // The dredger works on the place that's now under the pointer.
  hold(tab, vec2(36, 14), 3s)
  for _ in 0..40 { tab.scroll_by(css("canvas"), 0.0, 200.0) }
  draw(tab)
  expect (spread(tab, :marram, :saltings) - whole).abs() < 1.0 and is_water(color(tab, 84, 46))
}

// Holds the pointer down on dry land at (180, 20), and doesn't move it again.
fn hold_on_a_field(tab: BrowserTab) {
  point(tab, vec2(180, 20))
  tab.pointer_down()
  wait(500ms)
  expect tab.is_visible("There's no sand in reach there.") and tab.is_visible("Hopper 0%")
}

test "the dredger stays under the pointer when a key zooms the chart" with test_tabs {
  set_time_limit(8m)
  tab = open_estuary()
  hold_on_a_field(tab)
  for _ in 0..2 { tab.press("+") }
  wait(5s)
  expect tab.is_visible("Hopper 100%")
}

type ChartMove = zoom_in | pan | resize

// Each move brings sand under the pointer, with no event from the pointer itself.
test "however the chart moves, the dredger works on what has come under the pointer"
    with test_tabs {
  set_time_limit(8m)
  (tab, chart_move) = (open_estuary(), each(ChartMove.all))
  if chart_move == :pan {
    for key in ["+"] + List.filled(5, "right") { tab.press(key) }
  }

  hold_on_a_field(tab)
  match chart_move {
    :zoom_in => for _ in 0..3 { tab.press("+") }
    :pan => for _ in 0..5 { tab.press("left") }
    :resize => tab.resize(1600, 540)
  }

  wait(5s)
  expect tab.is_visible("Hopper 100%")
}
