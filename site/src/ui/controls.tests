import test_tabs { BrowserTab, css }
import ../looking { open_estuary }

with test_tabs

test "the tide stays paused while P is held down" {
  set_time_limit(8m)
  tab = open_estuary()
  tab.key_down("p")
  tab.key_repeat("p")
  expect tab.attribute("Pause the tide", "aria-pressed") == "true"
}

// It moves whenever the chart does.
fn label_x(tab: BrowserTab) -> F64 { tab.bounding_boxes(css(".port"))[0].x }

test "the plus key still zooms after a button has been pressed" {
  set_time_limit(8m)
  tab = open_estuary()
  tab.click("Dump")
  before = label_x(tab)
  tab.press("+")
  expect label_x(tab) < before - 50.0
}
