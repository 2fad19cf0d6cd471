import test_tabs { BoundingBox, BrowserTab, css }
import ../looking { open_estuary }

with test_tabs

test "the tide stays paused while P is held down" {
  set_time_limit(8m)
  tab = open_estuary()
  tab.key_down("p")
  tab.key_repeat("p")
  expect tab.attribute("Pause the tide", "aria-pressed") == "true"
}

// It moves whenever the chart does.
fn label_x(tab: BrowserTab) -> F64 { tab.bounding_boxes(css(".port"))[0].x }

test "the plus key still zooms after a button has been pressed" {
  set_time_limit(8m)
  tab = open_estuary()
  tab.click("Dump")
  before = label_x(tab)
  tab.press("+")
  expect label_x(tab) < before - 50.0
}

// The buttons that are down, and whether the help is open.
fn choices(tab: BrowserTab) -> (List<BoundingBox>, Int) {
  (tab.bounding_boxes(css("[aria-pressed=true]")), tab.count(css("dialog")))
}

test "holding any command's key does just what pressing it does" {
  set_time_limit(8m)
  tab = open_estuary()
  for command in commands {
    tab.key_down(command.keys)
    pressed = choices(tab)
    for _ in 0..3 {
      tab.key_repeat(command.keys)
      expect choices(tab) == pressed
    }

    tab.key_up(command.keys)
  }
}

test "wherever Tab has put the focus, the keys zoom and move the chart" {
  set_time_limit(8m)
  tab = open_estuary()
  whole = label_x(tab)
  expect tab.count(css("button")) >= 9
  for _ in 0..tab.count(css("button")) {
    tab.press("tab")
    tab.press("+")
    zoomed = label_x(tab)
    tab.press("right")
    expect label_x(tab) < zoomed < whole
    tab.press("0")
    expect label_x(tab) == whole
  }
}
