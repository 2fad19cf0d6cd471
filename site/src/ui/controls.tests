import shading { vec2 }
import test_tabs { BoundingBox, BrowserTab, css, wait }
import ../helpers/browsing {
  color, draw, hold, hopper, is_red, is_sand, is_water, open_estuary, open_survey, point,
}

with test_tabs

test "the tide stays paused while P is held down" {
  set_time_limit(8m)
  tab = open_estuary()
  tab.key_down("p")
  tab.key_repeat("p")
  expect tab.attribute("Pause the tide", "aria-pressed") == "true"
}

// It moves whenever the chart does.
fn label_x(tab: BrowserTab) -> F64 { tab.bounding_boxes(css(".port"))[0].x }

test "the plus key still zooms after a button has been pressed" {
  set_time_limit(8m)
  tab = open_estuary()
  tab.click("Dump")
  before = label_x(tab)
  tab.press("+")
  expect label_x(tab) < before - 50.0
}

// The buttons that are down, and whether the help is open.
fn choices(tab: BrowserTab) -> (List<BoundingBox>, Int) {
  (tab.bounding_boxes(css("[aria-pressed=true]")), tab.count(css("dialog")))
}

test "holding any command's key does just what pressing it does" {
  set_time_limit(8m)
  tab = open_estuary()
  for command in commands {
    keys = command.keys.replace("mod", "ctrl").split('+').list()
    for key in keys { tab.key_down(key) }
    pressed = choices(tab)
    for _ in 0..3 {
      tab.key_repeat(keys[keys.size - 1])
      expect choices(tab) == pressed
    }

    for key in keys { tab.key_up(key) }
  }
}

test "wherever Tab has put the focus, the keys zoom and move the chart" {
  set_time_limit(8m)
  tab = open_estuary()
  whole = label_x(tab)
  expect tab.count(css("button")) >= 9
  for _ in 0..tab.count(css("button")) {
    tab.press("tab")
    tab.press("+")
    zoomed = label_x(tab)
    tab.press("right")
    expect label_x(tab) < zoomed < whole
    tab.press("0")
    expect label_x(tab) == whole
  }
}

// ## Undo

test "Undo brings back Highwick's bar, its target and its survey, while the tide is paused" {
  set_time_limit(8m)
  (tab, row) = (open_estuary(), css(".survey [aria-pressed=true]"))
  tab.press("p")
  expect tab.is_disabled("Undo")
  open_survey(tab, :highwick)
  hold(tab, vec2(142.5, 26.5), 1s)
  expect tab.is_visible("Hopper 39%")
    and tab.texts(row) == ["Container ship Open 1 h 50 min a tide"]
  expect not tab.has_text(css(".dredger p"), "Fair Isle")

  tab.click("Undo")
  expect tab.is_visible("Hopper 0%") and tab.texts(row) == ["Container ship Barred"]
  expect tab.is_visible("Up to 1.3 m to dig.") and tab.is_disabled("Undo")
  expect tab.has_text(css(".dredger p"), "The Fair Isle can't reach Highwick.")
  draw(tab)
  expect is_red(color(tab, 142.5, 26.5))

  // The keys are still heard, though the button that had the focus is disabled.
  tab.press("escape")
  expect tab.count(css(".survey")) == 0
}

test "Ctrl+Z fills a pond again, but not while the dredger is held down" {
  set_time_limit(8m)
  tab = open_estuary()
  tab.press("p")
  hold(tab, vec2(132, 96), 250ms)
  load = hopper(tab)
  point(tab, vec2(54, 64))
  tab.pointer_down()
  wait(3s)
  tab.press("ctrl+z")
  expect tab.is_visible("Hopper 100%") and tab.is_disabled("Undo")

  tab.pointer_up()
  for other_key in ["z", "ctrl+shift+z"] { tab.press(other_key) }
  draw(tab)
  expect is_water(color(tab, 54, 64)) and tab.attribute("Dump", "aria-pressed") == "true"

  for _ in 0..2 { tab.press("ctrl+z") }
  draw(tab)
  expect is_sand(color(tab, 54, 64)) and tab.attribute("Scoop", "aria-pressed") == "true"
  expect hopper(tab) == load and load != ["Hopper 0%"]
}

test "Cmd+Z undoes too" {
  set_time_limit(8m)
  tab = open_estuary()
  hold(tab, vec2(54, 64), 1s)
  expect tab.is_visible("Hopper 47%")
  tab.press("meta+z")
  expect tab.is_visible("Hopper 0%")
}

test "an undo that would ground a ship is refused by name, and can be tried again" {
  set_time_limit(8m)
  tab = open_estuary()
  hold(tab, vec2(142.5, 26.5), 1500ms)
  wait(4s)
  load = hopper(tab)
  tab.click("Undo")
  expect tab.texts(css(".dredger .danger"))
    == ["Can't undo now: the sand would ground the Fair Isle."]
  expect hopper(tab) == load and tab.is_enabled("Undo")
}
