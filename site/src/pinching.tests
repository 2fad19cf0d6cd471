// Two fingers on a phone, wherever they land. Places are in pixels.
import shading { Vec2, vec2 }
import test_tabs { BrowserTab, becomes_true, css, wait }
import ./helpers/browsing { hopper, open_phone, open_survey, pixel_of, spread }
import ./helpers/touching { lift_both, pinch, put_down, touch }

with test_tabs

fn scoop_a_little(tab: BrowserTab) {
  put_down(tab, 1, vec2(203, 427))
  wait(500ms)
  tab.finger_up()
  expect hopper(tab) != ["Hopper 0%"]
}

test "a finger waits a moment before it digs, in case it starts a pinch, and a mouse doesn't" {
  set_time_limit(8m)
  tab = open_phone(360, 640)
  tab.set_frame_rate(50)
  wait(500ms)
  for (time, digs) in [(100ms, false), (300ms, true)] {
    put_down(tab, 1, vec2(203, 427))
    wait(time)
    tab.finger_up()
    expect tab.is_enabled("Undo") == digs and (hopper(tab) != ["Hopper 0%"]) == digs
  }

  tab.tap("Undo")
  expect hopper(tab) == ["Hopper 0%"]
  tab.point_at(css("canvas"), 203.0, 427.0)
  tab.pointer_down()
  wait(100ms)
  tab.pointer_up()
  expect tab.is_enabled("Undo") and hopper(tab) != ["Hopper 0%"]
}

test "a pinch with a finger on a label zooms the chart, and neither dredges nor opens a survey" {
  set_time_limit(8m)
  (tab, water, label) = (open_phone(360, 640), vec2(190, 277), vec2(270, 277))
  scoop_a_little(tab)
  (load, whole) = (hopper(tab), spread(tab, :highwick, :marram))
  if each(true, false) { pinch(tab, water, label, 32) } else { pinch(tab, label, water, 32) }
  expect hopper(tab) == load and tab.count(css(".survey")) == 0

  // The fingers were 80 pixels apart, and now they're 144.
  expect (spread(tab, :highwick, :marram) / whole - 1.8).abs() < 0.01
  tab.tap("Undo")
  expect hopper(tab) == ["Hopper 0%"]
}

test "a pinch with a finger on a panel moves no sand, and leaves the last use to be undone" {
  set_time_limit(8m)
  tab = open_phone(360, 640)
  scoop_a_little(tab)
  load = hopper(tab)
  pinch(tab, vec2(180, 430), vec2(180, 555), 32)
  expect hopper(tab) == load
  pinch(tab, vec2(200, 360), vec2(300, 25), 32)
  expect hopper(tab) == load

  // A pinch may have zoomed Highwick's label off the screen.
  tab.press("0")
  open_survey(tab, :highwick)
  pinch(tab, vec2(180, 400), vec2(180, 460), 32)
  expect hopper(tab) == load
  tab.tap("Undo")
  expect hopper(tab) == ["Hopper 0%"]
}

// The middle of every element that the page has drawn, whatever it is.
fn places_to_land(tab: BrowserTab) -> List<Vec2> {
  parts = tab.bounding_boxes(css("canvas, .panel, main p, main button"))
  middles = parts.map(box => vec2(F32(box.x + box.width / 2.0), F32(box.y + box.height / 2.0)))
  expect middles.size >= 25
  middles
}

test "no sand moves while two fingers are down, wherever the other lands and whichever is first" {
  set_time_limit(20m)
  (width, height) = each((360, 640), (740, 360), (1152, 648))
  tab = open_phone(width, height)
  bank = pixel_of(tab, vec2(84, 46))
  open_survey(tab, :kingsreach)
  tab.click("Send for one")
  for other in places_to_land(tab) {
    put_down(tab, 2, other)
    put_down(tab, 1, bank)
    wait(500ms)
    lift_both(tab)
    expect hopper(tab) == ["Hopper 0%"]

    // Now that both are up, one digs until the other joins it.
    put_down(tab, 1, bank)
    wait(500ms)
    put_down(tab, 2, other)
    load = hopper(tab)
    wait(500ms)
    expect load != ["Hopper 0%"] and hopper(tab) == load
    lift_both(tab)
    tab.tap("Undo")
    expect hopper(tab) == ["Hopper 0%"] and tab.texts(css(".survey h2")) == ["Kingsreach"]
  }
}

test "a finger that's lifted from a panel that has gone, or is interrupted, no longer counts" {
  set_time_limit(8m)
  (tab, is_interrupted) = (open_phone(360, 640), each(true, false))
  open_survey(tab, :highwick)
  put_down(tab, 2, vec2(180, 460))
  tab.press("escape")
  put_down(tab, 1, vec2(203, 427))
  wait(500ms)
  expect hopper(tab) == ["Hopper 0%"] and tab.count(css(".survey")) == 0
  if is_interrupted { tab.cancel_touch() } else { lift_both(tab) }

  scoop_a_little(tab)
}

test "a finger on a port's news counts too" {
  set_time_limit(12m)
  tab = open_phone(360, 640)
  touch(tab, vec2(142.5, 26.5), time: 1500ms)
  tab.click("Hurry the tide")
  expect becomes_true(45s, () => tab.count(css(".toast")) == 1)
  tab.click("Pause the tide")

  load = hopper(tab)
  put_down(tab, 2, vec2(40, 20), within: ".toast")
  put_down(tab, 1, vec2(203, 427))
  wait(500ms)
  expect hopper(tab) == load and load != ["Hopper 100%"]
}
