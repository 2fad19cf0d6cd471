// What one finger does, and what two do, wherever they land.
import shading { Vec2, vec2 }
import test_tabs { BrowserTab, becomes_true, css, wait }
import ./draw/courses
import ./helpers/browsing {
  color_of_pixel, color_of_place, draw, hopper, is_sand, is_water, open_phone, open_survey,
  pixel_of, spread, twin_after,
}
import ./helpers/touching { lift_both, pinch, put_down, touch }

with test_tabs

// ## One finger

test "before any zoom, a finger digs a pond that's centered under it" {
  set_time_limit(8m)
  (tab, bank) = (open_phone(360, 640), vec2(54, 64))
  touch(tab, bank, time: 3s)
  draw(tab)
  for side in [vec2(1, 0), vec2(-1, 0), vec2(0, 1), vec2(0, -1)] {
    expect is_water(color_of_place(tab, bank + side * 1.25))
    expect is_sand(color_of_place(tab, bank + side * 5))
  }
}

test "a finger waits a moment before it digs, in case it starts a pinch, and a mouse doesn't" {
  set_time_limit(8m)
  tab = open_phone(360, 640)
  tab.set_frame_rate(50)
  wait(500ms)
  for (time, digs) in [(100ms, false), (300ms, true)] {
    put_down(tab, 1, vec2(203, 427))
    wait(time)
    tab.finger_up()
    expect tab.is_enabled("Undo") == digs and (hopper(tab) != ["Hopper 0%"]) == digs
  }

  tab.tap("Undo")
  expect hopper(tab) == ["Hopper 0%"]
  tab.point_at(css("canvas"), 203.0, 427.0)
  tab.pointer_down()
  wait(100ms)
  tab.pointer_up()
  expect tab.is_enabled("Undo") and hopper(tab) != ["Hopper 0%"]
}

test "a finger on a mark digs it even under a ship, whose card comes up once the survey is closed" {
  set_time_limit(8m)
  tab = open_phone(360, 640)
  var twin = twin_after(0.5)
  twin.open_survey(:eelfleet)
  marks = courses.mark_discs(twin).map(mark => mark.center)
  at = marks.last_where(mark => twin.ship_near(mark) is not none) else panic("a ship is on the bar")

  open_survey(tab, :eelfleet)
  touch(tab, at, time: 500ms)
  expect not tab.is_visible("Hopper 0%") and tab.count(css(".ship-card")) == 0

  tab.click("Close the survey")
  touch(tab, at)
  expect tab.count(css(".ship-card")) == 1
}

// ## Two fingers

test "on a phone the chart is turned, a pinch zooms without digging, and a finger digs" {
  set_time_limit(8m)
  tab = open_phone(360, 640)
  for panel in tab.bounding_boxes(css(".panel")) {
    expect panel.x >= 0.0 and panel.x + panel.width <= 360.0
  }

  // The bank at (54, 64) is here, and so is the middle of the pinch.
  (bank, right, down) = (vec2(203.75, 407.75), vec2(1, 0), vec2(0, 1))
  draw(tab)
  expect is_water(color_of_pixel(tab, bank + down * 50))
  expect is_sand(color_of_pixel(tab, bank + right * 12))

  pinch(tab, bank - right * 20, bank + right * 20, 80, within: "canvas")
  draw(tab)
  expect is_sand(color_of_pixel(tab, bank + down * 50)) and tab.is_visible("Hopper 0%")

  touch(tab, vec2(54, 64), time: 3s)
  draw(tab)
  expect is_water(color_of_pixel(tab, bank)) and tab.is_visible("Hopper 100%")
}

test "a finger's slip is undone with a tap, even after a pinch" {
  set_time_limit(8m)
  tab = open_phone(360, 640)
  touch(tab, vec2(54, 64), time: 1s)
  bank = pixel_of(tab, vec2(54, 64))
  pinch(tab, bank - vec2(20, 0), bank + vec2(20, 0), 0, within: "canvas")
  expect not tab.is_visible("Hopper 0%")
  tab.tap("Undo")
  expect tab.is_visible("Hopper 0%") and tab.is_disabled("Undo")
}

fn scoop_a_little(tab: BrowserTab) {
  put_down(tab, 1, vec2(203, 427))
  wait(500ms)
  tab.finger_up()
  expect hopper(tab) != ["Hopper 0%"]
}

test "a pinch with a finger on a label zooms the chart, and neither dredges nor opens a survey" {
  set_time_limit(8m)
  (tab, water, label) = (open_phone(360, 640), vec2(190, 277), vec2(270, 277))
  scoop_a_little(tab)
  (load, whole) = (hopper(tab), spread(tab, :highwick, :marram))
  if each(true, false) { pinch(tab, water, label, 32) } else { pinch(tab, label, water, 32) }
  expect hopper(tab) == load and tab.count(css(".survey")) == 0

  // The fingers were 80 pixels apart, and now they're 144.
  expect (spread(tab, :highwick, :marram) / whole - 1.8).abs() < 0.01
  tab.tap("Undo")
  expect hopper(tab) == ["Hopper 0%"]
}

test "a pinch with a finger on a panel moves no sand, and leaves the last use to be undone" {
  set_time_limit(8m)
  tab = open_phone(360, 640)
  scoop_a_little(tab)
  load = hopper(tab)
  pinch(tab, vec2(180, 430), vec2(180, 555), 32)
  expect hopper(tab) == load
  pinch(tab, vec2(200, 360), vec2(300, 25), 32)
  expect hopper(tab) == load

  // A pinch may have zoomed Highwick's label off the screen.
  tab.press("0")
  open_survey(tab, :highwick)
  pinch(tab, vec2(180, 400), vec2(180, 460), 32)
  expect hopper(tab) == load
  tab.tap("Undo")
  expect hopper(tab) == ["Hopper 0%"]
}

// The middle of every element that the page has drawn, whatever it is.
fn places_to_land(tab: BrowserTab) -> List<Vec2> {
  parts = tab.bounding_boxes(css("canvas, .panel, main p, main button"))
  middles = parts.map(box => vec2(F32(box.x + box.width / 2.0), F32(box.y + box.height / 2.0)))
  expect middles.size >= 25
  middles
}

test "no sand moves while two fingers are down, wherever the other lands and whichever is first" {
  set_time_limit(20m)
  (width, height) = each((360, 640), (740, 360), (1152, 648))
  tab = open_phone(width, height)
  bank = pixel_of(tab, vec2(84, 46))
  open_survey(tab, :kingsreach)
  tab.click("Send for one")
  for other in places_to_land(tab) {
    put_down(tab, 2, other)
    put_down(tab, 1, bank)
    wait(500ms)
    lift_both(tab)
    expect hopper(tab) == ["Hopper 0%"]

    // Now that both are up, one digs until the other joins it.
    put_down(tab, 1, bank)
    wait(500ms)
    put_down(tab, 2, other)
    load = hopper(tab)
    wait(500ms)
    expect load != ["Hopper 0%"] and hopper(tab) == load
    lift_both(tab)
    tab.tap("Undo")
    expect hopper(tab) == ["Hopper 0%"] and tab.texts(css(".survey h2")) == ["Kingsreach"]
  }
}

test "a finger that's lifted from a panel that has gone, or is interrupted, no longer counts" {
  set_time_limit(8m)
  (tab, is_interrupted) = (open_phone(360, 640), each(true, false))
  open_survey(tab, :highwick)
  put_down(tab, 2, vec2(180, 460))
  tab.press("escape")
  put_down(tab, 1, vec2(203, 427))
  wait(500ms)
  expect hopper(tab) == ["Hopper 0%"] and tab.count(css(".survey")) == 0
  if is_interrupted { tab.cancel_touch() } else { lift_both(tab) }

  scoop_a_little(tab)
}

test "a finger on a port's news counts too" {
  set_time_limit(12m)
  tab = open_phone(360, 640)
  touch(tab, vec2(142.5, 26.5), time: 1500ms)
  tab.click("Hurry the tide")
  expect becomes_true(45s, () => tab.count(css(".toast")) == 1)
  tab.click("Pause the tide")

  load = hopper(tab)
  put_down(tab, 2, vec2(40, 20), within: ".toast")
  put_down(tab, 1, vec2(203, 427))
  wait(500ms)
  expect hopper(tab) == load and load != ["Hopper 100%"]
}
