// What can be seen in a window of each size, by the boxes that the browser really lays out.
import shading { Vec2, vec2 }
import test_tabs { BoundingBox, BrowserTab, becomes_true, css, wait }
import ./chart/places
import ./chart/ports { Port }
import ./draw/courses
import ./draw/dials
import ./helpers/browsing {
  choose_row, color_of_place, draw, is_outlined, is_red, label_of, lens_of, open_estuary, open_in,
  open_phone, open_survey, twin_after,
}
import ./helpers/playing { place_of, ship_named }
import ./helpers/touching { put_down, touch }
import ./lens { Lens }
import ./shipping/kinds { Kind }
import ./world { World }

with test_tabs

// ## The windows

// They're whole screens, the same with a browser's bars taken off, and two tablets.
const tall_windows: List<(Int, Int)> = [
  (320, 568), (360, 640), (360, 800), (390, 780), (430, 932), (320, 454), (360, 560), (375, 553),
  (320, 700), (600, 960), (768, 1024),
]

// They're the corners of the range, each side of the width at which the ships' key appears, and
// some real phones, with their browsers' bars and without.
const sideways_windows: List<(Int, Int)> = [
  (568, 320), (932, 320), (568, 430), (932, 430), (700, 320), (701, 320), (701, 430), (640, 360),
  (667, 375), (740, 360), (844, 340), (568, 270), (932, 270), (740, 280),
]

// Each pair of these is tried that makes a wide window.
const widths = [568, 630, 700, 701, 800, 959, 960, 1024, 1101, 1301, 1920, 3000]
const heights = [270, 295, 319, 320, 400, 481, 539, 540, 600, 680, 900, 1440]

// The labels follow the window at the next frame.
fn resize(tab: BrowserTab, width: Int, height: Int) {
  tab.resize(width, height)
  wait(500ms)
}

// ## What's in sight

// The square of the window that shows this much of the chart round a place.
fn box_around(lens: Lens, at: Vec2, radius: F32) -> BoundingBox {
  (corner, side) = (lens.to_window(at) - radius * lens.scale(), F64(2 * radius * lens.scale()))
  BoundingBox { x: F64(corner.x), y: F64(corner.y), width: side, height: side }
}

// The box is inside the window, and none of the covers lies on it.
fn expect_in_sight(box: BoundingBox, lens: Lens, covers: [BoundingBox]) {
  expect box.x >= 0.0 and box.x + box.width <= F64(lens.window.x)
  expect box.y >= 0.0 and box.y + box.height <= F64(lens.window.y)
  for cover in covers { expect not box.overlaps(cover) }
}

// Nor do any two of them lie on each other.
fn expect_each_in_sight(boxes: [BoundingBox], lens: Lens, covers: [BoundingBox]) {
  for k, box in boxes { expect_in_sight(box, lens, covers + boxes[..k]) }
}

fn expect_room_for_a_finger(buttons: [BoundingBox]) {
  for button in buttons { expect button.width >= 44.0 and button.height >= 44.0 }
}

fn covers_of(tab: BrowserTab) -> List<BoundingBox> {
  covers = tab.bounding_boxes(css(".title, .top-bar, .dredger"))
  expect covers.size == 3

  // These count too, wherever they've been put.
  covers + tab.bounding_boxes(css(".dredger p, .hopper, .top-bar button, .dredger button"))
}

// A label is this wide once its port has landed millions of tons, at the smallest size of type.
const widest_label = 102.0

fn widened(label: BoundingBox) -> BoundingBox {
  width = max(label.width, widest_label)
  BoundingBox { ..label, x: label.x - (width - label.width) / 2.0, width }
}

// That's the five labels, every anchorage with the widest of dials, and every berth.
fn expect_ports_in_sight(tab: BrowserTab, twin: World) {
  lens = lens_of(tab)
  (covers, labels) = (covers_of(tab), tab.bounding_boxes(css(".port")).map(widened))
  expect labels.size == 5
  expect_each_in_sight(labels, lens, covers)

  widest_dial = dials.radius_for(ship_named(twin, "Fair Isle")) + 0.85
  for cell in ports.anchorages {
    expect_in_sight(box_around(lens, places.center(cell), widest_dial), lens, covers + labels)
  }

  for cell in Port.all.flat_map(port => port.berths()) {
    expect_in_sight(box_around(lens, places.center(cell), 1), lens, covers + labels)
  }
}

fn expect_dial_in_sight(tab: BrowserTab, twin: World, name: Str) {
  (lens, radius) = (lens_of(tab), dials.radius_for(ship_named(twin, name)))
  covers = covers_of(tab) + tab.bounding_boxes(css(".port"))
  expect_in_sight(box_around(lens, place_of(twin, name), radius + 0.85), lens, covers)
}

// It touches each ship that's lying still.
fn expect_cards_in_sight(tab: BrowserTab, twin: World) {
  for ship in twin.traffic.voyages.filter(voyage => voyage.stage is :anchored | :unloading) {
    touch(tab, twin.pose(ship.id).at)
    expect_in_sight(tab.bounding_box(css(".ship-card")), lens_of(tab), covers_of(tab))
  }
}

// The labels are buttons too.
fn expect_buttons_apart(tab: BrowserTab) {
  expect_each_in_sight(tab.bounding_boxes(css("button")), lens_of(tab), [])
}

fn expect_usable_survey(tab: BrowserTab) {
  (lens, panel) = (lens_of(tab), tab.bounding_box(css(".survey")))
  expect_in_sight(panel, lens, tab.bounding_boxes(css(".top-bar, .dredger, .dredger p, .port")))
  expect not tab.overflows_horizontally(css(".survey, .survey button"))

  buttons = tab.bounding_boxes(css(".survey button"))
  expect_room_for_a_finger(buttons)

  // Side by side, the four kinds have a gap between them, and their words stay inside them.
  if lens.is_turned() {
    rows = tab.bounding_boxes(css(".survey .rows button"))
    names = tab.bounding_boxes(css(".survey .rows strong"))
    for k in 1..4 {
      expect rows[k].x - (rows[k - 1].x + rows[k - 1].width) > 3.9
      expect names[k].x - (names[k - 1].x + names[k - 1].width) > 11.9
    }
  }

  expect_each_in_sight(buttons + tab.bounding_boxes(css(".survey h2, .survey p")), lens, [])
}

// ## Which layout a window has

type Arrangement = in_rows | down_the_right

// A level line at this height passes through them all.
fn are_in_a_row(boxes: [BoundingBox], y: F64) -> Bool {
  boxes.all(box => box.y < y < box.y + box.height)
}

test "the buttons go down the right just in a wide window that's under 960 across or 540 high" {
  set_time_limit(8m)
  tab = open_estuary()
  windows: List<(Int, Int, Arrangement)> = [
    (960, 540, :in_rows), (959, 540, :down_the_right), (960, 539, :down_the_right),
    (701, 701, :down_the_right), (701, 702, :in_rows),
  ]

  for (width, height, arrangement) in windows {
    resize(tab, width, height)
    (key, of_tide, of_dredger) = (
      tab.bounding_boxes(css(".kinds button")),
      tab.bounding_boxes(css(".top-bar > button")),
      tab.bounding_boxes(css(".dredger button")),
    )

    expect (key.size, of_tide.size, of_dredger.size) == (4, 3, 3)
    (top, bottom) = (27.0, F64(height) - 27.0)
    if arrangement == :in_rows {
      expect are_in_a_row(key + of_tide, top) and are_in_a_row(of_dredger, bottom)
    } else {
      expect are_in_a_row(key, bottom)
      for button in of_tide + of_dredger {
        expect (button.x, button.width, button.height) == (F64(width) - 46.0, 44.0, 44.0)
      }
    }

    // Once the chart is turned, Saltings is to the right of Marram and not below it.
    (marram, saltings) =
      (tab.bounding_box(label_of(:marram)), tab.bounding_box(label_of(:saltings)))
    expect (saltings.x - marram.x > saltings.y - marram.y) == (height > width)
  }
}

// ## Ports, ships and buttons

test "no tall window hides an anchorage, a dial, a berth, a label or a ship's card" {
  set_time_limit(8m)
  (tab, twin) = (open_phone(360, 640), twin_after(0.5))
  for (width, height) in tall_windows {
    resize(tab, width, height)
    expect_ports_in_sight(tab, twin)
    expect_cards_in_sight(tab, twin)
  }
}

test "no sideways phone hides any of those, shrinks the chart, or has a button too small for a finger" {
  set_time_limit(8m)
  (tab, twin) = (open_phone(640, 360), twin_after(0.5))
  for (width, height) in sideways_windows {
    resize(tab, width, height)
    expect_ports_in_sight(tab, twin)
    expect_cards_in_sight(tab, twin)
    lens = lens_of(tab)
    expect lens.scale() == min(F32(width) / 192, F32(height) / 108)

    (buttons, words) =
      (tab.bounding_boxes(css(".panel button")), css(".title, .dredger p, .hopper"))
    expect buttons.size == (if width > 700 and height >= 320 { 10 } else { 6 })
    expect_room_for_a_finger(buttons)
    expect_each_in_sight(buttons + tab.bounding_boxes(words), lens, [])
  }
}

test "a low window hides no port, and has room for all of a survey's buttons" {
  set_time_limit(12m)
  (twin, has_touch_screen) = (twin_after(0.5), each(true, false))
  tab = open_in(960, 540, has_touch_screen: has_touch_screen)
  tab.press("p")
  windows: List<(Int, Int)> = if has_touch_screen {
    [(568, 270), (667, 275), (740, 280), (740, 304), (932, 270)]
  } else {
    [(568, 481), (640, 500), (701, 481), (800, 500), (1100, 481)]
  }

  for (width, height) in windows {
    resize(tab, width, height)
    expect_ports_in_sight(tab, twin)
    expect_cards_in_sight(tab, twin)
    expect_buttons_apart(tab)

    open_survey(tab, :highwick)
    choose_row(tab, :barge)
    tab.click("Send for one")
    expect tab.count(css(".survey button")) == 7
    expect_usable_survey(tab)
    expect_buttons_apart(tab)
    for button in ["Cancel", "Close the survey"] { tab.click(button) }
  }
}

// Every label has an order on it, and the survey has all of its buttons.
test "in any wide window from 568 by 270 up, the ports are clear and every button can be pressed" {
  set_time_limit(30m)
  (twin, has_touch_screen) = (twin_after(0.5), each(true, false))
  tab = open_in(1152, 648, has_touch_screen: has_touch_screen)
  tab.press("p")
  for port in Port.all {
    open_survey(tab, port)
    if port != :kingsreach { choose_row(tab, :barge) }
    tab.click("Send for one")
  }

  for width in widths {
    for height in heights.filter(tried => tried < width) + [width - 1] {
      tab.resize(width, height)
      wait(250ms)
      expect_ports_in_sight(tab, twin)
      expect_usable_survey(tab)
      expect_buttons_apart(tab)
      if has_touch_screen and height <= 480 {
        expect_room_for_a_finger(tab.bounding_boxes(css(".panel button")))
      }
    }
  }
}

test "a phone shows the five labels, and the Fair Isle, whose card comes up at a touch" {
  set_time_limit(8m)
  (width, height) = each((360, 640), (390, 780))
  tab = open_phone(width, height)
  twin = twin_after(0.5)
  expect_ports_in_sight(tab, twin)
  expect_dial_in_sight(tab, twin, "Fair Isle")

  // The target on her dial is drawn where the lens says that it is.
  (at, radius) = (place_of(twin, "Fair Isle"), dials.radius_for(ship_named(twin, "Fair Isle")))
  draw(tab)
  expect is_red(color_of_place(tab, at - vec2(0, radius)))

  touch(tab, at)
  expect tab.texts(css(".ship-card h2")) == ["Fair Isle"]
}

test "a sideways phone shows the labels, the berths and the Godwit, and a finger digs at the bar" {
  set_time_limit(8m)
  (width, height) = each((568, 320), (640, 360), (740, 360), (932, 430))
  (tab, twin) = (open_phone(width, height), twin_after(0.5))
  expect_ports_in_sight(tab, twin)
  expect_dial_in_sight(tab, twin, "Godwit")
  touch(tab, place_of(twin, "Godwit"))
  expect tab.texts(css(".ship-card h2")) == ["Godwit"]

  // The Fair Isle's card tells how deep the bar is.
  touch(tab, vec2(142.5, 26.5), time: 1s)
  touch(tab, place_of(twin, "Fair Isle"))
  expect tab.texts(css(".ship-card h2")) == ["Fair Isle"] and not tab.is_visible("Hopper 0%")
  expect not tab.has_text(css(".ship-card"), "the marked bar has 6.5 m")
}

test "on a phone that's held sideways and zoomed in, the Avocet's whole card is on the screen" {
  set_time_limit(8m)
  (tab, middle) = (open_phone(844, 340), vec2(422, 170))
  for _ in 0..20 { tab.scroll_by(css("canvas"), 0.0, -200.0) }

  // Each arrow moves the chart by 34 pixels.
  for _ in 0..2 { tab.press("down") }

  var lens = lens_of(tab)
  lens.drag(middle, middle - vec2(0, 68), 5)
  put_down(tab, 1, lens.to_window(place_of(twin_after(0.5), "Avocet")), within: "canvas")
  tab.finger_up()
  expect tab.texts(css(".ship-card h2")) == ["Avocet"]
  expect_in_sight(tab.bounding_box(css(".ship-card")), lens, [])
}

test "Undo is in sight and large enough for a finger, with a survey open or closed" {
  set_time_limit(8m)
  has_touch_screen = each(true, false)
  tab = open_in(960, 540, has_touch_screen: has_touch_screen)
  windows: List<(Int, Int)> = if has_touch_screen {
    tall_windows + sideways_windows
  } else {
    [(1152, 648), (960, 540)]
  }

  for (width, height) in windows {
    resize(tab, width, height)
    for has_survey in [true, false] {
      if has_survey { open_survey(tab, :highwick) } else { tab.press("escape") }
      (undo, lens) = (tab.bounding_box("Undo"), lens_of(tab))
      others = css(".survey, .top-bar, .segmented, .hopper, .dredger p")
      expect_in_sight(undo, lens, tab.bounding_boxes(others))
      expect_in_sight(tab.bounding_box(css(".dredger")), lens, tab.bounding_boxes(css(".port")))
      if has_touch_screen { expect_room_for_a_finger([undo]) }
    }
  }
}

// ## A survey, the news and the help

test "every survey fits the window, and leaves its marks and the dredger's buttons free" {
  set_time_limit(12m)
  (width, height) = each((1152, 648), (360, 640), (568, 320), (740, 360))
  tab = open_in(width, height, has_touch_screen: width < 1000)
  lens = lens_of(tab)
  tab.click("Pause the tide")
  var twin = World(), marks_seen = 0
  for port in Port.all {
    open_survey(tab, port)
    twin.open_survey(port)
    for kind in Kind.all {
      choose_row(tab, kind)
      twin.choose_row(kind)
      if tab.is_enabled("Send for one") { tab.click("Send for one") }
      expect_usable_survey(tab)

      covers = covers_of(tab) + tab.bounding_boxes(css(".survey, .port"))
      for mark in courses.mark_discs(twin) {
        expect_in_sight(box_around(lens, mark.center, mark.width / 2), lens, covers)
        marks_seen += 1
      }
    }
  }

  expect marks_seen == 149

  // This is Saltings' outermost mark for a freighter, which is the nearest of all to the survey.
  choose_row(tab, :freighter)
  mark = vec2(51.5, 77.5)
  draw(tab)
  expect is_outlined(tab, mark, 1)
  for tool in ["Dump", "Scoop"] { tab.click(tool) }
  touch(tab, mark, time: 1s)
  draw(tab)
  expect not is_outlined(tab, mark, 1)

  // Every label now has an order on it.
  tab.click("Close the survey")
  expect tab.texts(css(".order")).size == 5
  expect_ports_in_sight(tab, twin)
}

test "in any small window a survey can be used, and the longest order doesn't make a label too large" {
  set_time_limit(8m)
  tab = open_phone(360, 640)
  open_survey(tab, :kingsreach)
  tab.click("Send for one")
  for (width, height) in tall_windows + sideways_windows {
    resize(tab, width, height)
    expect_usable_survey(tab)
    label = tab.bounding_box(label_of(:kingsreach))
    expect label.width <= widest_label and label.height <= 28.0
  }
}

test "on a phone, a port's news covers no anchorage, berth or survey" {
  set_time_limit(12m)
  tab = open_phone(360, 640)
  touch(tab, vec2(142.5, 26.5), time: 1500ms)
  open_survey(tab, :highwick)
  tab.click("Hurry the tide")
  expect becomes_true(45s, () => tab.count(css(".toast")) == 1)
  tab.click("Pause the tide")

  for (width, height) in tall_windows.filter(((across, _)) => across <= 430) + sideways_windows {
    tab.resize(width, height)
    (lens, news) = (lens_of(tab), tab.bounding_box(css(".toast")))
    expect_in_sight(news, lens, tab.bounding_boxes(css(".survey, .top-bar, .dredger button")))
    for cell in Port.all.flat_map(port => port.berths()) {
      expect_in_sight(box_around(lens, places.center(cell), 1), lens, [news])
    }

    // Up to three show at once, one below another.
    stack = BoundingBox { ..news, height: news.height * 3.0 + 4.0 }
    for cell in ports.anchorages {
      expect_in_sight(box_around(lens, places.center(cell), 6), lens, [stack])
    }
  }
}

test "on a phone, the help opens at its beginning" {
  set_time_limit(8m)
  tab = open_phone(360, 640)
  tab.click("How it works")
  expect_in_sight(tab.bounding_box(css(".help h2")), lens_of(tab), [])
}

test "in any small window the help starts with its title and first words, and can be closed" {
  set_time_limit(8m)
  tab = open_phone(360, 640)
  for (width, height) in tall_windows + [(640, 360), (844, 340)] {
    tab.resize(width, height)
    tab.press("?")
    for part in [css(".help h2"), css(".help h2 + p")] {
      expect_in_sight(tab.bounding_box(part), lens_of(tab), [])
    }

    tab.click("Back to the water")
    expect tab.count(css(".help")) == 0
  }
}
