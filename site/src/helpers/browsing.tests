// Helpers for the tests that open the page, work it with the mouse and look at its picture. They
// serve a window of any size. A place is in cells, as the chart lies before any zoom, and a pixel
// is from the window's top left.
import math { tau }
import shading { Vec2, direction, vec2 }
import test_tabs { BrowserTab, TestColor, css, open_blank_tab, wait }
import ../chart/ports { Port }
import ../lens { Lens }
import ../shipping/kinds { Kind }
import ../world { World }

// ## The window

pub fn open_in(width: Int, height: Int, has_touch_screen: Bool = false) -> BrowserTab {
  tab = open_blank_tab()
  if has_touch_screen { tab.add_touch_screen() }
  tab.add_gpu()
  tab.resize(width, height)
  tab.set_frame_rate(4)
  tab.set_gpu_drawing(false)
  tab.visit("/")
  wait(500ms)
  tab
}

// At this size a cell is five pixels wide.
pub fn open_estuary() -> BrowserTab { open_in(960, 540) }

// The tide is paused.
pub fn open_phone(width: Int, height: Int) -> BrowserTab {
  tab = open_in(width, height, has_touch_screen: true)
  tab.click("Pause the tide")
  tab
}

// A world of the test's own, which is where the page's is after this long.
pub fn twin_after(seconds: F64) -> World {
  var twin = World()
  for _ in 0..(seconds * 4.0).to_int_clamped() { twin.run_for(0.25) }
  twin
}

// The page's own lens, as it is before any zoom.
pub fn lens_of(tab: BrowserTab) -> Lens {
  window = tab.bounding_box(css("html"))
  var lens = Lens()
  lens.resize(vec2(F32(window.width), F32(window.height)))
  lens
}

// It's rounded, so that a place on the edge of a pixel doesn't fall to either side by chance.
pub fn pixel_of(tab: BrowserTab, at: Vec2) -> Vec2 {
  lens_of(tab).to_window(at).map(pixels => (pixels * 64).round() / 64)
}

// ## The mouse

// It fails if a panel or a label is in the way, unless the button is down.
pub fn point(tab: BrowserTab, at: Vec2) {
  pixel = pixel_of(tab, at)
  tab.point_at(css("canvas"), F64(pixel.x), F64(pixel.y))
}

pub fn hold(tab: BrowserTab, at: Vec2, time: Duration) {
  point(tab, at)
  tab.pointer_down()
  wait(time)
  tab.pointer_up()
}

// ## Labels and panels

pub fn label_of(port: Port) -> Text { css("#label-{port.name}") }

// How many pixels one port's label is below another's, which grows with the zoom.
pub fn spread(tab: BrowserTab, upper: Port, lower: Port) -> F64 {
  tab.bounding_box(label_of(lower)).y - tab.bounding_box(label_of(upper)).y
}

pub fn open_survey(tab: BrowserTab, port: Port) { tab.click(label_of(port)) }

pub fn choose_row(tab: BrowserTab, kind: Kind) {
  tab.click(css(".survey .rows button", showing: kind.title))
}

pub fn hopper(tab: BrowserTab) -> List<Text> { tab.texts(css(".hopper span")) }

// ## The picture

// Drawing is slow in a test, so it's only turned on to take a look.
pub fn draw(tab: BrowserTab) {
  tab.set_gpu_drawing(true)
  wait(500ms)
  tab.set_gpu_drawing(false)
}

pub fn color_of_pixel(tab: BrowserTab, pixel: Vec2) -> TestColor {
  tab.color_at(css("canvas"), F64(pixel.x), F64(pixel.y))
}

pub fn color_of_place(tab: BrowserTab, at: Vec2) -> TestColor {
  color_of_pixel(tab, pixel_of(tab, at))
}

pub fn color(tab: BrowserTab, x: F64, y: F64) -> TestColor {
  color_of_place(tab, vec2(F32(x), F32(y)))
}

pub fn brightness(seen: TestColor) -> Int { seen.r + seen.g + seen.b }
pub fn is_water(seen: TestColor) -> Bool { seen.b > seen.r + 20 }
pub fn is_open_water(seen: TestColor) -> Bool { seen.b > seen.r + 40 and seen.g > seen.r + 40 }
pub fn is_sand(seen: TestColor) -> Bool { seen.r > 150 and seen.r > seen.g and seen.g > seen.b }
pub fn is_grass(seen: TestColor) -> Bool { seen.g > seen.r and seen.g > seen.b + 20 }
pub fn is_red(seen: TestColor) -> Bool { seen.r > 200 and seen.g < 130 and seen.b < 110 }
pub fn is_marked(seen: TestColor) -> Bool { seen.g > 180 and seen.g > seen.r + 20 and seen.b < 70 }

// Whether a mark's outline is drawn on any side of this place, this many cells away.
pub fn is_outlined(tab: BrowserTab, at: Vec2, radius: F32) -> Bool {
  around = List.filled_by(16, k => at + direction(F32(k) * tau / 16) * radius)
  around.any(side => is_marked(color_of_place(tab, side)))
}
