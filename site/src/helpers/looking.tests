// Helpers for the tests that open the page and look at its picture.
import math { tau }
import shading { Vec2, direction, vec2 }
import test_tabs { BrowserTab, TestColor, css, open_blank_tab, wait }
import ../chart/ports { Port }
import ../lens { Lens }
import ../shipping/kinds { Kind }
import ../world { World }

// At this size a cell is five pixels wide.
const pixels_per_cell = 5.0

pub fn open_estuary() -> BrowserTab {
  tab = open_blank_tab()
  open_in(tab, 960, 540)
  tab
}

pub fn open_in(tab: BrowserTab, width: Int, height: Int) {
  tab.add_gpu()
  tab.resize(width, height)
  tab.set_frame_rate(4)
  tab.set_gpu_drawing(false)
  tab.visit("/")
  wait(500ms)
}

pub fn open_phone(width: Int, height: Int) -> BrowserTab {
  tab = open_blank_tab()
  tab.add_touch_screen()
  open_in(tab, width, height)
  tab.click("Pause the tide")
  tab
}

// The page's own lens, as it is before any zoom.
pub fn lens_for(width: Int, height: Int) -> Lens {
  var lens = Lens()
  lens.resize(vec2(F32(width), F32(height)))
  lens
}

// Drawing is slow in a test, so it's only turned on to take a look.
pub fn draw(tab: BrowserTab) {
  tab.set_gpu_drawing(true)
  wait(500ms)
  tab.set_gpu_drawing(false)
}

// x and y are in cells.
pub fn color(tab: BrowserTab, x: F64, y: F64) -> TestColor {
  tab.color_at(css("canvas"), x * pixels_per_cell, y * pixels_per_cell)
}

pub fn brightness(seen: TestColor) -> Int { seen.r + seen.g + seen.b }
pub fn is_water(seen: TestColor) -> Bool { seen.b > seen.r + 20 }
pub fn is_open_water(seen: TestColor) -> Bool { seen.b > seen.r + 40 and seen.g > seen.r + 40 }
pub fn is_sand(seen: TestColor) -> Bool { seen.r > 150 and seen.r > seen.g and seen.g > seen.b }
pub fn is_grass(seen: TestColor) -> Bool { seen.g > seen.r and seen.g > seen.b + 20 }

pub fn color_of_place(tab: BrowserTab, at: Vec2) -> TestColor { color(tab, F64(at.x), F64(at.y)) }

// A world of the test's own, which is where the page's is after this long.
pub fn twin_after(seconds: F64) -> World {
  var twin = World()
  for _ in 0..(seconds * 4.0).to_int_clamped() { twin.run_for(0.25) }
  twin
}

pub fn is_red(seen: TestColor) -> Bool { seen.r > 200 and seen.g < 130 and seen.b < 110 }

pub fn point(tab: BrowserTab, at: Vec2) {
  tab.point_at(css("canvas"), F64(at.x) * pixels_per_cell, F64(at.y) * pixels_per_cell)
}

pub fn hold(tab: BrowserTab, at: Vec2, time: Duration) {
  point(tab, at)
  tab.pointer_down()
  wait(time)
  tab.pointer_up()
}

pub fn open_survey(tab: BrowserTab, port: Port) { tab.click(css("#label-{port.name}")) }

pub fn choose_row(tab: BrowserTab, kind: Kind) {
  tab.click(css(".survey .rows button", showing: kind.title))
}

pub fn is_marked(seen: TestColor) -> Bool { seen.g > 180 and seen.g > seen.r + 20 and seen.b < 70 }

// Whether a mark's outline is drawn on any side of this place. `radius` is in pixels.
pub fn is_outlined(tab: BrowserTab, pixel: Vec2, radius: F32) -> Bool {
  List
    .filled_by(16, k => pixel + direction(F32(k) * tau / 16) * radius)
    .any(at => { is_marked(tab.color_at(css("canvas"), F64(at.x), F64(at.y))) })
}
