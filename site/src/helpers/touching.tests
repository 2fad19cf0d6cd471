// Helpers for the tests that work the page with fingers. Places and pixels are as in
// browsing.tests.
import shading { Vec2 }
import test_tabs { BrowserTab, css, wait }
import ./browsing { pixel_of }

// One finger, on a place of the chart. It fails if a panel or a label is in the way.
pub fn touch(tab: BrowserTab, at: Vec2, time: Duration = 0s) {
  put_down(tab, 1, pixel_of(tab, at), within: "canvas")
  wait(time)
  tab.finger_up()
}

// The finger lands on whatever is at that pixel of the element, which has to be a part of it.
pub fn put_down(tab: BrowserTab, finger: Int, pixel: Vec2, within: Str = "body") {
  tab.finger_down(css(within), F64(pixel.x), F64(pixel.y), finger: finger)
}

pub fn lift_both(tab: BrowserTab) {
  for finger in [1, 2] { tab.finger_up(finger: finger) }
}

// Two fingers land together on these pixels. In the next second, each moves away from the other by
// `widening` pixels.
pub fn pinch(tab: BrowserTab, first: Vec2, second: Vec2, widening: F32, within: Str = "body") {
  put_down(tab, 1, first, within: within)
  put_down(tab, 2, second, within: within)
  stride = (second - first) / (second - first).length() * widening / 4
  for step in 1..=4 {
    slide(tab, 1, first - stride * F32(step))
    slide(tab, 2, second + stride * F32(step))
    wait(250ms)
  }

  lift_both(tab)
}

// A finger stops at the top of the screen.
fn slide(tab: BrowserTab, finger: Int, to: Vec2) {
  tab.finger_move(css("body"), F64(to.x), F64(max(to.y, 1)), finger: finger)
}
