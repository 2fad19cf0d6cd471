// Which part of the chart the window shows. The chart is fitted to a frame, which is as much of the
// window as its layout allows.
import shading { Camera2d, Vec2, clamp, vec2 }
import ./chart/places
import ./layout { Layout }

const closest_zoom = 5

// `window` is its size in CSS pixels, and `center` is the place on the chart that's in the middle
// of its frame.
pub type Lens {
  pub readonly window: Vec2 = vec2(1600, 900),
  center: Vec2 = places.size / 2,
  zoom: F32 = 1,
}

pub fn Lens.new() -> Lens { Lens {} }

pub fn Lens.layout(self) -> Layout { layout.for_window(@window) }

// The sea is then at the bottom.
pub fn Lens.is_turned(self) -> Bool { @layout() == :tall }

// The pixel in the middle of the frame.
fn Lens.middle(self) -> Vec2 {
  (@window + vec2(0, @layout().above_chart - @layout().below_chart)) / 2
}

fn Lens.along_chart(self, size: Vec2) -> Vec2 {
  if @is_turned() { vec2(size.y, size.x) } else { size }
}

// The frame's size along the chart's own axes. It's a pixel long if the panels fill the window.
fn Lens.span(self) -> Vec2 {
  height = @window.y - @layout().above_chart - @layout().below_chart
  @along_chart(vec2(@window.x, max(height, 1)))
}

// The pixels that one cell covers. With no zoom, the whole chart just fits.
pub fn Lens.scale(self) -> F32 {
  min(@span().x / places.size.x, @span().y / places.size.y) * @zoom
}

// The picture fills the whole window, and not just the frame.
pub fn Lens.camera(self) -> Camera2d {
  size = @along_chart(@window) / @scale()
  Camera2d { top_left: @to_chart(@window / 2) - size / 2, size }
}

pub fn Lens.to_chart(self, pixel: Vec2) -> Vec2 {
  offset = (pixel - @middle()) / @scale()
  @center + (if @is_turned() { vec2(-offset.y, offset.x) } else { offset })
}

pub fn Lens.to_window(self, at: Vec2) -> Vec2 {
  offset = (at - @center) * @scale()
  @middle() + (if @is_turned() { vec2(offset.y, -offset.x) } else { offset })
}

pub fn Lens.resize(edit self, window: Vec2) {
  @window = window
  @keep_on_chart()
}

// Zooms, and brings the place that was under one pixel to another.
pub fn Lens.drag(edit self, from: Vec2, to: Vec2, growth: F32) {
  held = @to_chart(from)
  @zoom = clamp(@zoom * growth, 1, closest_zoom)
  @center += held - @to_chart(to)
  @keep_on_chart()
}

fn Lens.keep_on_chart(edit self) {
  half = (@span() / @scale() / 2).min(places.size / 2)
  @center = @center.max(half).min(places.size - half)
}
