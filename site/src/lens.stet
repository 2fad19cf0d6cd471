// Which part of the chart the window shows. In a tall window the chart is turned, so that the sea
// is at the bottom.
import shading { Camera2d, Vec2, clamp, vec2 }
import ./chart/places

const closest_zoom = 5

// `window` is its size in CSS pixels, and `center` is the place on the chart that's in its middle.
pub type Lens {
  pub readonly window: Vec2 = vec2(1600, 900),
  center: Vec2 = places.size / 2,
  zoom: F32 = 1,
}

pub fn Lens.new() -> Lens { Lens {} }

pub fn Lens.is_turned(self) -> Bool { @window.y > @window.x }

// The window's size along the chart's own axes.
fn Lens.span(self) -> Vec2 {
  if @is_turned() { vec2(@window.y, @window.x) } else { @window }
}

// The pixels that one cell covers. With no zoom, the whole chart just fits.
pub fn Lens.scale(self) -> F32 {
  min(@span().x / places.size.x, @span().y / places.size.y) * @zoom
}

pub fn Lens.camera(self) -> Camera2d {
  size = @span() / @scale()
  Camera2d { top_left: @center - size / 2, size }
}

pub fn Lens.to_chart(self, pixel: Vec2) -> Vec2 {
  offset = (pixel - @window / 2) / @scale()
  @center + (if @is_turned() { vec2(-offset.y, offset.x) } else { offset })
}

pub fn Lens.to_window(self, at: Vec2) -> Vec2 {
  offset = (at - @center) * @scale()
  @window / 2 + (if @is_turned() { vec2(offset.y, -offset.x) } else { offset })
}

pub fn Lens.resize(edit self, window: Vec2) {
  @window = window
  @keep_on_chart()
}

// Zooms, and brings the place that was under one pixel to another.
pub fn Lens.drag(edit self, from: Vec2, to: Vec2, growth: F32) {
  held = @to_chart(from)
  @zoom = clamp(@zoom * growth, 1, closest_zoom)
  @center += held - @to_chart(to)
  @keep_on_chart()
}

fn Lens.keep_on_chart(edit self) {
  margin = (@camera().size / 2).min(places.size / 2)
  @center = @center.max(margin).min(places.size - margin)
}
