// Which part of the chart the window shows.
import shading { Camera2d, Vec2, vec2 }
import ./chart/places

// `window` is its size in CSS pixels.
pub type Lens { pub window: Vec2 = vec2(1600, 900) }

pub fn Lens.new() -> Lens { Lens {} }

// The pixels that one cell covers, when the whole chart just fits.
pub fn Lens.scale(self) -> F32 { min(@window.x / places.size.x, @window.y / places.size.y) }

pub fn Lens.camera(self) -> Camera2d {
  size = @window / @scale()
  Camera2d { top_left: (places.size - size) / 2, size }
}

pub fn Lens.to_chart(self, pixel: Vec2) -> Vec2 { @camera().top_left + pixel / @scale() }
pub fn Lens.to_window(self, at: Vec2) -> Vec2 { (at - @camera().top_left) * @scale() }
