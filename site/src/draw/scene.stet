// What every shader needs to know about this moment: the time, the tide and the light.
import math { tau }
import shading {
  Rgb, Vec2, Vec3, cos, direction, fract, noise, rgb, saturate, smoothstep, vec2, vec3,
}
import ../rules/tide

// `tide` runs from 0 to 1 between one high water at sea and the next. `pixel` is the width of one
// pixel in cells. `night` runs from 0 to 1. `sun` points toward the sun or the moon, with z up.
pub data Scene {
  seconds: F32,
  tide: F32,
  pixel: F32,
  night: F32,
  sun: Vec3,
  sunlight: Rgb,
  skylight: Rgb,
}

// A real day has two tides, but at this pace that would flicker. This one isn't a whole number of
// tides, so that each sunset finds the water at a different height.
const tides_per_day = 5.3

pub fn Scene.new(ticks: F64, seconds: F64, pixel: F32) -> Scene {
  tides = ticks / F64(tide.period)
  noon = direction(F32(tides / tides_per_day % 1.0) * tau - 1.5)
  (day, night) = (smoothstep(-0.45, 0.35, noon.x), smoothstep(-0.42, -0.78, noon.x))
  Scene {
    seconds: F32(seconds),
    tide: F32(tides - tides.floor()),
    pixel,
    night,
    sun: vec3(noon.y * -0.7, -0.5, 0.5 + day * 0.25).normalize_or_zero(),
    sunlight: rgb(1.35, 0.6, 0.26)
      .mix(rgb(0.95, 0.86, 0.7), day)
      .mix(rgb(0.075, 0.15, 0.36), night),
    skylight: rgb(0.3, 0.28, 0.44).mix(rgb(0.3, 0.38, 0.48), day).mix(rgb(0.04, 0.09, 0.24), night),
  }
}

// How far the tide is past high water, from 0 to 1, at a place that it reaches this much late.
pub fn Scene.phase(self, lag: F32) -> F32 { fract(@tide - lag) }

// The water's level there, in meters. It's the rules' wave, without the steps between ticks.
pub fn Scene.level(self, lag: F32) -> F32 { F32(tide.high_water) / 100 * cos(@phase(lag) * tau) }

// The light that falls on a surface with this slope.
pub fn Scene.light(self, at: Vec2, slope: Vec2) -> Rgb {
  facing = saturate(Vec3.of(slope * -1, 1).normalize_or_zero().dot(@sun) * 0.8 + 0.35)
  @skylight + @sunlight * (facing * @sunshine(at))
}

// It's less than 1 in the shadow of a cloud.
pub fn Scene.sunshine(self, at: Vec2) -> F32 {
  drifted = at * 0.022 - vec2(0.02, 0.006) * @seconds
  1 - smoothstep(0.85, 1.2, noise(drifted) + noise(drifted * 3.1) * 0.4) * 0.35
}

// How much of a pixel is inside a shape, from its distance outside the shape's edge.
pub fn Scene.inside(self, distance: F32) -> F32 {
  smoothstep(@pixel * 0.7, @pixel * -0.7, distance)
}
