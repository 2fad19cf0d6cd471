// The backdrop: sand that gleams as the tide leaves it, and water that's colored by its depth.
import math { tau }
import shading {
  Rgb, Vec2, abs, direction, exp, fract, noise, rgb, saturate, sin, smoothstep, vec2,
}
import ./land
import ./relief { Relief, Spot }
import ./scene { Scene }

pub fn color(scene: Scene, relief: Relief, at: Vec2) -> Rgb {
  spot = relief.spot(at)

  // A little grain, and the lapping of small waves, keep the water's edge from looking ruled.
  grain = (noise(at * 0.9) - 0.5) * 0.16 + (noise(at * 2.7) - 0.5) * 0.06
  lapping = sin(scene.seconds * 1.7 + noise(at * 0.25) * 9) * 0.025
  depth = scene.level(spot.lag) - spot.height + grain + lapping
  edge = (spot.slope.length() + 0.1) * scene.pixel

  var seen = rgb(0, 0, 0)
  if depth < edge { seen = dry(scene, at, spot, -depth, grain) }
  if depth > -edge {
    seen = seen.mix(wet(scene, at, spot, max(depth, 0)), smoothstep(-edge, edge, depth))
  }

  seen
}

// Ripples in the sand, from -1 to 1.
fn ripples(scene: Scene, at: Vec2) -> F32 {
  ridge = sin(at.x * 7 + at.y * 2 + noise(at * 0.45) * 14) * noise(at * 0.2 + 5)
  ridge * smoothstep(0.3, 0.1, scene.pixel)
}

fn sand(at: Vec2, spot: Spot) -> Rgb {
  mud = smoothstep(70, 170, at.x) * noise(at * 0.12) * 0.7
  rgb(0.52, 0.34, 0.15)
    .mix(rgb(0.74, 0.56, 0.3), smoothstep(-1, 2, spot.height))
    .mix(rgb(0.36, 0.25, 0.14), mud)
}

// `above` is how far the ground stands out of the water.
fn dry(scene: Scene, at: Vec2, spot: Spot, above: F32, grain: F32) -> Rgb {
  ridge = ripples(scene, at)
  light = scene.light(at, spot.slope * 0.45 + vec2(ridge * 0.13, 0))
  grassy = smoothstep(2.25, 2.6, spot.height + grain * 2.5) * smoothstep(0.4, 0, spot.freshness)

  // Sand stays wet for a while behind the ebb, and dries before the flood comes back.
  is_ebbing =
    smoothstep(0.75, 0.45, scene.phase(spot.lag)) * smoothstep(0, 0.08, scene.phase(spot.lag))
  wetness = exp(-above / (0.14 + is_ebbing * 1.0)) * smoothstep(2.2, 1.8, spot.height)
  sheen =
    wetness * smoothstep(0.25, 0.9, noise(at * vec2(0.22, 0.5)) - ridge * 0.16 + wetness * 0.15)
  glint =
    noise(at * 5 + scene.seconds * 0.6).powi(3) * noise(at * 4.3 - scene.seconds * 0.8).powi(3)
  gleam = (
    scene.skylight * rgb(0.7, 0.95, 1.05)
      + scene.sunlight * (0.12 + smoothstep(0.3, 0.7, glint) * 2.5)
  ) * sheen

  beach = sand(at, spot) * light * (1 - wetness * 0.55) + gleam
  if grassy <= 0 { return beach }
  beach.mix(land.color(scene, at, spot) * light, grassy)
}

fn wet(scene: Scene, at: Vec2, spot: Spot, depth: F32) -> Rgb {
  drift = vec2(0.3, 0.12) * scene.seconds
  (chop, cross_chop) =
    (noise(at * vec2(1.5, 0.9) - drift * 2), noise(at.rotate(direction(0.9)) * 1.2 + drift))
  caustics = (1 - abs(chop - cross_chop)).powi(8)

  // Water swallows red light first, so sand shows through as green and then fades into blue.
  through = rgb(exp(depth * -1.1), exp(depth * -0.46), exp(depth * -0.42))
  bottom = sand(at, spot) * (0.72 + caustics * 0.3 + ripples(scene, at) * 0.06)
  body = rgb(0.03, 0.33, 0.33)
    .mix(rgb(0.008, 0.12, 0.22), smoothstep(1, 8, depth))
    .mix(rgb(0.005, 0.04, 0.115), smoothstep(6, 15, depth))
  silt = spot.freshness.powi(3) * (0.04 + noise(at * 0.7 + drift) * 0.22)
  water = (bottom * through + body * (1 - exp(depth * -0.7))).mix(rgb(0.3, 0.38, 0.2), silt)

  swell = sin(at.x * 0.9 + at.y * 0.25 - scene.seconds * 1.3 + noise(at * 0.1) * 12)
    * smoothstep(70, 25, at.x)
  surface = 1
    + swell * 0.05
    + (chop - cross_chop) * 0.09
    + contours(scene, spot, depth) * smoothstep(0, 8, at.x) * 0.16
  high_water = rgb(0.25, 0.8, 0.85) * (crest(scene, at, spot) * smoothstep(0, 0.6, depth))
  sparkle = smoothstep(0.55, 0.8, chop * cross_chop * noise(at * 6 + drift * 5))
  (water * surface + high_water).mix(rgb(0.8, 0.88, 0.88), surf(scene, at, spot, depth))
      * scene.light(at, spot.slope * (0.3 * exp(depth * -0.2)))
    + scene.sunlight * (sparkle * 0.16)
}

// A chart's lines of equal depth, two meters apart.
fn contours(scene: Scene, spot: Spot, depth: F32) -> F32 {
  meters_off = abs(fract(spot.height / 2 + 0.5) - 0.5) * 2
  smoothstep(1.1, 0, meters_off / ((spot.slope.length() + 0.02) * scene.pixel))
    * saturate(depth - 1)
}

// Foam at the water's edge, which is thickest while the tide is making.
fn surf(scene: Scene, at: Vec2, spot: Spot, depth: F32) -> F32 {
  flood = saturate(-sin(scene.phase(spot.lag) * tau))
  cells_out = depth / (spot.slope.length() + 0.12)
  wavelets = smoothstep(0.5, 1, sin(cells_out * 6 + scene.seconds * 2.2 + noise(at * 0.5) * 7))
  (smoothstep(0.3, 0.05, cells_out) + wavelets * smoothstep(1.6, 0.3, cells_out) * 0.6)
    * (0.2 + flood * 0.5)
}

// High water shows as a pale band that travels inland, with a train of ripples behind its front.
fn crest(scene: Scene, at: Vec2, spot: Spot) -> F32 {
  past = fract(scene.phase(spot.lag) + 0.5)
    - 0.5
    + (noise(at * 0.3) - 0.5) * 0.002
    + (noise(at * 0.05) - 0.5) * 0.016
  train =
    smoothstep(0.4, 1, sin(past * 620 + 1)) * exp(-abs(past) * 70) * smoothstep(-0.003, 0, past)
  train * 0.17 + smoothstep(0.14, 0, abs(past)) * 0.05
}
