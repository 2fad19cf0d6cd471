// Flecks of foam that stream in with the flood and out with the ebb. Each drifts for a few seconds
// from a random place, so they need no state.
import math { tau }
import shading { Quad, Rgba, Vec2, abs, cos, floor, fract, random, rgb, sin, smoothstep, vec2 }
import ../chart/places
import ./relief { Relief }
import ./scene { Scene }

pub const count = 3400

// A wide window shows sea beyond the chart, so they're strewn this many cells past its edge.
const open_sea = 40

// How far through its life this fleck is, plus the number of lives that it has had.
fn lives(fleck: u32, scene: Scene) -> F32 { scene.seconds * 0.3 + random(fleck) }

pub fn quad(fleck: u32, scene: Scene, relief: Relief) -> Quad {
  seed = floor(lives(fleck, scene)).to_int_clamped(0, 100_000) * 9001 + Int(fleck) * 2
  home =
    vec2(random(seed), random(seed + 1)) * (places.size + vec2(open_sea, 0)) - vec2(open_sea, 0)
  flow = flow_at(home, scene, relief)
  at = home + flow * ((fract(lives(fleck, scene)) - 0.5) * 5)

  spot = relief.spot(at)
  afloat = smoothstep(0.4, 1.5, scene.level(spot.lag) - spot.height)
  Quad {
    center: at,
    across: flow * (0.9 * afloat),
    down: flow.normalize_or_zero().perpendicular() * 0.11,
  }
}

// The water runs the way that the tide's wave goes, and hardest a little before high water.
fn flow_at(at: Vec2, scene: Scene, relief: Relief) -> Vec2 {
  east = relief.spot(at + vec2(1.5, 0)).lag - relief.spot(at - vec2(1.5, 0)).lag
  south = relief.spot(at + vec2(0, 1.5)).lag - relief.spot(at - vec2(0, 1.5)).lag
  vec2(east, south).normalize_or_zero() * cos((scene.phase(relief.spot(at).lag) + 0.15) * tau)
}

pub fn color_at(fleck: u32, scene: Scene, uv: Vec2) -> Rgba {
  streak = sin(uv.x * tau / 2) * smoothstep(0.5, 0, abs(uv.y - 0.5))
  ((scene.skylight + scene.sunlight) * rgb(0.45, 0.9, 1)).with_alpha(
    streak * sin(fract(lives(fleck, scene)) * tau / 2) * 0.2
  )
}
