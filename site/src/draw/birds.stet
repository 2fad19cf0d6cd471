// Flocks of waders, which feed on the banks and take to the air as the tide covers them. They have
// no state, since the time and the water at its feeding place say where each bird is.
import math { tau }
import shading {
  Quad, Rgba, Vec2, abs, direction, mix, noise, random, rgb, sin, smoothstep, sqrt, vec2,
}
import ./relief { Relief }
import ./scene { Scene }

const feeding_grounds: List<Vec2> = [
  vec2(57, 20), vec2(56, 43), vec2(82, 41), vec2(55, 65), vec2(78, 68), vec2(58, 87),
  vec2(104, 33), vec2(121, 41), vec2(122, 65), vec2(108, 83), vec2(144, 46),
]

const birds_per_flock = 30

// `ground` is its flock's feeding ground, and `slot` its own place in the flock, within a unit
// circle.
pub data Bird { ground: Vec2, slot: Vec2, seed: F32 }

pub fn flocks() -> List<Bird> {
  List.filled_by(feeding_grounds.size * birds_per_flock, k => Bird {
    ground: feeding_grounds[k / birds_per_flock],
    slot: direction(random(k) * tau) * sqrt(random(k + 1000)),
    seed: random(k + 2000),
  })
}

fn Bird.on_foot(self, seconds: F32) -> Vec2 {
  stroll =
    vec2(noise(vec2(@seed * 90, seconds * 0.3)), noise(vec2(seconds * 0.3, @seed * 90))) - 0.5
  @ground + @slot * vec2(5, 3) + stroll * 1.2
}

// The flock wheels in a figure of eight, stretching out as each bird lags the leaders.
fn Bird.on_the_wing(self, seconds: F32) -> Vec2 {
  angle = seconds * 0.55 + @ground.x + @slot.x * 0.55
  wheel = vec2(sin(angle) * 8, sin(angle * 2 + @ground.y) * 4)
  @ground + wheel + @slot.rotate(direction(angle * 0.7)) * (2.8 + sin(angle * 1.3) * 0.9)
}

// It's 0 on the ground and 1 in the air. Some birds mind wet feet more than others.
fn Bird.lift(self, scene: Scene, relief: Relief) -> F32 {
  spot = relief.spot(@ground + @slot * vec2(5, 3))
  smoothstep(-0.55, 0.05, scene.level(spot.lag) - spot.height + @seed * 0.15)
}

pub fn Bird.quad(self, scene: Scene, relief: Relief) -> Quad {
  lift = @lift(scene, relief)
  flying = @on_the_wing(scene.seconds)
  course = (@on_the_wing(scene.seconds + 0.1) - flying).normalize_or_zero()
  forward = direction(@seed * 50).mix(course, smoothstep(0, 0.3, lift)).normalize_or_zero()
  wingspan = mix(0.17, 0.36 + sin(scene.seconds * 13 + @seed * 40) * 0.12, smoothstep(0, 0.1, lift))
  Quad {
    center: @on_foot(scene.seconds).mix(flying, lift),
    across: forward * 0.26,
    down: forward.perpendicular() * wingspan,
  }
}

// A pair of swept wings, which are white in flight and fold to a dark back.
pub fn Bird.color_at(self, scene: Scene, relief: Relief, uv: Vec2) -> Rgba {
  (along, out) = (uv.x * 2 - 1, abs(uv.y * 2 - 1))
  wing = smoothstep(0.6 - out * 0.35, 0.2 - out * 0.2, abs(along - 0.35 + out * out * 0.9))
    * smoothstep(1, 0.85, out)
  plumage =
    rgb(0.06, 0.05, 0.05).mix(rgb(0.85, 0.87, 0.9), smoothstep(0, 0.3, @lift(scene, relief)))
  (plumage * (scene.skylight + scene.sunlight)).with_alpha(wing * 0.9)
}
