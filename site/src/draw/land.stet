// The country round the estuary: salt marsh at the water's edge, and then fields and woods.
import shading {
  Rgb, Vec2, abs, direction, floor, fract, noise, random, rgb, sin, smoothstep, vec2,
}
import ./relief { Spot }
import ./scene { Scene }

pub fn color(scene: Scene, at: Vec2, spot: Spot) -> Rgb {
  marsh =
    rgb(0.08, 0.15, 0.06).mix(rgb(0.21, 0.21, 0.09), noise(at * 0.7) * 0.6 + noise(at * 3) * 0.4)
  farmed = smoothstep(4.15, 4.4, spot.height)
  with_trees(marsh.mix(fields(scene, at), farmed), scene, at, farmed)
}

// A random number for each square of a lattice.
fn lot(square: Vec2, salt: Int) -> F32 {
  random(
    square.x.to_int_clamped(-999, 999) * 2003
      + square.y.to_int_clamped(-999, 999)
      + salt * 4_000_037
  )
}

// Fields lie in crooked rows, with hedges between them.
fn fields(scene: Scene, at: Vec2) -> Rgb {
  turned = at.rotate(direction(0.42)) + vec2(noise(at * 0.05), noise(at * 0.05 + 9)) * 7
  row = floor(turned.y / 5)
  length = 5 + lot(vec2(0, row), 1) * 5
  place = vec2(turned.x / length + lot(vec2(0, row), 2), turned.y / 5)
  crop = lot(place.map(floor), 3)

  pasture = rgb(0.06, 0.125, 0.055).mix(rgb(0.13, 0.19, 0.07), fract(crop * 7))
  grown = pasture.mix(rgb(0.25, 0.23, 0.095), smoothstep(0.7, 1, crop))
  across_furrows = if fract(crop * 31) < 0.5 { turned.x } else { turned.y }
  furrows = sin(across_furrows * 11) * smoothstep(0.16, 0.05, scene.pixel)
  to_hedge = min((0.5 - abs(fract(place.x) - 0.5)) * length, (0.5 - abs(fract(place.y) - 0.5)) * 5)
  hedge = scene.inside(to_hedge - noise(at * 2.2) * 0.26)
  (grown * (0.9 + noise(at * 0.5) * 0.2 + furrows * 0.05)).mix(
    rgb(0.035, 0.085, 0.035),
    hedge * 0.75,
  )
}

fn woodland(place: Vec2) -> F32 { noise(place * 0.085 + 3) * 0.75 + noise(place * 0.3) * 0.22 }

// Each square of a fine lattice may have one tree, and they gather in woods.
fn with_trees(ground: Rgb, scene: Scene, at: Vec2, farmed: F32) -> Rgb {
  place = at.rotate(direction(1)) / 1.15
  square = place.map(floor)
  wooded = smoothstep(0.62, 0.76, woodland(square))
  floor_color = ground.mix(rgb(0.025, 0.06, 0.03), smoothstep(0.68, 0.78, woodland(place)) * farmed)
  if lot(square, 4) > wooded + 0.012 { return floor_color }

  from_trunk = place - square - 0.4 - vec2(lot(square, 5), lot(square, 6)) * 0.2
  crown = scene.inside((from_trunk.length() - 0.3 - lot(square, 7) * 0.12) * 1.15)
  sunny = 1 + from_trunk.dot(scene.sun.xy().rotate(direction(1))) * 2.2
  floor_color.mix(
    rgb(0.04, 0.11, 0.035).mix(rgb(0.1, 0.17, 0.04), lot(square, 8)) * sunny,
    crown * farmed,
  )
}
