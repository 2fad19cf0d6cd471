// Ships from above. Each is cut out of a quad, in its own frame: x runs toward the bow, y to
// starboard, and both are in cells.
import shading {
  Quad, Rgb, Rgba, Vec2, abs, direction, floor, fract, random, rgb, saturate, sin, smoothstep, sqrt,
  srgb, vec2,
}
import ../shipping/kinds { Kind }
import ../shipping/voyage { Voyage, unloading_ticks }
import ../world { World }
import ./scene { Scene }

// A kind's hulls and dials share its color. style.css has the same four.
const colors: List<Rgb> = [srgb(0xffd95e), srgb(0xff9440), srgb(0xff5f86), srgb(0xb394ff)]

pub fn color_of(kind: Kind) -> Rgb { colors[Int(kind)] }

// `size` is half of its length and beam. `cargo` is 1 when it's full, and `way` is 1 at full speed.
pub data Hull {
  at: Vec2,
  forward: Vec2,
  size: Vec2,
  kind: Kind,
  color: Rgb,
  cargo: F32,
  way: F32,
  seed: F32,
}

pub fn hulls(world: World) -> List<Hull> {
  claim result.size == world.traffic.voyages.size
  claim every k in 0..result.size { result[k].kind == world.traffic.voyages[k].kind }

  world.traffic.voyages.map(voyage => {
    pose = world.pose(voyage.id)
    Hull {
      at: pose.at,
      forward: direction(pose.heading),
      size: vec2(voyage.kind.length, voyage.kind.beam) / 2,
      kind: voyage.kind,
      color: color_of(voyage.kind),
      cargo: cargo_aboard(voyage, world.time()),
      way: saturate(pose.speed * 2.2),
      seed: random(voyage.id),
    }
  })
}

fn cargo_aboard(voyage: Voyage, time: F64) -> F32 {
  match voyage.stage {
    :unloading => saturate(1 - F32(time - F64(voyage.stage_since)) / F32(unloading_ticks))
    :moored | :outbound => 0
    else => 1
  }
}

pub fn Hull.quad(self) -> Quad {
  Quad {
    center: @at,
    across: @forward * (@size.x + 1.2),
    down: @forward.perpendicular() * (@size.y + 1.4),
  }
}

fn Hull.aboard(self, offset: Vec2) -> Vec2 {
  vec2(offset.dot(@forward), offset.dot(@forward.perpendicular()))
}

// Roughly the distance outside the hull, which has a fine bow and a round stern.
fn Hull.outside(self, spot: Vec2) -> F32 {
  bow = saturate((spot.x - @size.x) / (@size.y * 2.3) + 1)
  stern = saturate((-spot.x - @size.x) / @size.y + 1)
  half_beam = @size.y * (1 - bow * bow) * sqrt(1 - stern * stern * 0.7)
  max((abs(spot.y) - half_beam) * (1 - bow * 0.3) + max(spot.x - @size.x, 0), -spot.x - @size.x)
}

fn outside_box(spot: Vec2, center_x: F32, half_size: Vec2) -> F32 {
  max(abs(spot.x - center_x) - half_size.x, abs(spot.y) - half_size.y)
}

// The result is premultiplied. Ships fade in and out at the chart's seaward edge.
pub fn Hull.color_at(self, scene: Scene, at: Vec2) -> Rgba {
  spot = @aboard(at - @at)
  outside = @outside(spot)
  shadow = smoothstep(0.4, -0.25, @outside(@aboard(at - @at + scene.sun.xy() * 0.75))) * 0.5
  bow_wave = smoothstep(0.38, 0.05, outside) * smoothstep(-@size.x, @size.x, spot.x) * @way * 0.7
  light = scene.light(at, Vec2.zero())
  deck_light = light + rgb(0.42, 0.3, 0.16) * scene.night

  bulwark = scene.inside(-outside - 0.2)
  painted = @deck(scene, spot).mix(@color * 0.85, bulwark)
  var seen = rgb(0, 0.01, 0.03).opaque() * shadow
  seen = seen.mix((light * rgb(0.7, 0.95, 1)).opaque(), bow_wave)
  seen = seen.mix((painted * deck_light).opaque(), scene.inside(outside))
  if @kind == :barge {
    seen = seen.mix((rgb(0.5, 0.09, 0.035) * deck_light).opaque(), @sails(scene, spot))
  }

  seen * smoothstep(0.5, 5, @at.x)
}

fn Hull.deck(self, scene: Scene, spot: Vec2) -> Rgb {
  if @kind == :barge {
    return rgb(0.5, 0.36, 0.18).mix(@holds(scene, spot, 0.9), 0.4)
  }

  hold_length = @size.x * 0.56
  in_hold = scene.inside(outside_box(spot, @size.x * 0.06, vec2(hold_length, @size.y - 0.26)))
  cargo = if @kind == :boxship {
    @containers(scene, spot)
  } else {
    @holds(scene, spot, hold_length * 0.68)
  }

  bridge_x = @size.x * -0.68
  bridge = scene.inside(outside_box(spot, bridge_x, vec2(@size.x * 0.13, @size.y - 0.08)))
  funnel = scene.inside((spot - vec2(bridge_x - 0.12, 0)).length() - @size.y * 0.26)
  (@color * 0.42)
    .mix(cargo, in_hold)
    .mix(rgb(0.95, 0.95, 0.92), bridge)
    .mix(rgb(0.03, 0.04, 0.06), funnel)
}

// Open holds of grain or timber, which empty to black.
fn Hull.holds(self, scene: Scene, spot: Vec2, length: F32) -> Rgb {
  along = (spot.x - @size.x * 0.06) / length + 0.5
  coaming = scene.inside((0.5 - abs(fract(along) - 0.5)) * length - 0.09)
  heap = scene.inside(abs(spot.y) - @cargo * @size.y * 1.1 + 0.1)
  goods = rgb(0.8, 0.66, 0.36).mix(rgb(0.5, 0.52, 0.55), smoothstep(0.4, 0.6, @seed))
    * (1 - abs(spot.y) * 0.7)
  rgb(0.03, 0.03, 0.04).mix(goods, heap).mix(@color * 0.5, coaming)
}

// The boxes come off one at a time.
fn Hull.containers(self, scene: Scene, spot: Vec2) -> Rgb {
  place = spot / vec2(0.84, 0.5) + vec2(0.22, 0.5)
  slot = (floor(place.x) * 7 + floor(place.y) * 131 + @seed * 9000).to_int_clamped(-9999, 9999)
  hue = random(slot)
  paint = if hue < 0.3 {
    rgb(0.75, 0.13, 0.06)
  } else if hue < 0.55 {
    rgb(0.05, 0.25, 0.6)
  } else if hue < 0.8 {
    rgb(0.85, 0.85, 0.8)
  } else {
    rgb(0.9, 0.55, 0.06)
  }

  gap = scene.inside((0.5 - abs(fract(place.x) - 0.5)) * 0.84 - 0.03)
  hatch = rgb(0.05, 0.045, 0.08)
  if random(slot + 50_000) < @cargo { paint.mix(hatch, gap) } else { hatch }
}

// Two tanned sails, which belly out under way and are furled at rest.
fn Hull.sails(self, scene: Scene, spot: Vec2) -> F32 {
  swing = direction(0.45 * @way + sin(scene.seconds * 0.9 + @seed * 40) * 0.05)
  main = sail((spot - vec2(0.5, 0)).rotate(swing), 2.1, @way)
  fore = sail((spot - vec2(1.9, 0)).rotate(swing), 1.3, @way)
  scene.inside(min(main, fore))
}

// The distance outside a sail whose boom runs aft from the origin.
fn sail(spot: Vec2, length: F32, fullness: F32) -> F32 {
  along = saturate(-spot.x / length)
  belly = along * (1 - along) * length * (0.25 + fullness * 1.25)
  max(max(-spot.y - 0.07, spot.y - belly), max(spot.x, -spot.x - length))
}
