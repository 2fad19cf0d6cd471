// The shapes that dials, routes, targets and a survey's marks are drawn with. Every one is an arc
// of a circle, and a dot is an arc with no radius.
import math { tau }
import shading { Quad, Rgb, Rgba, Vec2, abs, direction, fract, rgb, smoothstep, white }
import ./scene { Scene }

// `from` and `span` are in turns, clockwise from north. `dashes` is how many there
// would be in a whole turn, or 0 for a solid line.
pub data Arc {
  center: Vec2,
  radius: F32,
  width: F32,
  color: Rgba,
  from: F32 = 0,
  span: F32 = 1,
  dashes: F32 = 0,
}

pub fn dot(center: Vec2, radius: F32, color: Rgba) -> Arc {
  Arc { center, radius: 0, width: radius * 2, color }
}

pub const warning: Rgb = rgb(2.2, 0.1, 0.06)

// The same target is on a ship that has no way through, and on the place that's stopping it.
pub fn target(center: Vec2) -> List<Arc> {
  [dot(center, 0.85, (white * 1.5).opaque()), dot(center, 0.6, warning.opaque())]
}

// The point of a circle that's this many turns from its top.
pub fn on_circle(center: Vec2, radius: F32, turns: F32) -> Vec2 {
  center + direction((turns - 0.25) * tau) * radius
}

// The edge of all that these dots would cover, as a line of this width just inside it.
pub fn outline(dots: [Arc], width: F32) -> List<Arc> {
  rings = dots.map(disc => Arc { ..disc, radius: max(disc.width - width, 0) / 2, width })
  rings.flat_map(ring => ring.outside_of(rings))
}

// The arcs of a ring that aren't inside any of the others.
fn Arc.outside_of(self, rings: [Arc]) -> List<Arc> {
  var hidden: List<(F32, F32)> = [(1, 1)]
  for other in rings {
    offset = other.center - @center
    apart = offset.length()
    if apart == 0 or apart >= @radius + other.radius { continue }

    cosine = (apart.powi(2) + @radius.powi(2) - other.radius.powi(2)) / (2 * apart * @radius)
    if cosine >= 1 { continue }
    span = max(cosine, -1).acos() * 2 / tau
    from = fract(offset.y.atan2(offset.x) / tau + 0.25 - span / 2)
    hidden.extend([(from - 1, from - 1 + span), (from, from + span)])
  }

  hidden.sort_with((a, b) => a.0 < b.0)
  var arcs = List<Arc>(), reached: F32 = 0
  for (from, to) in hidden {
    if from > reached {
      arcs.push(Arc { ..self, from: reached, span: from - reached })
    }

    reached = max(reached, to)
  }

  arcs
}

pub fn Arc.quad(self) -> Quad { Quad.square(@center, @radius + @width / 2 + 0.6) }

// The result is premultiplied. A faint dark edge keeps an arc clear against pale sand.
pub fn Arc.color_at(self, scene: Scene, at: Vec2) -> Rgba {
  offset = at - @center
  along = fract(offset.y.atan2(offset.x + 0.00001) / tau + 0.25 - @from)
  to_ends = min(
    (at - on_circle(@center, @radius, @from)).length(),
    (at - on_circle(@center, @radius, @from + @span)).length(),
  )

  var outside = (if along <= @span { abs(offset.length() - @radius) } else { to_ends }) - @width / 2
  if @dashes > 0 {
    outside =
      max(outside, (abs(fract((along + @from) * @dashes) - 0.5) - 0.3) * @radius * tau / @dashes)
  }

  edge = rgb(0, 0.02, 0.05).opaque() * (smoothstep(0.3, 0, outside) * 0.3)
  edge.mix(@color.rgb().opaque(), scene.inside(outside)) * @color.a
}
