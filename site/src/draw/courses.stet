// Where ships are going, and what's in their way.
import shading { Rgba, Vec2, fract, rgb }
import ../chart/places
import ../rules/plan { Plan }
import ../rules/ship { ShipId }
import ../shipping/motion
import ../shipping/voyage { Voyage }
import ../world { World }
import ./overlay { Arc }
import ./scene { Scene }
import ./ships

const ticks_between_dots = 4

// Courses stand out while there's sand to dump, since they're where it may be refused.
pub fn all(world: World) -> List<Arc> {
  strength: F32 = if world.dredger.tool == :dump { 0.85 } else { 0.3 }
  world.traffic.voyages.flat_map(voyage => {
    ahead(world, voyage, 0.15, (ships.color_of(voyage.kind) * 1.4).with_alpha(strength))
  })
}

// The whole way of the ship that's being watched, whether it has sailed yet or not.
pub fn watched(world: World, id: ShipId?) -> List<Arc> {
  voyage = world.traffic.find(id else return []) else return []
  color = (ships.color_of(voyage.kind) * 1.8).opaque()
  if not voyage.is_waiting() { return ahead(world, voyage, 0.3, color) }

  passage = voyage.passage else return []
  dots(Plan.along(0, passage.steps) else panic("a route has no gaps"), 8, 0.3, color)
}

// The route that's chosen in the open survey, with a ring round its berth.
pub fn surveyed(world: World) -> List<Arc> {
  survey = world.survey else return []
  (way, color) = (survey.channel.way, (ships.color_of(survey.chosen) * 1.8).opaque())
  dots(Plan.along(0, way.steps) else panic("a route has no gaps"), 0, 0.36, color)
    + [Arc { center: places.center(way.end()), radius: 1.9, width: 0.3, color }]
}

// A green disc for each of the open survey's marks. Where more must go it's larger and brighter,
// and lies on top. Only the discs' middles and their outline are drawn, so that the bar shows
// through.
pub fn mark_discs(world: World) -> List<Arc> {
  survey = world.survey else return []
  depths = survey.channel.digging.marks.map((cell, depth) => (depth, cell))
  depths.sorted().map(((depth, cell)) => {
    strength = F32(depth) / F32(depth + 80)
    color = rgb(0.2, 0.9, 0.01).mix(rgb(1.1, 2.6, 0.03), strength)
    overlay.dot(places.center(cell), 1.1 + strength * 1.1, color.opaque())
  })
}

// `scale` is the CSS pixels to a cell. With under four, these would run together.
pub fn mark_dots(world: World, scale: F32) -> List<Arc> {
  if scale < 4 { return [] }
  mark_discs(world).map(disc => Arc { ..disc, width: disc.width * 0.15 })
}

// The line is never too thin to see, however small the chart is.
pub fn mark_outline(world: World, scale: F32) -> List<Arc> {
  overlay.outline(mark_discs(world), max(0.3, 1.4 / scale))
}

// Shows which ship a dump or an undo was refused for, and why.
pub fn refusal(world: World) -> List<Arc> {
  voyage = world.traffic.find(world.dredger.refused_for() else return []) else return []
  color = overlay.warning.opaque()
  ring = Arc {
    center: world.pose(voyage.id).at,
    radius: voyage.kind.length / 2 + 2,
    width: 0.45,
    color,
  }

  ahead(world, voyage, 0.3, color) + [ring]
}

// A dotted line along the rest of a ship's plan, with a small ring wherever it will pause.
fn ahead(world: World, voyage: Voyage, radius: F32, color: Rgba) -> List<Arc> {
  var line = dots(voyage.plan(world.harbor), world.harbor.now + 6, radius, color)
  for pause in voyage.pauses {
    if pause.from > world.harbor.now + 6 {
      line.push(Arc { center: places.center(pause.cell), radius: 0.8, width: 0.22, color })
    }
  }

  line
}

// The dots are at fixed ticks, so that they lie still on the water as the ship runs over them.
fn dots(plan: Plan, from: Int, radius: F32, color: Rgba) -> List<Arc> {
  var line = List<Arc>()
  for tick in from.ceil_div(ticks_between_dots) * ticks_between_dots
      ..plan.end() by ticks_between_dots {
    if plan.cell_at(tick) == plan.cell_at(tick + ticks_between_dots) { continue }
    line.push(overlay.dot(motion.place_at(plan, F64(tick)), radius, color))
  }

  line
}

// A pulsing target on each place that's keeping a ship from its goal.
pub fn obstacles(world: World, scene: Scene) -> List<Arc> {
  var targets = List<Vec2>()
  for voyage in world.traffic.voyages {
    at = places.center(voyage.passage?.obstacle?.cell else continue)
    if not targets.has(at) { targets.push(at) }
  }

  pulse = fract(scene.seconds * 0.6)
  color = overlay.warning.with_alpha(1 - pulse)
  targets.flat_map(
    center => [Arc { center, radius: 1 + pulse * 2.6, width: 0.25, color }] + overlay.target(center)
  )
}
