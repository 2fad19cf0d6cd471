// The dredger under the pointer: a ring for its reach, an arc for its load, and the sand in flight.
import math { tau }
import shading { Rgb, Vec2, direction, fract, random, rgb, sin, white }
import ../rules/bed { hopper_capacity }
import ../sand/strokes { Tool }
import ../world { World }
import ./overlay { Arc }
import ./scene { Scene }

const sand_color: Rgb = rgb(1.7, 1.05, 0.35)

pub fn cursor(world: World, scene: Scene) -> List<Arc> {
  center = world.dredger.at else return []
  tool = world.dredger.working else world.dredger.tool
  is_refused = world.dredger.working is not none and world.dredger.refused_for() is not none
  color = if is_refused { overlay.warning } else { white * 1.6 }
  dashes: F32 = if tool == :dump and not is_refused { 16 } else { 0 }
  var all: List<Arc> = [
    Arc {
      center,
      radius: tool.radius,
      width: if is_refused { 0.5 } else { 0.2 },
      color: color.opaque(),
      dashes,
    },
  ]

  load = F32(world.harbor.bed.hopper) / F32(hopper_capacity)
  if load > 0 {
    all.push(Arc {
      center,
      radius: tool.radius + 0.9,
      width: 0.75,
      color: sand_color.opaque(),
      span: load,
    })
  }

  if world.dredger.working is not none
      and world.dredger.last_attempt is some(:stroke(:moved_sand)) {
    all.extend(flying_sand(center, tool, scene))
  }

  all
}

// Grains spiral in toward a scoop, and spray out from a dump.
fn flying_sand(center: Vec2, tool: Tool, scene: Scene) -> List<Arc> {
  List.filled_by(90, k => {
    age = fract(scene.seconds * (1.2 + random(k)) + random(k + 100))
    out = if tool == :scoop { 1 - age } else { age * (2 - age) }
    swirl: F32 = if tool == :scoop { age * 1.8 } else { 0 }
    at = center + direction(random(k + 200) * tau + swirl) * (
      out * tool.radius * (0.4 + random(k + 300) * 0.6)
    )
    overlay.dot(at, 0.07 + random(k + 400) * 0.12, sand_color.with_alpha(sin(age * tau / 2)))
  })
}
