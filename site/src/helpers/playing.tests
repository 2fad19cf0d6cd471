// Helpers for the tests that play a game without the page.
import shading { Vec2 }
import ../pilot/passage { Passage }
import ../rules/grid { Cell }
import ../rules/ship { Draft }
import ../sand/strokes { Tool }
import ../shipping/voyage { Voyage }
import ../world { World, ticks_per_second }
import ./seas { route_between }

// The tide stands still meanwhile.
pub fn drag(edit world: World, tool: Tool, from: Vec2, to: Vec2) {
  world.press_dredger(from, tool)
  for k in 1..=12 {
    world.point_dredger(from.mix(to, F32(k) / 12))
    world.dredge_for(0.25)
  }

  world.release_dredger()
}

pub fn work_at(edit world: World, tool: Tool, at: Vec2, seconds: F64) {
  world.press_dredger(at, tool)
  world.dredge_for(seconds)
  world.release_dredger()
}

pub fn run_until(edit world: World, tick: Int) {
  world.run_for(F64(tick - world.harbor.now) / ticks_per_second)
}

pub fn ship_named(world: World, name: Str) -> Voyage {
  found = world.traffic.voyages.filter(voyage => voyage.name == name)
  [voyage] = found else panic("there should be one ship of that name")
  voyage
}

// A slow model of the pilot's choice in an empty estuary.
pub fn pilots_way(world: World, draft: Draft, from: Cell, to: Cell) -> Passage {
  (bed, tide) = (world.harbor.bed, world.harbor.tide)
  new_way = passage.survey(bed, tide, draft, route_between(bed, draft, from, to))
  old_way = passage.survey(bed, tide, draft, route_between(bed.at_opening(), draft, from, to))
  if old_way.window() > new_way.window() { old_way } else { new_way }
}
