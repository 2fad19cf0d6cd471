// Helpers for the tests that play a game without the page.
import shading { Vec2 }
import ../chart/places
import ../chart/ports { Port }
import ../pilot/passage { Passage }
import ../rules/grid { Cell }
import ../rules/harbor { Harbor }
import ../rules/ship { Draft }
import ../sand/strokes { Tool }
import ../shipping/kinds { Kind }
import ../shipping/voyage { Voyage }
import ../survey/survey { Survey }
import ../ui/reports
import ../world { World, ticks_per_second }
import ./seas { route_between }

// The tide stands still meanwhile.
pub fn drag(edit world: World, tool: Tool, from: Vec2, to: Vec2) {
  world.press_dredger(from, tool)
  for k in 1..=12 {
    world.point_dredger(from.mix(to, F32(k) / 12))
    world.dredge_for(0.25)
  }

  world.release_dredger()
}

pub fn work_at(edit world: World, tool: Tool, at: Vec2, seconds: F64) {
  world.press_dredger(at, tool)
  world.dredge_for(seconds)
  world.release_dredger()
}

pub fn run_until(edit world: World, tick: Int) {
  world.run_for(F64(tick - world.harbor.now) / ticks_per_second)
}

// It leaves the port's survey open.
pub fn send_for(edit world: World, port: Port, kind: Kind) {
  world.open_survey(port)
  world.choose_row(kind)
  world.send_for_one()
}

pub fn cell_at(at: Vec2) -> Cell { places.cell_under(at) else panic("it's on the chart") }

pub fn height_at(harbor: Harbor, at: Vec2) -> Int { harbor.bed.height(cell_at(at)) }

pub fn ship_named(world: World, name: Str) -> Voyage {
  found = world.traffic.voyages.filter(voyage => voyage.name == name)
  [voyage] = found else panic("there should be one ship of that name")
  voyage
}

pub fn place_of(world: World, name: Str) -> Vec2 { world.pose(ship_named(world, name).id).at }

pub fn card_of(world: World, name: Str) -> Text { reports.status(world, ship_named(world, name)) }

// Where a barred ship's red target is.
pub fn target_of(ship: Voyage) -> Cell? { ship.passage?.obstacle?.cell }

pub fn survey_of(world: World) -> read Survey { world.survey else panic("a survey is open") }

// What the open survey says of this kind of ship.
pub fn row(world: World, kind: Kind) -> Text { reports.time_open(survey_of(world).window(kind)) }

pub fn to_dig(world: World) -> Text { reports.to_dig(survey_of(world).channel.digging) }

// A slow model of the pilot's choice in an empty estuary.
pub fn pilots_way(world: World, draft: Draft, from: Cell, to: Cell) -> Passage {
  (bed, tide) = (world.harbor.bed, world.harbor.tide)
  new_way = passage.sound(bed, tide, draft, route_between(bed, draft, from, to))
  old_way = passage.sound(bed, tide, draft, route_between(bed.at_opening(), draft, from, to))
  if old_way.window() > new_way.window() { old_way } else { new_way }
}
