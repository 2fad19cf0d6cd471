// Moves each pause out of the fairway, so that other ships can get past. The timing is unchanged.
import ../chart/places
import ../rules/grid { Cell }
import ../rules/harbor { Harbor }
import ../rules/plan { Plan }
import ../rules/ship { Draft, Ship }
import ../rules/tide { low_water }
import ./schedule { Company, Pause, Schedule }

const farthest_aside = 4

// A shorter pause than this is just a ship easing off.
const shortest_pause = 14

// More room than this, in cells, is no better.
const ample_room: F32 = 3.5

pub fn pull_aside(edit chosen: Schedule, draft: Draft, harbor: Harbor, company: Company) {
  spec before = old chosen.plan
  claim is_as_good(chosen.plan, before, draft, harbor)

  for edit pause in chosen.pauses {
    invariant is_as_good(chosen.plan, before, draft, harbor)

    if pause.to - pause.from < shortest_pause { continue }
    for cell in roomiest_first(chosen.plan, pause, harbor, company) {
      plan = bent_toward(chosen.plan, pause, cell) else continue
      if not Ship { draft, plan }.has_enough_water(harbor.bed, harbor.tide, harbor.now) { continue }
      (chosen.plan, pause.cell) = (plan, cell)
      break
    }
  }
}

// It has the same ends as the other plan, at the same times, and the water if the other had.
pub spec fn is_as_good(plan: Plan, other: Plan, draft: Draft, harbor: Harbor) -> Bool {
  plan.start == other.start
    and plan.track.size == other.track.size
    and plan.track[0] == other.track[0]
    and plan.destination() == other.destination()
    and (plan == other or Ship { draft, plan }.stays_afloat(harbor.bed, harbor.tide, harbor.now))
}

// The cells near a pause, in order of their room from the fairway, other ships and the banks.
fn roomiest_first(plan: Plan, pause: Pause, harbor: Harbor, company: Company) -> List<Cell> {
  here = places.center(pause.cell)
  var in_use = Set.of(
    List.filled_by(16, k => plan.cell_at(pause.from - k))
      + List.filled_by(16, k => plan.cell_at(pause.to + k))
  )
  for other in company.same_way + company.oncoming {
    for tick in pause.from..pause.to by 2 { in_use.add(other.cell_at(tick)) }
  }

  var nearby = places.cells_around(here, F32(farthest_aside) + ample_room)
    .filter(cell => harbor.bed.height(cell) > low_water)
  for cell in in_use {
    if schedule.distance(cell, pause.cell) < F32(farthest_aside) + ample_room { nearby.push(cell) }
  }

  places.cells_around(here, F32(farthest_aside)).sorted_by(cell => {
    var room = ample_room
    for other in nearby { room = min(room, schedule.distance(cell, other)) }
    for other in company.anchored { room = min(room, schedule.distance(cell, other) / 2) }
    (schedule.distance(cell, pause.cell) - room * 10).to_int_clamped()
  })
}

// The same plan, but edging over to this cell before the pause and back again after it. It's none
// if that can't be done without a jump.
fn bent_toward(plan: Plan, pause: Pause, target: Cell) -> Plan? {
  claim if result is some(bent) {
    bent.start == plan.start
      and bent.track.size == plan.track.size
      and bent.track[0] == plan.track[0]
      and bent.destination() == plan.destination()
  }

  (dx, dy) =
    (grid.column(target) - grid.column(pause.cell), grid.row(target) - grid.row(pause.cell))
  reach = max(max(dx.abs(), dy.abs()), 1)
  var track = List<Cell>()
  for index, cell in plan.track {
    aside = reach - spare_ticks_from(pause, plan, plan.start + index, reach)
    track.push(
      try grid.cell_at(grid.column(cell) + dx * aside / reach, grid.row(cell) + dy * aside / reach)
    )
  }

  if track[0] != plan.track[0] or track.last() != plan.destination() { return none }
  Plan.along(plan.start, track)
}

// A ship spends a few ticks in each cell, and can edge sideways on those when it doesn't move on.
// This counts them between a tick and the pause, up to `most`.
fn spare_ticks_from(pause: Pause, plan: Plan, tick: Int, most: Int) -> Int {
  (from, to) = if tick < pause.from { (tick, pause.from) } else { (pause.to, max(tick, pause.to)) }
  var spare = 0
  for between in from..to {
    if plan.cell_at(between) == plan.cell_at(between + 1) { spare += 1 }
    if spare == most { break }
  }

  spare
}
