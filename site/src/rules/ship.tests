import ../helpers/seas { Ground, eastward_tide, sea_with }
import ./grid { Cell }

// The top row is ten meters deep, but for a bar five meters deep in cell 10.
pub fn bed_with_a_bar() -> Bed {
  var bed = sea_with(_ => Ground { depth: 1000 }).bed
  _ = bed.scoop(5000, 500)
  bed.dump(10, 500)
  bed
}

pub fn plan_of(start: Int, cells: [Int]) -> Plan {
  Plan.along(start, cells.map(cell => Cell(cell))) else panic("the track has a gap")
}

fn floats(draft: Draft, plan: Plan) -> Bool {
  Ship { draft, plan }.has_enough_water(bed_with_a_bar(), eastward_tide(1), 0)
}

test "a ship crosses a bar at high water, and not at low water" {
  across = [8, 9, 10, 11]
  expect floats(700, plan_of(8, across))
  expect not floats(701, plan_of(8, across))
  expect not floats(301, plan_of(188, across))
}

test "a wait needs water too" {
  lingering = [9] + List.filled(100, 10) + [11]
  expect not floats(600, plan_of(9, lingering))
}

test "a plan may only end where the ship will float at low water" {
  expect floats(300, plan_of(9, [9, 10]))
  expect not floats(301, plan_of(9, [9, 10]))
}

test "a track can't skip a cell, or wrap around the chart's edge" {
  expect Plan.along(0, [9, 11]) is none
  expect Plan.along(0, [191, 192]) is none
  expect Plan.along(0, []) is none
}
