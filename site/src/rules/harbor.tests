import ../helpers/seas { eastward_tide }
import ./ship { bed_with_a_bar, plan_of }

// Ship 1 draws six meters. It waits in cell 9, and crosses the bar in cell 10 at high water, with a
// meter to spare.
fn harbor_with_a_crossing() -> Harbor {
  var harbor = Harbor(bed_with_a_bar(), eastward_tide(1))
  _ = harbor.scoop(5001, 1000)
  expect harbor.admit(1, Ship { draft: 600, plan: plan_of(9, [9, 10, 11]) })
  harbor
}

test "sand may fill a ship's spare water, and not a centimeter more" {
  var harbor = harbor_with_a_crossing()
  expect harbor.dump(10, 101) == :would_ground(1)
  expect harbor.dump(10, 100) == :done
  expect harbor.dump(10, 1) == :would_ground(1)
  expect harbor.bed.height(10) == -400 and harbor.bed.hopper == 900
}

test "the water behind a ship is free again, and its resting place is kept for low water" {
  var harbor = harbor_with_a_crossing()
  for _ in 0..11 { harbor.tick() }
  expect harbor.dump(10, 600) == :done
  expect harbor.dump(11, 201) == :would_ground(1)

  expect harbor.dismiss(1)
  expect harbor.dump(11, 201) == :done
}

test "the deepest keel sets the limit" {
  var harbor = harbor_with_a_crossing()
  expect harbor.admit(2, Ship { draft: 650, plan: plan_of(9, [9, 10, 11]) })
  expect harbor.admit(3, Ship { draft: 200, plan: plan_of(9, [9, 10, 11]) })
  expect harbor.dump(10, 51) == :would_ground(2)
}

test "a plan is refused if it's short of water, or starts somewhere else" {
  var harbor = harbor_with_a_crossing()
  expect not harbor.clear_to_sail(1, plan_of(189, [9, 10, 11]))
  expect not harbor.clear_to_sail(1, Plan.resting(30))
  expect harbor.clear_to_sail(1, Plan.resting(9))
}

test "a ship on the bar can't be lightened, replaced, sent elsewhere or dismissed to make room for sand" {
  var harbor = harbor_with_a_crossing()
  for _ in 0..10 { harbor.tick() }
  expect not harbor.lighten(1, 200)
  expect not harbor.admit(1, Ship { draft: 200, plan: plan_of(9, [9, 10, 11]) })
  expect not harbor.clear_to_sail(1, plan_of(10, [10, 9]))
  expect not harbor.dismiss(1)
  expect harbor.dump(10, 101) == :would_ground(1)
}

test "a ship that has arrived can be made lighter, and never deeper" {
  var harbor = harbor_with_a_crossing()
  for _ in 0..11 { harbor.tick() }
  expect not harbor.lighten(1, 601) and harbor.lighten(1, 400)
  expect harbor.dump(11, 401) == :would_ground(1) and harbor.dump(11, 400) == :done
}

test "the currents may fill a ship's spare water too, and not a centimeter more" {
  var harbor = harbor_with_a_crossing()
  expect not harbor.wash(202, 10, 101) and harbor.wash(202, 10, 100)
  expect harbor.bed.height(10) == -400 and harbor.bed.height(202) == -1100
  expect harbor.bed.hopper == 1000
}

fn gains(cells: [(Int, Int)]) -> List<Int> {
  var gained = List.filled(grid.cell_count, 0)
  for (cell, amount) in cells { gained[cell] = amount }
  gained
}

test "a cut is filled again only if all of it fits under the keels" {
  var harbor = harbor_with_a_crossing()
  before = copy harbor
  expect harbor.take_back(gains([(3, -50), (10, -101)])) == Hindrance.would_ground(1)
  expect harbor == before

  expect harbor.take_back(gains([(3, -50), (10, -100)])) is none
  expect harbor.bed.height(3) == -950 and harbor.bed.height(10) == -400 and harbor.bed.hopper == 850
}

test "a heap is lifted again only if every cell still has the sand" {
  var harbor = harbor_with_a_crossing()
  before = copy harbor
  expect harbor.take_back(gains([(3, 50), (5000, 501)])) == Hindrance.washed_away
  expect harbor == before

  expect harbor.take_back(gains([(3, 50), (5000, 500)])) is none
  expect harbor.bed.sand[3] == 950 and harbor.bed.sand[5000] == 0 and harbor.bed.hopper == 1550
}
