import ../helpers/seas { eastward_passage, sea_with_bars }

fn alone(passage: Passage, now: Int) -> Schedule {
  leaving_now(passage, now, Company {}) else panic("it can't leave")
}

test "a ship that can make both bars doesn't stop" {
  schedule = alone(eastward_passage(sea_with_bars([(40, 500), (80, 500)])), 230)
  expect schedule.pauses.is_empty() and schedule.plan.end() == 530
}

test "a later ship pauses between the bars, and crosses the second as the next tide opens it" {
  schedule = alone(eastward_passage(sea_with_bars([(40, 500), (80, 500)])), 300)
  [pause] = schedule.pauses else panic("there should be one pause")
  expect 40 < pause.cell < 80 and schedule.plan.cell_at(500) == pause.cell
  expect schedule.plan.cell_at(659) == 79 and schedule.plan.cell_at(660) == 80
}

test "a second ship leaves room for the first, under way and in the pool" {
  passage = eastward_passage(sea_with_bars([(40, 500), (80, 500)]))
  first = alone(passage, 300)
  company = Company { same_way: [first.plan], anchored: [first.pauses[0].cell] }
  expect leaving_now(passage, 305, company) is none

  second = leaving_now(passage, 318, company) else panic("it can't leave")
  for tick in 318..first.plan.end() {
    expect first.plan.cell_at(tick) - second.plan.cell_at(tick) >= 6
  }
}

// The window is from tick 220 to 339.
test "a ship that gives way lets an oncoming one by, but doesn't miss the tide for it" {
  steered = eastward_passage(sea_with_bars([(40, 500)]))
  passage = steered.giving_way()
  westward = passage.steps.reversed()
  early = Company { oncoming: [Plan.along(-30, westward) else panic("a route has no gaps")] }
  expect leaving_now(steered, 230, early) is not none
  expect leaving_now(passage, 230, early) is none and leaving_now(passage, 280, early) is not none

  late = Company { oncoming: [Plan.along(200, westward) else panic("a route has no gaps")] }
  expect leaving_now(passage, 319, late) is none and leaving_now(passage, 320, late) is not none
}

// The harbor's check is proved, and shares no code with the pilot's.
test "the harbor accepts a plan for every time on the dial, and no nonstop run at any other" (
  bars: [(u8, u8); 3],
) {
  harbor = sea_with_bars(bars.map(((x, depth)) => (1 + Int(x) % 140, 400 + Int(depth))))
  passage = eastward_passage(harbor)
  for now in 0..period by 7 {
    if leaving_now(passage, now, Company {}) is some(schedule) {
      expect Ship { draft: 600, plan: schedule.plan }.has_enough_water(harbor.bed, harbor.tide, now)
      expect schedule.plan.destination() == 150
      expect schedule.pauses.is_empty() == (passage.departure_at(now) == :nonstop)
    } else {
      straight_on = Plan.along(now, passage.steps) else panic("a route has no gaps")
      expect not Ship { draft: 600, plan: straight_on }.has_enough_water(
        harbor.bed, harbor.tide, now,
      )
    }
  }
}
