import ../helpers/seas { eastward_passage, sea_with_bars }

test "a ship pauses clear of the fairway, and still keeps its time over the next bar" {
  harbor = sea_with_bars([(40, 500), (80, 500)])
  var chosen =
    schedule.leaving_now(eastward_passage(harbor), 300, Company {}) else panic("it can't leave")
  pull_aside(edit chosen, 600, harbor, Company {})

  expect grid.row(chosen.pauses[0].cell) >= 3 and chosen.plan.cell_at(500) == chosen.pauses[0].cell
  expect chosen.plan.cell_at(659) == 79 and chosen.plan.cell_at(660) == 80
  expect Ship { draft: 600, plan: chosen.plan }.has_enough_water(harbor.bed, harbor.tide, 0)
}
