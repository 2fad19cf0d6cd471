import ../helpers/seas { eastward_passage, sea_with_bars }

fn times(passage: Passage, departure: Departure) -> List<Int> {
  List.filled_by(period, tick => tick).filter(tick => passage.departure_at(tick) == departure)
}

test "in deep water a ship may leave at any time" {
  passage = eastward_passage(sea_with_bars([]))
  expect passage.steps.size == 301 and times(passage, :nonstop).size == period
}

// The bar needs a meter of tide, which it has from tick -60 to 60. The ship is on it at its steps
// 80 and 81.
test "a bar leaves a window that opens before high water, by the time that it takes to get there" {
  passage = eastward_passage(sea_with_bars([(40, 500)]))
  expect times(passage, :nonstop) == List.filled_by(120, k => 220 + k)
  expect times(passage, :with_a_pause).is_empty()
  expect passage.next_departure(200) == 20 and passage.next_departure(340) == 240
}

test "a ship that would miss a second bar may still leave, and pause" {
  passage = eastward_passage(sea_with_bars([(40, 500), (80, 500)]))
  expect times(passage, :nonstop) == List.filled_by(40, k => 220 + k)
  expect times(passage, :with_a_pause) == List.filled_by(80, k => 260 + k)
}

test "bars with no room between them are crossed as one" {
  passage = eastward_passage(sea_with_bars([(40, 500), (43, 500)]))
  expect passage.crossings.size == 1 and times(passage, :nonstop).size == 114
}

// A ship spends two ticks in each cell, so six cells of deep water are just a pool.
test "bars are crossed on separate tides if there's a pool between them, and not if it's a cell short" {
  apart = eastward_passage(sea_with_bars([(40, 400), (47, 400)]))
  expect apart.crossings.map(shoal => (shoal.from, shoal.to)) == [(80, 82), (94, 96)]
  expect apart.obstacle is none and not times(apart, :with_a_pause).is_empty()

  joined = eastward_passage(sea_with_bars([(40, 400), (46, 400)]))
  expect joined.crossings.map(shoal => (shoal.from, shoal.to)) == [(80, 94)]
  expect joined.obstacle?.reason == Reason.long_shoal
}

test "a bar that no tide covers well enough is the obstacle" {
  passage = eastward_passage(sea_with_bars([(40, 500), (80, 399)]))
  expect passage.obstacle == Obstacle { cell: 80, reason: :bar }
    and passage.next_departure(0) is none
}

test "a berth that dries out can't be sailed to" {
  expect eastward_passage(sea_with_bars([(150, 700)])).obstacle
    == Obstacle { cell: 150, reason: :shallow_end }
}

test "a route finds the gap in a wall" {
  var harbor = sea_with_bars([(40, 100)])
  gap = grid.width * 60 + 40
  _ = harbor.scoop(gap, 400)
  passage = eastward_passage(harbor)
  expect passage.steps.has(gap) and passage.obstacle is none
}

// The second bar needs a meter and a half of tide, which it has from tick -41 to 41.
test "a route's window is its tightest shoal's, a whole tide if it has none, and nothing if barred" {
  expect eastward_passage(sea_with_bars([])).window() == period
  expect eastward_passage(sea_with_bars([(40, 500)])).window() == 120
  expect eastward_passage(sea_with_bars([(40, 500), (80, 450), (120, 500)])).window() == 82
  expect eastward_passage(sea_with_bars([(40, 500), (150, 700)])).window() == 0
}
