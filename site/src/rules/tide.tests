import ../helpers/seas { eastward_tide }

test "high water comes later inland, and low water half a tide after it" {
  tide = eastward_tide(1)
  expect tide.level(0, 0) == 200 and tide.level(90, 0) == 0
  expect tide.level(90, 90) == 200 and tide.level(90, 270) == -200
  expect tide.level(90, 150) == 100
}

test "each tide is like the last" (cell: Cell, tick: u16) {
  tide = eastward_tide(1)
  expect tide.level(cell, Int(tick) + period) == tide.level(cell, tick)
}

test "the lowest level over some ticks is the least of their levels" (
  lag: Lag,
  from: i16,
  more: u8,
) {
  tide = Tide { lags: List.filled(grid.cell_count, lag) }
  levels = List.filled_by(Int(more) + 1, k => tide.level(0, from + k))
  expect tide.lowest(0, from, from + levels.size) == levels.min()
}
