test "every berth and anchorage has more than seven meters of water at low tide" {
  harbor = new_harbor()
  for cell in ports.anchorages + Port.all.flat_map(port => port.berths()) {
    expect tide.low_water - harbor.bed.height(cell) > 700
  }
}

test "high water reaches each port at a different time" {
  harbor = new_harbor()
  lags = Port.all.map(port => harbor.tide.lags[port.berths()[0]]).sorted()
  for k in 1..lags.size { expect lags[k] - lags[k - 1] >= 8 }
  expect lags[lags.size - 1] - lags[0] > tide.period / 4
}

test "dry land has no sand to dredge" {
  harbor = new_harbor()
  for cell in 0..grid.cell_count {
    if harbor.bed.height(cell) > 300 { expect harbor.bed.sand[cell] == 0 }
  }
}
