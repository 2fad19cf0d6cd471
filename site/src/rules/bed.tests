import ../helpers/seas { Ground, sea_with }

test "scooped sand waits in the hopper until it's dumped" {
  var bed = sea_with(_ => Ground { depth: 500 }).bed
  expect bed.scoop(7, 120) == 120
  expect bed.height(7) == -620 and bed.hopper == 120

  bed.dump(9, 100)
  expect bed.height(9) == -400 and bed.hopper == 20 and bed.height(8) == -500
}

test "a scoop stops at the rock" {
  var bed = sea_with(_ => Ground { depth: 500 }).bed
  expect bed.scoop(7, 5000) == 1000
  expect bed.scoop(7, 1) == 0 and bed.height(7) == -1500
}

test "a scoop stops when the hopper is full" {
  var bed = sea_with(_ => Ground { depth: 500 }).bed
  for cell in 0..100 { _ = bed.scoop(cell, 900) }
  expect bed.hopper == hopper_capacity and bed.height(99) == -500
}
