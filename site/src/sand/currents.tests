import shading { Vec2, vec2 }
import ../helpers/seas { sea_with_bars }
import ../rules/plan { Plan }
import ../rules/ship { Ship }
import ./strokes

const middle = 50 * grid.width + 50

// Digs a hollow in the middle of a level sea, dumps the sand, and lets the currents work on it.
fn after_dumping(at: Vec2, ship: Ship?) -> Harbor {
  var harbor = sea_with_bars([])
  for _ in 0..80 { _ = strokes.stroke(edit harbor, :scoop, vec2(50.5, 50.5)) }
  for _ in 0..80 { _ = strokes.stroke(edit harbor, :dump, at) }
  expect harbor.bed.height(middle) == -1100
  if ship is some(anchored) { expect harbor.admit(1, anchored) }

  for _ in 0..200 {
    harbor.tick()
    _ = sweep(edit harbor)
  }

  harbor
}

test "a cut silts up, and sooner if its sand was dumped beside it" {
  far = after_dumping(vec2(120.5, 50.5), none).bed.height(middle)
  near = after_dumping(vec2(55.5, 50.5), none).bed.height(middle)
  expect -1090 < far < near < -1000
}

test "the currents don't silt up a ship's water" {
  anchored = Ship { draft: 890, plan: Plan.resting(middle) }
  expect after_dumping(vec2(55.5, 50.5), anchored).bed.height(middle) == -1090
}

test "an estuary that nobody has touched stays as it is" {
  var harbor = sea_with_bars([(40, 300)])
  expect not sweep(edit harbor)
}
