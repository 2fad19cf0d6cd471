import shading { vec2 }
import ../chart/estuary
import ../helpers/playing { height_at }
import ../helpers/seas { sea_with_bars }
import ../rules/plan { Plan }
import ../rules/ship { Ship }

fn work(edit harbor: Harbor, tool: Tool, at: Vec2) -> Outcome {
  loop {
    outcome = stroke(edit harbor, tool, at)
    if outcome != :moved_sand { return outcome }
  }
}

test "a load from a bank leaves a hollow there, and makes a shoal where it's dumped" {
  before = estuary.new_harbor()
  var harbor = copy before
  expect work(edit harbor, :scoop, vec2(54.5, 64.5)) == :hopper_full
  expect height_at(harbor, vec2(54.5, 64.5)) < height_at(before, vec2(54.5, 64.5)) - 300
  expect height_at(harbor, vec2(59.5, 64.5)) == height_at(before, vec2(59.5, 64.5))

  expect work(edit harbor, :dump, vec2(20.5, 8.5)) == :hopper_empty
  expect height_at(harbor, vec2(20.5, 8.5)) > height_at(before, vec2(20.5, 8.5)) + 300
  expect harbor.bed.sand.sum() == before.bed.sand.sum()
}

test "dry land can be neither dug nor dumped on, and nor can what's off the chart" {
  var harbor = estuary.new_harbor()
  expect stroke(edit harbor, :scoop, vec2(180, 100)) == :no_sand
  expect stroke(edit harbor, :scoop, vec2(-30, 50)) == :no_sand
  expect stroke(edit harbor, :scoop, vec2(54, 64)) == :moved_sand
  expect stroke(edit harbor, :dump, vec2(180, 100)) == :no_room
  expect stroke(edit harbor, :dump, vec2(-30, 50)) == :no_room
}

test "a heap stops rising, all of it, when it comes to a ship's keel" {
  var harbor = sea_with_bars([])
  for x in 0..12 { _ = work(edit harbor, :scoop, vec2(F32(x) * 10 + 5, 90)) }
  expect harbor.admit(4, Ship { draft: 700, plan: Plan.resting(50 * grid.width + 50) })

  expect work(edit harbor, :dump, vec2(50.5, 50.5)) == :would_ground(4)
  expect height_at(harbor, vec2(50.5, 50.5)) == -904 and height_at(harbor, vec2(51.5, 50.5)) < -904
}

test "a stroke is refused whole for a ship near its rim, and not for one that's just outside it" {
  (row, outcome) = each((53, Outcome.would_ground(4)), (55, Outcome.moved_sand))
  var harbor = sea_with_bars([])
  _ = work(edit harbor, :scoop, vec2(5, 90))
  expect harbor.admit(4, Ship { draft: 800, plan: Plan.resting(Cell(row * grid.width + 50)) })

  before = copy harbor.bed
  expect stroke(edit harbor, :dump, vec2(50.5, 50.5)) == outcome
  expect (harbor.bed == before) == (outcome != :moved_sand)
}
