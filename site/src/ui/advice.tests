import shading { vec2 }
import ../helpers/playing { height_at, run_until, ship_named, work_at }

test "a ship that's barred in its berth is named before one at anchor" {
  set_time_limit(2m)
  var world = World()
  run_until(edit world, 720)
  expect advice(world).text
    == "The Fair Isle can't reach Highwick. Drag over a red target to dredge a way."

  for load in 0..5 {
    work_at(edit world, :scoop, vec2(F32(50 + load * 4), 16), 3.0)
    work_at(edit world, :dump, vec2(142.5, F32(20 + load * 3)), 3.0)
  }

  world.choose_tool(:scoop)
  expect ship_named(world, "Fair Isle").stage == :anchored
    and ship_named(world, "Fair Isle").is_barred()
  expect advice(world).text
    == "The Kittiwake can't leave Highwick. Drag over a red target to dredge a way."
}

test "a heap stops three meters above the sea, and a field has no room for sand" {
  var world = World()
  heap = vec2(54.5, 44.5)
  expect height_at(world.harbor, heap) == -35
  work_at(edit world, :scoop, vec2(54, 64), 3.0)
  work_at(edit world, :dump, heap, 1.0)
  expect height_at(world.harbor, heap) == 300
  expect advice(world).text == "Dump well away from your cut, or the sand will creep back."

  load = world.harbor.bed.hopper
  work_at(edit world, :dump, vec2(180.5, 100.5), 1.0)
  expect world.harbor.bed.hopper == load and advice(world).text == "There's no room for sand there."
}

test "a refusal names its ship, for as long as she's on the chart" {
  world = World()
  expect trouble(world, :stroke(:would_ground(ship_named(world, "Fair Isle").id)))?.text
    == "Refused: sand there would ground the Fair Isle."
  expect trouble(world, :stroke(:would_ground(999))) is none
}
