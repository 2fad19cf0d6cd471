import random
import shading { Vec2, vec2 }
import ./rules/tide { period }
import ./sand/strokes { Tool }

const seconds_per_tide = F64(period) / ticks_per_second

fn drag(edit world: World, tool: Tool, from: Vec2, to: Vec2) {
  world.dredger.press(from, tool)
  for k in 1..=12 {
    world.dredger.point(from.mix(to, F32(k) / 12))
    world.dredge_for(0.25)
  }

  world.release_dredger()
}

fn obstacle_of(world: World, id: ShipId) -> Vec2? {
  voyage = try world.traffic.find(id)
  places.center(try voyage.passage?.obstacle)
}

test "dredging each marked bar lets in the container ship that Highwick couldn't take" {
  set_time_limit(2m)
  var world = World(), loads = 0
  too_deep = 12
  while obstacle_of(world, too_deep) is some(bar) {
    drag(edit world, :scoop, bar - vec2(4, 0), bar + vec2(4, 0))
    drag(edit world, :dump, vec2(10, 4), vec2(25, 4))
    loads += 1
    expect loads <= 3
  }

  expect loads >= 1 and world.traffic.trade(:highwick).deepest == :freighter
  world.run_for(4.0 * seconds_per_tide)
  expect world.traffic.trade(:highwick).deepest == :boxship
}

// This measures the water under each ship for itself, and doesn't ask the harbor's rules.
test "someone who keeps dumping on the ships' courses is refused, grounds none, and loses no sand" {
  set_time_limit(3m)
  var world = World(), rng = random.new(7), refusals = 0
  sand_at_first = world.harbor.bed.sand.sum()
  for _ in 0..60 {
    victim = world.traffic.voyages[rng.below(world.traffic.voyages.size)]
    ahead = places.center(victim.plan(world.harbor).cell_at(world.harbor.now + rng.below(150)))
    bank = vec2(F32(45 + rng.below(90)), F32(15 + rng.below(75)))
    drag(edit world, :scoop, bank, bank + vec2(6, 2))
    drag(edit world, :dump, ahead, ahead)
    if world.dredger.refused_for() is not none { refusals += 1 }

    for _ in 0..24 {
      world.run_for(1.0 / ticks_per_second)
      for voyage in world.traffic.voyages {
        cell = voyage.plan(world.harbor).cell_at(world.harbor.now)
        expect world.harbor.depth(cell, world.harbor.now) >= voyage.draft()
      }
    }

    expect world.harbor.bed.sand.sum() + world.harbor.bed.hopper == sand_at_first
  }

  expect refusals >= 20
}
