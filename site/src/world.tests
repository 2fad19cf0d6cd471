import random
import shading { vec2 }
import ./helpers/playing { drag, run_until, send_for, ship_named, target_of, work_at }
import ./rules/grid
import ./rules/tide { period }
import ./shipping/voyage { Voyage }

const seconds_per_tide = F64(period) / ticks_per_second

test "dredging each marked bar lets in the container ship that Highwick couldn't take" {
  set_time_limit(2m)
  var world = World(), loads = 0
  while target_of(ship_named(world, "Fair Isle")).map(places.center) is some(bar) {
    drag(edit world, :scoop, bar - vec2(4, 0), bar + vec2(4, 0))
    drag(edit world, :dump, vec2(10, 4), vec2(25, 4))
    loads += 1
    expect loads <= 3
  }

  expect loads >= 1 and world.traffic.trade(:highwick).deepest == :freighter
  world.run_for(4.0 * seconds_per_tide)
  expect world.traffic.trade(:highwick).deepest == :boxship
}

test "when Eelfleet's river has been filled in, the Turnstone's target is on sand and not in a field" {
  set_time_limit(2m)
  var world = World()
  run_until(edit world, 640)
  for load in 0..11 {
    (row, column) = (F32(12 + load), F32(128 + load * 3 % 19))
    drag(edit world, :scoop, vec2(48, row), vec2(72, row))
    drag(edit world, :dump, vec2(column, 83), vec2(column, 96))
  }

  target = target_of(ship_named(world, "Turnstone")) else panic("she's barred")
  before = world.harbor.bed.height(target)
  work_at(edit world, :scoop, places.center(target), 0.1)
  expect world.harbor.bed.height(target) < before
}

// This measures the water under each ship for itself, and doesn't ask the harbor's rules.
test "someone who keeps dumping on the ships' courses is refused, grounds none, and loses no sand" {
  set_time_limit(3m)
  var world = World(), rng = random.new(7), refusals = 0
  sand_at_first = world.harbor.bed.sand.sum()
  for _ in 0..60 {
    victim = world.traffic.voyages[rng.below(world.traffic.voyages.size)]
    ahead = places.center(victim.plan(world.harbor).cell_at(world.harbor.now + rng.below(150)))
    bank = vec2(F32(45 + rng.below(90)), F32(15 + rng.below(75)))
    drag(edit world, :scoop, bank, bank + vec2(6, 2))
    drag(edit world, :dump, ahead, ahead)
    if world.dredger.refused_for() is not none { refusals += 1 }

    for _ in 0..24 {
      world.run_for(1.0 / ticks_per_second)
      for voyage in world.traffic.voyages {
        cell = voyage.plan(world.harbor).cell_at(world.harbor.now)
        expect world.harbor.depth(cell, world.harbor.now) >= voyage.draft()
      }
    }

    expect world.harbor.bed.sand.sum() + world.harbor.bed.hopper == sand_at_first
  }

  expect refusals >= 20
}

fn has_an_arc_and_no_target(voyage: Voyage) -> Bool {
  passage = voyage.passage else return false
  passage.obstacle is none and passage.next_departure(0) is not none and voyage.barred_since is none
}

test "left alone for ten minutes, no ship in a berth is barred by the ships that she steers round" {
  set_time_limit(3m)
  var world = World()
  for tick in 241..=5054 {
    run_until(edit world, tick)
    for ship in world.traffic.voyages {
      if ship.stage == :moored and ship.passage is not none {
        expect has_an_arc_and_no_target(ship)
      }
    }
  }
}

test "once six bars are dredged, the Sanderling isn't barred by the ships that she steers round" {
  set_time_limit(3m)
  var world = World()
  bars = [
    vec2(142.5, 26.5), vec2(88.5, 78.5), vec2(56.5, 76.5), vec2(135.5, 89.5), vec2(90.5, 28.5),
    vec2(58.5, 32.5),
  ]

  for k, bar in bars {
    run_until(edit world, 248 + 120 * k)
    drag(edit world, :scoop, bar - vec2(4, 0), bar + vec2(4, 0))
    drag(edit world, :dump, vec2(10, F32(4 + k)), vec2(25, 4))
  }

  run_until(edit world, 5070)
  ship = ship_named(world, "Sanderling")
  expect ship.stage == :moored and ship.port == :saltings and ship.draft() == 400
  expect has_an_arc_and_no_target(ship) and ship.passage?.gives_way == true
}

fn tons_at_each_port(world: World) -> List<Int> {
  Port.all.map(port => world.traffic.trade(port).tons)
}

test "left alone for 20 tides, each port lands these tons" {
  set_time_limit(5m)
  var world = World()
  run_until(edit world, 7440)
  expect tons_at_each_port(world) == [30_400, 22_000, 57_200, 8700, 7300]
}

test "two cuts, an island, an order and an undo bring deeper ships to Highwick and Eelfleet" {
  set_time_limit(5m)
  var world = World()
  work_at(edit world, :scoop, vec2(142.5, 26.5), 1.0)
  work_at(edit world, :scoop, vec2(145.5, 26.5), 0.5)
  work_at(edit world, :dump, vec2(22.5, 85.5), 3.0)
  work_at(edit world, :scoop, vec2(135.5, 89.5), 1.0)
  send_for(edit world, :eelfleet, :freighter)
  run_until(edit world, 600)
  work_at(edit world, :scoop, vec2(54, 64), 1.0)
  run_until(edit world, 700)
  world.undo()

  run_until(edit world, 3840)
  expect tons_at_each_port(world) == [14_900, 27_300, 29_700, 8600, 4400]
  expect world.traffic.trade(:highwick).deepest == :boxship
  expect world.traffic.trade(:eelfleet).deepest == :freighter
}

test "at tick 2,700 there's only one Whimbrel" {
  set_time_limit(3m)
  var world = World()
  run_until(edit world, 2700)
  expect world.traffic.voyages.count(ship => ship.name == "Whimbrel") == 1
}

test "left alone for 20 tides, no two ships share a name, and each keeps its own" {
  set_time_limit(5m)
  var world = World(), first_names = Map<ShipId, Text>()
  for _ in 0..20 * period {
    run_until(edit world, world.harbor.now + 1)
    var in_use = Set<Text>()
    for ship in world.traffic.voyages {
      expect not in_use.has(ship.name)
      expect first_names.get_or_insert(ship.id, ship.name) == ship.name
      in_use.add(ship.name)
    }
  }

  expect first_names.size > 100
}

test "the page opens with these ships, at these berths" {
  berths = World().traffic.voyages.map(ship => {
    "{ship.name} {grid.column(ship.berth)},{grid.row(ship.berth)}"
  })

  expect berths == [
    "Avocet 173,50", "Halcyon 90,16", "Osprey 97,90", "Vigilant 164,15", "Curlew 158,82",
    "Jack Snipe 173,54", "Repertor 94,16", "Sea Lavender 93,90", "Dunlin 173,58",
    "Kittiwake 164,19", "Redshank 158,86", "Yarrow 98,16", "Fair Isle 164,23", "Merganser 164,27",
    "Ursa 173,62", "Good Intent 158,90", "Godwit 89,90", "Nautilus 102,16", "Undine 164,15",
    "Brent 158,94",
  ]
}
