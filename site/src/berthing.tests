// Which ship gets which berth, in whole games.
import random
import shading { Vec2, vec2 }
import ./chart/places
import ./chart/ports { Port }
import ./draw/dials
import ./helpers/playing { card_of, cell_at, pilots_way, run_until, ship_named, target_of, work_at }
import ./pilot/passage { Passage }
import ./rules/grid { Cell }
import ./rules/tide { period }
import ./shipping/voyage { Voyage }
import ./ui/reports
import ./world { World }

fn berth_of(world: World, name: Str) -> Vec2 { places.center(ship_named(world, name).berth) }

// The last arc of a dial is its bead.
fn is_dim(world: World, ship: Voyage) -> Bool {
  dials.dial(world, ship).last() is some(bead) and bead.color.a < 1
}

fn silt(edit world: World, at: Vec2, seconds: F64) {
  work_at(edit world, :scoop, vec2(54, 64), 3.0)
  work_at(edit world, :dump, at, seconds)
}

test "the Undine takes the berth that the Fair Isle can't get to" {
  var world = World()
  run_until(edit world, 300)
  expect berth_of(world, "Undine") == vec2(164.5, 23.5)
  expect not is_dim(world, ship_named(world, "Undine"))
  expect card_of(world, "Undine").starts_with("Due at Highwick in ")
  expect target_of(ship_named(world, "Fair Isle")) == cell_at(vec2(142.5, 26.5))
  expect card_of(world, "Fair Isle")
    == "For Highwick. No tide will do: the marked bar has 6.5 m at the most."
}

test "with sand in her berth the Dunlin takes the Ursa's, since she was called in first" {
  var world = World()
  silt(edit world, vec2(173.5, 58.5), 0.5)
  expect berth_of(world, "Jack Snipe") == vec2(173.5, 54.5)
  expect berth_of(world, "Dunlin") == vec2(173.5, 62.5)
    and target_of(ship_named(world, "Dunlin")) is none
  expect card_of(world, "Dunlin") == "For Kingsreach. The tide serves in 50 min."
  expect target_of(ship_named(world, "Ursa")) is none and is_dim(world, ship_named(world, "Ursa"))
  expect card_of(world, "Ursa") == "For Kingsreach. Waiting for a berth."
}

test "one silted berth doesn't turn the Jack Snipe away, or cost Kingsreach its container ships" {
  set_time_limit(2m)
  var world = World(), landed_at: Vec2? = none
  jack_snipe = ship_named(world, "Jack Snipe").id
  silt(edit world, vec2(173.5, 54.5), 1.5)
  for tick in 241..=1300 {
    run_until(edit world, tick)
    if tick == 968 { expect world.traffic.trade(:kingsreach).deepest == :boxship }
    ship = world.traffic.find(jack_snipe) else continue
    expect ship.stage != :giving_up
    if ship.stage == :moored {
      landed_at = places.center(ship.plan(world.harbor).destination())
    }
  }

  expect landed_at is some(at) and at.x == 173.5 and at.y != 54.5
}

test "Marram's ships are barred once all four berths are silted, and queue when one is dug out" {
  var world = World()
  for x in [102.5, 98.5, 94.5, 90.5] { silt(edit world, vec2(F32(x), 16.5), 0.75) }

  berths = Port.marram.berths().sorted()
  expect berths.map(cell => world.harbor.bed.height(cell)) == [-714, -692, -692, -714]
  expect target_of(ship_named(world, "Halcyon")) == cell_at(vec2(90.5, 16.5))
  expect card_of(world, "Halcyon")
    == "For Marram. Its berth is too shallow: it has 5.1 m at low water."
  expect target_of(ship_named(world, "Nautilus")) is some(cell) and berths.has(cell)
  expect card_of(world, "Nautilus").starts_with("For Marram. Its berth is too shallow: ")

  work_at(edit world, :scoop, vec2(102.5, 16.5), 0.5)
  expect world.harbor.bed.height(berths[3]) == -809
  expect target_of(ship_named(world, "Halcyon")) is none
    and target_of(ship_named(world, "Nautilus")) is none
  expect berth_of(world, "Halcyon") == vec2(102.5, 16.5)
  expect card_of(world, "Nautilus") == "For Marram. Waiting for a berth."
}

// ## Any game
// These find their own way to each berth, and find which are taken from the harbor's plans.

fn way_to(world: World, ship: Voyage, berth: Cell) -> Passage {
  pilots_way(world, ship.kind.laden, ship.anchorage, berth)
}

fn at_anchor(world: World) -> List<Voyage> {
  world.traffic.voyages.filter(ship => ship.stage == :anchored).sorted_by(ship => ship.id)
}

// Each ship has just had a look, and `before` is the world as it was until then.
fn expect_fair_berths(world: World, before: World) {
  var gone = world.harbor.fleet.values().map(ship => ship.plan.destination())
  for ship in at_anchor(world) {
    present = before.traffic.find(ship.id)?.berth else panic("the tide has stood still")
    way = ship.passage else panic("it has had a look")
    reachable = ship.port.berths().filter(berth => way_to(world, ship, berth).obstacle is none)
    choices = reachable.filter(berth => not gone.has(berth))
    is_left_out = choices.is_empty() and not reachable.is_empty()
    expect reports.status(world, ship).ends_with("Waiting for a berth.") == is_left_out
    expect is_dim(world, ship) == is_left_out and way.steps.last() == ship.berth
    if reachable.is_empty() {
      expect ship.berth == present and way.obstacle == way_to(world, ship, present).obstacle
      continue
    }

    expect way.obstacle is none and ship.barred_since is none and reachable.has(ship.berth)
    if is_left_out { continue }
    expect choices.has(ship.berth) and (ship.berth == present or not choices.has(present))
    gone.push(ship.berth)
  }
}

fn expect_one_ship_to_a_berth(world: World) {
  ends = world.harbor.fleet.values().map(ship => ship.plan.destination())
  for ship in world.traffic.voyages.filter(v => v.stage is :inbound | :unloading | :moored) {
    expect ship.plan(world.harbor).destination() == ship.berth
    expect ends.count(cell => cell == ship.berth) == 1 and ship.port.berths().has(ship.berth)
  }
}

test "as berths are silted and dug out, each ship in turn has one that's free, if it can reach any" {
  set_time_limit(5m)
  var world = World(), rng = random.new(each(1, 2, 3))
  for _ in 0..30 {
    waiting = at_anchor(world)
    ship = waiting[rng.below(waiting.size)]
    work_at(edit world, :scoop, vec2(F32(50 + rng.below(20)), 64), 1.0)

    before = copy world
    work_at(
      edit world,
      if ship.is_barred() { :scoop } else { :dump },
      places.center(ship.berth),
      1.0,
    )
    expect_fair_berths(world, before)
    for _ in 0..rng.below(60) {
      run_until(edit world, world.harbor.now + 1)
      expect_one_ship_to_a_berth(world)
    }
  }
}

test "left alone, no ship sails for a berth while an earlier one that could use it has none" {
  set_time_limit(5m)
  var world = World(), overtakings = 0
  for _ in 0..10 * period {
    run_until(edit world, world.harbor.now + 1)
    expect_one_ship_to_a_berth(world)
    for ship in world.traffic.voyages {
      if ship.stage != :inbound or ship.stage_since != world.harbor.now { continue }
      for earlier in at_anchor(world).filter(v => v.port == ship.port and v.id < ship.id) {
        overtakings += 1
        expect not is_dim(world, earlier) or way_to(world, earlier, ship.berth).obstacle is not none
      }
    }
  }

  expect overtakings >= 10
}
