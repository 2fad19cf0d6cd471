// Sending for a ship, in whole games.
import random
import shading { Vec2, vec2 }
import ./chart/ports { Port }
import ./helpers/playing { row, run_until, send_for, ship_named, work_at }
import ./shipping/kinds { Kind }
import ./shipping/voyage { Voyage }
import ./world { World }

fn order_at(world: World, port: Port) -> Kind? { world.traffic.trade(port).order }

// Runs to this tick, and returns the ship that's called in at it.
fn called_at(edit world: World, tick: Int) -> Voyage? {
  run_until(edit world, tick)
  world.traffic.voyages.first_where(ship => ship.stage == :approaching and ship.stage_since == tick)
}

// Eelfleet's bar is dredged, and a barge and then a freighter are sent for.
fn with_a_freighter_sent_for() -> World {
  var world = World()
  work_at(edit world, :scoop, vec2(135.5, 89.5), 1.0)
  send_for(edit world, :eelfleet, :barge)
  expect row(world, :freighter) == "Open 1 h 30 min a tide"
  send_for(edit world, :eelfleet, :freighter)
  world.close_survey()
  world
}

test "the later order makes the Juniper a freighter, and Eelfleet's trade rises when she has landed" {
  set_time_limit(2m)
  var world = with_a_freighter_sent_for()
  run_until(edit world, 350)
  expect order_at(world, :eelfleet) == Kind.freighter
  expect called_at(edit world, 351).map(ship => (ship.name, ship.kind))
    == ("Juniper", Kind.freighter)
  expect order_at(world, :eelfleet) is none
  expect called_at(edit world, 621).map(ship => (ship.port, ship.kind))
    == (Port.eelfleet, Kind.coaster)

  run_until(edit world, 1164)
  expect world.traffic.trade(:eelfleet).deepest == :coaster
  run_until(edit world, 1165)
  expect world.traffic.trade(:eelfleet).deepest == :freighter
  expect ship_named(world, "Juniper").stage == :moored
}

test "if the order is canceled, the Juniper is a barge" {
  var world = with_a_freighter_sent_for()
  run_until(edit world, 350)
  world.cancel_order(:eelfleet)
  expect called_at(edit world, 351).map(ship => (ship.name, ship.kind)) == ("Juniper", Kind.barge)
}

test "an order outlasts a call that brings no ship" {
  set_time_limit(2m)
  var world = World()
  run_until(edit world, 500)
  var untouched = copy world
  send_for(edit world, :saltings, :coaster)
  expect called_at(edit world, 513) is none and order_at(world, :saltings) == Kind.coaster
  expect world.traffic.voyages.count(ship => ship.port == :saltings and ship.is_offshore()) == 3

  expect called_at(edit world, 648).map(ship => (ship.name, ship.kind))
    == ("Thalatta", Kind.coaster)
  expect order_at(world, :saltings) is none
  expect called_at(edit untouched, 648)?.kind == Kind.barge
}

test "a call brings no ship if another is in the way to the anchorage that the newcomer prefers" {
  set_time_limit(8m)
  var world = World()
  run_until(edit world, 9150)
  send_for(edit world, :saltings, :barge)
  world.close_survey()
  expect world.traffic.voyages.count(ship => ship.port == :saltings and ship.is_offshore()) == 1
  expect called_at(edit world, 9153) is none and order_at(world, :saltings) == Kind.barge

  expect called_at(edit world, 9288).map(ship => (ship.name, ship.kind)) == ("Shelduck", Kind.barge)
  expect order_at(world, :saltings) is none
}

test "a barred kind can't be sent for, and trying leaves the port's order as it was" {
  var world = World()
  send_for(edit world, :highwick, :boxship)
  expect order_at(world, :highwick) is none

  send_for(edit world, :highwick, :coaster)
  send_for(edit world, :highwick, :boxship)
  expect order_at(world, :highwick) == Kind.coaster
}

test "an order stands when the channel shuts, and its ship is barred and gives up like any other" {
  set_time_limit(2m)
  var world = World()
  send_for(edit world, :marram, :freighter)

  // There's enough sand on the inner bar that the currents won't clear it.
  for load in 0..4 {
    work_at(edit world, :scoop, vec2(F32(50 + load * 4), 16), 3.0)
    work_at(edit world, :dump, vec2(F32(92 + load * 2), 25), 3.0)
  }

  expect world.survey?.window(:freighter) == 0 and order_at(world, :marram) == Kind.freighter

  while order_at(world, :marram) is not none { run_until(edit world, world.harbor.now + 1) }
  sent = world.traffic.voyages.last() else panic("it has just been called in")
  expect sent.port == :marram and sent.kind == :freighter
  while world.traffic.find(sent.id)?.stage is some(:approaching | :anchored) {
    run_until(edit world, world.harbor.now + 1)
  }

  expect world.traffic.find(sent.id) is some(ship) and ship.stage == :giving_up
  expect world.traffic.trade(:marram).deepest == :coaster
}

// The test keeps its own list of the orders that stand.
test "however orders are given and withdrawn, each brings the next ship of its port and no other" {
  set_time_limit(3m)
  var world = World(), rng = random.new(3), filled = 0
  var standing: List<Kind?> = List.filled(Port.all.size, none)
  for tick in 241..2400 {
    (port, kind) = (Port.all[rng.below(5)], Kind.all[rng.below(4)])
    match rng.below(60) {
      0 => {
        world.cancel_order(port)
        standing[Int(port)] = none
      }
      1 | 2 => {
        send_for(edit world, port, kind)
        if world.survey?.window(kind) != 0 { standing[Int(port)] = kind }
      }
      else => world.close_survey()
    }

    if called_at(edit world, tick) is some(ship) and standing[Int(ship.port)].take() is some(sent) {
      expect ship.kind == sent and tick % 27 == 0 and ship.port == Port.all[tick / 27 % 5]
      filled += 1
    }

    expect Port.all.map(each_port => order_at(world, each_port)) == standing
  }

  expect filled >= 15
}

// ## Islands at sea

const banks: List<Vec2> = [
  vec2(54, 64), vec2(54, 44), vec2(54, 18), vec2(62, 18), vec2(70, 18), vec2(54, 90), vec2(62, 90),
  vec2(80, 42), vec2(103, 34),
]

// Each takes three loads.
fn with_islands(islands: [Vec2]) -> World {
  var world = World()
  for load in 0..3 * islands.size {
    work_at(edit world, :scoop, banks[load], 3.0)
    work_at(edit world, :dump, islands[load / 3], 3.0)
  }

  world
}

// The ticks at which barges come in 20 tides, if another is sent for whenever the order is gone.
fn barges_sent_for(edit world: World, port: Port) -> List<Int> {
  var ticks = List<Int>()
  for tick in 241..=7440 {
    if order_at(world, port) is none {
      send_for(edit world, port, :barge)
      world.close_survey()
    }

    if called_at(edit world, tick) is some(ship) and ship.port == port {
      expect ship.kind == :barge
      ticks.push(tick)
    }
  }

  ticks
}

test "three islands on empty anchorages don't keep barges from Eelfleet" {
  set_time_limit(8m)
  var world = with_islands([vec2(33.5, 80.5), vec2(22.5, 85.5), vec2(12.5, 80.5)])
  ticks = barges_sent_for(edit world, :eelfleet)
  expect ticks[..3] == [351, 486, 621] and ticks.size >= 38
}

test "one island on an empty anchorage doesn't keep barges from Saltings" {
  set_time_limit(8m)
  var world = with_islands([vec2(22.5, 85.5)])
  ticks = barges_sent_for(edit world, :saltings)
  expect ticks[0] == 243 and ticks.size >= 50
}
