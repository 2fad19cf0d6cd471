import ../chart/estuary
import ../chart/places
import ../helpers/seas { sea_with_bars }
import ../rules/tide { period }

fn run(edit traffic: Traffic, edit harbor: Harbor, ticks: Int, watch: fn(Traffic, Harbor)) {
  for _ in 0..ticks {
    harbor.tick()
    traffic.step(edit harbor)
    watch(traffic, harbor)
  }
}

test "left alone, every port gets ships, some pause in pools, and no berth is given twice" {
  set_time_limit(2m)
  var harbor = estuary.new_harbor()
  var traffic = Traffic(edit harbor)
  var paused = Set<ShipId>(), departed = Set<ShipId>()
  run(edit traffic, edit harbor, 5 * period, (seen, water) => {
    berths = seen.voyages.filter(v => v.holds_berth()).map(v => v.berth)
    expect Set.of(berths).size == berths.size and water.fleet.size == seen.voyages.size
    for v in seen.voyages {
      if v.stage == :inbound and v.pauses.any(pause => pause.to - pause.from > 100) {
        paused.add(v.id)
      }

      if v.stage == :outbound { departed.add(v.id) }
      if v.stage == :unloading { expect v.plan(water).cell_at(water.now) == v.berth }
    }
  })

  for port in Port.all { expect traffic.trade(port).ships >= 4 }
  expect paused.size >= 2 and departed.size >= 20
}

// The proofs say what a look finds, and not how soon it comes or that its route starts at the
// ship.
test "each waiting ship has a recent look, from where it lies to where it's going" {
  set_time_limit(2m)
  var harbor = estuary.new_harbor()
  var traffic = Traffic(edit harbor)
  run(edit traffic, edit harbor, 3 * period, (seen, water) => {
    for v in seen.voyages.filter(ship => ship.is_waiting()) {
      expect v.plan(water).end() <= water.now
      way = v.passage else {
        expect water.now - v.stage_since <= first_fleet.size
        continue
      }

      // That's six seconds.
      expect v.looked_at is some(tick) and water.now - tick <= 48
      expect way.steps[0] == v.plan(water).cell_at(water.now)
        and way.steps.last() == v.goal(water.bed)
    }
  })
}

test "a ship that's too deep for its port never sets out for it, and in the end goes away" {
  set_time_limit(2m)
  var harbor = estuary.new_harbor()
  var traffic = Traffic(edit harbor)
  too_deep = traffic.voyages.first_where(v => v.name == "Fair Isle")?.id else panic("she has come")
  var stages = Set<Stage>()
  run(edit traffic, edit harbor, 3 * period, (seen, _) => {
    for v in seen.voyages {
      if v.id == too_deep { stages.add(v.stage) }
    }
  })

  expect stages == Set.of([Stage.anchored, Stage.giving_up, Stage.leaving])
    and not harbor.fleet.has(too_deep)
}

// A coaster that has been barred since tick 0 by a wall across the sea, one tick before it gives
// up.
fn behind_a_wall() -> (Traffic, Harbor) {
  var harbor = sea_with_bars([(40, 100)])
  own = Voyage {
    id: 99,
    name: "Walled In",
    kind: :coaster,
    port: :marram,
    berth: Port.marram.berths()[0],
    anchorage: 20,
    stage: :anchored,
    stage_since: 0,
  }

  expect harbor.admit(own.id, Ship { draft: 420, plan: Plan.resting(own.anchorage) })
  var traffic = Traffic { trades: Port.all.map(trade.first_trade), voyages: [own], next_id: 100 }
  traffic.look_again_for_all(harbor)
  for _ in 0..2 * period - 2 { harbor.tick() }
  run(edit traffic, edit harbor, 1, (seen, _) => { expect seen.voyages[0].stage == :anchored })
  (traffic, harbor)
}

test "a ship with no way in gives up after just two tides" {
  var (traffic, harbor) = behind_a_wall()
  run(edit traffic, edit harbor, 1, (seen, _) => { expect seen.voyages[0].stage == :giving_up })
}

test "a ship doesn't give up if another way in has been dug since its last look" {
  var (traffic, harbor) = behind_a_wall()
  expect harbor.scoop(60 * grid.width + 40, 900) == 900
  traffic.review_obstacles(harbor)
  run(edit traffic, edit harbor, 1, (seen, _) => {
    expect seen.voyages[0].stage != :giving_up and seen.voyages[0].barred_since is none
  })
}

test "a barge doesn't wait for the berth of a freighter that's trapped by a ring of sand" {
  set_time_limit(2m)
  var harbor = estuary.new_harbor()
  berth = Port.marram.berths()[0]
  barge = Voyage {
    id: 1,
    name: "Quick",
    kind: :barge,
    port: :marram,
    berth,
    anchorage: ports.anchorages[0],
    stage: :anchored,
    stage_since: 0,
  }

  freighter = Voyage { ..barge, id: 0, name: "Trapped", kind: :freighter, stage: :moored }
  expect harbor.admit(0, Ship { draft: freighter.draft(), plan: Plan.resting(berth) })
  expect harbor.admit(1, Ship { draft: barge.draft(), plan: Plan.resting(barge.anchorage) })
  for k, cell in places.cells_around(places.center(berth), 1.5).filter(near => near != berth) {
    expect harbor.dump(cell, harbor.scoop(Cell(64 * grid.width + 50 + k), 1000)) == :done
  }

  trades = Port.all.map(trade.first_trade)
  var traffic = Traffic { trades, voyages: [freighter, barge], next_id: 2 }, has_landed = false
  run(edit traffic, edit harbor, 2 * period, (seen, water) => {
    if seen.find(1) is some(ship) and ship.stage == :moored {
      expect ship.plan(water).destination() != berth and seen.voyages[0].is_barred()
      has_landed = true
    }
  })

  expect has_landed
}

// Some ships come the other way, over the rest of a route from this many 256ths along it.
data Convoy { along: u8, ships: Int } where 1 <= ships <= 6

fn meet(edit traffic: Traffic, edit harbor: Harbor, own: Voyage, way: [Cell]) {
  id = traffic.voyages.size
  plan = Plan.along(harbor.now, way.reversed()) else panic("a route has no gaps")

  // A barred ship's route may cross a dry bank, where no convoy can be.
  if not harbor.admit(id, Ship { draft: 0, plan }) { return }
  traffic.voyages.push(Voyage {
    ..own,
    id,
    name: "Convoy {id}",
    stage: if own.is_seaward() { :inbound } else { :outbound },
  })
}

test "whoever comes the other way, a ship is barred just as it would be in an empty estuary" (
  kind: Kind,
  port: Port,
  is_leaving: Bool,
  convoys: [Convoy; 3],
) {
  set_time_limit(3m)
  var harbor = estuary.new_harbor()
  (berth, anchorage) = (port.berths()[0], ports.anchorages[0])
  stage = if is_leaving { Stage.moored } else { Stage.anchored }
  own = Voyage { id: 0, name: "Alone", kind, port, berth, anchorage, stage, stage_since: 0 }
  start = Plan.resting(if is_leaving { berth } else { anchorage })
  expect harbor.admit(0, Ship { draft: own.draft(), plan: start })

  var traffic = Traffic { trades: [], voyages: [own] }
  traffic.look_again_for_all(harbor)
  alone = traffic.voyages[0]
  way = alone.passage?.steps else panic("she has had a look")
  for convoy in convoys {
    rest = way[way.size * convoy.along / 256..]
    for _ in 0..convoy.ships { meet(edit traffic, edit harbor, own, rest) }
  }

  traffic.look_again_for_all(harbor)
  expect traffic.voyages[0].passage?.obstacle == alone.passage?.obstacle
  expect traffic.voyages[0].barred_since == alone.barred_since
}
