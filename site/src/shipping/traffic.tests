import ../chart/estuary
import ../rules/tide { period }

fn run(edit traffic: Traffic, edit harbor: Harbor, ticks: Int, watch: fn(Traffic, Harbor)) {
  for _ in 0..ticks {
    harbor.tick()
    traffic.step(edit harbor)
    watch(traffic, harbor)
  }
}

test "left alone, every port gets ships, some pause in pools, and no berth is given twice" {
  set_time_limit(2m)
  var harbor = estuary.new_harbor()
  var traffic = Traffic(edit harbor)
  var paused = Set<ShipId>(), departed = Set<ShipId>()
  run(edit traffic, edit harbor, 5 * period, (seen, water) => {
    berths = seen.voyages.filter(v => v.holds_berth()).map(v => v.berth)
    expect Set.of(berths).size == berths.size and water.fleet.size == seen.voyages.size
    for v in seen.voyages {
      if v.stage == :inbound and v.pauses.any(pause => pause.to - pause.from > 100) {
        paused.add(v.id)
      }

      if v.stage == :outbound { departed.add(v.id) }
      if v.stage == :unloading { expect v.plan(water).cell_at(water.now) == v.berth }
    }
  })

  for port in Port.all { expect traffic.trade(port).ships >= 4 }
  expect paused.size >= 2 and departed.size >= 20
}

test "a ship that's too deep for its port never sets out for it, and in the end goes away" {
  set_time_limit(2m)
  var harbor = estuary.new_harbor()
  var traffic = Traffic(edit harbor)
  too_deep = first_fleet.size - 1
  var stages = Set<Stage>()
  run(edit traffic, edit harbor, 3 * period, (seen, _) => {
    for v in seen.voyages {
      if v.id == too_deep { stages.add(v.stage) }
    }
  })

  expect stages == Set.of([Stage.anchored, Stage.giving_up, Stage.leaving])
    and not harbor.fleet.has(too_deep)
}

// Some ships come the other way, over the rest of a route from this many 256ths along it.
data Convoy { along: u8, ships: Int } where 1 <= ships <= 6

fn meet(edit traffic: Traffic, edit harbor: Harbor, own: Voyage, way: [Cell]) {
  id = traffic.voyages.size
  plan = Plan.along(harbor.now, way.reversed()) else panic("a route has no gaps")

  // A barred ship's route may cross a dry bank, where no convoy can be.
  if not harbor.admit(id, Ship { draft: 0, plan }) { return }
  traffic.voyages.push(Voyage {
    ..own,
    id,
    stage: if own.is_seaward() { :inbound } else { :outbound },
  })
}

test "whoever comes the other way, a ship is barred just as it would be in an empty estuary" (
  kind: Kind,
  port: Port,
  is_leaving: Bool,
  convoys: [Convoy; 3],
) {
  set_time_limit(3m)
  var harbor = estuary.new_harbor()
  (berth, anchorage) = (port.berths()[0], ports.anchorages[0])
  stage = if is_leaving { Stage.moored } else { Stage.anchored }
  own = Voyage { id: 0, kind, port, berth, anchorage, stage, stage_since: 0 }
  start = Plan.resting(if is_leaving { berth } else { anchorage })
  expect harbor.admit(0, Ship { draft: own.draft(), plan: start })

  var traffic = Traffic { trades: [], voyages: [own] }
  traffic.survey_for_all(harbor)
  alone = traffic.voyages[0]
  way = alone.passage?.steps else panic("it has been surveyed")
  for convoy in convoys {
    rest = way[way.size * convoy.along / 256..]
    for _ in 0..convoy.ships { meet(edit traffic, edit harbor, own, rest) }
  }

  traffic.survey_for_all(harbor)
  expect traffic.voyages[0].passage?.obstacle == alone.passage?.obstacle
  expect traffic.voyages[0].barred_since == alone.barred_since
}
