import ../chart/estuary
import ../rules/tide { period }

fn run(edit traffic: Traffic, edit harbor: Harbor, ticks: Int, watch: fn(Traffic, Harbor)) {
  for _ in 0..ticks {
    harbor.tick()
    traffic.step(edit harbor)
    watch(traffic, harbor)
  }
}

test "left alone, every port gets ships, some pause in pools, and no berth is given twice" {
  set_time_limit(2m)
  var harbor = estuary.new_harbor()
  var traffic = Traffic(edit harbor)
  var paused = Set<ShipId>(), departed = Set<ShipId>()
  run(edit traffic, edit harbor, 5 * period, (seen, water) => {
    berths = seen.voyages.filter(v => v.holds_berth()).map(v => v.berth)
    expect Set.of(berths).size == berths.size and water.fleet.size == seen.voyages.size
    for v in seen.voyages {
      if v.stage == :inbound and v.pauses.any(pause => pause.to - pause.from > 100) {
        paused.add(v.id)
      }

      if v.stage == :outbound { departed.add(v.id) }
      if v.stage == :unloading { expect v.plan(water).cell_at(water.now) == v.berth }
    }
  })

  for port in Port.all { expect traffic.trade(port).ships >= 4 }
  expect paused.size >= 2 and departed.size >= 20
}

test "a ship that's too deep for its port never sets out for it, and in the end goes away" {
  set_time_limit(2m)
  var harbor = estuary.new_harbor()
  var traffic = Traffic(edit harbor)
  too_deep = first_fleet.size - 1
  var stages = Set<Stage>()
  run(edit traffic, edit harbor, 3 * period, (seen, _) => {
    for v in seen.voyages {
      if v.id == too_deep { stages.add(v.stage) }
    }
  })

  expect stages == Set.of([Stage.anchored, Stage.giving_up, Stage.leaving])
    and not harbor.fleet.has(too_deep)
}
