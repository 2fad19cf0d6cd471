// Which ship gets which berth, in whole games.
import shading { Vec2, vec2 }
import ./chart/places
import ./chart/ports { Port }
import ./draw/dials
import ./playing { run_until, ship_named, work_at }
import ./shipping/voyage { Voyage }
import ./ui/reports
import ./world { World }

fn berth_of(world: World, name: Str) -> Vec2 { places.center(ship_named(world, name).berth) }
fn card_of(world: World, name: Str) -> Text { reports.status(world, ship_named(world, name)) }

fn target_of(world: World, name: Str) -> Vec2? {
  places.center(try ship_named(world, name).passage?.obstacle?.cell)
}

// The last mark of a dial is its bead.
fn is_dim(world: World, ship: Voyage) -> Bool {
  dials.dial(world, ship).last() is some(bead) and bead.color.a < 1
}

fn silt(edit world: World, at: Vec2, seconds: F64) {
  work_at(edit world, :scoop, vec2(54, 64), 3.0)
  work_at(edit world, :dump, at, seconds)
}

test "the Undine takes the berth that the Fair Isle can't get to" {
  var world = World()
  run_until(edit world, 300)
  expect berth_of(world, "Undine") == vec2(164.5, 23.5)
  expect not is_dim(world, ship_named(world, "Undine"))
  expect card_of(world, "Undine").starts_with("For Highwick. The tide serves in ")
  expect target_of(world, "Fair Isle") == vec2(142.5, 26.5)
  expect card_of(world, "Fair Isle")
    == "For Highwick. No tide will do: the marked bar has 6.5 m at the most."
}

test "with sand in her berth the Dunlin takes the Ursa's, since she was called in first" {
  var world = World()
  silt(edit world, vec2(173.5, 58.5), 0.5)
  expect berth_of(world, "Jack Snipe") == vec2(173.5, 54.5)
  expect berth_of(world, "Dunlin") == vec2(173.5, 62.5) and target_of(world, "Dunlin") is none
  expect card_of(world, "Dunlin").starts_with("For Kingsreach. The tide serves in ")
  expect target_of(world, "Ursa") is none and is_dim(world, ship_named(world, "Ursa"))
  expect card_of(world, "Ursa") == "For Kingsreach. Waiting for a berth."
}

test "one silted berth doesn't turn the Jack Snipe away, or cost Kingsreach its container ships" {
  set_time_limit(2m)
  var world = World(), landed_at: Vec2? = none
  jack_snipe = ship_named(world, "Jack Snipe").id
  silt(edit world, vec2(173.5, 54.5), 1.5)
  for tick in 241..=1300 {
    run_until(edit world, tick)
    if tick == 968 { expect world.traffic.trade(:kingsreach).deepest == :boxship }
    ship = world.traffic.find(jack_snipe) else continue
    expect ship.stage != :giving_up
    if ship.stage == :moored {
      landed_at = places.center(ship.plan(world.harbor).destination())
    }
  }

  expect landed_at is some(at) and at.x == 173.5 and at.y != 54.5
}

test "Marram's ships are barred once all four berths are silted, and queue when one is dug out" {
  var world = World()
  for x in [102.5, 98.5, 94.5, 90.5] { silt(edit world, vec2(F32(x), 16.5), 0.75) }

  berths = Port.marram.berths().sorted()
  expect berths.map(cell => world.harbor.bed.height(cell)) == [-714, -692, -692, -714]
  expect target_of(world, "Halcyon") == vec2(90.5, 16.5)
  expect card_of(world, "Halcyon")
    == "For Marram. Its berth is too shallow: it has 5.1 m at low water."
  expect target_of(world, "Nautilus") is some(at) and berths.map(places.center).has(at)
  expect card_of(world, "Nautilus").starts_with("For Marram. Its berth is too shallow: ")

  work_at(edit world, :scoop, vec2(102.5, 16.5), 0.5)
  expect world.harbor.bed.height(berths[3]) == -809
  expect target_of(world, "Halcyon") is none and target_of(world, "Nautilus") is none
  expect berth_of(world, "Halcyon") == vec2(102.5, 16.5)
  expect card_of(world, "Nautilus") == "For Marram. Waiting for a berth."
}
