import math { tau }
import random
import shading { Vec2, direction, vec2 }
import ../chart/places
import ../draw/courses
import ../draw/scene { Scene }
import ../helpers/playing { run_until, ship_named, target_of, work_at }
import ../helpers/seas { Ground, passage_between, sea_with }
import ../rules/grid { Cell }
import ../shipping/kinds { Kind }
import ../shipping/trade { Trade }
import ../shipping/voyage { Stage }

// Where a ship's target is, and what its card says.
fn shown_for(world: World, name: Str) -> (Vec2?, Text) {
  ship = ship_named(world, name)
  (target_of(ship).map(places.center), status(world, ship))
}

test "the Juniper's card follows her in from the sea, up to Eelfleet and out again" {
  set_time_limit(2m)
  var world = World()
  cards = [
    (351, "Coming in to anchor, for Eelfleet."),
    (429, "For Eelfleet. Waiting for a pilot."),
    (564, "Due at Eelfleet in 12 h 30 min."),
    (941, "Landing 100 tons at Eelfleet."),
    (1111, "Ready for sea. Waiting for a pilot."),
    (1160, "Bound for the sea."),
  ]

  for (tick, card) in cards {
    run_until(edit world, tick)
    juniper = ship_named(world, "Juniper")
    expect juniper.kind == :barge and status(world, juniper) == card
  }

  run_until(edit world, 1556)
  expect ship_named(world, "Juniper").stage == :outbound
  run_until(edit world, 1557)
  expect not world.traffic.voyages.any(ship => ship.name == "Juniper")
}

test "the Fair Isle's bar comes before the sand in her berth" {
  var world = World()
  before = shown_for(world, "Fair Isle")
  expect before.0 == vec2(142.5, 26.5)
  expect before.1 == "For Highwick. No tide will do: the marked bar has 6.5 m at the most."

  work_at(edit world, :scoop, vec2(54, 64), 3.0)
  work_at(edit world, :dump, vec2(164.5, 23.5), 0.5)
  expect tide.low_water - world.harbor.bed.height(ship_named(world, "Fair Isle").berth) < 720
  expect shown_for(world, "Fair Isle") == before
}

test "the Fair Isle has given up, and her card says why she can't leave a ring of sand" {
  set_time_limit(2m)
  var world = World()
  run_until(edit world, 640)
  anchorage = places.center(ship_named(world, "Fair Isle").anchorage)
  for load in 0..20 {
    work_at(edit world, :scoop, vec2(F32(48 + load), F32(12 + load % 3 * 4)), 3.0)
    work_at(edit world, :dump, anchorage + direction(F32(load) * tau / 10) * 6, 3.0)
  }

  run_until(edit world, 760)
  expect ship_named(world, "Fair Isle").stage == :giving_up
  (target, card) = shown_for(world, "Fair Isle")
  expect target is some(at) and (at - anchorage).length() < 10
  expect card.contains("No tide will do: the marked bar has ")
}

test "a barred ship's card ends with the reason, whatever it's waiting to do" {
  world = World()
  for stage in Stage.all {
    ship = Voyage { ..ship_named(world, "Fair Isle"), stage }
    if not ship.is_waiting() { continue }
    expect status(world, ship).ends_with(" No tide will do: the marked bar has 6.5 m at the most.")
  }
}

test "the Pintail has the tide, and her card says why she stays in her berth" {
  set_time_limit(2m)
  var world = World()
  run_until(edit world, 751)
  expect shown_for(world, "Pintail") == (none, "Ready for sea. Waiting for another ship to pass.")
}

test "whatever ships call at a port, each change in its name is put down to the one that made it" (
  at_first: Kind,
  calls: List<(Kind, Bool)>,
) {
  var trade = Trade { deepest: at_first }
  for (kind, has_landed) in calls {
    before = copy trade
    if has_landed { trade.land(kind) } else { trade.lose(kind) }

    ship = kind.title.lower_ascii()
    expect news(:marram, before.news, trade.news)
      == (if trade.deepest == before.deepest {
        none
      } else if has_landed {
        some("Marram has landed a {ship}, and more will follow.")
      } else {
        some("A {ship} has given up on Marram.")
      })
  }
}

// Each column has this much water at high tide, which moves east by a cell each tick.
fn sea_at_high_water(depth_in: fn(Int) -> Int) -> Harbor {
  sea_with(cell => Ground { depth: depth_in(cell % grid.width) - tide.high_water }, slowness: 1)
}

// A ship that draws 7.2 m, with its berth in the top row, where a cell's number is its column.
fn eastbound(harbor: Harbor) -> Voyage {
  Voyage {
    id: 0,
    name: "Eastbound",
    kind: :boxship,
    port: :kingsreach,
    berth: 150,
    anchorage: 0,
    stage: :anchored,
    stage_since: 0,
    passage: passage_between(harbor, 720, 0, 150),
  }
}

test "a long shoal that's deep enough isn't called a bar, and one that's a centimeter short is" {
  (depth, reason) = each(
    (730, "No tide lasts long enough to cross the marked shoal."),
    (719, "No tide will do: the marked bar has 7.1 m at the most."),
  )
  harbor = sea_at_high_water(x => if 40 <= x < 100 { depth } else { 1500 })
  ship = eastbound(harbor)
  expect target_of(ship) is some(40..=99) and why_barred(harbor, ship) == reason
}

test "a ship that's leaving isn't told to blame its berth for a shallow edge of the sea" {
  harbor = sea_at_high_water(x => if x == 0 { 859 } else { 1500 })
  way_out = passage_between(harbor, 520, 150, 0)
  ship = Voyage { ..eastbound(harbor), stage: :moored, passage: way_out }
  expect target_of(ship) == 0
  expect why_barred(harbor, ship) == "The sea's edge is too shallow: it has 4.5 m at low water."
}

// ## Any sea, and any game
// These take their own soundings through a whole tide, and don't ask the pilot.

fn soundings(harbor: Harbor, cell: Cell) -> List<Int> {
  List.filled_by(period, tick => harbor.depth(cell, tick))
}

fn most_water(harbor: Harbor, cell: Cell) -> Int {
  soundings(harbor, cell).max() else panic("no tide")
}

fn least_water(harbor: Harbor, cell: Cell) -> Int {
  soundings(harbor, cell).min() else panic("no tide")
}

fn tenths(depth: Int) -> Text {
  if depth < 0 { "0.0" } else { "{depth / 100}.{depth / 10 % 10}" }
}

fn bar_report(harbor: Harbor, cell: Cell) -> Text {
  "No tide will do: the marked bar has {tenths(most_water(harbor, cell))} m at the most."
}

fn berth_report(harbor: Harbor, cell: Cell) -> Text {
  "Its berth is too shallow: it has {tenths(least_water(harbor, cell))} m at low water."
}

const shoal_report = "No tide lasts long enough to cross the marked shoal."

fn can_cross(harbor: Harbor, draft: Int, steps: [Cell]) -> Bool {
  any start in 0..period {
    every k in 0..steps.size { harbor.depth(steps[k], start + k) >= draft }
  }
}

// It has `spare` more than the ship's draft at high water on its crest, and a little more
// elsewhere.
data Shoal { length: Int, crest: u8, spare: Int } where 1 <= length <= 38 and -3 <= spare <= 40

type BerthDepth = Int where 700 <= it <= 1500

test "a ship is barred for the first reason that applies, and its target is at that place" (
  shoals: [Shoal; 3],
  berth_depth: BerthDepth,
) {
  set_time_limit(3m)
  var depths = List.filled(grid.width, 1500), crossings = List<(Cell, List<Cell>)>()
  for k, shoal in shoals {
    (from, crest) = (8 + 47 * k, Cell(8 + 47 * k + Int(shoal.crest) % shoal.length))
    for x in from..from + shoal.length {
      depths[x] = 720 + shoal.spare + (if x == crest { 0 } else { 2 })
    }

    // The ship spends two ticks in each cell.
    crossings.push((crest, List.filled_by(2 * shoal.length, step => Cell(from + step / 2))))
  }

  depths[150] = berth_depth
  harbor = sea_at_high_water(x => depths[x])
  var reasons = List<(Cell, Text)>()
  for cell in crossings.map(crossing => crossing.0) + [Cell(150)] {
    if most_water(harbor, cell) < 720 { reasons.push((cell, bar_report(harbor, cell))) }
  }

  if least_water(harbor, 150) < 720 { reasons.push((150, berth_report(harbor, 150))) }
  for (crest, steps) in crossings {
    if not can_cross(harbor, 720, steps) { reasons.push((crest, shoal_report)) }
  }

  ship = eastbound(harbor)
  expect target_of(ship) == reasons.first()?.0 and why_barred(harbor, ship) == reasons.first()?.1
}

// All that could truly be said of a ship, with its target on this cell.
fn true_reports(harbor: Harbor, ship: Voyage, cell: Cell) -> List<Text> {
  var reports = List<Text>()
  if most_water(harbor, cell) < ship.draft() { reports.push(bar_report(harbor, cell)) }
  if cell == ship.berth and least_water(harbor, cell) < ship.draft() {
    reports.push(berth_report(harbor, cell))
  }

  way = ship.passage else return reports
  for crossing in way.crossings {
    steps = way.steps[crossing.from..crossing.to]
    if steps.has(cell) and not can_cross(harbor, ship.draft(), steps) { reports.push(shoal_report) }
  }

  reports
}

fn expect_true_targets(world: World) {
  drawn = courses.obstacles(world, Scene(0.0, 0.0, 0.2))
  for ship in world.traffic.voyages {
    cell = target_of(ship) else continue
    card = status(world, ship)
    expect true_reports(world.harbor, ship, cell).any(reason => card.ends_with(reason))
    expect drawn.any(arc => arc.center == places.center(cell))
  }
}

test "as sand is dumped, dug and washed away, each target is drawn, and its reason is true of it" {
  set_time_limit(3m)
  var world = World(), rng = random.new(each(1, 2, 3))
  for _ in 0..25 {
    waiting = world.traffic.voyages.filter(ship => ship.stage == :anchored)
    ship = waiting[rng.below(waiting.size)]
    at = places.center(target_of(ship) else ship.berth)
    work_at(edit world, :scoop, vec2(F32(50 + rng.below(20)), 64), 0.5)
    world.press_dredger(at, if target_of(ship) is none { :dump } else { :scoop })
    for _ in 0..1 + rng.below(8) {
      world.dredge_for(0.1)
      expect_true_targets(world)
    }

    world.release_dredger()
    for _ in 0..48 {
      run_until(edit world, world.harbor.now + 1)
      expect_true_targets(world)
    }
  }
}

test "left alone for 20 tides, a ship that has the tide either sails, or its card says why not" {
  set_time_limit(5m)
  var world = World(), unexplained = Map<Int, Int>(), held_back = Set<Stage>()
  for _ in 0..20 * period {
    run_until(edit world, world.harbor.now + 1)
    for ship in world.traffic.voyages.filter(v => v.is_waiting()) {
      card = status(world, ship)
      is_on_an_arc =
        ship.passage?.departure_at(world.harbor.now + notice) is some(:nonstop | :with_a_pause)
      is_held_back = card.ends_with(" Waiting for another ship to pass.")
      if card.ends_with("The tide serves now.") { expect is_on_an_arc }
      if is_held_back {
        expect is_on_an_arc
        expect world.traffic.voyages.any(other => other.plan(world.harbor).end() > world.harbor.now)
        held_back.add(ship.stage)
      }

      edit ticks = unexplained.get_or_insert(ship.id, 0)
      has_a_reason = not is_on_an_arc or is_held_back or card.ends_with(" Waiting for a berth.")
      ticks = if has_a_reason { 0 } else { ticks + 1 }

      // That's three seconds.
      expect ticks < 24
    }
  }

  expect held_back == Set.of([Stage.anchored, Stage.moored, Stage.giving_up])
}
