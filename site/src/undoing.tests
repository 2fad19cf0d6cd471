// Taking back a use of the dredger, in whole games.
import random
import shading { Vec2, vec2 }
import ./chart/places
import ./helpers/playing {
  cell_at, height_at, row, run_until, send_for, ship_named, survey_of, target_of, to_dig, work_at,
}
import ./rules/bed { hopper_capacity }
import ./rules/grid
import ./sand/strokes { Tool }
import ./shipping/kinds { Kind }
import ./ui/advice { advice }
import ./world { World }

const bar: Vec2 = vec2(142.5, 26.5)
const bank: Vec2 = vec2(54, 64)
const on_the_bank: Vec2 = vec2(54.5, 64.5)
const field: Vec2 = vec2(185, 18)

fn percent_full(world: World) -> Int { (world.harbor.bed.hopper * 100).ceil_div(hopper_capacity) }

test "undoing a cut in Highwick's bar brings back its marks, and the Fair Isle's target" {
  var world = World()
  expect not world.dredger.can_undo()
  world.open_survey(:highwick)
  opening = copy world
  work_at(edit world, :scoop, bar, 1.0)
  expect height_at(opening.harbor, bar) == -453 and height_at(world.harbor, bar) == -713
  expect percent_full(world) == 39 and row(world, :boxship) == "Open 1 h 50 min a tide"
  expect world.dredger.can_undo() and not ship_named(world, "Fair Isle").is_barred()

  world.undo()
  expect world.harbor == opening.harbor and world.dredger.worked_at == opening.dredger.worked_at
  expect world.survey == opening.survey and row(world, :boxship) == "Barred"
  expect survey_of(world).channel.digging.marks.size == 9 and to_dig(world) == "Up to 1.3 m to dig."
  expect target_of(ship_named(world, "Fair Isle")) == cell_at(bar)
  expect advice(world).text.starts_with("The Fair Isle can't reach Highwick.")
  expect not world.dredger.can_undo()
}

test "the dials of ships that aren't barred, and a survey's routes, are found afresh at once" {
  var world = World()
  world.open_survey(:marram)

  // Letting go has the pilots look again, so that none of their routes is stale.
  work_at(edit world, :scoop, field, 0.5)
  before = copy world
  work_at(edit world, :scoop, vec2(89.5, 30.5), 1.0)
  expect world.survey?.channel.way.steps != before.survey?.channel.way.steps
  expect world.traffic.voyages.any(ship => {
    before.traffic.find(ship.id) is some(was)
      and not was.is_barred()
      and was.passage != ship.passage
  })

  world.undo()
  expect world.survey == before.survey
  expect world.traffic.voyages.map(ship => ship.passage)
    == before.traffic.voyages.map(ship => ship.passage)
}

test "undoing a full load brings back the scoop" {
  var world = World()
  expect height_at(world.harbor, on_the_bank) == 63
  work_at(edit world, :scoop, bank, 3.0)
  expect height_at(world.harbor, on_the_bank) == -568 and percent_full(world) == 100
  expect world.dredger.tool == :dump

  world.undo()
  expect height_at(world.harbor, on_the_bank) == 63 and percent_full(world) == 0
  expect world.dredger.tool == :scoop
}

test "undoing a dump fills the hopper again, and there's no second step and no redo" {
  var world = World()
  world.open_survey(:marram)
  work_at(edit world, :scoop, bank, 3.0)
  loaded = copy world.harbor
  work_at(edit world, :dump, vec2(89.5, 28.5), 0.75)
  expect percent_full(world) == 52 and row(world, :freighter) == "Barred"

  for _ in 0..2 {
    world.undo()
    expect world.harbor == loaded and world.dredger.tool == :dump
    expect row(world, :freighter) == "Open 2 h 50 min a tide"
    expect percent_full(world) == 100 and height_at(world.harbor, on_the_bank) == -568
  }
}

test "a press that moves no sand isn't a use, and an order outlasts an undo" {
  var world = World()
  opening = copy world.harbor
  work_at(edit world, :scoop, field, 1.0)
  expect not world.dredger.can_undo()
  work_at(edit world, :scoop, bank, 1.0)
  expect percent_full(world) == 47
  world.choose_tool(:dump)
  work_at(edit world, :scoop, field, 1.0)
  send_for(edit world, :saltings, :coaster)

  world.undo()
  expect world.harbor == opening and world.traffic.trade(:saltings).order == Kind.coaster
  expect world.dredger.tool == :scoop and advice(world).text.starts_with("The Fair Isle")
}

test "nothing is undone while the dredger is held down, and then the whole drag is" {
  var world = World()
  if each(false, true) { work_at(edit world, :scoop, bank, 0.5) }
  before = copy world.harbor
  world.press_dredger(vec2(138, 26.5), :scoop)
  for x in [138, 140.5, 143, 145.5, 148, 145.5, 143, 140.5, 138] {
    world.point_dredger(vec2(F32(x), 26.5))
    held = copy world.harbor
    world.undo()
    expect world.harbor == held and not world.dredger.can_undo()
    world.dredge_for(0.25)
  }

  world.release_dredger()
  expect world.harbor != before
  world.undo()
  expect world.harbor == before
}

test "the tool that comes back is the one that was chosen, and not the one that Shift used" {
  var world = World()
  work_at(edit world, :scoop, bank, 3.0)
  world.choose_tool(:scoop)
  work_at(edit world, :dump, vec2(20, 5), 0.5)
  world.choose_tool(:dump)
  world.undo()
  expect world.dredger.tool == :scoop and percent_full(world) == 100
}

fn places_of_ships(world: World) -> List<Vec2> {
  world.traffic.voyages.map(ship => world.pose(ship.id).at)
}

test "what the currents have moved stays moved, and the clock isn't turned back" {
  set_time_limit(2m)
  var world = World()
  work_at(edit world, :scoop, bank, 1.0)
  expect height_at(world.harbor, on_the_bank) == -237
  run_until(edit world, 600)
  expect height_at(world.harbor, on_the_bank) == -175
  before = copy world

  world.undo()
  expect height_at(world.harbor, on_the_bank) == 125 and percent_full(world) == 0
  expect world.harbor.now == 600 and world.traffic.tons_landed() == 900
  expect world.harbor.fleet == before.harbor.fleet
  expect places_of_ships(world) == places_of_ships(before)
}

test "a ship that an undo bars again starts her two tides afresh" {
  set_time_limit(2m)
  (is_undone, gives_up_at) = each((false, 733), (true, 1320))
  var world = World()
  run_until(edit world, 600)
  if is_undone {
    work_at(edit world, :scoop, bar, 1.0)
    world.undo()
  }

  run_until(edit world, gives_up_at - 1)
  expect ship_named(world, "Fair Isle").stage == :anchored
  run_until(edit world, gives_up_at)
  expect ship_named(world, "Fair Isle").stage == :giving_up
}

// ## Refusals

test "a cut isn't filled in ahead of the ship that has sailed for it, until she has passed" {
  set_time_limit(2m)
  var world = World()
  work_at(edit world, :scoop, bar, 1.5)
  run_until(edit world, 275)
  before = copy world
  world.undo()
  expect world.harbor == before.harbor and world.traffic == before.traffic
  expect advice(world).text == "Can't undo now: the sand would ground the Fair Isle."
  expect advice(world).is_warning
  expect world.dredger.refused_for() == ship_named(world, "Fair Isle").id

  // The warning is up for three seconds, as a refused dump's is.
  world.dredge_for(2.9)
  expect advice(world).is_warning
  world.dredge_for(0.2)
  expect not advice(world).is_warning and world.dredger.can_undo()

  run_until(edit world, 600)
  world.undo()
  expect percent_full(world) == 0 and not world.dredger.can_undo()
}

test "a heap on bare rock can't be lifted once the currents have spread it" {
  var world = World()
  work_at(edit world, :scoop, bank, 1.0)
  work_at(edit world, :dump, vec2(20, 5), 2.0)
  run_until(edit world, 260)
  before = copy world.harbor
  world.undo()
  expect world.harbor == before and world.dredger.tool == :scoop and world.dredger.can_undo()
  expect advice(world).text == "Can't undo: the currents have carried off too much of that sand."
}

// ## A slow model

// Holds the dredger down for a second. Returns what the currents didn't do to each cell.
fn use_while_the_tide_runs(edit world: World, tool: Tool, at: Vec2, ticks: Int) -> List<Int> {
  var moved = copy world.harbor.bed.sand
  world.press_dredger(at, tool)
  for k in 0..4 {
    world.point_dredger(at + vec2(F32(k), 0))
    world.dredge_for(0.25)
    dredged = copy world.harbor.bed.sand
    run_until(edit world, world.harbor.now + ticks)
    for cell, sand in world.harbor.bed.sand { moved[cell] += sand - dredged[cell] }
  }

  world.release_dredger()
  List.filled_by(grid.cell_count, cell => world.harbor.bed.sand[cell] - moved[cell])
}

// This measures the water under each ship for itself, until a tide after she has arrived.
fn all_would_float(world: World, sand: [Int]) -> Bool {
  harbor = world.harbor
  for ship in world.traffic.voyages {
    plan = ship.plan(harbor)
    for tick in harbor.now..=max(plan.end(), harbor.now) + 360 {
      cell = plan.cell_at(tick)
      if harbor.tide.level(cell, tick) - harbor.bed.floor[cell] - sand[cell] < ship.draft() {
        return false
      }
    }
  }

  true
}

test "whatever is dredged as the tide runs, Undo takes back all of it, unless that would do harm" {
  set_time_limit(5m)
  var world = World(), rng = random.new(3), undone = 0, aground = 0, short = 0
  for round in 0..48 {
    ship = world.traffic.voyages[rng.below(world.traffic.voyages.size)]
    way = ship.passage?.steps else ship.plan(world.harbor).track
    var at = places.center(target_of(ship) else way[rng.below(way.size)])
    (hopper, chosen) = (world.harbor.bed.hopper, world.dredger.tool)
    tool: Tool = if hopper > 6000 { :dump } else { :scoop }
    if tool == :dump and round % 3 == 0 { at = vec2(10, F32(rng.below(108))) }
    gained = use_while_the_tide_runs(edit world, tool, at, rng.below(3) * 4)
    if world.harbor.bed.hopper == hopper or round % 4 == 0 { continue }

    run_until(edit world, world.harbor.now + rng.below(3) * 40)
    before = copy world
    wanted = List.filled_by(grid.cell_count, cell => world.harbor.bed.sand[cell] - gained[cell])
    world.undo()
    if wanted.any(sand => sand < 0) {
      expect world.harbor == before.harbor
      short += 1
    } else if not all_would_float(before, wanted) {
      expect world.harbor == before.harbor
      aground += 1
    } else {
      expect world.harbor.bed.sand == wanted and world.harbor.bed.hopper == hopper
      expect world.dredger.tool == chosen and world.harbor.fleet == before.harbor.fleet
      undone += 1
    }
  }

  expect undone >= 20 and aground >= 2 and short >= 1
}
