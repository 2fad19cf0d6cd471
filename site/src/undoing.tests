// Taking back a use of the dredger, in whole games.
import random
import shading { Vec2, vec2 }
import ./chart/places
import ./chart/ports { Port }
import ./playing { run_until, ship_named, work_at }
import ./rules/bed { hopper_capacity }
import ./rules/grid
import ./sand/strokes { Tool }
import ./shipping/kinds { Kind }
import ./ui/advice { advice }
import ./ui/reports
import ./world { World }

const bar: Vec2 = vec2(142.5, 26.5)
const bank: Vec2 = vec2(54, 64)
const on_the_bank: Vec2 = vec2(54.5, 64.5)
const field: Vec2 = vec2(185, 18)

fn height_at(world: World, at: Vec2) -> Int {
  world.harbor.bed.height(places.cell_under(at) else panic("it's on the chart"))
}

fn percent_full(world: World) -> Int { (world.harbor.bed.hopper * 100).ceil_div(hopper_capacity) }

fn row(world: World, kind: Kind) -> Text {
  reports.opening(world.survey?.window(kind) else panic("a survey is open"))
}

test "undoing a cut in Highwick's bar brings back its marks, and the Fair Isle's target" {
  var world = World()
  expect not world.dredger.can_undo()
  world.open_survey(:highwick)
  opening = copy world
  work_at(edit world, :scoop, bar, 1.0)
  expect height_at(opening, bar) == -453 and height_at(world, bar) == -713
  expect percent_full(world) == 39 and row(world, :boxship) == "Open 1 h 50 min a tide"
  expect world.dredger.can_undo() and not ship_named(world, "Fair Isle").is_barred()

  world.undo()
  expect world.harbor == opening.harbor and world.dredger.worked_at == opening.dredger.worked_at
  expect world.survey == opening.survey and row(world, :boxship) == "Barred"
  digging = world.survey?.channel.digging else panic("it's open")
  expect digging.marks.size == 9 and reports.to_dig(digging) == "Up to 1.3 m to dig."
  expect ship_named(world, "Fair Isle").passage?.obstacle?.cell == places.cell_under(bar)
  expect advice(world).text.starts_with("The Fair Isle can't reach Highwick.")
  expect not world.dredger.can_undo()
}

test "undoing a full load brings back the scoop" {
  var world = World()
  expect height_at(world, on_the_bank) == 63
  work_at(edit world, :scoop, bank, 3.0)
  expect height_at(world, on_the_bank) == -568 and percent_full(world) == 100
  expect world.dredger.tool == :dump

  world.undo()
  expect height_at(world, on_the_bank) == 63 and percent_full(world) == 0
  expect world.dredger.tool == :scoop
}

test "undoing a dump fills the hopper again, and there's no second step and no redo" {
  var world = World()
  world.open_survey(:marram)
  work_at(edit world, :scoop, bank, 3.0)
  loaded = copy world.harbor
  work_at(edit world, :dump, vec2(89.5, 28.5), 0.75)
  expect percent_full(world) == 52 and row(world, :freighter) == "Barred"

  for _ in 0..2 {
    world.undo()
    expect world.harbor == loaded and world.dredger.tool == :dump
    expect row(world, :freighter) == "Open 2 h 50 min a tide"
    expect percent_full(world) == 100 and height_at(world, on_the_bank) == -568
  }
}

test "a press that moves no sand isn't a use, and an order outlasts an undo" {
  var world = World()
  opening = copy world.harbor
  work_at(edit world, :scoop, field, 1.0)
  expect not world.dredger.can_undo()
  work_at(edit world, :scoop, bank, 1.0)
  expect percent_full(world) == 47
  world.dredger.tool = :dump
  work_at(edit world, :scoop, field, 1.0)
  world.open_survey(:saltings)
  world.choose_row(:coaster)
  world.send_for_one()

  world.undo()
  expect world.harbor == opening and world.traffic.trade(:saltings).order == Kind.coaster
  expect world.dredger.tool == :scoop and advice(world).text.starts_with("The Fair Isle")
}

test "nothing is undone while the dredger is held down, and then the whole drag is" {
  var world = World()
  if each(false, true) { work_at(edit world, :scoop, bank, 0.5) }
  before = copy world.harbor
  world.dredger.press(vec2(138, 26.5), :scoop)
  for x in [138, 140.5, 143, 145.5, 148, 145.5, 143, 140.5, 138] {
    world.dredger.point(vec2(F32(x), 26.5))
    held = copy world.harbor
    world.undo()
    expect world.harbor == held and not world.dredger.can_undo()
    world.dredge_for(0.25)
  }

  world.release_dredger()
  expect world.harbor != before
  world.undo()
  expect world.harbor == before
}

test "the tool that comes back is the one that was chosen, and not the one that Shift used" {
  var world = World()
  work_at(edit world, :scoop, bank, 3.0)
  world.dredger.tool = :scoop
  work_at(edit world, :dump, vec2(20, 5), 0.5)
  world.dredger.tool = :dump
  world.undo()
  expect world.dredger.tool == :scoop and percent_full(world) == 100
}

fn places_of_ships(world: World) -> List<Vec2> {
  world.traffic.voyages.map(ship => world.pose(ship.id).at)
}

test "what the currents have moved stays moved, and the clock isn't turned back" {
  set_time_limit(2m)
  var world = World()
  work_at(edit world, :scoop, bank, 1.0)
  expect height_at(world, on_the_bank) == -237
  run_until(edit world, 600)
  expect height_at(world, on_the_bank) == -175
  before = copy world

  world.undo()
  expect height_at(world, on_the_bank) == 125 and percent_full(world) == 0
  expect world.harbor.now == 600 and world.traffic.tons_landed() == 900
  expect world.harbor.fleet == before.harbor.fleet
  expect places_of_ships(world) == places_of_ships(before)
}
