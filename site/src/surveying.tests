// What a port's survey says, in whole games.
import random
import shading { Vec2, vec2 }
import ./chart/places
import ./chart/ports { Port }
import ./helpers/playing { pilots_way, row, run_until, ship_named, survey_of, to_dig, work_at }
import ./pilot/passage
import ./rules/grid { Cell }
import ./shipping/kinds { Kind }
import ./shipping/voyage
import ./survey/digging { dug_out, modeled }
import ./survey/survey { Survey }
import ./world { World }

fn rows(world: World) -> List<Text> { Kind.all.map(kind => row(world, kind)) }

// The marked places, from the sea inward.
fn marked(world: World) -> List<Vec2> {
  survey_of(world).channel.digging.marks.keys().map(places.center)
}

fn depth_marked_at(world: World, at: Vec2) -> Int? {
  survey_of(world).channel.digging.marks.get(try places.cell_under(at))
}

test "Highwick is barred to container ships, by nine cells of one bar" {
  var world = World()
  world.open_survey(:highwick)
  expect rows(world)
    == ["Open 9 h 20 min a tide", "Open 6 h 30 min a tide", "Open 3 h 40 min a tide", "Barred"]
  expect Kind.all.map(kind => survey_of(world).window(kind)) == [280, 198, 114, 0]
  expect survey_of(world).chosen == :boxship
  expect marked(world) == List.filled_by(9, k => vec2(139.5 + F32(k), 26.5))
  expect depth_marked_at(world, vec2(142.5, 26.5)) == 126
    and survey_of(world).channel.digging.deepest() == 126
  expect to_dig(world) == "Up to 1.3 m to dig." and world.harbor.bed.hopper == 0
}

test "Kingsreach's row takes the one berth that has three hours" {
  var world = World()
  world.open_survey(:kingsreach)
  expect rows(world)
    == ["Open 12 h a tide", "Open 8 h 40 min a tide", "Open 6 h 20 min a tide", "Open 3 h a tide"]
  survey = survey_of(world)
  expect survey.chosen == :boxship and places.center(survey.channel.way.end()) == vec2(173.5, 62.5)
  expect survey.rows[Int(Kind.boxship)].map(way => way.window()) == [68, 68, 68, 90]
  expect to_dig(world) == "Nothing to dig."
}

test "Marram has two stretches to dig for a container ship, and one cell for a freighter" {
  var world = World()
  world.open_survey(:marram)
  expect row(world, :boxship) == "Barred" and to_dig(world) == "Up to 1.6 m to dig."
  cells = marked(world)
  expect cells.size == 23 and cells[0] == vec2(53.5, 32.5) and cells[12] == vec2(65.5, 31.5)
  expect cells[13] == vec2(83.5, 30.5) and cells[22] == vec2(92.5, 26.5)

  world.choose_row(:freighter)
  expect row(world, :freighter) == "Open 2 h 50 min a tide"
  expect to_dig(world) == "Up to 0.1 m to dig." and marked(world) == [vec2(89.5, 28.5)]
}

test "a cut that only just clears the Fair Isle's target still has marks, and silts shut" {
  set_time_limit(2m)
  var world = World()
  world.open_survey(:highwick)
  work_at(edit world, :scoop, vec2(142.5, 26.5), 0.3)
  expect not ship_named(world, "Fair Isle").is_barred()
  expect row(world, :boxship) == "Open 1 h 40 min a tide" and to_dig(world) == "Up to 0.4 m to dig."

  run_until(edit world, 720)
  expect row(world, :boxship) == "Barred"
}

test "a cut that clears all of Highwick's marks gives three hours" {
  var world = World()
  world.open_survey(:highwick)
  work_at(edit world, :scoop, vec2(142.5, 26.5), 1.0)
  work_at(edit world, :scoop, vec2(145.5, 26.5), 0.5)
  expect row(world, :boxship) == "Open 3 h 20 min a tide"
  expect marked(world).is_empty() and to_dig(world) == "Nothing to dig."
}

test "with sand in all of Marram's berths, the one with the least to dig is marked" {
  var world = World()
  for x in [102.5, 98.5, 94.5, 90.5] {
    work_at(edit world, :scoop, vec2(54, 64), 3.0)
    work_at(edit world, :dump, vec2(F32(x), 16.5), 0.75)
  }

  world.open_survey(:marram)
  expect survey_of(world).chosen == :freighter and row(world, :freighter) == "Barred"
  expect to_dig(world) == "Up to 0.5 m to dig." and row(world, :coaster) == "Open 6 h 10 min a tide"
  [bar, berth] = marked(world) else panic("two cells are marked")
  expect bar == vec2(89.5, 28.5) and [vec2(90.5, 16.5), vec2(102.5, 16.5)].has(berth)
  expect depth_marked_at(world, berth) == 46
}

// ## Routes, and the sand as it moves

fn routes_of(world: World) -> List<List<List<Cell>>> {
  survey_of(world).rows.map(ways => ways.map(way => way.steps))
}

// The routes that the pilot would pick now, found one berth at a time.
fn fresh_routes(world: World) -> List<List<List<Cell>>> {
  (bed, berths) = (world.harbor.bed, survey_of(world).port.berths())
  Kind.all.map(kind => {
    berths.map(berth => pilots_way(world, kind.laden, voyage.sea_gate(bed, 54), berth).steps)
  })
}

test "figures follow a held dredger at once, and routes within five seconds or when it's let go" {
  set_time_limit(2m)
  var world = World()
  world.open_survey(:highwick)
  at_first = routes_of(world)
  world.press_dredger(vec2(142.5, 28.5), :scoop)
  world.dredge_for(1.0)
  expect routes_of(world) == at_first and row(world, :boxship) != "Barred"
  expect Kind.all.all(kind => fresh_routes(world)[Int(kind)] != at_first[Int(kind)])

  if each(true, false) {
    world.release_dredger()
  } else {
    for _ in 0..20 {
      before = routes_of(world)
      world.run_survey_timer(0.25)
      expect Kind.all.count(kind => routes_of(world)[Int(kind)] != before[Int(kind)]) <= 1
    }
  }

  expect routes_of(world) == fresh_routes(world)
  expect_true_of_the_sand(world)
}

// This sounds each route afresh, and takes the marks from the slow model.
fn expect_true_of_the_sand(world: World) {
  (survey, bed, tide) = (survey_of(world), world.harbor.bed, world.harbor.tide)
  for kind in Kind.all {
    ways = survey.rows[Int(kind)].map(way => passage.sound(bed, tide, kind.laden, way.steps))
    expect survey.window(kind) == ways.map(way => way.window()).max()
    if kind != survey.chosen { continue }

    widest = ways.filter(way => way.window() == survey.window(kind))
    diggings = widest.map(way => modeled(way, bed, tide, kind.laden))
    k = widest.find(survey.channel.way) else panic("the channel is one of the widest")
    expect survey.channel.digging == diggings[k]
    expect diggings.all(other => other.sand() >= diggings[k].sand())
    expect diggings[k].meets_rock
      or passage.sound(dug_out(bed, diggings[k]), tide, kind.laden, widest[k].steps).window() >= 90
  }
}

test "whatever is dug, dumped or washed away, each port's survey is true, and its marks are enough" {
  set_time_limit(5m)
  port = each(Port.all)
  var world = World(), rng = random.new(Int(port))
  world.open_survey(port)
  for round in 0..6 {
    world.choose_row(Kind.all[round % 4])
    steps = survey_of(world).channel.way.steps
    work_at(edit world, :scoop, places.center(steps[rng.below(steps.size)]), 2.0)
    work_at(edit world, :dump, places.center(steps[steps.size - 1 - rng.below(120)]), 2.0)
    expect routes_of(world) == fresh_routes(world)
    run_until(edit world, world.harbor.now + 60)
    expect_true_of_the_sand(world)
  }
}

test "looking at every survey for 20 tides changes nothing in the estuary" {
  set_time_limit(8m)
  var world = World(), twin = World()
  for look in 0..120 {
    if look % 4 == 0 { world.open_survey(Port.all[look / 4 % 5]) }
    world.choose_row(Kind.all[look % 4])
    world.run_survey_timer(7.5)
    run_until(edit world, world.harbor.now + 60)
    run_until(edit twin, world.harbor.now)
    expect world.traffic == twin.traffic and world.harbor == twin.harbor
  }

  expect world.harbor.now == 7440 and world.traffic.tons_landed() == 125_600
}

// ## Digging never makes a port worse

fn after_a_scoop(at: Vec2, seconds: F64, port: Port) -> World {
  var world = World()
  world.open_survey(port)
  work_at(edit world, :scoop, at, seconds)
  world
}

test "a scoop beside the channel costs Saltings and Highwick no time" {
  set_time_limit(2m)
  saltings = after_a_scoop(vec2(83.5, 83.5), 3.0, :saltings)
  expect rows(saltings)[..2] == ["Open 5 h 20 min a tide", "Open 2 h 40 min a tide"]

  highwick = after_a_scoop(vec2(146.5, 25.5), 3.0, :highwick)
  expect row(highwick, :freighter) == "Open 3 h 40 min a tide"
}

test "a scoop in Kingsreach's channel costs neither its survey nor the Ursa any time" {
  world = after_a_scoop(vec2(156.5, 56.5), 2.0, :kingsreach)
  expect row(world, :boxship) == "Open 3 h a tide"
  expect ship_named(world, "Ursa").passage?.window() == 90
}

test "a cut that opens a barred port is still taken" {
  expect row(after_a_scoop(vec2(142.5, 26.5), 1.0, :highwick), :boxship) == "Open 1 h 50 min a tide"
}

// It's near the shoals of one of the opening's routes, which is where digging can tempt the pilot.
data Cut { kind: Kind, along: u8, east: Int, south: Int, quarter_seconds: Int }
  where -4 <= east <= 4 and -4 <= south <= 4 and 1 <= quarter_seconds <= 6

fn place_to_dig(cut: Cut, survey: Survey) -> Vec2 {
  way = survey.rows[Int(cut.kind)][0]
  shallows = way.crossings.flat_map(shoal => way.steps[shoal.from..shoal.to]) + [way.end()]
  places.center(shallows[shallows.size * cut.along / 256]) + vec2(F32(cut.east), F32(cut.south))
}

test "whatever is scooped under a still tide, no row has less time, nor any ship that steers round" (
  port: Port,
  cuts: [Cut; 3],
) {
  set_time_limit(5m)
  var world = World()
  world.open_survey(port)

  // A press that moves no sand has the pilots look again.
  work_at(edit world, :scoop, vec2(180, 20), 0.0)
  opening = copy world
  for cut in cuts {
    work_at(
      edit world,
      :scoop,
      place_to_dig(cut, survey_of(opening)),
      F64(cut.quarter_seconds) / 4.0,
    )
    for kind in Kind.all {
      expect survey_of(world).window(kind) >= survey_of(opening).window(kind)
    }

    for k, ship in world.traffic.voyages {
      (some(now), some(before)) = (ship.passage, opening.traffic.voyages[k].passage) else continue
      if now.end() == before.end() and not before.gives_way {
        expect now.window() >= before.window()
      }
    }
  }
}
