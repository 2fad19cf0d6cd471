import math { tau }
import shading { fract, vec2 }
import ../helpers/playing { drag, run_until, ship_named }
import ../pilot/schedule { Company }
import ../rules/harbor { Harbor }
import ../rules/plan { Plan }
import ../rules/ship { Ship }

test "a window that spans the top of the dial is one arc" {
  over_the_top = List.filled_by(period, tick => (tick + 10).floor_mod(period) < 30)
  expect windows(over_the_top) == [Window { from: 350, length: 30 }]
  expect windows(List.filled(period, true)) == [Window { from: 0, length: period }]
  expect windows(List.filled(period, false)).is_empty()
}

type Line = bare | solid | dashed

// What the bead will be on after this many ticks, read from the arcs as a watcher would.
fn under_the_bead(drawn: [Arc], ticks: Int) -> Line {
  (rim, bead) = (drawn[0], drawn[drawn.size - 1].center)
  turn = (bead.x - rim.center.x).atan2(rim.center.y - bead.y) / tau + F32(ticks) / period

  // A quarter of a tick allows for rounding at an arc's ends.
  slack: F32 = 0.25 / period
  arcs =
    drawn[1..drawn.size - 1].filter(arc => fract(turn - arc.from + slack) <= arc.span + 2 * slack)
  expect arcs.size <= 1
  arc = arcs.first() else return :bare
  if arc.dashes > 0 { :dashed } else { :solid }
}

fn has_the_water(harbor: Harbor, own: Voyage, plan: Plan) -> Bool {
  Ship { draft: own.draft(), plan }.has_enough_water(harbor.bed, harbor.tide, harbor.now)
}

// The proofs stop at the windows, and suppose that a route starts where its ship lies.
test "in a dredged estuary, the bead is on a solid arc just when the nonstop run has the water" {
  set_time_limit(3m)
  var world = World(), seen = Set<Line>()
  drag(edit world, :scoop, vec2(99, 57), vec2(107, 56))
  drag(edit world, :dump, vec2(54, 34), vec2(60, 34))
  run_until(edit world, 700)
  drag(edit world, :scoop, vec2(138, 26), vec2(146, 26))

  harbor = world.harbor
  for own in world.traffic.voyages.filter(ship => ship.is_waiting()) {
    way = own.passage else panic("letting go of the dredger gives every ship a look")
    expect way.steps[0] == own.plan(harbor).cell_at(harbor.now)
    expect way.steps.last() == own.goal(harbor.bed)
    if way.obstacle is not none { continue }

    drawn = dial(world, own)
    for ticks in 0..period {
      (line, start) = (under_the_bead(drawn, ticks), harbor.now + ticks + notice)
      seen.add(line)
      nonstop = Plan.along(start, way.steps) else panic("a route has no gaps")
      expect has_the_water(harbor, own, nonstop) == (line == :solid)

      chosen = schedule.leaving_now(way, start, Company {})
      expect (chosen is none) == (line == :bare)
      if chosen is some(sailing) {
        expect has_the_water(harbor, own, sailing.plan)
          and sailing.pauses.is_empty() == (line == :solid)
      }
    }
  }

  expect seen.size == 3
}

test "a ship in a pool goes on when the bead is on its arc, and has had to wait for that" {
  world = World()
  own = ship_named(world, "Avocet")
  pause = own.pause_at(world.harbor.now) else panic("she's in a pool")
  drawn = dial(world, own)
  for tick in world.harbor.now..pause.to {
    expect under_the_bead(drawn, tick - world.harbor.now) == :bare
  }

  expect under_the_bead(drawn, pause.to - world.harbor.now) == :solid
}
