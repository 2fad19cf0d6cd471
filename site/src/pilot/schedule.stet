// Turns a passage into a plan, by choosing where the ship will pause and for how long. The pilot
// only proposes it: the harbor checks every tick of it before the ship may sail.
import ../chart/places
import ../rules/bed { Bed }
import ../rules/grid { Cell }
import ../rules/plan { Plan }
import ../rules/ship { Draft, Ship }
import ../rules/tide { Tide, farthest_tick, period }
import ./passage { Passage }

// How many cells a ship likes to keep between itself and the next in line, or the next at anchor.
const sea_room: F32 = 7

// A ship stops giving way this many ticks before its window shuts, so that it doesn't miss the
// tide.
const last_call = 20

// The ship lies in `cell`, which is that step of its route, from tick `from` until tick `to`. Then
// it makes that crossing.
pub data Pause { cell: Cell, from: Int, to: Int, step: Int, crossing: Size }

pub data Schedule { plan: Plan, pauses: List<Pause> }

// The plans of the other ships that are under way, and the cells where they'll lie still.
pub data Company { same_way: List<Plan> = [], oncoming: List<Plan> = [], anchored: List<Cell> = [] }

// A ship that ran straight along these steps from this tick would meet none of the others.
pub spec fn Company.leaves_room(self, steps: [Cell], start: Int) -> Bool {
  every step in 0..steps.size {
    are_out_of_the_way(@same_way, steps[step], start + step)
      and are_out_of_the_way(@oncoming, steps[step], start + step)
  }
}

// At that tick, each is lying still or has sea room from the cell.
spec fn are_out_of_the_way(others: [Plan], cell: Cell, tick: Int) -> Bool {
  every other in others {
    0 <= tick <= farthest_tick
      and (other.cell_at(tick) == other.cell_at(tick + 3)
        or not (distance(cell, other.cell_at(tick)) < sea_room))
  }
}

// The plan runs from one end of the route to the other, and is on a shoal only while that's open.
pub spec fn keeps_to(plan: Plan, passage: Passage) -> Bool {
  plan.track[0] == passage.steps[0]
    and plan.destination() == passage.steps[passage.steps.size - 1]
    and every k in 0..plan.track.size { may_be_in(plan.track[k], plan.start + k, passage) }
}

spec fn may_be_in(cell: Cell, tick: Int, passage: Passage) -> Bool {
  any step in 0..passage.steps.size {
    passage.steps[step] == cell and may_be_at(step, tick, passage)
  }
}

spec fn may_be_at(step: Int, tick: Int, passage: Passage) -> Bool {
  every shoal in passage.crossings {
    if shoal.from <= step < shoal.to { shoal.is_open[(tick - step).floor_mod(period)] }
  }
}

// Such a plan has enough water under way, in its pauses and after it ends, as long as the sand is
// as it was sounded.
pub proof fn has_the_water(ship: Ship, passage: Passage, bed: Bed, tide: Tide) {
  require keeps_to(ship.plan, passage) and passage.is_true_of(bed, tide, ship.draft)
  require passage.obstacle is none and 0 <= ship.plan.start <= farthest_tick / 2
  claim ship.stays_afloat(bed, tide, ship.plan.start)

  spec plan = ship.plan
  prove every tick: Int { tick < plan.start or ship.floats_at(bed, tide, tick) } by {
    if plan.start <= tick < plan.end() {
      floats_in(plan.cell_at(tick), tick, passage, bed, tide, ship.draft)
    }
  }
}

proof fn floats_in(cell: Cell, tick: Int, passage: Passage, bed: Bed, tide: Tide, draft: Draft) {
  require may_be_in(cell, tick, passage) and passage.is_true_of(bed, tide, draft)
  require 0 <= tick <= farthest_tick
  claim bed.depth(tide, cell, tick) >= draft
}

// It's none if the tide won't let the ship leave now, or it would be on top of another.
pub fn leaving_now(passage: Passage, now: Int, company: Company) -> Schedule? {
  spec on_dial = passage.departure_at(now)
  spec has_room = company.leaves_room(passage.steps, now)
  claim if on_dial == :impossible { result is none }
  claim if on_dial != :impossible and has_room { result is not none }
  claim if result is some(chosen) { chosen.plan.start == now and keeps_to(chosen.plan, passage) }

  // A dashed arc means a pause, and a solid one means none, unless it's for another ship.
  claim if result is some(chosen) {
    (if on_dial == :with_a_pause { not chosen.pauses.is_empty() })
      and (if on_dial == :nonstop and has_room { chosen.pauses.is_empty() })
      and (if chosen.pauses.is_empty() { chosen.plan.track == passage.steps })
  }

  if passage.departure_at(now) == :impossible { return none }
  stops = stopping_places(passage, company)
  var track: List<Cell> = passage.steps[..stops[0]]
  if not is_clear(track, now, company.same_way) { return none }
  can_wait = passage.departure_at(now + last_call) != :impossible
  if passage.gives_way and can_wait and not is_clear(track, now, company.oncoming) { return none }

  var pauses = List<Pause>()
  for k in 1..stops.size {
    // So far, the ship is only ever in a pool or on a shoal that's open.
    invariant every at in 0..track.size { may_be_in(track[at], now + at, passage) }
    invariant track[track.size - 1] == passage.steps[stops[k - 1] - 1]
    invariant if pauses.is_empty() { track == passage.steps[..stops[k - 1]] }
    invariant if pauses.is_empty() {
      every done in 0..min(k, passage.crossings.size) { passage.crossings[done].is_open_at(now) }
    }

    (stop, arrival) = (stops[k - 1], now + track.size)
    leg = passage.steps[stop..stops[k]]
    prove if has_room and pauses.is_empty() { company.leaves_room(leg, arrival) }
    departure = next_chance(passage, k, stop, leg, arrival, company)
    if departure > arrival {
      pauses.push(Pause { cell: leg[0], from: arrival, to: departure, step: stop, crossing: k })
    }

    track.grow_by(departure - arrival, leg[0])
    track.extend(leg)
  }

  Schedule { plan: Plan.along(now, track) else panic("a route has no gaps"), pauses }
}

// The step in each pool at which the ship would wait, and then the end of the route.
fn stopping_places(passage: Passage, company: Company) -> List<Int> {
  claim result.size == max(passage.crossings.size, 1)
    and result[result.size - 1] == passage.steps.size
  claim are_in_pools(result[..result.size - 1], passage)

  var stops = List<Int>()
  for k in 1..passage.crossings.size {
    (first, last) = (passage.crossings[k - 1].to, passage.crossings[k].from - 1)
    pool = List.filled_by(last - first + 1, offset => first + offset)
    best = pool.max_by(step => {
      from_shoals = min(min(step - first, last - step), 8)
      (room_at(passage.steps[step], company) + from_shoals, step)
    })

    stops.push(best else panic("a pool isn't empty"))
  }

  stops + [passage.steps.size]
}

spec fn are_in_pools(stops: [Int], passage: Passage) -> Bool {
  every k in 0..stops.size {
    passage.crossings[k].to <= stops[k] < passage.crossings[k + 1].from
  }
}

// The room between a cell and the nearest ship at anchor, in quarters of a cell.
fn room_at(cell: Cell, company: Company) -> Int {
  var room = sea_room * 1.5
  for other in company.anchored { room = min(room, distance(cell, other)) }
  (room * 4).to_int_clamped()
}

// When to go on from `stop` over a crossing: the first clear tick of its next window. Nobody misses
// a tide for the sake of sea room, so if no tick is clear, it's the first of that window.
fn next_chance(
  passage: Passage,
  crossing: Int,
  stop: Int,
  leg: [Cell],
  arrival: Int,
  company: Company,
) -> Int {
  spec shoal = passage.crossings[crossing]
  claim result >= arrival and shoal.is_open_at(result - stop)
  claim if company.leaves_room(leg, arrival) and shoal.is_open[(arrival - stop).floor_mod(period)] {
    result == arrival
  }

  var first_open = arrival
  while not passage.crossings[crossing].is_open_at(first_open - stop) { first_open += 1 }

  for tick in first_open..first_open + period {
    if not passage.crossings[crossing].is_open_at(tick - stop) { break }
    if is_clear(leg, tick, company.same_way) { return tick }
  }

  first_open
}

// Whether a ship that starts on these steps at this tick stays clear of those that are moving.
fn is_clear(steps: [Cell], start: Int, others: [Plan]) -> Bool {
  claim result
    or any step in 0..steps.size { not are_out_of_the_way(others, steps[step], start + step) }

  for plan in others {
    for step in 0..steps.size by 4 {
      other = plan.cell_at(start + step)
      is_moving = other != plan.cell_at(start + step + 3)
      if is_moving and distance(steps[step], other) < sea_room { return false }
    }
  }

  true
}

pub fn distance(a: Cell, b: Cell) -> F32 { (places.center(a) - places.center(b)).length() }
