// Turns a passage into a plan, by choosing where the ship will pause and for how long. The pilot
// only proposes it: the harbor checks every tick of it before the ship may sail.
import ../chart/places
import ../rules/grid { Cell }
import ../rules/plan { Plan }
import ../rules/tide { period }
import ./passage { Passage }

// How many cells a ship likes to keep between itself and the next in line, or the next at anchor.
const sea_room: F32 = 7

// A ship stops giving way this many ticks before its window shuts, so that it doesn't miss the
// tide.
const last_call = 20

// The ship lies in `cell`, which is that step of its route, from tick `from` until tick `to`. Then
// it makes that crossing.
pub data Pause { cell: Cell, from: Int, to: Int, step: Int, crossing: Size }

pub data Schedule { plan: Plan, pauses: List<Pause> }

// The plans of the other ships that are under way, and the cells where they'll lie still.
pub data Company { same_way: List<Plan> = [], oncoming: List<Plan> = [], anchored: List<Cell> = [] }

// It's none if the tide won't let the ship leave now, or it would be on top of another.
pub fn leaving_now(passage: Passage, now: Int, company: Company) -> Schedule? {
  if passage.departure_at(now) == :impossible { return none }
  stops = stopping_places(passage, company)
  var track: List<Cell> = passage.steps[..stops[0]]
  if not is_clear(track, now, company.same_way) { return none }
  can_wait = passage.departure_at(now + last_call) != :impossible
  if passage.gives_way and can_wait and not is_clear(track, now, company.oncoming) { return none }

  var pauses = List<Pause>()
  for k in 1..stops.size {
    (stop, arrival) = (stops[k - 1], now + track.size)
    leg = passage.steps[stop..stops[k]]
    departure = next_chance(passage, k, stop, leg, arrival, company)
    if departure > arrival {
      pauses.push(Pause { cell: leg[0], from: arrival, to: departure, step: stop, crossing: k })
    }

    track.grow_by(departure - arrival, leg[0])
    track.extend(leg)
  }

  Schedule { plan: Plan.along(now, track) else panic("a route has no gaps"), pauses }
}

// The step in each pool at which the ship would wait, and then the end of the route.
fn stopping_places(passage: Passage, company: Company) -> List<Int> {
  var stops = List<Int>()
  for k in 1..passage.crossings.size {
    (first, last) = (passage.crossings[k - 1].to, passage.crossings[k].from - 1)
    pool = List.filled_by(last - first + 1, offset => first + offset)
    best = pool.max_by(step => {
      from_shoals = min(min(step - first, last - step), 8)
      (room_at(passage.steps[step], company) + from_shoals, step)
    })

    stops.push(best else panic("a pool isn't empty"))
  }

  stops + [passage.steps.size]
}

// The room between a cell and the nearest ship at anchor, in quarters of a cell.
fn room_at(cell: Cell, company: Company) -> Int {
  var room = sea_room * 1.5
  for other in company.anchored { room = min(room, distance(cell, other)) }
  (room * 4).to_int_clamped()
}

// When to go on from `stop` over a crossing: the first clear tick of its next window. Nobody misses
// a tide for the sake of sea room, so if no tick is clear, it's the first of that window.
fn next_chance(
  passage: Passage,
  crossing: Int,
  stop: Int,
  leg: [Cell],
  arrival: Int,
  company: Company,
) -> Int {
  var opening = arrival
  while not passage.crossings[crossing].is_open_at(opening - stop) { opening += 1 }

  for tick in opening..opening + period {
    if not passage.crossings[crossing].is_open_at(tick - stop) { break }
    if is_clear(leg, tick, company.same_way) { return tick }
  }

  opening
}

// Whether a ship that starts on these steps at this tick stays clear of those that are moving.
fn is_clear(steps: [Cell], start: Int, others: [Plan]) -> Bool {
  for plan in others {
    for step in 0..steps.size by 4 {
      other = plan.cell_at(start + step)
      is_moving = other != plan.cell_at(start + step + 3)
      if is_moving and distance(steps[step], other) < sea_room { return false }
    }
  }

  true
}

pub fn distance(a: Cell, b: Cell) -> F32 { (places.center(a) - places.center(b)).length() }
