// A route, and the times at which the tide lets a ship take it.
//
// The route is cut into crossings of shoal water, with a pool between each and the next where the
// ship floats even at low tide. A ship only sets out if it will clear the first crossing without
// stopping, and it may wait in a pool for any later one.
//
// To sound a route is to find those crossings and their times, which depend on the bed and the tide
// alone. Other ships can only sway which route is picked, through the `crowded` of `ways_to`.
import ../rules/bed { Bed }
import ../rules/grid { Cell }
import ../rules/ship { Draft, Ship, rests_in_deep_water }
import ../rules/tide { Tide, farthest_tick, high_water, low_water, period }
import ./crossing { Crossing }
import ./route

// Why a ship can't take its route. If there are several reasons, the first of these is given.
pub type Reason =
  | bar          // There's too little water even at high tide.
  | shallow_end  // There's too little at low tide, where the ship will have to lie through it.
  | long_shoal   // No one tide lasts for the whole of a crossing.

// `cell` is the route's last for a shallow end, and otherwise the shallowest of its crossing.
pub data Obstacle { cell: Cell, reason: Reason }

// `gives_way` says that the route leaves no room for oncoming ships, so the ship waits for them.
pub type Passage {
  pub readonly steps: List<Cell>,
  pub readonly crossings: List<Crossing>,
  pub readonly obstacle: Obstacle?,
  pub readonly gives_way: Bool = false,
}
  claim @steps.size >= 1 and every shoal in @crossings { 0 <= shoal.from < shoal.to <= @steps.size }
  claim every later in 0..@crossings.size {
    every earlier in 0..later { @crossings[earlier].to < @crossings[later].from }
  }

pub type Departure = impossible | with_a_pause | nonstop

// The passage has the right shoals and times for this sand, and is open if there's a way across.
pub spec fn Passage.is_true_of(self, bed: Bed, tide: Tide, draft: Draft) -> Bool {
  crossing.are_the_shoals(@crossings, bed, draft, @steps)
    and (every shoal in @crossings { shoal.has_true_times(bed, tide, draft, @steps) })
    and (@obstacle is none)
      == (crossing.is_deep(bed, draft, @steps[@steps.size - 1])
        and every shoal in @crossings { shoal.is_open.has(true) })
}

// The reason is the first that applies.
spec fn Passage.has_first_reason(self, bed: Bed, tide: Tide, draft: Draft) -> Bool {
  has_bar = any cell in @steps { high_water - bed.height(cell) < draft }
  ends_shallow = low_water - bed.height(@steps[@steps.size - 1]) < draft
  too_long = any shoal in @crossings { shoal.is_impassable(bed, tide, draft, @steps) }
  match @obstacle?.reason {
    some(:bar) => has_bar
    some(:shallow_end) => not has_bar and ends_shallow
    some(:long_shoal) => not has_bar and not ends_shallow and too_long
    none => not has_bar and not ends_shallow and not too_long
  }
}

// Nobody is sent to dig at a place that isn't in the way. Of several bars, the first has the
// target.
spec fn Passage.has_target_in_place(self, bed: Bed, tide: Tide, draft: Draft) -> Bool {
  Obstacle { cell, reason } = @obstacle else return true
  match reason {
    :bar => @steps.has(cell)
      and (every tick: Int { bed.depth(tide, cell, tick) < draft })
      and any shoal in @crossings {
        shoal.is_shallowest_at(cell, bed, @steps)
          and every step in 0..shoal.from { high_water - bed.height(@steps[step]) >= draft }
      }
    :shallow_end => cell == @steps[@steps.size - 1]
    :long_shoal => any shoal in @crossings {
      shoal.is_impassable(bed, tide, draft, @steps)
        and crossing.is_one_shoal(shoal.from, shoal.to, bed, draft, @steps)
        and shoal.is_shallowest_at(cell, bed, @steps)
    }
  }
}

pub spec fn Passage.has_true_target(self, bed: Bed, tide: Tide, draft: Draft) -> Bool {
  opaque
  @has_first_reason(bed, tide, draft) and @has_target_in_place(bed, tide, draft)
}

pub fn sound(bed: Bed, tide: Tide, draft: Draft, take steps: List<Cell>) -> Passage {
  claim result.steps == old steps and not result.gives_way
  claim result.is_true_of(bed, tide, draft)
  claim result.has_first_reason(bed, tide, draft)
  claim result.has_target_in_place(bed, tide, draft)
  claim result.has_true_target(bed, tide, draft)

  crossings = crossing.all_along(bed, tide, draft, steps)
  Passage { obstacle: first_obstacle(bed, draft, steps, crossings), steps, crossings }
}

// The pilot's route to each of these goals, sounded. It keeps out of `crowded` cells where that's
// easy. The search goes by depth and not by time, so a cut can tempt it onto a worse route. So he
// also sounds the one that he'd have picked on the opening's sand, and takes that if it's open for
// longer.
pub fn ways_to(
  bed: Bed,
  tide: Tide,
  draft: Draft,
  from: Cell,
  goals: [Cell],
  crowded: [Cell] = [],
) -> List<Passage> {
  claim result.size == goals.size
  claim every k, way in result {
    way.end() == goals[k]
      and way.is_true_of(bed, tide, draft)
      and way.has_true_target(bed, tide, draft)
  }

  var ways = List<Passage>()
  for steps in route.find_each(bed, draft, from, goals, crowded) {
    ways.push(sound(bed, tide, draft, steps))
  }

  // A second search is only made where it could find something better.
  if bed.sand == bed.opening_sand or ways.all(way => way.window() == period) { return ways }
  for k, steps in route.find_each(bed.at_opening(), draft, from, goals, crowded) {
    if steps == ways[k].steps { continue }
    old_way = sound(bed, tide, draft, steps)
    if old_way.window() > ways[k].window() { ways[k] = old_way }
  }

  ways
}

pub fn ending_at(ways: [Passage], goal: Cell) -> Passage? {
  ways.first_where(way => way.end() == goal)
}

fn first_obstacle(bed: Bed, draft: Draft, steps: [Cell], crossings: [Crossing]) -> Obstacle? {
  for shoal in crossings {
    cell = shoal.shallowest(bed, steps)
    if high_water - bed.height(cell) < draft { return Obstacle { cell, reason: :bar } }
  }

  end = steps[steps.size - 1]
  if low_water - bed.height(end) < draft { return Obstacle { cell: end, reason: :shallow_end } }

  shut = try crossings.first_where(shoal => not shoal.is_open.has(true))
  Obstacle { cell: shut.shallowest(bed, steps), reason: :long_shoal }
}

pub fn Passage.end(self) -> Cell { @steps[@steps.size - 1] }

// How many ticks of a tide its tightest shoal can be crossed on.
pub fn Passage.window(self) -> Int {
  claim if @obstacle is not none {
    result == 0
  } else if @crossings.is_empty() {
    result == period
  } else {
    (every shoal in @crossings { result <= shoal.window() })
      and any shoal in @crossings { result == shoal.window() }
  }

  if @obstacle is not none { return 0 }
  @crossings.map(shoal => shoal.window()).min() else period
}

pub fn Passage.giving_way(take self) -> Passage { Passage { ..self, gives_way: true } }

pub fn Passage.departure_at(self, tick: Int) -> Departure {
  claim never panics
  spec is_open = @obstacle is none
  claim (result == :nonstop) == (is_open and every shoal in @crossings { shoal.is_open_at(tick) })
  claim (result != :impossible)
    == (is_open and (@crossings.is_empty() or @crossings[0].is_open_at(tick)))

  if @obstacle is not none { return :impossible }
  if @crossings.all(shoal => shoal.is_open_at(tick)) { return :nonstop }
  if @crossings[0].is_open_at(tick) { :with_a_pause } else { :impossible }
}

// The ticks until the ship could next set out.
pub fn Passage.next_departure(self, now: Int) -> Int? {
  spec within = result else period
  claim every wait in 0..within { @departure_at(now + wait) == :impossible }
  claim if result is some(wait) {
    0 <= wait < period and @departure_at(now + wait) != :impossible
  }

  for wait in 0..period {
    if @departure_at(now + wait) != :impossible { return wait }
  }

  none
}

// A ship that runs straight through has enough water just when its passage says that it can leave
// without stopping. That counts every tide after it has arrived.
pub proof fn nonstop_is_exact(passage: Passage, bed: Bed, tide: Tide, ship: Ship) {
  require passage.is_true_of(bed, tide, ship.draft) and ship.plan.track == passage.steps
  require 0 <= ship.plan.start <= farthest_tick

  spec start = ship.plan.start
  claim (passage.departure_at(start) == :nonstop) == ship.stays_afloat(bed, tide, start)

  spec (draft, steps) = (ship.draft, passage.steps)
  prove every shoal in passage.crossings {
    shoal.is_open_at(start) == shoal.can_be_crossed(bed, tide, draft, steps, start)
  } by {
    crossing.is_true_on_any_tide(shoal, bed, tide, draft, steps, start)
  }

  if passage.departure_at(start) == :nonstop {
    prove every tick: Int { tick < start or ship.floats_at(bed, tide, tick) } by {
      if start <= tick < ship.plan.end() { prove ship.plan.cell_at(tick) == steps[tick - start] }
    }
  }

  if ship.stays_afloat(bed, tide, start) {
    prove every step in 0..steps.size { bed.depth(tide, steps[step], start + step) >= draft } by {
      prove ship.floats_at(bed, tide, start + step)
    }

    rests_in_deep_water(ship, bed, tide, start)
    prove every shoal in passage.crossings { shoal.is_open_at(start) }
    prove every shoal in passage.crossings { shoal.is_open.has(true) }
    prove ship.plan.destination() == steps[steps.size - 1]
    prove crossing.is_deep(bed, draft, steps[steps.size - 1])
    prove passage.obstacle is none
    prove passage.departure_at(start) == :nonstop
  }
}

// One turn of a dial serves for every tide.
pub proof fn is_the_same_each_tide(passage: Passage, tick: Int) {
  claim passage.departure_at(tick) == passage.departure_at(tick.floor_mod(period))
}
