// A route, and the times at which the tide lets a ship take it.
//
// The route is cut into crossings of shoal water, with a pool between each and the next where the
// ship floats even at low tide. A ship only sets out if it will clear the first crossing without
// stopping, and it may wait in a pool for any later one.
//
// A survey is given the bed and the tide, and not the harbor, so it can't depend on any other ship.
import ../rules/bed { Bed }
import ../rules/grid { Cell }
import ../rules/ship { Draft }
import ../rules/tide { Tide, high_water, low_water, period }
import ./crossing { Crossing }

// Why a ship can't take its route. If there are several reasons, the first of these is given.
pub type Reason =
  | bar          // There's too little water even at high tide.
  | shallow_end  // There's too little at low tide, where the ship will have to lie through it.
  | long_shoal   // No one tide lasts for the whole of a crossing.

// `cell` is the route's last for a shallow end, and otherwise the shallowest of its crossing.
pub data Obstacle { cell: Cell, reason: Reason }

// `gives_way` says that the route leaves no room for oncoming ships, so the ship waits for them.
pub data Passage {
  steps: List<Cell>,
  crossings: List<Crossing>,
  obstacle: Obstacle?,
  gives_way: Bool = false,
}

pub type Departure = impossible | with_a_pause | nonstop

pub fn survey(bed: Bed, tide: Tide, draft: Draft, take steps: List<Cell>) -> Passage {
  claim result.steps == old steps and not result.gives_way
  claim crossing.are_the_shoals(result.crossings, bed, draft, result.steps)
  claim every shoal in result.crossings { shoal.has_true_times(bed, tide, draft, result.steps) }
  spec end = result.steps[result.steps.size - 1]
  spec has_bar = any cell in result.steps { high_water - bed.height(cell) < draft }
  spec ends_shallow = low_water - bed.height(end) < draft
  spec too_long = any shoal in result.crossings {
    shoal.is_impassable(bed, tide, draft, result.steps)
  }

  // The reason is the first that applies.
  claim match result.obstacle?.reason {
    some(:bar) => has_bar
    some(:shallow_end) => not has_bar and ends_shallow
    some(:long_shoal) => not has_bar and not ends_shallow and too_long
    none => not has_bar and not ends_shallow and not too_long
  }

  // Nobody is sent to dig at a place that isn't in the way.
  claim if result.obstacle is some(Obstacle { cell, reason }) {
    match reason {
      :bar => result.steps.has(cell) and every tick: Int { bed.depth(tide, cell, tick) < draft }
      :shallow_end => cell == end
      :long_shoal => any shoal in result.crossings {
        shoal.is_impassable(bed, tide, draft, result.steps)
          and crossing.is_one_shoal(shoal.from, shoal.to, bed, draft, result.steps)
          and cell == shoal.shallowest(bed, result.steps)
      }
    }
  }

  // Of several bars, the first is marked, at its shallowest.
  claim if result.obstacle is some(Obstacle { cell, reason: :bar }) {
    any shoal in result.crossings {
      cell == shoal.shallowest(bed, result.steps)
        and every step in 0..shoal.from { high_water - bed.height(result.steps[step]) >= draft }
    }
  }

  crossings = crossing.all_along(bed, tide, draft, steps)
  Passage { obstacle: first_obstacle(bed, draft, steps, crossings), steps, crossings }
}

fn first_obstacle(bed: Bed, draft: Draft, steps: [Cell], crossings: [Crossing]) -> Obstacle? {
  for shoal in crossings {
    cell = shoal.shallowest(bed, steps)
    if high_water - bed.height(cell) < draft { return Obstacle { cell, reason: :bar } }
  }

  end = steps[steps.size - 1]
  if low_water - bed.height(end) < draft { return Obstacle { cell: end, reason: :shallow_end } }

  shut = try crossings.first_where(shoal => not shoal.is_open.has(true))
  Obstacle { cell: shut.shallowest(bed, steps), reason: :long_shoal }
}

pub fn Passage.departure_at(self, tick: Int) -> Departure {
  if @obstacle is not none { return :impossible }
  if @crossings.all(shoal => shoal.is_open_at(tick)) { return :nonstop }
  if @crossings[0].is_open_at(tick) { :with_a_pause } else { :impossible }
}

// The ticks until the ship could next set out.
pub fn Passage.next_departure(self, now: Int) -> Int? {
  for wait in 0..period {
    if @departure_at(now + wait) != :impossible { return wait }
  }

  none
}
