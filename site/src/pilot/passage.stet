// A route, and the times at which the tide lets a ship take it.
//
// The route is cut into crossings of shoal water, with a pool between each and the next where the
// ship floats even at low tide. A ship only sets out if it will clear the first crossing without
// stopping, and it may wait in a pool for any later one.
//
// A survey is given the bed and the tide, and not the harbor, so it can't depend on any other ship.
import ../rules/bed { Bed }
import ../rules/grid { Cell }
import ../rules/ship { Draft }
import ../rules/tide { Tide, high_water, low_water, period }

// Deep water that's crossed in fewer ticks than this has no room to anchor in.
const shortest_pool = 12

// The steps `from..to` of a route. `is_open` has an entry for each tick of the tide, which says
// whether a ship that left the route's start then, and hadn't stopped, would get across.
pub data Crossing { from: Int, to: Int, is_open: List<Bool> }

// Why a ship can't take its route. If there are several reasons, the first of these is given.
pub type Reason =
  | bar          // There's too little water even at high tide.
  | shallow_end  // There's too little at low tide, where the ship will have to lie through it.
  | long_shoal   // No one tide lasts for the whole of a crossing.

// `cell` is the route's last for a shallow end, and otherwise the shallowest of its crossing.
pub data Obstacle { cell: Cell, reason: Reason }

// `gives_way` says that the route leaves no room for oncoming ships, so the ship waits for them.
pub data Passage {
  steps: List<Cell>,
  crossings: List<Crossing>,
  obstacle: Obstacle?,
  gives_way: Bool = false,
}

pub type Departure = impossible | with_a_pause | nonstop

pub fn survey(bed: Bed, tide: Tide, draft: Draft, take steps: List<Cell>) -> Passage {
  claim result.steps == old steps
  spec end = result.steps[result.steps.size - 1]
  spec has_bar = any cell in result.steps { high_water - bed.height(cell) < draft }
  spec ends_shallow = low_water - bed.height(end) < draft
  spec too_long = any crossing in result.crossings {
    crossing.is_impassable(bed, tide, draft, result.steps)
  }

  // The reason is the first that applies.
  claim match result.obstacle?.reason {
    some(:bar) => has_bar
    some(:shallow_end) => not has_bar and ends_shallow
    some(:long_shoal) => not has_bar and not ends_shallow and too_long
    none => not has_bar and not ends_shallow and not too_long
  }

  // Nobody is sent to dig at a place that isn't in the way.
  claim if result.obstacle is some(Obstacle { cell, reason }) {
    match reason {
      :bar => result.steps.has(cell) and every tick: Int { bed.depth(tide, cell, tick) < draft }
      :shallow_end => cell == end
      :long_shoal => any crossing in result.crossings {
        crossing.is_impassable(bed, tide, draft, result.steps)
          and cell == crossing.shallowest(bed, result.steps)
      }
    }
  }

  crossings =
    shoals(bed, draft, steps).map(((from, to)) => Crossing(bed, tide, draft, steps, from, to))
  Passage { obstacle: first_obstacle(bed, draft, steps, crossings), steps, crossings }
}

fn Crossing.new(bed: Bed, tide: Tide, draft: Draft, steps: [Cell], from: Int, to: Int) -> Crossing {
  require 0 <= from < to <= steps.size
  claim result.from == from and result.to == to
  claim result.is_open.has(true) == not result.is_impassable(bed, tide, draft, steps)

  is_open = List.filled_by(period, start => {
    every step in from..to { bed.depth(tide, steps[step], start + step) >= draft }
  })

  Crossing { from, to, is_open }
}

// At whatever time of the tide the ship set out, it would ground somewhere on the way across.
spec fn Crossing.is_impassable(self, bed: Bed, tide: Tide, draft: Draft, steps: [Cell]) -> Bool {
  every start in 0..period {
    any step in @from..@to { bed.depth(tide, steps[step], start + step) < draft }
  }
}

fn first_obstacle(bed: Bed, draft: Draft, steps: [Cell], crossings: [Crossing]) -> Obstacle? {
  for crossing in crossings {
    cell = crossing.shallowest(bed, steps)
    if high_water - bed.height(cell) < draft { return Obstacle { cell, reason: :bar } }
  }

  end = steps[steps.size - 1]
  if low_water - bed.height(end) < draft { return Obstacle { cell: end, reason: :shallow_end } }

  shut = try crossings.first_where(crossing => not crossing.is_open.has(true))
  Obstacle { cell: shut.shallowest(bed, steps), reason: :long_shoal }
}

fn Crossing.shallowest(self, bed: Bed, steps: [Cell]) -> Cell {
  claim any step in @from..@to { steps[step] == result }
  claim every step in @from..@to { bed.height(steps[step]) <= bed.height(result) }

  steps[@from..@to].max_by(cell => bed.height(cell)) else panic("a crossing isn't empty")
}

// The stretches where the ship would ground at low water, joined where there's no pool between
// them.
fn shoals(bed: Bed, draft: Draft, steps: [Cell]) -> List<(Int, Int)> {
  claim every (from, to) in result { 0 <= from < to <= steps.size }
  claim covers(result, bed, draft, steps, steps.size)

  var found = List<(Int, Int)>()
  for step, cell in steps {
    invariant every (from, to) in found { 0 <= from < to <= step }
    invariant covers(found, bed, draft, steps, step)

    if low_water - bed.height(cell) >= draft { continue }
    if found.last() is some((from, to)) and step - to < shortest_pool {
      found[found.size - 1] = (from, step + 1)
    } else {
      found.push((step, step + 1))
    }
  }

  found
}

// Each step before `end` is in one of the stretches, or is deep enough at low water.
spec fn covers(stretches: [(Int, Int)], bed: Bed, draft: Draft, steps: [Cell], end: Int) -> Bool {
  every step in 0..end {
    low_water - bed.height(steps[step]) >= draft
      or any (from, to) in stretches { from <= step < to }
  }
}

pub fn Crossing.is_open_at(self, start: Int) -> Bool { @is_open[start.floor_mod(period)] }

pub fn Passage.departure_at(self, tick: Int) -> Departure {
  if @obstacle is not none { return :impossible }
  if @crossings.all(crossing => crossing.is_open_at(tick)) { return :nonstop }
  if @crossings[0].is_open_at(tick) { :with_a_pause } else { :impossible }
}

// The ticks until the ship could next set out.
pub fn Passage.next_departure(self, now: Int) -> Int? {
  for wait in 0..period {
    if @departure_at(now + wait) != :impossible { return wait }
  }

  none
}
