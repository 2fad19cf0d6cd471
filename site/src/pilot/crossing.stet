// The shoals on a route, and the times at which the tide lets a ship across each one.
import ../rules/bed { Bed }
import ../rules/grid { Cell }
import ../rules/ship { Draft }
import ../rules/tide { Tide, farthest_tick, low_water, period }

// Deep water that's crossed in fewer ticks than this has no room to anchor in.
pub const shortest_pool = 12

// The steps `from..to` of a route. `is_open` has an entry for each tick of the tide, which says
// whether a ship that left the route's start then, and hadn't stopped, would get across.
pub data Crossing { from: Int, to: Int, is_open: List<Bool> } where is_open.size == period

pub fn Crossing.is_open_at(self, start: Int) -> Bool { @is_open[start.floor_mod(period)] }

// How many ticks of a tide it can be crossed on.
pub fn Crossing.window(self) -> Int { @is_open.count(is_open => is_open) }

pub fn all_along(bed: Bed, tide: Tide, draft: Draft, steps: [Cell]) -> List<Crossing> {
  claim are_the_shoals(result, bed, draft, steps)
  claim every found in result { found.has_true_times(bed, tide, draft, steps) }

  shoals(bed, draft, steps).map(((from, to)) => Crossing(bed, tide, draft, steps, from, to))
}

// ## When a shoal can be crossed

// Whether a ship that left the route's start at this tick, and never stopped, would float across.
pub spec fn Crossing.can_be_crossed(
  self,
  bed: Bed,
  tide: Tide,
  draft: Draft,
  steps: [Cell],
  start: Int,
) -> Bool {
  every step in @from..@to { bed.depth(tide, steps[step], start + step) >= draft }
}

pub spec fn Crossing.has_true_times(
  self,
  bed: Bed,
  tide: Tide,
  draft: Draft,
  steps: [Cell],
) -> Bool {
  every start in 0..period {
    @is_open[start] == @can_be_crossed(bed, tide, draft, steps, start)
  }
}

// At whatever time of the tide the ship set out, it would ground somewhere on the way across.
pub spec fn Crossing.is_impassable(
  self,
  bed: Bed,
  tide: Tide,
  draft: Draft,
  steps: [Cell],
) -> Bool {
  every start in 0..period { not @can_be_crossed(bed, tide, draft, steps, start) }
}

pub proof fn is_true_on_any_tide(
  one: Crossing,
  bed: Bed,
  tide: Tide,
  draft: Draft,
  steps: [Cell],
  start: Int,
) {
  require one.has_true_times(bed, tide, draft, steps) and 0 <= one.from and one.to <= steps.size
  require -farthest_tick <= start <= farthest_tick
  claim one.is_open_at(start) == one.can_be_crossed(bed, tide, draft, steps, start)
}

fn Crossing.new(bed: Bed, tide: Tide, draft: Draft, steps: [Cell], from: Int, to: Int) -> Crossing {
  require 0 <= from < to <= steps.size
  claim result.from == from and result.to == to
  claim result.has_true_times(bed, tide, draft, steps)
  claim result.is_open.has(true) == not result.is_impassable(bed, tide, draft, steps)

  is_open = List.filled_by(period, start => {
    every step in from..to { bed.depth(tide, steps[step], start + step) >= draft }
  })

  Crossing { from, to, is_open }
}

// ## Where the shoals are

// Whether a ship could lie in this cell through low water.
pub spec fn is_deep(bed: Bed, draft: Draft, cell: Cell) -> Bool {
  low_water - bed.height(cell) >= draft
}

// These steps begin and end in the shallows, and have no pool among them that a ship could pause
// in.
pub spec fn is_one_shoal(from: Int, to: Int, bed: Bed, draft: Draft, steps: [Cell]) -> Bool {
  0 <= from < to <= steps.size
    and not is_deep(bed, draft, steps[from])
    and not is_deep(bed, draft, steps[to - 1])
    and every first in from..to { not is_pool_from(first, bed, draft, steps) }
}

pub spec fn is_pool_from(first: Int, bed: Bed, draft: Draft, steps: [Cell]) -> Bool {
  first + shortest_pool <= steps.size
    and every step in first..first + shortest_pool { is_deep(bed, draft, steps[step]) }
}

// Each crossing is one shoal, they're a pool apart, and the rest of the route is deep. There's only
// one way to cut up a route like that.
pub spec fn are_the_shoals(crossings: [Crossing], bed: Bed, draft: Draft, steps: [Cell]) -> Bool {
  (every one in crossings { is_one_shoal(one.from, one.to, bed, draft, steps) })
    and (every later in 0..crossings.size {
      every earlier in 0..later {
        crossings[earlier].to + shortest_pool <= crossings[later].from
      }
    })
    and every step in 0..steps.size {
      is_deep(bed, draft, steps[step]) or any one in crossings { one.from <= step < one.to }
    }
}

// The stretches where the ship would ground at low water, joined where there's no pool between
// them.
fn shoals(bed: Bed, draft: Draft, steps: [Cell]) -> List<(Int, Int)> {
  claim every (from, to) in result { is_one_shoal(from, to, bed, draft, steps) }
  claim are_a_pool_apart(result) and covers(result, bed, draft, steps, steps.size)

  var found = List<(Int, Int)>()
  for step, cell in steps {
    invariant every (from, to) in found { to <= step and is_one_shoal(from, to, bed, draft, steps) }
    invariant are_a_pool_apart(found) and covers(found, bed, draft, steps, step)

    if low_water - bed.height(cell) >= draft { continue }
    if found.last() is some((from, to)) and step - to < shortest_pool {
      found[found.size - 1] = (from, step + 1)
    } else {
      found.push((step, step + 1))
    }
  }

  found
}

spec fn are_a_pool_apart(stretches: [(Int, Int)]) -> Bool {
  every later in 0..stretches.size {
    every earlier in 0..later { stretches[earlier].1 + shortest_pool <= stretches[later].0 }
  }
}

// Each step before `end` is in one of the stretches, or is deep enough at low water.
spec fn covers(stretches: [(Int, Int)], bed: Bed, draft: Draft, steps: [Cell], end: Int) -> Bool {
  every step in 0..end {
    is_deep(bed, draft, steps[step]) or any (from, to) in stretches { from <= step < to }
  }
}

pub spec fn Crossing.is_shallowest_at(self, cell: Cell, bed: Bed, steps: [Cell]) -> Bool {
  (any step in @from..@to { steps[step] == cell })
    and every step in @from..@to { bed.height(steps[step]) <= bed.height(cell) }
}

pub fn Crossing.shallowest(self, bed: Bed, steps: [Cell]) -> Cell {
  claim @is_shallowest_at(result, bed, steps)

  steps[@from..@to].max_by(cell => bed.height(cell)) else panic("a crossing isn't empty")
}
