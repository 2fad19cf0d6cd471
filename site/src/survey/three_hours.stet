// The proof that removing just what's marked gives a route three hours. Digging can split a shoal,
// so it shows that each shoal that's left lies within an old one, and is open whenever that would
// be.
import ../pilot/crossing { Crossing }
import ../pilot/passage { Passage }
import ../rules/bed { Bed }
import ../rules/grid { Cell }
import ../rules/ship { Draft }
import ../rules/tide { Tide, farthest_tick, period }
import ./digging { Digging, ample_window, depth_at }

pub spec fn is_dug_out(dug: Bed, bed: Bed, marks: Map<Cell, Int>) -> Bool {
  every cell: Cell { dug.height(cell) == bed.height(cell) - depth_at(marks, cell) }
}

// `after` is the same route, sounded on the bed that has been dug.
pub proof fn are_given(
  way: Passage,
  work: Digging,
  bed: Bed,
  after: Passage,
  dug: Bed,
  tide: Tide,
  draft: Draft,
) {
  require way.is_true_of(bed, tide, draft) and work.is_right_for(way, bed, tide, draft)
  require is_dug_out(dug, bed, work.marks) and not work.meets_rock
  require after.steps == way.steps and after.is_true_of(dug, tide, draft)
  claim after.window() >= ample_window

  prove every left in after.crossings { left.window() >= ample_window } by {
    lies_within_one(left, way.crossings, way.steps, bed, dug, draft)
    prove every shoal in way.crossings {
      if shoal.from <= left.from and left.to <= shoal.to { left.window() >= ample_window }
    } by {
      opens_with(left, shoal, work.marks, way.steps, bed, dug, tide, draft)
    }
  }
}

proof fn lies_within_one(
  left: Crossing,
  shoals: [Crossing],
  steps: [Cell],
  bed: Bed,
  dug: Bed,
  draft: Draft,
) {
  require crossing.are_the_shoals(shoals, bed, draft, steps)
  require crossing.is_one_shoal(left.from, left.to, dug, draft, steps)
  require every cell: Cell { dug.height(cell) <= bed.height(cell) }
  claim any shoal in shoals { shoal.from <= left.from and left.to <= shoal.to }

  prove every shoal in shoals {
    if shoal.from <= left.from < shoal.to { left.to <= shoal.to }
  } by {
    if left.to > shoal.to {
      // There would be a pool after the old shoal, and inside the new one.
      prove shoal.to + crossing.shortest_pool < left.to
      prove crossing.is_pool_from(shoal.to, dug, draft, steps)
    }
  }
}

proof fn opens_with(
  left: Crossing,
  shoal: Crossing,
  marks: Map<Cell, Int>,
  steps: [Cell],
  bed: Bed,
  dug: Bed,
  tide: Tide,
  draft: Draft,
) {
  require 0 <= shoal.from <= left.from and left.to <= shoal.to <= steps.size <= farthest_tick
  require shoal.has_true_times(bed, tide, draft, steps)
    and left.has_true_times(dug, tide, draft, steps)
  require is_dug_out(dug, bed, marks) and every cell: Cell { dug.height(cell) <= bed.height(cell) }
  require digging.are_enough_for(marks, shoal, steps, bed, tide, draft)
  claim left.window() >= ample_window

  if shoal.window() >= ample_window {
    // Digging never shuts a tick that was open.
    prove every start in 0..period {
      if shoal.is_open[start] { left.is_open[start] }
    }
  } else {
    prove every first in 0..period {
      if digging.open_up(marks, shoal, first, steps, bed, tide, draft) {
        left.window() >= ample_window
      }
    } by {
      // The run may go on past the end of the tide, into the start of the next.
      spec (over, to) = (max(first + ample_window - period, 0), min(first + ample_window, period))
      prove every k in 0..period {
        if k < over or first <= k < to { left.is_open[k] }
      } by {
        spec start = if k < over { k + period } else { k }
        prove left.can_be_crossed(dug, tide, draft, steps, start) by {
          gets_across(left, shoal, marks, first, start, steps, bed, dug, tide, draft)
        }
      }

      counts_two_runs(left.is_open, over, first, to)
    }
  }
}

proof fn gets_across(
  left: Crossing,
  shoal: Crossing,
  marks: Map<Cell, Int>,
  first: Int,
  start: Int,
  steps: [Cell],
  bed: Bed,
  dug: Bed,
  tide: Tide,
  draft: Draft,
) {
  require 0 <= shoal.from <= left.from and left.to <= shoal.to <= steps.size <= farthest_tick
  require 0 <= first < period and first <= start < first + ample_window
  require is_dug_out(dug, bed, marks)
    and digging.open_up(marks, shoal, first, steps, bed, tide, draft)
  claim left.can_be_crossed(dug, tide, draft, steps, start)

  prove every step in left.from..left.to {
    dug.depth(tide, steps[step], start + step) >= draft
  } by {
    prove digging.depth_once_dug(marks, steps[step], start + step, bed, tide) >= draft
  }
}

proof fn counts_two_runs(ticks: [Bool], over: Int, from: Int, to: Int) {
  require 0 <= over <= from <= to <= ticks.size
  require every k in 0..ticks.size {
    if k < over or from <= k < to { ticks[k] }
  }

  claim ticks.count(is_open => is_open) >= over + to - from

  if ticks.size > 0 {
    counts_two_runs(ticks[1..], max(over - 1, 0), max(from - 1, 0), max(to - 1, 0))
  }
}
