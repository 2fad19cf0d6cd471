// What has to be dug out of a route, for it to be open for three hours of every tide.
import ../pilot/crossing { Crossing }
import ../pilot/passage { Passage }
import ../rules/bed { Bed }
import ../rules/grid { Cell }
import ../rules/ship { Draft }
import ../rules/tide { Tide, low_water, period }

// That's three hours.
pub const ample_window = 90

// `marks` has the centimeters to take from each cell. They stop at the rock, and `meets_rock` says
// whether that cut one short.
pub data Digging { marks: Map<Cell, Int>, meets_rock: Bool }

pub fn Digging.sand(self) -> Int { @marks.values().sum() }

pub fn Digging.deepest(self) -> Int? { @marks.values().max() }

pub spec fn depth_at(marks: Map<Cell, Int>, cell: Cell) -> Int { marks.get(cell) else 0 }

pub spec fn depth_once_dug(
  marks: Map<Cell, Int>,
  cell: Cell,
  tick: Int,
  bed: Bed,
  tide: Tide,
) -> Int {
  bed.depth(tide, cell, tick) + depth_at(marks, cell)
}

// With the marks dug, a ship that left at any of 90 ticks from `first` would get across.
pub spec fn open_up(
  marks: Map<Cell, Int>,
  shoal: Crossing,
  first: Int,
  steps: [Cell],
  bed: Bed,
  tide: Tide,
  draft: Draft,
) -> Bool {
  every step in shoal.from..shoal.to {
    every tick in first + step..first + step + ample_window {
      depth_once_dug(marks, steps[step], tick, bed, tide) >= draft
    }
  }
}

pub spec fn are_enough_for(
  marks: Map<Cell, Int>,
  shoal: Crossing,
  steps: [Cell],
  bed: Bed,
  tide: Tide,
  draft: Draft,
) -> Bool {
  shoal.window() >= ample_window
    or any first in 0..period { open_up(marks, shoal, first, steps, bed, tide, draft) }
}

// Each mark is on sand that's there, where the route is too shallow at low water. They're enough
// for every shoal and for the berth, unless rock is blamed, and then some such place is dug bare.
pub spec fn Digging.is_right_for(self, way: Passage, bed: Bed, tide: Tide, draft: Draft) -> Bool {
  opaque
  (every cell, depth in @marks { depth <= bed.sand[cell] })
    and are_in_the_way(@marks, way.steps, bed, draft)
    and (if @meets_rock {
      any cell in way.steps {
        depth_at(@marks, cell) == bed.sand[cell] and low_water - bed.floor[cell] < draft
      }
    } else {
      low_water - bed.height(way.end()) + depth_at(@marks, way.end()) >= draft
        and every shoal in way.crossings {
          are_enough_for(@marks, shoal, way.steps, bed, tide, draft)
        }
    })
}

pub spec fn are_in_the_way(marks: Map<Cell, Int>, steps: [Cell], bed: Bed, draft: Draft) -> Bool {
  every cell, depth in marks {
    steps.has(cell) and 0 < depth <= draft - (low_water - bed.height(cell))
  }
}

spec fn is_no_less(after: Map<Cell, Int>, before: Map<Cell, Int>) -> Bool {
  every cell: Cell { depth_at(after, cell) >= depth_at(before, cell) }
}

pub fn along(way: Passage, bed: Bed, tide: Tide, draft: Draft) -> Digging {
  claim result.is_right_for(way, bed, tide, draft)

  var wanted = Map<Cell, Int>()
  for k, shoal in way.crossings {
    invariant are_in_the_way(wanted, way.steps, bed, draft)
    invariant every done in 0..k {
      are_enough_for(wanted, way.crossings[done], way.steps, bed, tide, draft)
    }

    if shoal.window() < ample_window { deepen(edit wanted, shoal, way.steps, bed, tide, draft) }
  }

  want(edit wanted, way.end(), draft - (low_water - bed.height(way.end())))
  down_to_the_rock(wanted, bed)
}

fn deepen(
  edit wanted: Map<Cell, Int>,
  shoal: Crossing,
  steps: [Cell],
  bed: Bed,
  tide: Tide,
  draft: Draft,
) {
  proved require 0 <= shoal.from < shoal.to <= steps.size
    and are_in_the_way(wanted, steps, bed, draft)
  claim is_no_less(wanted, old wanted) and are_in_the_way(wanted, steps, bed, draft)
  claim are_enough_for(wanted, shoal, steps, bed, tide, draft)

  first = cheapest_start(shoal, steps, bed, tide, draft)
  for step in shoal.from..shoal.to {
    invariant is_no_less(wanted, old wanted) and are_in_the_way(wanted, steps, bed, draft)
    invariant every done in shoal.from..step {
      every tick in first + done..first + done + ample_window {
        depth_once_dug(wanted, steps[done], tick, bed, tide) >= draft
      }
    }

    lowest = tide.lowest(steps[step], first + step, first + step + ample_window)
    want(edit wanted, steps[step], draft - (lowest - bed.height(steps[step])))
  }

  prove open_up(wanted, shoal, first, steps, bed, tide, draft)
}

fn want(edit wanted: Map<Cell, Int>, cell: Cell, depth: Int) {
  if depth > (wanted.get(cell) else 0) { wanted[cell] = depth }
}

// A ship is in a cell for the steps `from..to`, and floats there when the tide is at `needed`.
data Stay { cell: Cell, from: Int, to: Int, needed: Int }

// The time of the tide from which three hours' crossing would take the least sand. This runs at
// every stroke of the dredger, so it goes by cells and not by steps.
fn cheapest_start(shoal: Crossing, steps: [Cell], bed: Bed, tide: Tide, draft: Draft) -> Int {
  claim 0 <= result < period

  var stays = List<Stay>()
  for step in shoal.from..shoal.to {
    cell = steps[step]
    if stays.last()?.cell == cell {
      stays[stays.size - 1].to += 1
    } else {
      stays.push(Stay { cell, from: step, to: step + 1, needed: bed.height(cell) + draft })
    }
  }

  // With the shallowest first, a bad time is soon ruled out.
  stays.sort_by(stay => -stay.needed)
  var cheapest = 0, least = Int.max_value()
  for start in 0..period {
    var sand = 0
    for stay in stays {
      lowest = tide.lowest(stay.cell, start + stay.from, start + stay.to - 1 + ample_window)
      sand += max(stay.needed - lowest, 0)
      if sand >= least { break }
    }

    if sand < least { (cheapest, least) = (start, sand) }
  }

  cheapest
}

spec fn cut_short(wanted: Map<Cell, Int>, cell: Cell, bed: Bed) -> Int? {
  if wanted.get(cell) is some(depth) and bed.sand[cell] > 0 {
    min(depth, bed.sand[cell])
  } else {
    none
  }
}

fn down_to_the_rock(wanted: Map<Cell, Int>, bed: Bed) -> Digging {
  claim result.meets_rock == any cell, depth in wanted { depth > bed.sand[cell] }
  claim every cell: Cell { result.marks.get(cell) == cut_short(wanted, cell, bed) }

  var digging = Digging { marks: Map(), meets_rock: false }
  for cell, depth in wanted {
    invariant every done: Cell {
      digging.marks.get(done) == (if _rest.has(done) { none } else { cut_short(wanted, done, bed) })
    }

    if depth > bed.sand[cell] { digging.meets_rock = true }
    if bed.sand[cell] > 0 { digging.marks[cell] = min(depth, bed.sand[cell]) }
  }

  digging
}
