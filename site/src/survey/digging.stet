// What has to be dug out of a route, for it to be open for three hours of every tide.
import ../pilot/crossing { Crossing }
import ../pilot/passage { Passage }
import ../rules/bed { Bed }
import ../rules/grid { Cell }
import ../rules/ship { Draft }
import ../rules/tide { Tide, low_water, period }

// That's three hours.
pub const ample_window = 90

// `marks` has the centimeters to take from each cell. They stop at the rock, and `meets_rock` says
// whether that cut one short.
pub data Digging { marks: Map<Cell, Int>, meets_rock: Bool }

pub fn Digging.sand(self) -> Int { @marks.values().sum() }

pub fn Digging.deepest(self) -> Int? { @marks.values().max() }

pub fn along(way: Passage, bed: Bed, tide: Tide, draft: Draft) -> Digging {
  var wanted = Map<Cell, Int>()
  for shoal in way.crossings {
    if shoal.window() >= ample_window { continue }
    start = cheapest_start(shoal, way.steps, bed, tide, draft)
    for step in shoal.from..shoal.to {
      cell = way.steps[step]
      want(edit wanted, cell, shortfall(cell, start + step, bed, tide, draft))
    }
  }

  want(edit wanted, way.end(), draft - (low_water - bed.height(way.end())))
  down_to_the_rock(wanted, bed)
}

// How much too shallow a cell is, at the worst of three hours from this tick.
fn shortfall(cell: Cell, tick: Int, bed: Bed, tide: Tide, draft: Draft) -> Int {
  draft - (tide.lowest(cell, tick, tick + ample_window) - bed.height(cell))
}

fn want(edit wanted: Map<Cell, Int>, cell: Cell, depth: Int) {
  if depth > (wanted.get(cell) else 0) { wanted[cell] = depth }
}

// A ship is in a cell for the steps `from..to`, and floats there when the tide is at `needed`.
data Stay { cell: Cell, from: Int, to: Int, needed: Int }

// The time of the tide from which three hours' crossing would take the least sand. This runs at
// every stroke of the dredger, so it goes by cells and not by steps.
fn cheapest_start(shoal: Crossing, steps: [Cell], bed: Bed, tide: Tide, draft: Draft) -> Int {
  claim 0 <= result < period

  var stays = List<Stay>()
  for step in shoal.from..shoal.to {
    cell = steps[step]
    if stays.last()?.cell == cell {
      stays[stays.size - 1].to += 1
    } else {
      stays.push(Stay { cell, from: step, to: step + 1, needed: bed.height(cell) + draft })
    }
  }

  // With the shallowest first, a bad time is soon ruled out.
  stays.sort_by(stay => -stay.needed)
  var cheapest = 0, least = Int.max_value()
  for start in 0..period {
    var sand = 0
    for stay in stays {
      lowest = tide.lowest(stay.cell, start + stay.from, start + stay.to - 1 + ample_window)
      sand += max(stay.needed - lowest, 0)
      if sand >= least { break }
    }

    if sand < least { (cheapest, least) = (start, sand) }
  }

  cheapest
}

fn down_to_the_rock(wanted: Map<Cell, Int>, bed: Bed) -> Digging {
  var digging = Digging { marks: Map(), meets_rock: false }
  for cell, depth in wanted {
    if depth > bed.sand[cell] { digging.meets_rock = true }
    if bed.sand[cell] > 0 { digging.marks[cell] = min(depth, bed.sand[cell]) }
  }

  digging
}
