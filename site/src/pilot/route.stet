// Finds a ship's way through the banks, leaving aside when it can go.
import ../chart/places
import ../chart/search
import ../rules/bed { Bed }
import ../rules/grid { Cell }
import ../rules/ship { Draft }
import ../rules/tide { high_water, low_water }

// A pilot would go a long way round to avoid one cell that's never deep enough. Where there's
// no way round, the route takes the line that needs the least digging.
const barred_toll = 40_000
const crowded_toll = 14

// No digging helps where the rock itself is too high, so that costs more than any way over sand.
const rock_toll = 1_000_000_000_000

// For each goal, the cell that the ship is in at each tick, if it never stops. There's always a
// route, since one that's blocked still shows where to dredge. It keeps out of `crowded` cells
// where that's easy.
pub fn find_each(
  bed: Bed,
  draft: Draft,
  from: Cell,
  goals: [Cell],
  crowded: [Cell] = [],
) -> List<List<Cell>> {
  claim result.size == goals.size

  // Whatever bar is on a route, taking sand away would give the ship its draft there.
  claim every k, steps in result {
    steps.last() == goals[k] and every cell in steps { high_water - bed.floor[cell] >= draft }
  }

  var tolls = List.filled_by(grid.cell_count, cell => {
    if is_rock(bed, draft, Cell(cell)) { rock_toll } else { toll(bed.height(Cell(cell)) + draft) }
  })

  for cell in crowded { tolls[cell] += crowded_toll }
  found = search.spread([from], tolls, goals)
  goals.map(goal => {
    steps = timed(found.way_to(goal))
    if steps.any(cell => is_rock(bed, draft, cell)) { panic("the chart has a way round the rock") }
    steps
  })
}

fn is_rock(bed: Bed, draft: Draft, cell: Cell) -> Bool { bed.floor[cell] + draft > high_water }

// `level` is how high the tide has to be for the ship to float there.
fn toll(level: Int) -> Int {
  if level > high_water { return barred_toll + (level - high_water) * 1000 }

  // Even where there's always enough water, the middle of the channel is best.
  above_low = level - low_water
  if above_low <= 0 { return 20 + max(above_low, -250) / 25 }
  22 + above_low * above_low / 900
}

// Repeats each cell for as many ticks as the ship spends in it.
fn timed(way: [Cell]) -> List<Cell> {
  claim result.last() == way.last()

  var steps: List<Cell> = [way[0]]
  for k in 1..way.size {
    is_diagonal = (places.center(way[k]) - places.center(way[k - 1])).length() > 1.1
    steps.push(way[k - 1])
    steps.grow_by((if is_diagonal { search.diagonal } else { search.straight }) - 1, way[k])
  }

  steps
}
