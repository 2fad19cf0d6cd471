// Dijkstra's search over the grid. The tide spreads by it, and pilots find their way by it.
import ../rules/grid { Cell }

// A move to the next cell takes a ship 2 ticks, or 3 on a diagonal.
pub const straight = 2
pub const diagonal = 3

data Move { dx: Int, dy: Int, length: Int }

const moves: List<Move> = [
  Move { dx: 1, dy: 0, length: straight },
  Move { dx: -1, dy: 0, length: straight },
  Move { dx: 0, dy: 1, length: straight },
  Move { dx: 0, dy: -1, length: straight },
  Move { dx: 1, dy: 1, length: diagonal },
  Move { dx: 1, dy: -1, length: diagonal },
  Move { dx: -1, dy: 1, length: diagonal },
  Move { dx: -1, dy: -1, length: diagonal },
]

const unreached = Int.max_value()

// For each cell, the cost of the cheapest way there, and the cell before it on that way.
pub data Spread { costs: List<Int>, previous: List<Cell?> }

data Visit { cost: Int, cell: Cell }

fn is_cheaper(a: Visit, b: Visit) -> Bool { a.cost < b.cost }

// A move costs its length times the toll of the cell that it enters. With goals, the search stops
// once it has the cheapest way to each.
pub fn spread(sources: [Cell], tolls: [Int], goals: [Cell] = []) -> Spread {
  var costs = List.filled(grid.cell_count, unreached)
  var previous: List<Cell?> = List.filled(grid.cell_count, none)
  var frontier = Heap<Visit>()
  for cell in sources {
    costs[cell] = 0
    frontier.push(Visit { cost: 0, cell }, is_cheaper)
  }

  var goals_left = goals.size
  while frontier.pop(is_cheaper) is some(visit) {
    if visit.cost > costs[visit.cell] { continue }
    if goals.has(visit.cell) {
      goals_left -= 1
      if goals_left == 0 { break }
    }

    (x, y) = (grid.column(visit.cell), grid.row(visit.cell))
    for move in moves {
      cell = grid.cell_at(x + move.dx, y + move.dy) else continue
      cost = visit.cost + move.length * tolls[cell]
      if cost >= costs[cell] { continue }
      (costs[cell], previous[cell]) = (cost, visit.cell)
      frontier.push(Visit { cost, cell }, is_cheaper)
    }
  }

  Spread { costs, previous }
}

// The cells of the cheapest way to one of the goals, with both of its ends.
pub fn Spread.way_to(self, goal: Cell) -> List<Cell> {
  claim result.last() == goal

  var way: List<Cell> = [goal]
  while @previous[way[way.size - 1]] is some(cell) { way.push(cell) }
  way.reversed()
}

test "the cheapest way goes round a costly cell" {
  var tolls = List.filled(grid.cell_count, 1)
  expect spread([0], tolls, goals: [2]).way_to(2) == [0, 1, 2]

  tolls[1] = 3
  expect spread([0], tolls, goals: [2]).way_to(2) == [0, grid.width + 1, 2]
  expect spread([0], tolls).costs[2] == 6
  expect spread([5], tolls, goals: [5]).way_to(5) == [5]
}
