// Helpers that build a small, plain sea to test in, or reshape the estuary's bed.
import ../pilot/passage { Passage }
import ../pilot/route
import ../rules/bed { Bed, Floor, Grains }
import ../rules/grid { Cell }
import ../rules/harbor { Harbor }
import ../rules/ship { Draft }
import ../rules/tide { Lag, Tide, period }

// A cell's top is `depth` centimeters below mean sea level, with this much sand over the rock.
pub data Ground { depth: Int, sand: Int = 1000 }

// High water takes `slowness` ticks to cross each column, from west to east. In the top row, a
// cell's number is its column.
pub fn sea_with(ground_in: fn(Int) -> Ground, slowness: Int = 0) -> Harbor {
  grounds = List.filled_by(grid.cell_count, cell => ground_in(cell))
  floor = grounds.map(ground => Floor(-ground.depth - ground.sand))
  Harbor(Bed(floor, grounds.map(ground => Grains(ground.sand))), eastward_tide(slowness))
}

pub fn eastward_tide(slowness: Int) -> Tide {
  Tide { lags: List.filled_by(grid.cell_count, cell => Lag(cell % grid.width * slowness % period)) }
}

// It's ten meters deep, with bars right across it in these columns, each this many centimeters
// deep. The rock is level, and the tide is at the same height everywhere.
pub fn sea_with_bars(bars: [(Int, Int)]) -> Harbor {
  sea_with(cell => {
    depth = bars.first_where(((column, _)) => column == cell % grid.width)?.1 else 1000
    Ground { depth, sand: 2000 - depth }
  })
}

// The bed, with new sand heaped to at least this height in each of these cells.
pub fn heaped(bed: Bed, heights: [(Cell, Int)]) -> Bed {
  var sand = bed.sand.map(grains => Grains(grains))
  for (cell, height) in heights {
    sand[cell] = Grains(max(sand[cell], height - bed.floor[cell]))
  }

  Bed(bed.floor, sand)
}

pub fn route_between(bed: Bed, draft: Draft, from: Cell, to: Cell) -> List<Cell> {
  route.find_each(bed, draft, from, [to])[0]
}

pub fn passage_between(harbor: Harbor, draft: Draft, from: Cell, to: Cell) -> Passage {
  passage.sound(harbor.bed, harbor.tide, draft, route_between(harbor.bed, draft, from, to))
}

// A ship that draws six meters, along the top row. It reaches column c at tick 2c.
pub fn eastward_passage(harbor: Harbor) -> Passage { passage_between(harbor, 600, 0, 150) }
