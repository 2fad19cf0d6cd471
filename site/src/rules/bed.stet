// The estuary's bed: a rock floor that never changes, the sand that lies on it, and the dredger's
// hopper. Sand is counted in grains, and one grain raises one cell by a centimeter.
import ./grid { Cell }
import ./tide { Tide }

pub const hopper_capacity = 12_000

pub type Grains = Int where 0 <= it <= 100_000

// Centimeters above mean sea level.
pub type Floor = Int where -10_000 <= it <= 10_000

// `opening_sand` is the sand as it lay before any was moved.
pub type Bed {
  pub readonly floor: List<Floor>,
  pub readonly sand: List<Int>,
  pub readonly hopper: Int,
  pub readonly supply: Int,
  pub readonly opening_sand: List<Int>,
}
  claim @floor.size == grid.cell_count and @sand.size == grid.cell_count
  // Every grain is on the bed or in the hopper, and none is borrowed.
  claim @sand.sum() + @hopper == @supply
  claim every grains in @sand { grains >= 0 }
  claim 0 <= @hopper <= hopper_capacity
  claim @opening_sand.size == grid.cell_count and @opening_sand.sum() == @supply
  claim every grains in @opening_sand { grains >= 0 }
  claim every method {
    @floor == old @floor and @supply == old @supply and @opening_sand == old @opening_sand
  }

pub fn Bed.new(take floor: List<Floor>, sand: [Grains]) -> Bed {
  require floor.size == grid.cell_count and sand.size == grid.cell_count

  grains = sand.map(amount => Int(amount))
  Bed { floor, sand: grains, hopper: 0, supply: grains.sum(), opening_sand: grains }
}

pub fn Bed.at_opening(self) -> Bed { Bed { ..self, sand: @opening_sand, hopper: 0 } }

// The top of the sand, in centimeters above mean sea level.
pub fn Bed.height(self, cell: Cell) -> Int { @floor[cell] + @sand[cell] }

// How much more sand a cell has than it began with.
pub fn Bed.surplus(self, cell: Cell) -> Int { @sand[cell] - @opening_sand[cell] }

// How much water there is in a cell, in centimeters. It's negative on a dry bank.
pub fn Bed.depth(self, tide: Tide, cell: Cell, tick: Int) -> Int {
  tide.level(cell, tick) - @height(cell)
}

// Lifts as much of `wanted` into the hopper as the cell has and the hopper can take.
pub fn Bed.scoop(edit self, cell: Cell, wanted: Grains) -> Grains {
  claim result == min(wanted, min(old @sand[cell], hopper_capacity - old @hopper))
  claim @hopper == old @hopper + result
  claim @sand == (old @sand).with_item_at(cell, old @sand[cell] - result)

  lifted = min(wanted, min(@sand[cell], hopper_capacity - @hopper))
  @sand[cell] -= lifted
  @hopper += lifted
  lifted
}

pub fn Bed.dump(edit self, cell: Cell, amount: Grains) {
  require amount <= @hopper
  claim @hopper == old @hopper - amount
  claim @sand == (old @sand).with_item_at(cell, old @sand[cell] + amount)

  @hopper -= amount
  @sand[cell] += amount
}

// Moves sand from one cell to another, without the hopper.
pub fn Bed.shift(edit self, from: Cell, to: Cell, amount: Grains) {
  require from != to and amount <= @sand[from]
  claim @sand == (old @sand)
    .with_item_at(from, old @sand[from] - amount)
    .with_item_at(to, old @sand[to] + amount)

  @sand[from] -= amount
  @sand[to] += amount
}

// Lifts what each cell has `gained` into the hopper, and gives back what any has lost.
pub fn Bed.take_back(edit self, gained: [Int]) {
  require gained.size == grid.cell_count and 0 <= @hopper + gained.sum() <= hopper_capacity
  proved require every cell: Cell { gained[cell] <= @sand[cell] }
  claim @hopper == old @hopper + gained.sum()
  claim every cell: Cell { @sand[cell] == old @sand[cell] - gained[cell] }

  for cell, amount in gained { @sand[cell] -= amount }
  @hopper += gained.sum()
}
