// The estuary is a grid of square cells. The sea is on the left, and y runs down.
pub const width = 192
pub const height = 108
pub const cell_count = width * height

// Cells are numbered in rows from the top left.
pub type Cell = Int where 0 <= it < cell_count

pub fn column(cell: Cell) -> Int { cell % width }
pub fn row(cell: Cell) -> Int { cell / width }

pub fn cell_at(x: Int, y: Int) -> Cell? {
  claim (result is not none) == (0 <= x < width and 0 <= y < height)
  claim if result is some(cell) { column(cell) == x and row(cell) == y }

  if 0 <= x < width and 0 <= y < height { y * width + x } else { none }
}

// Whether two cells are the same one, or share a side or a corner.
pub fn touch(a: Cell, b: Cell) -> Bool {
  (column(a) - column(b)).abs() <= 1 and (row(a) - row(b)).abs() <= 1
}

expect touch(0, 0) and touch(0, 1) and touch(0, width + 1)
expect not touch(0, 2) and not touch(width - 1, width)
