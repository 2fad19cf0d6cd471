// Places on the chart as points. One unit is one cell, and a cell's center is at a half.
import shading { Vec2, vec2 }
import ../rules/grid { Cell }

pub const size: Vec2 = vec2(F32(grid.width), F32(grid.height))

pub fn center(cell: Cell) -> Vec2 {
  vec2(F32(grid.column(cell)) + 0.5, F32(grid.row(cell)) + 0.5)
}

pub fn cell_under(at: Vec2) -> Cell? {
  grid.cell_at(try at.x.floor().to_int(), try at.y.floor().to_int())
}

// The cells whose centers are within this distance of a point.
pub fn cells_around(at: Vec2, radius: F32) -> List<Cell> {
  claim are_in_order(result)

  var cells = List<Cell>()
  for y in (at.y - radius).to_int_clamped(0, grid.height)..=(at.y + radius).to_int_clamped(
    0,
    grid.height,
  ) {
    for x in (at.x - radius).to_int_clamped(0, grid.width)..=(at.x + radius).to_int_clamped(
      0,
      grid.width,
    ) {
      invariant every cell in cells { cell < y * grid.width + min(x, grid.width) }

      cell = grid.cell_at(x, y) else continue
      if (center(cell) - at).length() <= radius { cells.push(cell) }
    }
  }

  cells
}

// So no cell comes twice.
pub spec fn are_in_order(cells: [Cell]) -> Bool {
  every later in 0..cells.size {
    every earlier in 0..later { cells[earlier] < cells[later] }
  }
}

expect cell_under(center(777)) == 777 and cell_under(vec2(-0.5, 3)) is none
expect cells_around(vec2(0.5, 0.5), 1) == [0, 1, 192]
