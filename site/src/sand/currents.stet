// The currents slowly undo the dredger's work. Under water, sand creeps from wherever there's more
// than the estuary would have by itself to wherever there's less. So a heap beside a cut soon falls
// back in, and one that's far away or above the tide does no harm.
import shading { random }
import ../rules/bed { Grains }
import ../rules/grid { Cell }
import ../rules/harbor { Harbor }

pub const ticks_between_sweeps = 8

// Each sweep moves one part in this many of the difference between two neighbors.
const sluggishness = 60

// Returns true if any sand moved.
pub fn sweep(edit harbor: Harbor) -> Bool {
  claim result or identical(harbor, old harbor)
  claim harbor.bed.hopper == old harbor.bed.hopper

  var has_moved = false
  for cell in 0..grid.cell_count {
    (x, y) = (grid.column(cell), grid.row(cell))
    if grid.cell_at(x + 1, y) is some(east) and even_out(edit harbor, cell, east) {
      has_moved = true
    }

    if grid.cell_at(x, y + 1) is some(south) and even_out(edit harbor, cell, south) {
      has_moved = true
    }
  }

  has_moved
}

fn even_out(edit harbor: Harbor, a: Cell, b: Cell) -> Bool {
  difference = harbor.bed.surplus(a) - harbor.bed.surplus(b)
  if difference.abs() < 2 or harbor.depth(a, harbor.now) <= 0 or harbor.depth(b, harbor.now) <= 0 {
    return false
  }

  // Rounding at random lets a gentle slope move a grain now and then.
  rounding =
    (random(harbor.now * 50_021 + a + b) * F32(sluggishness)).to_int_clamped(0, sluggishness - 1)
  (from, to) = if difference > 0 { (a, b) } else { (b, a) }
  amount = min((difference.abs() + rounding) / sluggishness, harbor.bed.sand[from])
  amount > 0 and harbor.wash(from, to, Grains(amount))
}
