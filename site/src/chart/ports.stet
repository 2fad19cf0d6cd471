// The five ports, and the roads offshore where ships wait for them.
import shading { Vec2, random, vec2 }
import ../rules/grid { Cell }
import ./places

// `basin` is the middle of the port's water, and `inland` points from there at its quay.
pub table Port | title: Str   | basin: Vec2   | inland: Vec2 {
  marram       | "Marram"     | vec2(96, 19)  | vec2(0, -1)
  highwick     | "Highwick"   | vec2(162, 21) | vec2(1, 0)
  kingsreach   | "Kingsreach" | vec2(171, 56) | vec2(1, 0)
  eelfleet     | "Eelfleet"   | vec2(156, 88) | vec2(1, 0)
  saltings     | "Saltings"   | vec2(92, 88)  | vec2(0, 1)
}

pub const berths_per_port = 4

// How far the quay is from the middle of the basin.
pub const quay_distance: F32 = 7

// The point that's this far toward the quay from the middle of the basin, and this far along it.
pub fn Port.place(self, toward_quay: F32, along_quay: F32) -> Vec2 {
  @basin + @inland * toward_quay + @inland.perpendicular() * along_quay
}

// Ships lie side by side, with their bows to the quay.
pub fn Port.berths(self) -> List<Cell> {
  List.filled_by(berths_per_port, k => on_chart(@place(2.5, F32(k) * 4 - 5.5)))
}

// They're staggered, and far enough apart that the dials round the ships don't overlap.
pub const anchorages: List<Cell> = List.filled_by(20, k => {
  (rank, file) = (k % 3, k / 3)
  wander = vec2(random(k), random(k + 50)) * 1.5
  on_chart(vec2(32 - F32(rank) * 10.5, 20 + F32(file) * 12 + F32(rank % 2) * 5.5) + wander)
})

fn on_chart(at: Vec2) -> Cell { places.cell_under(at) else panic("that's off the chart") }
