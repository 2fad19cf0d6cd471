// One stroke of the dredger. It only asks the harbor to move sand, so the harbor's rules hold
// whatever it does.
import shading { Vec2, saturate }
import ../chart/places
import ../rules/bed { Bed, Grains, hopper_capacity }
import ../rules/grid { Cell }
import ../rules/harbor { Harbor }
import ../rules/ship { ShipId }

// It can't dig below one of these heights, or heap sand above the other.
const deepest_cut = -1100
const highest_heap = 300

// `radius` is in cells, and `bite` is the centimeters that one stroke moves at its middle.
pub table Tool | radius: F32 | bite: F32 {
  scoop        | 4           | 11
  dump         | 4.6         | 12
}

pub fn Tool.other(self) -> Tool {
  if self == :scoop { :dump } else { :scoop }
}

pub type Outcome =
  | moved_sand
  | hopper_full
  | hopper_empty
  | no_sand
  | no_room
  | would_ground(ShipId)

// The cells under the tool, each with its share of a stroke, which tapers to nothing at the rim.
fn shares(tool: Tool, at: Vec2) -> List<(Cell, F32)> {
  places.cells_around(at, tool.radius).map(cell => {
    nearness = 1 - (places.center(cell) - at).length_squared() / (tool.radius * tool.radius)
    (cell, nearness * nearness * tool.bite)
  })
}

fn grains(amount: F32, most: Int) -> Grains {
  Grains(min(amount.round().to_int_clamped(0, 1000), max(most, 0)))
}

pub fn stroke(edit harbor: Harbor, tool: Tool, at: Vec2) -> Outcome {
  claim identical(harbor.fleet, old harbor.fleet) and harbor.now == old harbor.now
  claim harbor.has_same_estuary(old harbor)

  // With sand in the hopper, a dump is refused just when some cell's share would ground a ship.
  claim (result is :would_ground(_))
    == (tool == :dump
      and old harbor.bed.hopper > 0
      and any (cell, amount) in heaps_at(at, old harbor.bed) {
        any id: ShipId { (old harbor).would_ground(id, cell, amount) }
      })

  // A stroke that's refused, or comes to nothing, moves no sand in any cell.
  claim if result != :moved_sand { harbor.bed == old harbor.bed }
  claim if result == :moved_sand {
    if tool == :scoop {
      harbor.bed.hopper > old harbor.bed.hopper
    } else {
      harbor.bed.hopper < old harbor.bed.hopper
    }
  }

  match tool {
    :scoop => scoop(edit harbor, at)
    :dump => dump(edit harbor, at)
  }
}

// It bites hardest where the sand is highest, which leaves a smooth channel and not a row of pits.
fn scoop(edit harbor: Harbor, at: Vec2) -> Outcome {
  claim result is not :would_ground(_)
  claim if result == :moved_sand {
    harbor.bed.hopper > old harbor.bed.hopper
  } else {
    harbor.bed == old harbor.bed
  }

  if harbor.bed.hopper == hopper_capacity { return :hopper_full }
  var lifted = 0
  spec before = harbor.bed
  for (cell, share) in shares(:scoop, at) {
    invariant lifted > 0 or harbor.bed == before

    above_cut = harbor.bed.height(cell) - deepest_cut
    lifted += harbor.scoop(cell, grains(share * saturate(0.15 + F32(above_cut) / 800), above_cut))
  }

  if lifted > 0 { :moved_sand } else { :no_sand }
}

// What a stroke would put in each cell, if the hopper had enough.
fn heaps_at(at: Vec2, bed: Bed) -> List<(Cell, Grains)> {
  claim every later in 0..result.size {
    every earlier in 0..later { result[earlier].0 != result[later].0 }
  }

  shares(:dump, at).map(((cell, share)) => (cell, grains(share, highest_heap - bed.height(cell))))
}

// If any cell's share would ground a ship, the whole stroke is refused. Otherwise walls of sand
// would rise on both sides of a track that's one cell wide.
fn dump(edit harbor: Harbor, at: Vec2) -> Outcome {
  spec shared_out = heaps_at(at, old harbor.bed)
  claim match result {
    :would_ground(id) => identical(harbor, old harbor)
      and any (cell, amount) in shared_out { harbor.would_ground(id, cell, amount) }
    :hopper_empty => old harbor.bed.hopper == 0
    else => every (cell, amount) in shared_out {
      every id: ShipId { not (old harbor).would_ground(id, cell, amount) }
    }
  }

  claim if result == :moved_sand {
    harbor.bed.hopper < old harbor.bed.hopper
  } else {
    harbor.bed == old harbor.bed
  }

  if harbor.bed.hopper == 0 { return :hopper_empty }
  heaps = heaps_at(at, harbor.bed)
  for (cell, amount) in heaps {
    if harbor.ship_in_the_way(cell, amount) is some(id) { return :would_ground(id) }
  }

  before = harbor.bed.hopper
  spec at_first = harbor
  for k, (cell, amount) in heaps {
    invariant identical(harbor.fleet, at_first.fleet)
      and harbor.now == at_first.now
      and harbor.has_same_estuary(at_first)
    invariant every left in k..heaps.size {
      harbor.bed.sand[heaps[left].0] == at_first.bed.sand[heaps[left].0]
    }

    invariant harbor.bed.hopper < before or harbor.bed == at_first.bed

    // Each cell was checked above, and comes only once.
    prove every id: ShipId {
      not harbor.would_ground(id, cell, min(amount, harbor.bed.hopper))
    } by {
      prove not at_first.would_ground(id, cell, amount)
    }

    if harbor.dump(cell, min(amount, harbor.bed.hopper)) is :would_ground(id) {
      return :would_ground(id)
    }
  }

  if harbor.bed.hopper < before { :moved_sand } else { :no_room }
}
