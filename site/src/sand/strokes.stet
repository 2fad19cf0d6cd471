// One stroke of the dredger. It only asks the harbor to move sand, so the harbor's rules hold
// whatever it does.
import shading { Vec2, saturate }
import ../chart/places
import ../rules/bed { Grains, hopper_capacity }
import ../rules/grid { Cell }
import ../rules/harbor { Harbor }
import ../rules/ship { ShipId }

// It can't dig below one of these heights, or heap sand above the other.
const deepest_cut = -1100
const highest_heap = 300

// `radius` is in cells, and `bite` is the centimeters that one stroke moves at its middle.
pub table Tool | radius: F32 | bite: F32 {
  scoop        | 4           | 11
  dump         | 4.6         | 12
}

pub fn Tool.other(self) -> Tool {
  if self == :scoop { :dump } else { :scoop }
}

pub type Outcome =
  | moved_sand
  | hopper_full
  | hopper_empty
  | no_sand
  | no_room
  | would_ground(ShipId)

// The cells under the tool, each with its share of a stroke, which tapers to nothing at the rim.
fn shares(tool: Tool, at: Vec2) -> List<(Cell, F32)> {
  places.cells_around(at, tool.radius).map(cell => {
    nearness = 1 - (places.center(cell) - at).length_squared() / (tool.radius * tool.radius)
    (cell, nearness * nearness * tool.bite)
  })
}

fn grains(amount: F32, most: Int) -> Grains {
  Grains(min(amount.round().to_int_clamped(0, 1000), max(most, 0)))
}

pub fn stroke(edit harbor: Harbor, tool: Tool, at: Vec2) -> Outcome {
  match tool {
    :scoop => scoop(edit harbor, at)
    :dump => dump(edit harbor, at)
  }
}

// It bites hardest where the sand is highest, which leaves a smooth channel and not a row of pits.
fn scoop(edit harbor: Harbor, at: Vec2) -> Outcome {
  if harbor.bed.hopper == hopper_capacity { return :hopper_full }
  var lifted = 0
  for (cell, share) in shares(:scoop, at) {
    above_cut = harbor.bed.height(cell) - deepest_cut
    lifted += harbor.scoop(cell, grains(share * saturate(0.15 + F32(above_cut) / 800), above_cut))
  }

  if lifted > 0 { :moved_sand } else { :no_sand }
}

// If any cell's share would ground a ship, the whole stroke is refused. Otherwise walls of sand
// would rise on both sides of a track that's one cell wide.
fn dump(edit harbor: Harbor, at: Vec2) -> Outcome {
  if harbor.bed.hopper == 0 { return :hopper_empty }
  heaps = shares(:dump, at)
    .map(((cell, share)) => (cell, grains(share, highest_heap - harbor.bed.height(cell))))
  for (cell, amount) in heaps {
    if harbor.ship_in_the_way(cell, amount) is some(id) { return :would_ground(id) }
  }

  before = harbor.bed.hopper
  for (cell, amount) in heaps {
    if harbor.dump(cell, min(amount, harbor.bed.hopper)) is :would_ground(id) {
      return :would_ground(id)
    }
  }

  if harbor.bed.hopper < before { :moved_sand } else { :no_room }
}
