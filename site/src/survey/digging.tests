import ../helpers/seas { Ground, eastward_passage, sea_with, sea_with_bars }
import ../rules/bed { Grains }

fn digging_for(bars: [(Int, Int)]) -> List<(Cell, Int)> {
  harbor = sea_with_bars(bars)
  along(eastward_passage(harbor), harbor.bed, harbor.tide, 600).marks.into_list()
}

// The ship is on a bar for two ticks, so it needs water from tick -45 to 45, when there's 141 cm of
// tide. In the top row, a cell's number is its column.
test "each bar is cut to just the depth that's open for three hours" {
  expect digging_for([]).is_empty() and digging_for([(40, 459)]).is_empty()
  expect digging_for([(40, 458)]) == [(40, 1)]
  expect digging_for([(40, 300), (80, 500), (120, 450)]) == [(40, 159), (120, 9)]
}

test "a berth is cut to its ship's draft at low water" {
  expect digging_for([(150, 800)]).is_empty()
  expect digging_for([(150, 799)]) == [(150, 1)] and digging_for([(150, 300)]) == [(150, 500)]
}

// The sea is ten meters deep but for these cells, at the start of the top row.
fn sea_starting(cells: [Ground], slowness: Int) -> (Bed, Tide) {
  harbor = sea_with(cell => cells.get(cell) else Ground { depth: 1000 }, slowness: slowness)
  (harbor.bed, harbor.tide)
}

// Along the top row, with two ticks in each cell.
fn steps_over(cells: Int) -> List<Cell> { List.filled_by(cells * 2, step => Cell(step / 2)) }

test "a mark stops at the rock, which is said only if that cuts it short" {
  (sand, marks, meets_rock) = each((39, [39], false), (38, [38], true), (1, [1], true))
  (bed, tide) = sea_starting([Ground { depth: 1000, sand: 0 }, Ground { depth: 420, sand }], 0)
  digging = along(passage.sound(bed, tide, 600, steps_over(9)), bed, tide, 600)
  expect digging.marks.values() == marks and digging.meets_rock == meets_rock
}

test "bare rock has no mark" {
  (bed, tide) = sea_starting([1000, 420].map(depth => Ground { depth, sand: 0 }), 0)
  expect along(passage.sound(bed, tide, 600, steps_over(9)), bed, tide, 600)
    == Digging { marks: Map(), meets_rock: true }
}

// ## A slow model, from README.md's words

// What must go for the shoal to be crossable on each of 90 ticks from this one.
fn must_go(
  shoal: Crossing,
  way: Passage,
  bed: Bed,
  tide: Tide,
  draft: Draft,
  first: Int,
) -> Map<Cell, Int> {
  var depths = Map<Cell, Int>()
  for step in shoal.from..shoal.to {
    cell = way.steps[step]
    var most = depths.get(cell) else 0
    for start in first..first + 90 {
      most = max(most, draft - bed.depth(tide, cell, start + step))
    }

    if most > 0 { depths[cell] = most }
  }

  depths
}

pub fn modeled(way: Passage, bed: Bed, tide: Tide, draft: Draft) -> Digging {
  var depths = Map<Cell, Int>()
  for shoal in way.crossings.filter(shoal => shoal.is_open.count(is_open => is_open) < 90) {
    choices = List.filled_by(360, first => must_go(shoal, way, bed, tide, draft, first))
    least = choices.min_by(choice => choice.values().sum()) else panic("there are 360")
    for cell, depth in least { depths[cell] = depth }
  }

  at_low_water = -200 - bed.height(way.end())
  if at_low_water < draft { depths[way.end()] = draft - at_low_water }
  Digging {
    marks: Map.of_pairs(depths.map((cell, depth) => (cell, min(depth, bed.sand[cell]))))
      .filter((_, depth) => depth > 0),
    meets_rock: depths.any((cell, depth) => depth > bed.sand[cell]),
  }
}

// The bed with just what's marked taken away.
pub fn dug_out(bed: Bed, digging: Digging) -> Bed {
  sand = List.filled_by(grid.cell_count, cell => {
    Grains(bed.sand[cell] - (digging.marks.get(Cell(cell)) else 0))
  })

  Bed(bed.floor, sand)
}

// Some cells of one depth, for a ship that draws six meters.
data Stretch { cells: Int, depth: Int, is_rocky: Bool }
  where 1 <= cells <= 7 and 300 <= depth <= 1000

test "any route has the model's marks, and three hours once they're dug, unless there's rock" (
  stretches: [Stretch; 5],
  slowness: u8,
) {
  set_time_limit(3m)
  cells = stretches.flat_map(one => {
    List.filled(one.cells, Ground { depth: one.depth, sand: if one.is_rocky { 150 } else { 1000 } })
  })

  (bed, tide) = sea_starting(cells, slowness % 16)
  way = passage.sound(bed, tide, 600, steps_over(cells.size))
  digging = along(way, bed, tide, 600)
  expect digging == modeled(way, bed, tide, 600)
  expect digging.meets_rock
    or passage.sound(dug_out(bed, digging), tide, 600, way.steps).window() >= 90
}
