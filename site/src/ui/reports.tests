import shading { Vec2, vec2 }
import ../chart/places
import ../pilot/passage
import ../pilot/route
import ../playing { ship_named, work_at }
import ../rules/bed { Bed, Floor, Grains }
import ../rules/grid { Cell }
import ../rules/tide { Lag, Tide }

fn target_of(voyage: Voyage) -> Cell? { voyage.passage?.obstacle }

// Where a ship's target is, and what its card says.
fn shown_for(world: World, name: Str) -> (Vec2?, Text) {
  ship = ship_named(world, name)
  (target_of(ship).map(places.center), status(world, ship))
}

test "sand in the Dunlin's berth is marked there, until enough of it has been scooped out" {
  var world = World()
  (at, berth) = (vec2(173.5, 58.5), ship_named(world, "Dunlin").berth)
  work_at(edit world, :scoop, vec2(54, 64), 3.0)
  work_at(edit world, :dump, at, 0.5)
  expect world.harbor.bed.height(berth) == -820
  expect shown_for(world, "Dunlin")
    == (some(at), "For Kingsreach. Its berth is too shallow: it has 6.2 m at low water.")

  work_at(edit world, :scoop, at, 0.5)
  expect world.harbor.bed.height(berth) == -896
  expect shown_for(world, "Dunlin")
    == (some(at), "For Kingsreach. Its berth is too shallow: it has 6.9 m at low water.")

  work_at(edit world, :scoop, at, 0.5)
  expect world.harbor.bed.height(berth) == -956
  expect shown_for(world, "Dunlin") == (none, "For Kingsreach. The tide serves in 50 min.")
}

test "the Fair Isle's bar comes before the sand in her berth" {
  var world = World()
  before = shown_for(world, "Fair Isle")
  expect before.0 == vec2(142.5, 26.5)
  expect before.1 == "For Highwick. No tide will do: the marked bar has 6.5 m at the most."

  work_at(edit world, :scoop, vec2(54, 64), 3.0)
  work_at(edit world, :dump, vec2(164.5, 23.5), 0.5)
  expect tide.low_water - world.harbor.bed.height(ship_named(world, "Fair Isle").berth) < 720
  expect shown_for(world, "Fair Isle") == before
}

// Each column has this much water at high tide, which moves east by a cell each tick.
fn sea_with(depth_in: fn(Int) -> Int) -> Harbor {
  columns = List.filled_by(grid.width, x => Grains(2000 + tide.high_water - depth_in(x)))
  sand = List.filled_by(grid.cell_count, cell => columns[cell % grid.width])
  lags = List.filled_by(grid.cell_count, cell => Lag(cell % grid.width))
  Harbor(Bed(List.filled(grid.cell_count, Floor(-2000)), sand), Tide { lags })
}

// A ship that draws 7.2 m, with its berth in the top row, where a cell's number is its column.
fn eastbound(harbor: Harbor) -> Voyage {
  Voyage {
    id: 0,
    kind: :boxship,
    port: :kingsreach,
    berth: 150,
    anchorage: 0,
    stage: :anchored,
    stage_since: 0,
    passage: passage.survey(harbor, 720, route.find(harbor, 720, 0, 150)),
  }
}

test "a long shoal that's deep enough isn't called a bar, and one that's a centimeter short is" {
  (depth, reason) = each(
    (730, "No tide lasts long enough to cross the marked shoal."),
    (719, "No tide will do: the marked bar has 7.1 m at the most."),
  )
  harbor = sea_with(x => if 40 <= x < 100 { depth } else { 1500 })
  ship = eastbound(harbor)
  expect target_of(ship) is some(40..=99) and why_barred(harbor, ship) == reason
}
