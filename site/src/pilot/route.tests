import ../chart/estuary
import ../chart/ports { Port }
import ../helpers/seas { heaped, route_between }
import ../rules/bed { Grains }
import ../shipping/kinds { Kind }
import ./passage

// The bed, with sand heaped three meters above the sea in these cells.
fn with_island(bed: Bed, cells: [Cell]) -> Bed { heaped(bed, cells.map(cell => (cell, 300))) }

// It lies this many 256ths of the way from the port to the sea.
data Island { along: u8, radius: Int } where 5 <= radius <= 30

test "wherever a port is shut by an island, every bar on a ship's route can be dug away" (
  kind: Kind,
  port: Port,
  island: Island,
  is_leaving: Bool,
) {
  set_time_limit(3m)
  harbor = estuary.new_harbor()
  (berth, anchorage) = (port.berths()[0], ports.anchorages[0])
  way_out = route_between(harbor.bed, kind.laden, berth, anchorage)
  middle = places.center(way_out[way_out.size * island.along / 256])
  shut = with_island(harbor.bed, places.cells_around(middle, F32(island.radius)))

  (from, to) = if is_leaving { (berth, anchorage) } else { (anchorage, berth) }
  draft = if is_leaving { kind.light } else { kind.laden }
  steps = route_between(shut, draft, from, to)
  expect steps[0] == from and steps.last() == to

  dug_out = Bed(shut.floor, List.filled(grid.cell_count, Grains(0)))
  expect passage.sound(dug_out, harbor.tide, draft, steps).obstacle?.reason is not some(:bar)
}

test "one search for all of a port's berths finds the same routes as a search for each" {
  set_time_limit(2m)
  (kind, port) = (each(Kind.barge, Kind.boxship), each(Port.all))
  (from, berths) = (ports.anchorages[7], port.berths())
  bed = with_island(estuary.new_harbor().bed, [berths[1]])
  expect find_each(bed, kind.laden, from, berths)
    == berths.map(to => route_between(bed, kind.laden, from, to))
}

// The rock never changes, so this holds however the sand is moved.
test "no rock shuts off a berth, an anchorage or any part of the sea's edge from the deepest ship" {
  set_time_limit(2m)
  bed = estuary.new_harbor().bed
  edge = List.filled_by(grid.height, row => Cell(row * grid.width))
  for cell in edge + ports.anchorages + Port.all.flat_map(port => port.berths()) {
    expect route_between(bed, Kind.boxship.laden, ports.anchorages[0], cell).last() == cell
  }
}
