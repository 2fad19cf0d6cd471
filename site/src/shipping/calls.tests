// Calls, with sand on the anchorages.
import ../chart/estuary
import ../chart/places
import ../helpers/seas { heaped }
import ../rules/tide { period }

// A shoal is too shallow for any ship at low water, and a wall is a ring that's never covered. A
// sill is a ring that a ship can cross for about half of each tide.
type Spoil = island | shoal | wall | sill

// The harbor, with the same ships and time, and with sand heaped on or round these cells.
fn spoiled(harbor: Harbor, spoils: [(Cell, Spoil)], kind: Kind) -> Harbor? {
  var heights = List<(Cell, Int)>()
  for (anchorage, spoil) in spoils {
    middle = places.center(anchorage)
    height = if spoil is :island | :wall { 300 } else { -Int(kind.laden) }
    for cell in places.cells_around(middle, 3.5) {
      if spoil is :wall | :sill and (places.center(cell) - middle).length() < 1.5 { continue }
      heights.push((cell, height))
    }
  }

  var after = Harbor(heaped(harbor.bed, heights), harbor.tide)
  for _ in 0..harbor.now { after.tick() }
  for id, ship in harbor.fleet {
    if not after.admit(id, ship) { return none }
  }

  after
}

// The ship that the call at this tick brings.
fn newcomer(take traffic: Traffic, take harbor: Harbor) -> Voyage? {
  var (after, water) = (traffic, harbor)
  ships = after.voyages.size
  after.call_a_ship(edit water)
  after.voyages.get(ships)
}

type Anchorage = Int where 0 <= it < 20
type Call = Int where 0 <= it < 40

test "whatever sand is on the other anchorages, a call brings a ship if one is clear" (
  spoils: [Spoil; 20],
  clear: Anchorage,
  kind: Kind,
  call: Call,
) {
  set_time_limit(3m)
  var sea = estuary.new_harbor()
  for _ in 0..call * ticks_between_calls { sea.tick() }
  traffic = Traffic { trades: Port.all.map(_ => Trade { deepest: kind, order: kind }) }
  var heaps = List.filled_by(20, k => (ports.anchorages[k], spoils[k]))
  heaps.remove(clear)
  harbor = spoiled(sea, heaps, kind) else panic("there's no ship to ground")

  expect newcomer(traffic, harbor) is some(ship)
    and ship.kind == kind
    and heaps.all(((cell, spoil)) => cell != ship.anchorage or spoil == :sill)
}

test "with no anchorage that will do, a call brings no ship and its order stands" {
  set_time_limit(2m)
  heaps = List.filled_by(20, k => (ports.anchorages[k], [Spoil.island, :shoal, :wall][k % 3]))
  var harbor = spoiled(estuary.new_harbor(), heaps, :barge) else panic("there's no ship to ground")
  var traffic = Traffic { trades: Port.all.map(trade.first_trade) }
  traffic.send_for(:marram, :barge)
  traffic.call_a_ship(edit harbor)
  expect traffic.voyages.is_empty() and traffic.trade(:marram).order == Kind.barge
}

test "among other ships, a call still brings one if there's sand where she'd have anchored" {
  set_time_limit(5m)
  var harbor = estuary.new_harbor(), tried = 0
  var traffic = Traffic(edit harbor)
  for _ in 0..4 * period {
    harbor.tick()
    if harbor.now % ticks_between_calls == 0 and newcomer(traffic, harbor) is some(ship) {
      spoil = Spoil.all[tried % Spoil.all.size]
      if spoiled(harbor, [(ship.anchorage, spoil)], ship.kind) is some(with_sand) {
        expect newcomer(traffic, with_sand)?.kind == ship.kind
        tried += 1
      }
    }

    traffic.step(edit harbor)
  }

  expect tried >= 20
}
