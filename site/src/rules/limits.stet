// How high the sand may be piled in each cell without grounding a ship. Working this out once for
// the whole chart makes each grain's check a single comparison.
import ./grid { Cell }
import ./ship { Fleet, Ship, ShipId, horizon_is_enough }
import ./tide { Tide }

// `height` is where that ship's keel will be at that tick.
pub data Limit { height: Int, ship: ShipId, tick: Int }

// A cell that no ship will use has no limit.
pub type Limits = List<Limit?>

spec fn is_protected(limits: Limits, ship: Ship, tide: Tide, tick: Int) -> Bool {
  limits[ship.plan.cell_at(tick)] is some(limit) and limit.height <= ship.keel(tide, tick)
}

// No keel will ever go below its cell's limit.
pub spec fn protect(limits: Limits, fleet: Fleet, tide: Tide, now: Int) -> Bool {
  every _, ship in fleet {
    every tick: Int { tick < now or is_protected(limits, ship, tide, tick) }
  }
}

// Each limit is a keel that really will be there, so none is stricter than it has to be.
pub spec fn are_needed(limits: Limits, fleet: Fleet, tide: Tide, now: Int) -> Bool {
  every cell: Cell {
    if limits[cell] is some(limit) {
      limit.tick >= now
        and fleet.get(limit.ship) is some(ship)
        and ship.plan.cell_at(limit.tick) == cell
        and ship.keel(tide, limit.tick) == limit.height
    }
  }
}

pub fn find(fleet: Fleet, tide: Tide, now: Int) -> Limits {
  claim result.size == grid.cell_count
  claim protect(result, fleet, tide, now) and are_needed(result, fleet, tide, now)

  var limits: Limits = List.filled(grid.cell_count, none)
  for id, ship in fleet {
    invariant limits.size == grid.cell_count and are_needed(limits, fleet, tide, now)
    invariant every done, other in fleet {
      _rest.has(done) or every tick: Int { tick < now or is_protected(limits, other, tide, tick) }
    }

    lower_for(edit limits, id, ship, tide, now)
  }

  limits
}

fn lower_for(edit limits: Limits, id: ShipId, ship: Ship, tide: Tide, now: Int) {
  require limits.size == grid.cell_count
  claim limits.size == grid.cell_count
  claim every tick: Int { tick < now or is_protected(limits, ship, tide, tick) }
  claim every cell: Cell {
    is_kept_or_lowered(old limits[cell], limits[cell], cell, id, ship, tide, now)
  }

  spec before = limits
  for tick in now..ship.horizon(now) {
    invariant limits.size == grid.cell_count
    invariant every past in now..tick { is_protected(limits, ship, tide, past) }
    invariant every cell: Cell {
      is_kept_or_lowered(before[cell], limits[cell], cell, id, ship, tide, now)
    }

    (cell, keel) = (ship.plan.cell_at(tick), ship.keel(tide, tick))
    if limits[cell] is some(limit) and limit.height <= keel { continue }
    limits[cell] = Limit { height: keel, ship: id, tick }
  }

  prove every tick: Int { tick < now or is_protected(limits, ship, tide, tick) } by {
    if tick >= now {
      horizon_is_enough(ship, tide, now, tick)
      prove is_protected(limits, ship, tide, ship.likeness(now, tick))
    }
  }
}

spec fn is_kept_or_lowered(
  before: Limit?,
  after: Limit?,
  cell: Cell,
  id: ShipId,
  ship: Ship,
  tide: Tide,
  now: Int,
) -> Bool {
  after == before
    or (after is some(limit)
      and limit.ship == id
      and limit.tick >= now
      and ship.plan.cell_at(limit.tick) == cell
      and ship.keel(tide, limit.tick) == limit.height
      and (if before is some(earlier) { limit.height <= earlier.height }))
}
