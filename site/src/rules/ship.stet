// What it means for a ship to have enough water.
import ./bed { Bed }
import ./plan { Plan }
import ./tide { Tide, falls_to_low_water, farthest_tick, low_water, period }

// How much water a ship needs, in centimeters.
pub type Draft = Int where 0 <= it <= 2000

pub data Ship { draft: Draft, plan: Plan }
pub type ShipId = Size
pub type Fleet = Map<ShipId, Ship>

pub spec fn Ship.floats_at(self, bed: Bed, tide: Tide, tick: Int) -> Bool {
  cell = @plan.cell_at(tick)
  tide.level(cell, tick) - bed.height(cell) >= @draft
}

// This has no last tick, so it covers the passage, its waits, and every tide after it has arrived.
pub spec fn Ship.stays_afloat(self, bed: Bed, tide: Tide, now: Int) -> Bool {
  every tick: Int { tick < now or @floats_at(bed, tide, tick) }
}

// How high the bed could be under the ship at this tick.
pub fn Ship.keel(self, tide: Tide, tick: Int) -> Int {
  tide.level(@plan.cell_at(tick), tick) - @draft
}

// A ship that has lain still through one whole tide has seen all that later tides can do to it.
pub fn Ship.horizon(self, now: Int) -> Int { max(now, @plan.end()) + period }

// Every tick to come is just like one before the horizon.
pub spec fn Ship.likeness(self, now: Int, tick: Int) -> Int {
  settled = max(now, @plan.end())
  if tick < settled { tick } else { settled + (tick - settled) % period }
}

pub proof fn horizon_is_enough(ship: Ship, tide: Tide, now: Int, tick: Int) {
  require tick >= now
  claim now <= ship.likeness(now, tick) < ship.horizon(now)
  claim ship.plan.cell_at(ship.likeness(now, tick)) == ship.plan.cell_at(tick)
  claim ship.keel(tide, ship.likeness(now, tick)) == ship.keel(tide, tick)
}

pub proof fn rests_in_deep_water(ship: Ship, bed: Bed, tide: Tide, now: Int) {
  require ship.stays_afloat(bed, tide, now)
    and 0 <= now <= farthest_tick
    and ship.plan.start <= farthest_tick
  claim low_water - bed.height(ship.plan.destination()) >= ship.draft

  // It will be lying there at the first low water after it arrives.
  spec settled = max(now, ship.plan.end())
  falls_to_low_water(tide, ship.plan.destination(), settled)
  prove ship.floats_at(bed, tide, tide.next_low_water(ship.plan.destination(), settled))
}

pub fn Ship.has_enough_water(self, bed: Bed, tide: Tide, now: Int) -> Bool {
  claim result == @stays_afloat(bed, tide, now)

  for tick in now..@horizon(now) {
    invariant every past in now..tick { @floats_at(bed, tide, past) }

    if bed.height(@plan.cell_at(tick)) > @keel(tide, tick) {
      prove not @floats_at(bed, tide, tick)
      return false
    }
  }

  prove every tick: Int { tick < now or @floats_at(bed, tide, tick) } by {
    if tick >= now {
      horizon_is_enough(self, tide, now, tick)
      prove @floats_at(bed, tide, @likeness(now, tick))
    }
  }

  true
}
