// The tide is one wave that runs in from the sea, and reaches each cell some time later.
// Heights are in centimeters above mean sea level. Time is in ticks, which are two minutes each.
import math { tau }
import ./grid { Cell }

// The ticks from one high water to the next.
pub const period = 360
pub const high_water = 200
pub const low_water = -200

// Proofs about times keep within this, so that they can add to them. It's billions of years away.
pub const farthest_tick = 1 << 60

pub type Level = Int where low_water <= it <= high_water

// How many ticks high water takes to reach a cell from the open sea.
pub type Lag = Int where 0 <= it < period

const wave: List<Level> = List.filled_by(period, tick => {
  level = F64(high_water) * (tau * F64(tick) / F64(period)).cos()
  Level(level.round().to_int_clamped(low_water, high_water))
})

pub data Tide { lags: List<Lag> } where lags.size == grid.cell_count

// How many ticks ago it was last high water at this cell.
pub fn Tide.phase(self, cell: Cell, tick: Int) -> Int { (tick - @lags[cell]).floor_mod(period) }

pub fn Tide.level(self, cell: Cell, tick: Int) -> Level { wave[@phase(cell, tick)] }

// The lowest that the water gets in a cell over the ticks `from..to`.
pub fn Tide.lowest(self, cell: Cell, from: Int, to: Int) -> Level {
  require from < to
  claim every tick in from..to { result <= @level(cell, tick) }

  prove falls_and_then_rises
  if (period / 2 - @phase(cell, from)).floor_mod(period) < to - from { return low_water }
  min(@level(cell, from), @level(cell, to - 1))
}

// The build looks these up in the wave, so that proofs can rely on them.
const has_its_full_range: Bool = wave[0] == high_water and wave[period / 2] == low_water

const falls_and_then_rises: Bool = every later in 0..period {
  every earlier in 0..later {
    (later > period / 2 or wave[earlier] >= wave[later])
      and (earlier < period / 2 or wave[earlier] <= wave[later])
  }
}

// The next low water in a cell, from this tick on.
pub spec fn Tide.next_low_water(self, cell: Cell, tick: Int) -> Int {
  tick + (@lags[cell] + period / 2 - tick).floor_mod(period)
}

pub proof fn falls_to_low_water(tide: Tide, cell: Cell, tick: Int) {
  require 0 <= tick <= Int.max_value() - period
  claim tick <= tide.next_low_water(cell, tick) < tick + period
  claim tide.level(cell, tide.next_low_water(cell, tick)) == low_water

  prove has_its_full_range
}
