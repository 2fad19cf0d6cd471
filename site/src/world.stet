// The whole estuary as it runs, with nothing of how it's drawn.
import ./chart/estuary
import ./rules/harbor { Harbor }

// At this pace a tide takes 45 seconds.
pub const ticks_per_second = 8.0

// The harbor moves in whole ticks, and `part_tick` is how far it is toward the next.
pub type World { pub readonly harbor: Harbor, part_tick: F64 = 0.0 }

pub fn World.new() -> World { World { harbor: estuary.new_harbor() } }

// The time in ticks, which runs smoothly between the harbor's.
pub fn World.time(self) -> F64 { F64(@harbor.now) + @part_tick }

pub fn World.run_for(edit self, seconds: F64) {
  @part_tick += seconds * ticks_per_second
  while @part_tick >= 1.0 {
    @part_tick -= 1.0
    @harbor.tick()
  }
}
