// A plan says which cell a ship is in at every tick, so a wait is just the same cell many times.
// When the track runs out, the ship lies in its last cell for as long as it has no other plan.
import ./grid { Cell }

pub type Plan { pub readonly start: Int, pub readonly track: List<Cell> }
  claim @track.size >= 1
  // A ship can't jump over a sandbar.
  claim every k in 1..@track.size { grid.touch(@track[k - 1], @track[k]) }

pub fn Plan.resting(cell: Cell) -> Plan { Plan { start: 0, track: [cell] } }

// It's none if the track is empty, or has a gap in it.
pub fn Plan.along(start: Int, take track: List<Cell>) -> Plan? {
  claim if result is some(plan) { plan.start == start and plan.track == old track }

  if track.is_empty() { return none }
  for k in 1..track.size {
    if not grid.touch(track[k - 1], track[k]) { return none }
  }

  Plan { start, track }
}

// The tick at which the ship reaches the end of its track.
pub fn Plan.end(self) -> Int { @start + @track.size - 1 }

// From the tick at which the ship sets out until it arrives, with all of its pauses.
pub fn Plan.is_under_way(self, tick: Int) -> Bool {
  claim result == (0 <= tick - @start < @track.size - 1)

  @start <= tick < @end()
}

pub fn Plan.cell_at(self, tick: Int) -> Cell {
  if tick <= @start { return @track[0] }
  @track[min(tick, @end()) - @start]
}

pub fn Plan.destination(self) -> Cell { @track[@track.size - 1] }

// A ship follows its track, a cell at a time.
pub proof fn follows_its_track(plan: Plan, tick: Int) {
  require tick < Int.max_value()
  claim plan.cell_at(tick) == plan.track[max(0, min(tick - plan.start, plan.track.size - 1))]
  claim grid.touch(plan.cell_at(tick), plan.cell_at(tick + 1))
}
