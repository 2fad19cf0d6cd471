// The dredger, which follows the pointer and works wherever it's held down.
import shading { Vec2 }
import ../chart/places
import ../rules/bed { hopper_capacity }
import ../rules/grid { Cell }
import ../rules/harbor { Harbor, Hindrance }
import ../rules/ship { ShipId }
import ./strokes { Outcome, Tool }

// It works in strokes, so that it moves sand as fast on any screen.
const strokes_per_second = 30.0

// What the dredger last tried, and how that went.
pub type Attempt = stroke(Outcome) | refused_undo(Hindrance)

// How long that's kept after the pointer is let go.
const seconds_remembered = 3.0

// One use of the dredger, from pressing to letting go. `gained` is the sand that it gave each cell,
// and is negative where it took some. `tool` and `worked_at` are the dredger's from before it.
pub data Use { gained: List<Int>, tool: Tool, worked_at: List<Int?> }
  where gained.size == grid.cell_count

// `tool` is the one that's chosen, and `working` the one that's held down. `worked_at` is the tick
// at which each cell was last worked. A press is only `next_use` until it has moved some sand.
// `start` is the harbor as the last use found it.
pub type Dredger {
  pub tool: Tool = :scoop,
  pub readonly working: Tool? = none,
  pub readonly at: Vec2? = none,
  pub readonly last_attempt: Attempt? = none,
  pub readonly worked_at: List<Int?> = List.filled(grid.cell_count, none),
  pub readonly last_use: Use? = none,
  pub readonly next_use: Use? = none,
  pub readonly start: ProofOnly<Harbor?> = proof_only(none),
  stroked_at: Vec2 = Vec2.zero(),
  strokes_owed: F64 = 0.0,
  idle_seconds: F64 = 0.0,
}
  claim if @next_use is some(use) { use.gained == List.filled(grid.cell_count, 0) }

// Taking back the last use would leave the hopper as that found it, and every cell too if the tide
// hasn't moved since.
pub spec fn Dredger.accounts_for(self, harbor: Harbor) -> Bool {
  use = @last_use else return true
  @start is some(start)
    and start.now <= harbor.now
    and harbor.has_same_estuary(start)
    and harbor.bed.hopper + use.gained.sum() == start.bed.hopper
    and if start.now == harbor.now {
      identical(harbor.fleet, start.fleet) and every cell: Cell {
        harbor.bed.sand[cell] - use.gained[cell] == start.bed.sand[cell]
      }
    }
}

pub fn Dredger.new() -> Dredger { Dredger {} }

pub fn Dredger.point(edit self, at: Vec2?) { @at = at }

// It starts work after `delay` seconds.
pub fn Dredger.press(edit self, at: Vec2, tool: Tool, delay: F64 = 0.0) {
  claim @next_use is some(use) and use.tool == old @tool and @last_use == old @last_use

  (@at, @stroked_at, @working, @strokes_owed) = (at, at, tool, -delay * strokes_per_second)
  @next_use = Use { gained: List.filled(grid.cell_count, 0), tool: @tool, worked_at: @worked_at }
}

// A full hopper has to be dumped, and an empty one filled, so the tool changes by itself.
pub fn Dredger.release(edit self, harbor: Harbor) {
  if @working.take() is none { return }
  if harbor.bed.hopper == hopper_capacity { @tool = :dump }
  if harbor.bed.hopper == 0 { @tool = :scoop }
}

// The ship for whose sake a dump or an undo was just refused.
pub fn Dredger.refused_for(self) -> ShipId? {
  match try @last_attempt {
    :stroke(:would_ground(id)) | :refused_undo(:would_ground(id)) => id
    else => none
  }
}

// Returns true if it moved any sand.
pub fn Dredger.work(edit self, edit harbor: Harbor, seconds: F64) -> Bool {
  claim result == (harbor.bed != old harbor.bed)
  claim identical(harbor.fleet, old harbor.fleet) and harbor.has_same_estuary(old harbor)
  claim harbor.now == old harbor.now
  claim if (old self).accounts_for(old harbor) { @accounts_for(harbor) }

  // The first sand that a press moves begins a use, which is charged with just what it moves.
  claim if result {
    @next_use is none
      and @start == (if old @next_use is none { old @start } else { some(old harbor) })
      and (if old @next_use is none { old @last_use } else { old @next_use }) is some(so_far)
      and @last_use is some(use)
      and use.tool == so_far.tool
      and every cell: Cell {
        use.gained[cell] == so_far.gained[cell] + harbor.bed.sand[cell] - old harbor.bed.sand[cell]
      }
  } else {
    @last_use == old @last_use and @next_use == old @next_use and @start == old @start
  }

  (some(tool), some(at)) = (@working, @at) else {
    @idle_seconds += seconds
    if @idle_seconds > seconds_remembered { @last_attempt = none }
    return false
  }

  @idle_seconds = 0.0
  @strokes_owed += seconds * strokes_per_second
  count = max(@strokes_owed.floor().to_int_clamped(), 0)
  @strokes_owed -= F64(count)

  // The strokes are spread along the pointer's path, so that slow frames don't bunch them up.
  (from, hopper_before, sand_before) = (@stroked_at, harbor.bed.hopper, copy harbor.bed.sand)
  for k in 1..count + 1 {
    invariant harbor.bed == old harbor.bed
      or (if tool == :scoop {
        harbor.bed.hopper > hopper_before
      } else {
        harbor.bed.hopper < hopper_before
      })

    @stroked_at = from.mix(at, F32(k) / F32(count))
    @stroke(edit harbor, tool)
  }

  if harbor.bed.hopper == hopper_before { return false }
  if @next_use is not none { @start = proof_only(some(old harbor)) }
  @note_use(sand_before, harbor.bed.sand)
  true
}

// The currents run between one frame's strokes and the next's, so each frame's are counted apart.
fn Dredger.note_use(edit self, before: [Int], after: [Int]) {
  if @next_use.take() is some(begun) { @last_use = begun }
  edit use = @last_use else panic("the dredger was pressed")
  for cell in 0..grid.cell_count { use.gained[cell] += after[cell] - before[cell] }
}

fn Dredger.stroke(edit self, edit harbor: Harbor, tool: Tool) {
  outcome = strokes.stroke(edit harbor, tool, @stroked_at)
  @last_attempt = :stroke(outcome)
  if outcome != :moved_sand { return }
  for cell in places.cells_around(@stroked_at, tool.radius * 0.8) { @worked_at[cell] = harbor.now }
}

pub fn Dredger.can_undo(self) -> Bool { @working is none and @last_use is not none }

// Returns true if it took back the last use. One that's refused is kept, to be tried again.
pub fn Dredger.undo(edit self, edit harbor: Harbor) -> Bool {
  proved require @accounts_for(harbor)
  claim @accounts_for(harbor) and harbor.has_same_estuary(old harbor)
  claim identical(harbor.fleet, old harbor.fleet) and harbor.now == old harbor.now
  claim result == (old self).may_undo(old harbor)
  claim if result {
    @has_undone(old self, harbor, old harbor)
  } else {
    identical(harbor, old harbor) and @last_use == old @last_use and @tool == old @tool
  }

  (none, some(use)) = (@working, @last_use) else return false
  if harbor.take_back(use.gained) is some(hindrance) {
    (@last_attempt, @idle_seconds) = (:refused_undo(hindrance), 0.0)
    return false
  }

  (@tool, @worked_at) = (use.tool, use.worked_at)
  (@last_use, @last_attempt) = (none, none)
  true
}

pub spec fn Dredger.may_undo(self, harbor: Harbor) -> Bool {
  @working is none
    and @last_use is some(use)
    and every hindrance: Hindrance { not harbor.is_hindered(use.gained, hindrance) }
}

// The whole of the use is taken back, and there's none left to undo.
pub spec fn Dredger.has_undone(self, before: Dredger, harbor: Harbor, dredged: Harbor) -> Bool {
  before.last_use is some(use)
    and before.start is some(start)
    and @last_use is none
    and @tool == use.tool
    and harbor.bed.hopper == start.bed.hopper
    and every cell: Cell {
      harbor.bed.sand[cell] == dredged.bed.sand[cell] - use.gained[cell]
    }
}
