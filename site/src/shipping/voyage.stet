// One ship's visit: in from the sea, up to its berth, and out again.
import ../chart/places
import ../chart/ports { Port }
import ../pilot/lay_by
import ../pilot/passage { Passage, nonstop_is_exact }
import ../pilot/schedule { Company, Pause }
import ../rules/bed { Bed }
import ../rules/grid { Cell }
import ../rules/harbor { Harbor }
import ../rules/plan { Plan }
import ../rules/ship { Draft, Ship, ShipId }
import ../rules/tide { Tide, farthest_tick, period }
import ./kinds { Kind }

// A plan is filed this many ticks before the ship moves, and done with this many after it stops,
// which leaves it time to gather way and to lose it.
pub const notice = 6
pub const unloading_ticks = 170

// A ship that has had no way in for this long goes elsewhere.
pub const patience = 2 * period

// A visit goes through the first six in order, unless the ship gives up while it's at anchor.
pub type Stage =
  | approaching
  | anchored
  | inbound
  | unloading
  | moored
  | outbound
  | giving_up
  | leaving

// A look is the pilot's finding and sounding of a ship's route. `passage` is from the latest, and
// is the way that the ship is on or is waiting to take. At anchor, that's the way to `berth`, which
// may change until the ship sails. `within_reach` is the berths that the look found a way to, and
// all of them until there has been one.
pub data Voyage {
  id: ShipId,
  name: Text,
  kind: Kind,
  port: Port,
  berth: Cell,
  anchorage: Cell,
  stage: Stage,
  stage_since: Int,
  passage: Passage? = none,
  within_reach: List<Cell> = [],
  looked_at: Int? = none,
  barred_since: Int? = none,
  pauses: List<Pause> = [],
}

pub fn Voyage.plan(self, harbor: Harbor) -> read Plan {
  ship = harbor.fleet.get(@id) else panic("the harbor has every ship that's on a voyage")
  ship.plan
}

pub fn Voyage.draft(self) -> Draft {
  if @stage is :moored | :outbound { @kind.light } else { @kind.laden }
}

// The harbor has this ship, and checks its water at the draft of its own kind.
pub spec fn Voyage.is_known_to(self, harbor: Harbor) -> Bool {
  harbor.fleet.get(@id) is some(ship) and ship.draft == @draft()
}

pub spec fn Voyage.keeps_to_its_berth(self, harbor: Harbor) -> Bool {
  if @holds_berth() {
    harbor.fleet.get(@id) is some(ship) and ship.plan.destination() == @berth
  }
}

// Whether it lies waiting for a pilot to find it a passage.
pub fn Voyage.is_waiting(self) -> Bool { @stage is :anchored | :moored | :giving_up }

pub fn Voyage.is_seaward(self) -> Bool { @stage is :moored | :outbound | :giving_up | :leaving }
pub fn Voyage.holds_berth(self) -> Bool { @stage is :inbound | :unloading | :moored }
pub fn Voyage.is_offshore(self) -> Bool { @stage is :approaching | :anchored | :giving_up }

pub fn Voyage.is_barred(self) -> Bool { @passage?.obstacle is not none }

// If the ship has a target, then its place and its reason are true of this sand.
pub spec fn Voyage.has_true_target(self, bed: Bed, tide: Tide) -> Bool {
  if @passage is some(way) and way.obstacle is not none { way.has_true_target(bed, tide, @draft()) }
}

pub fn Voyage.is_out_of_patience(self, now: Int) -> Bool {
  @barred_since is some(since) and now - since >= patience
}

pub fn Voyage.pause_at(self, tick: Int) -> Pause? {
  @pauses.first_where(pause => pause.from <= tick < pause.to)
}

// Where the ship will go when it next sails.
pub fn Voyage.goal(self, bed: Bed) -> Cell {
  match @stage {
    :approaching => @anchorage
    :anchored => @berth
    else => sea_gate(bed, grid.row(@anchorage))
  }
}

// The way through an empty estuary to its goal, or from its anchorage to each of its port's berths.
pub fn Voyage.ways_alone(self, from: Cell, bed: Bed, tide: Tide) -> List<Passage> {
  goals: List<Cell> = if @stage == :anchored { @port.berths() } else { [@goal(bed)] }
  passage.ways_to(bed, tide, @draft(), from, goals)
}

// The cell on the chart's seaward edge that's nearest to this row, unless sand has been piled
// there.
pub fn sea_gate(bed: Bed, row: Int) -> Cell {
  edge = List.filled_by(grid.height, y => Cell(y * grid.width))
  best = edge.min_by(cell => (max(bed.height(cell), -1000), (grid.row(cell) - row).abs()))
  best else panic("the chart has an edge")
}

pub fn Voyage.begin(edit self, stage: Stage, now: Int) {
  (@stage, @stage_since) = (stage, now)
  if @is_waiting() { (@passage, @looked_at, @pauses) = (none, none, []) }
}

pub fn Voyage.note_look(edit self, take passage: Passage, now: Int) {
  @barred_since = if passage.obstacle is none { none } else { @barred_since else now }
  if @stage == :anchored { @berth = passage.end() }
  (@passage, @looked_at) = (passage, now)
}

// The ship lies at the start of this passage, which is true of the sand as it is now.
pub spec fn Voyage.is_ready_for(self, passage: Passage, harbor: Harbor) -> Bool {
  @is_waiting()
    and 0 <= harbor.now <= farthest_tick / 4
    and passage.is_true_of(harbor.bed, harbor.tide, @draft())
    and harbor.fleet.get(@id) is some(ship)
    and ship.draft == @draft()
    and ship.plan.end() <= harbor.now
    and ship.plan.destination() == passage.steps[0]
}

// A dial is solid at just the ticks for which the harbor would accept the nonstop plan.
pub proof fn solid_arc_is_exact(own: Voyage, passage: Passage, harbor: Harbor, plan: Plan) {
  require own.is_ready_for(passage, harbor)
  require plan.track == passage.steps and harbor.now <= plan.start <= farthest_tick
  claim (passage.departure_at(plan.start) == :nonstop) == harbor.would_accept(own.id, plan)

  nonstop_is_exact(passage, harbor.bed, harbor.tide, Ship { draft: own.draft(), plan })
  can_wait_for(own, passage, harbor, plan)
}

// The ship already floats where it lies, so the harbor only minds about what comes after it sets
// out.
proof fn can_wait_for(own: Voyage, passage: Passage, harbor: Harbor, plan: Plan) {
  require own.is_ready_for(passage, harbor)
  require plan.track[0] == passage.steps[0] and harbor.now <= plan.start <= farthest_tick

  spec sailing = Ship { draft: own.draft(), plan }
  claim harbor.would_accept(own.id, plan)
    == sailing.stays_afloat(harbor.bed, harbor.tide, plan.start)
}

// Returns true if the tide is right, the way is clear, and the harbor accepts the plan.
pub fn Voyage.try_to_sail(edit self, edit harbor: Harbor, company: Company) -> Bool {
  claim self == Voyage { ..old self, pauses: @pauses }
  claim harbor.has_same_estuary(old harbor)
  claim if not result { identical(harbor, old harbor) }
  claim if result {
    harbor.differs_only_in(old harbor, @id, harbor.fleet.get(@id))
  }

  claim if result and @stage == :approaching { not (old harbor).fleet.has(@id) }
  claim if result and (@stage == :approaching or @is_known_to(old harbor)) { @is_known_to(harbor) }

  // A ship sails only while the bead is on an arc. Then the harbor never refuses it, whether the
  // arc is solid or dashed, so only a ship in its way or moved sand can hold it back.
  spec start = old harbor.now + notice
  claim if result {
    @passage is some(way)
      and way.departure_at(start) != :impossible
      and harbor.fleet.get(@id) is some(ship)
      and ship.plan.destination() == way.end()
  }

  claim if @passage is some(way) and (old self).is_ready_for(way, old harbor) {
    result == (schedule.leaving_now(way, start, company) is not none)
      and (if company.leaves_room(way.steps, start) {
        result == (way.departure_at(start) != :impossible)
      })
  }

  passage = @passage else return false
  var chosen = schedule.leaving_now(passage, harbor.now + notice, company) else return false
  spec straight = chosen.plan
  lay_by.pull_aside(edit chosen, @draft(), harbor, company)
  prove if @is_ready_for(passage, harbor) { harbor.would_accept(@id, chosen.plan) } by {
    schedule.has_the_water(
      Ship { draft: @draft(), plan: straight },
      passage,
      harbor.bed,
      harbor.tide,
    )
    can_wait_for(self, passage, harbor, chosen.plan)
  }

  is_accepted = if @stage == :approaching {
    harbor.admit(@id, Ship { draft: @draft(), plan: chosen.plan })
  } else {
    harbor.clear_to_sail(@id, chosen.plan)
  }

  if not is_accepted { return false }
  @pauses = chosen.pauses
  true
}

// Where the ship will lie still for a while, which others had better steer round.
pub fn Voyage.resting_places(self, harbor: Harbor) -> List<Cell> {
  @pauses.filter(pause => pause.to > harbor.now).map(pause => pause.cell)
    + [@plan(harbor).destination()]
}

// The cells that a ship going this way should leave to this one.
pub fn Voyage.water_in_use(self, harbor: Harbor, is_seaward: Bool) -> List<Cell> {
  var cells = @resting_places(harbor).flat_map(cell => places.cells_around(places.center(cell), 3))
  if @is_seaward() != is_seaward {
    plan = @plan(harbor)
    for tick in harbor.now..plan.end() by 6 {
      if plan.cell_at(tick) == plan.cell_at(tick + 6) { continue }
      cells.extend(places.cells_around(places.center(plan.cell_at(tick)), 1.5))
    }
  }

  cells
}
