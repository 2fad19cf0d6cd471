// Only the sand and the tide can bar a ship. This says what that means for a voyage, from one
// change to the next, and traffic.stet claims it of each change that it makes.
import ../pilot/passage { Obstacle }
import ../rules/bed { Bed }
import ../rules/grid { Cell }
import ../rules/harbor { Harbor }
import ../rules/tide { Tide, period }
import ./voyage { Voyage }

// What would bar the ship in an empty estuary. At anchor, it has to be barred from every berth, and
// then this is for its present one. Nothing here can see the fleet. Only claims call it, but it
// isn't a spec function, since one of those would have to show that the search ends.
pub fn obstacle_alone(own: Voyage, from: Cell, bed: Bed, tide: Tide) -> Obstacle? {
  if own.stage != :anchored {
    return passage.ways_to(bed, tide, own.draft(), from, [own.goal(bed)])[0].obstacle
  }

  ways = passage.ways_to(bed, tide, own.draft(), from, own.port.berths())
  if ways.any(way => way.obstacle is none) { return none }
  passage.ending_at(ways, own.berth)?.obstacle
}

// The time toward giving up runs from the first of an unbroken series of looks that found it
// barred.
spec fn barred_since(before: Voyage, obstacle: Obstacle?, now: Int) -> Int? {
  if obstacle is none { none } else { some(before.barred_since else now) }
}

// The voyage has had a new look that found this, and is otherwise as it was. Only a ship at anchor
// that isn't barred can have a new berth.
pub spec fn has_found(after: Voyage, before: Voyage, obstacle: Obstacle?, now: Int) -> Bool {
  after.passage is some(kept)
    and kept.obstacle == obstacle
    and after.barred_since == barred_since(before, obstacle, now)
    and (after.berth == before.berth or (before.stage == :anchored and obstacle is none))
    and after == Voyage {
      ..before,
      berth: after.berth,
      within_reach: after.within_reach,
      passage: after.passage,
      looked_at: after.looked_at,
      barred_since: after.barred_since,
    }
}

// The same, from where the ship lies, on the sand as it is now.
pub spec fn obstacle_now(own: Voyage, harbor: Harbor) -> Obstacle? {
  ship = harbor.fleet.get(own.id) else return none
  obstacle_alone(own, ship.plan.destination(), harbor.bed, harbor.tide)
}

// A change of berth makes no difference to what bars it.
pub spec fn has_had_a_look(after: Voyage, before: Voyage, harbor: Harbor) -> Bool {
  has_found(after, before, obstacle_now(before, harbor), harbor.now)
    and obstacle_now(after, harbor) == obstacle_now(before, harbor)
}

// An open passage is left alone. A barred route is sounded again, and only if that finds it open is
// there a new look.
pub spec fn is_reviewed(after: Voyage, before: Voyage, harbor: Harbor) -> Bool {
  way = before.passage else return after == before
  if way.obstacle is none { return after == before }
  again = passage.sound(harbor.bed, harbor.tide, before.draft(), way.steps)
  if again.obstacle is none {
    has_had_a_look(after, before, harbor)
  } else {
    after == Voyage { ..before, passage: again }
  }
}

// What one tick may do to a voyage, where `obstacle` is what would bar it in an empty estuary.
pub spec fn follows_from(after: Voyage, before: Voyage, obstacle: Obstacle?, now: Int) -> Bool {
  is_overdue = before.barred_since is some(since) and now - since >= 2 * period
  gives_up = after.stage == :giving_up and before.stage != :giving_up
  has_fair_target = not after.is_barred()
    or after.passage == before.passage
    or (before.is_waiting() and after.passage?.obstacle == obstacle)
  has_fair_time = after.barred_since == before.barred_since
    or (before.is_waiting() and after.barred_since == barred_since(before, obstacle, now))
  after.id == before.id
    and after.name == before.name
    and after.kind == before.kind
    and (after.berth == before.berth or before.stage == :anchored)
    and has_fair_target
    and has_fair_time
    and gives_up == (before.stage == :anchored and is_overdue and obstacle is not none)
}

// A look earlier in the same tick makes no difference to that.
pub proof fn follows_a_look(after: Voyage, looked_over: Voyage, before: Voyage, harbor: Harbor) {
  require looked_over == before
    or (before.is_waiting() and has_had_a_look(looked_over, before, harbor))
  require follows_from(after, looked_over, obstacle_now(looked_over, harbor), harbor.now)
  claim follows_from(after, before, obstacle_now(before, harbor), harbor.now)
}

pub spec fn follows_from_one_of(after: Voyage, voyages: [Voyage], harbor: Harbor) -> Bool {
  any before in voyages {
    follows_from(after, before, obstacle_now(before, harbor), harbor.now)
  }
}

// A ship that has just been called in isn't barred, and has no time counted against it.
pub spec fn is_newcomer(own: Voyage, harbor: Harbor) -> Bool {
  not harbor.fleet.has(own.id)
    and not own.is_barred()
    and own.barred_since is none
    and own.stage != :giving_up
}
