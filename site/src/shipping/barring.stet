// Only the sand and the tide can bar a ship. This says what that means for a voyage, from one
// change to the next, and traffic.stet claims it of each change that it makes.
import ../pilot/passage { Obstacle }
import ../pilot/route
import ../rules/bed { Bed }
import ../rules/grid { Cell }
import ../rules/harbor { Harbor }
import ../rules/tide { Tide, period }
import ./voyage { Voyage }

// What would bar the ship in an empty estuary. Nothing here can see the fleet.
pub spec fn obstacle_alone(own: Voyage, from: Cell, bed: Bed, tide: Tide) -> Obstacle? {
  passage.survey(bed, tide, own.draft(), route.find(bed, own.draft(), from, own.goal(bed))).obstacle
}

// The voyage has a new survey that found this, and its time toward giving up goes by that alone.
pub spec fn has_found(after: Voyage, before: Voyage, obstacle: Obstacle?, now: Int) -> Bool {
  after.passage is some(kept)
    and kept.obstacle == obstacle
    and after.barred_since
      == (if obstacle is none { none } else { some(before.barred_since else now) })
    and after == Voyage {
      ..before,
      passage: after.passage,
      surveyed_at: after.surveyed_at,
      barred_since: after.barred_since,
    }
}

// The same, from where the ship lies, on the sand as it is now.
pub spec fn obstacle_now(own: Voyage, harbor: Harbor) -> Obstacle? {
  ship = harbor.fleet.get(own.id) else return none
  obstacle_alone(own, ship.plan.destination(), harbor.bed, harbor.tide)
}

pub spec fn is_surveyed(after: Voyage, before: Voyage, harbor: Harbor) -> Bool {
  has_found(after, before, obstacle_now(before, harbor), harbor.now)
}

// An open passage is left alone. A barred route is sounded again, and only if that finds it open is
// there a new survey.
pub spec fn is_reviewed(after: Voyage, before: Voyage, harbor: Harbor) -> Bool {
  way = before.passage else return after == before
  if way.obstacle is none { return after == before }
  again = passage.survey(harbor.bed, harbor.tide, before.draft(), way.steps)
  if again.obstacle is none {
    is_surveyed(after, before, harbor)
  } else {
    after == Voyage { ..before, passage: again }
  }
}
