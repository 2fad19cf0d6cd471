// The line of advice, which says what the dredger is doing or what it might do next.
import ../rules/bed { hopper_capacity }
import ../sand/dredger { Attempt }
import ../shipping/voyage { Stage }
import ../world { World }

pub data Advice { text: Text, is_warning: Bool = false }

pub fn advice(world: World) -> Advice {
  if world.dredger.last_attempt is some(attempt) and trouble(world, attempt) is some(found) {
    return found
  }

  Advice { text: suggestion(world) }
}

// A refusal is dropped once its ship has left the chart, since another may take the name.
fn trouble(world: World, attempt: Attempt) -> Advice? {
  match attempt {
    :stroke(:would_ground(id)) => {
      ship = try world.traffic.find(id)
      Advice { text: "Refused: sand there would ground the {ship.name}.", is_warning: true }
    }
    :refused_undo(:would_ground(id)) => {
      ship = try world.traffic.find(id)
      Advice { text: "Can't undo now: the sand would ground the {ship.name}.", is_warning: true }
    }
    :refused_undo(:washed_away) => Advice {
      text: "Can't undo: the currents have carried off too much of that sand.",
      is_warning: true,
    }
    :stroke(:no_sand) => Advice { text: "There's no sand in reach there." }
    :stroke(:no_room) => Advice { text: "There's no room for sand there." }
    :stroke(:moved_sand | :hopper_full | :hopper_empty) => none
  }
}

fn suggestion(world: World) -> Text {
  hopper = world.harbor.bed.hopper
  if hopper == hopper_capacity {
    return "The hopper is full. Hold down somewhere else to dump it."
  }

  if world.dredger.tool == :dump {
    if hopper == 0 { return "The hopper is empty, so scoop some sand first." }
    return "Dump well away from your cut, or the sand will creep back."
  }

  // A ship that's shut in comes first, since it keeps a berth and never gives up.
  for (stage, verb) in [(Stage.moored, "leave"), (Stage.anchored, "reach")] {
    ship = world.traffic.voyages.first_where(v => v.stage == stage and v.is_barred()) else continue
    return "The {ship.name} can't {verb} {ship.port.title}. Drag over a red target to dredge a way."
  }

  "Drag over a shallow bar to dredge it, and watch the ships' arcs grow."
}
