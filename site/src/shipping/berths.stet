// Which berth each ship at anchor would sail to. Nothing is set aside for a ship, so this is worked
// out afresh from where the ships are, and from what their last looks found.
import ../rules/grid { Cell }
import ./voyage { Voyage }

// The ship that's in a berth, or on its way there.
pub fn ship_at(voyages: [Voyage], berth: Cell) -> Int? {
  claim (result is none) == is_free(berth, voyages)

  for other in voyages {
    if other.holds_berth() and other.berth == berth { return other.id }
  }

  none
}

pub spec fn is_free(berth: Cell, voyages: [Voyage]) -> Bool {
  every other in voyages { not (other.holds_berth() and other.berth == berth) }
}

// The ship is at anchor and can reach the berth, which is free and which no earlier ship has
// chosen.
spec fn may_have(own: Voyage, berth: Cell, voyages: [Voyage], earlier: [Cell?]) -> Bool {
  own.stage == :anchored
    and own.within_reach.has(berth)
    and is_free(berth, voyages)
    and not earlier.has(berth)
}

// A ship has a berth if there's any that it may have, and keeps its present one if it may.
spec fn is_fair(choice: Cell?, own: Voyage, voyages: [Voyage], earlier: [Cell?]) -> Bool {
  match choice {
    some(berth) => may_have(own, berth, voyages, earlier)
      and (berth == own.berth or not may_have(own, own.berth, voyages, earlier))
    none => every berth in own.within_reach { not may_have(own, berth, voyages, earlier) }
  }
}

// Each ship's choice. The voyages are in the order in which they were called in.
pub fn choices(voyages: [Voyage]) -> List<Cell?> {
  claim result.size == voyages.size
  claim every k, own in voyages { is_fair(result[k], own, voyages, result[..k]) }

  var chosen = List<Cell?>()
  for own in voyages { chosen.push(choice_for(own, voyages, chosen)) }
  chosen
}

fn choice_for(own: Voyage, voyages: [Voyage], earlier: [Cell?]) -> Cell? {
  claim is_fair(result, own, voyages, earlier)

  if own.stage != :anchored { return none }
  left =
    own.within_reach.filter(berth => ship_at(voyages, berth) is none and not earlier.has(berth))
  if left.has(own.berth) { return own.berth }

  // It only turns a later ship out of its present berth if there's no other.
  left.min_by(berth => {
    voyages.any(v => v.stage == :anchored and v.berth == berth and v.within_reach.has(berth))
  })
}
