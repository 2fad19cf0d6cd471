// A route, and the times at which the tide lets a ship take it.
//
// The route is cut into crossings of shoal water, with a pool between each and the next where the
// ship floats even at low tide. A ship only sets out if it will clear the first crossing without
// stopping, and it may wait in a pool for any later one.
import ../rules/grid { Cell }
import ../rules/harbor { Harbor }
import ../rules/ship { Draft }
import ../rules/tide { low_water, period }

// Deep water that's crossed in fewer ticks than this has no room to anchor in.
const shortest_pool = 12

// The steps `from..to` of a route. `is_open` has an entry for each tick of the tide, which says
// whether a ship that left the route's start then, and hadn't stopped, would get across.
pub data Crossing { from: Int, to: Int, is_open: List<Bool> }

// `obstacle` is the shallowest cell of the first place that no tide will carry the ship over.
// `gives_way` says that the route leaves no room for oncoming ships, so the ship waits for them.
pub data Passage {
  steps: List<Cell>,
  crossings: List<Crossing>,
  obstacle: Cell?,
  gives_way: Bool = false,
}

pub type Departure = impossible | with_a_pause | nonstop

pub fn survey(harbor: Harbor, draft: Draft, take steps: List<Cell>) -> Passage {
  crossings = shoals(harbor, draft, steps).map(((from, to)) => {
    is_open = List.filled_by(period, start => {
      every step in from..to { harbor.depth(steps[step], start + step) >= draft }
    })

    Crossing { from, to, is_open }
  })

  // A ship has to lie at the end of its route through every tide, so a shoal there bars it too.
  barred =
    crossings.find_where(crossing => crossing.to == steps.size or not crossing.is_open.has(true))
  obstacle = if barred is some(k) {
    steps[crossings[k].from..crossings[k].to].max_by(cell => harbor.bed.height(cell))
  } else {
    none
  }

  Passage { steps, crossings, obstacle }
}

// The stretches where the ship would ground at low water, joined where there's no pool between
// them.
fn shoals(harbor: Harbor, draft: Draft, steps: [Cell]) -> List<(Int, Int)> {
  var found = List<(Int, Int)>()
  for step, cell in steps {
    if low_water - harbor.bed.height(cell) >= draft { continue }
    if found.last() is some((from, to)) and step - to < shortest_pool {
      found[found.size - 1] = (from, step + 1)
    } else {
      found.push((step, step + 1))
    }
  }

  found
}

pub fn Crossing.is_open_at(self, start: Int) -> Bool { @is_open[start.floor_mod(period)] }

pub fn Passage.departure_at(self, tick: Int) -> Departure {
  if @obstacle is not none { return :impossible }
  if @crossings.all(crossing => crossing.is_open_at(tick)) { return :nonstop }
  if @crossings[0].is_open_at(tick) { :with_a_pause } else { :impossible }
}

// The ticks until the ship could next set out.
pub fn Passage.next_departure(self, now: Int) -> Int? {
  for wait in 0..period {
    if @departure_at(now + wait) != :impossible { return wait }
  }

  none
}
