// The dial round a waiting ship. One turn is one tide, with high water at sea at the top, and a
// white bead goes round with the time. The ship can leave while the bead is on one of its arcs.
import shading { Rgb, Vec2, saturate, white }
import ../pilot/passage { Departure, Passage }
import ../rules/tide { period }
import ../shipping/voyage { Voyage, notice }
import ../world { World }
import ./marks { Mark }
import ./ships

// The ticks `from..from + length` of the tide, which may run on past its end.
data Window { from: Int, length: Int }

fn windows(is_open: fn(Int) -> Bool) -> List<Window> {
  var found = List<Window>()
  for from in 0..period {
    if not is_open(from) or is_open(from - 1) { continue }
    var length = 1
    while is_open(from + length) { length += 1 }
    found.push(Window { from, length })
  }

  if found.is_empty() and is_open(0) { [Window { from: 0, length: period }] } else { found }
}

pub fn radius_for(voyage: Voyage) -> F32 { voyage.kind.length / 2 + 1.15 }

fn turns(ticks: F64) -> F32 { F32(ticks % F64(period)) / F32(period) }

// What a dial's arcs have in common. `strength` is how boldly they're drawn.
data Face { center: Vec2, radius: F32, color: Rgb, strength: F32 }

fn Face.arc(self, window: Window, is_dashed: Bool) -> Mark {
  Mark {
    center: @center,
    radius: @radius,
    width: if is_dashed { 0.5 } else { 0.62 },
    color: (@color * 1.5).with_alpha(@strength),
    from: turns(F64(window.from)),
    span: F32(window.length - 1) / F32(period),
    dashes: if is_dashed { 30 } else { 0 },
  }
}

// Solid arcs are for passages that need no stop, and dashed ones for those that pause in a pool.
fn Face.departures(self, passage: Passage) -> List<Mark> {
  if passage.obstacle is not none {
    rim = Mark { center: @center, radius: @radius, width: 0.16, color: marks.warning.opaque() }
    return [rim] + marks.target(marks.on_circle(@center, @radius, 0))
  }

  pausing = windows(tick => passage.departure_at(tick) == Departure.with_a_pause)
  nonstop = windows(tick => passage.departure_at(tick) == Departure.nonstop)
  pausing.map(window => @arc(window, true)) + nonstop.map(window => @arc(window, false))
}

fn Face.with_hand(self, arcs: [Mark], time: F64) -> List<Mark> {
  rim = Mark {
    center: @center,
    radius: @radius,
    width: 0.12,
    color: white.with_alpha(0.28 * @strength),
  }

  bead = marks.on_circle(@center, @radius, turns(time))
  [rim] + arcs + [marks.dot(bead, 0.42, (white * 2).with_alpha(@strength))]
}

// It's empty unless the ship is waiting to sail, or waiting in a pool.
pub fn dial(world: World, voyage: Voyage) -> List<Mark> {
  passage = voyage.passage else return []
  (center, radius, color) =
    (world.pose(voyage.id).at, radius_for(voyage), ships.color_of(voyage.kind))
  if voyage.is_waiting() {
    // A ship that has to wait for its berth has a dimmer dial.
    face = Face {
      center,
      radius,
      color,
      strength: if world.traffic.is_queuing(voyage) { 0.4 } else { 1 },
    }

    return face.with_hand(face.departures(passage), world.time() + F64(notice))
  }

  pause = voyage.pause_at(world.harbor.now) else return []
  ticks_from_ends = min(world.time() - F64(pause.from), F64(pause.to) - world.time())
  face = Face { center, radius, color, strength: saturate(F32(ticks_from_ends) / 4) }
  onward = windows(tick => passage.crossings[pause.crossing].is_open_at(tick - pause.step))
  face.with_hand(onward.map(window => face.arc(window, false)), world.time())
}

test "a window that spans the top of the dial is one arc" {
  expect windows(tick => (tick + 10).floor_mod(period) < 30) == [Window { from: 350, length: 30 }]
  expect windows(_ => true) == [Window { from: 0, length: period }]
  expect windows(_ => false).is_empty()
}
