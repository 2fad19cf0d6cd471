// The dial round a waiting ship. One turn is one tide, with high water at sea at the top, and a
// white bead goes round with the time. The ship can leave while the bead is on one of its arcs.
import shading { Rgb, Vec2, saturate, white }
import ../pilot/passage { Passage }
import ../rules/tide { period }
import ../shipping/voyage { Voyage, notice }
import ../world { World }
import ./overlay { Arc }
import ./ships

// The ticks `from..from + length` of the tide, which may run on past its end.
data Window { from: Int, length: Int }

spec fn Window.has(self, tick: Int) -> Bool {
  @from <= tick < @from + @length or @from <= tick + period < @from + @length
}

// Each run of open ticks. One that runs over the top of the dial is a single window.
fn windows(is_open: [Bool]) -> List<Window> {
  require is_open.size == period
  claim every tick in 0..period {
    is_open[tick] == any window in result { window.has(tick) }
  }

  claim every window in result { 0 <= window.from < period and window.length >= 1 }

  var found = List<Window>()
  for tick in 0..period {
    invariant every window in found { 0 <= window.from < window.from + window.length <= tick }

    if not is_open[tick] { continue }
    if found.last() is some(last) and last.from + last.length == tick {
      found[found.size - 1].length += 1
    } else {
      found.push(Window { from: tick, length: 1 })
    }
  }

  if found.size < 2 { return found }
  (first, last) = (found[0], found[found.size - 1])
  if first.from > 0 or last.from + last.length < period { return found }
  found[1..found.size - 1] + [Window { from: last.from, length: last.length + first.length }]
}

// The windows that are drawn round a waiting ship.
data Windows { solid: List<Window>, dashed: List<Window> }

// Solid arcs are for passages that need no stop, and dashed ones for those that pause in a pool.
fn windows_of(passage: Passage) -> Windows {
  claim every tick in 0..period {
    (any window in result.solid { window.has(tick) }) == (passage.departure_at(tick) == :nonstop)
  }

  claim every tick in 0..period {
    (any window in result.dashed { window.has(tick) })
      == (passage.departure_at(tick) == :with_a_pause)
  }

  Windows {
    solid: windows(List.filled_by(period, tick => passage.departure_at(tick) == :nonstop)),
    dashed: windows(List.filled_by(period, tick => passage.departure_at(tick) == :with_a_pause)),
  }
}

pub fn radius_for(voyage: Voyage) -> F32 { voyage.kind.length / 2 + 1.15 }

fn turns(ticks: F64) -> F32 { F32(ticks % F64(period)) / F32(period) }

// What a dial's arcs have in common. `strength` is how boldly they're drawn.
data Face { center: Vec2, radius: F32, color: Rgb, strength: F32 }

fn Face.arc(self, window: Window, is_dashed: Bool) -> Arc {
  Arc {
    center: @center,
    radius: @radius,
    width: if is_dashed { 0.5 } else { 0.62 },
    color: (@color * 1.5).with_alpha(@strength),
    from: turns(F64(window.from)),
    span: F32(window.length - 1) / F32(period),
    dashes: if is_dashed { 30 } else { 0 },
  }
}

fn Face.departures(self, passage: Passage) -> List<Arc> {
  if passage.obstacle is not none {
    rim = Arc { center: @center, radius: @radius, width: 0.16, color: overlay.warning.opaque() }
    return [rim] + overlay.target(overlay.on_circle(@center, @radius, 0))
  }

  open = windows_of(passage)
  open.dashed.map(window => @arc(window, true)) + open.solid.map(window => @arc(window, false))
}

fn Face.with_hand(self, arcs: [Arc], time: F64) -> List<Arc> {
  rim = Arc {
    center: @center,
    radius: @radius,
    width: 0.12,
    color: white.with_alpha(0.28 * @strength),
  }

  bead = overlay.on_circle(@center, @radius, turns(time))
  [rim] + arcs + [overlay.dot(bead, 0.42, (white * 2).with_alpha(@strength))]
}

// It's empty unless the ship is waiting to sail, or waiting in a pool.
pub fn dial(world: World, voyage: Voyage) -> List<Arc> {
  passage = voyage.passage else return []
  (center, radius, color) =
    (world.pose(voyage.id).at, radius_for(voyage), ships.color_of(voyage.kind))
  if voyage.is_waiting() {
    // A ship that has to wait for its berth has a dimmer dial.
    face = Face {
      center,
      radius,
      color,
      strength: if world.traffic.is_queuing(voyage) { 0.4 } else { 1 },
    }

    return face.with_hand(face.departures(passage), world.time() + F64(notice))
  }

  pause = voyage.pause_at(world.harbor.now) else return []
  ticks_from_ends = min(world.time() - F64(pause.from), F64(pause.to) - world.time())
  face = Face { center, radius, color, strength: saturate(F32(ticks_from_ends) / 4) }
  shoal = passage.crossings[pause.crossing]
  onward = windows(List.filled_by(period, tick => shoal.is_open_at(tick - pause.step)))
  face.with_hand(onward.map(window => face.arc(window, false)), world.time())
}
