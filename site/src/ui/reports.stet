// What the labels say about ships and ports.
import ../chart/ports { Port }
import ../rules/harbor { Harbor }
import ../rules/tide { period }
import ../shipping/trade { News }
import ../shipping/voyage { Voyage, notice }
import ../survey/digging { Digging }
import ../world { World }

const minutes_per_tick = 2

// Rounded up to ten minutes, so that a label doesn't flicker.
fn duration(ticks: Int) -> Text {
  hours_and_minutes(max(ticks * minutes_per_tick, 1).ceil_div(10) * 10)
}

fn hours_and_minutes(minutes: Int) -> Text {
  if minutes < 60 { return "{minutes} min" }
  if minutes % 60 == 0 { "{minutes / 60} h" } else { "{minutes / 60} h {minutes % 60} min" }
}

// Rounded down, so that too little water never reads as enough.
pub fn meters(centimeters: Int) -> Text {
  "{(F64(centimeters.floor_div(10)) / 10.0).to_fixed(1)} m"
}

pub fn tide_at(world: World, port: Port) -> Text {
  since = world.harbor.tide.phase(port.berths()[0], world.harbor.now)
  if since < 15 or since > period - 15 { return "High water" }
  "High in {(period - since + 15) * minutes_per_tick / 60} h"
}

// What to say of a port, if its news isn't what it was before.
pub fn news(port: Port, before: News?, latest: News?) -> Text? {
  if latest == before { return none }
  match try latest {
    :landed(kind) => "{port.title} has landed a {kind.title.lower_ascii()}, and more will follow."
    :lost(kind) => "A {kind.title.lower_ascii()} has given up on {port.title}."
  }
}

// Rounded down to ten minutes, so that it never promises time that isn't there.
pub fn time_open(window: Int) -> Text {
  if window == 0 { return "Barred" }
  minutes = window * minutes_per_tick / 10 * 10
  if minutes == 0 { "Open under 10 min a tide" } else { "Open {hours_and_minutes(minutes)} a tide" }
}

// Rounded up, so that digging that much is enough.
pub fn to_dig(digging: Digging) -> Text {
  work = match digging.deepest() {
    some(depth) => "Up to {meters(depth.ceil_div(10) * 10)} to dig."
    none => "Nothing to dig."
  }

  if digging.meets_rock { "{work} Rock limits this channel." } else { work }
}

pub fn status(world: World, voyage: Voyage) -> Text {
  now = world.harbor.now
  if voyage.pause_at(now) is some(pause) {
    return "Waiting in a pool, and goes on in {duration(pause.to - now)}."
  }

  match voyage.stage {
    :approaching => "Coming in to anchor, for {voyage.port.title}."
    :anchored => "For {voyage.port.title}. {prospects(world, voyage)}"
    :inbound => "Due at {voyage.port.title} in {duration(voyage.plan(world.harbor).end() - now)}."
    :unloading => "Landing {voyage.kind.tons.with_commas()} tons at {voyage.port.title}."
    :moored => "Ready for sea. {prospects(world, voyage)}"
    :outbound => "Bound for the sea."
    :giving_up if voyage.is_barred() => "Has given up. {prospects(world, voyage)}"
    :giving_up if world.traffic.is_holding_back(voyage, world.harbor) =>
      "Has given up on {voyage.port.title}. {prospects(world, voyage)}"
    :giving_up | :leaving => "Has given up on {voyage.port.title}."
  }
}

fn prospects(world: World, voyage: Voyage) -> Text {
  passage = voyage.passage else return "Waiting for a pilot."
  if why_barred(world.harbor, voyage) is some(reason) { return reason }
  if world.traffic.is_queuing(voyage) { return "Waiting for a berth." }
  if world.traffic.is_holding_back(voyage, world.harbor) {
    return "Waiting for another ship to pass."
  }

  wait =
    passage.next_departure(world.harbor.now + notice) else panic("an open passage has a departure")
  if wait == 0 { "The tide serves now." } else { "The tide serves in {duration(wait)}." }
}

fn why_barred(harbor: Harbor, voyage: Voyage) -> Text? {
  obstacle = try voyage.passage?.obstacle
  height = harbor.bed.height(obstacle.cell)
  (most, least) =
    (meters(max(tide.high_water - height, 0)), meters(max(tide.low_water - height, 0)))
  match obstacle.reason {
    :bar => "No tide will do: the marked bar has {most} at the most."
    :shallow_end if voyage.is_seaward() =>
      "The sea's edge is too shallow: it has {least} at low water."
    :shallow_end => "Its berth is too shallow: it has {least} at low water."
    :long_shoal => "No tide lasts long enough to cross the marked shoal."
  }
}

expect news(:marram, none, :lost(:freighter)) == "A freighter has given up on Marram."
expect duration(0) == "10 min" and duration(30) == "1 h" and duration(41) == "1 h 30 min"
expect time_open(0) == "Barred" and time_open(5) == "Open 10 min a tide"
expect time_open(1) == "Open under 10 min a tide" and time_open(4) == time_open(1)
expect time_open(89) == "Open 2 h 50 min a tide" and time_open(90) == "Open 3 h a tide"

expect to_dig(Digging { marks: Map.of_pairs([(0, 3), (1, 120)]), meets_rock: true })
  == "Up to 1.2 m to dig. Rock limits this channel."

test "each ship's report fits what it's doing" {
  world = World()
  reports = world.traffic.voyages.map(voyage => status(world, voyage))
  expect reports.has("For Highwick. No tide will do: the marked bar has 6.5 m at the most.")
  expect reports.has("Landing 300 tons at Saltings.")
  expect reports[0].starts_with("Waiting in a pool, and goes on in ")
}
