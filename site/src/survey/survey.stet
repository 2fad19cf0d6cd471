// A port's survey: how long each kind of ship has to get in, and what to dig for the chosen one.
// It's given the bed and the tide to read, so it can't see a ship or change anything.
import ../chart/ports { Port }
import ../pilot/passage { Passage }
import ../rules/bed { Bed }
import ../rules/grid
import ../rules/ship { Draft }
import ../rules/tide { Tide }
import ../shipping/kinds { Kind }
import ../shipping/voyage
import ./digging { Digging }

// Each kind's routes are found afresh this often.
const seconds_between_searches = 5.0

// The route to one berth, with what has to be dug out of it.
pub data Channel { way: Passage, digging: Digging }

// Each of `rows` has one kind's routes to the four berths, and `channel` is the best for the chosen
// kind. `due` is the kind whose routes will be found next.
pub type Survey {
  pub readonly port: Port,
  pub readonly chosen: Kind,
  pub readonly channel: Channel,
  pub readonly rows: List<List<Passage>>,
  due: Kind = :barge,
  idle_seconds: F64 = 0.0,
}

// Each route is sounded on this sand at its kind's laden draft, and the marks are right for the
// channel, which is one of the chosen kind's widest.
pub spec fn Survey.is_true_of(self, bed: Bed, tide: Tide) -> Bool {
  are_true_rows(@rows, bed, tide)
    and is_widest(@channel.way, @rows[Int(@chosen)])
    and @channel.digging.is_right_for(@channel.way, bed, tide, @chosen.laden)
}

spec fn are_true_rows(rows: [List<Passage>], bed: Bed, tide: Tide) -> Bool {
  rows.size == Kind.all.size
    and every k, ways in rows { are_true(ways, Kind.all[k].laden, bed, tide) }
}

spec fn are_true(ways: [Passage], draft: Draft, bed: Bed, tide: Tide) -> Bool {
  opaque
  every way in ways { way.is_true_of(bed, tide, draft) }
}

spec fn is_widest(way: Passage, ways: [Passage]) -> Bool {
  ways.has(way) and every other in ways { other.window() <= way.window() }
}

pub fn Survey.new(port: Port, bed: Bed, tide: Tide) -> Survey {
  claim result.port == port and result.is_true_of(bed, tide)

  rows = rows_for(port, bed, tide)
  chosen = Kind.all.first_where(kind => widest(rows[Int(kind)]) == 0) else Kind.boxship
  Survey { port, chosen, channel: best_of(rows[Int(chosen)], chosen, bed, tide), rows }
}

// How many ticks of a tide this kind of ship has, to the berth with the most.
pub fn Survey.window(self, kind: Kind) -> Int {
  claim every way in @rows[Int(kind)] { way.window() <= result }
  claim any way in @rows[Int(kind)] { way.window() == result }

  widest(@rows[Int(kind)])
}

pub fn Survey.choose(edit self, kind: Kind, bed: Bed, tide: Tide) {
  claim @chosen == kind and @rows == old @rows
  claim if are_true_rows(@rows, bed, tide) { @is_true_of(bed, tide) }

  (@chosen, @channel) = (kind, best_of(@rows[Int(kind)], kind, bed, tide))
}

// Brings the figures and marks up to date with the sand, along the same routes.
pub fn Survey.sound(edit self, bed: Bed, tide: Tide) {
  claim @is_true_of(bed, tide)

  @rows = Kind.all.map(kind => sounded(@rows[Int(kind)], kind, bed, tide))
  @choose(@chosen, bed, tide)
}

pub fn Survey.search(edit self, bed: Bed, tide: Tide) {
  claim @is_true_of(bed, tide)

  @rows = rows_for(@port, bed, tide)
  @choose(@chosen, bed, tide)
}

// The kinds take turns, so that no frame has more than one search.
pub fn Survey.search_if_due(edit self, seconds: F64, bed: Bed, tide: Tide) {
  proved require @is_true_of(bed, tide)
  claim @is_true_of(bed, tide)

  @idle_seconds += seconds
  if @idle_seconds < seconds_between_searches / F64(Kind.all.size) { return }
  ways = ways_in(@port, @due, bed, tide)
  proof takes_a_row(@rows, @due, ways, bed, tide)
  @rows[Int(@due)] = ways
  if @due == @chosen { @choose(@chosen, bed, tide) }
  (@due, @idle_seconds) = (Kind.all[(Int(@due) + 1) % Kind.all.size], 0.0)
}

proof fn takes_a_row(
  rows: List<List<Passage>>,
  kind: Kind,
  ways: List<Passage>,
  bed: Bed,
  tide: Tide,
) {
  require are_true_rows(rows, bed, tide) and are_true(ways, kind.laden, bed, tide)
  claim are_true_rows(rows.with_item_at(Int(kind), ways), bed, tide)
}

fn rows_for(port: Port, bed: Bed, tide: Tide) -> List<List<Passage>> {
  claim are_true_rows(result, bed, tide)

  Kind.all.map(kind => ways_in(port, kind, bed, tide))
}

fn ways_in(port: Port, kind: Kind, bed: Bed, tide: Tide) -> List<Passage> {
  claim are_true(result, kind.laden, bed, tide)

  passage.ways_to(bed, tide, kind.laden, voyage.sea_gate(bed, grid.height / 2), port.berths())
}

fn sounded(ways: [Passage], kind: Kind, bed: Bed, tide: Tide) -> List<Passage> {
  claim are_true(result, kind.laden, bed, tide)

  var again = List<Passage>()
  for way in ways { again.push(passage.sound(bed, tide, kind.laden, way.steps)) }
  again
}

fn widest(ways: [Passage]) -> Int {
  ways.map(way => way.window()).max() else panic("a port has berths")
}

// The widest window comes first, and then the least sand to dig.
fn best_of(ways: [Passage], kind: Kind, bed: Bed, tide: Tide) -> Channel {
  claim is_widest(result.way, ways)
    and result.digging.is_right_for(result.way, bed, tide, kind.laden)

  window = widest(ways)
  channels = ways
    .filter(way => way.window() == window)
    .map(way => Channel { digging: digging.along(way, bed, tide, kind.laden), way })
  channels.min_by(channel => channel.digging.sand()) else panic("one of them is the widest")
}
