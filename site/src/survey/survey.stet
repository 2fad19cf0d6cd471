// A port's survey: how long each kind of ship has to get in, and what to dig for the chosen one.
// It's given the bed and the tide to read, so it can't see a ship or change anything.
import ../chart/ports { Port }
import ../pilot/passage { Passage }
import ../rules/bed { Bed }
import ../rules/grid
import ../rules/tide { Tide }
import ../shipping/kinds { Kind }
import ../shipping/voyage
import ./digging { Digging }

// Each kind's routes are found afresh this often.
const seconds_between_searches = 5.0

// The route to one berth, with what has to be dug out of it.
pub data Channel { way: Passage, digging: Digging }

// Each of `rows` has one kind's routes to the four berths, and `channel` is the best for the chosen
// kind. `due` is the kind whose routes will be found next.
pub type Survey {
  pub readonly port: Port,
  pub readonly chosen: Kind,
  pub readonly channel: Channel,
  pub readonly rows: List<List<Passage>>,
  due: Kind = :barge,
  idle_seconds: F64 = 0.0,
}

pub fn Survey.new(port: Port, bed: Bed, tide: Tide) -> Survey {
  rows = Kind.all.map(kind => ways_in(port, kind, bed, tide))
  chosen = Kind.all.first_where(kind => widest(rows[Int(kind)]) == 0) else Kind.boxship
  Survey { port, chosen, channel: best_of(rows[Int(chosen)], chosen, bed, tide), rows }
}

// How many ticks of a tide this kind of ship has, to the berth with the most.
pub fn Survey.window(self, kind: Kind) -> Int { widest(@rows[Int(kind)]) }

pub fn Survey.choose(edit self, kind: Kind, bed: Bed, tide: Tide) {
  (@chosen, @channel) = (kind, best_of(@rows[Int(kind)], kind, bed, tide))
}

// Brings the figures and marks up to date with the sand, along the same routes.
pub fn Survey.sound(edit self, bed: Bed, tide: Tide) {
  @rows = Kind.all.map(kind => {
    @rows[Int(kind)].map(way => passage.survey(bed, tide, kind.laden, way.steps))
  })

  @choose(@chosen, bed, tide)
}

pub fn Survey.search(edit self, bed: Bed, tide: Tide) {
  @rows = Kind.all.map(kind => ways_in(@port, kind, bed, tide))
  @choose(@chosen, bed, tide)
}

// The kinds take turns, so that no frame has more than one search.
pub fn Survey.search_if_due(edit self, seconds: F64, bed: Bed, tide: Tide) {
  @idle_seconds += seconds
  if @idle_seconds < seconds_between_searches / F64(Kind.all.size) { return }
  @rows[Int(@due)] = ways_in(@port, @due, bed, tide)
  if @due == @chosen { @choose(@chosen, bed, tide) }
  (@due, @idle_seconds) = (Kind.all[(Int(@due) + 1) % Kind.all.size], 0.0)
}

fn ways_in(port: Port, kind: Kind, bed: Bed, tide: Tide) -> List<Passage> {
  passage.survey_each(bed, tide, kind.laden, voyage.sea_gate(bed, grid.height / 2), port.berths())
}

fn widest(ways: [Passage]) -> Int {
  ways.map(way => way.window()).max() else panic("a port has berths")
}

// The widest window comes first, and then the least sand to dig.
fn best_of(ways: [Passage], kind: Kind, bed: Bed, tide: Tide) -> Channel {
  window = widest(ways)
  channels = ways
    .filter(way => way.window() == window)
    .map(way => Channel { digging: digging.along(way, bed, tide, kind.laden), way })
  channels.min_by(channel => channel.digging.sand()) else panic("one of them is the widest")
}
