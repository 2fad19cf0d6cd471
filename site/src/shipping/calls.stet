// Calls new ships in from the sea, and keeps the ports' orders for them.
part of traffic

const ticks_between_calls = 27
const longest_queue = 3

// The ports take turns.
fn Traffic.call_a_ship(edit self, edit harbor: Harbor) {
  proved require @agrees_with(harbor)
  claim @agrees_with(harbor)
  claim (@voyages == old @voyages and identical(harbor, old harbor))
    or (@voyages.last() is some(called)
      and @voyages == old @voyages + [called]
      and called.stage == :approaching
      and barring.is_newcomer(called, old harbor)
      and harbor.differs_only_in(old harbor, called.id, harbor.fleet.get(called.id)))

  // An order is used up by the one ship that it brings, and outlasts a call that brings none.
  claim if @voyages.size > old @voyages.size and @voyages.last() is some(called) {
    (if old @trades[Int(called.port)].order is some(kind) { called.kind == kind })
      and @has_ordered(called.port, none, old self)
  } else {
    @trades == old @trades
  }

  port = Port.all[harbor.now / ticks_between_calls % Port.all.size]
  booking = @book(port, @trade(port).next_caller(harbor.now)) else return
  newcomer = @bring_in(booking, edit harbor) else return
  @voyages.push(newcomer)
  @trades[Int(port)].order = none
}

// A ship that has yet to appear. `anchorages` are the free ones, in the order in which it prefers
// them.
data Booking { id: ShipId, name: Text, kind: Kind, port: Port, berth: Cell, anchorages: List<Cell> }

fn Booking.voyage(self, anchorage: Cell, stage: Stage, now: Int) -> Voyage {
  claim (result.name, result.kind, result.port, result.stage) == (@name, @kind, @port, stage)
  claim result.passage is none and result.barred_since is none

  Voyage {
    id: @id,
    name: @name,
    kind: @kind,
    port: @port,
    berth: @berth,
    anchorage,
    stage,
    stage_since: now,
    within_reach: @port.berths(),
  }
}

// It's none if the port has a long enough queue. The berth may still have a ship in it.
fn Traffic.book(edit self, port: Port, kind: Kind) -> Booking? {
  claim @voyages == old @voyages and @trades == old @trades
  claim if result is some(booking) {
    booking.kind == kind
      and booking.port == port
      and every other in @voyages { other.name != booking.name }
  }

  if @voyages.count(v => v.is_offshore() and v.port == port) >= longest_queue { return none }
  spare = port.berths().filter(cell => not @voyages.any(v => v.is_offshore() and v.berth == cell))

  // A ship starts with the berth that should be free first.
  id = @next_id
  berth = try spare.min_by(cell => berths.ship_at(@voyages, cell) else -1)
  anchorages = @free_anchorages(id, berth)
  if anchorages.is_empty() { return none }
  @next_id += 1
  name = kinds.free_name(id, @voyages.map(v => v.name))
  Booking { id, name, kind, port, berth, anchorages }
}

// A ship prefers one that's roughly off its berth.
fn Traffic.free_anchorages(self, id: ShipId, berth: Cell) -> List<Cell> {
  free =
    ports.anchorages.filter(cell => not @voyages.any(v => v.is_offshore() and v.anchorage == cell))
  free.sorted_by(cell => {
    (grid.row(cell) - grid.row(berth)).abs() + (random(id * 37 + cell) * 30).to_int_clamped()
  })
}

// Sets the ship sailing for the first of its anchorages that will do.
fn Traffic.bring_in(self, booking: Booking, edit harbor: Harbor) -> Voyage? {
  claim match result {
    some(own) => (own.name, own.kind, own.port) == (booking.name, booking.kind, booking.port)
      and own.stage == :approaching
      and barring.is_newcomer(own, old harbor)
      and own.is_known_to(harbor)
      and harbor.differs_only_in(old harbor, own.id, harbor.fleet.get(own.id))
    none => identical(harbor, old harbor)
  }

  for rank, anchorage in booking.anchorages {
    invariant identical(harbor, old harbor)

    var own = booking.voyage(anchorage, :approaching, harbor.now)
    gate = voyage.sea_gate(harbor.bed, grid.row(anchorage))
    alone = own.ways_alone(gate, harbor.bed, harbor.tide)[0]
    way = steering.round_others(own, alone, @voyages, harbor)
    if way.departure_at(harbor.now + notice) == :impossible { continue }

    own.note_look(way, harbor.now)
    if own.try_to_sail(edit harbor, steering.company_for(own, @voyages, harbor)) { return own }

    // There's water enough, so another ship is in the way. That will soon have passed, so if this
    // is the first choice, the port just waits for its next call. But a later choice is only tried
    // because sand spoiled the first, and sand stays. To give up then could starve the port.
    if rank == 0 { return none }
  }

  none
}

// ## Orders

// Replaces the port's order, or withdraws it.
pub fn Traffic.send_for(edit self, port: Port, kind: Kind?) {
  claim @voyages == old @voyages and @has_ordered(port, kind, old self)

  @trades[Int(port)].order = kind
}

// That's now this port's order, and the ports' trade is otherwise as it was.
pub spec fn Traffic.has_ordered(self, port: Port, kind: Kind?, before: Traffic) -> Bool {
  @trades
    == before.trades.with_item_at(Int(port), Trade { ..before.trades[Int(port)], order: kind })
}
