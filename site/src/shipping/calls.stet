// Calls new ships in from the sea, and keeps the ports' orders for them.
part of traffic

const ticks_between_calls = 27
const longest_queue = 3

// Replaces the port's order, or withdraws it.
pub fn Traffic.send_for(edit self, port: Port, kind: Kind?) {
  claim @voyages == old @voyages and @has_ordered(port, kind, old self)

  @trades[Int(port)].order = kind
}

// That's now this port's order, and the ports' trade is otherwise as it was.
pub spec fn Traffic.has_ordered(self, port: Port, kind: Kind?, before: Traffic) -> Bool {
  @trades
    == before.trades.with_item_at(Int(port), Trade { ..before.trades[Int(port)], order: kind })
}

// It's none if the port has a long enough queue. The berth may still have a ship in it.
fn Traffic.book(edit self, port: Port, kind: Kind, stage: Stage, now: Int) -> Voyage? {
  claim @voyages == old @voyages and @trades == old @trades
  claim if result is some(own) {
    own.kind == kind
      and own.port == port
      and own.stage == stage
      and own.passage is none
      and own.barred_since is none
      and every other in @voyages { other.name != own.name }
  }

  if @voyages.count(v => v.is_offshore() and v.port == port) >= longest_queue { return none }
  spare = port.berths().filter(cell => not @voyages.any(v => v.is_offshore() and v.berth == cell))

  // A ship starts with the berth that should be free first.
  id = @next_id
  berth = try spare.min_by(cell => berths.ship_at(@voyages, cell) else -1)
  anchorage = try @free_anchorages(id, berth).first()
  @next_id += 1
  name = kinds.free_name(id, @voyages.map(v => v.name))
  Voyage {
    id,
    name,
    kind,
    port,
    berth,
    anchorage,
    stage,
    stage_since: now,
    within_reach: port.berths(),
  }
}

// They're in the order in which this ship prefers them, which is roughly off its berth.
fn Traffic.free_anchorages(self, id: ShipId, berth: Cell) -> List<Cell> {
  free =
    ports.anchorages.filter(cell => not @voyages.any(v => v.is_offshore() and v.anchorage == cell))
  free.sorted_by(cell => {
    (grid.row(cell) - grid.row(berth)).abs() + (random(id * 37 + cell) * 30).to_int_clamped()
  })
}

fn Traffic.call_a_ship(edit self, edit harbor: Harbor) {
  proved require @agrees_with(harbor)
  claim @agrees_with(harbor)
  claim (@voyages == old @voyages and identical(harbor, old harbor))
    or (@voyages.last() is some(called)
      and @voyages == old @voyages + [called]
      and called.stage == :approaching
      and barring.is_newcomer(called, old harbor)
      and harbor.differs_only_in(old harbor, called.id, harbor.fleet.get(called.id)))

  // An order is used up by the one ship that it brings, and outlasts a call that brings none.
  claim if @voyages.size > old @voyages.size and @voyages.last() is some(called) {
    (if old @trades[Int(called.port)].order is some(kind) { called.kind == kind })
      and @has_ordered(called.port, none, old self)
  } else {
    @trades == old @trades
  }

  port = Port.all[harbor.now / ticks_between_calls % Port.all.size]
  booked = @book(port, @trade(port).next_caller(harbor.now), :approaching, harbor.now) else return
  newcomer = @bring_in(booked, edit harbor) else return
  @voyages.push(newcomer)
  @trades[Int(port)].order = none
}

// If sand keeps the ship from the anchorage that it prefers, it takes any other that it can sail
// to.
fn Traffic.bring_in(self, booked: Voyage, edit harbor: Harbor) -> Voyage? {
  proved require booked.stage == :approaching
  claim match result {
    some(own) => (own.name, own.kind, own.port, own.stage)
        == (booked.name, booked.kind, booked.port, booked.stage)
      and barring.is_newcomer(own, old harbor)
      and own.is_known_to(harbor)
      and harbor.differs_only_in(old harbor, own.id, harbor.fleet.get(own.id))
    none => identical(harbor, old harbor)
  }

  for anchorage in @free_anchorages(booked.id, booked.berth) {
    invariant identical(harbor, old harbor)

    var own = Voyage { ..booked, anchorage }
    gate = voyage.sea_gate(harbor.bed, grid.row(anchorage))
    way = steering.round_others(
      own,
      own.ways_alone(gate, harbor.bed, harbor.tide)[0],
      @voyages,
      harbor,
    )
    if way.departure_at(harbor.now + notice) == :impossible { continue }

    own.note_look(way, harbor.now)
    if own.try_to_sail(edit harbor, steering.company_for(own, @voyages, harbor)) { return own }

    // It's only another ship that's in the way, so this one is left for a later call.
    if anchorage == booked.anchorage { return none }
  }

  none
}
