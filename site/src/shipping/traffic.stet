// All the ships: it calls them in from the sea, shares the pilot among them, and moves each one
// through its voyage.
import shading { random }
import ../chart/ports { Port }
import ../pilot/passage { Passage }
import ../pilot/schedule { Company }
import ../rules/grid { Cell }
import ../rules/harbor { Harbor }
import ../rules/plan { Plan }
import ../rules/ship { Ship, ShipId }
import ./barring
import ./berths
import ./kinds { Kind }
import ./trade { Trade }
import ./voyage { Stage, Voyage, notice }

const ticks_between_calls = 27
const longest_queue = 3

// The pilot looks again when his last look is this old, since the sand and the other ships move.
const ticks_between_looks = 40

pub type Traffic {
  pub readonly voyages: List<Voyage> = [],
  trades: List<Trade>,
  next_id: ShipId = 0,
}
  // No two ships have one name.
  claim every later in 0..@voyages.size {
    every earlier in 0..later { @voyages[earlier].name != @voyages[later].name }
  }
  // No two ships lie in, or sail to, the same berth.
  claim every later in 0..@voyages.size {
    every earlier in 0..later {
      if @voyages[earlier].holds_berth() and @voyages[later].holds_berth() {
        @voyages[earlier].berth != @voyages[later].berth
      }
    }
  }
  // The dial and route of a ship at anchor are for its present berth.
  claim every own in @voyages {
    if own.stage == :anchored and own.passage is some(way) { way.end() == own.berth }
  }

// The harbor's ships are just these, each of them once, at the draft of its kind, and with a plan
// that ends in any berth that it holds.
pub spec fn Traffic.agrees_with(self, harbor: Harbor) -> Bool {
  (every own in @voyages { own.is_known_to(harbor) and own.keeps_to_its_berth(harbor) })
    and (every id, _ in harbor.fleet {
      any own in @voyages { own.id == id }
    })
    and every later in 0..@voyages.size {
      every earlier in 0..later { @voyages[earlier].id != @voyages[later].id }
    }
}

pub spec fn Traffic.has_true_targets(self, harbor: Harbor) -> Bool {
  every own in @voyages { own.has_true_target(harbor.bed, harbor.tide) }
}

// The ships that are at anchor when the page opens. The last is too deep for its port, so that
// there's something to dredge for.
const first_fleet: List<(Port, Kind)> = [
  (:kingsreach, :boxship), (:marram, :freighter), (:saltings, :coaster), (:highwick, :freighter),
  (:eelfleet, :coaster), (:kingsreach, :freighter), (:marram, :barge), (:saltings, :barge),
  (:kingsreach, :boxship), (:highwick, :coaster), (:eelfleet, :barge), (:marram, :coaster),
  (:highwick, :boxship),
]

pub fn Traffic.new(edit harbor: Harbor) -> Traffic {
  proved require harbor.fleet.is_empty()
  claim result.agrees_with(harbor) and harbor.has_same_water(old harbor)
  claim every own in result.voyages { own.passage is none and own.barred_since is none }

  var traffic = Traffic { trades: Port.all.map(trade.first_trade) }
  for (port, kind) in first_fleet {
    invariant traffic.agrees_with(harbor) and harbor.has_same_water(old harbor)
    invariant every own in traffic.voyages { own.passage is none and own.barred_since is none }

    voyage = traffic.book(port, kind, :anchored, harbor.now) else continue
    ship = Ship { draft: kind.laden, plan: Plan.resting(voyage.anchorage) }
    if harbor.admit(voyage.id, ship) { traffic.voyages.push(voyage) }
  }

  traffic
}

pub fn Traffic.trade(self, port: Port) -> Trade { @trades[Int(port)] }

// The ports have the same orders, and have landed the same tons.
pub spec fn Traffic.has_same_trade(self, before: Traffic) -> Bool { @trades == before.trades }

pub fn Traffic.tons_landed(self) -> Int { @trades.sum(of_port => of_port.tons) }

pub fn Traffic.find(self, id: ShipId) -> read Voyage? {
  @voyages[try @voyages.find_where(v => v.id == id)]
}

pub fn Traffic.step(edit self, edit harbor: Harbor) {
  proved require @agrees_with(harbor)
  claim @agrees_with(harbor) and harbor.has_same_water(old harbor)
  claim if (old self).has_true_targets(old harbor) { @has_true_targets(harbor) }

  // Whatever the other ships do, none of them bars a ship, or makes it give up.
  claim every own in @voyages {
    barring.is_newcomer(own, old harbor)
      or barring.follows_from_one_of(own, old @voyages, old harbor)
  }

  // No tick makes an order, or changes it for another.
  claim @trades.size == old @trades.size and every k, of_port in @trades {
    of_port.order is none or of_port.order == old @trades[k].order
  }

  spec (voyages, at_first) = (@voyages, harbor)
  if harbor.now % ticks_between_calls == 0 { @call_a_ship(edit harbor) }
  spec (called, with_newcomer) = (@voyages, harbor)
  prove every k, own in called {
    if k < voyages.size {
      own == voyages[k]
        and barring.obstacle_now(own, with_newcomer) == barring.obstacle_now(own, at_first)
    } else {
      own.stage == :approaching and barring.is_newcomer(own, at_first)
    }
  }

  @look_again_for_one(harbor)
  spec looked_over = @voyages
  @advance_all(edit harbor)
  prove every own in @voyages {
    barring.is_newcomer(own, at_first) or barring.follows_from_one_of(own, voyages, at_first)
  } by {
    prove every k in 0..looked_over.size {
      if barring.follows_from(
        own,
        looked_over[k],
        barring.obstacle_now(looked_over[k], with_newcomer),
        harbor.now,
      ) {
        barring.is_newcomer(own, at_first) or barring.follows_from_one_of(own, voyages, at_first)
      }
    } by {
      barring.follows_a_look(own, looked_over[k], called[k], with_newcomer)
      if k < voyages.size {
        prove barring.follows_from(
          own,
          voyages[k],
          barring.obstacle_now(voyages[k], at_first),
          harbor.now,
        )
      } else {
        prove barring.is_newcomer(own, at_first)
      }
    }
  }
}

// ## New ships

// Replaces the port's order, or withdraws it.
pub fn Traffic.send_for(edit self, port: Port, kind: Kind?) {
  claim @voyages == old @voyages and @has_ordered(port, kind, old self)

  @trades[Int(port)].order = kind
}

// That's now this port's order, and the ports' trade is otherwise as it was.
pub spec fn Traffic.has_ordered(self, port: Port, kind: Kind?, before: Traffic) -> Bool {
  @trades
    == before.trades.with_item_at(Int(port), Trade { ..before.trades[Int(port)], order: kind })
}

// It's none if the port has a long enough queue. The berth may still have a ship in it.
fn Traffic.book(edit self, port: Port, kind: Kind, stage: Stage, now: Int) -> Voyage? {
  claim @voyages == old @voyages and @trades == old @trades
  claim if result is some(own) {
    own.kind == kind
      and own.port == port
      and own.stage == stage
      and own.passage is none
      and own.barred_since is none
      and every other in @voyages { other.name != own.name }
  }

  if @voyages.count(v => v.is_offshore() and v.port == port) >= longest_queue { return none }
  spare = port.berths().filter(cell => not @voyages.any(v => v.is_offshore() and v.berth == cell))

  // A ship starts with the berth that should be free first.
  id = @next_id
  berth = try spare.min_by(cell => berths.ship_at(@voyages, cell) else -1)
  anchorage = try @free_anchorages(id, berth).first()
  @next_id += 1
  name = kinds.free_name(id, @voyages.map(v => v.name))
  Voyage {
    id,
    name,
    kind,
    port,
    berth,
    anchorage,
    stage,
    stage_since: now,
    within_reach: port.berths(),
  }
}

// They're in the order in which this ship prefers them, which is roughly off its berth.
fn Traffic.free_anchorages(self, id: ShipId, berth: Cell) -> List<Cell> {
  free =
    ports.anchorages.filter(cell => not @voyages.any(v => v.is_offshore() and v.anchorage == cell))
  free.sorted_by(cell => {
    (grid.row(cell) - grid.row(berth)).abs() + (random(id * 37 + cell) * 30).to_int_clamped()
  })
}

// Whether it could reach a berth, but is left without one.
pub fn Traffic.is_queuing(self, own: Voyage) -> Bool {
  if own.stage != :anchored or own.is_barred() { return false }
  k = @voyages.find_where(v => v.id == own.id) else panic("it's one of the voyages")
  berths.choices(@voyages)[k] is none
}

fn Traffic.call_a_ship(edit self, edit harbor: Harbor) {
  proved require @agrees_with(harbor)
  claim @agrees_with(harbor)
  claim (@voyages == old @voyages and identical(harbor, old harbor))
    or (@voyages.last() is some(called)
      and @voyages == old @voyages + [called]
      and called.stage == :approaching
      and barring.is_newcomer(called, old harbor)
      and harbor.differs_only_in(old harbor, called.id, harbor.fleet.get(called.id)))

  // An order is used up by the one ship that it brings, and outlasts a call that brings none.
  claim if @voyages.size > old @voyages.size and @voyages.last() is some(called) {
    (if old @trades[Int(called.port)].order is some(kind) { called.kind == kind })
      and @has_ordered(called.port, none, old self)
  } else {
    @trades == old @trades
  }

  port = Port.all[harbor.now / ticks_between_calls % Port.all.size]
  booked = @book(port, @trade(port).next_caller(harbor.now), :approaching, harbor.now) else return
  newcomer = @bring_in(booked, edit harbor) else return
  @voyages.push(newcomer)
  @trades[Int(port)].order = none
}

// If sand keeps the ship from the anchorage that it prefers, it takes any other that it can sail
// to.
fn Traffic.bring_in(self, booked: Voyage, edit harbor: Harbor) -> Voyage? {
  proved require booked.stage == :approaching
  claim match result {
    some(own) => (own.name, own.kind, own.port, own.stage)
        == (booked.name, booked.kind, booked.port, booked.stage)
      and barring.is_newcomer(own, old harbor)
      and own.is_known_to(harbor)
      and harbor.differs_only_in(old harbor, own.id, harbor.fleet.get(own.id))
    none => identical(harbor, old harbor)
  }

  for anchorage in @free_anchorages(booked.id, booked.berth) {
    invariant identical(harbor, old harbor)

    var own = Voyage { ..booked, anchorage }
    gate = voyage.sea_gate(harbor.bed, grid.row(anchorage))
    way = @steer_round(own, own.ways_alone(gate, harbor.bed, harbor.tide)[0], harbor)
    if way.departure_at(harbor.now + notice) == :impossible { continue }

    own.note_look(way, harbor.now)
    if own.try_to_sail(edit harbor, @company_for(own, harbor)) { return own }

    // It's only another ship that's in the way, so this one is left for a later call.
    if anchorage == booked.anchorage { return none }
  }

  none
}

// ## The pilot

// A look is the costliest thing in a tick, so the ship whose look is oldest gets the only one.
// A ship that has none for the berth that it would sail to comes first.
fn Traffic.look_again_for_one(edit self, harbor: Harbor) {
  claim if (old self).has_true_targets(harbor) { @has_true_targets(harbor) }
  claim @voyages.size == old @voyages.size
  claim every k, before in old @voyages {
    @voyages[k] == before
      or (before.is_waiting() and barring.has_had_a_look(@voyages[k], before, harbor))
  }

  claim if (old self).agrees_with(harbor) { @agrees_with(harbor) }

  choices = berths.choices(@voyages)
  var oldest: Int? = none, greatest_age = ticks_between_looks - 1
  for k, waiting in @voyages {
    invariant if oldest is some(found) { 0 <= found < k and @voyages[found].is_waiting() }

    has_new_berth = choices[k] is some(berth) and berth != waiting.berth
    age = if waiting.looked_at is some(tick) and not has_new_berth {
      harbor.now - tick
    } else {
      Int.max_value()
    }

    if waiting.is_waiting() and age > greatest_age { (oldest, greatest_age) = (k, age) }
  }

  if oldest is some(k) { @look_again(k, harbor) }
}

pub fn Traffic.look_again_for_all(edit self, harbor: Harbor) {
  claim if (old self).has_true_targets(harbor) { @has_true_targets(harbor) }
  claim @voyages.size == old @voyages.size
  claim every k, before in old @voyages {
    if before.is_waiting() {
      barring.has_had_a_look(@voyages[k], before, harbor)
    } else {
      @voyages[k] == before
    }
  }

  claim if (old self).agrees_with(harbor) { @agrees_with(harbor) }

  for k in 0..@voyages.size {
    if @voyages[k].is_waiting() { @look_again(k, harbor) }
  }
}

// Keeps each barred ship's reason true when sand has moved. Sounding its route again is cheap, and
// the pilot only searches afresh if that has opened.
pub fn Traffic.review_obstacles(edit self, harbor: Harbor) {
  claim @voyages.size == old @voyages.size
  claim every k, before in old @voyages { barring.is_reviewed(@voyages[k], before, harbor) }
  claim @has_true_targets(harbor)
  claim if (old self).agrees_with(harbor) { @agrees_with(harbor) }

  for k in 0..@voyages.size {
    invariant every done in 0..k { @voyages[done].has_true_target(harbor.bed, harbor.tide) }

    before = @voyages[k].passage else continue
    if before.obstacle is none { continue }
    after = passage.sound(harbor.bed, harbor.tide, @voyages[k].draft(), before.steps)
    if after.obstacle is none { @look_again(k, harbor) } else { @voyages[k].passage = after }
  }
}

fn Traffic.look_again(edit self, k: Int, harbor: Harbor) {
  claim @voyages == (old @voyages).with_item_at(k, @voyages[k])
  claim barring.has_had_a_look(@voyages[k], old @voyages[k], harbor)
  claim @voyages[k].passage is some(kept)
    and kept.is_true_of(harbor.bed, harbor.tide, @voyages[k].draft())
  claim @voyages[k].has_true_target(harbor.bed, harbor.tide)
  claim if (old self).agrees_with(harbor) { @agrees_with(harbor) }

  from = @voyages[k].plan(harbor).destination()
  ways = @voyages[k].ways_alone(from, harbor.bed, harbor.tide)
  alone = if @voyages[k].stage == :anchored { @choose_berth(k, ways) } else { ways[0] }
  prove alone.has_true_target(harbor.bed, harbor.tide, @voyages[k].draft())
  way = @steer_round(@voyages[k], alone, harbor)
  @voyages[k].note_look(way, harbor.now)
}

// Returns the way to the berth that the ship chooses. One that's left without a berth waits for one
// that it can reach, so that it has no target.
fn Traffic.choose_berth(edit self, k: Int, ways: [Passage]) -> Passage {
  spec before = old @voyages[k]
  claim @voyages
    == (old @voyages).with_item_at(k, Voyage { ..before, within_reach: @voyages[k].within_reach })

  claim every cell: Cell {
    @voyages[k].within_reach.has(cell)
      == any way in ways { way.obstacle is none and way.end() == cell }
  }

  claim ways.has(result)
  claim if ways.any(way => way.obstacle is none) {
    result.obstacle is none
  } else {
    result.end() == before.berth and passage.ending_at(ways, before.berth) == result
  }

  open = ways.filter(way => way.obstacle is none)
  @voyages[k].within_reach = open.map(way => way.end())
  berth = berths.choices(@voyages)[k] else @voyages[k].berth
  if not open.is_empty() { return passage.ending_at(open, berth) else open[0] }
  passage.ending_at(ways, berth) else panic("a ship's berth is one of its port's")
}

// A ship steers round the others. If that would leave it no tide to sail on, it gives way instead.
fn Traffic.steer_round(self, own: Voyage, take alone: Passage, harbor: Harbor) -> Passage {
  proved require alone.is_true_of(harbor.bed, harbor.tide, own.draft())

  // Whatever the other ships do, it's barred just as it would be if the pilot ignored them.
  claim if old alone.obstacle is none { result.obstacle is none } else { result == old alone }
  claim result.is_true_of(harbor.bed, harbor.tide, own.draft())
    and result.end() == (old alone).end()

  if alone.obstacle is not none { return alone }

  var crowded = List<Cell>()
  for other in @voyages {
    if other.id != own.id { crowded.extend(other.water_in_use(harbor, own.is_seaward())) }
  }

  (from, to) = (alone.steps[0], alone.end())
  detour = passage.ways_to(harbor.bed, harbor.tide, own.draft(), from, [to], crowded)[0]
  if detour.obstacle is none { detour } else { alone.giving_way() }
}

// The tide would let a waiting ship sail now, but its pilot won't, for the sake of another ship.
pub fn Traffic.is_holding_back(self, own: Voyage, harbor: Harbor) -> Bool {
  way = own.passage else return false
  start = harbor.now + notice
  way.departure_at(start) != :impossible
    and schedule.leaving_now(way, start, @company_for(own, harbor)) is none
}

fn Traffic.company_for(self, own: Voyage, harbor: Harbor) -> Company {
  var company = Company {}
  for other in @voyages {
    if other.id == own.id or other.is_waiting() { continue }
    company.anchored.extend(other.resting_places(harbor))
    edit plans = if other.is_seaward() == own.is_seaward() {
      company.same_way
    } else {
      company.oncoming
    }

    plans.push(other.plan(harbor))
  }

  company
}

// ## Each ship's stages

fn Traffic.advance_all(edit self, edit harbor: Harbor) {
  proved require @agrees_with(harbor)
  claim @agrees_with(harbor) and harbor.has_same_water(old harbor)
  claim every own in @voyages { barring.follows_from_one_of(own, old @voyages, old harbor) }
  claim if (old self).has_true_targets(old harbor) { @has_true_targets(harbor) }

  spec (voyages, at_first) = (@voyages, harbor)
  for k in reverse 0..@voyages.size {
    invariant @agrees_with(harbor) and harbor.has_same_water(at_first) and k <= @voyages.size
    invariant if (old self).has_true_targets(at_first) { @has_true_targets(harbor) }
    invariant every left in 0..k {
      @voyages[left] == voyages[left]
        and harbor.fleet.get(voyages[left].id) == at_first.fleet.get(voyages[left].id)
    }

    invariant every done in k..@voyages.size {
      barring.follows_from_one_of(@voyages[done], voyages, at_first)
    }

    prove barring.obstacle_now(@voyages[k], harbor) == barring.obstacle_now(voyages[k], at_first)
    @advance(k, edit harbor)
  }
}

fn Traffic.advance(edit self, k: Int, edit harbor: Harbor) {
  proved require @agrees_with(harbor)
  spec before = old @voyages[k]
  claim if (old self).has_true_targets(old harbor) { @has_true_targets(harbor) }
  claim @agrees_with(harbor)
  claim harbor.differs_only_in(old harbor, before.id, harbor.fleet.get(before.id))
  claim if harbor.fleet.has(before.id) {
    @voyages == (old @voyages).with_item_at(k, @voyages[k])
      and barring.follows_from(
        @voyages[k],
        before,
        barring.obstacle_now(before, old harbor),
        harbor.now,
      )
  } else {
    @voyages == (old @voyages)[..k] + (old @voyages)[k + 1..]
  }

  now = harbor.now

  // Its last look may be old, since the pilot is shared, so a ship gets another before it gives up.
  if @voyages[k].stage == :anchored and @voyages[k].is_out_of_patience(now) {
    @look_again(k, harbor)
  }

  has_arrived = now >= @voyages[k].plan(harbor).end() + notice
  match @voyages[k].stage {
    :anchored if @voyages[k].is_out_of_patience(now) => @give_up(k, now)
    :anchored => @sail_if_able(k, :inbound, edit harbor)
    :moored => @sail_if_able(k, :outbound, edit harbor)
    :giving_up => @sail_if_able(k, :leaving, edit harbor)
    :approaching if has_arrived => @voyages[k].begin(:anchored, now)
    :inbound if has_arrived => @voyages[k].begin(:unloading, now)
    :unloading if now - @voyages[k].stage_since >= voyage.unloading_ticks =>
      @finish_unloading(k, edit harbor)
    :outbound | :leaving if has_arrived => @see_off(k, edit harbor)
    else => return
  }
}

fn Traffic.sail_if_able(edit self, k: Int, next: Stage, edit harbor: Harbor) {
  proved require (next == :inbound) == (@voyages[k].stage == :anchored)
    and next is not :unloading | :moored
  spec before = old @voyages[k]

  // A ship only sails for the berth that's its own choice.
  claim if before.stage == :anchored and @voyages[k].stage != :anchored {
    berths.choices(old @voyages)[k] == @voyages[k].berth
  }

  claim if (old self).agrees_with(old harbor)
      and before.is_waiting()
      and Voyage { ..before, stage: next }.draft() == before.draft() {
    @agrees_with(harbor)
      and (if (old self).has_true_targets(old harbor) { @has_true_targets(harbor) })
  }

  if @voyages[k].passage?.departure_at(harbor.now + notice) is none | some(:impossible) { return }
  if next == :inbound and berths.choices(@voyages)[k] != @voyages[k].berth { return }
  company = @company_for(@voyages[k], harbor)
  if @voyages[k].try_to_sail(edit harbor, company) { @voyages[k].begin(next, harbor.now) }
}

fn Traffic.give_up(edit self, k: Int, now: Int) {
  edit own = @voyages[k]
  own.begin(:giving_up, now)
  @trades[Int(own.port)].lose(own.kind)
}

fn Traffic.finish_unloading(edit self, k: Int, edit harbor: Harbor) {
  proved require @agrees_with(harbor) and @voyages[k].stage == :unloading
  claim @agrees_with(harbor)
  claim if (old self).has_true_targets(old harbor) { @has_true_targets(harbor) }

  edit own = @voyages[k]
  if not harbor.lighten(own.id, own.kind.light) { panic("a ship in its berth has arrived") }
  own.begin(:moored, harbor.now)
  @trades[Int(own.port)].land(own.kind)
}

fn Traffic.see_off(edit self, k: Int, edit harbor: Harbor) {
  proved require @agrees_with(harbor)
  claim @agrees_with(harbor) and harbor.differs_only_in(old harbor, old @voyages[k].id, none)
  claim @voyages == (old @voyages)[..k] + (old @voyages)[k + 1..]

  if not harbor.dismiss(@voyages.remove(k).id) { panic("a ship at the sea's edge has arrived") }
}
