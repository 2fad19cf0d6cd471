// All the ships, and what always holds among them. Each tick has three jobs, and each job has a
// part: calls.stet brings in a new ship, looks.stet shares out the pilot, and stages.stet moves the
// voyages on.
import shading { random }
import ../chart/ports { Port }
import ../pilot/passage { Passage }
import ../pilot/schedule
import ../rules/grid { Cell }
import ../rules/harbor { Harbor }
import ../rules/plan { Plan }
import ../rules/ship { Ship, ShipId }
import ./barring
import ./berths
import ./kinds { Kind }
import ./steering
import ./trade { Trade }
import ./voyage { Stage, Voyage, notice }

part calls, looks, stages

pub type Traffic {
  pub readonly voyages: List<Voyage> = [],
  trades: List<Trade>,
  next_id: ShipId = 0,
}
  // No two ships have one name.
  claim every later in 0..@voyages.size {
    every earlier in 0..later { @voyages[earlier].name != @voyages[later].name }
  }
  // No two ships lie in, or sail to, the same berth.
  claim every later in 0..@voyages.size {
    every earlier in 0..later {
      if @voyages[earlier].holds_berth() and @voyages[later].holds_berth() {
        @voyages[earlier].berth != @voyages[later].berth
      }
    }
  }
  // The dial and route of a ship at anchor are for its present berth.
  claim every own in @voyages {
    if own.stage == :anchored and own.passage is some(way) { way.end() == own.berth }
  }

// The harbor's ships are just these, each of them once, at the draft of its kind, and with a plan
// that ends in any berth that it holds.
pub spec fn Traffic.agrees_with(self, harbor: Harbor) -> Bool {
  (every own in @voyages { own.is_known_to(harbor) and own.keeps_to_its_berth(harbor) })
    and (every id, _ in harbor.fleet {
      any own in @voyages { own.id == id }
    })
    and every later in 0..@voyages.size {
      every earlier in 0..later { @voyages[earlier].id != @voyages[later].id }
    }
}

pub spec fn Traffic.has_true_targets(self, harbor: Harbor) -> Bool {
  every own in @voyages { own.has_true_target(harbor.bed, harbor.tide) }
}

// The ships that are at anchor when the page opens. The last is too deep for its port, so that
// there's something to dredge for.
const first_fleet: List<(Port, Kind)> = [
  (:kingsreach, :boxship), (:marram, :freighter), (:saltings, :coaster), (:highwick, :freighter),
  (:eelfleet, :coaster), (:kingsreach, :freighter), (:marram, :barge), (:saltings, :barge),
  (:kingsreach, :boxship), (:highwick, :coaster), (:eelfleet, :barge), (:marram, :coaster),
  (:highwick, :boxship),
]

pub fn Traffic.new(edit harbor: Harbor) -> Traffic {
  proved require harbor.fleet.is_empty()
  claim result.agrees_with(harbor) and harbor.has_same_water(old harbor)
  claim every own in result.voyages { own.passage is none and own.barred_since is none }

  var traffic = Traffic { trades: Port.all.map(trade.first_trade) }
  for (port, kind) in first_fleet {
    invariant traffic.agrees_with(harbor) and harbor.has_same_water(old harbor)
    invariant every own in traffic.voyages { own.passage is none and own.barred_since is none }

    booking = traffic.book(port, kind) else continue
    voyage = booking.voyage(booking.anchorages[0], :anchored, harbor.now)
    ship = Ship { draft: kind.laden, plan: Plan.resting(voyage.anchorage) }
    if harbor.admit(voyage.id, ship) { traffic.voyages.push(voyage) }
  }

  traffic
}

pub fn Traffic.trade(self, port: Port) -> Trade { @trades[Int(port)] }

// The ports have the same orders, and have landed the same tons.
pub spec fn Traffic.has_same_trade(self, before: Traffic) -> Bool { @trades == before.trades }

pub fn Traffic.tons_landed(self) -> Int { @trades.sum(of_port => of_port.tons) }

pub fn Traffic.find(self, id: ShipId) -> read Voyage? {
  @voyages[try @voyages.find_where(v => v.id == id)]
}

// Whether it could reach a berth, but is left without one.
pub fn Traffic.is_queuing(self, own: Voyage) -> Bool {
  if own.stage != :anchored or own.is_barred() { return false }
  k = @voyages.find_where(v => v.id == own.id) else panic("it's one of the voyages")
  berths.choices(@voyages)[k] is none
}

// The tide would let a waiting ship sail now, but its pilot won't, for the sake of another ship.
pub fn Traffic.is_holding_back(self, own: Voyage, harbor: Harbor) -> Bool {
  way = own.passage else return false
  start = harbor.now + notice
  way.departure_at(start) != :impossible
    and schedule.leaving_now(way, start, steering.company_for(own, @voyages, harbor)) is none
}

pub fn Traffic.step(edit self, edit harbor: Harbor) {
  proved require @agrees_with(harbor)
  claim @agrees_with(harbor) and harbor.has_same_water(old harbor)
  claim if (old self).has_true_targets(old harbor) { @has_true_targets(harbor) }

  // Whatever the other ships do, none of them bars a ship, or makes it give up.
  claim every own in @voyages {
    barring.is_newcomer(own, old harbor)
      or barring.follows_from_one_of(own, old @voyages, old harbor)
  }

  // No tick makes an order, or changes it for another.
  claim @trades.size == old @trades.size and every k, of_port in @trades {
    of_port.order is none or of_port.order == old @trades[k].order
  }

  spec (voyages, at_first) = (@voyages, harbor)
  if harbor.now % ticks_between_calls == 0 { @call_a_ship(edit harbor) }
  spec (called, with_newcomer) = (@voyages, harbor)
  prove every k, own in called {
    if k < voyages.size {
      own == voyages[k]
        and barring.obstacle_now(own, with_newcomer) == barring.obstacle_now(own, at_first)
    } else {
      own.stage == :approaching and barring.is_newcomer(own, at_first)
    }
  }

  @look_again_for_one(harbor)
  spec looked_over = @voyages
  @advance_all(edit harbor)
  prove every own in @voyages {
    barring.is_newcomer(own, at_first) or barring.follows_from_one_of(own, voyages, at_first)
  } by {
    prove every k in 0..looked_over.size {
      if barring.follows_from(
        own,
        looked_over[k],
        barring.obstacle_now(looked_over[k], with_newcomer),
        harbor.now,
      ) {
        barring.is_newcomer(own, at_first) or barring.follows_from_one_of(own, voyages, at_first)
      }
    } by {
      barring.follows_a_look(own, looked_over[k], called[k], with_newcomer)
      if k < voyages.size {
        prove barring.follows_from(
          own,
          voyages[k],
          barring.obstacle_now(voyages[k], at_first),
          harbor.now,
        )
      } else {
        prove barring.is_newcomer(own, at_first)
      }
    }
  }
}
