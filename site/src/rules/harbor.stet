// The harbor owns the sand, the clock and every ship's plan. Other modules can only ask it for a
// change, so no pilot, dredger or current can lose a grain or put a ship aground.
import ./bed { Bed, Grains, hopper_capacity }
import ./grid { Cell }
import ./limits { Limits }
import ./plan { Plan }
import ./ship { Draft, Fleet, Ship, ShipId }
import ./tide { Tide }

pub type Harbor {
  pub readonly bed: Bed,
  pub readonly tide: Tide,
  pub readonly now: Int,
  pub readonly fleet: Fleet,
  pub readonly limits: Limits,
}
  // No ship is aground, and none will be at any later tick.
  claim every _, ship in @fleet { ship.stays_afloat(@bed, @tide, @now) }
  claim @limits.size == grid.cell_count
  claim limits.protect(@limits, @fleet, @tide, @now)
  claim limits.are_needed(@limits, @fleet, @tide, @now)
  // No change, even one that's added later, touches the tide, the rock or the amount of sand.
  claim every method { @has_same_estuary(old self) }
  // A ship that has set out keeps its draft and its plan until it arrives.
  claim every method {
    every id, ship in old @fleet {
      if ship.plan.is_under_way(old @now) { @fleet.get(id) == ship }
    }
  }

pub spec fn Harbor.has_same_estuary(self, before: Harbor) -> Bool {
  @tide == before.tide
    and @bed.floor == before.bed.floor
    and @bed.supply == before.bed.supply
    and @bed.opening_sand == before.bed.opening_sand
}

// Only the ships can have changed.
pub spec fn Harbor.has_same_water(self, before: Harbor) -> Bool {
  identical(@bed, before.bed) and identical(@tide, before.tide) and @now == before.now
}

pub fn Harbor.new(take bed: Bed, take tide: Tide) -> Harbor {
  claim result.bed == bed and result.tide == tide and result.fleet.is_empty()

  fleet = Map<ShipId, Ship>()
  Harbor { limits: limits.find(fleet, tide, 0), bed, tide, now: 0, fleet }
}

pub fn Harbor.depth(self, cell: Cell, tick: Int) -> Int { @bed.depth(@tide, cell, tick) }

pub fn Harbor.tick(edit self) {
  claim @now == old @now + 1 and @bed == old @bed and identical(@fleet, old @fleet)

  @now += 1
  @limits = limits.find(@fleet, @tide, @now)
}

// ## Ships

// Takes in a new ship. It's refused if that id is in use, so that it can't replace another.
pub fn Harbor.admit(edit self, id: ShipId, ship: Ship) -> Bool {
  claim result == (not (old @fleet).has(id) and ship.stays_afloat(@bed, @tide, @now))
  claim if result { @differs_only_in(old self, id, ship) } else { identical(self, old self) }

  not @fleet.has(id) and @enter(id, ship)
}

// The ship is at rest where the plan starts, and would have enough water at the draft that the
// harbor has for it.
pub spec fn Harbor.would_accept(self, id: ShipId, plan: Plan) -> Bool {
  @fleet.get(id) is some(ship)
    and not ship.plan.is_under_way(@now)
    and ship.plan.cell_at(@now) == plan.cell_at(@now)
    and Ship { ..ship, plan }.stays_afloat(@bed, @tide, @now)
}

// Gives a ship a new plan.
pub fn Harbor.clear_to_sail(edit self, id: ShipId, plan: Plan) -> Bool {
  claim result == (old self).would_accept(id, plan)
  claim if result {
    (old @fleet).get(id) is some(ship) and @differs_only_in(old self, id, Ship { ..ship, plan })
  } else {
    identical(self, old self)
  }

  ship = @fleet.get(id) else return false
  if ship.plan.is_under_way(@now) or ship.plan.cell_at(@now) != plan.cell_at(@now) { return false }
  @enter(id, Ship { draft: ship.draft, plan })
}

// Gives a ship that has arrived a shallower draft, for the cargo that it has landed.
pub fn Harbor.lighten(edit self, id: ShipId, draft: Draft) -> Bool {
  claim result
    == ((old @fleet).get(id) is some(ship) and ship.plan.end() <= @now and draft <= ship.draft)
  claim if result {
    (old @fleet).get(id) is some(ship) and @differs_only_in(old self, id, Ship { ..ship, draft })
  } else {
    identical(self, old self)
  }

  ship = @fleet.get(id) else return false
  ship.plan.end() <= @now and draft <= ship.draft and @enter(id, Ship { draft, plan: ship.plan })
}

// Forgets a ship that has come to the end of its plan, and left the chart.
pub fn Harbor.dismiss(edit self, id: ShipId) -> Bool {
  claim result == ((old @fleet).get(id) is some(ship) and ship.plan.end() <= @now)
  claim if result { @differs_only_in(old self, id, none) } else { identical(self, old self) }

  ship = @fleet.get(id) else return false
  if @now < ship.plan.end() { return false }
  _ = @fleet.swap_remove(id)
  @limits = limits.find(@fleet, @tide, @now)
  true
}

// Puts a ship in the fleet, if it has the water.
fn Harbor.enter(edit self, id: ShipId, take ship: Ship) -> Bool {
  proved require if @fleet.get(id) is some(before) { not before.plan.is_under_way(@now) }
  claim result == (old ship).stays_afloat(@bed, @tide, @now)
  claim if result { @differs_only_in(old self, id, old ship) } else { identical(self, old self) }

  if not ship.has_enough_water(@bed, @tide, @now) { return false }
  @fleet[id] = ship
  @limits = limits.find(@fleet, @tide, @now)
  true
}

// This id now has that ship, or none, and all else is as it was.
pub spec fn Harbor.differs_only_in(self, before: Harbor, id: ShipId, ship: Ship?) -> Bool {
  @fleet.get(id) == ship
    and @has_same_water(before)
    and every other: ShipId { other == id or @fleet.get(other) == before.fleet.get(other) }
}

// ## Sand

// Whether this much more sand in a cell would leave that ship short of water, now or later.
pub spec fn Harbor.would_ground(self, id: ShipId, cell: Cell, amount: Int) -> Bool {
  @fleet.get(id) is some(ship) and any tick: Int {
    tick >= @now
      and ship.plan.cell_at(tick) == cell
      and @tide.level(cell, tick) - (@bed.height(cell) + amount) < ship.draft
  }
}

// A ship that this much more sand would ground, if there is one.
pub fn Harbor.ship_in_the_way(self, cell: Cell, amount: Int) -> ShipId? {
  claim if result is some(id) { @would_ground(id, cell, amount) }
  claim if result is none {
    every id: ShipId { not @would_ground(id, cell, amount) }
  }

  limit = try @limits[cell]
  if @bed.height(cell) + amount > limit.height { limit.ship } else { none }
}

pub fn Harbor.scoop(edit self, cell: Cell, wanted: Grains) -> Grains {
  claim result == min(wanted, min(old @bed.sand[cell], hopper_capacity - old @bed.hopper))
  claim @bed.hopper == old @bed.hopper + result
  claim @bed.sand == (old @bed.sand).with_item_at(cell, old @bed.sand[cell] - result)
  claim identical(@fleet, old @fleet) and @now == old @now

  @bed.scoop(cell, wanted)
}

pub type Dumping = done | would_ground(ShipId)

pub fn Harbor.dump(edit self, cell: Cell, amount: Grains) -> Dumping {
  require amount <= @bed.hopper

  // It's refused exactly when it would ground a ship, and then nothing changes.
  claim match result {
    :would_ground(id) => (old self).would_ground(id, cell, amount) and identical(self, old self)
    :done => every id: ShipId { not (old self).would_ground(id, cell, amount) }
  }

  claim if result is :done {
    @bed.sand == (old @bed.sand).with_item_at(cell, old @bed.sand[cell] + amount)
      and @bed.hopper == old @bed.hopper - amount
  }

  claim identical(@fleet, old @fleet) and @now == old @now

  if @ship_in_the_way(cell, amount) is some(id) { return :would_ground(id) }
  @bed.dump(cell, amount)
  :done
}

// The currents move sand under the same rule as the dredger. Returns false if it's refused.
pub fn Harbor.wash(edit self, from: Cell, to: Cell, amount: Grains) -> Bool {
  require from != to and amount <= @bed.sand[from]
  claim result == every id: ShipId { not (old self).would_ground(id, to, amount) }
  claim result or identical(self, old self)
  claim if result {
    @bed.sand == (old @bed.sand)
      .with_item_at(from, old @bed.sand[from] - amount)
      .with_item_at(to, old @bed.sand[to] + amount)
  }

  claim @bed.hopper == old @bed.hopper
  claim identical(@fleet, old @fleet) and @now == old @now

  if @ship_in_the_way(to, amount) is not none { return false }
  @bed.shift(from, to, amount)
  true
}

// Why some dredging can't be taken back.
pub type Hindrance = washed_away | would_ground(ShipId)

// Takes back all of some dredging, or none of it. `gained` is what that gave each cell, and is
// negative where it took sand.
pub fn Harbor.take_back(edit self, gained: [Int]) -> Hindrance? {
  require gained.size == grid.cell_count and 0 <= @bed.hopper + gained.sum() <= hopper_capacity
  claim match result {
    some(hindrance) => identical(self, old self) and @is_hindered(gained, hindrance)
    none => every hindrance: Hindrance { not (old self).is_hindered(gained, hindrance) }
  }

  claim if result is none {
    @bed.hopper == old @bed.hopper + gained.sum()
      and every cell: Cell { @bed.sand[cell] == old @bed.sand[cell] - gained[cell] }
  }

  claim identical(@fleet, old @fleet) and @now == old @now

  for cell, amount in gained {
    if amount > @bed.sand[cell] { return :washed_away }
    if @ship_in_the_way(cell, -amount) is some(id) { return :would_ground(id) }
  }

  @bed.take_back(gained)
  none
}

pub spec fn Harbor.is_hindered(self, gained: [Int], hindrance: Hindrance) -> Bool {
  any cell: Cell {
    match hindrance {
      :washed_away => @bed.sand[cell] < gained[cell]
      :would_ground(id) => @would_ground(id, cell, -gained[cell])
    }
  }
}
