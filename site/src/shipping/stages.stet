// Moves each voyage on to its next stage, when the time has come or the ship can sail.
part of traffic

fn Traffic.advance_all(edit self, edit harbor: Harbor) {
  proved require @agrees_with(harbor)
  claim @agrees_with(harbor) and harbor.has_same_water(old harbor)
  claim every own in @voyages { barring.follows_from_one_of(own, old @voyages, old harbor) }
  claim if (old self).has_true_targets(old harbor) { @has_true_targets(harbor) }

  spec (voyages, at_first) = (@voyages, harbor)
  for k in reverse 0..@voyages.size {
    invariant @agrees_with(harbor) and harbor.has_same_water(at_first) and k <= @voyages.size
    invariant if (old self).has_true_targets(at_first) { @has_true_targets(harbor) }
    invariant every left in 0..k {
      @voyages[left] == voyages[left]
        and harbor.fleet.get(voyages[left].id) == at_first.fleet.get(voyages[left].id)
    }

    invariant every done in k..@voyages.size {
      barring.follows_from_one_of(@voyages[done], voyages, at_first)
    }

    prove barring.obstacle_now(@voyages[k], harbor) == barring.obstacle_now(voyages[k], at_first)
    @advance(k, edit harbor)
  }
}

fn Traffic.advance(edit self, k: Int, edit harbor: Harbor) {
  proved require @agrees_with(harbor)
  spec before = old @voyages[k]
  claim if (old self).has_true_targets(old harbor) { @has_true_targets(harbor) }
  claim @agrees_with(harbor)
  claim harbor.differs_only_in(old harbor, before.id, harbor.fleet.get(before.id))
  claim if harbor.fleet.has(before.id) {
    @voyages == (old @voyages).with_item_at(k, @voyages[k])
      and barring.follows_from(
        @voyages[k],
        before,
        barring.obstacle_now(before, old harbor),
        harbor.now,
      )
  } else {
    @voyages == (old @voyages)[..k] + (old @voyages)[k + 1..]
  }

  now = harbor.now

  // Its last look may be old, since the pilot is shared, so a ship gets another before it gives up.
  if @voyages[k].stage == :anchored and @voyages[k].is_out_of_patience(now) {
    @look_again(k, harbor)
  }

  has_arrived = now >= @voyages[k].plan(harbor).end() + notice
  match @voyages[k].stage {
    :anchored if @voyages[k].is_out_of_patience(now) => @give_up(k, now)
    :anchored => @sail_if_able(k, :inbound, edit harbor)
    :moored => @sail_if_able(k, :outbound, edit harbor)
    :giving_up => @sail_if_able(k, :leaving, edit harbor)
    :approaching if has_arrived => @voyages[k].begin(:anchored, now)
    :inbound if has_arrived => @voyages[k].begin(:unloading, now)
    :unloading if now - @voyages[k].stage_since >= voyage.unloading_ticks =>
      @finish_unloading(k, edit harbor)
    :outbound | :leaving if has_arrived => @see_off(k, edit harbor)
    else => return
  }
}

fn Traffic.sail_if_able(edit self, k: Int, next: Stage, edit harbor: Harbor) {
  proved require (next == :inbound) == (@voyages[k].stage == :anchored)
    and next is not :unloading | :moored
  spec before = old @voyages[k]

  // A ship only sails for the berth that's its own choice.
  claim if before.stage == :anchored and @voyages[k].stage != :anchored {
    berths.choices(old @voyages)[k] == @voyages[k].berth
  }

  claim if (old self).agrees_with(old harbor)
      and before.is_waiting()
      and Voyage { ..before, stage: next }.draft() == before.draft() {
    @agrees_with(harbor)
      and (if (old self).has_true_targets(old harbor) { @has_true_targets(harbor) })
  }

  if @voyages[k].passage?.departure_at(harbor.now + notice) is none | some(:impossible) { return }
  if next == :inbound and berths.choices(@voyages)[k] != @voyages[k].berth { return }
  company = steering.company_for(@voyages[k], @voyages, harbor)
  if @voyages[k].try_to_sail(edit harbor, company) { @voyages[k].begin(next, harbor.now) }
}

fn Traffic.give_up(edit self, k: Int, now: Int) {
  edit own = @voyages[k]
  own.begin(:giving_up, now)
  @trades[Int(own.port)].lose(own.kind)
}

fn Traffic.finish_unloading(edit self, k: Int, edit harbor: Harbor) {
  proved require @agrees_with(harbor) and @voyages[k].stage == :unloading
  claim @agrees_with(harbor)
  claim if (old self).has_true_targets(old harbor) { @has_true_targets(harbor) }

  edit own = @voyages[k]
  if not harbor.lighten(own.id, own.kind.light) { panic("a ship in its berth has arrived") }
  own.begin(:moored, harbor.now)
  @trades[Int(own.port)].land(own.kind)
}

fn Traffic.see_off(edit self, k: Int, edit harbor: Harbor) {
  proved require @agrees_with(harbor)
  claim @agrees_with(harbor) and harbor.differs_only_in(old harbor, old @voyages[k].id, none)
  claim @voyages == (old @voyages)[..k] + (old @voyages)[k + 1..]

  if not harbor.dismiss(@voyages.remove(k).id) { panic("a ship at the sea's edge has arrived") }
}
