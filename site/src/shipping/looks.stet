// Shares the one pilot among the waiting ships. Each look finds a ship's route afresh, and at
// anchor chooses its berth.
part of traffic

// The pilot looks again when his last look is this old, since the sand and the other ships move.
const ticks_between_looks = 40

// A look is the costliest thing in a tick, so the ship whose look is oldest gets the only one.
// A ship that has none for the berth that it would sail to comes first.
fn Traffic.look_again_for_one(edit self, harbor: Harbor) {
  claim if (old self).has_true_targets(harbor) { @has_true_targets(harbor) }
  claim @voyages.size == old @voyages.size
  claim every k, before in old @voyages {
    @voyages[k] == before
      or (before.is_waiting() and barring.has_had_a_look(@voyages[k], before, harbor))
  }

  claim if (old self).agrees_with(harbor) { @agrees_with(harbor) }

  choices = berths.choices(@voyages)
  var oldest: Int? = none, greatest_age = ticks_between_looks - 1
  for k, waiting in @voyages {
    invariant if oldest is some(found) { 0 <= found < k and @voyages[found].is_waiting() }

    has_new_berth = choices[k] is some(berth) and berth != waiting.berth
    age = if waiting.looked_at is some(tick) and not has_new_berth {
      harbor.now - tick
    } else {
      Int.max_value()
    }

    if waiting.is_waiting() and age > greatest_age { (oldest, greatest_age) = (k, age) }
  }

  if oldest is some(k) { @look_again(k, harbor) }
}

pub fn Traffic.look_again_for_all(edit self, harbor: Harbor) {
  claim if (old self).has_true_targets(harbor) { @has_true_targets(harbor) }
  claim @voyages.size == old @voyages.size
  claim every k, before in old @voyages {
    if before.is_waiting() {
      barring.has_had_a_look(@voyages[k], before, harbor)
    } else {
      @voyages[k] == before
    }
  }

  claim if (old self).agrees_with(harbor) { @agrees_with(harbor) }

  for k in 0..@voyages.size {
    if @voyages[k].is_waiting() { @look_again(k, harbor) }
  }
}

// Keeps each barred ship's reason true when sand has moved. Sounding its route again is cheap, and
// the pilot only searches afresh if that has opened.
pub fn Traffic.review_obstacles(edit self, harbor: Harbor) {
  claim @voyages.size == old @voyages.size
  claim every k, before in old @voyages { barring.is_reviewed(@voyages[k], before, harbor) }
  claim @has_true_targets(harbor)
  claim if (old self).agrees_with(harbor) { @agrees_with(harbor) }

  for k in 0..@voyages.size {
    invariant every done in 0..k { @voyages[done].has_true_target(harbor.bed, harbor.tide) }

    before = @voyages[k].passage else continue
    if before.obstacle is none { continue }
    after = passage.sound(harbor.bed, harbor.tide, @voyages[k].draft(), before.steps)
    if after.obstacle is none { @look_again(k, harbor) } else { @voyages[k].passage = after }
  }
}

fn Traffic.look_again(edit self, k: Int, harbor: Harbor) {
  claim @voyages == (old @voyages).with_item_at(k, @voyages[k])
  claim barring.has_had_a_look(@voyages[k], old @voyages[k], harbor)
  claim @voyages[k].passage is some(kept)
    and kept.is_true_of(harbor.bed, harbor.tide, @voyages[k].draft())
  claim @voyages[k].has_true_target(harbor.bed, harbor.tide)
  claim if (old self).agrees_with(harbor) { @agrees_with(harbor) }

  from = @voyages[k].plan(harbor).destination()
  ways = @voyages[k].ways_alone(from, harbor.bed, harbor.tide)
  alone = if @voyages[k].stage == :anchored { @choose_berth(k, ways) } else { ways[0] }
  prove alone.has_true_target(harbor.bed, harbor.tide, @voyages[k].draft())
  way = steering.round_others(@voyages[k], alone, @voyages, harbor)
  @voyages[k].note_look(way, harbor.now)
}

// Returns the way to the berth that the ship chooses. One that's left without a berth waits for one
// that it can reach, so that it has no target.
fn Traffic.choose_berth(edit self, k: Int, ways: [Passage]) -> Passage {
  spec before = old @voyages[k]
  claim @voyages
    == (old @voyages).with_item_at(k, Voyage { ..before, within_reach: @voyages[k].within_reach })

  claim every cell: Cell {
    @voyages[k].within_reach.has(cell)
      == any way in ways { way.obstacle is none and way.end() == cell }
  }

  claim ways.has(result)
  claim if ways.any(way => way.obstacle is none) {
    result.obstacle is none
  } else {
    result.end() == before.berth and passage.ending_at(ways, before.berth) == result
  }

  open = ways.filter(way => way.obstacle is none)
  @voyages[k].within_reach = open.map(way => way.end())
  berth = berths.choices(@voyages)[k] else @voyages[k].berth
  if not open.is_empty() { return passage.ending_at(open, berth) else open[0] }
  passage.ending_at(ways, berth) else panic("a ship's berth is one of its port's")
}
