// The whole estuary as it runs, with nothing of how it's drawn.
import shading { Vec2 }
import ./chart/estuary
import ./chart/places
import ./chart/ports { Port }
import ./pilot/passage { Passage }
import ./rules/bed { Bed }
import ./rules/harbor { Harbor }
import ./rules/ship { ShipId }
import ./sand/currents
import ./sand/dredger { Dredger }
import ./sand/strokes { Tool }
import ./shipping/kinds { Kind }
import ./shipping/motion { Pose }
import ./shipping/traffic { Traffic }
import ./survey/survey { Survey }
import ./survey/three_hours

// At this pace a tide takes 45 seconds.
pub const ticks_per_second = 8.0

// The page opens with ships all over the estuary, and the next fleet about to sail.
const opening_tick = 240

// The harbor moves in whole ticks, and `part_tick` is how far it is toward the next.
// `bed_version` goes up whenever sand has moved. `survey` is the one that's open.
pub type World {
  pub readonly harbor: Harbor,
  pub readonly traffic: Traffic,
  pub readonly dredger: Dredger = Dredger(),
  pub readonly bed_version: Int = 0,
  pub readonly survey: Survey? = none,
  poses: Map<ShipId, Pose> = Map(),
  part_tick: F64 = 0.0,
  sand_at_first: Int,
}
  // Nothing that the world does makes or loses a grain of sand.
  claim @harbor.bed.sand.sum() + @harbor.bed.hopper == @sand_at_first
  claim @traffic.agrees_with(@harbor) and @traffic.has_true_targets(@harbor)
  // A survey never promises water that isn't there.
  claim if @survey is some(open) { open.is_true_of(@harbor.bed, @harbor.tide) }
  // Nothing but the last use of the dredger has changed the hopper, or any cell in the same tick.
  claim @dredger.accounts_for(@harbor)
  // The painter is told whenever sand has moved.
  claim every method {
    @bed_version > old @bed_version
      or (@bed_version == old @bed_version and @harbor.bed == old @harbor.bed)
  }
  claim every method {
    @sand_at_first == old @sand_at_first and @harbor.has_same_estuary(old @harbor)
  }

// No ship is ever aground, going by the table of kinds and not by what the harbor was told.
pub proof fn floats_as_its_kind(world: World, k: Int, tick: Int) {
  require 0 <= k < world.traffic.voyages.size and tick >= world.harbor.now

  spec own = world.traffic.voyages[k]
  spec has_landed_cargo = own.stage is :moored | :outbound
  claim world.harbor.fleet.get(own.id) is some(ship)
    and world.harbor.depth(ship.plan.cell_at(tick), tick)
      >= (if has_landed_cargo { own.kind.light } else { own.kind.laden })

  if world.harbor.fleet.get(own.id) is some(ship) {
    prove ship.floats_at(world.harbor.bed, world.harbor.tide, tick)
  }
}

// No two ships lie in, or sail to, the same berth, going by the plans that the harbor has for them.
pub proof fn never_share_a_berth(world: World, earlier: Int, later: Int) {
  require 0 <= earlier < later < world.traffic.voyages.size

  spec (one, other) = (world.traffic.voyages[earlier], world.traffic.voyages[later])
  claim if one.stage is :inbound | :unloading | :moored
      and other.stage is :inbound | :unloading | :moored {
    world.harbor.fleet.get(one.id) is some(a)
      and world.harbor.fleet.get(other.id) is some(b)
      and a.plan.destination() != b.plan.destination()
  }
}

// Removing just what's marked gives the surveyed route three hours, unless rock is said to limit
// it.
pub proof fn marks_are_enough(world: World, open: Survey, dug: Bed, after: Passage) {
  require identical(world.survey, some(open)) and not open.channel.digging.meets_rock
  require three_hours.is_dug_out(dug, world.harbor.bed, open.channel.digging.marks)
  require after.steps == open.channel.way.steps
    and after.is_true_of(dug, world.harbor.tide, open.chosen.laden)
  claim after.window() >= 90

  three_hours.are_given(
    open.channel.way, open.channel.digging, world.harbor.bed, after, dug, world.harbor.tide,
    open.chosen.laden,
  )
}

pub fn World.new() -> World {
  claim result.sand_at_first == estuary.new_harbor().bed.sand.sum()

  var harbor = estuary.new_harbor()
  traffic = Traffic(edit harbor)
  var world = World { sand_at_first: harbor.bed.sand.sum() + harbor.bed.hopper, harbor, traffic }

  world.run_for(F64(opening_tick) / ticks_per_second)
  world
}

// The time in ticks, which runs smoothly between the harbor's.
pub fn World.time(self) -> F64 { F64(@harbor.now) + @part_tick }

pub fn World.run_for(edit self, seconds: F64) {
  @part_tick += seconds * ticks_per_second
  while @part_tick >= 1.0 {
    @part_tick -= 1.0
    @tick()
  }

  @move_ships(F32(seconds * ticks_per_second))
}

fn World.tick(edit self) {
  @harbor.tick()
  @traffic.step(edit @harbor)
  if @harbor.now % currents.ticks_between_sweeps == 0 and currents.sweep(edit @harbor) {
    catch_up(:sand_moved, @harbor, edit @bed_version, edit @traffic, edit @survey)
  }
}

fn World.move_ships(edit self, ticks: F32) {
  var poses = Map<ShipId, Pose>()
  for voyage in @traffic.voyages {
    var pose = @poses.get(voyage.id) else Pose { at: places.center(voyage.anchorage) }
    pose.follow(voyage, voyage.plan(@harbor), @time(), ticks)
    poses[voyage.id] = pose
  }

  @poses = poses
}

// The nearest ship whose dial would have this point inside it.
pub fn World.ship_near(self, at: Vec2) -> ShipId? {
  var nearest: ShipId? = none, least: F32 = 1
  for voyage in @traffic.voyages {
    beyond_hull = (@pose(voyage.id).at - at).length() - voyage.kind.length / 2
    if beyond_hull < least { (nearest, least) = (voyage.id, beyond_hull) }
  }

  nearest
}

pub fn World.pose(self, id: ShipId) -> Pose { @poses.get(id) else panic("every ship has a pose") }

// ## The dredger

pub fn World.choose_tool(edit self, tool: Tool) { @dredger.tool = tool }
pub fn World.point_dredger(edit self, at: Vec2?) { @dredger.point(at) }

pub fn World.press_dredger(edit self, at: Vec2, tool: Tool, delay: F64 = 0.0) {
  @dredger.press(at, tool, delay: delay)
}

// The dredger goes by the clock on the wall, so it works while the tide is paused.
pub fn World.dredge_for(edit self, seconds: F64) {
  if not @dredger.work(edit @harbor, seconds) { return }
  catch_up(:sand_moved, @harbor, edit @bed_version, edit @traffic, edit @survey)
}

pub fn World.release_dredger(edit self) {
  if @dredger.working is none { return }
  @dredger.release(@harbor)
  catch_up(:let_go, @harbor, edit @bed_version, edit @traffic, edit @survey)
}

// Takes back the last use of the dredger.
pub fn World.undo(edit self) {
  // It's all or nothing, and is refused only for a ship or for want of sand.
  claim if (old @dredger).may_undo(old @harbor) {
    @dredger.has_undone(old @dredger, @harbor, old @harbor)
  } else {
    identical(self, World { ..old self, dredger: @dredger })
      and @dredger.last_use == old @dredger.last_use
  }

  // If the tide has been held still since the use began, the bed is just as it was then.
  claim if (old @dredger).can_undo()
      and old @dredger.start is some(start)
      and start.now == @harbor.now {
    @harbor.bed == start.bed
  }

  // It never turns back the clock.
  claim @harbor.now == old @harbor.now and identical(@part_tick, old @part_tick)
  claim identical(@harbor.fleet, old @harbor.fleet) and identical(@poses, old @poses)
  claim @traffic.has_same_trade(old @traffic)

  if not @dredger.undo(edit @harbor) { return }
  catch_up(:undone, @harbor, edit @bed_version, edit @traffic, edit @survey)
}

// ## Keeping up with the sand

// Finding routes is too slow to do for every stroke or current. So that waits until the dredger is
// let go or undone, and then the dials show at once what the work has done.
table Change | moves_sand: Bool | needs_routes: Bool {
  sand_moved | true             | false
  let_go     | false            | true
  undone     | true             | true
}

// Brings all that depends on the sand up to date. It's given the world's fields, since the world's
// claims don't hold again until it's done.
fn catch_up(
  change: Change,
  harbor: Harbor,
  edit bed_version: Int,
  edit traffic: Traffic,
  edit survey: Survey?,
) {
  if change.moves_sand {
    bed_version += 1
    traffic.review_obstacles(harbor)
  }

  if change.needs_routes { traffic.look_again_for_all(harbor) }
  if edit survey is some(open) {
    if change.needs_routes {
      open.search(harbor.bed, harbor.tide)
    } else {
      open.sound(harbor.bed, harbor.tide)
    }
  }
}

// ## A port's survey
// A survey changes nothing in the estuary.

pub fn World.open_survey(edit self, port: Port) {
  claim identical(self, World { ..old self, survey: @survey })

  @survey = Survey(port, @harbor.bed, @harbor.tide)
}

pub fn World.close_survey(edit self) {
  claim identical(self, World { ..old self, survey: @survey })

  @survey = none
}

pub fn World.choose_row(edit self, kind: Kind) {
  claim identical(self, World { ..old self, survey: @survey })

  if edit @survey is some(open) { open.choose(kind, @harbor.bed, @harbor.tide) }
}

// It finds the open survey's routes afresh when they're due. Like the dredger, it goes by the clock
// on the wall.
pub fn World.run_survey_timer(edit self, seconds: F64) {
  claim identical(self, World { ..old self, survey: @survey })

  if edit @survey is some(open) { open.search_if_due(seconds, @harbor.bed, @harbor.tide) }
}

pub fn World.has_mark_near(self, at: Vec2) -> Bool {
  open = @survey else return false
  places.cells_around(at, 2).any(cell => open.channel.digging.marks.has(cell))
}

// Makes the chosen kind the surveyed port's next ship, unless it's barred.
pub fn World.send_for_one(edit self) {
  claim identical(self, World { ..old self, traffic: @traffic })
    and @traffic.voyages == old @traffic.voyages
  claim if @survey is some(open) and open.channel.way.window() > 0 {
    @traffic.has_ordered(open.port, open.chosen, old @traffic)
  } else {
    identical(self, old self)
  }

  if @survey is some(open) and open.window(open.chosen) > 0 {
    @traffic.send_for(open.port, open.chosen)
  }
}

pub fn World.cancel_order(edit self, port: Port) { @traffic.send_for(port, none) }
