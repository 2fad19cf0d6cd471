// The page's state, and what the pointer and the buttons do to it.
import shading { Vec2, vec2 }
import extra/gestures { Motion }
import ./chart/ports { Port }
import ./lens { Lens }
import ./rules/ship { ShipId }
import ./sand/strokes { Tool }
import ./shipping/kinds { Kind }
import ./world { World }

pub table Pace | speed: F64 {
  paused       | 0.0
  steady       | 1.0
  fast         | 4.0
}

pub var world = World()
pub var lens = Lens()
pub var pace = Pace.steady
pub var shaded_kind: Kind? = Kind.boxship

// The ship that the pointer last came to. It's still watched as it sails out from under the
// pointer.
pub var watched_ship: ShipId? = none

var pointers = gestures.Pointers.new()

// The pixel that the dredger is at. It stays there when the chart moves.
var aim: Vec2? = none

pub fn advance(seconds: F64) {
  @world.point_dredger(@aim.map(pixel => @lens.to_chart(pixel)))
  @world.dredge_for(seconds)
  @world.run_for(seconds * @pace.speed)
  @world.run_survey_timer(seconds)
}

pub fn resize(window: Vec2) {
  if window != @lens.window { @lens.resize(window) }
}

// ## Buttons and keys

pub fn toggle_pace(other: Pace) {
  @pace = if @pace == other { :steady } else { other }
}

pub fn toggle_shading(kind: Kind) {
  @shaded_kind = if @shaded_kind == kind { none } else { kind }
}

pub fn choose_tool(tool: Tool) { @world.choose_tool(tool) }
pub fn undo() { @world.undo() }

// A touched ship's card would otherwise stay, and cover the survey.
pub fn open_survey(port: Port) {
  @watched_ship = none
  @world.open_survey(port)
}

pub fn close_survey() { @world.close_survey() }
pub fn choose_row(kind: Kind) { @world.choose_row(kind) }
pub fn send_for_one() { @world.send_for_one() }
pub fn cancel_order(port: Port) { @world.cancel_order(port) }

pub fn move_lens(motion: Motion) {
  to = vec2(F32(motion.x), F32(motion.y))
  @lens.drag(to - vec2(F32(motion.dx), F32(motion.dy)), to, F32(motion.scale))
}

// ## The pointer
// One pointer dredges, and two fingers or the middle button move the chart.

const middle_button = 1
const right_button = 2

fn pixel_of(event: PointerEvent) -> Vec2 { vec2(F32(event.x), F32(event.y)) }
fn place_of(event: PointerEvent) -> Vec2 { @lens.to_chart(pixel_of(event)) }

fn tool_for(event: PointerEvent, chosen: Tool) -> Tool {
  if event.button == right_button or event.shift { chosen.other() } else { chosen }
}

pub fn press(event: PointerEvent) {
  @pointers.press(event)
  at = place_of(event)

  // A finger can't hover, so it touches a ship to watch it. But a mark lies over a ship, and is
  // dug.
  @watched_ship = if event.touch and not @world.has_mark_near(at) {
    @world.ship_near(at)
  } else {
    none
  }

  if @pointers.count() > 1 or event.button == middle_button or @watched_ship is not none {
    @world.release_dredger()
    return
  }

  tool = tool_for(event, @world.dredger.tool)
  @aim = pixel_of(event)

  // A first finger waits a moment, in case it's the start of a pinch.
  @world.press_dredger(at, tool, delay: if event.touch { 0.12 } else { 0.0 })
}

pub fn move(event: PointerEvent) {
  is_dredging = @world.dredger.working is not none
  if @pointers.move(event) is some(motion) and not is_dredging { move_lens(motion) }
  if is_dredging or not event.touch { @aim = pixel_of(event) }
  if @pointers.count() == 0 { @watched_ship = @world.ship_near(place_of(event)) }
}

pub fn release(event: PointerEvent) {
  @pointers.cancel(event)
  @world.release_dredger()
}

pub fn leave(event: PointerEvent) {
  @aim = none
  if not event.touch { @watched_ship = none }
}

// A finger counts wherever on the page it lands, so a second one always stops the dredger. The
// canvas has already heard of one that's on the water, and counting it again changes nothing.
pub fn count_finger(event: PointerEvent) {
  if not event.touch { return }
  @pointers.press(PointerEvent { ..event, x: event.client_x, y: event.client_y })
  if @pointers.count() > 1 { @world.release_dredger() }
}

pub fn forget_finger(event: PointerEvent) { @pointers.cancel(event) }

// A finger on a label can be half of a pinch, but does nothing alone.
pub fn move_on_label(event: PointerEvent) {
  if @pointers.move(event) is some(motion) and motion.pointer_count > 1 { move_lens(motion) }
}

pub fn turn_wheel(event: PointerEvent) {
  event.prevent_default()
  move_lens(gestures.wheel(event, always_zooms: true))
  @aim = pixel_of(event)
}
