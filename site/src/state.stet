// The page's state, and the changes that ui/pointer.stet and the buttons make to it.
import shading { Vec2, vec2 }
import extra/gestures { Motion }
import ./chart/ports { Port }
import ./lens { Lens }
import ./rules/ship { ShipId }
import ./sand/strokes { Tool }
import ./shipping/kinds { Kind }
import ./world { World }

pub table Pace | speed: F64 {
  paused       | 0.0
  steady       | 1.0
  fast         | 4.0
}

pub var world = World()
pub var lens = Lens()
pub var pace = Pace.steady
pub var shaded_kind: Kind? = Kind.boxship
pub var shows_help = false

// The ship that the pointer last came to. It's still watched as it sails out from under the
// pointer.
pub var watched_ship: ShipId? = none

// The pixel that the dredger is at. It stays there when the chart moves.
var aim: Vec2? = none

pub fn advance(seconds: F64) {
  @world.point_dredger(@aim.map(pixel => @lens.to_chart(pixel)))
  @world.dredge_for(seconds)
  @world.run_for(seconds * @pace.speed)
  @world.run_survey_timer(seconds)
}

pub fn resize(window: Vec2) {
  if window != @lens.window { @lens.resize(window) }
}

pub fn move_lens(motion: Motion) {
  to = vec2(F32(motion.x), F32(motion.y))
  @lens.drag(to - vec2(F32(motion.dx), F32(motion.dy)), to, F32(motion.scale))
}

// ## Buttons and keys

pub fn toggle_pace(other: Pace) {
  @pace = if @pace == other { :steady } else { other }
}

pub fn toggle_shading(kind: Kind) {
  @shaded_kind = if @shaded_kind == kind { none } else { kind }
}

pub fn show_help(is_shown: Bool) { @shows_help = is_shown }
pub fn choose_tool(tool: Tool) { @world.choose_tool(tool) }
pub fn undo() { @world.undo() }

// A touched ship's card would otherwise stay, and cover the survey.
pub fn open_survey(port: Port) {
  @watched_ship = none
  @world.open_survey(port)
}

pub fn close_survey() { @world.close_survey() }
pub fn choose_row(kind: Kind) { @world.choose_row(kind) }
pub fn send_for_one() { @world.send_for_one() }
pub fn cancel_order(port: Port) { @world.cancel_order(port) }

// ## The pointer

pub fn aim_at(pixel: Vec2?) { @aim = pixel }
pub fn watch(ship: ShipId?) { @watched_ship = ship }

pub fn press_dredger(pixel: Vec2, tool: Tool, delay: F64) {
  @aim = pixel
  @world.press_dredger(@lens.to_chart(pixel), tool, delay: delay)
}

pub fn release_dredger() { @world.release_dredger() }
