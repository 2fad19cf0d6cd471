// The page's state, and what the pointer and the buttons do to it.
import shading { Vec2, vec2 }
import ./lens { Lens }
import ./rules/ship { ShipId }
import ./sand/strokes { Tool }
import ./shipping/kinds { Kind }
import ./world { World }

pub table Pace | speed: F64 {
  paused       | 0.0
  steady       | 1.0
  fast         | 4.0
}

pub var world = World()
pub var lens = Lens()
pub var pace = Pace.steady
pub var shaded_kind: Kind? = Kind.boxship

// The ship that the pointer last came to. It's still watched as it sails out from under the
// pointer.
pub var watched_ship: ShipId? = none

pub fn advance(seconds: F64) {
  @world.dredge_for(seconds)
  @world.run_for(seconds * @pace.speed)
}

pub fn resize(window: Vec2) { @lens.window = window }

pub fn toggle_pace(other: Pace) {
  @pace = if @pace == other { :steady } else { other }
}

pub fn toggle_shading(kind: Kind) {
  @shaded_kind = if @shaded_kind == kind { none } else { kind }
}

pub fn choose_tool(tool: Tool) { @world.dredger.tool = tool }

fn place_of(event: PointerEvent) -> Vec2 { @lens.to_chart(vec2(F32(event.x), F32(event.y))) }

// The right button, or Shift, uses the tool that isn't chosen.
pub fn press(event: PointerEvent) {
  tool = @world.dredger.tool
  @world.dredger.press(
    place_of(event),
    if event.button == 2 or event.shift { tool.other() } else { tool },
  )
}

pub fn move(event: PointerEvent) {
  @world.dredger.point(place_of(event))
  @watched_ship = if @world.dredger.working is none {
    @world.ship_near(place_of(event))
  } else {
    none
  }
}

pub fn release() { @world.release_dredger() }

pub fn leave() {
  @world.dredger.point(none)
  @watched_ship = none
}
