// What the mouse, the wheel and fingers do. One pointer on the chart dredges, and the middle button
// moves the chart. This is all that a pinch does:
// - A second finger stops the dredger, wherever on the page either one lands.
// - Fingers on the chart or on a port's label move and zoom the chart. One on a panel only counts.
// - It never magnifies the page, unless the help is open.
import shading { Vec2, vec2 }
import extra/gestures
import ../sand/strokes { Tool }
import ../state

const middle_button = 1
const right_button = 2

// A first finger waits this many seconds before it digs, in case it's the start of a pinch.
const finger_delay = 0.12

// Each pointer that's down on the chart, and each finger that's down anywhere else.
var pointers = gestures.Pointers.new()

// ## The elements that listen
// A pointer comes down either on the chart or on something over it, and is counted there.

// The whole page. It hears every pointer go, since a finger's panel may have gone first.
pub view Main(children: view(), ...main) {
  <main
    ...
    on.pointerup={@pointers.cancel(event)}
    on.pointercancel={@pointers.cancel(event)}
    on.wheel={stop_trackpad_magnifying(event)}
  >
    children()
  </main>
}

pub view Chart(...canvas) {
  <canvas
    ...
    on.pointerdown={press(event)}
    on.pointermove={move(event)}
    on.pointerup={state.release_dredger()}
    on.pointercancel={state.release_dredger()}
    on.pointerleave={leave(event)}
    on.wheel={turn_wheel(event)}
    on.contextmenu={event.prevent_default()}
  ></canvas>
}

// All the rest of the page goes in this.
pub view OverChart(children: view()) {
  <div class="over-chart" on.pointerdown={if event.touch { count(event) }}>
    children()
  </div>
}

// The ports' labels go in this too, so that the wheel and a pinch zoom over them.
pub view Zooming(children: view(), ...div) {
  <div ... on.wheel={turn_wheel(event)} on.pointermove={follow(event, drags_alone: false)}>
    children()
  </div>
}

// ## Counting and following

// An event is measured from its handler's element, and a pinch may span two of those.
fn in_window(event: PointerEvent) -> PointerEvent {
  PointerEvent { ..event, x: event.client_x, y: event.client_y }
}

fn count(event: PointerEvent) {
  @pointers.press(in_window(event))
  if @pointers.count() > 1 { state.release_dredger() }
}

// A pinch always moves the chart, and one pointer only does if it `drags_alone`.
fn follow(event: PointerEvent, drags_alone: Bool = true) {
  motion = @pointers.move(in_window(event)) else return
  if drags_alone or motion.pointer_count > 1 { state.move_lens(motion) }
}

// ## On the chart

fn pixel_of(event: PointerEvent) -> Vec2 { vec2(F32(event.x), F32(event.y)) }
fn place_of(event: PointerEvent) -> Vec2 { state.lens.to_chart(pixel_of(event)) }

fn tool_for(event: PointerEvent, chosen: Tool) -> Tool {
  if event.button == right_button or event.shift { chosen.other() } else { chosen }
}

fn press(event: PointerEvent) {
  // A finger can't hover, so it touches a ship to watch it. But a mark lies over a ship, and is
  // dug.
  at = place_of(event)
  may_watch = event.touch and not state.world.has_mark_near(at)
  state.watch(if may_watch { state.world.ship_near(at) } else { none })

  count(event)
  if @pointers.count() > 1 or event.button == middle_button or state.watched_ship is not none {
    state.release_dredger()
    return
  }

  tool = tool_for(event, state.world.dredger.tool)
  state.press_dredger(pixel_of(event), tool, if event.touch { finger_delay } else { 0.0 })
}

fn move(event: PointerEvent) {
  is_dredging = state.world.dredger.working is not none
  follow(event, drags_alone: not is_dredging)
  if is_dredging or not event.touch { state.aim_at(pixel_of(event)) }
  if @pointers.count() == 0 { state.watch(state.world.ship_near(place_of(event))) }
}

fn leave(event: PointerEvent) {
  state.aim_at(none)
  if not event.touch { state.watch(none) }
}

fn turn_wheel(event: PointerEvent) {
  event.prevent_default()
  state.move_lens(gestures.wheel(event, always_zooms: true))
  state.aim_at(pixel_of(event))
}

// ## Keeping the page its own size
// pointer.css keeps fingers from magnifying it, except over the help.

// A trackpad's pinch comes as the wheel with Ctrl held.
fn stop_trackpad_magnifying(event: PointerEvent) {
  if event.ctrl and not state.shows_help { event.prevent_default() }
}

// No pinch could shrink the page once the help has gone, so this does it then.
pub view BackToSize() {
  if not state.shows_help {
    <meta name="viewport" content="width=device-width, initial-scale=1, maximum-scale=1"/>
  }
}
