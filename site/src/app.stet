// The page: it runs the world, and has it drawn on each frame.
import browser
import gpu
import graphics
import shading { vec2 }
import widgets/toasts { ToastList }
import widgets/tooltips { Tooltips }
import ./draw/focus { Focus }
import ./draw/painter { Painter }
import ./rules/tide
import ./state
import ./ui/controls { DredgerPanel, TimeButtons }
import ./ui/help { Help }
import ./ui/labels { KindButtons, PortLabels, ShipCard }
import ./ui/pointer
import ./ui/survey_panel { SurveyPanel }

var screen: HTMLCanvasElement? = none
var has_gpu: Bool? = none

// A browser may take its GPU away, as after a long sleep, and then have none for a while.
task find_gpu {
  loop {
    @has_gpu = await gpu.start()
    if @has_gpu == true {
      await gpu.lost()
      @has_gpu = none
    }

    await sleep(2s)
  }
}

task play {
  run while @has_gpu == true and @screen is some(canvas)

  var painter = Painter(state.world)
  var last_frame = await Window.next_frame()
  loop {
    now = await Window.next_frame()

    // A hidden tab gets no frames, so the gap is limited.
    state.advance(min((now - last_frame) / 1000.0, 0.25))
    last_frame = now

    graphics.resize_to_display(canvas, most_pixels: 2_500_000)
    state.resize(vec2(F32(max(canvas.client_width, 1)), F32(max(canvas.client_height, 1))))
    painter.draw(
      canvas,
      state.world,
      state.lens,
      Focus { ship: state.watched_ship, kind: state.shaded_kind },
      now / 1000.0,
    )
  }
}

live tide_number = state.world.harbor.now / tide.period + 1
live tons_landed = state.world.traffic.tons_landed()

view Page() {
  <pointer.Main class="dark" on.keydown={controls.hear_key(event)}>
    <pointer.Chart
      role="img"
      aria-label="An estuary seen from above, where the tide covers and bares the sandbanks, and ships wait for enough water to cross them. Drag to scoop sand, and again to dump it."
      on.mount={@screen = element}
    />
    <pointer.OverChart>
      <div class="title">
        <h1>"Up on the Tide"</h1>
        <p>"Tide {@tide_number} · {@tons_landed.with_commas()} tons landed"</p>
      </div>
      if @has_gpu == false {
        <p class="panel no-gpu">"This page needs WebGPU."</p>
      } else {
        <PortLabels/>
        <SurveyPanel/>
        <ShipCard/>
        <div class="panel top-bar"><div class="kinds"><KindButtons/></div><TimeButtons/></div>
        <DredgerPanel/>
        if state.shows_help { <Help on.close={state.show_help(false)}/> }
        <pointer.BackToSize/>
      }
      <ToastList/>
      <Tooltips/>
    </pointer.OverChart>
  </pointer.Main>
}
