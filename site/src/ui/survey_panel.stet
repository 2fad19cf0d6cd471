// The open survey: a row for each kind of ship, and what to dig for the chosen one.
import icons { Icon }
import ../chart/ports { Port }
import ../shipping/kinds { Kind }
import ../state
import ./reports

// `windows` has one for each kind.
data Figures { port: Port, chosen: Kind, windows: List<Int>, to_dig: Text }

live figures = state.world.survey.map(open => Figures {
  port: open.port,
  chosen: open.chosen,
  windows: Kind.all.map(kind => open.window(kind)),
  to_dig: reports.to_dig(open.channel.digging),
})

// The focus goes back to the label that opened it.
pub fn close() {
  port = state.world.survey?.port else return
  state.close_survey()
  Window.focus("label-{port.name}")
}

pub view SurveyPanel() {
  shown = @figures else return

  <section
    key={shown.port}
    class="panel survey"
    aria-label="Survey of {shown.port.title}"
    tabindex="-1"
    autofocus
  >
    <h2>{shown.port.title}</h2>
    <div class="rows">
      for kind in Kind.all {
        <button class="ghost" aria-pressed={shown.chosen == kind} on.click={state.choose_row(kind)}>
          <strong><span class="swatch kind-{kind.name}"></span>{kind.title}</strong>
          <span class="window">{reports.time_open(shown.windows[Int(kind)])}</span>
        </button>
      }
    </div>
    <p>{shown.to_dig}</p>
    <div class="orders">
      <button
        class="primary"
        disabled={shown.windows[Int(shown.chosen)] == 0}
        on.click={state.send_for_one()}
      >
        "Send for one"
      </button>
      if state.world.traffic.trade(shown.port).order is not none {
        <button class="ghost" on.click={state.cancel_order(shown.port)}>"Cancel"</button>
      }
    </div>
    <button class="ghost icon close" aria-label="Close the survey" on.click={close()}>
      <Icon name={icons.x}/>
    </button>
  </section>
}
