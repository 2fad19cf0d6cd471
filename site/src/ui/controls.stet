// The buttons, and the keys that do the same.
import icons { Icon }
import extra/gestures
import widgets/shortcuts { Command }
import ../rules/bed { hopper_capacity }
import ../state { Pace }
import ./advice
import ./survey_panel

pub type CommandId = scoop | dump | undo | pause | hurry | close_survey | help

pub const commands: List<Command<CommandId>> = [
  Command { id: CommandId.scoop, label: "Scoop", keys: "s" },
  Command { id: CommandId.dump, label: "Dump", keys: "d" },
  Command { id: CommandId.undo, label: "Undo", keys: "mod+z" },
  Command { id: CommandId.pause, label: "Pause the tide", keys: "p" },
  Command { id: CommandId.hurry, label: "Hurry the tide", keys: "f" },
  Command { id: CommandId.close_survey, label: "Close the survey", keys: "escape" },
  Command { id: CommandId.help, label: "How it works", keys: "?" },
]

var listener = shortcuts.Listener()

live tool = state.world.dredger.tool
live can_undo = state.world.dredger.can_undo()
live percent_full = (state.world.harbor.bed.hopper * 100).ceil_div(hopper_capacity)
live current_advice = advice.advice(state.world)

pub fn hear_key(event: KeyEvent) {
  if @listener.press(event, commands) is some(id) and not event.repeat { obey(id) }

  // No button has a use for the chart's keys, so they work wherever the focus is.
  (for_chart, window) = (KeyEvent { ..event, target_is_self: true }, state.lens.window)
  if gestures.key(for_chart, F64(window.x), F64(window.y)) is some(motion) {
    state.move_lens(motion)
  }
}

fn obey(id: CommandId) {
  match id {
    :scoop => state.choose_tool(:scoop)
    :dump => state.choose_tool(:dump)
    :undo => state.undo()
    :pause => state.toggle_pace(:paused)
    :hurry => state.toggle_pace(:fast)
    :close_survey => survey_panel.close()
    :help => state.show_help(true)
  }
}

pub view DredgerPanel() {
  <section class="panel dredger" aria-label="Dredger">
    <p role="status" class.danger={@current_advice.is_warning}>{@current_advice.text}</p>
    <div class="segmented">
      <button aria-pressed={@tool == :scoop} on.click={obey(:scoop)}>
        <Icon name={icons.shovel}/>"Scoop"
      </button>
      <button aria-pressed={@tool == :dump} on.click={obey(:dump)}>
        <Icon name={icons.arrow_down_to_line}/>"Dump"
      </button>
    </div>
    <button class="ghost undo" disabled={not @can_undo} on.click={obey(:undo)}>
      <Icon name={icons.undo_2}/>"Undo"
    </button>
    <div class="hopper">
      <span>"Hopper {@percent_full}%"</span>
      <progress aria-label="Hopper" max="100" value={@percent_full}></progress>
    </div>
  </section>
}

pub view TimeButtons() {
  <button
    class="ghost icon"
    aria-label="Pause the tide"
    data-tip="Pause the tide"
    data-tip-keys="P"
    aria-pressed={state.pace == Pace.paused}
    on.click={obey(:pause)}
  >
    <Icon name={icons.pause}/>
  </button>
  <button
    class="ghost icon"
    aria-label="Hurry the tide"
    data-tip="Hurry the tide"
    data-tip-keys="F"
    aria-pressed={state.pace == Pace.fast}
    on.click={obey(:hurry)}
  >
    <Icon name={icons.fast_forward}/>
  </button>
  <button
    class="ghost icon"
    aria-label="How it works"
    data-tip="How it works"
    on.click={obey(:help)}
  >
    <Icon name={icons.circle_question_mark}/>
  </button>
}
