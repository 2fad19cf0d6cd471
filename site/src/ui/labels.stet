// Words over the chart: a label for each port, which opens its survey, and a card for the ship
// under the pointer.
import shading { Vec2, vec2 }
import widgets/toasts
import ../chart/ports { Port }
import ../layout
import ../lens { Lens }
import ../shipping/kinds { Kind }
import ../state
import ./pointer
import ./reports

pub view PortLabels() {
  <pointer.Zooming class="ports">
    for port in Port.all { <PortLabel port={port}/> }
  </pointer.Zooming>
}

view PortLabel(port: Port) {
  live at = layout.label_pixel(port, state.lens)
  live trade = state.world.traffic.trade(port)
  live tide = reports.tide_at(state.world, port)
  live news = @trade.news
  var announced = state.world.traffic.trade(port).news

  task announce {
    restart on @news

    if reports.news(port, @announced, @news) is some(words) { toasts.show(words, duration: 8s) }
    @announced = @news
  }

  <button
    id="label-{port.name}"
    class="plain port"
    aria-expanded={state.world.survey?.port == port}
    style.left="{@at.x}px"
    style.top="{@at.y}px"
    on.click={state.open_survey(port)}
  >
    <strong><span class="swatch kind-{@trade.deepest.name}"></span>{port.title}</strong>
    <span class="figures">"{@tide} · {@trade.tons.with_commas()} t"</span>
    if @trade.order is some(kind) { <span class="order">"{kind.title} sent for"</span> }
  </button>
}

data Card { name: Text, kind: Kind, draft: Text, status: Text, at: Vec2 }

live card = card_to_show()

fn card_to_show() -> Card? {
  voyage = try state.world.traffic.find(try state.watched_ship)
  Card {
    name: voyage.name,
    kind: voyage.kind,
    draft: reports.meters(voyage.draft()),
    status: reports.status(state.world, voyage),
    at: beside(state.world.pose(voyage.id).at, state.lens),
  }
}

// style.css makes a card no larger than this.
const card_size: Vec2 = vec2(250, 100)

// The card goes below the ship's dial if there's room, and otherwise above it. Either way it
// stays between the panels, even if its ship is out of sight.
fn beside(place: Vec2, lens: Lens) -> Vec2 {
  (ship, window, gap) = (lens.to_window(place), lens.window, lens.scale() * 6.5)
  panel_top = window.y - lens.layout().below_card
  y = if ship.y + gap + card_size.y < panel_top { ship.y + gap } else { ship.y - gap - card_size.y }

  first = vec2(8, lens.layout().above_card)
  last = vec2(window.x - lens.layout().right_of_card, panel_top) - card_size
  vec2(ship.x - card_size.x / 2, y).min(last).max(first)
}

pub view ShipCard() {
  shown = @card else return

  <aside class="panel ship-card" style.left="{shown.at.x}px" style.top="{shown.at.y}px">
    <h2><span class="swatch kind-{shown.kind.name}"></span>{shown.name}</h2>
    <p class="muted">"{shown.kind.title}, drawing {shown.draft}"</p>
    <p>{shown.status}</p>
  </aside>
}

// The key to the ships' colors. Choosing a kind shades the water that's deep enough for it.
pub view KindButtons() {
  <span class="kind">"Water for"</span>
  for kind in Kind.all {
    <button
      class="ghost small kind"
      aria-label="Water for a {kind.title.lower_ascii()}"
      data-tip="Shade the water where a laden {kind.title.lower_ascii()} floats"
      aria-pressed={state.shaded_kind == kind}
      on.click={state.toggle_shading(kind)}
    >
      <span class="swatch kind-{kind.name}"></span>{reports.meters(kind.laden)}
    </button>
  }
}
