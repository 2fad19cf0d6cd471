// Words over the chart: a label for each port, which opens its survey, and a card for the ship
// under the pointer.
import shading { Vec2, vec2 }
import widgets/toasts
import ../chart/places
import ../chart/ports { Port }
import ../lens { Lens }
import ../shipping/kinds { Kind }
import ../state
import ./pointer
import ./reports

// Where on the chart each port's label goes, clear of its water and its first houses.
table label_place(port: Port, is_turned: Bool) -> Vec2 {
  :marram     | false => vec2(73, 5.5)
  :marram     | true  => vec2(113, 18)
  :highwick   | false => vec2(169, 37.5)
  :highwick   | true  => vec2(183, 21)
  :kingsreach | false => vec2(175, 72)
  :kingsreach | true  => vec2(191, 56)
  :eelfleet   | false => vec2(182, 90)
  :eelfleet   | true  => vec2(177, 88)
  :saltings   | false => vec2(70, 102.5)
  :saltings   | true  => vec2(110, 90)
}

// In a compact window, the labels make room for the title and for the buttons down the right.
table compact_label_place(port: Port) -> Vec2 {
  :marram     => vec2(79, 5.5)
  :highwick   => vec2(158, 37.5)
  :kingsreach => vec2(158, 73)
  :eelfleet   => vec2(158, 102.5)
  :saltings   => vec2(62, 102.5)
}

// style.css makes a phone's labels no larger than this.
const label_size: Vec2 = vec2(102, 28)

// Labels don't shrink with the chart, so across a tall window they keep this many pixels to a cell.
const closest_spacing = 2.9

fn label_pixel(port: Port, lens: Lens) -> Vec2 {
  if not lens.is_turned() {
    // On a small chart, a label that would hang over the edge is moved in.
    place = if lens.is_compact() { compact_label_place(port) } else { label_place(port, false) }
    margin = label_size / 2 / lens.scale()
    return lens.to_window(place.max(margin).min(places.size - margin))
  }

  var at = lens.to_window(label_place(port, true))
  at.x += (at.x - lens.window.x / 2) * max(closest_spacing / lens.scale() - 1, 0)

  // The three at the top are too wide to stand side by side, so the middle one is a line higher.
  if port == :kingsreach {
    at.y = min(at.y, lens.to_window(label_place(:highwick, true)).y - label_size.y)
  }

  at
}

pub view PortLabels() {
  <pointer.Zooming class="ports">
    for port in Port.all { <PortLabel port={port}/> }
  </pointer.Zooming>
}

view PortLabel(port: Port) {
  live at = label_pixel(port, state.lens)
  live trade = state.world.traffic.trade(port)
  live tide = reports.tide_at(state.world, port)
  live news = @trade.news
  var announced = state.world.traffic.trade(port).news

  task announce {
    restart on @news

    if reports.news(port, @announced, @news) is some(words) { toasts.show(words, duration: 8s) }
    @announced = @news
  }

  <button
    id="label-{port.name}"
    class="plain port"
    aria-expanded={state.world.survey?.port == port}
    style.left="{@at.x}px"
    style.top="{@at.y}px"
    on.click={state.open_survey(port)}
  >
    <strong><span class="swatch kind-{@trade.deepest.name}"></span>{port.title}</strong>
    <span class="figures">"{@tide} · {@trade.tons.with_commas()} t"</span>
    if @trade.order is some(kind) { <span class="order">"{kind.title} sent for"</span> }
  </button>
}

data Card { name: Text, kind: Kind, draft: Text, status: Text, at: Vec2 }

live card = card_to_show()

fn card_to_show() -> Card? {
  voyage = try state.world.traffic.find(try state.watched_ship)
  Card {
    name: voyage.name,
    kind: voyage.kind,
    draft: reports.meters(voyage.draft()),
    status: reports.status(state.world, voyage),
    at: beside(state.world.pose(voyage.id).at, state.lens),
  }
}

// style.css makes a card no larger than this.
const card_size: Vec2 = vec2(250, 100)

// In a compact window, style.css keeps each panel within this many pixels of an edge.
const compact_border: F32 = 48

// The card goes below the ship's dial if there's room, and otherwise above it. Either way it
// stays between the panels, even if its ship is out of sight.
fn beside(place: Vec2, lens: Lens) -> Vec2 {
  (ship, window, gap) = (lens.to_window(place), lens.window, lens.scale() * 6.5)
  (border, right): (F32, F32) = if lens.is_compact() {
    (compact_border, compact_border)
  } else {
    (60, 8)
  }

  panel_top = window.y - max(lens.margins().bottom, border)
  y = if ship.y + gap + card_size.y < panel_top { ship.y + gap } else { ship.y - gap - card_size.y }

  first = vec2(8, max(lens.margins().top, border))
  last = vec2(window.x - right, panel_top) - card_size
  vec2(ship.x - card_size.x / 2, y).min(last).max(first)
}

pub view ShipCard() {
  shown = @card else return

  <aside class="panel ship-card" style.left="{shown.at.x}px" style.top="{shown.at.y}px">
    <h2><span class="swatch kind-{shown.kind.name}"></span>{shown.name}</h2>
    <p class="muted">"{shown.kind.title}, drawing {shown.draft}"</p>
    <p>{shown.status}</p>
  </aside>
}

// The key to the ships' colors. Choosing a kind shades the water that's deep enough for it.
pub view KindButtons() {
  <span class="kind">"Water for"</span>
  for kind in Kind.all {
    <button
      class="ghost small kind"
      aria-label="Water for a {kind.title.lower_ascii()}"
      data-tip="Shade the water where a laden {kind.title.lower_ascii()} floats"
      aria-pressed={state.shaded_kind == kind}
      on.click={state.toggle_shading(kind)}
    >
      <span class="swatch kind-{kind.name}"></span>{reports.meters(kind.laden)}
    </button>
  }
}
