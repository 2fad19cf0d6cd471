// The page's three layouts, and where each puts the chart, the labels and a ship's card. style.css
// ends with a block for each, which places the panels.
// - A tall window, such as an upright phone's, has the chart turned so that the sea is at the
//   bottom, and fitted between the title and the dredger's panel.
// - A compact one, such as a sideways phone's or a small one on a desktop, keeps the whole chart.
//   The panels go over its fields, with the buttons down the right.
// - A roomy one has a row of buttons over the chart's top, and another over its bottom.
import shading { Vec2, vec2 }
import ./chart/places
import ./chart/ports { Port }
import ./lens { Lens }

// The pixels that the chart, and a ship's card, leave free at the window's edges. They have to
// clear the panels as style.css lays them out, and a tall window's topmost label.
pub table Layout | above_chart: F32 | below_chart: F32 | above_card: F32 | below_card: F32
    | right_of_card: F32 {
  tall    | 84 | 104 | 84 | 104 | 8
  compact | 0  | 0   | 48 | 48  | 48
  roomy   | 0  | 0   | 60 | 60  | 8
}

// The blocks of style.css make the same tests.
pub fn for_window(size: Vec2) -> Layout {
  if size.y > size.x { return :tall }
  if size.x < 960 or size.y < 540 { :compact } else { :roomy }
}

// Where on the chart each port's label goes, clear of its water, its first houses and the panels.
table label_place(layout: Layout, port: Port) -> Vec2 {
  :tall    | :marram     => vec2(113, 18)
  :tall    | :highwick   => vec2(183, 21)
  :tall    | :kingsreach => vec2(191, 56)
  :tall    | :eelfleet   => vec2(177, 88)
  :tall    | :saltings   => vec2(110, 90)
  :compact | :marram     => vec2(79, 5.5)
  :compact | :highwick   => vec2(158, 37.5)
  :compact | :kingsreach => vec2(158, 73)
  :compact | :eelfleet   => vec2(158, 102.5)
  :compact | :saltings   => vec2(62, 102.5)
  :roomy   | :marram     => vec2(73, 5.5)
  :roomy   | :highwick   => vec2(169, 37.5)
  :roomy   | :kingsreach => vec2(175, 72)
  :roomy   | :eelfleet   => vec2(182, 90)
  :roomy   | :saltings   => vec2(70, 102.5)
}

// Unless the window is roomy, style.css makes a label no larger than this.
const label_size: Vec2 = vec2(102, 28)

// Across a tall window, labels keep this many pixels to a cell.
const closest_spacing = 2.9

// The middle of a port's label. Labels don't shrink with the chart, so a small one has to move
// them.
pub fn label_pixel(port: Port, lens: Lens) -> Vec2 {
  match lens.layout() {
    :tall => spread_apart(port, lens)
    :compact | :roomy => kept_on_chart(port, lens)
  }
}

fn spread_apart(port: Port, lens: Lens) -> Vec2 {
  var at = lens.to_window(label_place(:tall, port))
  at.x += (at.x - lens.window.x / 2) * max(closest_spacing / lens.scale() - 1, 0)

  // The three at the top are too wide to stand side by side, so the middle one is a line higher.
  if port == :kingsreach {
    at.y = min(at.y, lens.to_window(label_place(:tall, :highwick)).y - label_size.y)
  }

  at
}

fn kept_on_chart(port: Port, lens: Lens) -> Vec2 {
  margin = label_size / 2 / lens.scale()
  lens.to_window(label_place(lens.layout(), port).max(margin).min(places.size - margin))
}
