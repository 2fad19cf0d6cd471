import shading { vec2 }
import test_tabs { BrowserTab, wait }
import ../chart/ports { Port }
import ../helpers/browsing {
  brightness, choose_row, color, color_of_place, draw, hold, is_marked, is_open_water, is_outlined,
  is_red, is_water, open_estuary, open_survey, twin_after,
}

test "each cell to dig has a mark, which is larger and brighter the more must go" {
  var world = World()
  expect mark_discs(world).is_empty() and surveyed(world).is_empty()

  world.open_survey(:marram)
  depths = world.survey?.channel.digging.marks else panic("it's open")
  drawn = mark_discs(world).map(mark => {
    (depths[places.cell_under(mark.center) else panic("it's on the chart")], mark)
  })

  expect drawn.size == 23 and mark_dots(world, 5).size == 23
  expect mark_dots(world, 5).all(dot => dot.width < 0.7) and mark_dots(world, 2.4).is_empty()
  for (depth, mark) in drawn {
    for (other_depth, other) in drawn {
      expect (depth > other_depth) == (mark.width > other.width and mark.color.g > other.color.g)
    }
  }
}

fn is_on(arc: Arc, turns: F32) -> Bool { arc.from <= turns <= arc.from + arc.span }

test "an outline goes all round the marks, and never across them" {
  var world = World()
  world.open_survey(each(Port.all))
  world.choose_row(:boxship)
  (discs, arcs) = (mark_discs(world), overlay.outline(mark_discs(world), 0))
  for disc in discs {
    for k in 0..60 {
      turns = (F32(k) + 0.5) / 60
      at = overlay.on_circle(disc.center, disc.width / 2, turns)
      is_drawn = arcs.any(arc => arc.center == disc.center and is_on(arc, turns))
      inside = discs
        .filter(other => other != disc)
        .map(other => other.width / 2 - (at - other.center).length())
      if inside.any(depth => depth > 0.001) { expect not is_drawn }
      if inside.all(depth => depth < -0.001) { expect is_drawn }
    }
  }
}

// The green in the brightest pixel of the outline, north of each of the bar's nine cells.
fn outline_of_highwicks_bar(tab: BrowserTab) -> List<Int> {
  draw(tab)
  var greens = List<Int>()
  for k in 0..9 {
    column = List.filled_by(8, up => color(tab, 139.5 + F64(k), 25.7 - F64(up) * 0.2))
    if column.filter(is_marked).map(seen => seen.g).max() is some(green) { greens.push(green) }
  }

  greens
}

test "a survey's route and marks are drawn, and the marks go as they're dug" with test_tabs {
  set_time_limit(8m)
  var twin = World()
  twin.open_survey(:highwick)
  on_route = surveyed(twin)[20].center
  tab = open_estuary()
  tab.press("p")
  expect outline_of_highwicks_bar(tab).is_empty() and color_of_place(tab, on_route).r < 110

  open_survey(tab, :highwick)
  greens = outline_of_highwicks_bar(tab)
  expect greens.size >= 8 and color_of_place(tab, on_route).r > 150
  expect is_red(color(tab, 142.5, 26.5)) and not is_marked(color(tab, 150.5, 26.5))
  expect greens[3] > greens[greens.size - 1]

  hold(tab, vec2(142.5, 26.5), 1s)
  hold(tab, vec2(145.5, 26.5), 500ms)
  expect outline_of_highwicks_bar(tab).is_empty() and color_of_place(tab, on_route).r > 150
}

test "a bar, and the ships on it, show through its marks" with test_tabs {
  set_time_limit(8m)
  var twin = twin_after(0.5)
  twin.open_survey(:eelfleet)
  twin.choose_row(:boxship)
  on_ships =
    twin.traffic.voyages.map(ship => twin.pose(ship.id).at).filter(at => twin.has_mark_near(at))
  on_the_bar = List.filled_by(12, k => vec2(130.5 + F32(k), 89.5))
  expect on_ships.size == 2 and on_the_bar.all(at => twin.has_mark_near(at))

  tab = open_estuary()
  tab.press("p")
  draw(tab)
  decks = on_ships.map(at => color_of_place(tab, at))
  open_survey(tab, :eelfleet)
  choose_row(tab, :boxship)
  draw(tab)
  for at in on_the_bar {
    expect is_open_water(color_of_place(tab, at)) and is_outlined(tab, at - vec2(0, 1), 1.7)
  }

  for k, at in on_ships {
    seen = color_of_place(tab, at)
    expect not is_water(seen) and (brightness(seen) - brightness(decks[k])).abs() < 15
  }
}

test "even a faint mark shows by night, until the survey is closed" with test_tabs {
  set_time_limit(8m)
  tab = open_estuary()
  tab.press("f")
  wait(36s)
  open_survey(tab, :saltings)
  choose_row(tab, :coaster)
  draw(tab)
  expect brightness(color(tab, 60, 3)) < 150 and is_outlined(tab, vec2(56.5, 76.5), 1.1)

  tab.press("escape")
  draw(tab)
  expect not is_outlined(tab, vec2(56.5, 76.5), 1.1)
}
