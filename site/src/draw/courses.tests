import shading { vec2 }
import test_tabs { BrowserTab, wait }
import ../looking {
  brightness, choose_row, color, color_of_place, draw, hold, is_marked, is_red, open_estuary,
  open_survey,
}

test "each cell to dig has a mark, which is larger and brighter the more must go" {
  var world = World()
  expect digging(world).is_empty() and surveyed(world).is_empty()

  world.open_survey(:marram)
  depths = world.survey?.channel.digging.marks else panic("it's open")
  drawn = digging(world).map(mark => {
    (depths[places.cell_under(mark.center) else panic("it's on the chart")], mark)
  })

  expect drawn.size == 23
  for (depth, mark) in drawn {
    for (other_depth, other) in drawn {
      expect (depth > other_depth) == (mark.width > other.width and mark.color.g > other.color.g)
    }
  }
}

fn marks_on_highwicks_bar(tab: BrowserTab) -> Int {
  draw(tab)

  // This is just north of the cells' centers, to miss the red target.
  List.filled_by(9, k => color(tab, 139.5 + F64(k), 25.7)).count(is_marked)
}

test "a survey's route and marks are drawn, and the marks go as they're dug" with test_tabs {
  set_time_limit(8m)
  var twin = World()
  twin.open_survey(:highwick)
  on_route = surveyed(twin)[20].center
  tab = open_estuary()
  tab.press("p")
  expect marks_on_highwicks_bar(tab) == 0 and color_of_place(tab, on_route).r < 110

  open_survey(tab, :highwick)
  expect marks_on_highwicks_bar(tab) >= 8 and color_of_place(tab, on_route).r > 150
  expect is_red(color(tab, 142.5, 26.5)) and not is_marked(color(tab, 150.5, 26.5))
  expect brightness(color(tab, 142.5, 27.7)) > brightness(color(tab, 147.7, 26.5)) + 20

  hold(tab, vec2(142.5, 26.5), 1s)
  hold(tab, vec2(145.5, 26.5), 500ms)
  expect marks_on_highwicks_bar(tab) == 0 and color_of_place(tab, on_route).r > 150
}

test "even a faint mark shows by night, until the survey is closed" with test_tabs {
  set_time_limit(8m)
  tab = open_estuary()
  tab.press("f")
  wait(36s)
  open_survey(tab, :saltings)
  choose_row(tab, :coaster)
  draw(tab)
  expect brightness(color(tab, 60, 3)) < 150 and is_marked(color(tab, 56.5, 76.5))

  tab.press("escape")
  draw(tab)
  expect not is_marked(color(tab, 56.5, 76.5))
}
