import math { tau }
import shading { Vec2, direction, vec2 }
import test_tabs { BrowserTab, becomes_true, css, open_tab, wait }
import ./chart/places
import ./helpers/browsing {
  brightness, color, color_of_place, draw, hold, hopper, is_grass, is_open_water, is_red, is_sand,
  is_water, open_estuary, open_survey, point, twin_after,
}
import ./helpers/playing { cell_at, place_of, ship_named, target_of }
import ./rules/plan { Plan }
import ./shipping/motion
import ./shipping/voyage { Voyage }
import ./world { World }

with test_tabs

test "the sea is dark, the land has fields and roofs, and the tide bares one bank as it covers another" {
  set_time_limit(8m)
  tab = open_estuary()
  wait(1s)
  draw(tab)
  expect is_water(color(tab, 4, 10)) and color(tab, 4, 10).g < color(tab, 57, 51).g
  expect is_grass(color(tab, 70, 3))
  quay = color(tab, 179.2, 65)
  expect quay.r > 110 and (quay.r - quay.b).abs() < 25
  town = List.filled_by(40, k => color(tab, 181.0 + F64(k % 5), 52.0 + F64(k / 5)))
  expect town.count(seen => seen.r > seen.g + 40) >= 3
  expect is_sand(color(tab, 54, 64)) and is_water(color(tab, 132, 96))

  waders = List.filled_by(120, k => color(tab, 52.0 + F64(k % 20) * 0.3, 64.0 + F64(k / 20) * 0.3))
  expect waders.count(seen => seen.r < 150) >= 2 and waders.count(is_sand) > 80

  wait(22s)
  draw(tab)
  expect is_water(color(tab, 54, 64)) and is_sand(color(tab, 132, 96))
  expect tab.browser_messages().is_empty()
}

test "each ship is drawn where its plan has it, and one under way leaves a wake" {
  set_time_limit(8m)
  tab = open_estuary()
  wait(15s)
  draw(tab)
  twin = twin_after(16.0)
  var under_way = 0, wakes = 0
  for voyage in twin.traffic.voyages {
    pose = twin.pose(voyage.id)
    if pose.at.x < 8 { continue }

    // The middle of a container ship may be a blue box, so this looks at the after deck.
    expect not is_open_water(
      color_of_place(tab, pose.at - direction(pose.heading) * (voyage.kind.length * 0.32))
    )
    if pose.speed < 0.4 { continue }

    under_way += 1
    astern = pose.at - direction(pose.heading) * (voyage.kind.length / 2 + 0.6)
    abeam = astern + direction(pose.heading).perpendicular() * 3
    if color_of_place(tab, astern).r > color_of_place(tab, abeam).r + 8 { wakes += 1 }
  }

  expect under_way >= 5 and wakes * 2 > under_way
}

// A dial has a degree for each tick, clockwise from the top.
fn on_dial(twin: World, voyage: Voyage, tick: Int) -> Vec2 {
  twin.pose(voyage.id).at + direction(F32(tick - 90) * 0.017453) * (voyage.kind.length / 2 + 1.15)
}

test "a dial is colored at just the times when its ship can leave, and a bar in the way is marked" {
  set_time_limit(8m)
  tab = open_estuary()
  draw(tab)
  twin = twin_after(1.0)
  var open = 0, shut = 0
  for voyage in twin.traffic.voyages {
    passage = voyage.passage else continue
    if voyage.stage != :anchored
        or twin.traffic.is_queuing(voyage)
        or passage.obstacle is not none {
      continue
    }

    for tick in 0..360 by 15 {
      at = on_dial(twin, voyage, tick)
      is_hidden = twin.traffic.voyages.any(
        other => other.id != voyage.id and (twin.pose(other.id).at - at).length() < 6
      )
      if is_hidden
          or (tick - 254).abs() < 20
          or passage.departure_at(tick - 10) != passage.departure_at(tick + 10) {
        continue
      }

      if passage.departure_at(tick) == :nonstop {
        expect color_of_place(tab, at).r > 160
        open += 1
      } else if passage.departure_at(tick) == :impossible {
        expect color_of_place(tab, at).r < 140
        shut += 1
      }
    }

    // The page opened at tick 240, a second is 8 ticks, and a ship needs 6 ticks' notice.
    bead = color_of_place(tab, on_dial(twin, voyage, 254))
    expect bead.r > 210 and bead.g > 210 and bead.b > 210
  }

  expect open >= 5 and shut >= 10

  obstacles = twin.traffic.voyages.filter_map(target_of)
  expect obstacles.size >= 1 and is_red(color_of_place(tab, places.center(obstacles[0])))
}

test "a dial is dashed for passages with a pause, and a ship in a pool has one for its next bar" {
  set_time_limit(8m)
  tab = open_estuary()
  tab.press("p")
  draw(tab)
  twin = twin_after(0.5)
  waiting = ship_named(twin, "Dunlin")
  ticks = List
    .filled_by(80, k => 280 + k)
    .filter(tick => waiting.passage?.departure_at(tick) is some(:with_a_pause))
  lit = ticks.count(tick => color_of_place(tab, on_dial(twin, waiting, tick)).r > 140)
  expect ticks.size >= 40 and ticks.size * 3 < lit * 10 < ticks.size * 9

  pausing = ship_named(twin, "Avocet")
  pause = pausing.pause_at(twin.harbor.now) else panic("she's in a pool")
  expect color_of_place(tab, on_dial(twin, pausing, pause.to + 15)).r > 160
  expect color_of_place(tab, on_dial(twin, pausing, pause.to - 30)).r < 140
}

test "a browser with no GPU is told so" {
  tab = open_tab("/")
  wait(100ms)
  expect tab.is_visible("This page needs WebGPU.")
}

test "the pointer digs a pond in a bank, and the load makes an island in the shallows" {
  set_time_limit(8m)
  tab = open_estuary()
  draw(tab)
  expect is_sand(color(tab, 54, 64)) and is_water(color(tab, 124, 66))

  hold(tab, vec2(54, 64), 3s)
  draw(tab)
  expect is_water(color(tab, 54, 64))
  expect is_sand(color(tab, 59.5, 64)) and color(tab, 59.5, 64).r > 220  // That's the load's arc.

  hold(tab, vec2(124, 66), 3s)
  draw(tab)
  expect is_sand(color(tab, 124, 66))
}

test "night darkens the fields, and lights the lamps on the quay" {
  set_time_limit(8m)
  tab = open_estuary()
  draw(tab)
  by_day = color(tab, 70, 3)

  wait(145s)
  draw(tab)
  expect 15 < brightness(color(tab, 70, 3)) < brightness(by_day) / 2
  lamp = color(tab, 177.7, 56.5)
  expect lamp.r > 230 and lamp.r > lamp.b
}

fn advice(tab: BrowserTab) -> Text { tab.texts(css(".dredger p")).join("") }

test "a dump on a ship's course is refused by name, and the sand stays in the hopper" {
  set_time_limit(8m)
  tab = open_estuary()
  twin = twin_after(0.5)
  tab.click("Pause the tide")
  expect advice(tab).ends_with("can't reach Highwick. Drag over a red target to dredge a way.")
  expect tab.is_visible("Hopper 0%") and tab.attribute("Scoop", "aria-pressed") == "true"

  hold(tab, vec2(54, 64), 3s)
  expect advice(tab) == "The hopper is full. Hold down somewhere else to dump it."
  expect tab.is_visible("Hopper 100%") and tab.attribute("Dump", "aria-pressed") == "true"

  // The Avocet is a container ship, and will have little to spare on the last bar.
  course = ship_named(twin, "Avocet").plan(twin.harbor).track
  bar = places.center(
    course.first_where(cell => places.center(cell).x > 148) else panic("it stops short")
  )
  point(tab, bar)
  tab.pointer_down()
  wait(1s)
  draw(tab)
  expect advice(tab).starts_with("Refused: sand there would ground the ")
  expect is_red(color_of_place(tab, bar + vec2(0, 4.6)))
  load = hopper(tab)
  wait(3s)
  expect hopper(tab) == load and load != ["Hopper 0%"]
}

test "the keys pause and hurry the tide, choose a tool, and open the help" {
  set_time_limit(8m)
  tab = open_estuary()
  tab.press("p")
  wait(20s)
  expect tab.texts(css(".title p")) == ["Tide 1 · 0 tons landed"]

  tab.press("f")
  wait(10s)
  tons = twin_after(40.5).traffic.tons_landed()
  expect tons > 0 and tab.texts(css(".title p")) == ["Tide 2 · {tons.with_commas()} tons landed"]

  tab.press("d")
  expect advice(tab) == "The hopper is empty, so scoop some sand first."
  tab.press("?")
  expect tab.has_text(css(".dial-key"), "wait for another ship to pass")
  tab.click("Back to the water")
  expect not tab.is_visible("Back to the water")
}

test "the world carries on when the GPU comes back" {
  set_time_limit(8m)
  tab = open_estuary()
  hold(tab, vec2(54, 64), 3s)
  tab.lose_gpu()
  wait(9s)
  draw(tab)
  expect tab.is_visible("Hopper 100%")
    and is_water(color(tab, 54, 64))
    and is_sand(color(tab, 61, 64))
}

test "each port is labeled, and pointing at a ship shows its card and its route" {
  set_time_limit(8m)
  tab = open_estuary()
  tab.press("p")
  expect tab.texts(css(".port strong"))
    == ["Marram", "Highwick", "Kingsreach", "Eelfleet", "Saltings"]
  expect tab.texts(css(".port .figures")) == [
    "High in 9 h · 0 t", "High water · 0 t", "High in 11 h · 0 t", "High in 1 h · 0 t",
    "High in 10 h · 0 t",
  ]

  twin = twin_after(0.5)
  too_deep = ship_named(twin, "Fair Isle")
  route = Plan.along(0, too_deep.passage?.steps else []) else panic("it has a route")
  on_route = motion.place_at(route, 40.0)
  draw(tab)
  expect is_water(color_of_place(tab, on_route)) and color_of_place(tab, on_route).r < 110

  point(tab, place_of(twin, "Fair Isle"))
  draw(tab)
  expect tab.texts(css(".ship-card h2")) == ["Fair Isle"]
  expect tab.texts(css(".ship-card p")) == [
    "Container ship, drawing 7.2 m",
    "For Highwick. No tide will do: the marked bar has 6.5 m at the most.",
  ]
  expect color_of_place(tab, on_route).r > 150

  point(tab, vec2(56, 3))
  expect tab.count(css(".ship-card")) == 0
}

fn move_a_load(tab: BrowserTab, from: Vec2, to: Vec2, dumping: Duration) {
  tab.press("s")
  hold(tab, from, 3s)
  tab.press("d")
  hold(tab, to, dumping)
}

test "sand in all four berths puts a target on one, which the ship's card and the help explain" {
  set_time_limit(8m)
  tab = open_estuary()
  tab.press("p")
  for x in [102.5, 98.5, 94.5, 90.5] { move_a_load(tab, vec2(54, 64), vec2(F32(x), 16.5), 750ms) }
  point(tab, place_of(twin_after(0.5), "Halcyon"))
  draw(tab)
  expect tab.texts(css(".ship-card h2")) == ["Halcyon"]
  expect tab.texts(css(".ship-card p"))[1]
    == "For Marram. Its berth is too shallow: it has 5.1 m at low water."
  expect is_red(color(tab, 90.5, 16.5)) and not is_red(color(tab, 90.5, 28.5))

  tab.press("?")
  for meaning in [
    "a bar that's too shallow",
    "a berth that's too shallow",
    "a shoal that's too long",
  ] {
    expect tab.has_text(css(".dial-key"), meaning)
  }
}

// The red in each pixel down the first pool's northern side.
fn across_the_pool(tab: BrowserTab) -> List<Int> {
  List.filled_by(50, k => color(tab, 72, 43.0 + F64(k) * 0.2).r)
}

// Where the picture has gained most red over the plain one.
fn line_in(seen: [Int], plain: [Int]) -> Int {
  (gain, at) =
    List.filled_by(seen.size, k => (seen[k] - plain[k], k)).max() else panic("it's empty")
  expect gain > 40
  at
}

test "the line of deep enough water is at a ship's draft, and farther out for a shallower one" {
  set_time_limit(8m)
  tab = open_estuary()
  tab.press("p")
  tab.click("Water for a container ship")
  draw(tab)
  plain = across_the_pool(tab)

  tab.click("Water for a container ship")
  draw(tab)
  deep = line_in(across_the_pool(tab), plain)
  harbor = twin_after(0.5).harbor
  on_line = vec2(72, 43 + F32(deep) * 0.2)
  depths = [-0.7, 0.7].map(side => harbor.depth(cell_at(on_line + vec2(0, F32(side))), harbor.now))
  expect depths[0] < 720 < depths[1]

  tab.click("Water for a sailing barge")
  draw(tab)
  expect line_in(across_the_pool(tab), plain) + 4 < deep
}

test "digging at the target opens the way, and Highwick lands a container ship" {
  set_time_limit(8m)
  tab = open_estuary()
  tab.press("p")
  for x in [138, 141, 144, 147] { hold(tab, vec2(F32(x), 26.5), 500ms) }
  expect not advice(tab).contains("Highwick") and tab.count(css(".port .kind-boxship")) == 1

  tab.press("f")
  expect becomes_true(
    45s,
    () => tab.is_visible("Highwick has landed a container ship, and more will follow."),
  )
  expect tab.count(css(".port .kind-boxship")) == 2
}

// Kingsreach takes container ships, and the Jack Snipe is a freighter.
test "when a ship gives up in a ring of sand, the news names her kind and not the port's deepest" {
  set_time_limit(32m)
  tab = open_estuary()
  tab.press("p")
  anchorage = place_of(twin_after(0.5), "Jack Snipe")
  for load in 0..12 {
    bank = vec2(F32(48 + load), F32(12 + load % 3 * 4))
    move_a_load(tab, bank, anchorage + direction(F32(load) * tau / 6) * 4, 3s)
  }

  tab.press("f")
  expect becomes_true(30s, () => tab.has_text(css("body"), "given up on Kingsreach."))
  expect tab.is_visible("A freighter has given up on Kingsreach.")
}

test "README.md's first game brings the Fair Isle in, step by step" {
  set_time_limit(8m)
  (tab, chosen_row) = (open_estuary(), css(".survey [aria-pressed=true]"))
  wait(10s)
  tab.press("p")
  open_survey(tab, :highwick)
  expect tab.texts(chosen_row) == ["Container ship Barred"]

  hold(tab, vec2(142.5, 26.5), 2s)
  expect tab.has_text(chosen_row, "Open") and hopper(tab) != ["Hopper 0%"]

  tab.press("escape")
  tab.click("Dump")
  hold(tab, vec2(15, 14), 3s)
  expect hopper(tab) == ["Hopper 0%"]

  tab.press("f")
  news = "Highwick has landed a container ship, and more will follow."
  expect becomes_true(1m, () => tab.is_visible(news))
}
