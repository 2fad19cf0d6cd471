import shading { vec2 }
import test_tabs { BrowserTab, css, wait }
import ../helpers/browsing { choose_row, hold, hopper, label_of, open_estuary, open_survey, point }
import ../helpers/playing { to_dig }
import ../world { World }

with test_tabs

fn open_paused() -> BrowserTab {
  tab = open_estuary()
  tab.press("p")
  tab
}

fn surveyed(tab: BrowserTab) -> List<Text> { tab.texts(css(".survey h2")) }
fn chosen_row(tab: BrowserTab) -> List<Text> { tab.texts(css(".survey [aria-pressed=true]")) }
fn words_on_digging(tab: BrowserTab) -> List<Text> { tab.texts(css(".survey p")) }

test "a label opens its survey without dredging, and the figures follow the dredger" {
  set_time_limit(8m)
  tab = open_paused()
  tab.hover(label_of(:highwick))
  tab.pointer_down()
  wait(1s)
  tab.pointer_up()
  expect surveyed(tab) == ["Highwick"]
    and tab.texts(css(".survey .rows button")) == [
      "Sailing barge Open 9 h 20 min a tide", "Coaster Open 6 h 30 min a tide",
      "Freighter Open 3 h 40 min a tide", "Container ship Barred",
    ]
  expect chosen_row(tab) == ["Container ship Barred"]
    and words_on_digging(tab) == ["Up to 1.3 m to dig."]
  expect tab.is_disabled("Send for one") and tab.is_visible("Hopper 0%")
  expect tab.has_text(css(".dredger p"), "The Fair Isle can't reach Highwick.")

  // The dredger is still held down when the row is first read.
  point(tab, vec2(142.5, 26.5))
  tab.pointer_down()
  wait(1s)
  expect chosen_row(tab)[0].starts_with("Container ship Open ")
  tab.pointer_up()
  hold(tab, vec2(145.5, 26.5), 500ms)
  expect chosen_row(tab) == ["Container ship Open 3 h 20 min a tide"]
  expect words_on_digging(tab) == ["Nothing to dig."] and tab.is_enabled("Send for one")
}

test "another label replaces a survey, and Escape or its button closes it" {
  set_time_limit(8m)
  tab = open_paused()
  open_survey(tab, :saltings)
  expect chosen_row(tab) == ["Freighter Barred"]
  open_survey(tab, :marram)
  expect surveyed(tab) == ["Marram"] and words_on_digging(tab) == ["Up to 1.6 m to dig."]
  expect tab.texts(css("[aria-expanded=true] strong")) == ["Marram"]
  choose_row(tab, :freighter)
  expect chosen_row(tab) == ["Freighter Open 2 h 50 min a tide"]
  expect words_on_digging(tab) == ["Up to 0.1 m to dig."]

  // With the help over it, Escape only closes that.
  tab.press("?")
  tab.press("escape")
  expect tab.count(css(".help")) == 0 and surveyed(tab) == ["Marram"]
  hold(tab, vec2(54, 64), 250ms)
  tab.press("escape")
  expect surveyed(tab).is_empty()

  open_survey(tab, :kingsreach)
  tab.click("Close the survey")
  expect surveyed(tab).is_empty()
}

test "a survey can be opened, used and closed with the keyboard alone" {
  set_time_limit(8m)
  tab = open_paused()
  for key in ["tab", "tab", each("enter", "space")] { tab.press(key) }
  expect surveyed(tab) == ["Highwick"]
  for key in ["tab", "tab", "enter", "tab", "tab", "tab", "enter"] { tab.press(key) }
  expect tab.texts(css("#label-highwick .order")) == ["Coaster sent for"]

  for key in ["tab", "enter"] { tab.press(key) }
  expect tab.count(css(".order")) == 0
  tab.press("escape")
  expect surveyed(tab).is_empty() and tab.is_focused(label_of(:highwick))
}

test "a label shows its port's latest order until the ship is called in" {
  set_time_limit(8m)
  tab = open_paused()
  hold(tab, vec2(135.5, 89.5), 1s)
  open_survey(tab, :eelfleet)
  expect not tab.is_visible("Cancel")
  choose_row(tab, :barge)
  tab.click("Send for one")
  expect tab.texts(css(".order")) == ["Sailing barge sent for"] and tab.is_visible("Cancel")
  choose_row(tab, :freighter)
  tab.click("Send for one")
  open_survey(tab, :marram)
  expect not tab.is_visible("Cancel")
  tab.press("escape")

  // The page was paused at about tick 244, and the call is at tick 351.
  tab.press("p")
  wait(13s)
  expect tab.texts(css("#label-eelfleet .order")) == ["Freighter sent for"]
  wait(1s)
  expect tab.count(css(".order")) == 0
}

test "a drag that ends on a label opens nothing and lets go, and the wheel zooms over a label" {
  set_time_limit(8m)
  tab = open_paused()
  point(tab, vec2(72, 18))
  tab.pointer_down()
  wait(250ms)
  point(tab, vec2(73, 5.5))
  tab.pointer_up()
  load = hopper(tab)
  point(tab, vec2(54, 64))
  wait(1s)
  expect surveyed(tab).is_empty() and hopper(tab) == load

  (label, other) = (label_of(:highwick), label_of(:marram))
  (before, other_before) = (tab.bounding_box(label), tab.bounding_box(other))
  tab.scroll_by(label, 0.0, -200.0)
  expect (tab.bounding_box(label).x - before.x).abs() < 2.0
  expect tab.bounding_box(other).x < other_before.x - 50.0
}

test "while the dredger is held down beside the route, the survey finds its cut, even when paused" {
  set_time_limit(8m)
  (tab, at) = (open_paused(), vec2(142.5, 29.5))
  open_survey(tab, :highwick)
  point(tab, at)
  tab.pointer_down()
  wait(10s)

  var twin = World()
  twin.open_survey(:highwick)
  twin.press_dredger(at, :scoop)
  twin.dredge_for(10.0)
  on_the_old_route = to_dig(twin)
  twin.open_survey(:highwick)
  twin.choose_row(:boxship)
  afresh = to_dig(twin)
  expect words_on_digging(tab).first() == afresh and afresh != on_the_old_route
}
