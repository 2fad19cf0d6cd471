import test_tabs { css }
import ../helpers/browsing { open_in }

test "the help explains surveys and Undo, and speaks of touches just on a touch screen"
    with test_tabs {
  set_time_limit(8m)
  has_touch_screen = each(true, false)
  tab = open_in(740, 360, has_touch_screen: has_touch_screen)
  tab.click("How it works")
  for words in ["a port's label for its survey", "Green marks show what to dig", "Send for one"] {
    expect tab.has_text(css(".help"), words)
  }

  expect tab.has_text(css(".help"), "Undo takes back the last use of the dredger")
  for words in ["Touch a port's label", "two fingers", "touch a ship"] {
    expect tab.has_text(css(".help"), words) == has_touch_screen
  }

  for words in ["Press", "Scroll", "keys", "point at", "Close the survey", "Ctrl"] {
    expect tab.has_text(css(".help"), words) == not has_touch_screen
  }
}
