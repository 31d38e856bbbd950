import test_tabs { BrowserTab, css, wait }
import ./helpers { color, colors, is_moldy, open_page, paint, slide_to }

with test_tabs

fn date(tab: BrowserTab) -> Text { tab.texts(css(".date"))[0] }

// This stretch crosses the edge of the colony on day 5.
fn across_the_edge(tab: BrowserTab) -> List<(Int, Int, Int)> { colors(tab, 260, 250, count: 30) }

test "the slider grows a colony and takes it back, and each day always looks the same" {
  set_time_limit(120s)
  tab = open_page()
  paint(tab, [(240, 250)])
  fifth_day = across_the_edge(tab)
  expect is_moldy(tab, 255, 250) and not is_moldy(tab, 310, 250)
  slide_to(tab, day: 14)
  expect date(tab) == "Day 14, dawn" and is_moldy(tab, 310, 250)
  slide_to(tab, day: 5)
  expect across_the_edge(tab) == fifth_day
  slide_to(tab, day: 0)
  expect not is_moldy(tab, 255, 250)
  slide_to(tab, day: 5)
  expect across_the_edge(tab) == fifth_day
}

test "Grow plays a day each second, stops at the end, and can replay" {
  set_time_limit(120s)
  tab = open_page()
  tab.set_frame_rate(5)
  slide_to(tab, day: 11)
  tab.click("Grow")
  wait(1.7s)
  tab.click("Pause")
  wait(3s)
  expect date(tab).starts_with("Day 12,")
  tab.click("Grow")
  wait(3s)
  expect date(tab) == "Day 14, dawn"
  tab.click("Replay")
  wait(1.7s)
  expect date(tab).starts_with("Day 1,")
}

test "taking hold of the slider stops the playing" {
  tab = open_page()
  tab.click("Grow")
  slide_to(tab, day: 2)
  wait(2s)
  expect date(tab) == "Day 2, dawn" and tab.is_visible("Grow")
}
