import test_tabs { BrowserTab, css, wait }
import ./helpers {
  color, colors, date, is_moldy, land_on, marked_days, move_to, open_page, paint, pick, reload,
  saved, shares, slide_to,
}

with test_tabs

// This stretch crosses the edge of the colony on day 5.
fn across_the_edge(tab: BrowserTab) -> List<(Int, Int, Int)> { colors(tab, 260, 250, count: 30) }

test "the slider grows a colony and takes it back, and each day always looks the same" {
  set_time_limit(120s)
  tab = open_page()
  paint(tab, [(240, 250)])
  fifth_day = across_the_edge(tab)
  expect is_moldy(tab, 255, 250) and not is_moldy(tab, 310, 250)
  slide_to(tab, day: 14)
  expect date(tab) == "Day 14, dawn" and is_moldy(tab, 310, 250)
  slide_to(tab, day: 5)
  expect across_the_edge(tab) == fifth_day
  slide_to(tab, day: 0)
  expect not is_moldy(tab, 255, 250)
  slide_to(tab, day: 5)
  expect across_the_edge(tab) == fifth_day
}

test "Grow plays a day each second, stops at the end, and can replay" {
  set_time_limit(120s)
  tab = open_page()
  tab.set_frame_rate(5)
  slide_to(tab, day: 11)
  tab.click("Grow")
  wait(1.7s)
  tab.click("Pause")
  wait(3s)
  expect date(tab).starts_with("Day 12,")
  tab.click("Grow")
  wait(3s)
  expect date(tab) == "Day 14, dawn"
  tab.click("Replay")
  wait(1.7s)
  expect date(tab).starts_with("Day 1,")
}

test "taking hold of the slider stops the playing" {
  tab = open_page()
  tab.click("Grow")
  slide_to(tab, day: 2)
  wait(2s)
  expect date(tab) == "Day 2, dawn" and tab.is_visible("Grow")
}

test "a stroke on a later day takes the slider to its dawn, and keeps its day through a reload" {
  set_time_limit(120s)
  tab = open_page()
  clean = colors(tab, 230, 250, count: 20)
  expect tab.value("Lands on") == "0" and marked_days(tab) == []
  land_on(tab, day: 9)
  expect date(tab) == "Day 5, dawn"
  paint(tab, [(240, 250)])
  expect date(tab) == "Day 9, dawn" and is_moldy(tab, 240, 250) and not is_moldy(tab, 244, 250)
  slide_to(tab, day: 14)
  grown = across_the_edge(tab)
  expect is_moldy(tab, 255, 250) and not is_moldy(tab, 310, 250)

  reload(tab)
  expect tab.value("Lands on") == "0" and date(tab) == "Day 5, dawn" and marked_days(tab) == ["9"]
  expect colors(tab, 230, 250, count: 20) == clean
  slide_to(tab, day: 14)
  expect across_the_edge(tab) == grown
}

test "the slider stays if it's past the dawn, and marks each day that has a stroke" {
  set_time_limit(120s)
  tab = open_page()
  slide_to(tab, day: 14)
  for (day, brush) in [(13, "Salt"), (6, "Verdigris"), (0, "Bruise"), (6, "Salt")] {
    land_on(tab, day)
    pick(tab, brush)
    paint(tab, [(150 + 10 * day, 250)])
  }

  expect date(tab) == "Day 14, dawn" and marked_days(tab) == ["0", "6", "13"]
  expect saved(tab)?.strokes.map(made => made.day) == [13, 6, 0, 6]
}

test "a stroke lands on the day that was chosen when its brush went down" {
  set_time_limit(120s)
  tab = open_page()
  land_on(tab, day: 7)
  move_to(tab, 200, 250)
  tab.pointer_down()
  expect date(tab) == "Day 7, dawn"
  land_on(tab, day: 12)
  move_to(tab, 260, 250)
  tab.pointer_up()
  expect saved(tab)?.strokes.map(made => made.day) == [7] and date(tab) == "Day 7, dawn"
}

test "the keys choose from day 0 to day 13" {
  tab = open_page()
  expect tab.texts(css(".lands option")) == List.filled_by(14, day => "Day {day}")
  tab.focus("Lands on")
  for key in ["down", "down", "down", "up"] { tab.press(key) }
  tab.press_in(css("canvas"), "enter")
  expect saved(tab)?.strokes.map(made => made.day) == [2]
}

test "Grow plays on from the dawn that a stroke takes it to" {
  set_time_limit(120s)
  tab = open_page()
  tab.set_frame_rate(5)
  land_on(tab, day: 10)
  tab.click("Grow")
  paint(tab, [(240, 250)])
  wait(1.2s)
  expect date(tab).starts_with("Day 11,")
}

// What the canvas and the notebook show.
fn sight(tab: BrowserTab) -> (List<(Int, Int, Int)>, List<Text>) {
  (colors(tab, 236, 250, count: 8), shares(tab))
}

test "however fast the slider crosses dawns, and whatever is being got ready, it ends up right" {
  set_time_limit(240s)
  tab = open_page()
  for (day, brush, x) in [
    (0, "Verdigris", 190), (3, "Bruise", 240), (4, "Sulfur Moth", 242), (8, "Salt", 300),
  ] {
    land_on(tab, day)
    pick(tab, brush)
    paint(tab, [(x, 250)])
  }

  days = [2, 3, 4, 9]
  var sights = List<(List<(Int, Int, Int)>, List<Text>)>()
  for day in days {
    slide_to(tab, day)
    sights.push(sight(tab))
  }

  expect Set.of(sights).size == days.size

  // After a reload both easels have all their work to do, and each call to one takes 10 ms.
  for pause in [0ms, 4ms, 11ms, 23ms] {
    tab.reload()
    for last, day in days {
      for passed in [9, 3, 4, 2, 3] {
        tab.type("Day", "{passed * 1440}")
        wait(pause)
      }

      slide_to(tab, day)
      expect (pause, sight(tab)) == (pause, sights[last])
    }
  }
}

test "the leaves turn from green to yellow to brown, and their tips curl away" {
  tab = open_page()
  leaf = [0, 7, 14].map(day => {
    slide_to(tab, day)
    (color(tab, 340, 36), color(tab, 436, 53))
  })

  (fresh, yellow, brown) = (leaf[0].0, leaf[1].0, leaf[2].0)
  expect fresh.1 > fresh.0 + 20
  expect yellow.1 > fresh.1 + 20 and yellow.0 > yellow.1 and yellow.1 > yellow.2 + 80
  expect brown.0 > brown.1 + 30 and brown.1 < yellow.1 - 40

  // By the last day, there's only the dark where the tip was.
  expect leaf[0].1.1 > 60 and leaf[2].1.1 < 40
}
