import test_tabs { css }
import ./helpers {
  chosen_brushes, is_moldy, move_to, open_page, paint, saved, settle, shares, slide_to,
}

with test_tabs

test "the keys pick the brushes in the palette's order" {
  tab = open_page()
  titles = tab.texts(css(".brush .title"))
  for i, key in ["1", "2", "3", "4", "5", "s", "b", "c"] {
    tab.press(key)
    expect chosen_brushes(tab) == [titles[i]]
  }

  tab.press("g")
  expect tab.is_visible("Pause")
}

test "the keys still pick a brush just after a day is chosen" {
  tab = open_page()
  tab.focus("Lands on")
  for key in ["down", "down", "1", "s"] { tab.press(key) }
  expect chosen_brushes(tab) == ["Salt"]
  expect tab.value("Lands on") == "2"
}

test "Escape or Undo in the middle of a stroke takes back that stroke alone" {
  set_time_limit(120s)
  tab = open_page()
  paint(tab, [(170, 200)])
  for key in ["escape", "ctrl+z"] {
    move_to(tab, 310, 200)
    tab.pointer_down()
    tab.press(key)
    move_to(tab, 320, 210)
    tab.pointer_up()
    settle()
    expect is_moldy(tab, 180, 200) and not is_moldy(tab, 320, 200)
  }

  tab.press("ctrl+shift+z")
  settle()
  expect is_moldy(tab, 320, 200)
}

test "Undo during a stroke that hasn't reached the peach leaves the one before it" {
  set_time_limit(120s)
  tab = open_page()
  paint(tab, [(170, 200)])
  move_to(tab, 15, 60)
  tab.pointer_down()
  tab.press("ctrl+z")
  settle()
  expect is_moldy(tab, 180, 200)
}

test "a stroke that's taken back leaves all as it was, wherever it began and whatever it was on" {
  set_time_limit(240s)
  tab = open_page()
  tab.set_frame_rate(2)
  paint(tab, [(170, 200)])
  if each(true, false) { tab.click("Keepsake") }
  slide_to(tab, day: 3)
  before = (saved(tab), shares(tab))
  for key in ["escape", "ctrl+z"] {
    for (x, y) in [(240, 250), (15, 60)] {
      move_to(tab, x, y)
      tab.pointer_down()
      tab.press(key)
      tab.pointer_up()
      settle()
      expect (saved(tab), shares(tab)) == before
    }
  }
}

test "the help lists the keys, and closes" {
  tab = open_page()
  tab.click("How it works")
  expect tab.is_visible("Grow or pause") and tab.has_text(css("dialog"), "The cloth wipes off salt")
  tab.press("escape")
  expect not tab.is_visible("Grow or pause")
}
