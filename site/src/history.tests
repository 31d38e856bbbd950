import test_tabs
import ./helpers { is_moldy, land_on, marked_days, open_page, paint, press_button, saved }

with test_tabs

test "Undo and Redo go one stroke at a time" {
  set_time_limit(120s)
  tab = open_page()
  expect tab.is_disabled("Undo") and tab.is_disabled("Redo") and tab.is_disabled("Fresh peach")
  paint(tab, [(170, 200), (170, 260)])
  paint(tab, [(310, 200)])
  press_button(tab, "Undo")
  expect is_moldy(tab, 180, 200) and not is_moldy(tab, 320, 200)
  press_button(tab, "Undo")
  expect not is_moldy(tab, 180, 200) and tab.is_disabled("Undo")
  press_button(tab, "Redo")
  expect is_moldy(tab, 180, 200) and not is_moldy(tab, 320, 200)
  paint(tab, [(240, 380)])
  expect tab.is_disabled("Redo")
}

test "Undo and Redo go by the order painted, and they and a second tab keep each stroke's day" {
  set_time_limit(120s)
  (tab, other) = (open_page(), open_page())
  for day in [9, 2] {
    land_on(tab, day)
    paint(tab, [(150 + 10 * day, 250)])
  }

  land_on(tab, day: 5)
  press_button(tab, "Undo")
  expect marked_days(tab) == ["9"] and marked_days(other) == ["9"]
  press_button(tab, "Redo")
  paint(other, [(300, 200)])
  expect saved(tab)?.strokes.map(made => made.day) == [9, 2, 0]
  expect marked_days(tab) == ["0", "2", "9"] and marked_days(other) == ["0", "2", "9"]
  expect is_moldy(other, 172, 250) and not is_moldy(other, 240, 250)
}
