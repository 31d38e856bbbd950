import test_tabs { BrowserTab, css }
import ./helpers {
  chosen_brushes, date, is_moldy, land_on, marked_days, move_to, open_page, paint, pick,
  press_button, reload, saved, share,
}

with test_tabs

test "a fresh peach can be undone, and the painting outlasts a reload" {
  set_time_limit(120s)
  tab = open_page()
  paint(tab, [(230, 250)])
  press_button(tab, "Fresh peach")
  expect not is_moldy(tab, 240, 250)
  press_button(tab, "Undo")
  reload(tab)
  expect is_moldy(tab, 240, 250)
}

test "Redo waits while a study is open, and Undo closes the study without taking back a stroke" {
  set_time_limit(120s)
  tab = open_page()
  tab.set_frame_rate(2)
  for x in [160, 320] { paint(tab, [(x, 250)]) }
  press_button(tab, "Undo")
  press_button(tab, "Mosaic")
  expect tab.is_disabled("Redo")
  tab.press("ctrl+shift+z")
  expect saved(tab)?.strokes.size == 1 and tab.attribute("Mosaic", "aria-pressed") == "true"
  press_button(tab, "Undo")
  expect saved(tab)?.strokes.size == 1 and tab.attribute("Mosaic", "aria-pressed") == "false"
  press_button(tab, "Redo")
  move_to(tab, 320, 250)
  expect tab.is_visible("Verdigris, from stroke 2, sown on day 0. Here since day 0, dawn.")
}

// The brush, its width, the day that it lands on, and the slider's date.
fn choices(tab: BrowserTab) -> List<Text> {
  widths = tab.texts(css(".segmented [aria-pressed=true]"))
  chosen_brushes(tab) + widths + [tab.value("Lands on"), date(tab)]
}

test "Fresh peach keeps the choices and the date, and a reload keeps only the painting" {
  set_time_limit(120s)
  tab = open_page()
  pick(tab, "Midnight Felt")
  tab.click("Broad")
  land_on(tab, day: 9)
  paint(tab, [(240, 250)])
  press_button(tab, "Fresh peach")
  expect share(tab, "Bare") == "100%" and marked_days(tab) == []
  expect choices(tab) == ["Midnight Felt", "Broad", "9", "Day 9, dawn"]
  press_button(tab, "Undo")
  reload(tab)
  expect marked_days(tab) == ["9"] and choices(tab) == ["Verdigris", "Medium", "0", "Day 5, dawn"]
}
