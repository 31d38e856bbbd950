import json
import test_tabs { BrowserTab, TabStorageArea, css, wait }
import ./helpers {
  is_moldy, land_on, marked_days, move_to, open_page, paint, pick, press_button, saved, settle,
}

with test_tabs

test "Undo and Redo go one stroke at a time" {
  set_time_limit(120s)
  tab = open_page()
  expect tab.is_disabled("Undo") and tab.is_disabled("Redo") and tab.is_disabled("Fresh peach")
  paint(tab, [(170, 200), (170, 260)])
  paint(tab, [(310, 200)])
  press_button(tab, "Undo")
  expect is_moldy(tab, 180, 200) and not is_moldy(tab, 320, 200)
  press_button(tab, "Undo")
  expect not is_moldy(tab, 180, 200) and tab.is_disabled("Undo")
  press_button(tab, "Redo")
  expect is_moldy(tab, 180, 200) and not is_moldy(tab, 320, 200)
  paint(tab, [(240, 380)])
  expect tab.is_disabled("Redo")
}

test "a fresh peach can be undone, and the painting outlasts a reload" {
  set_time_limit(120s)
  tab = open_page()
  paint(tab, [(230, 250)])
  press_button(tab, "Fresh peach")
  expect not is_moldy(tab, 240, 250)
  press_button(tab, "Undo")
  tab.reload()
  settle()
  expect is_moldy(tab, 240, 250)
}

test "Redo waits while a study is open, and Undo closes the study without taking back a stroke" {
  set_time_limit(120s)
  tab = open_page()
  tab.set_frame_rate(2)
  for x in [160, 320] { paint(tab, [(x, 250)]) }
  press_button(tab, "Undo")
  press_button(tab, "Mosaic")
  expect tab.is_disabled("Redo")
  tab.press("ctrl+shift+z")
  expect saved(tab)?.strokes.size == 1 and tab.attribute("Mosaic", "aria-pressed") == "true"
  press_button(tab, "Undo")
  expect saved(tab)?.strokes.size == 1 and tab.attribute("Mosaic", "aria-pressed") == "false"
  press_button(tab, "Redo")
  move_to(tab, 320, 250)
  expect tab.is_visible("Verdigris, from stroke 2, sown on day 0. Here since day 0, dawn.")
}

// The brush, its width, the day that it lands on, and the slider's date.
fn choices(tab: BrowserTab) -> List<Text> {
  tab.texts(css(".brush[aria-pressed=true] .title, .segmented [aria-pressed=true]"))
    + [tab.value("Lands on")]
    + tab.texts(css(".date"))
}

test "Fresh peach keeps the choices and the date, and a reload keeps only the painting" {
  set_time_limit(120s)
  tab = open_page()
  pick(tab, "Midnight Felt")
  tab.click("Broad")
  land_on(tab, day: 9)
  paint(tab, [(240, 250)])
  press_button(tab, "Fresh peach")
  expect tab.texts(css("aside dd")).last() == "100%" and marked_days(tab) == []
  expect choices(tab) == ["Midnight Felt", "Broad", "9", "Day 9, dawn"]
  press_button(tab, "Undo")
  tab.reload()
  settle()
  expect marked_days(tab) == ["9"] and choices(tab) == ["Verdigris", "Medium", "0", "Day 5, dawn"]
}

test "two tabs that paint at once keep each other's strokes" {
  set_time_limit(120s)
  first = open_page()
  second = open_page()
  paint(second, [(230, 380)])
  move_to(first, 170, 200)
  first.pointer_down()
  paint(second, [(310, 200)])
  first.pointer_up()
  settle()
  for tab in [first, second] {
    expect is_moldy(tab, 180, 200) and is_moldy(tab, 320, 200) and is_moldy(tab, 240, 380)
  }

  expect second.is_disabled("Undo")
}

test "Undo and Redo go by the order painted, and they and a second tab keep each stroke's day" {
  set_time_limit(120s)
  (tab, other) = (open_page(), open_page())
  for day in [9, 2] {
    land_on(tab, day)
    paint(tab, [(150 + 10 * day, 250)])
  }

  land_on(tab, day: 5)
  press_button(tab, "Undo")
  expect marked_days(tab) == ["9"] and marked_days(other) == ["9"]
  press_button(tab, "Redo")
  paint(other, [(300, 200)])
  expect saved(tab)?.strokes.map(made => made.day) == [9, 2, 0]
  expect marked_days(tab) == ["0", "2", "9"] and marked_days(other) == ["0", "2", "9"]
  expect is_moldy(other, 172, 250) and not is_moldy(other, 240, 250)
}

// Another tab adds a stroke, and this one isn't told, as happens while it's frozen.
fn paint_unheard(tab: BrowserTab) -> Stroke {
  theirs = Stroke { brush: :mold(:ink), radius: 10, path: [Point { x: 230, y: 380 }] }
  strokes = (saved(tab)?.strokes else []) + [theirs]
  tab.store(:unsent, "painting", json.encode(Painting { strokes }), is_heard: false)
  theirs
}

test "Undo keeps another tab's stroke that this one hadn't heard of, and shows it" {
  set_time_limit(120s)
  tab = open_page()
  paint(tab, [(170, 200)])
  theirs = paint_unheard(tab)
  press_button(tab, "Undo")
  expect saved(tab)?.strokes.last() == theirs
  expect is_moldy(tab, 180, 200) and is_moldy(tab, 240, 380)
  expect tab.is_disabled("Undo") and tab.is_disabled("Redo")
  expect tab.is_visible("Another tab has changed your painting, so it was left as it is.")
}

test "no stroke or button erases work that this tab hasn't heard of" {
  set_time_limit(240s)
  shows_study = each(false, true)
  tab = open_page()
  tab.set_frame_rate(2)
  var erased_by = List<Text>()
  for control in tab.texts(css(".toolbar button")) + ["a stroke"] {
    // This gives both Undo and Redo something to do.
    paint(tab, [(170, 200)])
    paint(tab, [(310, 200)])
    press_button(tab, "Undo")

    if shows_study { press_button(tab, "Windfall") }
    theirs = paint_unheard(tab)
    if control == "a stroke" {
      paint(tab, [(240, 250)])
    } else if tab.is_enabled(control) {
      press_button(tab, control)
    }

    if tab.count(css("dialog[open]")) > 0 { press_button(tab, "Replace it") }
    if saved(tab)?.strokes.has(theirs) != true { erased_by.push(control) }
    tab.store(:unsent, "painting", json.encode(Painting {}))
    tab.reload()
  }

  expect erased_by == []
}

test "a saved painting that's damaged gives a clean peach, which can be painted" {
  set_time_limit(120s)
  tab = open_page()
  area = [TabStorageArea.local, :unsent][each(0, 1)]
  tab.store(area, "painting", `{"strokes":[{"brush":"salt","radius":9999,"path":[]}]}`)
  tab.reload()
  expect tab.is_disabled("Fresh peach")
  paint(tab, [(230, 250)])
  expect is_moldy(tab, 240, 250)
}

test "a painting that an earlier version saved can be painted on, and stays gone once it's wiped" {
  set_time_limit(120s)
  tab = open_page()
  tab.store(
    :local,
    "painting",
    `{"strokes":[{"brush":{"mold":"ink"},"radius":10,"path":[{"x":170,"y":200}]}]}`,
  )
  tab.reload()
  settle()
  expect is_moldy(tab, 180, 200)
  paint(tab, [(310, 200)])
  tab.reload()
  settle()
  expect is_moldy(tab, 180, 200) and is_moldy(tab, 320, 200)
  press_button(tab, "Fresh peach")
  tab.reload()
  expect tab.is_visible("Tap or drag on the peach")
}

test "strokes and Undo still work while storage is full, and are saved once there's room" {
  set_time_limit(120s)
  tab = open_page()
  tab.set_storage_full(true)
  for x in [150, 240, 330] { paint(tab, [(x, 200)]) }
  press_button(tab, "Undo")
  expect tab.has_text(css("body"), "couldn't be saved")
  tab.set_storage_full(false)
  paint(tab, [(230, 380)])
  expect saved(tab)?.strokes.map(made => made.path[0].x) == [150, 240, 230]
}

test "a tab whose saves have been failing doesn't undo its way over another tab's painting" {
  set_time_limit(120s)
  is_wiped_first = each(false, true)
  tab = open_page()
  tab.set_frame_rate(2)
  paint(tab, [(170, 200)])
  tab.set_storage_full(true)
  paint(tab, [(310, 200)])
  if is_wiped_first { press_button(tab, "Fresh peach") }
  tab.set_storage_full(false)
  theirs = paint_unheard(tab)
  if not is_wiped_first { press_button(tab, "Fresh peach") }
  press_button(tab, "Undo")
  paint(tab, [(240, 250)])
  expect saved(tab)?.strokes.last() == theirs
}

fn says_unsaved(tab: BrowserTab) -> Bool { tab.has_text(css("body"), could_not_save) }

test "the page says once that it couldn't save, until that's dismissed or a save succeeds" {
  set_time_limit(120s)
  tab = open_page()
  tab.set_frame_rate(2)
  tab.set_storage_full(true)
  for x in [150, 240] { paint(tab, [(x, 200)]) }
  wait(10m)
  expect says_unsaved(tab) and tab.count(css(".toast")) == 1
  tab.set_storage_full(false)
  paint(tab, [(230, 380)])
  expect not says_unsaved(tab)
  tab.set_storage_full(true)
  paint(tab, [(330, 200)])
  expect says_unsaved(tab)
  press_button(tab, "Dismiss")
  paint(tab, [(330, 300)])
  expect not says_unsaved(tab)
}

const cut_short = `{"strokes":[{"brush":{"mold":"ink"},"radius":10,"path":[{"x":170,"y":2`

const could_not_read =
  "Your saved painting couldn’t be read. Its text is still kept in this browser."

fn says_unreadable(tab: BrowserTab) -> Bool { tab.has_text(css("body"), could_not_read) }

test "the page says that it couldn't read a painting that was cut short, until it's painted on" {
  set_time_limit(120s)
  tab = open_page()
  tab.set_frame_rate(2)
  expect not says_unreadable(tab)
  tab.store(:unsent, "painting", cut_short)
  tab.reload()
  wait(10m)
  expect says_unreadable(tab) and tab.texts(css("aside dd")).last() == "100%"
  paint(tab, [(200, 200)])
  expect is_moldy(tab, 210, 200) and not says_unreadable(tab)
  tab.reload()
  settle()
  expect is_moldy(tab, 210, 200) and not says_unreadable(tab)
  expect tab.stored(:unsent, "painting.unread") == cut_short
}

const whole = cut_short + "00}]}]}"

fn on_day(day: Str) -> Text { whole.replace(`"radius"`, `"day":` + day + `,"radius"`) }

test "the page speaks up just when the painting that it would have opened can't be read" {
  set_time_limit(240s)
  tab = open_page()
  tab.set_frame_rate(2)

  // Each has what an earlier version saved, what this one did, and whether the page should say so.
  // A text can be replaced but not removed, so those in which this version saved nothing go first.
  visits: List<(Text, Text?, Bool)> = [
    (whole, none, false),
    (cut_short, none, true),
    (cut_short, whole, false),
    (cut_short, `{"strokes":[]}`, false),
    (cut_short, cut_short, true),
    (whole, cut_short, true),
    (whole, "", true),
    (whole, "null", true),
    (whole, whole.replace("ink", "rust"), true),
    (whole, whole.replace("10", "9999"), true),
    (whole, on_day("14"), true),
    (whole, on_day("-1"), true),
    (whole, on_day("2.5"), true),
    (whole, on_day("13"), false),
    (whole, whole, false),
  ]

  var seen = List<(Text, Text?, Bool)>()
  for (earlier, own, _) in visits {
    tab.store(:local, "painting", earlier, is_heard: false)
    if own is some(text) { tab.store(:unsent, "painting", text, is_heard: false) }
    tab.reload()
    settle()
    seen.push((earlier, own, says_unreadable(tab)))
  }

  expect seen == visits
}

test "that notice stays until it's dismissed or a stroke is kept, and the text is kept too" {
  set_time_limit(240s)
  area = [TabStorageArea.local, :unsent][each(0, 1)]
  tab = open_page()
  tab.set_frame_rate(2)
  tab.store(area, "painting", cut_short)
  tab.reload()
  paint(tab, [(15, 60)])
  press_button(tab, "Windfall")
  press_button(tab, "Undo")
  expect says_unreadable(tab)
  press_button(tab, "Dismiss")
  paint(tab, [(15, 60)])
  expect not says_unreadable(tab) and tab.stored(area, "painting") == cut_short

  tab.reload()
  settle()
  expect says_unreadable(tab)
  tab.set_storage_full(true)
  paint(tab, [(200, 200)])
  expect not says_unreadable(tab) and tab.stored(area, "painting") == cut_short
  tab.set_storage_full(false)
  paint(tab, [(300, 200)])
  expect not says_unreadable(tab) and saved(tab)?.strokes.size == 2
  expect tab.stored(area, if area == :local { "painting" } else { "painting.unread" }) == cut_short
}
