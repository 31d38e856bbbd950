import json
import test_tabs { BrowserTab, css, wait }
import ./helpers {
  is_moldy, messages, move_to, open_page, paint, press_button, reload, saved, says, settle,
}
import ./stroke { Point }

with test_tabs

test "two tabs that paint at once keep each other's strokes" {
  set_time_limit(120s)
  first = open_page()
  second = open_page()
  paint(second, [(230, 380)])
  move_to(first, 170, 200)
  first.pointer_down()
  paint(second, [(310, 200)])
  first.pointer_up()
  settle()
  for tab in [first, second] {
    expect is_moldy(tab, 180, 200) and is_moldy(tab, 320, 200) and is_moldy(tab, 240, 380)
  }

  expect second.is_disabled("Undo")
}

// Another tab adds a stroke, and this one isn't told, as happens while it's frozen.
fn paint_unheard(tab: BrowserTab) -> Stroke {
  theirs = Stroke { brush: :mold(:ink), radius: 10, path: [Point { x: 230, y: 380 }] }
  strokes = (saved(tab)?.strokes else []) + [theirs]
  tab.store(:unsent, "painting", json.encode(Painting { strokes }), is_heard: false)
  theirs
}

test "Undo keeps another tab's stroke that this one hadn't heard of, and shows it" {
  set_time_limit(120s)
  tab = open_page()
  paint(tab, [(170, 200)])
  theirs = paint_unheard(tab)
  press_button(tab, "Undo")
  expect saved(tab)?.strokes.last() == theirs
  expect is_moldy(tab, 180, 200) and is_moldy(tab, 240, 380)
  expect tab.is_disabled("Undo") and tab.is_disabled("Redo")
  expect tab.is_visible("Another tab has changed your painting, so it was left as it is.")
}

test "no stroke or button erases work that this tab hasn't heard of" {
  set_time_limit(240s)
  shows_study = each(false, true)
  tab = open_page()
  tab.set_frame_rate(2)
  var erased_by = List<Text>()
  for control in tab.texts(css(".toolbar button")) + ["a stroke"] {
    // This gives both Undo and Redo something to do.
    paint(tab, [(170, 200)])
    paint(tab, [(310, 200)])
    press_button(tab, "Undo")

    if shows_study { press_button(tab, "Windfall") }
    theirs = paint_unheard(tab)
    if control == "a stroke" {
      paint(tab, [(240, 250)])
    } else if tab.is_enabled(control) {
      press_button(tab, control)
    }

    if tab.count(css("dialog[open]")) > 0 { press_button(tab, "Replace it") }
    if saved(tab)?.strokes.has(theirs) != true { erased_by.push(control) }
    tab.store(:unsent, "painting", json.encode(Painting {}))
    tab.reload()
  }

  expect erased_by == []
}

test "a painting that an earlier version saved can be painted on, and stays gone once it's wiped" {
  set_time_limit(120s)
  tab = open_page()
  tab.store(
    :local,
    "painting",
    `{"strokes":[{"brush":{"mold":"ink"},"radius":10,"path":[{"x":170,"y":200}]}]}`,
  )
  reload(tab)
  expect is_moldy(tab, 180, 200)
  paint(tab, [(310, 200)])
  reload(tab)
  expect is_moldy(tab, 180, 200) and is_moldy(tab, 320, 200)
  press_button(tab, "Fresh peach")
  tab.reload()
  expect tab.is_visible("Tap or drag on the peach")
}

test "strokes and Undo still work while storage is full, and are saved once there's room" {
  set_time_limit(120s)
  tab = open_page()
  tab.set_storage_full(true)
  for x in [150, 240, 330] { paint(tab, [(x, 200)]) }
  press_button(tab, "Undo")
  expect says(tab, "couldn't be saved")
  tab.set_storage_full(false)
  paint(tab, [(230, 380)])
  expect saved(tab)?.strokes.map(made => made.path[0].x) == [150, 240, 230]
}

test "a tab whose saves have been failing doesn't undo its way over another tab's painting" {
  set_time_limit(120s)
  is_wiped_first = each(false, true)
  tab = open_page()
  tab.set_frame_rate(2)
  paint(tab, [(170, 200)])
  tab.set_storage_full(true)
  paint(tab, [(310, 200)])
  if is_wiped_first { press_button(tab, "Fresh peach") }
  tab.set_storage_full(false)
  theirs = paint_unheard(tab)
  if not is_wiped_first { press_button(tab, "Fresh peach") }
  press_button(tab, "Undo")
  paint(tab, [(240, 250)])
  expect saved(tab)?.strokes.last() == theirs
}

fn says_unsaved(tab: BrowserTab) -> Bool { says(tab, could_not_save) }

test "the page says once that it couldn't save, until that's dismissed or a save succeeds" {
  set_time_limit(120s)
  tab = open_page()
  tab.set_frame_rate(2)
  tab.set_storage_full(true)
  for x in [150, 240] { paint(tab, [(x, 200)]) }
  wait(10m)
  expect says_unsaved(tab) and messages(tab).size == 1
  tab.set_storage_full(false)
  paint(tab, [(230, 380)])
  expect not says_unsaved(tab)
  tab.set_storage_full(true)
  paint(tab, [(330, 200)])
  expect says_unsaved(tab)
  press_button(tab, "Dismiss")
  paint(tab, [(330, 300)])
  expect not says_unsaved(tab)
}
