import test_tabs { BrowserTab, TabStorageArea, wait }
import ./helpers {
  finding, is_moldy, messages, move_to, open_page, paint, press_button, reload, saved, says, share,
}

with test_tabs

const cut_short = `{"strokes":[{"brush":{"mold":"ink"},"radius":10,"path":[{"x":170,"y":2`
const whole = cut_short + "00}]}]}"

fn on_day(day: Str) -> Text { whole.replace(`"radius"`, `"day":` + day + `,"radius"`) }

const stroke = `{"brush":"salt","radius":10,"path":[{"x":170,"y":200}],"day":0},`

fn cut_short_at(size: Size) -> Text {
  (`{"strokes":[` + stroke.repeat(size / stroke.size + 1)).first_bytes(size)
}

fn open_with(texts: [(TabStorageArea, Text, Text)]) -> BrowserTab {
  tab = open_page()
  tab.set_frame_rate(2)
  for (area, key, text) in texts { tab.store(area, key, text, is_heard: false) }
  reload(tab)
  tab
}

fn offers(tab: BrowserTab) -> Bool { says(tab, "taking up room") }

fn says_unreadable(tab: BrowserTab) -> Bool {
  says(tab, "Your saved painting couldn’t be read. Its text is still kept in this browser.")
}

test "a saved painting that's damaged gives a clean peach, which can be painted" {
  set_time_limit(120s)
  tab = open_page()
  area = [TabStorageArea.local, :unsent][each(0, 1)]
  tab.store(area, "painting", `{"strokes":[{"brush":"salt","radius":9999,"path":[]}]}`)
  tab.reload()
  expect tab.is_disabled("Fresh peach")
  paint(tab, [(230, 250)])
  expect is_moldy(tab, 240, 250)
}

test "the page says that it couldn't read a painting that was cut short, until it's painted on" {
  set_time_limit(120s)
  tab = open_page()
  tab.set_frame_rate(2)
  expect not says_unreadable(tab)
  tab.store(:unsent, "painting", cut_short)
  tab.reload()
  wait(10m)
  expect says_unreadable(tab) and share(tab, "Bare") == "100%"
  paint(tab, [(200, 200)])
  expect is_moldy(tab, 210, 200) and not says_unreadable(tab)
  reload(tab)
  expect is_moldy(tab, 210, 200) and not says_unreadable(tab)
  expect tab.stored(:unsent, "painting.unread") == cut_short
}

test "the page speaks up just when the painting that it would have opened can't be read" {
  set_time_limit(240s)
  tab = open_page()
  tab.set_frame_rate(2)

  // Each has what an earlier version saved, what this one did, and whether the page should say so.
  // A text can be replaced but not removed, so those in which this version saved nothing go first.
  visits: List<(Text, Text?, Bool)> = [
    (whole, none, false),
    (cut_short, none, true),
    (cut_short, whole, false),
    (cut_short, `{"strokes":[]}`, false),
    (cut_short, cut_short, true),
    (whole, cut_short, true),
    (whole, "", true),
    (whole, "null", true),
    (whole, whole.replace("ink", "rust"), true),
    (whole, whole.replace("10", "9999"), true),
    (whole, on_day("14"), true),
    (whole, on_day("-1"), true),
    (whole, on_day("2.5"), true),
    (whole, on_day("13"), false),
    (whole, whole, false),
  ]

  var seen = List<(Text, Text?, Bool)>()
  for (earlier, own, _) in visits {
    tab.store(:local, "painting", earlier, is_heard: false)
    if own is some(text) { tab.store(:unsent, "painting", text, is_heard: false) }
    reload(tab)
    seen.push((earlier, own, says_unreadable(tab)))
  }

  expect seen == visits
}

test "that notice stays until it's dismissed or a stroke is kept, and the text is kept too" {
  set_time_limit(240s)
  area = [TabStorageArea.local, :unsent][each(0, 1)]
  tab = open_page()
  tab.set_frame_rate(2)
  tab.store(area, "painting", cut_short)
  tab.reload()
  paint(tab, [(15, 60)])
  press_button(tab, "Windfall")
  press_button(tab, "Undo")
  expect says_unreadable(tab)
  press_button(tab, "Dismiss")
  paint(tab, [(15, 60)])
  expect not says_unreadable(tab) and tab.stored(area, "painting") == cut_short

  reload(tab)
  expect says_unreadable(tab)
  tab.set_storage_full(true)
  paint(tab, [(200, 200)])
  expect not says_unreadable(tab) and tab.stored(area, "painting") == cut_short
  tab.set_storage_full(false)
  paint(tab, [(300, 200)])
  expect not says_unreadable(tab) and saved(tab)?.strokes.size == 2
  expect tab.stored(area, if area == :local { "painting" } else { "painting.unread" }) == cut_short
}

test "a large unreadable painting that stops a save is discarded, but only once the painter agrees" {
  set_time_limit(120s)
  text = cut_short_at(3_300_000)
  tab = open_with([(:unsent, "painting", text)])
  paint(tab, [(240, 300)])
  expect offers(tab)
  expect messages(tab).map(said => said.contains("taking up room")) == [true, false]
  reload(tab)
  expect not offers(tab) and tab.stored(:unsent, "painting") == text

  paint(tab, [(240, 300)])
  press_button(tab, "Discard it")
  expect messages(tab) == [] and tab.is_enabled("Undo")
  reload(tab)
  move_to(tab, 240, 300)
  expect finding(tab).starts_with("Verdigris, from stroke 1,")
  expect messages(tab) == [] and tab.stored_keys(:unsent) == ["painting"]
}

test "a small one is kept with no offer, since the stroke can be saved" {
  set_time_limit(120s)
  tab = open_with([(:unsent, "painting", cut_short_at(50))])
  paint(tab, [(240, 300)])
  expect saved(tab)?.strokes.size == 1 and messages(tab) == []
  expect tab.stored(:unsent, "painting.unread") == cut_short_at(50)
}

// Where each version of the page leaves such text, before and after it has been saved over.
const places: List<(TabStorageArea, Text)> = [
  (:unsent, "painting"),
  (:unsent, "painting.unread"),
  (:unsent, "painting.unread.2"),
  (:local, "painting"),
  (:local, "painting.unread"),
]

test "wherever such text is kept, a failed save brings the offer, and only a yes discards it" {
  set_time_limit(300s)

  // Each place is tried alone, and then all at once.
  choice = each(0..=places.size)
  chosen = if choice < places.size { places[choice..choice + 1] } else { places[..] }
  var texts = List<(TabStorageArea, Text, Text)>()
  for index, (area, key) in chosen { texts.push((area, key, cut_short_at(50 + index))) }
  tab = open_with(texts + [(:local, "paintings of mine", "not the page's")])

  tab.set_storage_full(true)
  paint(tab, [(240, 300)])
  expect offers(tab)
  for button in ["Fresh peach", "Undo", "Redo", "Undo", "OK", "Dismiss"] {
    press_button(tab, button)
  }

  expect messages(tab) == []
  reload(tab)
  expect texts.all(((area, key, text)) => tab.stored(area, key) == text)

  tab.set_storage_full(true)
  paint(tab, [(240, 300)])
  tab.set_storage_full(false)
  press_button(tab, if chosen.size == 1 { "Discard it" } else { "Discard them" })
  expect saved(tab)?.strokes.size == 1 and messages(tab) == []
  expect tab.stored_keys(:unsent) == ["painting"]
  expect tab.stored_keys(:local) == ["paintings of mine"]
}

test "text that was saved over long ago is discarded too, and the strokes that waited are saved" {
  set_time_limit(120s)
  tab = open_with([(:unsent, "painting.unread", cut_short_at(50))])
  paint(tab, [(160, 250)])
  tab.set_storage_full(true)
  paint(tab, [(240, 300)])
  tab.set_storage_full(false)
  press_button(tab, "Discard it")
  expect saved(tab)?.strokes.size == 2 and tab.stored_keys(:unsent) == ["painting"]
  press_button(tab, "Undo")
  expect saved(tab)?.strokes.size == 1
}

test "there's no offer if every painting can be read" {
  set_time_limit(120s)
  clean = `{"strokes":[]}`
  tab = open_with([(:local, "painting", clean), (:unsent, "painting", clean)])
  tab.set_storage_full(true)
  paint(tab, [(240, 300)])
  expect messages(tab).size == 1 and not offers(tab)
}

test "if the painting still doesn't fit, the page goes on saying so, and saves it once it does" {
  set_time_limit(120s)
  tab = open_with([(:unsent, "painting", cut_short_at(50))])
  tab.set_storage_full(true)
  paint(tab, [(240, 300)])
  press_button(tab, "Discard it")
  expect tab.stored_keys(:unsent) == [] and not offers(tab)
  expect says(tab, "couldn't be saved")
  tab.set_storage_full(false)
  paint(tab, [(160, 250)])
  expect saved(tab)?.strokes.size == 2 and messages(tab) == []
}

test "a yes doesn't cover what another tab has saved since the offer" {
  set_time_limit(120s)
  first = open_with([(:unsent, "painting", cut_short_at(3_300_000))])
  second = open_page()
  paint(first, [(240, 300)])
  paint(second, [(160, 250)])
  press_button(second, "Discard it")
  theirs = saved(second)
  first.store(:unsent, "painting.unread", cut_short_at(50))
  press_button(first, "Discard it")
  expect theirs?.strokes.size == 1 and saved(first) == theirs
  expect first.stored(:unsent, "painting.unread") == cut_short_at(50)
}
