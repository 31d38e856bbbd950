import test_tabs { BrowserTab, css, wait }
import ./helpers {
  colors, is_moldy, land_on, marked_days, move_to, open_page, paint, paint_with, pick, press_button,
  reload, saved, settle, share, slide_to,
}

with test_tabs

const nothing_took = "Nothing took, because the skin there is salted, already sown or grown over."

fn times_said(tab: BrowserTab, message: Str = nothing_took) -> Int {
  tab.screen().split_text(message).list().size - 1
}

test "a broad tap on a line of salt grows beside it, until that spore is salted too" {
  set_time_limit(120s)
  tab = open_page()
  paint_with(tab, "Salt", "Fine", [(240, 150), (240, 350)])
  paint_with(tab, "Verdigris", "Broad", [(240, 250)])
  expect times_said(tab) == 0
  move_to(tab, 236, 250)
  expect tab.is_visible("Verdigris, from stroke 2, sown on day 0. Here since day 0, dawn.")
  grown = colors(tab, 200, 250, count: 50)
  reload(tab)
  expect is_moldy(tab, 226, 250) and colors(tab, 200, 250, count: 50) == grown

  paint_with(tab, "Salt", "Fine", [(236, 250)])
  slide_to(tab, day: 14)
  expect share(tab, "Verdigris") == "0%" and times_said(tab) == 0
  press_button(tab, "Undo")
  expect is_moldy(tab, 226, 250)
}

test "a stroke with no free patch says once that nothing took, and Undo takes it back" {
  set_time_limit(120s)
  tab = open_page()
  tab.set_frame_rate(2)
  paint_with(tab, "Salt", "Broad", [(240, 250)])
  paint_with(tab, "Verdigris", "Medium", [(240, 250)])
  expect times_said(tab) == 1 and saved(tab)?.strokes.size == 2
  tab.click("Dismiss")

  slide_to(tab, day: 14)
  expect share(tab, "Verdigris") == "0%"
  press_button(tab, "Undo")
  expect saved(tab)?.strokes.size == 1
  press_button(tab, "Redo")
  expect times_said(tab) == 0 and saved(tab)?.strokes.size == 2
  reload(tab)
  expect times_said(tab) == 0
}

// A page whose middle, where the keys begin, is all salt. The brush is Verdigris.
fn open_salted_page() -> BrowserTab {
  tab = open_page()
  tab.set_frame_rate(2)
  paint_with(tab, "Salt", "Broad", [(240, 240)])
  pick(tab, "Verdigris")
  tab.click("Fine")
  tab
}

type Lift = key_up | focus_moves | window_hides | redo | next_stroke_at_once | study_opens

test "however the brush lifts, the page says just once that nothing took, and not before" {
  set_time_limit(240s)
  tab = open_salted_page()
  canvas = css("canvas")
  var said = List<(Lift, Int, Int)>()
  for lift in Lift.all {
    move_to(tab, 240, 240)
    tab.focus(canvas)
    tab.key_down("enter")
    settle()
    before = times_said(tab)
    match lift {
      :key_up => {}
      :focus_moves => tab.focus("Day")
      :window_hides => {
        tab.hide()
        tab.show()
      }
      :redo => tab.press("ctrl+shift+z")
      :next_stroke_at_once => {
        tab.key_up("enter")
        tab.finger_down(canvas, 200.0, 300.0)
        tab.finger_up()
      }
      :study_opens => tab.click("Windfall")
    }

    if lift != :next_stroke_at_once { tab.key_up("enter") }
    settle()
    said.push((lift, before, times_said(tab)))
    wait(10s)
  }

  expect said == Lift.all.map(lift => (lift, 0, 1))
}

test "a stroke on a study is judged against that study" {
  set_time_limit(120s)
  tab = open_salted_page()
  press_button(tab, "Keepsake")
  paint(tab, [(240, 240)])
  press_button(tab, "Keep mine")
  expect times_said(tab) == 0

  // This is on the heart's fence, where the painter's own peach is clean.
  paint(tab, [(330, 230)])
  expect times_said(tab) == 1
}

test "the page never says that nothing took of any other stroke, or in another tab" {
  set_time_limit(240s)
  tab = open_salted_page()
  paint(tab, [(15, 60)])
  for keys in ["escape", "ctrl+z"] {
    move_to(tab, 240, 240)
    tab.pointer_down()
    tab.press(keys)
    tab.pointer_up()
    settle()
    expect (keys, times_said(tab), saved(tab)?.strokes.size) == (keys, 0, 1)
  }

  // The first begins on salt and leaves it. The last kills the spore of the one before it.
  for (brush, width, path) in [
    ("Verdigris", "Fine", [(240, 240), (240, 300)]),
    ("Bruise", "Fine", [(240, 240)]),
    ("Salt", "Fine", [(240, 240)]),
    ("Verdigris", "Broad", [(150, 250)]),
    ("Salt", "Fine", [(150, 150), (150, 350)]),
  ] {
    paint_with(tab, brush, width, path)
    expect (path, times_said(tab)) == (path, 0)
  }

  other = open_page()
  paint(other, [(240, 240)])
  expect times_said(other) == 1 and times_said(tab) == 0
}

test "the page says when late mold finds the skin grown over, and only of the stroke just painted" {
  set_time_limit(120s)
  tab = open_page()
  tab.set_frame_rate(2)
  paint(tab, [(240, 250)])
  land_on(tab, day: 5)
  for brush in ["Bishop’s Plush", "Sulfur Moth"] {
    paint_with(tab, brush, "Medium", [(250, 250)])
    expect times_said(tab) == 1
    tab.click("Dismiss")
  }

  // This one's spare takes, until the next stroke gets there first.
  paint_with(tab, "Bishop’s Plush", "Broad", [(275, 250)])
  land_on(tab, day: 1)
  paint_with(tab, "Verdigris", "Medium", [(290, 250)])
  slide_to(tab, day: 14)
  expect share(tab, "Bishop’s Plush") == "0%" and times_said(tab) == 0
}

const no_bare_skin = "The salt found no bare skin, because mold has grown over all of it there."

test "salt that finds no bare skin is kept, and the page says so once" {
  set_time_limit(120s)
  tab = open_page()
  tab.set_frame_rate(2)
  paint(tab, [(240, 250)])
  land_on(tab, day: 10)
  paint_with(tab, "Salt", "Medium", [(240, 250)])
  expect times_said(tab, no_bare_skin) == 1 and times_said(tab) == 0
  expect saved(tab)?.strokes.size == 2 and share(tab, "Salted") == "0%"
  tab.click("Dismiss")
  for button in ["Undo", "Redo"] { press_button(tab, button) }

  // On day 0 there's only a spore there, which the salt kills.
  land_on(tab, day: 0)
  paint(tab, [(240, 250)])
  expect times_said(tab, no_bare_skin) == 0 and share(tab, "Verdigris") == "0%"
}

const no_salt = "There was no salt to wipe there on day 5."

test "a cloth that finds no salt is kept, and the page says so once, when the brush lifts" {
  set_time_limit(120s)
  tab = open_page()
  tab.set_frame_rate(2)
  paint(tab, [(240, 250)])
  grown = colors(tab, 250, 250, count: 50)
  land_on(tab, day: 5)
  paint_with(tab, "Cloth", "Broad", [(10, 60)])
  move_to(tab, 280, 250)
  tab.pointer_down()
  settle()
  expect times_said(tab, no_salt) == 0
  tab.pointer_up()
  settle()
  expect times_said(tab, no_salt) == 1 and colors(tab, 250, 250, count: 50) == grown
  expect saved(tab)?.strokes.size == 2 and marked_days(tab) == ["0", "5"]
  tab.click("Dismiss")
  for button in ["Undo", "Redo"] { press_button(tab, button) }
  expect times_said(tab, no_salt) == 0
}

test "the page says that an earlier day's salt has set, and on its own day the cloth wipes it" {
  set_time_limit(120s)
  tab = open_page()
  tab.set_frame_rate(2)
  paint_with(tab, "Salt", "Medium", [(240, 250)])
  land_on(tab, day: 5)
  paint_with(tab, "Cloth", "Medium", [(240, 250)])
  has_set = "That salt had set by day 5. To wipe it, choose the salt’s own day in “Lands on”."
  expect times_said(tab, has_set) == 1 and times_said(tab, no_salt) == 0
  expect tab.is_visible("Salt. Nothing will ever grow here.") and saved(tab)?.strokes.size == 2
  expect tab.is_visible("Dismiss")
  tab.click("Dismiss")
  land_on(tab, day: 0)
  paint(tab, [(240, 250)])
  expect tab.is_visible("Clean skin.") and not tab.is_visible("Dismiss")
}

test "there's no message when the cloth uncovers a spore that crowds out a later one" {
  set_time_limit(120s)
  tab = open_page()
  tab.set_frame_rate(2)
  paint(tab, [(240, 250)])
  paint_with(tab, "Salt", "Fine", [(237, 250)])
  paint_with(tab, "Bishop’s Plush", "Medium", [(242, 250)])
  slide_to(tab, day: 14)
  expect share(tab, "Verdigris") == "0%" and share(tab, "Bishop’s Plush") != "0%"
  paint_with(tab, "Cloth", "Medium", [(240, 250)])
  expect ["Verdigris", "Sulfur Moth", "Bishop’s Plush"].map(mold => share(tab, mold))
    == ["50%", "0%", "0%"]
  expect not tab.is_visible("Dismiss")
}
