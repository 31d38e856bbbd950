import test_tabs { BrowserTab, css, wait }
import ./helpers {
  colors, is_moldy, land_on, marked_days, move_to, open_page, paint, pick, press_button, saved,
  settle, slide_to,
}

with test_tabs

fn ring(tab: BrowserTab) -> (Int, Int)? {
  circle = css(".stage circle")
  if tab.count(circle) == 0 { return none }
  (try tab.attribute(circle, "cx")?.to_int(), try tab.attribute(circle, "cy")?.to_int())
}

test "the hint stays until a stroke touches the peach" {
  tab = open_page()
  paint(tab, [(15, 60), (15, 400)])
  expect tab.is_visible("Tap or drag on the peach") and tab.is_disabled("Undo")
  paint(tab, [(15, 250), (200, 250)])
  expect not tab.is_visible("Tap or drag on the peach") and is_moldy(tab, 180, 250)
}

test "a tap grows even if only the edge of the brush is on the peach" {
  tab = open_page()
  tab.click("Broad")
  paint(tab, [(25, 258)])
  slide_to(tab, day: 14)
  expect is_moldy(tab, 50, 258)
}

test "a ring shows where the brush is, and how wide" {
  tab = open_page()
  tab.click("Broad")
  move_to(tab, 300, 120)
  expect ["cx", "cy", "r"].map(name => tab.attribute(css(".stage circle"), name) else "")
    == ["300", "120", "24"]
  tab.hover("Grow")
  expect tab.count(css(".stage circle")) == 0
}

test "the ring goes when a drag is let go outside the canvas" {
  set_time_limit(120s)
  tab = open_page()
  paint(tab, [(300, 200), (520, 200)])
  expect saved(tab)?.strokes.size == 1 and ring(tab) is none
}

test "a second finger neither paints nor ends the first one's stroke" {
  tab = open_page()
  canvas = css("canvas")
  size = tab.bounding_box(canvas).width / 480.0
  tab.finger_down(canvas, 150.0 * size, 180.0 * size)
  tab.finger_down(canvas, 240.0 * size, 380.0 * size, finger: 2)
  tab.finger_move(canvas, 250.0 * size, 380.0 * size, finger: 2)
  tab.finger_up(finger: 2)
  tab.finger_move(canvas, 330.0 * size, 180.0 * size)
  tab.finger_up()
  settle()
  expect is_moldy(tab, 310, 180) and not is_moldy(tab, 245, 380)
}

test "a stroke that the browser cancels is dropped, and the next one paints" {
  set_time_limit(120s)
  tab = open_page()
  canvas = css("canvas")
  size = tab.bounding_box(canvas).width / 480.0
  tab.finger_down(canvas, 170.0 * size, 200.0 * size)
  settle()
  expect is_moldy(tab, 180, 200)
  tab.cancel_touch()
  settle()
  expect not is_moldy(tab, 180, 200)
  expect tab.is_disabled("Undo") and saved(tab) is none
  paint(tab, [(310, 200)])
  expect is_moldy(tab, 320, 200) and not is_moldy(tab, 180, 200)
}

test "leaving the window in the middle of a stroke keeps it, and lifts the brush" {
  set_time_limit(120s)
  tab = open_page()
  move_to(tab, 170, 200)
  tab.pointer_down()
  expect saved(tab) is none
  tab.hide()
  tab.show()
  expect saved(tab) is not none
  move_to(tab, 310, 200)
  expect is_moldy(tab, 180, 200) and not is_moldy(tab, 300, 200)

  // Letting go adds no second stroke.
  tab.pointer_up()
  press_button(tab, "Undo")
  expect tab.is_disabled("Undo") and not is_moldy(tab, 180, 200)
}

test "each arrow moves the brush its own way" {
  tab = open_page()
  tab.focus(css("canvas"))
  for (key, x, y) in [
    ("left", 232, 240), ("down", 232, 248), ("right", 240, 248), ("up", 240, 240),
  ] {
    tab.press(key)
    expect ring(tab) == (x, y)
  }
}

test "with Shift, each arrow moves the brush one patch, so the keys can reach them all" {
  set_time_limit(120s)
  tab = open_page()
  tab.focus(css("canvas"))
  for (key, x, y) in [
    ("left", 239, 240), ("down", 239, 241), ("right", 240, 241), ("up", 240, 240),
  ] {
    tab.press("shift+{key}")
    expect ring(tab) == (x, y)
  }
}

test "the keys stop at the canvas's edge, where Enter keeps no stroke and brings no message" {
  set_time_limit(120s)
  tab = open_page()
  tab.focus(css("canvas"))
  for key in ["left", "down"] {
    for _ in 0..40 { tab.press(key) }
  }

  expect ring(tab) == (0, 479)
  tab.press("enter")
  settle()
  expect saved(tab) is none and tab.is_disabled("Undo") and tab.count(css(".toast")) == 0
}

test "the keyboard paints while Enter is held" {
  tab = open_page()
  tab.focus(css("canvas"))
  tab.key_down("enter")
  for _ in 0..9 { tab.press("right") }
  tab.key_up("enter")
  for _ in 0..9 { tab.press("up") }
  settle()
  expect is_moldy(tab, 310, 240) and not is_moldy(tab, 310, 168)
  press_button(tab, "Undo")
  expect tab.is_disabled("Fresh peach")
}

test "leaving the canvas with Enter held ends the stroke" {
  tab = open_page()
  tab.focus(css("canvas"))
  tab.key_down("enter")
  tab.focus("Day")
  expect not tab.is_disabled("Undo")
}

test "a mouse that slips off the canvas doesn't move the keyboard's stroke" {
  set_time_limit(120s)
  tab = open_page()
  move_to(tab, 100, 300)
  tab.focus(css("canvas"))
  tab.key_down("enter")
  tab.hover("Grow")
  tab.press("up")
  tab.key_up("enter")
  expect saved(tab)?.strokes.map(made => made.path)
    == [[Point { x: 100, y: 300 }, Point { x: 100, y: 292 }]]
}

type Nudge = mouse_moves | mouse_clicks | finger_taps | mouse_leaves

test "while a stroke is under way, no other pointer moves the brush or lifts it" {
  set_time_limit(120s)
  tab = open_page()
  canvas = css("canvas")
  tab.focus(canvas)
  if each(true, false) { tab.key_down("enter") } else { tab.finger_down(canvas, 200.0, 300.0) }
  start = ring(tab)
  expect start is not none
  for nudge in Nudge.all {
    match nudge {
      :mouse_moves => move_to(tab, 310, 200)
      :mouse_clicks => paint(tab, [(310, 200)])
      :finger_taps => {
        tab.finger_down(canvas, 400.0, 400.0, finger: 2)
        tab.finger_up(finger: 2)
      }
      :mouse_leaves => tab.hover("Grow")
    }

    expect (nudge, ring(tab), saved(tab)) == (nudge, start, none)
  }
}

const nothing_took = "Nothing took, because the skin there is salted, already sown or grown over."

fn times_said(tab: BrowserTab, message: Str = nothing_took) -> Int {
  tab.screen().split_text(message).list().size - 1
}

fn paint_with(tab: BrowserTab, brush: Str, width: Str, path: [(Int, Int)]) {
  pick(tab, brush)
  tab.click(width)
  paint(tab, path)
}

test "a broad tap on a line of salt grows beside it, until that spore is salted too" {
  set_time_limit(120s)
  tab = open_page()
  paint_with(tab, "Salt", "Fine", [(240, 150), (240, 350)])
  paint_with(tab, "Verdigris", "Broad", [(240, 250)])
  expect times_said(tab) == 0
  move_to(tab, 236, 250)
  expect tab.is_visible("Verdigris, from stroke 2, sown on day 0. Here since day 0, dawn.")
  grown = colors(tab, 200, 250, count: 50)
  tab.reload()
  settle()
  expect is_moldy(tab, 226, 250) and colors(tab, 200, 250, count: 50) == grown

  paint_with(tab, "Salt", "Fine", [(236, 250)])
  slide_to(tab, day: 14)
  expect tab.texts(css("aside dd"))[0] == "0%" and times_said(tab) == 0
  press_button(tab, "Undo")
  expect is_moldy(tab, 226, 250)
}

test "a stroke with no free patch says once that nothing took, and Undo takes it back" {
  set_time_limit(120s)
  tab = open_page()
  tab.set_frame_rate(2)
  paint_with(tab, "Salt", "Broad", [(240, 250)])
  paint_with(tab, "Verdigris", "Medium", [(240, 250)])
  expect times_said(tab) == 1 and saved(tab)?.strokes.size == 2
  tab.click("Dismiss")

  slide_to(tab, day: 14)
  expect tab.texts(css("aside dd"))[0] == "0%"
  press_button(tab, "Undo")
  expect saved(tab)?.strokes.size == 1
  press_button(tab, "Redo")
  expect times_said(tab) == 0 and saved(tab)?.strokes.size == 2
  tab.reload()
  settle()
  expect times_said(tab) == 0
}

// A page whose middle, where the keys begin, is all salt. The brush is Verdigris.
fn open_salted_page() -> BrowserTab {
  tab = open_page()
  tab.set_frame_rate(2)
  paint_with(tab, "Salt", "Broad", [(240, 240)])
  pick(tab, "Verdigris")
  tab.click("Fine")
  tab
}

type Lift = key_up | focus_moves | window_hides | redo | next_stroke_at_once | study_opens

test "however the brush lifts, the page says just once that nothing took, and not before" {
  set_time_limit(240s)
  tab = open_salted_page()
  canvas = css("canvas")
  var said = List<(Lift, Int, Int)>()
  for lift in Lift.all {
    move_to(tab, 240, 240)
    tab.focus(canvas)
    tab.key_down("enter")
    settle()
    before = times_said(tab)
    match lift {
      :key_up => {}
      :focus_moves => tab.focus("Day")
      :window_hides => {
        tab.hide()
        tab.show()
      }
      :redo => tab.press("ctrl+shift+z")
      :next_stroke_at_once => {
        tab.key_up("enter")
        tab.finger_down(canvas, 200.0, 300.0)
        tab.finger_up()
      }
      :study_opens => tab.click("Windfall")
    }

    if lift != :next_stroke_at_once { tab.key_up("enter") }
    settle()
    said.push((lift, before, times_said(tab)))
    wait(10s)
  }

  expect said == Lift.all.map(lift => (lift, 0, 1))
}

test "a stroke on a study is judged against that study" {
  set_time_limit(120s)
  tab = open_salted_page()
  press_button(tab, "Keepsake")
  paint(tab, [(240, 240)])
  press_button(tab, "Keep mine")
  expect times_said(tab) == 0

  // This is on the heart's fence, where the painter's own peach is clean.
  paint(tab, [(330, 230)])
  expect times_said(tab) == 1
}

test "the page never says that nothing took of any other stroke, or in another tab" {
  set_time_limit(240s)
  tab = open_salted_page()
  paint(tab, [(15, 60)])
  for keys in ["escape", "ctrl+z"] {
    move_to(tab, 240, 240)
    tab.pointer_down()
    tab.press(keys)
    tab.pointer_up()
    settle()
    expect (keys, times_said(tab), saved(tab)?.strokes.size) == (keys, 0, 1)
  }

  // The first begins on salt and leaves it. The last kills the spore of the one before it.
  for (brush, width, path) in [
    ("Verdigris", "Fine", [(240, 240), (240, 300)]),
    ("Bruise", "Fine", [(240, 240)]),
    ("Salt", "Fine", [(240, 240)]),
    ("Verdigris", "Broad", [(150, 250)]),
    ("Salt", "Fine", [(150, 150), (150, 350)]),
  ] {
    paint_with(tab, brush, width, path)
    expect (path, times_said(tab)) == (path, 0)
  }

  other = open_page()
  paint(other, [(240, 240)])
  expect times_said(other) == 1 and times_said(tab) == 0
}

test "the page says when late mold finds the skin grown over, and only of the stroke just painted" {
  set_time_limit(120s)
  tab = open_page()
  tab.set_frame_rate(2)
  paint(tab, [(240, 250)])
  land_on(tab, day: 5)
  for brush in ["Bishop’s Plush", "Sulfur Moth"] {
    paint_with(tab, brush, "Medium", [(250, 250)])
    expect times_said(tab) == 1
    tab.click("Dismiss")
  }

  // This one's spare takes, until the next stroke gets there first.
  paint_with(tab, "Bishop’s Plush", "Broad", [(275, 250)])
  land_on(tab, day: 1)
  paint_with(tab, "Verdigris", "Medium", [(290, 250)])
  slide_to(tab, day: 14)
  expect tab.texts(css("aside dd"))[2] == "0%" and times_said(tab) == 0
}

const no_bare_skin = "The salt found no bare skin, because mold has grown over all of it there."

test "salt that finds no bare skin is kept, and the page says so once" {
  set_time_limit(120s)
  tab = open_page()
  tab.set_frame_rate(2)
  paint(tab, [(240, 250)])
  land_on(tab, day: 10)
  paint_with(tab, "Salt", "Medium", [(240, 250)])
  expect times_said(tab, no_bare_skin) == 1 and times_said(tab) == 0
  expect saved(tab)?.strokes.size == 2 and tab.texts(css("aside dd"))[5] == "0%"
  tab.click("Dismiss")
  for button in ["Undo", "Redo"] { press_button(tab, button) }

  // On day 0 there's only a spore there, which the salt kills.
  land_on(tab, day: 0)
  paint(tab, [(240, 250)])
  expect times_said(tab, no_bare_skin) == 0 and tab.texts(css("aside dd"))[0] == "0%"
}

const no_salt = "There was no salt to wipe there on day 5."

test "a cloth that finds no salt is kept, and the page says so once, when the brush lifts" {
  set_time_limit(120s)
  tab = open_page()
  tab.set_frame_rate(2)
  paint(tab, [(240, 250)])
  grown = colors(tab, 250, 250, count: 50)
  land_on(tab, day: 5)
  paint_with(tab, "Cloth", "Broad", [(10, 60)])
  move_to(tab, 280, 250)
  tab.pointer_down()
  settle()
  expect times_said(tab, no_salt) == 0
  tab.pointer_up()
  settle()
  expect times_said(tab, no_salt) == 1 and colors(tab, 250, 250, count: 50) == grown
  expect saved(tab)?.strokes.size == 2 and marked_days(tab) == ["0", "5"]
  tab.click("Dismiss")
  for button in ["Undo", "Redo"] { press_button(tab, button) }
  expect times_said(tab, no_salt) == 0
}

test "the page says that an earlier day's salt has set, and on its own day the cloth wipes it" {
  set_time_limit(120s)
  tab = open_page()
  tab.set_frame_rate(2)
  paint_with(tab, "Salt", "Medium", [(240, 250)])
  land_on(tab, day: 5)
  paint_with(tab, "Cloth", "Medium", [(240, 250)])
  has_set = "That salt had set by day 5. To wipe it, choose the salt’s own day in “Lands on”."
  expect times_said(tab, has_set) == 1 and times_said(tab, no_salt) == 0
  expect tab.is_visible("Salt. Nothing will ever grow here.") and saved(tab)?.strokes.size == 2
  expect tab.is_visible("Dismiss")
  tab.click("Dismiss")
  land_on(tab, day: 0)
  paint(tab, [(240, 250)])
  expect tab.is_visible("Clean skin.") and not tab.is_visible("Dismiss")
}

test "there's no message when the cloth uncovers a spore that crowds out a later one" {
  set_time_limit(120s)
  tab = open_page()
  tab.set_frame_rate(2)
  paint(tab, [(240, 250)])
  paint_with(tab, "Salt", "Fine", [(237, 250)])
  paint_with(tab, "Bishop’s Plush", "Medium", [(242, 250)])
  slide_to(tab, day: 14)
  expect tab.texts(css("aside dd"))[0] == "0%" and tab.texts(css("aside dd"))[2] != "0%"
  paint_with(tab, "Cloth", "Medium", [(240, 250)])
  expect tab.texts(css("aside dd"))[..3] == ["50%", "0%", "0%"] and not tab.is_visible("Dismiss")
}
