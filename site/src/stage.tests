import test_tabs { BrowserTab, css }
import ./helpers {
  is_moldy, messages, move_to, open_page, paint, patch_size, press_button, saved, settle, slide_to,
}

with test_tabs

fn ring(tab: BrowserTab) -> (Int, Int)? {
  circle = css(".stage circle")
  if tab.count(circle) == 0 { return none }
  (try tab.attribute(circle, "cx")?.to_int(), try tab.attribute(circle, "cy")?.to_int())
}

test "the hint stays until a stroke touches the peach" {
  tab = open_page()
  paint(tab, [(15, 60), (15, 400)])
  expect tab.is_visible("Tap or drag on the peach") and tab.is_disabled("Undo")
  paint(tab, [(15, 250), (200, 250)])
  expect not tab.is_visible("Tap or drag on the peach") and is_moldy(tab, 180, 250)
}

test "a tap grows even if only the edge of the brush is on the peach" {
  tab = open_page()
  tab.click("Broad")
  paint(tab, [(25, 258)])
  slide_to(tab, day: 14)
  expect is_moldy(tab, 50, 258)
}

test "a ring shows where the brush is, and how wide" {
  tab = open_page()
  tab.click("Broad")
  move_to(tab, 300, 120)
  expect ["cx", "cy", "r"].map(name => tab.attribute(css(".stage circle"), name) else "")
    == ["300", "120", "24"]
  tab.hover("Grow")
  expect tab.count(css(".stage circle")) == 0
}

test "the ring goes when a drag is let go outside the canvas" {
  set_time_limit(120s)
  tab = open_page()
  paint(tab, [(300, 200), (520, 200)])
  expect saved(tab)?.strokes.size == 1 and ring(tab) is none
}

test "a second finger neither paints nor ends the first one's stroke" {
  tab = open_page()
  canvas = css("canvas")
  size = patch_size(tab)
  tab.finger_down(canvas, 150.0 * size, 180.0 * size)
  tab.finger_down(canvas, 240.0 * size, 380.0 * size, finger: 2)
  tab.finger_move(canvas, 250.0 * size, 380.0 * size, finger: 2)
  tab.finger_up(finger: 2)
  tab.finger_move(canvas, 330.0 * size, 180.0 * size)
  tab.finger_up()
  settle()
  expect is_moldy(tab, 310, 180) and not is_moldy(tab, 245, 380)
}

test "a stroke that the browser cancels is dropped, and the next one paints" {
  set_time_limit(120s)
  tab = open_page()
  canvas = css("canvas")
  size = patch_size(tab)
  tab.finger_down(canvas, 170.0 * size, 200.0 * size)
  settle()
  expect is_moldy(tab, 180, 200)
  tab.cancel_touch()
  settle()
  expect not is_moldy(tab, 180, 200)
  expect tab.is_disabled("Undo") and saved(tab) is none
  paint(tab, [(310, 200)])
  expect is_moldy(tab, 320, 200) and not is_moldy(tab, 180, 200)
}

test "leaving the window in the middle of a stroke keeps it, and lifts the brush" {
  set_time_limit(120s)
  tab = open_page()
  move_to(tab, 170, 200)
  tab.pointer_down()
  expect saved(tab) is none
  tab.hide()
  tab.show()
  expect saved(tab) is not none
  move_to(tab, 310, 200)
  expect is_moldy(tab, 180, 200) and not is_moldy(tab, 300, 200)

  // Letting go adds no second stroke.
  tab.pointer_up()
  press_button(tab, "Undo")
  expect tab.is_disabled("Undo") and not is_moldy(tab, 180, 200)
}

test "each arrow moves the brush its own way" {
  tab = open_page()
  tab.focus(css("canvas"))
  for (key, x, y) in [
    ("left", 232, 240), ("down", 232, 248), ("right", 240, 248), ("up", 240, 240),
  ] {
    tab.press(key)
    expect ring(tab) == (x, y)
  }
}

test "with Shift, each arrow moves the brush one patch, so the keys can reach them all" {
  set_time_limit(120s)
  tab = open_page()
  tab.focus(css("canvas"))
  for (key, x, y) in [
    ("left", 239, 240), ("down", 239, 241), ("right", 240, 241), ("up", 240, 240),
  ] {
    tab.press("shift+{key}")
    expect ring(tab) == (x, y)
  }
}

test "the keys stop at the canvas's edge, where Enter keeps no stroke and brings no message" {
  set_time_limit(120s)
  tab = open_page()
  tab.focus(css("canvas"))
  for key in ["left", "down"] {
    for _ in 0..40 { tab.press(key) }
  }

  expect ring(tab) == (0, 479)
  tab.press("enter")
  settle()
  expect saved(tab) is none and tab.is_disabled("Undo") and messages(tab) == []
}

test "the keyboard paints while Enter is held" {
  tab = open_page()
  tab.focus(css("canvas"))
  tab.key_down("enter")
  for _ in 0..9 { tab.press("right") }
  tab.key_up("enter")
  for _ in 0..9 { tab.press("up") }
  settle()
  expect is_moldy(tab, 310, 240) and not is_moldy(tab, 310, 168)
  press_button(tab, "Undo")
  expect tab.is_disabled("Fresh peach")
}

test "leaving the canvas with Enter held ends the stroke" {
  tab = open_page()
  tab.focus(css("canvas"))
  tab.key_down("enter")
  tab.focus("Day")
  expect not tab.is_disabled("Undo")
}

test "a mouse that slips off the canvas doesn't move the keyboard's stroke" {
  set_time_limit(120s)
  tab = open_page()
  move_to(tab, 100, 300)
  tab.focus(css("canvas"))
  tab.key_down("enter")
  tab.hover("Grow")
  tab.press("up")
  tab.key_up("enter")
  expect saved(tab)?.strokes.map(made => made.path)
    == [[Point { x: 100, y: 300 }, Point { x: 100, y: 292 }]]
}

type Nudge = mouse_moves | mouse_clicks | finger_taps | mouse_leaves

test "while a stroke is under way, no other pointer moves the brush or lifts it" {
  set_time_limit(120s)
  tab = open_page()
  canvas = css("canvas")
  tab.focus(canvas)
  if each(true, false) { tab.key_down("enter") } else { tab.finger_down(canvas, 200.0, 300.0) }
  start = ring(tab)
  expect start is not none
  for nudge in Nudge.all {
    match nudge {
      :mouse_moves => move_to(tab, 310, 200)
      :mouse_clicks => paint(tab, [(310, 200)])
      :finger_taps => {
        tab.finger_down(canvas, 400.0, 400.0, finger: 2)
        tab.finger_up(finger: 2)
      }
      :mouse_leaves => tab.hover("Grow")
    }

    expect (nudge, ring(tab), saved(tab)) == (nudge, start, none)
  }
}
