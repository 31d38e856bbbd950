import json
import test_tabs { css, wait }
import ./helpers {
  date, is_moldy, move_to, open_page, paint, press_button, reload, saved, settle, slide_to,
}
import ./painting { Painting }
import ./stroke { Point, Stroke }

with test_tabs

test "a study plays from day 0, and one Undo brings the painting back, however many were watched" {
  set_time_limit(120s)
  tab = open_page()
  tab.set_frame_rate(5)
  paint(tab, [(230, 250)])
  for study in ["Mosaic", "Mosaic", "Keepsake"] { press_button(tab, study) }
  wait(1.5s)
  expect date(tab).starts_with("Day 1,")
  slide_to(tab, day: 14)
  expect not is_moldy(tab, 240, 250)
  press_button(tab, "Undo")
  expect is_moldy(tab, 240, 250)
}

test "painting on a study replaces what's saved once the painter agrees, and can be undone" {
  set_time_limit(120s)
  tab = open_page()
  tab.set_frame_rate(5)
  paint(tab, [(100, 300)])
  own = saved(tab)
  press_button(tab, "Keepsake")
  slide_to(tab, day: 14)
  expect own is not none and saved(tab) == own

  // The new colony is inside the heart, and one of the study's own is to its right.
  paint(tab, [(230, 250)])
  press_button(tab, "Replace it")
  expect is_moldy(tab, 240, 250) and is_moldy(tab, 378, 266)
  expect saved(tab) != own
  press_button(tab, "Undo")
  expect saved(tab) == own
}

test "a fresh peach clears a study away" {
  tab = open_page()
  tab.set_frame_rate(5)
  press_button(tab, "Windfall")
  slide_to(tab, day: 5)
  expect is_moldy(tab, 325, 318)
  press_button(tab, "Fresh peach")
  expect not is_moldy(tab, 325, 318) and tab.is_disabled("Undo")
}

test "with no painting behind it, a study is painted on without a question" {
  set_time_limit(120s)
  tab = open_page()
  tab.set_frame_rate(2)
  press_button(tab, "Windfall")
  paint(tab, [(240, 250)])
  expect saved(tab)?.strokes.size == 6
}

test "the finger or key that ends a stroke on a study doesn't answer the question too" {
  set_time_limit(120s)
  tab = open_page()
  tab.set_frame_rate(2)
  paint(tab, [(100, 300)])
  own = saved(tab)
  press_button(tab, "Windfall")
  tab.press_in(css("canvas"), "enter")
  (yes, canvas) = (tab.bounding_box("Replace it"), css("canvas"))
  expect tab.is_focused("Keep mine")
  tab.press("enter")

  // The finger lands just where that button will appear.
  stage = tab.bounding_box(canvas)
  tab.finger_down(canvas, yes.x + yes.width / 2.0 - stage.x, yes.y + yes.height / 2.0 - stage.y)
  tab.finger_up()
  settle()
  expect tab.is_visible("Replace your painting?") and saved(tab) == own
}

test "a yes doesn't cover what another tab paints while the question is open" {
  set_time_limit(120s)
  (first, second) = (open_page(), open_page())
  first.set_frame_rate(2)
  paint(first, [(100, 300)])
  press_button(first, "Windfall")
  press_button(first, "Fresh peach")
  paint(second, [(310, 200)])
  press_button(first, "Replace it")
  expect saved(first)?.strokes.size == 2 and first.is_disabled("Undo")
}

test "a stray touch on a study doesn't cost the painter their own work" {
  set_time_limit(120s)
  tab = open_page()
  tab.set_frame_rate(2)
  paint(tab, [(100, 300)])
  own = saved(tab)
  press_button(tab, "Keepsake")
  tab.tap(css("canvas"))
  reload(tab)
  expect saved(tab) == own and is_moldy(tab, 105, 300)
}

test "without a yes, nothing that's done to a study changes the painting behind it" {
  set_time_limit(300s)
  is_brush_down = each(true, false)
  tab = open_page()
  tab.set_frame_rate(2)
  var changed_by = List<Text>()
  for step in tab.texts(css(".toolbar button")) + ["Mosaic", "letting go", "leaving the window"] {
    own = Painting {
      strokes: [Stroke { brush: :salt, radius: 3, path: [Point { x: 100, y: 300 }] }],
    }

    tab.store(:unsent, "painting", json.encode(own))
    tab.click("Windfall")
    if is_brush_down {
      move_to(tab, 240, 250)
      tab.pointer_down()
    }

    match step {
      "letting go" => {}
      "leaving the window" => {
        tab.hide()
        tab.show()
      }
      else => if tab.is_enabled(step) { tab.press_in(step, "enter") }
    }

    if is_brush_down { tab.pointer_up() }
    tab.press("escape")
    if saved(tab) != own { changed_by.push(step) }
  }

  expect changed_by == []
}
