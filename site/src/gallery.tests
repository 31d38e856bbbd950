import json
import test_tabs { css, wait }
import ./helpers { is_moldy, move_to, open_page, paint, press_button, saved, settle, slide_to }
import ./painting { Painting }
import ./stroke { Point, Stroke }

with test_tabs

test "a study plays from day 0, and one Undo brings the painting back, however many were watched" {
  set_time_limit(120s)
  tab = open_page()
  tab.set_frame_rate(5)
  paint(tab, [(230, 250)])
  for study in ["Mosaic", "Mosaic", "Keepsake"] { press_button(tab, study) }
  wait(1.5s)
  expect tab.texts(css(".date"))[0].starts_with("Day 1,")
  slide_to(tab, day: 14)
  expect not is_moldy(tab, 240, 250)
  press_button(tab, "Undo")
  expect is_moldy(tab, 240, 250)
}

test "only painting on a study replaces what's saved" {
  set_time_limit(120s)
  tab = open_page()
  tab.set_frame_rate(5)
  paint(tab, [(100, 300)])
  own = saved(tab)
  press_button(tab, "Keepsake")
  slide_to(tab, day: 14)
  expect own is not none and saved(tab) == own

  // The new colony is inside the heart, and one of the study's own is to its right.
  paint(tab, [(230, 250)])
  expect is_moldy(tab, 240, 250) and is_moldy(tab, 378, 266)
  expect saved(tab) != own
  press_button(tab, "Undo")
  expect saved(tab) == own
}

test "a fresh peach clears a study away" {
  tab = open_page()
  tab.set_frame_rate(5)
  press_button(tab, "Windfall")
  slide_to(tab, day: 5)
  expect is_moldy(tab, 325, 318)
  press_button(tab, "Fresh peach")
  expect not is_moldy(tab, 325, 318) and tab.is_disabled("Undo")
}

test "a stray touch on a study doesn't cost the painter their own work" {
  set_time_limit(120s)
  tab = open_page()
  tab.set_frame_rate(2)
  paint(tab, [(100, 300)])
  own = saved(tab)
  press_button(tab, "Keepsake")
  tab.tap(css("canvas"))
  tab.reload()
  settle()
  expect saved(tab) == own and is_moldy(tab, 105, 300)
}

test "without a yes, nothing that's done to a study changes the painting behind it" {
  set_time_limit(300s)
  is_brush_down = each(true, false)
  tab = open_page()
  tab.set_frame_rate(2)
  var changed_by = List<Text>()
  for step in tab.texts(css(".toolbar button")) + ["Mosaic", "letting go", "leaving the window"] {
    own = Painting {
      strokes: [Stroke { brush: :salt, radius: 3, path: [Point { x: 100, y: 300 }] }],
    }

    tab.store(:unsent, "painting", json.encode(own))
    tab.click("Windfall")
    if is_brush_down {
      move_to(tab, 240, 250)
      tab.pointer_down()
    }

    match step {
      "letting go" => {}
      "leaving the window" => {
        tab.hide()
        tab.show()
      }
      else => if tab.is_enabled(step) { tab.press_in(step, "enter") }
    }

    if is_brush_down { tab.pointer_up() }
    tab.press("escape")
    if saved(tab) != own { changed_by.push(step) }
  }

  expect changed_by == []
}
