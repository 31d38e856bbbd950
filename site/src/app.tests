import test_tabs { BrowserTab, becomes_true, css, open_blank_tab, wait }
import ./helpers {
  chosen_brushes, color, finding, is_moldy, move_to, open_page, paint, pick, says, settle, slide_to,
}

with test_tabs

test "the page opens on a clean peach" {
  (red, green, blue) = color(open_page(), 240, 250)
  expect red > 200 and red > green > blue
}

test "mold follows the brush while it's down, and only then" {
  tab = open_page()
  move_to(tab, 150, 200)
  tab.pointer_down()
  move_to(tab, 330, 200)
  expect is_moldy(tab, 240, 200)
  tab.pointer_up()
  move_to(tab, 240, 380)
  expect is_moldy(tab, 240, 200) and not is_moldy(tab, 240, 380)
}

test "Save picture downloads a PNG, named for the day" {
  set_time_limit(120s)
  tab = open_page()
  paint(tab, [(240, 250)])
  slide_to(tab, day: 9)
  tab.click("Save picture")
  expect becomes_true(10s, () => tab.downloads().size == 1)
  file = tab.downloads()[0]
  expect file.name == "moldy-peach-day-9.png"
  expect file.body[1..4] == "PNG".bytes and file.body.be32(16) == 1080
}

test "the page fits a phone, a tablet and a small laptop, with the peach and its slider in view" {
  tab = open_page()
  for (width, height) in [(340, 700), (1024, 768), (1280, 680)] {
    tab.resize(width, height)
    expect not tab.overflows_horizontally(css("html"))
    slider = tab.bounding_box("Day")
    expect slider.y + slider.height <= F64(height)
  }
}

// Which of the peach, the slider, Grow and Lands on aren't wholly in a window of this size.
fn out_of_view(tab: BrowserTab, width: Int, height: Int) -> List<Text> {
  tab.resize(width, height)
  parts: List<Text> = [css("canvas"), "Day", css(".numbers"), "Grow", css(".lands")]
  parts.filter(part => {
    box = tab.bounding_box(part)
    (right, bottom) = (box.x + box.width, box.y + box.height)
    box.x < 0.0 or box.y < 0.0 or right > F64(width) or bottom > F64(height)
  })
}

test "a short, wide window shows the peach and the timeline, and every brush can be reached" {
  set_time_limit(120s)
  (width, height) = [(1280, 560), (1366, 650), (1024, 600), (900, 500)][each(0..4)]
  tab = open_page()
  expect out_of_view(tab, width, height) == []
  pick(tab, "Cloth")
  tab.click("Broad")
  expect chosen_brushes(tab) == ["Cloth"]
  expect tab.attribute("Broad", "aria-pressed") == "true"
}

// The layout changes at 960 and 1152 wide, so both sides of those are tried.
test "the peach and the timeline are in view together in any window from 900 by 500 up" {
  set_time_limit(240s)
  tab = open_blank_tab()
  if each(false, true) { tab.add_touch_screen() }
  tab.visit("/")
  var cut_off = List<(Int, Int)>()
  for width in [900, 960, 961, 1060, 1152, 1153, 1280, 1400, 1680, 2560] {
    for height in 500..=1100 by 50 {
      if not out_of_view(tab, width, height).is_empty() { cut_off.push((width, height)) }
    }
  }

  expect cut_off == []
}

test "on a phone, what's under the brush can be read with the whole peach in view" {
  set_time_limit(120s)
  tab = open_page()
  for (width, height) in [(340, 700), (390, 800), (844, 390)] {
    tab.resize(width, height)
    slider = tab.bounding_box("Day")
    paint(tab, [(240, 250)])
    expect finding(tab).contains("sown on day 0")
    for part in ["canvas", ".finding"] {
      box = tab.bounding_box(css(part))
      expect box.y >= 0.0 and box.y + box.height <= F64(height)
    }

    // The longer words haven't pushed the slider down.
    expect tab.bounding_box("Day").y == slider.y
    tab.hover("How it works")
    settle()
  }
}

// Whether the messages are on the screen, and clear of the date, the slider and Lands on.
fn leaves_timeline_in_view(tab: BrowserTab, width: Int, height: Int) -> Bool {
  (messages, timeline) = (tab.bounding_box(css(".toasts")), tab.bounding_box(css(".timeline")))
  (right, bottom) = (messages.x + messages.width, messages.y + messages.height)
  is_on_screen =
    messages.x >= 0.0 and messages.y >= 0.0 and right <= F64(width) and bottom <= F64(height)
  is_on_screen
    and messages.height > 0.0
    and (right <= timeline.x or bottom <= timeline.y or messages.y >= timeline.y + timeline.height)
}

test "messages leave the date, the slider and Lands on in view, on any screen" {
  set_time_limit(120s)
  tab = open_page()
  pick(tab, "Salt")
  paint(tab, [(240, 250)])
  pick(tab, "Verdigris")
  for _ in 0..3 { paint(tab, [(240, 250)]) }
  for (width, height) in [(1400, 900), (1024, 768), (844, 390), (340, 700), (390, 800)] {
    tab.resize(width, height)
    expect (width, leaves_timeline_in_view(tab, width, height)) == (width, true)
  }

  for scrolled in 1..=10 {
    tab.scroll_by(css("html"), 0.0, 60.0)
    settle()
    expect (scrolled, leaves_timeline_in_view(tab, 390, 800)) == (scrolled, true)
  }

  expect tab.bounding_box(css(".timeline")).y < 50.0
}

// This looks at all that floats over the page, whoever drew it.
test "nothing that stays on the screen covers the timeline, in any window and however it's scrolled" {
  set_time_limit(240s)
  tab = open_page()
  tab.set_frame_rate(2)
  paint(tab, [(160, 250)])
  tab.store(:unsent, "painting.unread", "cut short")
  tab.set_storage_full(true)
  paint(tab, [(240, 250)])
  expect tab.is_visible("Discard it")
  var covered = List<(Int, Int)>()
  for width in [340, 390, 600, 832, 833, 1024, 1153, 1400, 1920] {
    for height in [375, 560, 720, 900] {
      tab.resize(width, height)

      // With one column, the timeline scrolls right past the messages, so the steps are finer.
      steps = if width <= 832 { List.filled(24, 35.0) } else { List.filled(4, 150.0) }
      for distance in [-2000.0] + steps {
        tab.scroll_by(css("html"), 0.0, distance)
        wait(500ms)
        timeline = tab.bounding_box(css(".timeline"))
        floating = tab.bounding_boxes(css("[popover]"))
        if floating.any(box => box.overlaps(timeline)) { covered.push((width, height)) }
      }
    }
  }

  expect covered == []
}

test "the slider, Grow and Lands on can be clicked while the page says that it couldn't save" {
  set_time_limit(120s)
  (width, height) = [(1400, 900), (1280, 720), (1280, 560), (390, 800)][each(0..4)]
  tab = open_page()
  tab.set_frame_rate(2)
  tab.resize(width, height)
  paint(tab, [(160, 250)])
  tab.set_storage_full(true)
  paint(tab, [(240, 250)])
  message = tab.bounding_box(css("[popover]", showing: "be saved"))
  expect not message.overlaps(tab.bounding_box(css(".timeline")))

  // The middle of the thumb stops 10 pixels short of each end.
  slider = tab.bounding_box("Day")
  for day in 0..=14 {
    tab.point_at("Day", 10.0 + (slider.width - 20.0) * F64(day) / 14.0, slider.height / 2.0)
    tab.pointer_down()
    tab.pointer_up()
    minute = tab.value("Day").to_int() else panic("a slider holds a number")
    expect (minute - day * 1440).abs() <= 60
  }

  for control in ["Replay", "Lands on"] { tab.point_at(control, 20.0, 15.0) }
  expect says(tab, "Your changes couldn't be saved on this device.")
}

test "clicking about at random breaks nothing" {
  set_time_limit(180s)
  tab = open_page()
  tab.set_frame_rate(2)
  expect tab.run_random_steps(30) succeeds
}
