import test_tabs { BrowserTab, becomes_true, css, open_blank_tab }
import ./helpers {
  color, finding, is_moldy, move_to, open_page, paint, pick, says, settle, slide_to,
}

with test_tabs

test "the page opens on a clean peach" {
  (red, green, blue) = color(open_page(), 240, 250)
  expect red > 200 and red > green > blue
}

test "the first painting in README.md turns out as it says" {
  set_time_limit(120s)
  tab = open_page()
  tab.set_frame_rate(2)
  paint(tab, [(140, 258)])
  expect finding(tab) == "Verdigris, from stroke 1, sown on day 0. Here since day 0, dawn."
  pick(tab, "Widow’s Veil")
  paint(tab, [(340, 258)])
  pick(tab, "Salt")
  paint(tab, [(270, 360), (330, 360), (330, 410), (270, 410), (270, 360)])
  tab.click("Grow")
  expect becomes_true(30s, () => tab.is_visible("Replay"))
  move_to(tab, 300, 385)
  expect finding(tab) == "Clean skin."
  move_to(tab, 221, 258)
  expect finding(tab) == "A bare seam between Verdigris and Widow’s Veil."
}

test "mold follows the brush while it's down, and only then" {
  tab = open_page()
  move_to(tab, 150, 200)
  tab.pointer_down()
  move_to(tab, 330, 200)
  expect is_moldy(tab, 240, 200)
  tab.pointer_up()
  move_to(tab, 240, 380)
  expect is_moldy(tab, 240, 200) and not is_moldy(tab, 240, 380)
}

test "Save picture downloads a PNG, named for the day" {
  set_time_limit(120s)
  tab = open_page()
  paint(tab, [(240, 250)])
  slide_to(tab, day: 9)
  tab.click("Save picture")
  expect becomes_true(10s, () => tab.downloads().size == 1)
  file = tab.downloads()[0]
  expect file.name == "moldy-peach-day-9.png"
  expect file.body[1..4] == "PNG".bytes and file.body.be32(16) == 1080
}

// The windows of a phone, two tablets and three small laptops.
const small_screens = [(340, 700), (1024, 600), (1024, 768), (1280, 560), (1280, 680), (1366, 650)]

fn grid_of_sizes(widths: [Int], heights: [Int]) -> List<(Int, Int)> {
  widths.flat_map(width => heights.map(height => (width, height)))
}

fn is_in_window(tab: BrowserTab, target: Str, size: (Int, Int)) -> Bool {
  box = tab.bounding_box(target)
  (right, bottom) = (box.x + box.width, box.y + box.height)
  box.x >= 0.0 and box.y >= 0.0 and right <= F64(size.0) and bottom <= F64(size.1)
}

// layout.css changes the layout at 960 and 1152 wide, so both sides of those are tried.
test "the page fits a phone and any window from 900 by 500 up, with the peach and timeline in view" {
  set_time_limit(240s)
  tab = open_blank_tab()
  if each(false, true) { tab.add_touch_screen() }
  tab.visit("/")
  widths = [900, 960, 961, 1060, 1152, 1153, 1280, 1400, 1680, 2560]
  parts: List<Text> = [css("canvas"), "Day", css(".numbers"), "Grow", css(".lands")]
  var cut_off = List<(Int, Int)>()
  for size in small_screens + grid_of_sizes(widths, List.filled_by(13, i => 500 + 50 * i)) {
    tab.resize(size.0, size.1)
    is_in_view = parts.all(part => is_in_window(tab, part, size))
    if not is_in_view or tab.overflows_horizontally(css("html")) { cut_off.push(size) }
  }

  expect cut_off == []
}

test "on a phone, what's under the brush can be read with the whole peach in view" {
  set_time_limit(120s)
  tab = open_page()
  for (width, height) in [(340, 700), (390, 800), (844, 390)] {
    tab.resize(width, height)
    slider = tab.bounding_box("Day")
    paint(tab, [(240, 250)])
    expect finding(tab).contains("sown on day 0")
    expect ["canvas", ".finding"].all(part => is_in_window(tab, css(part), (width, height)))

    // The longer words haven't pushed the slider down.
    expect tab.bounding_box("Day").y == slider.y
    tab.hover("How it works")
    settle()
  }
}

// Whether there are messages, wholly on the screen, and the timeline is clear of them and of
// anything else that floats over the page, whoever drew it.
fn is_timeline_clear(tab: BrowserTab, size: (Int, Int)) -> Bool {
  (shown, timeline) = (tab.bounding_box(css(".toasts")), tab.bounding_box(css(".timeline")))
  is_beside = shown.x + shown.width <= timeline.x
  is_above = shown.y + shown.height <= timeline.y
  is_below = shown.y >= timeline.y + timeline.height
  shown.height > 0.0
    and is_in_window(tab, css(".toasts"), size)
    and (is_beside or is_above or is_below)
    and not tab.bounding_boxes(css("[popover]")).any(box => box.overlaps(timeline))
}

test "no message covers the timeline, in any window and however it's scrolled" {
  set_time_limit(300s)
  tab = open_page()
  tab.set_frame_rate(10)
  pick(tab, "Salt")
  paint(tab, [(240, 250)])
  pick(tab, "Verdigris")
  var sizes: List<(Int, Int)> = [(1400, 900), (1024, 768), (844, 390), (340, 700), (390, 800)]

  // A failed save brings two messages that stay. Mold on the salt brings one that soon goes.
  has_failed = each(true, false)
  if has_failed {
    tab.store(:unsent, "painting.unread", "cut short")
    tab.set_storage_full(true)
    paint(tab, [(160, 250)])
    expect tab.is_visible("Discard it")
    sizes += grid_of_sizes([340, 390, 600, 832, 833, 1024, 1153, 1400, 1920], [375, 560, 720, 900])
  }

  var covered = List<(Int, Int)>()
  for size in sizes {
    tab.resize(size.0, size.1)
    if not has_failed { paint(tab, [(240, 250)]) }

    // With one column, the timeline scrolls right past the messages, so the steps are finer.
    steps = if size.0 <= 832 { List.filled(24, 35.0) } else { List.filled(4, 150.0) }
    for distance in [-2000.0] + steps {
      tab.scroll_by(css("html"), 0.0, distance)
      settle()
      if not is_timeline_clear(tab, size) { covered.push(size) }
    }

    if size == (390, 800) { expect tab.bounding_box(css(".timeline")).y < 50.0 }
  }

  expect covered == []
}

test "the slider, Grow and Lands on can be clicked while the page says that it couldn't save" {
  set_time_limit(120s)
  (width, height) = [(1400, 900), (1280, 720), (1280, 560), (390, 800)][each(0..4)]
  tab = open_page()
  tab.set_frame_rate(2)
  tab.resize(width, height)
  paint(tab, [(160, 250)])
  tab.set_storage_full(true)
  paint(tab, [(240, 250)])
  expect is_timeline_clear(tab, (width, height))

  // The middle of the thumb stops 10 pixels short of each end.
  slider = tab.bounding_box("Day")
  for day in 0..=14 {
    tab.point_at("Day", 10.0 + (slider.width - 20.0) * F64(day) / 14.0, slider.height / 2.0)
    tab.pointer_down()
    tab.pointer_up()
    minute = tab.value("Day").to_int() else panic("a slider holds a number")
    expect (minute - day * 1440).abs() <= 60
  }

  for control in ["Replay", "Lands on"] { tab.point_at(control, 20.0, 15.0) }
  expect says(tab, "Your changes couldn't be saved on this device.")
}

test "clicking about at random breaks nothing" {
  set_time_limit(180s)
  tab = open_page()
  tab.set_frame_rate(2)
  expect tab.run_random_steps(30) succeeds
}
