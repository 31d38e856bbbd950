import test_tabs { css }
import ./helpers {
  finding, land_on, marked_days, messages, move_to, open_page, paint, paint_with, pick,
  press_button, says, settle, share, shares, slide_to,
}

with test_tabs

test "the shares follow the painting and the day" {
  set_time_limit(120s)
  tab = open_page()
  expect tab.texts(css("aside dt"))[3..] == ["Midnight Felt", "Widow’s Veil", "Salted", "Bare"]
  expect shares(tab) == ["0%", "0%", "0%", "0%", "0%", "0%", "100%"]

  // This covers 200 × 49 + π × 24² = 11,600 patches, of a peach that has about 123,000.
  paint_with(tab, "Salt", "Broad", [(140, 180), (340, 180)])
  pick(tab, "Midnight Felt")
  paint(tab, [(220, 320)])
  slide_to(tab, day: 0)
  expect shares(tab) == ["0%", "0%", "0%", "<1%", "0%", "9%", "91%"]

  // A week at 270 minutes a patch, on skin whose toughness is about 0.8, is a radius of 47 patches.
  slide_to(tab, day: 7)
  expect shares(tab) == ["0%", "0%", "0%", "6%", "0%", "9%", "85%"]
}

test "pointing tells what's there on the day that's shown" {
  tab = open_page()
  move_to(tab, 318, 318)
  expect finding(tab) == "A bruise, where mold will run twice as fast."
  paint(tab, [(200, 250)])
  expect finding(tab) == "Verdigris, from stroke 1, sown on day 0. Here since day 0, dawn."
  move_to(tab, 220, 250)
  expect finding(tab).starts_with("Verdigris, from stroke 1, sown on day 0. Here since day 2,")
  tab.focus("Day")
  tab.press("home")
  settle()
  expect finding(tab) == "Clean skin."
}

test "it gives the day on which a colony was sown, and numbers strokes in the order painted" {
  set_time_limit(120s)
  tab = open_page()
  pick(tab, "Bishop’s Plush")
  land_on(tab, day: 5)
  paint(tab, [(250, 250)])
  plush = "Bishop’s Plush, from stroke 1, sown on day 5. Here since day 5, dawn."
  expect finding(tab) == plush

  // This gets there first, so the Plush is judged afresh, and never grows.
  pick(tab, "Verdigris")
  land_on(tab, day: 0)
  paint(tab, [(240, 250)])
  slide_to(tab, day: 14)
  move_to(tab, 250, 250)
  expect finding(tab).starts_with("Verdigris, from stroke 2, sown on day 0.")
  expect share(tab, "Bishop’s Plush") == "0%" and not says(tab, "Nothing took")
  press_button(tab, "Undo")
  move_to(tab, 250, 250)
  expect finding(tab) == plush
}

test "six strokes over five days give the figures and findings that they always have" {
  set_time_limit(120s)
  tab = open_page()
  for (day, brush, width, place) in [
    (0, "Verdigris", "Medium", (170, 250)),
    (1, "Bruise", "Broad", (215, 250)),
    (3, "Widow’s Veil", "Medium", (330, 220)),
    (4, "Salt", "Broad", (240, 340)),
    (4, "Cloth", "Medium", (240, 320)),
    (4, "Midnight Felt", "Medium", (240, 320)),
  ] {
    land_on(tab, day)
    paint_with(tab, brush, width, [place])
  }

  expect messages(tab) == [] and marked_days(tab) == ["0", "1", "3", "4"]
  slide_to(tab, day: 14)
  expect shares(tab) == ["37%", "0%", "0%", "2%", "34%", "1%", "26%"]
  expect finding(tab) == "Midnight Felt, from stroke 6, sown on day 4. Here since day 4, dawn."
  move_to(tab, 240, 345)
  expect finding(tab) == "Salt. Nothing will ever grow here."

  slide_to(tab, day: 3)
  expect shares(tab) == ["2%", "0%", "0%", "0%", "<1%", "0%", "98%"]
  for y in [320, 345] {
    move_to(tab, 240, y)
    expect finding(tab) == "Clean skin."
  }
}
