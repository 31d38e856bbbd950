import test_tabs { BrowserTab, css }
import ./helpers { land_on, move_to, open_page, paint, pick, press_button, slide_to }

with test_tabs

fn shares(tab: BrowserTab) -> List<Text> { tab.texts(css("aside dd")) }
fn finding(tab: BrowserTab) -> Text { tab.texts(css(".finding"))[0] }

test "the shares follow the painting and the day" {
  set_time_limit(120s)
  tab = open_page()
  expect tab.texts(css("aside dt"))[3..] == ["Midnight Felt", "Widow’s Veil", "Salted", "Bare"]
  expect shares(tab) == ["0%", "0%", "0%", "0%", "0%", "0%", "100%"]

  // This covers 200 × 49 + π × 24² = 11,600 patches, of a peach that has about 123,000.
  pick(tab, "Salt")
  tab.click("Broad")
  paint(tab, [(140, 180), (340, 180)])
  pick(tab, "Midnight Felt")
  paint(tab, [(220, 320)])
  slide_to(tab, day: 0)
  expect shares(tab) == ["0%", "0%", "0%", "<1%", "0%", "9%", "91%"]

  // A week at 270 minutes a patch, on skin whose toughness is about 0.8, is a radius of 47 patches.
  slide_to(tab, day: 7)
  expect shares(tab) == ["0%", "0%", "0%", "6%", "0%", "9%", "85%"]
}

test "pointing tells what's there on the day that's shown" {
  tab = open_page()
  move_to(tab, 318, 318)
  expect finding(tab) == "A bruise, where mold will run twice as fast."
  paint(tab, [(200, 250)])
  expect finding(tab) == "Verdigris, from stroke 1, sown on day 0. Here since day 0, dawn."
  move_to(tab, 220, 250)
  expect finding(tab).starts_with("Verdigris, from stroke 1, sown on day 0. Here since day 2,")
  tab.focus("Day")
  tab.press("home")
  helpers.settle()
  expect finding(tab) == "Clean skin."
}

test "it gives the day on which a colony was sown, and numbers strokes in the order painted" {
  set_time_limit(120s)
  tab = open_page()
  pick(tab, "Bishop’s Plush")
  land_on(tab, day: 5)
  paint(tab, [(250, 250)])
  plush = "Bishop’s Plush, from stroke 1, sown on day 5. Here since day 5, dawn."
  expect finding(tab) == plush

  // This gets there first, so the Plush is judged afresh, and never grows.
  pick(tab, "Verdigris")
  land_on(tab, day: 0)
  paint(tab, [(240, 250)])
  slide_to(tab, day: 14)
  move_to(tab, 250, 250)
  expect finding(tab).starts_with("Verdigris, from stroke 2, sown on day 0.")
  expect shares(tab)[2] == "0%" and not tab.has_text(css("body"), "Nothing took")
  press_button(tab, "Undo")
  move_to(tab, 250, 250)
  expect finding(tab) == plush
}
