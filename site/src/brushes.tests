import test_tabs { BrowserTab, css }
import ./helpers { color, colors, is_moldy, open_page, paint, pick, slide_to }

with test_tabs

test "the palette says who the picked mold's friends and rivals are" {
  tab = open_page()
  expect tab.texts(css(".brush:has(.friend) .title")) == ["Sulfur Moth"]
  pick(tab, "Midnight Felt")
  expect tab.texts(css(".brush[aria-pressed=true] .title")) == ["Midnight Felt"]
  expect tab.texts(css(".brush:has(.rival) .title")) == ["Verdigris", "Sulfur Moth", "Widow’s Veil"]
  expect tab.texts(css(".brush:has(.friend) .title")) == ["Bishop’s Plush"]
}

// Counts the patches between Verdigris and another mold that end up looking like clean skin.
fn bare_patches_between(tab: BrowserTab, other: Str) -> Int {
  clean = colors(tab, 225, 250, count: 30)
  paint(tab, [(220, 250)])
  pick(tab, other)
  paint(tab, [(260, 250)])
  slide_to(tab, day: 14)
  grown = colors(tab, 225, 250, count: 30)
  List.filled_by(30, i => grown[i] == clean[i]).count(is_bare => is_bare)
}

test "rivals are drawn with a bare seam between them" {
  set_time_limit(120s)
  expect bare_patches_between(open_page(), "Midnight Felt") is 2..=4
}

test "friends are drawn with no seam" {
  set_time_limit(120s)
  expect bare_patches_between(open_page(), "Sulfur Moth") == 0
}

test "salt clears the mold under it, as wide as the brush, on every day" {
  set_time_limit(120s)
  tab = open_page()
  paint(tab, [(240, 250)])
  slide_to(tab, day: 14)
  expect is_moldy(tab, 290, 250) and is_moldy(tab, 270, 250)
  pick(tab, "Salt")
  paint(tab, [(290, 250)])
  expect not is_moldy(tab, 290, 250) and is_moldy(tab, 270, 250)
  tab.click("Broad")
  paint(tab, [(290, 250)])
  expect not is_moldy(tab, 270, 250) and is_moldy(tab, 260, 250)
  slide_to(tab, day: 7)
  expect not is_moldy(tab, 270, 250) and is_moldy(tab, 260, 250)
}

test "a bruise darkens the skin, and mold runs along it" {
  tab = open_page()
  clean = color(tab, 280, 250)
  pick(tab, "Bruise")
  paint(tab, [(230, 250), (330, 250)])
  expect color(tab, 280, 250).0 < clean.0 - 40
  pick(tab, "Verdigris")
  paint(tab, [(230, 250)])
  expect is_moldy(tab, 280, 250) and not is_moldy(tab, 180, 250)
}

test "even a fine tap leaves a bruise that can be seen" {
  set_time_limit(120s)
  tab = open_page()
  clean = color(tab, 200, 150)
  pick(tab, "Bruise")
  tab.click("Fine")
  paint(tab, [(200, 150)])
  expect color(tab, 200, 150).0 < clean.0 - 20
}
