import test_tabs { BrowserTab, css }
import ./helpers {
  chosen_brushes, color, colors, is_moldy, move_to, open_page, paint, paint_with, pick,
  press_button, reload, saved, share, slide_to,
}

with test_tabs

test "the palette says who the picked mold's friends and rivals are" {
  tab = open_page()
  expect tab.texts(css(".brush:has(.friend) .title")) == ["Sulfur Moth"]
  pick(tab, "Midnight Felt")
  expect chosen_brushes(tab) == ["Midnight Felt"]
  expect tab.texts(css(".brush:has(.rival) .title")) == ["Verdigris", "Sulfur Moth", "Widow’s Veil"]
  expect tab.texts(css(".brush:has(.friend) .title")) == ["Bishop’s Plush"]
}

// Counts the patches between Verdigris and another mold that end up looking like clean skin.
fn bare_patches_between(tab: BrowserTab, other: Str) -> Int {
  clean = colors(tab, 225, 250, count: 30)
  paint(tab, [(220, 250)])
  pick(tab, other)
  paint(tab, [(260, 250)])
  slide_to(tab, day: 14)
  grown = colors(tab, 225, 250, count: 30)
  List.filled_by(30, i => grown[i] == clean[i]).count(is_bare => is_bare)
}

test "rivals are drawn with a bare seam between them" {
  set_time_limit(120s)
  expect bare_patches_between(open_page(), "Midnight Felt") is 2..=4
}

test "friends are drawn with no seam" {
  set_time_limit(120s)
  expect bare_patches_between(open_page(), "Sulfur Moth") == 0
}

test "salt clears the mold under it, as wide as the brush, on every day" {
  set_time_limit(120s)
  tab = open_page()
  paint(tab, [(240, 250)])
  slide_to(tab, day: 14)
  expect is_moldy(tab, 290, 250) and is_moldy(tab, 270, 250)
  pick(tab, "Salt")
  paint(tab, [(290, 250)])
  expect not is_moldy(tab, 290, 250) and is_moldy(tab, 270, 250)
  tab.click("Broad")
  paint(tab, [(290, 250)])
  expect not is_moldy(tab, 270, 250) and is_moldy(tab, 260, 250)
  slide_to(tab, day: 7)
  expect not is_moldy(tab, 270, 250) and is_moldy(tab, 260, 250)
}

test "a bruise darkens the skin, and mold runs along it" {
  tab = open_page()
  clean = color(tab, 280, 250)
  pick(tab, "Bruise")
  paint(tab, [(230, 250), (330, 250)])
  expect color(tab, 280, 250).0 < clean.0 - 40
  pick(tab, "Verdigris")
  paint(tab, [(230, 250)])
  expect is_moldy(tab, 280, 250) and not is_moldy(tab, 180, 250)
}

test "even a fine tap leaves a bruise that can be seen" {
  set_time_limit(120s)
  tab = open_page()
  clean = color(tab, 200, 150)
  paint_with(tab, "Bruise", "Fine", [(200, 150)])
  expect color(tab, 200, 150).0 < clean.0 - 20
}

test "the cloth wipes as wide as the brush, and wiped skin looks as it did before the salt" {
  set_time_limit(120s)
  tab = open_page()
  pick(tab, "Bruise")
  paint(tab, [(225, 250)])
  unsalted = colors(tab, 220, 250, count: 41)
  paint_with(tab, "Salt", "Broad", [(240, 250)])
  expect colors(tab, 220, 250, count: 41) != unsalted
  pick(tab, "Cloth")
  for (width, radius) in [("Fine", 3), ("Medium", 10)] {
    tab.click(width)
    paint(tab, [(240, 250)])
    move_to(tab, 240 + radius, 250)
    expect tab.is_visible("Clean skin.")
    move_to(tab, 241 + radius, 250)
    expect tab.is_visible("Salt. Nothing will ever grow here.")
  }

  tab.click("Broad")
  paint(tab, [(240, 250)])
  expect colors(tab, 220, 250, count: 41) == unsalted
  expect share(tab, "Salted") == "0%" and share(tab, "Bare") == "100%"
  move_to(tab, 225, 250)
  expect tab.is_visible("A bruise, where mold will run twice as fast.")
}

test "Undo shuts a gate that the cloth opened, Redo opens it, and it's open after a reload" {
  set_time_limit(120s)
  tab = open_page()
  paint(tab, [(240, 250)])
  paint_with(tab, "Salt", "Fine", [(200, 210), (280, 210), (280, 290), (200, 290), (200, 210)])
  slide_to(tab, day: 14)
  expect not is_moldy(tab, 300, 250)
  paint_with(tab, "Cloth", "Medium", [(280, 250)])
  expect is_moldy(tab, 300, 250) and saved(tab)?.strokes.last()?.brush == :cloth
  press_button(tab, "Undo")
  expect not is_moldy(tab, 300, 250)
  press_button(tab, "Redo")
  expect is_moldy(tab, 300, 250)
  reload(tab)
  slide_to(tab, day: 14)
  expect is_moldy(tab, 300, 250) and share(tab, "Verdigris") == "23%"

  // The cloth's stroke was the third.
  paint(tab, [(120, 330)])
  expect tab.is_visible("Verdigris, from stroke 4, sown on day 0. Here since day 0, dawn.")
}

test "the palette fits a desktop's screen, and on a phone Salt, Bruise and Cloth share a row" {
  tab = open_page()
  tab.resize(1400, 900)
  widths = tab.bounding_box("Broad")
  expect widths.y + widths.height <= 900.0
  for width in [340, 390] {
    tab.resize(width, 800)
    boxes = [1, 2, 3].map(place => tab.bounding_box(css(".treatments .brush:nth-child({place})")))
    expect boxes.all(box => box.y == boxes[0].y and box.x + box.width <= F64(width))
    expect not tab.overflows_horizontally(css(".treatments"))
  }
}

test "in a short, wide window every brush can be reached" {
  set_time_limit(120s)
  (across, down) = [(1280, 560), (1366, 650), (1024, 600), (900, 500)][each(0..4)]
  tab = open_page()
  tab.resize(across, down)
  pick(tab, "Cloth")
  tab.click("Broad")
  expect chosen_brushes(tab) == ["Cloth"] and tab.attribute("Broad", "aria-pressed") == "true"
}
