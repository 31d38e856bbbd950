// Steps that the page tests share. Places are given in patches, whatever size the canvas is.
import json
import test_tabs { BrowserTab, css, open_tab, wait }
import ./painting { Painting }

pub fn open_page() -> BrowserTab {
  tab = open_tab("/")
  settle()
  tab
}

pub fn reload(tab: BrowserTab) {
  tab.reload()
  settle()
}

// Waits for the worker to catch up.
pub fn settle() { wait(100ms) }

pub fn patch_size(tab: BrowserTab) -> F64 { tab.bounding_box(css("canvas")).width / 480.0 }

pub fn move_to(tab: BrowserTab, x: Int, y: Int) {
  size = patch_size(tab)
  tab.point_at(css("canvas"), (F64(x) + 0.5) * size, (F64(y) + 0.5) * size)
  settle()
}

pub fn paint(tab: BrowserTab, path: [(Int, Int)]) {
  move_to(tab, path[0].0, path[0].1)
  tab.pointer_down()
  for (x, y) in path[1..] { move_to(tab, x, y) }
  tab.pointer_up()
  settle()
}

// The colors of `count` patches in a row, from this one rightward.
pub fn colors(tab: BrowserTab, x: Int, y: Int, count: Size) -> List<(Int, Int, Int)> {
  size = patch_size(tab)
  List.filled_by(count, i => {
    found = tab.color_at(css("canvas"), (F64(x + i) + 0.5) * size, (F64(y) + 0.5) * size)
    (found.r, found.g, found.b)
  })
}

pub fn color(tab: BrowserTab, x: Int, y: Int) -> (Int, Int, Int) { colors(tab, x, y, count: 1)[0] }

// Peach skin is always redder than it's green or blue. Verdigris and Midnight Felt never are.
pub fn is_moldy(tab: BrowserTab, x: Int, y: Int) -> Bool {
  (red, green, blue) = color(tab, x, y)
  red < max(green, blue)
}

pub fn slide_to(tab: BrowserTab, day: Int) {
  tab.type("Day", "{day * 1440}")
  settle()
}

pub fn land_on(tab: BrowserTab, day: Int) { tab.type("Lands on", "Day {day}") }

pub fn date(tab: BrowserTab) -> Text { tab.texts(css(".date"))[0] }

// The days that the slider marks.
pub fn marked_days(tab: BrowserTab) -> List<Text> { tab.texts(css(".numbers .landing")) }

pub fn pick(tab: BrowserTab, brush: Str) { tab.click(css(".brush .title", text: brush)) }

pub fn chosen_brushes(tab: BrowserTab) -> List<Text> {
  tab.texts(css(".brush[aria-pressed=true] .title"))
}

pub fn paint_with(tab: BrowserTab, brush: Str, width: Str, path: [(Int, Int)]) {
  pick(tab, brush)
  tab.click(width)
  paint(tab, path)
}

pub fn press_button(tab: BrowserTab, label: Str) {
  tab.click(label)
  settle()
}

// The notebook's percentages: the five molds in the palette's order, then Salted and Bare.
pub fn shares(tab: BrowserTab) -> List<Text> { tab.texts(css("aside dd")) }

pub fn share(tab: BrowserTab, title: Str) -> Text {
  row = tab.texts(css("aside dt")).find(title) else panic("the notebook has no such row")
  shares(tab)[row]
}

// What the notebook finds under the brush.
pub fn finding(tab: BrowserTab) -> Text { tab.texts(css(".finding"))[0] }

pub fn messages(tab: BrowserTab) -> List<Text> { tab.texts(css(".toast")) }
pub fn says(tab: BrowserTab, words: Str) -> Bool { tab.has_text(css("body"), words) }

pub fn saved(tab: BrowserTab) -> Painting? {
  text = try tab.stored(:unsent, "painting")
  json.try_decode<Painting>(text) else panic("the page saves only what it can read")
}
