import test_tabs { css }
import ./helpers { color, is_moldy, move_to, open_page, paint, settle }

with test_tabs

test "the page opens on a clean peach" {
  (red, green, blue) = color(open_page(), 240, 250)
  expect red > 200 and red > green > blue
}

test "mold follows the brush while it's down, and only then" {
  tab = open_page()
  move_to(tab, 150, 200)
  tab.pointer_down()
  move_to(tab, 330, 200)
  expect is_moldy(tab, 240, 200)
  tab.pointer_up()
  move_to(tab, 240, 380)
  expect is_moldy(tab, 240, 200) and not is_moldy(tab, 240, 380)
}
