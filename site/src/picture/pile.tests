import ../calendar { Day }
import ../grid { patch_count, side }
import ../laws { Arrival, Arrivals, Colony }

// Each strain holds an upright band, between two columns. It all grew on the first afternoon.
fn bands(held: [(Strain, Int, Int)]) -> Pile {
  var arrivals: Arrivals = List.filled(patch_count, none)
  for stroke, (strain, left, right) in held {
    arrival = Arrival { colony: Colony { stroke, strain, day: 0 }, minute: 480 }
    for y in 100..300 { arrivals[y * side + left..y * side + right].fill(arrival) }
  }

  Pile(Growth { arrivals })
}

fn column_color(pile: Pile, column: Int, light: F32 = 1) -> Rgb {
  var total = black
  for y in 300..500 {
    total += pile.color(y * pixels.width + 2 * column, light).rgb()
  }

  total / 200
}

test "each mold is drawn in its own color" {
  set_time_limit(120s)
  pile = bands(Strain.all.map(strain => (strain, 50 + 50 * Int(strain), 90 + 50 * Int(strain))))
  for strain in Strain.all {
    color = column_color(pile, 70 + 50 * Int(strain))
    (red, green, blue) = (color.r, color.g, color.b)
    expect match strain {
      :verdigris => green > blue > red + 0.1
      :sulfur => min(red, green) > blue + 0.3
      :bishop => min(red, blue) > green + 0.1
      :ink => max(red, green) < blue < 0.3
      :veil => min(red, min(green, blue)) > 0.7
    }
  }
}

test "friends' colors run together where they meet, but no color crosses a seam" {
  set_time_limit(120s)
  alone = bands([(:verdigris, 100, 200), (:verdigris, 202, 250)])
  mixed = bands([(:sulfur, 100, 150), (:verdigris, 150, 200), (:veil, 202, 250)])

  // Both of its neighbors have far more red in them than Verdigris has.
  gains = [150, 154, 175, 199].map(x => column_color(mixed, x).r - column_color(alone, x).r)
  expect gains[0] > gains[1] > 0.05
  expect gains[2].abs() < 0.01 and gains[3].abs() < 0.01
}

// Verdigris that grew at this minute, in upright bands that were sown on these days.
fn sown_on(days: [Day], minute: Minute) -> Pile {
  var arrivals: Arrivals = List.filled(patch_count, none)
  for stroke, day in days {
    arrival = Arrival { colony: Colony { stroke, strain: :verdigris, day }, minute }
    left = 100 + 50 * stroke
    for y in 100..300 {
      arrivals[y * side + left..y * side + left + 50].fill(arrival)
    }
  }

  Pile(Growth { arrivals })
}

test "a late colony begins as one on day 0 does, with no ring from the night before" {
  set_time_limit(120s)
  day = Day(each(1, 6, 12))
  (early, late) = (sown_on([0], 0), sown_on([day], dawn_of(day)))
  change = column_color(late, 125) - column_color(early, 125)
  expect max(change.r.abs(), max(change.g.abs(), change.b.abs())) < 0.004
}

test "an old colony's color runs into a young friend's" {
  set_time_limit(120s)
  pile = sown_on([0, 8], 8 * 1440 + 480)
  greens = [125, 146, 149, 150, 153, 175].map(x => column_color(pile, x).g)
  expect greens[0] > greens[5] + 0.2 and greens[1] > greens[4]
  expect (greens[2] - greens[3]).abs() < 0.05
}

test "Widow’s Veil stays pale and pearly in the shade, where the other molds go dark" {
  set_time_limit(120s)
  pile = bands([(:veil, 100, 200), (:sulfur, 250, 350)])
  veil = column_color(pile, 150, light: 0.4)
  expect veil.g > 0.6 and min(veil.r, veil.b) > veil.g + 0.05
  expect column_color(pile, 300, light: 0.4).g < 0.41 * column_color(pile, 300).g
}
