import ./picture/pixels { patch_under, pixel_count }
import ./stroke { Brush, Point, Stroke }

fn line(brush: Brush, from: (Int, Int), to: (Int, Int)) -> Stroke {
  Stroke { brush, radius: 10, path: [from, to].map(((x, y)) => Point { x, y }) }
}

fn crowded() -> Painting {
  Painting {
    strokes: [
      line(:mold(:verdigris), (30, 250), (200, 200)),
      line(:mold(:veil), (300, 150), (330, 300)),
      line(:salt, (100, 150), (400, 260)),
      line(:mold(:ink), (200, 330), (260, 470)),
    ],
  }
}

test "mold is drawn only on patches that a colony holds, and on nearly all that it has held a day" {
  set_time_limit(120s)
  var skin = peach.fresh_skin()
  portrait = Portrait()
  scene = Scene(crowded(), skin, portrait)
  growth = crowded().grow(edit skin)
  for now in [0, 3000, 9500, 20_160] {
    drawn = scene.coat.over(scene.marked_skin, portrait.light, now)
    var stray = 0, missing = 0, held = 0
    for pixel in 0..pixel_count {
      patch = patch_under(pixel)
      is_moldy = drawn[pixel] != scene.marked_skin[pixel]
      if is_moldy and growth.owner(patch, now) is none and skin.ground[patch] != :air { stray += 1 }
      if now >= 1440 and growth.owner(patch, now - 1440) is not none {
        held += 1
        if not is_moldy { missing += 1 }
      }
    }

    expect stray == 0

    // A few pixels at the very edge of a colony are too faint to see.
    expect missing * 100 <= held
  }
}

test "a picture doesn't depend on what the easel showed before" {
  set_time_limit(120s)
  var easel = Easel()
  clean = easel.picture(Painting {}, 0)
  first = easel.picture(crowded(), 9500)
  expect easel.picture(crowded(), 20_160) != first
  expect easel.picture(crowded(), 0) != first
  expect easel.picture(crowded(), 9500) == first
  expect easel.picture(Painting {}, 9500) == clean
  expect easel.picture(crowded(), 9500) == first
}
