import ./picture/pixels { patch_under, pixel_count }
import ./rule_helpers { broad, drag, tap }
import ./stroke { Brush, Stroke }
import ./strains { Strain }
import ./studies { Study }

fn crowded() -> Painting {
  Painting {
    strokes: [
      drag(:mold(:verdigris), [(30, 250), (200, 200)]),
      drag(:mold(:veil), [(300, 150), (330, 300)]),
      drag(:salt, [(100, 150), (400, 260)]),
      drag(:mold(:ink), [(200, 330), (260, 470)]),
    ],
  }
}

test "mold is drawn only on patches that a colony holds, and on nearly all that it has held a day" {
  set_time_limit(120s)
  var skin = peach.fresh_skin()
  portrait = Portrait()
  painting = [crowded(), neighborly()][each(0, 1)]
  scene = Scene(painting.schedule(14), skin, portrait)
  growth = painting.grow(edit skin)
  for now in [0, 3000, 9500, 20_160] {
    drawn = scene.coat.over(scene.marked_skin, portrait.light, now)
    var stray = 0, missing = 0, held = 0
    for pixel in 0..pixel_count {
      patch = patch_under(pixel)
      is_moldy = drawn[pixel] != scene.marked_skin[pixel]
      if is_moldy and growth.owner(patch, now) is none and skin.ground[patch] != :air { stray += 1 }
      if now >= 1440 and growth.owner(patch, now - 1440) is not none {
        held += 1
        if not is_moldy { missing += 1 }
      }
    }

    expect stray == 0

    // A few pixels at the very edge of a colony are too faint to see.
    expect missing * 100 <= held
  }
}

// Friends meet on a painted bruise, two rivals are sown as close as they can be, and a spore lies
// against the salt.
fn neighborly() -> Painting {
  Painting {
    strokes: [
      drag(:bruise, [(120, 200), (330, 170)]),
      drag(:salt, [(240, 300), (240, 470)]),
      drag(:mold(:verdigris), [(130, 200), (160, 200)]),
      drag(:mold(:sulfur), [(220, 180), (250, 60)]),
      tap(:mold(:veil), 300, 200),
      tap(:mold(:ink), 303, 200),
      tap(:mold(:bishop), 251, 330),
    ],
  }
}

test "salt and seams look just as they would if no mold had been painted" {
  set_time_limit(120s)
  var easel = Easel()
  for painting in [crowded(), neighborly()] {
    unsown = Painting { strokes: painting.strokes.filter(made => made.brush is not :mold(_)) }
    clean = easel.picture(unsown, 0)
    for now in [0, 3000, 20_160] {
      drawn = easel.picture(painting, now)
      var stray = 0
      for pixel in 0..pixel_count {
        patch = patch_under(pixel)
        stays_bare =
          easel.scene.growth.arrivals[patch] is none and easel.scene.ground[patch] != :air
        if stays_bare and drawn.le32(4 * pixel) != clean.le32(4 * pixel) { stray += 1 }
      }

      expect drawn != clean
      expect stray == 0
    }
  }
}

test "a picture doesn't depend on what the easel showed before" {
  set_time_limit(120s)
  var easel = Easel()
  clean = easel.picture(Painting {}, 0)
  first = easel.picture(crowded(), 9500)
  expect easel.picture(crowded(), 20_160) != first
  expect easel.picture(crowded(), 0) != first
  expect easel.picture(crowded(), 9500) == first
  expect easel.picture(Painting {}, 9500) == clean
  expect easel.picture(crowded(), 9500) == first
}

test "mold that grew at night is drawn as a ring" {
  set_time_limit(120s)
  painting = Painting { strokes: [tap(:mold(:ink), 240, 250)] }

  // The picture smooths out the peach's uneven arrival times, so only flat skin says just where a
  // ring should be.
  scene = Scene(painting.schedule(14), Skin.flat(), Portrait())

  // Midnight Felt's rings are bluer than the rest of it.
  for day in 0..14 {
    expect blue_at(scene, day * 1440 + 1200) > blue_at(scene, day * 1440 + 480) + 25
  }
}

// The average blue of the mold on the patches that were reached nearest to this minute.
fn blue_at(scene: Scene, minute: Int) -> Int {
  var blues = List<Int>()
  for pixel, color in scene.coat.colors {
    arrival = scene.growth.arrivals[patch_under(pixel)] else continue
    if (arrival.minute - minute).abs() <= Strain.ink.pace / 2 { blues.push((color >> 16) & 255) }
  }

  blues.sum() / blues.size
}

test "a peach that's scribbled on from edge to edge is still drawn and counted" {
  set_time_limit(120s)
  brushes = Strain.all.map(strain => Brush.mold(strain)) + [Brush.bruise]
  strokes =
    List.filled_by(600, i => drag(brushes[i % 6], [(i * 37 % 500, -50), (i * 91 % 500, 530)]))
  var easel = Easel()
  whole = easel.count(0).bare
  expect easel.picture(Painting { strokes }, 20_160).size == 4 * pixel_count
  expect easel.count(20_160).total() == whole
    and easel.count(20_160).held.all(patches => patches > 0)
}

// All that the page shows at this minute. The findings are for a row across the peach.
fn shown(
  edit easel: Easel,
  strokes: List<Stroke>,
  now: Minute,
) -> (List<u8>, Survey, List<Finding>) {
  picture = easel.picture(Painting { strokes }, now)
  (picture, easel.count(now), List.filled_by(480, x => easel.inspect(250 * 480 + x, now)))
}

test "a stroke changes no pixel and no figure before its dawn, and shows from then on" {
  set_time_limit(120s)
  var easel = Easel()

  // Each lands just ahead of the Felt, whose edge is then near (240, 250).
  felt: List<Stroke> = [tap(:mold(:ink), 200, 250)]
  brush = [Brush.mold(:veil), :mold(:bishop), :salt, :bruise][each(0..4)]
  both = felt + [tap(brush, 247, 250, day: 6)]
  for now in [0, 4000, 8639, 8640] {
    is_same = shown(edit easel, both, now) == shown(edit easel, felt, now)
    expect (now, is_same) == (now, now < 8640)
  }

  expect easel.picture(Painting { strokes: both }, 8640)
    != easel.picture(Painting { strokes: felt }, 8640)
}

test "the notebook finds clean skin until late salt's dawn, and salt from then on" {
  set_time_limit(120s)
  var easel = Easel()
  salt = tap(:salt, 280, 250, day: 5, radius: broad)
  for (now, salted, finding) in [
    (7199, 0, Finding.sound),
    (7200, 583, :salted),
    (20_160, 583, :salted),
  ] {
    (_, counts, row) = shown(edit easel, [tap(:mold(:verdigris), 240, 250), salt], now)
    expect counts.salted == salted and row[290] == finding and row[260] is :mold(_)
  }
}

test "a late colony has a ring for each of its own nights" {
  set_time_limit(120s)
  painting = Painting { strokes: [tap(:mold(:ink), 240, 250, day: 6)] }
  scene = Scene(painting.schedule(14), Skin.flat(), Portrait())
  expect blue_at(scene, 6 * 1440) < blue_at(scene, 6 * 1440 + 480) + 10
  for day in 6..14 {
    expect blue_at(scene, day * 1440 + 1200) > blue_at(scene, day * 1440 + 480) + 25
  }
}

test "salt finds no bare skin only if colonies hold all the skin under its brush" {
  set_time_limit(120s)
  easel = Easel()
  earlier: List<Stroke> = [
    tap(:mold(:verdigris), 240, 250), tap(:mold(:veil), 60, 250), tap(:salt, 380, 250),
  ]
  for (day, x, reason) in [
    (10, 240, some(Setback.no_bare_skin)),
    (0, 240, none),  // There's only a spore, which hasn't taken until the dawn is over.
    (5, 280, none),  // The edge of the colony is under the brush.
    (10, 40, some(:no_bare_skin)),  // Part of the brush is over the air.
    (10, 380, none),  // It's salt already.
  ] {
    painting = Painting { strokes: earlier + [tap(:salt, x, 250, day: day)] }
    expect (day, x, easel.setback(painting)) == (day, x, reason)
  }

  bruised = Painting { strokes: earlier + [tap(:bruise, 240, 250, day: 10)] }
  expect easel.setback(bruised) is none
}

test "the cloth wipes nothing just if none of its own dawn's salt is left under its brush" {
  set_time_limit(120s)
  easel = Easel()
  earlier: List<Stroke> = [
    tap(:mold(:verdigris), 240, 250),
    tap(:salt, 380, 250),
    tap(:salt, 360, 250, day: 5),
    tap(:salt, 380, 250, day: 5),
    tap(:salt, 240, 250, day: 5),
    tap(:salt, 100, 250, day: 5),
    tap(:cloth, 100, 250, day: 5),
  ]

  for (day, x, reason) in [
    (0, 380, none),
    (0, 400, none),  // The two brushes share one patch.
    (0, 401, some(Setback.no_salt)),
    (4, 350, some(:no_salt)),     // The salt hasn't landed yet.
    (5, 370, none),               // Only some of the salt has set.
    (5, 385, some(:older_salt)),  // Salting it again doesn't loosen it.
    (6, 350, some(:older_salt)),
    (5, 240, some(:no_salt)),  // The salt found no bare skin.
    (5, 100, some(:no_salt)),  // It's been wiped already.
  ] {
    painting = Painting { strokes: earlier + [tap(:cloth, x, 250, day: day)] }
    expect (day, x, easel.setback(painting)) == (day, x, reason)
  }

  expect easel.setback(Painting { strokes: earlier[..1] }) is none
}

test "scenes that were got ready give the same pictures, even after the painting changes" {
  set_time_limit(120s)
  strokes = [0, 3, 3, 9].map(day => tap(:mold(:ink), 150 + 20 * day, 250, day: Day(day)))
  var easel = Easel()
  _ = easel.picture(Painting { strokes }, 20_160)

  // Each has the day of a stroke that's added to those, and how many scenes then need working out.
  for (added, expected) in [(none, 2), (some(Day(11)), 1), (some(Day(5)), 2), (some(Day(0)), 3)] {
    extra: List<Stroke> = if added is some(day) { [tap(:salt, 180, 250, day: day)] } else { [] }
    painting = Painting { strokes: strokes + extra }
    var prepared = 0
    while easel.prepare(painting, painting.landing_days()) { prepared += 1 }
    expect (added, prepared) == (added, expected)
    for now in [0, 4319, 4320, 8000, 13_000, 20_160] {
      afresh = Scene(painting.schedule(now / 1440), easel.fresh_skin, easel.portrait)
      is_same = easel.picture(painting, now) == afresh.picture(easel.portrait.light, now)
      expect is_same
    }

    expect not easel.prepare(painting, painting.landing_days())
  }
}

test "a scene that's ready isn't pushed off the shelf by one from before the last stroke" {
  set_time_limit(120s)
  var easel = Easel()
  var painting = Painting { strokes: [tap(:salt, 200, 250, day: 4)] }
  _ = easel.picture(painting, 20_160)
  painting.strokes.push(tap(:salt, 300, 250))
  while easel.prepare(painting, [0, 4]) {}
  _ = easel.picture(painting, 0)
  expect not easel.prepare(painting, [0, 4])
}

test "the studies, which have no cloth, look just as they did before there was one" {
  set_time_limit(120s)
  var easel = Easel()
  checksums = Study.all.map(study => {
    var sum = 0
    for byte in easel.picture(study.painting(), 20_160) { sum = (31 * sum + byte) % 1_000_000_007 }
    sum
  })

  expect checksums == [890_031_251, 499_076_528, 621_636_806, 508_108_169, 739_151_123]
}
