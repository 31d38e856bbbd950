import ./calendar { last_minute }
import ./laws { Colony, Spore }
import ./skin { Skin }

// One row of 16 patches. Veil starts at 0 and Felt at 12. Patch 13 is salted, and 14 is bruised.
fn strip() -> (Grounds, Growth) {
  var land = Skin.flat()
  land.ground[16..].fill(:air)
  land.ground[13] = :salted
  land.ground[14] = :bruised
  veil = Spore { patch: 0, colony: Colony { stroke: 0, strain: :veil, day: 0 } }
  felt = Spore { patch: 12, colony: Colony { stroke: 1, strain: :ink, day: 0 } }
  var race = growth.Race(land)
  race.run_day(0, land.ground, [veil, felt])
  for day in 1..14 { race.run_day(day, land.ground, []) }
  (land.ground, race.finish().1)
}

test "the survey counts what has grown by the day, and leaves out the air" {
  (ground, grown) = strip()
  expect count(ground, grown, 270) == Survey { held: [0, 0, 0, 2, 3], salted: 1, bare: 10 }
  expect count(ground, grown, last_minute) == Survey { held: [0, 0, 0, 4, 7], salted: 1, bare: 4 }
}

test "a share is rounded, but never to none or all" {
  survey = Survey { held: [100, 0, 200, 0, 300], salted: 150, bare: 250 }
  shares = [0, 4, 5, 144, 145, 999, 1000].map(patches => survey.percent(patches))
  expect shares == ["0%", "<1%", "1%", "14%", "15%", ">99%", "100%"]
}

test "each kind of patch is described" {
  (ground, grown) = strip()
  expect inspect(ground, grown, 6, 809) == :sound
  expect inspect(ground, grown, 7, 809) == :sound
  expect inspect(ground, grown, 16, 809) == :air
  expect [6, 7, 13, 14, 15].map(patch => inspect(ground, grown, patch, 810).describe()) == [
    "Widow’s Veil, from stroke 1, sown on day 0. Here since day 0, evening.",
    "A bare seam between Midnight Felt and Widow’s Veil.",
    "Salt. Nothing will ever grow here.",
    "A bruise, where mold will run twice as fast.",
    "Clean skin.",
  ]
}
