// Strokes on late days, and strokes of the cloth, on the peach itself.
import ./calendar { last_minute }
import ./rule_helpers { at, broad, drag, fine, on_peach, tap }
import ./strains { Strain }

fn the_colony() -> Stroke { tap(:mold(:verdigris), 240, 250, day: 0) }

test "a slow mold can be given a head start" {
  felt = tap(:mold(:ink), 200, 250, day: 0)
  late = on_peach([felt, tap(:mold(:veil), 290, 250, day: 6)])
  expect late.held_by(:veil, 8639) == [] and late.held_by(:veil, 8640) == [(290, 250)]
  expect late.final_share(:ink) == "20%"
  expect on_peach([felt, tap(:mold(:veil), 290, 250, day: 0)]).final_share(:ink) == "10%"
}

test "salt doesn't settle on skin that's grown over" {
  late = on_peach([the_colony(), tap(:salt, 240, 250, day: 10)])
  expect late.salted() == 0 and late.growth == on_peach([the_colony()]).growth
  expect on_peach([the_colony(), tap(:salt, 240, 250, day: 0)]).held_by(:verdigris, last_minute)
    == []
}

test "late salt takes the bare skin under its brush, and the colony goes round it" {
  late = on_peach([the_colony(), tap(:salt, 280, 250, day: 5, radius: broad)])
  expect late.salted() == 583
  expect late.growth.owner(at(260, 250), last_minute)?.strain == :verdigris
  expect [4, 5, 14].map(day => late.skin.ground_on(day, at(290, 250))) == [:sound, :salted, :salted]
  expect late.reached(290, 250) is none
  expect late.reached(310, 250) == 12_740 and on_peach([the_colony()]).reached(310, 250) == 10_346
}

test "a late spare takes just clear of the mold, or of the seam if that's a rival" {
  for (strain, spare) in [(Strain.bishop, (289, 252)), (:sulfur, (286, 251))] {
    late = on_peach([the_colony(), tap(:mold(strain), 275, 250, day: 5, radius: broad)])
    expect late.held_by(strain, 7199) == [] and late.held_by(strain, 7200) == [spare]
    buried = on_peach([the_colony(), tap(:mold(strain), 250, 250, day: 5)])
    expect buried.held_by(strain, last_minute) == []
  }
}

test "a late bruise hurries only the steps that hadn't begun" {
  plain = on_peach([the_colony()])
  late = on_peach([the_colony(), tap(:bruise, 280, 250, day: 4, radius: broad)])
  expect [277, 278, 300].map(x => plain.reached(x, 250)) == [5738, 6068, 9142]
  expect [277, 278, 300].map(x => late.reached(x, 250)) == [5738, 5931, 7448]
  expect on_peach([the_colony(), tap(:bruise, 280, 250, day: 0, radius: broad)]).reached(300, 250)
    == 5705
}

test "a stroke on an early day has a later day's judged afresh" {
  plush = tap(:mold(:bishop), 250, 250, day: 5)
  expect on_peach([plush]).held_by(:bishop, 7200) == [(250, 250)]
  both = on_peach([plush, the_colony()])
  expect both.held_by(:bishop, last_minute) == []
  expect both.growth.owner(at(250, 250), 7200) == Colony { stroke: 1, strain: :verdigris, day: 0 }
}

test "salt kills a spore at its own dawn, and a day later only pens the colony in" {
  spore = tap(:mold(:verdigris), 240, 250, day: 7)
  killed = on_peach([spore, tap(:salt, 240, 250, day: 7, radius: fine)])
  expect killed.held_by(:verdigris, last_minute) == []
  penned = on_peach([spore, tap(:salt, 240, 250, day: 8, radius: broad)])
  expect [8 * 1440 - 1, last_minute].map(now => penned.held_by(:verdigris, now).size) == [203, 203]
  expect penned.salted() == 1590
}

test "a spore that was crowded out takes if salt clears its way at that dawn, and never after" {
  rivals = [tap(:mold(:verdigris), 240, 250, day: 3), tap(:mold(:bishop), 241, 250, day: 3)]
  at_once = on_peach(rivals + [tap(:salt, 237, 250, day: 3, radius: fine)])
  expect at_once.held_by(:bishop, 3 * 1440) == [(241, 250), (243, 250)]
  too_late = on_peach(rivals + [tap(:salt, 237, 250, day: 4, radius: fine)])
  expect too_late.held_by(:bishop, 3 * 1440) == [(243, 250)] and too_late.reached(241, 250) is none
}

test "the cloth wipes the salt under its brush, where mold can then grow and salt can settle" {
  salt = tap(:salt, 240, 250, day: 0, radius: broad)
  cloth = tap(:cloth, 240, 250, day: 0)
  wiped = on_peach([salt, cloth])
  expect on_peach([salt]).salted() == 1793 and wiped.salted() == 1476
  expect wiped.ground(240, 250) == :sound and wiped.ground(255, 250) == :salted
  expect on_peach([salt, cloth, the_colony()]).held_by(:verdigris, last_minute).size == 317
  expect on_peach([salt, cloth, salt]).salted() == 1793
}

fn fence() -> Stroke {
  drag(:salt, [(200, 210), (280, 210), (280, 290), (200, 290), (200, 210)], radius: fine)
}

test "the cloth opens a gate in a fence" {
  expect on_peach([the_colony(), fence()]).held_by(:verdigris, last_minute).size == 5329
  opened = on_peach([the_colony(), fence(), tap(:cloth, 280, 250, day: 0)])
  expect opened.reached(300, 250) == 9142
  expect opened.held_by(:verdigris, last_minute).size == 27_518
}

test "a spore that the cloth uncovers takes after all, and crowds out a later stroke's" {
  strokes: List<Stroke> = [
    the_colony(),
    tap(:salt, 237, 250, day: 0, radius: fine),
    tap(:mold(:bishop), 242, 250, day: 0),
  ]
  salted = on_peach(strokes)
  expect salted.held_by(:verdigris, last_minute) == []
    and salted.held_by(:bishop, 0) == [(242, 250)]
  wiped = on_peach(strokes + [tap(:cloth, 240, 250, day: 0)])
  expect wiped.growth == on_peach([the_colony()]).growth
  expect wiped.held_by(:verdigris, last_minute).size == 60_511
}

test "the cloth leaves a spare where it fell, and brings none for a stroke that had no room" {
  salt = tap(:salt, 240, 250, day: 0)
  cloth = tap(:cloth, 240, 250, day: 0)
  plush = tap(:mold(:bishop), 240, 250, day: 0, radius: broad)
  expect on_peach([salt, plush]).held_by(:bishop, 0) == [(239, 240)]
  expect on_peach([salt, plush, cloth]).held_by(:bishop, 0) == [(239, 240), (240, 250)]

  // This frees some skin under the colony's brush, but not the patch that its spore is on.
  expect on_peach([salt, the_colony(), tap(:cloth, 246, 250, day: 0, radius: fine)])
      .held_by(:verdigris, last_minute)
    == []
}

test "the cloth uncovers a bruise, whether that came before the salt, after it or with the peach" {
  bruise = tap(:bruise, 280, 250, day: 0, radius: broad)
  (salt, cloth) = (Stroke { ..bruise, brush: :salt }, Stroke { ..bruise, brush: :cloth })
  bruised = on_peach([the_colony(), bruise])
  expect bruised.ground(280, 250) == :bruised and bruised.reached(300, 250) == 5705
  expect on_peach([the_colony(), bruise, salt, cloth]) == bruised
  expect on_peach([the_colony(), salt, bruise, cloth]) == bruised
  expect on_peach([tap(:salt, 318, 318, day: 0), tap(:cloth, 318, 318, day: 0)]) == on_peach([])
}

test "the cloth wipes late salt at its dawn, and mold that was on its way keeps its time" {
  salt = tap(:salt, 280, 250, day: 5, radius: broad)
  wiped = on_peach([the_colony(), salt, tap(:cloth, 295, 250, day: 5)])
  expect wiped.salted() == 304
  expect wiped.reached(295, 250) == 8179 and wiped.reached(310, 250) == 10_346
}

test "a cloth that finds no salt changes nothing, and doesn't keep later salt off" {
  cloth = tap(:cloth, 280, 250, day: 5, radius: broad)
  expect on_peach([the_colony(), cloth]) == on_peach([the_colony()])
  expect on_peach([the_colony(), cloth, tap(:salt, 280, 250, day: 5, radius: broad)]).salted()
    == 583
}

test "the cloth leaves salt from an earlier day, even if that's been salted again, and a later day's" {
  fenced = on_peach([the_colony(), fence()])
  cloth = tap(:cloth, 280, 250, day: 1)
  expect on_peach([the_colony(), fence(), cloth]) == fenced
  expect on_peach([the_colony(), fence(), tap(:salt, 280, 250, day: 1), cloth]) == fenced

  late = tap(:salt, 280, 250, day: 2)
  expect on_peach([late, cloth]) == on_peach([late])
}
