import random
import ./rule_helpers { at }
import ./skin { Effort, Ground }

// Flat skin in the grid's top left corner, with air all around.
fn island(width: Int, height: Int) -> Skin {
  var land = Skin.flat()
  land.ground.fill(:air)
  for y in 0..height {
    for x in 0..width { land.ground[at(x, y)] = :sound }
  }

  land
}

fn sow(stroke: Size, strain: Strain, x: Int, y: Int, day: Day = 0) -> Spore {
  Spore { patch: at(x, y), colony: Colony { stroke, strain, day } }
}

// Each of `marks` changes one patch's ground, at the dawn of a day.
fn grow(land: Skin, spores: [Spore], marks: [(Day, Patch, Ground)] = []) -> Growth {
  var race = Race(land), ground = copy land.ground
  for day in 0..last_day {
    for (lands_on, patch, mark) in marks {
      if lands_on == day { ground[patch] = mark }
    }

    race.run_day(day, ground, spores.filter(spore => spore.colony.day == day))
  }

  race.finish().1
}

// The top row, with the number of the stroke that holds each patch, or a dot if it's bare.
fn top_row(growth: Growth, width: Int, now: Minute = last_minute) -> Text {
  List
    .filled_by(width, x => growth.owner(x, now).map(colony => "{colony.stroke}") else ".")
    .join("")
}

test "a colony spreads at its strain's pace" {
  growth = grow(island(9, 1), [sow(0, :verdigris, 4, 0)])
  expect top_row(growth, 9, now: 0) == "....0...."
  expect top_row(growth, 9, now: 379) == "...000..."
  expect top_row(growth, 9, now: 380) == "..00000.."
}

test "it speeds up over a bruise" {
  var land = island(9, 1)
  for x in 5..9 { land.ground[x] = :bruised }
  expect top_row(grow(land, [sow(0, :verdigris, 4, 0)]), 9, now: 380) == "..0000000"
}

test "it stops when the two weeks are up" {
  // 20,160 minutes at 270 a patch is 74 patches and a bit.
  expect top_row(grow(island(77, 1), [sow(0, :ink, 0, 0)]), 77) == "0".repeat(75) + ".."
}

test "friends touch, and the faster one gets more" {
  growth = grow(island(12, 1), [sow(0, :bishop, 0, 0), sow(1, :ink, 11, 0)])
  expect top_row(growth, 12) == "000000011111"
}

test "rivals leave a seam" {
  growth = grow(island(13, 1), [sow(0, :veil, 0, 0), sow(1, :ink, 12, 0)])
  expect top_row(growth, 13) == "0000000..1111"
}

test "a third colony can't creep up a seam" {
  // The first two face each other across columns 1 and 2, and the third starts just below them.
  walls = List.filled_by(4, y => sow(0, :veil, 0, y)) + List.filled_by(4, y => sow(1, :ink, 3, y))
  growth = grow(island(4, 8), walls + [sow(2, Strain.all[each(0..5)], 1, 4)])
  expect top_row(growth, 4) == "0..1"
}

test "the earlier stroke wins a tie on day 0" {
  expect top_row(grow(island(3, 1), [sow(0, :bishop, 1, 0), sow(1, :veil, 1, 0)]), 3) == "000"
  expect top_row(grow(island(3, 1), [sow(0, :ink, 0, 0), sow(1, :veil, 2, 0)]), 3) == "000"
}

test "salt stops a colony, and kills a spore that lands on it" {
  var land = island(7, 1)
  land.ground[3] = :salted
  expect top_row(grow(land, [sow(0, :veil, 0, 0), sow(1, :veil, 3, 0)]), 7) == "000...."
}

test "a colony goes around the end of a wall of salt" {
  var land = island(3, 4)
  for y in 0..3 { land.ground[at(1, y)] = :salted }
  expect grow(land, [sow(0, :veil, 0, 0)]).arrivals[at(2, 0)]?.minute == 6 * 135
}

test "a step takes the effort and the ground of the patch that it enters" {
  var land = island(3, 1)
  land.efforts[8 * 1 + 0] = 300  // Onto the middle, heading east.
  land.efforts[8 * 1 + 4] = 700  // Onto the middle, heading west.
  land.ground[2] = :bruised
  eastward = grow(land, [sow(0, :verdigris, 0, 0)]).arrivals[..3].map(arrival => arrival?.minute)
  westward = grow(land, [sow(0, :verdigris, 2, 0)]).arrivals[..3].map(arrival => arrival?.minute)
  expect eastward == [0, 570, 570 + 95]
  expect westward == [1330 + 190, 1330, 0]
}

test "a late spore takes at its dawn, unless a colony holds its patch or a rival is within two" {
  // By dawn on day 1, the Felt has taken patches 0 to 5.
  expect [(Strain.bishop, 5), (:bishop, 6), (:veil, 7), (:veil, 8)].map(((strain, x)) => {
    growth = grow(island(9, 1), [sow(0, :ink, 0, 0), sow(1, strain, x, 0, day: 1)])
    expect top_row(growth, 9, now: 1439) == "000000..."
    top_row(growth, 9, now: 1440)
  }) == ["000000...", "0000001..", "000000...", "000000..1"]
}

test "a dawn's spores and salt come before mold that's due in that minute" {
  // The Felt takes 16 × 270 minutes to reach patch 16, which is just three days.
  felt = sow(0, :ink, 0, 0)
  expect grow(island(20, 1), [felt]).arrivals[16]?.minute == 3 * 1440
  expect grow(island(20, 1), [felt], marks: [(3, 16, :salted)]).arrivals[16] is none
  expect top_row(grow(island(20, 1), [felt, sow(1, :bishop, 16, 0, day: 3)]), 20).ends_with("01111")
  expect top_row(grow(island(20, 1), [felt, sow(1, :veil, 18, 0, day: 3)]), 20).ends_with("0..11")
}

test "a late bruise halves the steps that begin at or after its dawn, and no others" {
  marks: List<(Day, Patch, Ground)> = [(1, 6, :bruised), (1, 7, :bruised)]
  minutes = grow(island(9, 1), [sow(0, :ink, 0, 0)], marks).arrivals.map(found => found?.minute)
  expect minutes[5..8] == [1350, 1350 + 270, 1350 + 270 + 135]

  // Here the step onto patch 17 begins in the very minute of the dawn.
  growth = grow(island(20, 1), [sow(0, :ink, 0, 0)], marks: [(3, 16, :bruised), (3, 17, :bruised)])
  expect growth.arrivals[15..18].map(found => found?.minute) == [4050, 4320, 4320 + 135]
}

const plot = 7

fn uneven_island(seed: Int) -> Skin {
  var land = island(plot, plot), rng = random.new(seed)
  for y in 0..plot {
    for x in 0..plot {
      land.ground[at(x, y)] = [Ground.sound, :sound, :bruised, :salted][rng.below(4)]
      for way in 0..8 {
        land.efforts[8 * at(x, y) + way] = Effort(10 + rng.below(1991))
      }
    }
  }

  land
}

// A slow model of one colony, which shortens routes until none can be shortened. It has its own
// compass and its own sums, so that it shares no slip with `neighbor` or `step_time`.
fn quickest_times(land: Skin, pace: Int, start: Patch) -> Map<Patch, Int> {
  compass = [(1, 0), (1, 1), (0, 1), (-1, 1), (-1, 0), (-1, -1), (0, -1), (1, -1)]
  var times = Map<Patch, Int>()
  times[start] = 0
  loop {
    before = copy times
    for from, left_at in before {
      for way, (across, down) in compass {
        (x, y) = (from % side + across, from / side + down)
        if x < 0 or y < 0 or land.ground[at(x, y)] is :air | :salted { continue }
        minutes = pace * land.efforts[8 * at(x, y) + way] / 100
        due = left_at + if land.ground[at(x, y)] == :bruised { minutes / 2 } else { minutes }
        if due < (times.get(at(x, y)) else 20_161) { times[at(x, y)] = due }
      }
    }

    if times == before { return times }
  }
}

test "on uneven skin, each patch is reached by its quickest route" (seed: Int, strain: Strain) {
  set_time_limit(120s)
  var land = uneven_island(seed)
  land.ground[at(1, 2)] = :sound
  growth = grow(land, [sow(0, strain, 1, 2)])
  expected = quickest_times(land, [190, 165, 220, 270, 135][Int(strain)], at(1, 2))
  for y in 0..=plot {
    for x in 0..=plot {
      expect growth.arrivals[at(x, y)]?.minute == expected.get(at(x, y))
    }
  }
}

test "a step that ends on the very last minute counts" {
  // Sulfur Moth takes 3,300 minutes over each of six patches, which leaves 360 for the seventh.
  var land = island(8, 1)
  land.efforts.fill(2000)
  land.ground[7] = :bruised
  land.efforts[8 * 7] = 437
  expect grow(land, [sow(0, :sulfur, 0, 0)]).arrivals[7]?.minute == 20_160
  land.efforts[8 * 7] = 438
  expect grow(land, [sow(0, :sulfur, 0, 0)]).arrivals[7] is none
}
