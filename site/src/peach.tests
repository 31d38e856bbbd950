import ./rule_helpers { Grown, at, grown_on, tap }
import ./strains { Strain }

const compass = [(1, 0), (1, 1), (0, 1), (-1, 1), (-1, 0), (-1, -1), (0, -1), (1, -1)]

test "a step's effort is its length over the curved skin, times the toughness of the patch it enters" {
  set_time_limit(120s)
  fresh = fresh_skin()
  for onto, under in fresh.ground {
    if under == :air { continue }
    for way, (across, down) in compass {
      from = at(column(onto) - across, row(onto) - down)
      climb = F64(height(middle_of(onto)) - height(middle_of(from)))
      length = F64(across).hypot(F64(down)).hypot(climb)
      exact = min(100.0 * length * F64(toughness_of(onto)), 2000.0)
      expect (F64(fresh.efforts[8 * onto + way]) - exact).abs() < 1.01
    }
  }
}

fn area(grown: Grown, day: Int) -> Int {
  grown.growth.arrivals.count(found => found is some(arrival) and arrival.minute <= day * 1440)
}

// How far a colony has got from this place by day 5, in each direction.
fn reaches(grown: Grown, x: Int, y: Int) -> List<F64> {
  compass.map(((across, down)) => {
    var steps = 0
    while grown.growth.owner(at(x + steps * across, y + steps * down), 5 * 1440) is not none {
      steps += 1
    }

    F64(steps - 1) * F64(across).hypot(F64(down))
  })
}

test "a colony is round on the peach's cheek, and is flattened where the skin turns away" {
  set_time_limit(120s)
  fresh = fresh_skin()

  // Five days at 270 minutes a patch, on skin whose toughness is about 0.8, is 33 patches.
  round = reaches(grown_on(fresh, [tap(:mold(:ink), 250, 250)]), 250, 250)
  expect round.all(reach => 28.0 < reach < 38.0)

  // Near the east, south and west edges, it's narrower down the slope than along it.
  for (x, y, downhill) in [(405, 258, 0), (240, 420, 2), (75, 258, 0)] {
    found = reaches(grown_on(fresh, [tap(:mold(:ink), x, y)]), x, y)
    expect found[downhill] + found[downhill + 4]
      < 0.85 * (found[2 - downhill] + found[6 - downhill])
  }
}

test "on the peach, the strains spread in the order that the palette gives" {
  set_time_limit(120s)
  fresh = fresh_skin()
  slowest_first = [Strain.ink, :bishop, :verdigris, :sulfur, :veil]
  areas = slowest_first.map(strain => area(grown_on(fresh, [tap(:mold(strain), 250, 250)]), day: 5))
  for i in 1..5 { expect areas[i] > areas[i - 1] }
}

test "on a painted bruise, a colony covers in two days what otherwise takes it four" {
  set_time_limit(120s)
  fresh = fresh_skin()
  mold = tap(:mold(:ink), 250, 250)
  usual = area(grown_on(fresh, [mold]), day: 4)
  hurried = area(grown_on(fresh, [mold, tap(:bruise, 250, 250, radius: 40)]), day: 2)

  // Each step is rounded down to a whole minute, which gains a little.
  expect 1000 < usual <= hurried < usual * 102 / 100
}
