import ./rule_helpers { on_peach }

test "every stroke of mold in a study takes" {
  painting = Study.all[each(0..5)].painting()
  arrivals = on_peach(painting.strokes).growth.arrivals
  grown = Set.of(arrivals.filter_map(arrival => arrival?.colony.stroke))
  expect grown.size == painting.strokes.count(stroke => stroke.brush is :mold(_))
}

// A checksum of who reaches each patch, and when.
fn fingerprint(study: Study) -> Int {
  var sum = 0
  for arrival in on_peach(study.painting().strokes).growth.arrivals {
    figure = arrival.map(found => 100 * found.minute + found.colony.stroke + 1) else 0
    sum = (31 * sum + figure) % 1_000_000_007
  }

  sum
}

test "the first four studies grow just as they did before strokes had days" {
  expect Study.all[..4].map(study => fingerprint(study))
    == [543_375_183, 187_687_854, 790_731_435, 308_407_975]
}

test "the fifth study grows just as it did before there was a cloth" {
  expect fingerprint(:eclipse) == 250_236_022
}

test "the fifth study has late mold, late salt and late bruises" {
  late = Study.eclipse.painting().strokes.filter(made => made.day > 0).map(made => made.brush)
  expect late.any(brush => brush is :mold(_)) and late.has(:salt) and late.has(:bruise)
}
