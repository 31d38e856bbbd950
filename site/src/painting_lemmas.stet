// The lemmas behind the promises in painting.stet. Nothing here is a promise itself.
part of painting

// Puts what a schedule says of each dawn's spores in terms of the strokes.
proof fn spores_follow_the_strokes(strokes: [Stroke], whole: Schedule, fresh: Grounds, race: Race) {
  require strokes.size <= Size.largest()
  require every day: Day { whole.dawns[day].strokes == landing_on(day, strokes) }
  require every number, stroke in strokes {
    whole.dawns[stroke.day].strokes.has(Numbered { number, stroke })
  }

  require whole.has_sown(fresh, last_day, race)
  claim every spore in race.sown {
    strokes.get(spore.colony.stroke) is some(stroke)
      and stroke.brush == :mold(spore.colony.strain)
      and stroke.day == spore.colony.day
      and stroke.dabs() returns _
      and stroke.covers(spore.patch)
  }

  claim every index, stroke in strokes {
    if stroke.brush is :mold(strain) {
      stroke.spores(fresh) returns _ and every patch in stroke.spores(fresh) {
        race.sown.has(Spore { patch, colony: Colony { stroke: index, strain, day: stroke.day } })
      }
    }
  }

  claim if strokes.last() is some(stroke) {
    whole.dawns[stroke.day].strokes.last() == Numbered { number: strokes.size - 1, stroke }
      and whole.dawns[stroke.day].has_seeded_if_it_could(race)
  }

  prove every spore in race.sown { whole.dawns[spore.colony.day].has_under_its_stroke(spore) }
}

// Puts what a schedule says of each dawn's salt and bruises in terms of the strokes.
proof fn marks_follow_the_strokes(strokes: [Stroke], whole: Schedule, fresh: Grounds, race: Race) {
  require strokes.size <= Size.largest()
  require every day: Day { whole.dawns[day].strokes == landing_on(day, strokes) }
  require every number, stroke in strokes {
    whole.dawns[stroke.day].strokes.has(Numbered { number, stroke })
  }

  require whole.has_marked(fresh, last_day, race)
  require laws.only_fertile_ground_grows(race.skin, race.arrivals)
    and race.skin.past.size == last_day
  claim every day in 0..=last_day { is_marked_by(strokes, day, fresh, race.skin, race.arrivals) }
  claim salt_is_for_good(race.skin, race.arrivals)
  claim nothing_grows_under_salt(strokes, race.arrivals)

  prove every day: Day {
    every patch: Patch {
      dawn_leaves_salt(whole.dawns[day].strokes, patch)
        == strokes_on_day_leave_salt(strokes, day, patch)
    }
  } by {
    salt_follows_the_strokes(strokes, whole.dawns[day].strokes, day)
  }

  prove every day: Day {
    every made in whole.dawns[day].strokes {
      made.number < strokes.size
        and identical(strokes[made.number], made.stroke)
        and made.stroke.day == day
    }
  }

  // The next three steps go from one dawn's salt to that of all the dawns so far.
  prove every index, stroke in strokes {
    every patch: Patch {
      if stroke_leaves_salt(strokes, index, patch) {
        dawn_leaves_salt(whole.dawns[stroke.day].strokes, patch)
      }
    }
  }

  prove every today in 0..=last_day {
    every patch: Patch {
      if strokes_up_to_day_leave_salt(strokes, today, patch) {
        whole.first_dawns_leave_salt(min(today + 1, last_day), patch)
      }
    }
  }

  prove every today in 0..=last_day {
    every day: Day {
      every patch: Patch {
        if day <= today and strokes_on_day_leave_salt(strokes, day, patch) {
          strokes_up_to_day_leave_salt(strokes, today, patch)
        }
      }
    }
  }

  prove every today in 0..=last_day {
    every patch: Patch {
      whole.first_dawns_leave_salt(min(today + 1, last_day), patch)
          == strokes_up_to_day_leave_salt(strokes, today, patch)
        and whole.first_dawns_bruise(min(today + 1, last_day), patch)
          == strokes_up_to_day_bruise(strokes, today, patch)
    }
  }
}

// A dawn's strokes are in the order painted, so the same cloths follow each stroke of salt.
proof fn salt_follows_the_strokes(strokes: [Stroke], landing: [Numbered], day: Day) {
  require strokes.size <= Size.largest() and landing == landing_on(day, strokes)
  require every number, stroke in strokes {
    if stroke.day == day { landing.has(Numbered { number, stroke }) }
  }

  claim every patch: Patch {
    dawn_leaves_salt(landing, patch) == strokes_on_day_leave_salt(strokes, day, patch)
  }

  prove every made in landing {
    made.number < strokes.size
      and identical(strokes[made.number], made.stroke)
      and made.stroke.day == day
  }
}

// How the ground is marked on the day of one more cloth, with and without it, and on the day
// before.
proof fn marks_around_a_cloth(earlier: Painting, cloth: Stroke, later: Painting, skin: Skin) {
  require later.strokes == earlier.strokes + [cloth] and cloth.brush == :cloth
  require earlier.schedule(last_day).race(skin, last_day) returns _
  require later.schedule(last_day).race(skin, last_day) returns _

  spec before = earlier.schedule(last_day).race(skin, last_day)
  spec after = later.schedule(last_day).race(skin, last_day)
  claim is_marked_by(earlier.strokes, cloth.day, skin.ground, before.skin, before.arrivals)
  claim is_marked_by(later.strokes, cloth.day, skin.ground, after.skin, after.arrivals)
  claim if cloth.day > 0 {
    is_marked_by(earlier.strokes, cloth.day - 1, skin.ground, before.skin, before.arrivals)
  }

  // Whether salt settled goes by who held the patch before its dawn, which hasn't changed.
  claim every patch: Patch {
    if strokes_up_to_day_leave_salt(later.strokes, cloth.day, patch) {
      (before.arrivals[patch] is none) == (after.arrivals[patch] is none)
    }
  }

  marks_follow_the_strokes(earlier.strokes, earlier.schedule(last_day), skin.ground, before)
  marks_follow_the_strokes(later.strokes, later.schedule(last_day), skin.ground, after)
  nothing_changes_before_its_dawn(earlier, cloth, later, skin)
  one_more_cloth(earlier.strokes, cloth, later.strokes)
}

// The cloth cancels its own day's strokes of salt under its brush, and no other stroke.
proof fn one_more_cloth(earlier: [Stroke], cloth: Stroke, later: [Stroke]) {
  require later == earlier + [cloth] and cloth.brush == :cloth
  claim every patch: Patch {
    strokes_up_to_day_leave_salt(later, cloth.day, patch) == strokes_up_to_day_leave_salt(
      earlier,
      if cloth.covers(patch) { cloth.day - 1 } else { cloth.day },
      patch,
    )
  }

  claim every patch: Patch {
    strokes_up_to_day_bruise(later, cloth.day, patch)
      == strokes_up_to_day_bruise(earlier, cloth.day, patch)
  }
}
