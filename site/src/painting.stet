// A painting is just its strokes. All that happens to the peach follows from them.
import json { Json }
import ./calendar { Day, last_day }
import ./dawn { Numbered, dawn_leaves_salt }
import ./grid { Patch }
import ./growth { Growth, Race }
import ./laws { Arrivals, Colony, Spore, is_held, sowing }
import ./schedule { Schedule, landing_on, marked }
import ./skin { Grounds, Skin }
import ./stroke { Stroke }

// The strokes are in the order painted.
pub data Painting { strokes: List<Stroke> = [] }
Painting is Json

// The days on which any stroke lands, from the earliest.
pub fn Painting.landing_days(self) -> List<Day> {
  claim every day: Day {
    result.has(day) == any stroke in @strokes { stroke.day == day }
  }

  var days = List<Day>()
  for day in 0..last_day {
    if @strokes.any(stroke => stroke.day == day) { days.push(day) }
  }

  days
}

pub fn Painting.without_last(self) -> Painting {
  claim if @strokes.last() is some(last) { @strokes == result.strokes + [last] }

  Painting { strokes: @strokes[..max(@strokes.size - 1, 0)] }
}

// The strokes that have landed by `today`, in the order in which they do.
pub fn Painting.schedule(self, today: Int) -> Schedule { Schedule(@strokes, today) }

// Lays the salt and the bruises on `skin`, and grows the spores there.
pub fn Painting.grow(self, edit skin: Skin) -> Growth {
  claim salt_is_for_good(skin, result.arrivals)
  claim nothing_grows_under_salt(@strokes, result.arrivals)

  // On each day, the skin is salted and bruised just where those brushes have gone by then, less
  // the salt that was wiped, and nothing else about it changes.
  claim every day in 0..=last_day {
    is_marked_by(@strokes, day, old skin.ground, skin, result.arrivals)
  }

  claim skin.efforts == old skin.efforts

  // All the laws of growth hold on that skin, for these strokes' spores.
  claim laws.all_hold(skin, @schedule(last_day).race(old skin, last_day).sown, result.arrivals)

  // The first spore of each stroke of mold that touches skin takes, unless it lands on salt or
  // earlier mold crowds it out.
  claim every index, stroke in @strokes {
    if stroke.brush is :mold(strain) and stroke.touches_skin(old skin.ground) {
      colony = Colony { stroke: index, strain, day: stroke.day }
      stroke.spores(old skin.ground).first() is some(patch)
        and stroke.covers(patch)
        and (result.arrivals[patch] == sowing(colony)
          or skin.ground_on(stroke.day, patch) == :salted
          or laws.is_crowded_out(result.arrivals, Spore { patch, colony }))
    }
  }

  // When a stroke of mold is made, it seeds a colony if there's room for one anywhere under its
  // brush.
  claim if @strokes.last() is some(stroke) and stroke.brush is :mold(strain) {
    colony = Colony { stroke: @strokes.size - 1, strain, day: stroke.day }
    (any patch: Patch {
      stroke.covers(patch) and laws.is_free_at_dawn(skin, result.arrivals, Spore { patch, colony })
    })
      == any root: Patch {
        stroke.covers(root) and result.arrivals[root] == sowing(colony)
      }
  }

  claim each_colony_was_painted(@strokes, result.arrivals)

  // It's the race of the whole schedule, run to its end.
  claim skin == @schedule(last_day).race(old skin, last_day).skin
  claim result.arrivals == @schedule(last_day).race(old skin, last_day).arrivals

  whole = @schedule(last_day)
  spec race = whole.race(skin, last_day)
  spec fresh = skin.ground
  grown = whole.grow(edit skin)
  prove identical(skin, race.skin) and identical(grown.arrivals, race.arrivals)
  proof marks_follow_the_strokes(@strokes, whole, fresh, race)
  prove every day in 0..=last_day { is_marked_by(@strokes, day, fresh, skin, grown.arrivals) }

  // These steps put what the schedule says of its dawns in terms of the strokes.
  prove every spore in race.sown { whole.dawns[spore.colony.day].has_under_its_stroke(spore) }

  prove every spore in race.sown {
    @strokes.get(spore.colony.stroke) is some(stroke)
      and stroke.brush == :mold(spore.colony.strain)
      and stroke.day == spore.colony.day
      and stroke.covers(spore.patch)
  }

  prove every index, stroke in @strokes {
    if stroke.brush is :mold(strain) {
      stroke.spores(fresh) returns _ and every patch in stroke.spores(fresh) {
        race.sown.has(Spore { patch, colony: Colony { stroke: index, strain, day: stroke.day } })
      }
    }
  }

  prove if @strokes.last() is some(stroke) {
    whole.dawns[stroke.day].strokes.last() == Numbered { number: @strokes.size - 1, stroke }
      and whole.dawns[stroke.day].has_seeded_if_it_could(race)
  }

  grown
}

// A claim can't call `grow` itself, since that edits the skin.
pub fn grown_from_whole_painting(painting: Painting, take skin: Skin) -> (Skin, Growth) {
  growth = painting.grow(edit skin)
  (skin, growth)
}

// One more stroke goes last in its own dawn, and changes nothing before then.
pub proof fn nothing_changes_before_its_dawn(
  earlier: Painting,
  stroke: Stroke,
  later: Painting,
  skin: Skin,
) {
  require later.strokes == earlier.strokes + [stroke]
  claim every today in 0..stroke.day { identical(later.schedule(today), earlier.schedule(today)) }
  claim later.schedule(last_day).dawns[stroke.day].strokes
    == earlier.schedule(last_day).dawns[stroke.day].strokes
      + [Numbered { number: earlier.strokes.size, stroke }]

  claim if earlier.schedule(last_day).race(skin, last_day) returns before
      and later.schedule(last_day).race(skin, last_day) returns after {
    schedule.share_past(stroke.day, before, after)
  } by {
    schedule.the_past_is_settled(
      earlier.schedule(last_day),
      last_day,
      later.schedule(last_day),
      last_day,
      skin,
      stroke.day,
    )
  }
}

// At its dawn, one more stroke of the cloth wipes the loose salt under its brush, down to any
// bruise, and leaves all other ground as it was.
pub proof fn the_cloth_takes_only_salt(
  earlier: Painting,
  cloth: Stroke,
  later: Painting,
  skin: Skin,
) {
  require later.strokes == earlier.strokes + [cloth] and cloth.brush == :cloth
  claim if earlier.schedule(last_day).race(skin, last_day) returns before
      and later.schedule(last_day).race(skin, last_day) returns after {
    every patch: Patch {
      is_wiped = cloth.covers(patch) and has_loose_salt(skin.ground, before.skin, cloth.day, patch)
      is_bruised = skin.ground[patch] == :bruised
        or strokes_up_to_day_bruise(earlier.strokes, cloth.day, patch)
      after.skin.ground_on(cloth.day, patch)
        == if not is_wiped {
          before.skin.ground_on(cloth.day, patch)
        } else if is_bruised {
          :bruised
        } else {
          :sound
        }
    }
  } by {
    spec before = earlier.schedule(last_day).race(skin, last_day)
    spec after = later.schedule(last_day).race(skin, last_day)
    marks_follow_the_strokes(earlier.strokes, earlier.schedule(last_day), skin.ground, before)
    marks_follow_the_strokes(later.strokes, later.schedule(last_day), skin.ground, after)
    nothing_changes_before_its_dawn(earlier, cloth, later, skin)

    // Under the cloth, only earlier days' strokes of salt still count.
    prove every patch: Patch {
      is_salted = strokes_up_to_day_leave_salt(later.strokes, cloth.day, patch)
      is_salted == strokes_up_to_day_leave_salt(
        earlier.strokes,
        if cloth.covers(patch) { cloth.day - 1 } else { cloth.day },
        patch,
      )
        and strokes_up_to_day_bruise(later.strokes, cloth.day, patch)
          == strokes_up_to_day_bruise(earlier.strokes, cloth.day, patch)
    } by {
      one_more_cloth(earlier.strokes, cloth, later.strokes)
    }

    // Whether those settled goes by who held the patch before their dawns, which hasn't changed.
    prove every patch: Patch {
      if strokes_up_to_day_leave_salt(later.strokes, cloth.day, patch) {
        (before.arrivals[patch] is none) == (after.arrivals[patch] is none)
      }
    }

    prove is_marked_by(earlier.strokes, cloth.day, skin.ground, before.skin, before.arrivals)
    prove is_marked_by(later.strokes, cloth.day, skin.ground, after.skin, after.arrivals)
    prove if cloth.day > 0 {
      is_marked_by(earlier.strokes, cloth.day - 1, skin.ground, before.skin, before.arrivals)
    }
  }
}

// Whether the patch is salted on this day, and wasn't before its dawn.
pub spec fn has_loose_salt(fresh: Grounds, skin: Skin, day: Day, patch: Patch) -> Bool {
  eve = if day == 0 { fresh[patch] } else { skin.ground_on(day - 1, patch) }
  skin.ground_on(day, patch) == :salted and eve != :salted
}

// The cloth cancels its own day's strokes of salt under its brush, and no other stroke.
proof fn one_more_cloth(earlier: [Stroke], cloth: Stroke, later: [Stroke]) {
  require later == earlier + [cloth] and cloth.brush == :cloth
  claim every patch: Patch {
    strokes_up_to_day_leave_salt(later, cloth.day, patch) == strokes_up_to_day_leave_salt(
      earlier,
      if cloth.covers(patch) { cloth.day - 1 } else { cloth.day },
      patch,
    )
  }

  claim every patch: Patch {
    strokes_up_to_day_bruise(later, cloth.day, patch)
      == strokes_up_to_day_bruise(earlier, cloth.day, patch)
  }
}

// Puts what a schedule says of each dawn's salt and bruises in terms of the strokes.
proof fn marks_follow_the_strokes(strokes: [Stroke], whole: Schedule, fresh: Grounds, race: Race) {
  require strokes.size <= Size.largest()
  require every day: Day { whole.dawns[day].strokes == landing_on(day, strokes) }
  require every number, stroke in strokes {
    whole.dawns[stroke.day].strokes.has(Numbered { number, stroke })
  }

  require whole.has_marked(fresh, last_day, race)
  require laws.only_fertile_ground_grows(race.skin, race.arrivals)
    and race.skin.past.size == last_day
  claim every day in 0..=last_day { is_marked_by(strokes, day, fresh, race.skin, race.arrivals) }
  claim salt_is_for_good(race.skin, race.arrivals)
  claim nothing_grows_under_salt(strokes, race.arrivals)

  prove every day: Day {
    every patch: Patch {
      dawn_leaves_salt(whole.dawns[day].strokes, patch)
        == strokes_on_day_leave_salt(strokes, day, patch)
    }
  } by {
    salt_follows_the_strokes(strokes, whole.dawns[day].strokes, day)
  }

  prove every day: Day {
    every made in whole.dawns[day].strokes {
      made.number < strokes.size
        and identical(strokes[made.number], made.stroke)
        and made.stroke.day == day
    }
  }

  // The next three steps go from one dawn's salt to that of all the dawns so far.
  prove every index, stroke in strokes {
    every patch: Patch {
      if stroke_leaves_salt(strokes, index, patch) {
        dawn_leaves_salt(whole.dawns[stroke.day].strokes, patch)
      }
    }
  }

  prove every today in 0..=last_day {
    every patch: Patch {
      if strokes_up_to_day_leave_salt(strokes, today, patch) {
        whole.first_dawns_leave_salt(min(today + 1, last_day), patch)
      }
    }
  }

  prove every today in 0..=last_day {
    every day: Day {
      every patch: Patch {
        if day <= today and strokes_on_day_leave_salt(strokes, day, patch) {
          strokes_up_to_day_leave_salt(strokes, today, patch)
        }
      }
    }
  }

  prove every today in 0..=last_day {
    every patch: Patch {
      whole.first_dawns_leave_salt(min(today + 1, last_day), patch)
          == strokes_up_to_day_leave_salt(strokes, today, patch)
        and whole.first_dawns_bruise(min(today + 1, last_day), patch)
          == strokes_up_to_day_bruise(strokes, today, patch)
    }
  }
}

// A dawn's strokes are in the order painted, so the same cloths follow each stroke of salt.
proof fn salt_follows_the_strokes(strokes: [Stroke], landing: [Numbered], day: Day) {
  require strokes.size <= Size.largest() and landing == landing_on(day, strokes)
  require every number, stroke in strokes {
    if stroke.day == day { landing.has(Numbered { number, stroke }) }
  }

  claim every patch: Patch {
    dawn_leaves_salt(landing, patch) == strokes_on_day_leave_salt(strokes, day, patch)
  }

  prove every made in landing {
    made.number < strokes.size
      and identical(strokes[made.number], made.stroke)
      and made.stroke.day == day
  }
}

// A patch that's salted on any day stays salted, and never grows anything.
spec fn salt_is_for_good(skin: Skin, arrivals: Arrivals) -> Bool {
  every day in 0..=last_day {
    every patch: Patch {
      if skin.ground_on(day, patch) == :salted {
        arrivals[patch] is none
          and every later in day..=last_day { skin.ground_on(later, patch) == :salted }
      }
    }
  }
}

// Where a stroke of salt isn't wiped, the only mold under it is what was there before its dawn.
spec fn nothing_grows_under_salt(strokes: [Stroke], arrivals: Arrivals) -> Bool {
  every index, stroke in strokes {
    every patch: Patch {
      if stroke_leaves_salt(strokes, index, patch) {
        arrivals[patch] is none or is_held(stroke.day, arrivals[patch])
      }
    }
  }
}

spec fn is_marked_by(
  strokes: [Stroke],
  day: Int,
  fresh: Grounds,
  skin: Skin,
  arrivals: Arrivals,
) -> Bool {
  opaque

  every patch: Patch {
    is_salted = strokes_up_to_day_leave_salt(strokes, day, patch) and arrivals[patch] is none
    is_bruised = strokes_up_to_day_bruise(strokes, day, patch)
    skin.ground_on(day, patch) == marked(fresh[patch], is_salted, is_bruised)
  }
}

spec fn strokes_up_to_day_bruise(strokes: [Stroke], day: Int, patch: Patch) -> Bool {
  any stroke in strokes {
    stroke.day <= day and stroke.brush == :bruise and stroke.covers(patch)
  }
}

spec fn strokes_up_to_day_leave_salt(strokes: [Stroke], day: Int, patch: Patch) -> Bool {
  any index, stroke in strokes {
    stroke.day <= day and stroke_leaves_salt(strokes, index, patch)
  }
}

spec fn strokes_on_day_leave_salt(strokes: [Stroke], day: Int, patch: Patch) -> Bool {
  opaque

  any index, stroke in strokes {
    stroke.day == day and stroke_leaves_salt(strokes, index, patch)
  }
}

// Whether the stroke at `index` brushes salt here, and no cloth follows it at the same dawn.
spec fn stroke_leaves_salt(strokes: [Stroke], index: Int, patch: Patch) -> Bool {
  opaque

  strokes.get(index) is some(salt)
    and salt.brush == :salt
    and salt.covers(patch)
    and not any later, stroke in strokes {
      later > index and stroke.day == salt.day and stroke.brush == :cloth and stroke.covers(patch)
    }
}

// All mold is of the strain that its stroke was painted with, and began under that stroke, at that
// stroke's dawn.
spec fn each_colony_was_painted(strokes: [Stroke], arrivals: Arrivals) -> Bool {
  every patch: Patch {
    if arrivals[patch] is some(arrival) {
      colony = arrival.colony
      strokes.get(colony.stroke) is some(stroke)
        and stroke.brush == :mold(colony.strain)
        and stroke.day == colony.day
        and any root: Patch { stroke.covers(root) and arrivals[root] == sowing(colony) }
    }
  }
}
