// A painting is just its strokes. All that happens to the peach follows from them.
//
// The promises to the painter are the claims of `Painting.grow` and of the three proofs after it.
// The terms that they use come last, and the lemmas that prove them are in painting_lemmas.stet.
import json { Json }
import ./calendar { Day, Minute, day_of, last_day }
import ./dawn { Numbered, dawn_leaves_salt }
import ./grid { Patch }
import ./growth { Growth, Race }
import ./laws { Arrivals, Colony, Spore, is_held, sowing }
import ./schedule {
  Schedule, ground_rests, grown_from_schedule, landing_on, marked, the_past_is_settled,
}
import ./skin { Grounds, Skin }
import ./stroke { Stroke }

part painting_lemmas

// The strokes are in the order painted.
pub data Painting { strokes: List<Stroke> = [] }
Painting is Json

// The days on which any stroke lands, from the earliest.
pub fn Painting.landing_days(self) -> List<Day> {
  claim every day: Day {
    result.has(day) == any stroke in @strokes { stroke.day == day }
  }

  var days = List<Day>()
  for day in 0..last_day {
    if @strokes.any(stroke => stroke.day == day) { days.push(day) }
  }

  days
}

pub fn Painting.without_last(self) -> Painting {
  claim if @strokes.last() is some(last) { @strokes == result.strokes + [last] }

  Painting { strokes: @strokes[..max(@strokes.size - 1, 0)] }
}

// The strokes that have landed by `today`, in the order in which they do.
pub fn Painting.schedule(self, today: Int) -> Schedule { Schedule(@strokes, today) }

// Lays the salt and the bruises on `skin`, and grows the spores there. The page never calls this,
// since it draws a day at a time, but `scenes_join_up` proves that it shows the same.
pub fn Painting.grow(self, edit skin: Skin) -> Growth {
  claim salt_is_for_good(skin, result.arrivals)
  claim nothing_grows_under_salt(@strokes, result.arrivals)

  // On each day, the skin is salted and bruised just where those brushes have gone by then, less
  // the salt that was wiped, and nothing else about it changes.
  claim every day in 0..=last_day {
    is_marked_by(@strokes, day, old skin.ground, skin, result.arrivals)
  }

  claim skin.efforts == old skin.efforts

  // All the laws of growth hold on that skin, for these strokes' spores.
  claim laws.all_hold(skin, @schedule(last_day).race(old skin, last_day).sown, result.arrivals)

  // The first spore of each stroke of mold that touches skin takes, unless it lands on salt or
  // earlier mold crowds it out.
  claim every index, stroke in @strokes {
    if stroke.brush is :mold(strain) and stroke.touches_skin(old skin.ground) {
      colony = Colony { stroke: index, strain, day: stroke.day }
      stroke.spores(old skin.ground).first() is some(patch)
        and stroke.covers(patch)
        and (result.arrivals[patch] == sowing(colony)
          or skin.ground_on(stroke.day, patch) == :salted
          or laws.is_crowded_out(result.arrivals, Spore { patch, colony }))
    }
  }

  // When a stroke of mold is made, it seeds a colony if there's room for one anywhere under its
  // brush.
  claim if @strokes.last() is some(stroke) and stroke.brush is :mold(strain) {
    colony = Colony { stroke: @strokes.size - 1, strain, day: stroke.day }
    (any patch: Patch {
      stroke.covers(patch) and laws.is_free_at_dawn(skin, result.arrivals, Spore { patch, colony })
    })
      == any root: Patch {
        stroke.covers(root) and result.arrivals[root] == sowing(colony)
      }
  }

  claim each_colony_was_painted(@strokes, result.arrivals)

  // It's the race of the whole schedule, run to its end.
  claim skin == @schedule(last_day).race(old skin, last_day).skin
  claim result.arrivals == @schedule(last_day).race(old skin, last_day).arrivals

  whole = @schedule(last_day)
  spec race = whole.race(skin, last_day)
  spec fresh = skin.ground
  grown = whole.grow(edit skin)
  prove identical(skin, race.skin) and identical(grown.arrivals, race.arrivals)
  proof marks_follow_the_strokes(@strokes, whole, fresh, race)
  proof spores_follow_the_strokes(@strokes, whole, fresh, race)
  prove every day in 0..=last_day { is_marked_by(@strokes, day, fresh, skin, grown.arrivals) }
  grown
}

// A claim can't call `grow` itself, since that edits the skin.
pub fn grown_from_whole_painting(painting: Painting, take skin: Skin) -> (Skin, Growth) {
  growth = painting.grow(edit skin)
  (skin, growth)
}

// This ties `Painting.grow` to what's drawn. The easel draws each day from a scene, which grows
// just the strokes that have landed by then. That has the whole painting's borders and ground on
// that day.
pub proof fn scenes_join_up(painting: Painting, skin: Skin, now: Minute) {
  claim if grown_from_schedule(painting.schedule(day_of(now)), skin) returns scene
      and grown_from_whole_painting(painting, skin) returns whole {
    every patch: Patch {
      scene.1.owner(patch, now) == whole.1.owner(patch, now)
        and scene.0.ground[patch] == whole.0.ground_on(day_of(now), patch)
    }
  } by {
    spec days = min(day_of(now) + 1, last_day)
    spec landed = painting.schedule(day_of(now))
    the_past_is_settled(landed, last_day, painting.schedule(last_day), last_day, skin, days)
    ground_rests(landed, skin.ground, landed.race(skin, last_day), day_of(now))
  }
}

// One more stroke goes last in its own dawn, and changes nothing before then.
pub proof fn nothing_changes_before_its_dawn(
  earlier: Painting,
  stroke: Stroke,
  later: Painting,
  skin: Skin,
) {
  require later.strokes == earlier.strokes + [stroke]
  claim every today in 0..stroke.day { identical(later.schedule(today), earlier.schedule(today)) }
  claim later.schedule(last_day).dawns[stroke.day].strokes
    == earlier.schedule(last_day).dawns[stroke.day].strokes
      + [Numbered { number: earlier.strokes.size, stroke }]

  claim if earlier.schedule(last_day).race(skin, last_day) returns before
      and later.schedule(last_day).race(skin, last_day) returns after {
    schedule.share_past(stroke.day, before, after)
  } by {
    the_past_is_settled(
      earlier.schedule(last_day),
      last_day,
      later.schedule(last_day),
      last_day,
      skin,
      stroke.day,
    )
  }
}

// At its dawn, one more stroke of the cloth wipes the loose salt under its brush, down to any
// bruise, and leaves all other ground as it was.
pub proof fn the_cloth_takes_only_salt(
  earlier: Painting,
  cloth: Stroke,
  later: Painting,
  skin: Skin,
) {
  require later.strokes == earlier.strokes + [cloth] and cloth.brush == :cloth
  claim if earlier.schedule(last_day).race(skin, last_day) returns before
      and later.schedule(last_day).race(skin, last_day) returns after {
    every patch: Patch {
      is_wiped = cloth.covers(patch) and has_loose_salt(skin.ground, before.skin, cloth.day, patch)
      is_bruised = skin.ground[patch] == :bruised
        or strokes_up_to_day_bruise(earlier.strokes, cloth.day, patch)
      after.skin.ground_on(cloth.day, patch)
        == if not is_wiped {
          before.skin.ground_on(cloth.day, patch)
        } else if is_bruised {
          :bruised
        } else {
          :sound
        }
    }
  } by {
    marks_around_a_cloth(earlier, cloth, later, skin)
    one_more_cloth(earlier.strokes, cloth, later.strokes)
  }
}

// Whether the patch is salted on this day, and wasn't before its dawn.
pub spec fn has_loose_salt(fresh: Grounds, skin: Skin, day: Day, patch: Patch) -> Bool {
  eve = if day == 0 { fresh[patch] } else { skin.ground_on(day - 1, patch) }
  skin.ground_on(day, patch) == :salted and eve != :salted
}

// A patch that's salted on any day stays salted, and never grows anything.
spec fn salt_is_for_good(skin: Skin, arrivals: Arrivals) -> Bool {
  every day in 0..=last_day {
    every patch: Patch {
      if skin.ground_on(day, patch) == :salted {
        arrivals[patch] is none
          and every later in day..=last_day { skin.ground_on(later, patch) == :salted }
      }
    }
  }
}

// Where a stroke of salt isn't wiped, the only mold under it is what was there before its dawn.
spec fn nothing_grows_under_salt(strokes: [Stroke], arrivals: Arrivals) -> Bool {
  every index, stroke in strokes {
    every patch: Patch {
      if stroke_leaves_salt(strokes, index, patch) {
        arrivals[patch] is none or is_held(stroke.day, arrivals[patch])
      }
    }
  }
}

// Whether that day's ground is the fresh skin, with the salt and bruises that have landed by then.
spec fn is_marked_by(
  strokes: [Stroke],
  day: Int,
  fresh: Grounds,
  skin: Skin,
  arrivals: Arrivals,
) -> Bool {
  opaque

  every patch: Patch {
    is_salted = strokes_up_to_day_leave_salt(strokes, day, patch) and arrivals[patch] is none
    is_bruised = strokes_up_to_day_bruise(strokes, day, patch)
    skin.ground_on(day, patch) == marked(fresh[patch], is_salted, is_bruised)
  }
}

spec fn strokes_up_to_day_bruise(strokes: [Stroke], day: Int, patch: Patch) -> Bool {
  any stroke in strokes {
    stroke.day <= day and stroke.brush == :bruise and stroke.covers(patch)
  }
}

spec fn strokes_up_to_day_leave_salt(strokes: [Stroke], day: Int, patch: Patch) -> Bool {
  any index, stroke in strokes {
    stroke.day <= day and stroke_leaves_salt(strokes, index, patch)
  }
}

spec fn strokes_on_day_leave_salt(strokes: [Stroke], day: Int, patch: Patch) -> Bool {
  opaque

  any index, stroke in strokes {
    stroke.day == day and stroke_leaves_salt(strokes, index, patch)
  }
}

// Whether the stroke at `index` brushes salt here, and no cloth follows it at the same dawn.
spec fn stroke_leaves_salt(strokes: [Stroke], index: Int, patch: Patch) -> Bool {
  opaque

  strokes.get(index) is some(salt)
    and salt.brush == :salt
    and salt.covers(patch)
    and not any later, stroke in strokes {
      later > index and stroke.day == salt.day and stroke.brush == :cloth and stroke.covers(patch)
    }
}

// All mold is of the strain that its stroke was painted with, and began under that stroke, at that
// stroke's dawn.
spec fn each_colony_was_painted(strokes: [Stroke], arrivals: Arrivals) -> Bool {
  every patch: Patch {
    if arrivals[patch] is some(arrival) {
      colony = arrival.colony
      strokes.get(colony.stroke) is some(stroke)
        and stroke.brush == :mold(colony.strain)
        and stroke.day == colony.day
        and any root: Patch { stroke.covers(root) and arrivals[root] == sowing(colony) }
    }
  }
}
