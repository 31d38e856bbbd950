// A painting is just its strokes. All that happens to the peach follows from them.
import json { Json }
import ./calendar { Day, last_day }
import ./dawn { Numbered }
import ./grid { Patch }
import ./growth { Growth }
import ./laws { Arrivals, Colony, Spore, is_held, sowing }
import ./schedule { Schedule, marked }
import ./skin { Grounds, Skin }
import ./stroke { Brush, Stroke }

// The strokes are in the order painted.
pub data Painting { strokes: List<Stroke> = [] }
Painting is Json

// The days on which any stroke lands, from the earliest.
pub fn Painting.landing_days(self) -> List<Day> {
  claim every day: Day {
    result.has(day) == any stroke in @strokes { stroke.day == day }
  }

  var days = List<Day>()
  for day in 0..last_day {
    if @strokes.any(stroke => stroke.day == day) { days.push(day) }
  }

  days
}

pub fn Painting.without_last(self) -> Painting {
  Painting { strokes: @strokes[..max(@strokes.size - 1, 0)] }
}

// The strokes that have landed by `today`, in the order in which they do.
pub fn Painting.schedule(self, today: Int) -> Schedule { Schedule(@strokes, today) }

// Lays the salt and the bruises on `skin`, and grows the spores there.
pub fn Painting.grow(self, edit skin: Skin) -> Growth {
  // Nothing grows under a stroke of salt, but for mold that was there before its dawn.
  claim every stroke in @strokes {
    if stroke.brush == :salt {
      every dab in stroke.dabs() {
        every patch: Patch {
          if dab.is_within(stroke.radius, patch) {
            result.arrivals[patch] is none or is_held(stroke.day, result.arrivals[patch])
          }
        }
      }
    }
  }

  // On each day, the skin is salted and bruised just where those brushes have gone by then, and
  // nothing else about it changes.
  claim every day in 0..=last_day {
    is_marked_by(@strokes, day, old skin.ground, skin, result.arrivals)
  }

  claim skin.efforts == old skin.efforts

  // All the laws of growth hold on that skin, for these strokes' spores.
  claim laws.all_hold(skin, @schedule(last_day).race(old skin, last_day).sown, result.arrivals)

  // The first spore of each stroke of mold that touches skin takes, unless it lands on salt or
  // earlier mold crowds it out.
  claim every index, stroke in @strokes {
    if stroke.brush is :mold(strain) and stroke.touches_skin(old skin.ground) {
      colony = Colony { stroke: index, strain, day: stroke.day }
      stroke.spores(old skin.ground).first() is some(patch)
        and stroke.covers(patch)
        and (result.arrivals[patch] == sowing(colony)
          or skin.ground_on(stroke.day, patch) == :salted
          or laws.is_crowded_out(result.arrivals, Spore { patch, colony }))
    }
  }

  // When a stroke of mold is made, it seeds a colony if there's room for one anywhere under its
  // brush.
  claim if @strokes.last() is some(stroke) and stroke.brush is :mold(strain) {
    colony = Colony { stroke: @strokes.size - 1, strain, day: stroke.day }
    (any patch: Patch {
      stroke.covers(patch) and laws.is_free_at_dawn(skin, result.arrivals, Spore { patch, colony })
    })
      == any root: Patch {
        stroke.covers(root) and result.arrivals[root] == sowing(colony)
      }
  }

  claim each_colony_was_painted(@strokes, result.arrivals)

  // It's the race of the whole schedule, run to its end.
  claim skin == @schedule(last_day).race(old skin, last_day).skin
  claim result.arrivals == @schedule(last_day).race(old skin, last_day).arrivals

  whole = @schedule(last_day)
  spec race = whole.race(skin, last_day)
  spec fresh = skin.ground
  grown = whole.grow(edit skin)

  // These steps put what the schedule says of its dawns in terms of the strokes.
  prove every brush: Brush {
    every today in 0..=last_day {
      every patch: Patch {
        whole.brushes(min(today + 1, last_day), brush, patch)
          == is_brushed(@strokes, today, brush, patch)
      }
    }
  }

  prove every spore in race.sown { whole.dawns[spore.colony.day].has_under_its_stroke(spore) }

  prove every spore in race.sown {
    @strokes.get(spore.colony.stroke) is some(stroke)
      and stroke.brush == :mold(spore.colony.strain)
      and stroke.day == spore.colony.day
      and stroke.covers(spore.patch)
  }

  prove every index, stroke in @strokes {
    if stroke.brush is :mold(strain) {
      stroke.spores(fresh) returns _ and every patch in stroke.spores(fresh) {
        race.sown.has(Spore { patch, colony: Colony { stroke: index, strain, day: stroke.day } })
      }
    }
  }

  prove if @strokes.last() is some(stroke) {
    whole.dawns[stroke.day].strokes.last() == Numbered { number: @strokes.size - 1, stroke }
      and whole.dawns[stroke.day].has_seeded_if_it_could(race)
  }

  grown
}

// One more stroke goes last in its own dawn, and changes nothing before then.
pub proof fn nothing_changes_before_its_dawn(
  earlier: Painting,
  stroke: Stroke,
  later: Painting,
  skin: Skin,
) {
  require later.strokes == earlier.strokes + [stroke]
  claim every today in 0..stroke.day { identical(later.schedule(today), earlier.schedule(today)) }
  claim later.schedule(last_day).dawns[stroke.day].strokes
    == earlier.schedule(last_day).dawns[stroke.day].strokes
      + [Numbered { number: earlier.strokes.size, stroke }]

  claim if earlier.schedule(last_day).race(skin, last_day) returns before
      and later.schedule(last_day).race(skin, last_day) returns after {
    schedule.share_past(stroke.day, before, after)
  } by {
    schedule.the_past_is_settled(
      earlier.schedule(last_day),
      last_day,
      later.schedule(last_day),
      last_day,
      skin,
      stroke.day,
    )
  }
}

spec fn is_marked_by(
  strokes: [Stroke],
  day: Int,
  fresh: Grounds,
  skin: Skin,
  arrivals: Arrivals,
) -> Bool {
  every patch: Patch {
    is_salted = is_brushed(strokes, day, :salt, patch) and arrivals[patch] is none
    is_bruised = is_brushed(strokes, day, :bruise, patch)
    skin.ground_on(day, patch) == marked(fresh[patch], is_salted, is_bruised)
  }
}

spec fn is_brushed(strokes: [Stroke], day: Int, brush: Brush, patch: Patch) -> Bool {
  any stroke in strokes {
    stroke.day <= day and stroke.brush == brush and stroke.covers(patch)
  }
}

// All mold is of the strain that its stroke was painted with, and began under that stroke, at that
// stroke's dawn.
spec fn each_colony_was_painted(strokes: [Stroke], arrivals: Arrivals) -> Bool {
  every patch: Patch {
    if arrivals[patch] is some(arrival) {
      colony = arrival.colony
      strokes.get(colony.stroke) is some(stroke)
        and stroke.brush == :mold(colony.strain)
        and stroke.day == colony.day
        and any root: Patch { stroke.covers(root) and arrivals[root] == sowing(colony) }
    }
  }
}
