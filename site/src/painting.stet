// A painting is just its strokes. All that happens to the peach follows from them.
import json { Json }
import ./calendar { Day, last_day }
import ./dawn { Dawn, Numbered }
import ./grid { Patch }
import ./growth { Growth, Race }
import ./laws { Arrivals, Colony, Spore, is_held, sowing }
import ./seedbed { Seedbed }
import ./skin { Grounds, Skin }
import ./stroke { Brush, Stroke }

// The strokes are in the order painted.
pub data Painting { strokes: List<Stroke> = [] }
Painting is Json

// The days on which any stroke lands, from the earliest.
pub fn Painting.landing_days(self) -> List<Day> {
  claim every day: Day {
    result.has(day) == any stroke in @strokes { stroke.day == day }
  }

  var days = List<Day>()
  for day in 0..last_day {
    if @strokes.any(stroke => stroke.day == day) { days.push(day) }
  }

  days
}

// A painting's strokes in the order in which they land, with a dawn for each day.
pub data Schedule { dawns: List<Dawn> where it.size == last_day }

// The strokes that have landed by `today`. Each keeps its number in the whole painting.
pub fn Painting.schedule(self, today: Int) -> Schedule {
  Schedule {
    dawns: List.filled_by(last_day, day => if day <= today { @dawn(day) } else { Dawn { day } }),
  }
}

fn Painting.dawn(self, day: Day) -> Dawn {
  var strokes = List<Numbered>()
  for number, stroke in @strokes {
    if stroke.day == day { strokes.push(Numbered { number, stroke }) }
  }

  Dawn { day, strokes }
}

// The last day that has strokes, or else day 0.
pub fn Schedule.latest_day(self) -> Day {
  @dawns.last_where(dawn => not dawn.strokes.is_empty())?.day else 0
}

// The race as it stands after this many days.
pub fn Schedule.race(self, skin: Skin, days: Size) -> Race {
  var race = Race(skin)
  for day in 0..days { @dawns[day].run(edit race) }

  race
}

// The skin and the spores that take, once this day's strokes have landed.
pub fn Painting.seedbed(self, skin: Skin, day: Day) -> Seedbed {
  schedule = @schedule(last_day)
  schedule.dawns[day].seedbed(schedule.race(skin, day))
}

// Lays the salt and the bruises on `skin`, and grows the spores there.
pub fn Schedule.grow(self, edit skin: Skin) -> Growth {
  (marked, grown) = @race(skin, last_day).finish()
  skin = marked
  grown
}

pub fn Painting.grow(self, edit skin: Skin) -> Growth {
  // Nothing grows under a stroke of salt, but for mold that was there before its dawn.
  claim every stroke in @strokes {
    if stroke.brush == :salt {
      every dab in stroke.dabs() {
        every patch: Patch {
          if dab.is_within(stroke.radius, patch) {
            result.arrivals[patch] is none or is_held(stroke.day, result.arrivals[patch])
          }
        }
      }
    }
  }

  // On each day, the skin is salted and bruised just where those brushes have gone by then, and
  // nothing else about it changes.
  claim every day in 0..=last_day {
    is_marked_by(@strokes, day, old skin.ground, skin, result.arrivals)
  }

  claim skin.efforts == old skin.efforts

  // All the laws of growth hold on that skin, for these strokes' spores.
  claim laws.all_hold(skin, @schedule(last_day).race(old skin, last_day).sown, result.arrivals)

  // The first spore of each stroke of mold that touches skin takes, unless it lands on salt or
  // earlier mold crowds it out.
  claim every index, stroke in @strokes {
    if stroke.brush is :mold(strain) and stroke.touches_skin(old skin.ground) {
      colony = Colony { stroke: index, strain, day: stroke.day }
      stroke.spores(old skin.ground).first() is some(patch)
        and stroke.covers(patch)
        and (result.arrivals[patch] == sowing(colony)
          or skin.ground_on(stroke.day, patch) == :salted
          or laws.is_crowded_out(result.arrivals, Spore { patch, colony }))
    }
  }

  // When a stroke of mold is made, it seeds a colony if there's room for one anywhere under its
  // brush.
  claim if @strokes.last() is some(stroke) and stroke.brush is :mold(strain) {
    colony = Colony { stroke: @strokes.size - 1, strain, day: stroke.day }
    (any patch: Patch {
      stroke.covers(patch) and laws.is_free_at_dawn(skin, result.arrivals, Spore { patch, colony })
    })
      == any root: Patch {
        stroke.covers(root) and result.arrivals[root] == sowing(colony)
      }
  }

  claim each_colony_was_painted(@strokes, result.arrivals)

  @schedule(last_day).grow(edit skin)
}

spec fn is_marked_by(
  strokes: [Stroke],
  day: Int,
  fresh: Grounds,
  skin: Skin,
  arrivals: Arrivals,
) -> Bool {
  every patch: Patch {
    if fresh[patch] == :air {
      skin.ground_on(day, patch) == :air
    } else if is_brushed(strokes, day, :salt, patch) and arrivals[patch] is none {
      skin.ground_on(day, patch) == :salted
    } else if is_brushed(strokes, day, :bruise, patch) and fresh[patch] != :salted {
      skin.ground_on(day, patch) == :bruised
    } else {
      skin.ground_on(day, patch) == fresh[patch]
    }
  }
}

spec fn is_brushed(strokes: [Stroke], day: Int, brush: Brush, patch: Patch) -> Bool {
  any stroke in strokes {
    stroke.day <= day and stroke.brush == brush and stroke.covers(patch)
  }
}

// All mold is of the strain that its stroke was painted with, and began under that stroke, at that
// stroke's dawn.
spec fn each_colony_was_painted(strokes: [Stroke], arrivals: Arrivals) -> Bool {
  every patch: Patch {
    if arrivals[patch] is some(arrival) {
      colony = arrival.colony
      strokes.get(colony.stroke) is some(stroke)
        and stroke.brush == :mold(colony.strain)
        and stroke.day == colony.day
        and any root: Patch { stroke.covers(root) and arrivals[root] == sowing(colony) }
    }
  }
}
