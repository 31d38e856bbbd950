// A painting is just its strokes. All that happens to the peach follows from them.
import json { Json }
import ./calendar
import ./grid { Patch }
import ./growth { Growth, Race }
import ./laws { Arrival, Arrivals, Colony, Spore }
import ./seedbed { Seedbed }
import ./skin { Grounds, Skin }
import ./stroke { Brush, Stroke }

pub data Painting { strokes: List<Stroke> = [] }
Painting is Json

// Lays the salt and the bruises on `skin`, and grows the spores there.
pub fn Painting.grow(self, edit skin: Skin) -> Growth {
  // Nothing grows under a stroke of salt, whatever was painted before it or after it.
  claim every stroke in @strokes {
    if stroke.brush == :salt {
      every dab in stroke.dabs() {
        every patch: Patch {
          if dab.is_within(stroke.radius, patch) { result.arrivals[patch] is none }
        }
      }
    }
  }

  // The skin is salted and bruised just where those brushes went, and nothing else about it
  // changes.
  claim is_marked_by(@strokes, old skin.ground, skin.ground)
  claim skin.efforts == old skin.efforts

  // All the laws of growth hold on that skin, for these strokes' spores.
  claim laws.all_hold(skin, @seedbed(old skin.ground).spores, result.arrivals)

  // The first spore of each stroke of mold that touches skin takes, unless it lands on salt or an
  // earlier stroke crowds it out.
  claim every index, stroke in @strokes {
    if stroke.brush is :mold(strain) and stroke.touches_skin(old skin.ground) {
      colony = Colony { stroke: index, strain, day: 0 }
      stroke.spores(old skin.ground).first() is some(patch)
        and stroke.covers(patch)
        and (result.arrivals[patch] == Arrival { colony, minute: 0 }
          or skin.ground[patch] == :salted
          or laws.is_crowded_out(result.arrivals, Spore { patch, colony }))
    }
  }

  // When a stroke of mold is made, it seeds a colony if there's room for one anywhere under its
  // brush.
  claim if @strokes.last() is some(stroke) and stroke.brush is :mold(strain) {
    colony = Colony { stroke: @strokes.size - 1, strain, day: 0 }
    (any patch: Patch {
      stroke.covers(patch) and laws.is_free(skin.ground, result.arrivals, Spore { patch, colony })
    })
      == any root: Patch {
        stroke.covers(root) and result.arrivals[root] == Arrival { colony, minute: 0 }
      }
  }

  claim each_colony_was_painted(@strokes, result.arrivals)

  // The spores that take are the ones by which the next stroke will be judged.
  claim every spore: Spore {
    laws.has_taken(result.arrivals, spore) == laws.has_taken(@seedbed(old skin.ground).taken, spore)
  }

  bed = @seedbed(skin.ground)
  var race = Race(skin)
  race.run_day(0, bed.ground, bed.spores)
  for day in 1..calendar.last_day { race.run_day(day, bed.ground, []) }
  (aged, grown) = race.finish()
  skin = aged
  proof laws.landings_agree(0, skin.ground, bed.spores, grown.arrivals, bed.taken, @strokes.size)
  prove every spore: Spore {
    laws.has_taken(grown.arrivals, spore) == laws.has_taken(bed.taken, spore)
  }

  grown
}

// Makes the strokes in turn, so that each is judged against the painting as it then stood.
pub fn Painting.seedbed(self, ground: Grounds) -> Seedbed {
  claim is_marked_by(@strokes, ground, result.ground)
  claim every spore: Spore {
    if is_dropped_by(@strokes, ground, spore) { result.spores.has(spore) }
  }

  claim every spore in result.spores { is_under_its_stroke(@strokes, spore) }

  // The latest stroke drops a spore on a free patch, if there's any under its brush.
  claim if @strokes.last() is some(stroke) and stroke.brush is :mold(strain) {
    result.has_seeded_if_it_could(stroke, Colony { stroke: @strokes.size - 1, strain, day: 0 })
  }

  // This lets the claims of `grow` name a stroke's spores.
  claim every stroke in @strokes {
    if stroke.brush is :mold(_) { stroke.spores(ground) returns _ }
  }

  var bed = Seedbed(ground)
  for index, stroke in @strokes {
    invariant every spore in bed.spores {
      spore.colony.stroke < index and is_under_its_stroke(@strokes, spore)
    }

    invariant every spore: Spore {
      if spore.colony.stroke < index and is_dropped_by(@strokes, ground, spore) {
        bed.spores.has(spore)
      }
    }

    if stroke.brush is :mold(strain) {
      bed.sow(stroke, Colony { stroke: index, strain, day: 0 }, stroke.spores(ground))
    } else {
      bed.mark(stroke)
    }
  }

  bed
}

// All that one more stroke can do to a painting's spores.
pub proof fn one_more_stroke(earlier: Painting, stroke: Stroke, later: Painting, ground: Grounds) {
  require later.strokes == earlier.strokes + [stroke]
  claim if earlier.seedbed(ground) returns before and later.seedbed(ground) returns after {
    // Every earlier spore stays where it fell. The only new ones are the stroke's own, and its
    // spare if it needs one.
    every spore: Spore {
      is_new = spore.colony.stroke == earlier.strokes.size
        and stroke.brush == :mold(spore.colony.strain)
        and (stroke.spores(ground).has(spore.patch)
          or before.is_spare(stroke, stroke.spores(ground), spore))
      after.spores.has(spore) == (before.spores.has(spore) or is_new)
    }
  }

  // Only salt can stop a spore that had taken.
  claim if earlier.seedbed(ground) returns before and later.seedbed(ground) returns after {
    every spore: Spore {
      if stroke.brush != :salt and laws.has_taken(before.taken, spore) {
        laws.has_taken(after.taken, spore)
      }
    }
  }

  runs_agree(earlier, later, ground, earlier.strokes.size)
}

// Two paintings that begin with the same strokes pass through the same seedbeds.
proof fn runs_agree(earlier: Painting, later: Painting, ground: Grounds, made: Size) {
  require later.strokes.starts_with(earlier.strokes) and made <= earlier.strokes.size
  require Painting.seedbed.given(earlier, ground).reaches(made)
  require Painting.seedbed.given(later, ground).reaches(made)
  claim identical(
    Painting.seedbed.given(earlier, ground).after(made).bed,
    Painting.seedbed.given(later, ground).after(made).bed,
  )

  if made > 0 { runs_agree(earlier, later, ground, made - 1) }
}

spec fn is_marked_by(strokes: [Stroke], before: Grounds, after: Grounds) -> Bool {
  every patch: Patch {
    if before[patch] == :air {
      after[patch] == :air
    } else if is_brushed(strokes, :salt, patch) {
      after[patch] == :salted
    } else if is_brushed(strokes, :bruise, patch) and before[patch] != :salted {
      after[patch] == :bruised
    } else {
      after[patch] == before[patch]
    }
  }
}

spec fn is_brushed(strokes: [Stroke], brush: Brush, patch: Patch) -> Bool {
  any stroke in strokes { stroke.brush == brush and stroke.covers(patch) }
}

spec fn is_dropped_by(strokes: [Stroke], ground: Grounds, spore: Spore) -> Bool {
  strokes.get(spore.colony.stroke) is some(stroke)
    and stroke.brush == :mold(spore.colony.strain)
    and stroke.spores(ground).has(spore.patch)
}

spec fn is_under_its_stroke(strokes: [Stroke], spore: Spore) -> Bool {
  strokes.get(spore.colony.stroke) is some(stroke)
    and stroke.brush == :mold(spore.colony.strain)
    and stroke.covers(spore.patch)
}

// All mold is of the strain that its stroke was painted with, and began under that stroke.
spec fn each_colony_was_painted(strokes: [Stroke], arrivals: Arrivals) -> Bool {
  every patch: Patch {
    if arrivals[patch] is some(arrival) {
      colony = arrival.colony
      strokes.get(colony.stroke) is some(stroke)
        and stroke.brush == :mold(colony.strain)
        and any root: Patch {
          stroke.covers(root) and arrivals[root] == Arrival { colony, minute: 0 }
        }
    }
  }
}
