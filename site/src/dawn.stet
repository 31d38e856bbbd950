// The strokes that land at one dawn, and what they do to the skin that they find.
import ./calendar { Day }
import ./grid { Patch }
import ./growth { Race }
import ./laws { Arrivals, Colony, Spore }
import ./seedbed { Seedbed }
import ./skin { Grounds }
import ./stroke { Brush, Stroke }

// `number` is the stroke's place in the order painted.
pub data Numbered { number: Size, stroke: Stroke }

pub data Dawn { day: Day, strokes: List<Numbered> = [] }

// Lands the strokes, and runs the day that follows.
pub fn Dawn.run(self, edit race: Race) {
  // A seedbed takes a while to set up, and most dawns need none.
  if @strokes.is_empty() { return race.run_day(@day, copy race.skin.ground, []) }
  bed = @seedbed(race)
  race.run_day(@day, bed.ground, bed.spores)
}

// Makes the strokes in turn, so that each is judged against the painting as it then stood.
pub fn Dawn.seedbed(self, race: Race) -> Seedbed {
  require race.skin.past.size == @day
  spec ground = race.skin.ground
  claim result.day == @day and laws.agree_before(@day, race.arrivals, result.taken)
  claim @marks(ground, race.arrivals, result.ground)
  claim every spore: Spore {
    if @drops(ground, spore) { result.spores.has(spore) }
  }

  claim every spore in result.spores { @has_under_its_stroke(spore) }

  // The latest stroke drops a spore on a free patch, if there's any under its brush.
  claim if @strokes.last() is some(last) and last.stroke.brush is :mold(strain) {
    result.has_seeded_if_it_could(last.stroke, Colony { stroke: last.number, strain, day: @day })
  }

  var bed = Seedbed(@day, race.skin.ground, race.arrivals)
  for made in @strokes {
    if made.stroke.brush is :mold(strain) {
      colony = Colony { stroke: made.number, strain, day: @day }
      bed.sow(made.stroke, colony, made.stroke.spores(race.skin.ground))
    } else {
      bed.mark(made.stroke)
    }
  }

  bed
}

// All that one more stroke can do to the spores of its dawn.
pub proof fn one_more_stroke(earlier: Dawn, made: Numbered, later: Dawn, race: Race) {
  require later.day == earlier.day and later.strokes == earlier.strokes + [made]
  claim if earlier.seedbed(race) returns before and later.seedbed(race) returns after {
    // Every earlier spore stays where it fell. The only new ones are the stroke's own, and its
    // spare if it needs one.
    every spore: Spore {
      is_new = made.sows(later.day, spore.colony)
        and (made.stroke.spores(race.skin.ground).has(spore.patch)
          or before.is_spare(made.stroke, made.stroke.spores(race.skin.ground), spore))
      after.spores.has(spore) == (before.spores.has(spore) or is_new)
    }
  }

  // Only salt can stop a spore that had taken.
  claim if earlier.seedbed(race) returns before and later.seedbed(race) returns after {
    every spore: Spore {
      if made.stroke.brush != :salt and laws.has_taken(before.taken, spore) {
        laws.has_taken(after.taken, spore)
      }
    }
  }

  runs_agree(earlier, later, race, earlier.strokes.size)
}

// Two dawns that begin with the same strokes pass through the same seedbeds.
proof fn runs_agree(earlier: Dawn, later: Dawn, race: Race, made: Size) {
  require later.day == earlier.day
  require later.strokes.starts_with(earlier.strokes) and made <= earlier.strokes.size
  require Dawn.seedbed.given(earlier, race).reaches(made)
  require Dawn.seedbed.given(later, race).reaches(made)
  claim identical(
    Dawn.seedbed.given(earlier, race).after(made).bed,
    Dawn.seedbed.given(later, race).after(made).bed,
  )

  if made > 0 { runs_agree(earlier, later, race, made - 1) }
}

pub spec fn Dawn.marks(self, before: Grounds, held: Arrivals, after: Grounds) -> Bool {
  every patch: Patch {
    if before[patch] == :air {
      after[patch] == :air
    } else if @brushes(:salt, patch) and held[patch] is none {
      after[patch] == :salted
    } else if @brushes(:bruise, patch) and before[patch] != :salted {
      after[patch] == :bruised
    } else {
      after[patch] == before[patch]
    }
  }
}

pub spec fn Dawn.brushes(self, brush: Brush, patch: Patch) -> Bool {
  any made in @strokes { made.stroke.brush == brush and made.stroke.covers(patch) }
}

pub spec fn Dawn.drops(self, ground: Grounds, spore: Spore) -> Bool {
  any made in @strokes {
    made.sows(@day, spore.colony) and made.stroke.spores(ground).has(spore.patch)
  }
}

pub spec fn Dawn.has_under_its_stroke(self, spore: Spore) -> Bool {
  any made in @strokes {
    made.sows(@day, spore.colony) and made.stroke.covers(spore.patch)
  }
}

pub spec fn Numbered.sows(self, day: Day, colony: Colony) -> Bool {
  colony.stroke == @number and colony.day == day and @stroke.brush == :mold(colony.strain)
}
