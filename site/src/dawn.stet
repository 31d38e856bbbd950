// The strokes that land at one dawn, and what they do to the skin that they find.
import ./calendar { Day }
import ./grid { Patch }
import ./growth { Race }
import ./laws { Arrivals, Colony, Spore }
import ./seedbed { Seedbed }
import ./skin { Grounds }
import ./stroke { Brush, Stroke }

// `number` is the stroke's place in the order painted.
pub data Numbered { number: Size, stroke: Stroke }

pub data Dawn { day: Day, strokes: List<Numbered> = [] }

// Lands the strokes, and runs the day that follows. `fresh` is the ground before any stroke.
pub fn Dawn.run(self, edit race: Race, fresh: Grounds) {
  require race.skin.past.size == @day
  claim race.skin.efforts == old race.skin.efforts
  claim race.skin.past == old race.skin.past + [race.skin.ground]
  claim laws.agree_before(@day, old race.arrivals, race.arrivals)
  claim @marks(old race.skin.ground, old race.arrivals, race.skin.ground)

  // The spores that it drops are the seedbed's, and so are those that take.
  claim if not @strokes.is_empty() {
    bed = @seedbed(old race, fresh)
    race.sown == old race.sown + bed.spores and every spore: Spore {
      if spore.colony.day == @day {
        laws.has_taken(race.arrivals, spore) == laws.has_taken(bed.taken, spore)
      }
    }
  }

  claim every spore: Spore {
    if spore.colony.day != @day { race.sown.has(spore) == (old race.sown).has(spore) }
  }

  claim @was_sown_in(race, fresh)
  claim if has_same_outline(fresh, old race.skin.ground) { @has_seeded_if_it_could(race) }

  // A seedbed takes a while to set up, and most dawns need none.
  if @strokes.is_empty() { return race.run_day(@day, copy race.skin.ground, []) }
  bed = @seedbed(race, fresh)
  race.run_day(@day, bed.surface.top, bed.spores)
  prove laws.is_landing(@day, bed.surface.top, bed.spores, race.arrivals)
  prove every spore: Spore {
    if spore.colony.day == @day {
      laws.is_crowded_out(race.arrivals, spore) == laws.is_crowded_out(bed.taken, spore)
    }
  } by {
    laws.landings_agree(
      @day, bed.surface.top, bed.spores, race.arrivals, bed.taken, spore.colony.stroke,
    )
  }

  prove every spore: Spore {
    if spore.colony.day == @day {
      laws.has_taken(race.arrivals, spore) == laws.has_taken(bed.taken, spore)
    }
  }
}

// Makes the strokes in turn, so that each is judged against the painting as it then stood.
pub fn Dawn.seedbed(self, race: Race, fresh: Grounds) -> Seedbed {
  require race.skin.past.size == @day
  claim result.day == @day and laws.agree_before(@day, race.arrivals, result.taken)
  claim @marks(race.skin.ground, race.arrivals, result.surface.top)
  claim every spore: Spore {
    if @drops(fresh, spore) { result.spores.has(spore) }
  }

  claim every spore in result.spores { @has_under_its_stroke(spore) }

  // The latest stroke drops a spore on a free patch, if there's any under its brush.
  claim if has_same_outline(fresh, race.skin.ground)
      and @strokes.last() is some(last)
      and last.stroke.brush is :mold(strain) {
    result.has_seeded_if_it_could(last.stroke, Colony { stroke: last.number, strain, day: @day })
  }

  // This lets other claims name a stroke's spores.
  claim every made in @strokes {
    if made.stroke.brush is :mold(_) { made.stroke.spores(fresh) returns _ }
  }

  var bed = Seedbed(race)
  for done, made in @strokes {
    invariant bed.day == @day and laws.agree_before(@day, race.arrivals, bed.taken)
    invariant every patch: Patch {
      before = race.skin.ground[patch]
      is_bruised = before == :sound and is_brushed(@strokes[..done], :bruise, patch)
      bed.surface.beneath[patch] == if is_bruised { :bruised } else { before }
    }

    invariant every patch: Patch {
      (bed.surface.top[patch] != bed.surface.beneath[patch])
        == (race.skin.ground[patch].is_fertile()
          and race.arrivals[patch] is none
          and dawn_leaves_salt(@strokes[..done], patch))
    }

    made.land(edit bed, fresh)
  }

  bed
}

fn Numbered.land(self, edit bed: Seedbed, fresh: Grounds) {
  if @stroke.brush is :mold(strain) {
    bed.sow(@stroke, Colony { stroke: @number, strain, day: bed.day }, @stroke.spores(fresh))
  } else {
    bed.mark(@stroke)
  }
}

// All that one more stroke can do to the spores of its dawn.
pub proof fn one_more_stroke(
  earlier: Dawn,
  made: Numbered,
  later: Dawn,
  race: Race,
  fresh: Grounds,
) {
  require earlier.day == later.day == race.skin.past.size
  require later.strokes == earlier.strokes + [made]
  claim if earlier.seedbed(race, fresh) returns before
      and later.seedbed(race, fresh) returns after {
    // Every earlier spore stays where it fell. The only new ones are the stroke's own, and its
    // spare if it needs one.
    every spore: Spore {
      is_new = made.sows(later.day, spore.colony)
        and (made.stroke.spores(fresh).has(spore.patch)
          or before.is_spare(made.stroke, made.stroke.spores(fresh), spore))
      after.spores.has(spore) == (before.spores.has(spore) or is_new)
    }
  }

  // Only salt can stop a spore that had taken, or else the cloth, by letting an earlier one take
  // that crowds it out.
  claim if earlier.seedbed(race, fresh) returns before
      and later.seedbed(race, fresh) returns after {
    every spore: Spore {
      if made.stroke.brush != :salt and laws.has_taken(before.taken, spore) {
        laws.has_taken(after.taken, spore)
          or (made.stroke.brush == :cloth and laws.is_crowded_out(after.taken, spore))
      }
    }
  }

  seedbeds_agree(earlier, later, race, fresh, earlier.strokes.size)

  // The later seedbed is the earlier one, with just that stroke landed on it.
  prove if earlier.seedbed(race, fresh) returns before
      and later.seedbed(race, fresh) returns after {
    identical(before, Dawn.seedbed.given(later, race, fresh).after(earlier.strokes.size).bed)
      and identical(
        after,
        Dawn.seedbed.given(later, race, fresh).after(earlier.strokes.size + 1).bed,
      )
  }
}

// Two dawns that begin with the same strokes pass through the same seedbeds.
proof fn seedbeds_agree(earlier: Dawn, later: Dawn, race: Race, fresh: Grounds, made: Size) {
  require earlier.day == later.day == race.skin.past.size
  require later.strokes.starts_with(earlier.strokes) and made <= earlier.strokes.size
  require Dawn.seedbed.given(earlier, race, fresh).reaches(made)
  require Dawn.seedbed.given(later, race, fresh).reaches(made)
  claim identical(
    Dawn.seedbed.given(earlier, race, fresh).after(made).bed,
    Dawn.seedbed.given(later, race, fresh).after(made).bed,
  )

  if made > 0 { seedbeds_agree(earlier, later, race, fresh, made - 1) }
}

// Whether the race has each of these strokes' own spores, and no others of that day that aren't
// under their brushes.
pub spec fn Dawn.was_sown_in(self, race: Race, fresh: Grounds) -> Bool {
  (every made in @strokes {
    if made.stroke.brush is :mold(_) { made.stroke.spores(fresh) returns _ }
  })
    and every spore: Spore {
      (if @drops(fresh, spore) { race.sown.has(spore) })
        and (if race.sown.has(spore) and spore.colony.day == @day { @has_under_its_stroke(spore) })
    }
}

// Whether the latest stroke, if it's mold and had a free patch under its brush, seeded a colony.
pub spec fn Dawn.has_seeded_if_it_could(self, race: Race) -> Bool {
  if @strokes.last() is some(last) and last.stroke.brush is :mold(strain) {
    colony = Colony { stroke: last.number, strain, day: @day }
    if any patch: Patch {
      last.stroke.covers(patch)
        and laws.is_free_at_dawn(race.skin, race.arrivals, Spore { patch, colony })
    } {
      any patch: Patch {
        last.stroke.covers(patch) and laws.has_taken(race.arrivals, Spore { patch, colony })
      }
    }
  }
}

pub spec fn has_same_outline(one: Grounds, other: Grounds) -> Bool {
  every patch: Patch { (one[patch] == :air) == (other[patch] == :air) }
}

pub spec fn Dawn.marks(self, before: Grounds, held: Arrivals, after: Grounds) -> Bool {
  every patch: Patch {
    if before[patch] == :air {
      after[patch] == :air
    } else if dawn_leaves_salt(@strokes, patch) and held[patch] is none {
      after[patch] == :salted
    } else if is_brushed(@strokes, :bruise, patch) and before[patch] != :salted {
      after[patch] == :bruised
    } else {
      after[patch] == before[patch]
    }
  }
}

pub spec fn is_brushed(strokes: [Numbered], brush: Brush, patch: Patch) -> Bool {
  any made in strokes { made.stroke.brush == brush and made.stroke.covers(patch) }
}

// Whether one of a dawn's strokes brushes salt here, and no cloth follows it.
pub spec fn dawn_leaves_salt(strokes: [Numbered], patch: Patch) -> Bool {
  opaque

  any index, made in strokes {
    made.stroke.brush == :salt and made.stroke.covers(patch) and not any later, other in strokes {
      later > index and other.stroke.brush == :cloth and other.stroke.covers(patch)
    }
  }
}

pub spec fn Dawn.drops(self, ground: Grounds, spore: Spore) -> Bool {
  any made in @strokes {
    made.sows(@day, spore.colony) and made.stroke.spores(ground).has(spore.patch)
  }
}

pub spec fn Dawn.has_under_its_stroke(self, spore: Spore) -> Bool {
  any made in @strokes {
    made.sows(@day, spore.colony) and made.stroke.covers(spore.patch)
  }
}

pub spec fn Numbered.sows(self, day: Day, colony: Colony) -> Bool {
  colony.stroke == @number and colony.day == day and @stroke.brush == :mold(colony.strain)
}
