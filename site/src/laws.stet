// The rules of growth, written as plainly as they can be. The spec functions never run. `grow` is
// proved to keep them, on any skin and from any spores.
import ./calendar { Minute, last_minute }
import ./grid { Direction, Patch, column, direction_count, neighbor, patch_count, row }
import ./skin { Grounds, Skin }
import ./strains { Strain, are_rivals }

// Rivals leave at least this many bare patches between them.
pub const seam_width = 2

// All that grows from one stroke is one colony. `stroke` is that stroke's place in the painting.
pub data Colony { stroke: Size, strain: Strain }

// A colony's chance at a patch, whether it fell from the brush or crept over from a neighbor.
pub data Spore { patch: Patch, colony: Colony }

pub data Arrival { colony: Colony, minute: Minute }

// A patch has room for one arrival, so it can never belong to two colonies.
pub type Arrivals = List<Arrival?> where it.size == patch_count

pub spec fn all_hold(skin: Skin, sown: [Spore], arrivals: Arrivals) -> Bool {
  only_fertile_ground_grows(skin, arrivals)
    and rivals_keep_apart(arrivals)
    and seams_stay_bare(arrivals)
    and every_patch_was_reached(skin, sown, arrivals)
    and every_colony_was_sown(sown, arrivals)
    and first_to_reach_wins(skin, sown, arrivals)
    and earlier_stroke_wins(skin, sown, arrivals)
}

pub spec fn only_fertile_ground_grows(skin: Skin, arrivals: Arrivals) -> Bool {
  every patch: Patch {
    if skin.ground[patch] is :salted | :air { arrivals[patch] is none }
  }
}

pub spec fn rivals_keep_apart(arrivals: Arrivals) -> Bool {
  every a: Patch {
    every b: Patch {
      if arrivals[a] is some(one) and arrivals[b] is some(other) and are_near(a, b) {
        not are_rivals(one.colony.strain, other.colony.strain)
      }
    }
  }
}

// Not even a third colony can grow in the gap between two rivals.
pub spec fn seams_stay_bare(arrivals: Arrivals) -> Bool {
  every patch: Patch {
    every beside: Patch {
      if arrivals[beside] is some(one)
          and are_near(patch, beside)
          and is_beside_rival(arrivals, patch, one.colony.strain, last_minute) {
        arrivals[patch] is none
      }
    }
  }
}

// Mold never appears from nowhere, or sooner than its pace allows.
pub spec fn every_patch_was_reached(skin: Skin, sown: [Spore], arrivals: Arrivals) -> Bool {
  every patch: Patch {
    if arrivals[patch] is some(arrival) {
      reaches(skin, sown, arrivals, Spore { patch, colony: arrival.colony }, arrival.minute)
    }
  }
}

pub spec fn every_colony_was_sown(sown: [Spore], arrivals: Arrivals) -> Bool {
  every patch: Patch {
    if arrivals[patch] is some(arrival) {
      any spore in sown {
        spore.colony == arrival.colony and has_taken(arrivals, spore)
      }
    }
  }
}

pub spec fn has_taken(arrivals: Arrivals, spore: Spore) -> Bool {
  arrivals[spore.patch] == Arrival { colony: spore.colony, minute: 0 }
}

// When a colony reaches a patch it takes it at once, unless another has by then, or the ground is
// barren, or a rival is too near. So nothing else leaves a gap, and friends grow until they touch.
pub spec fn first_to_reach_wins(skin: Skin, sown: [Spore], arrivals: Arrivals) -> Bool {
  every minute: Minute {
    every spore: Spore {
      if reaches(skin, sown, arrivals, spore, minute) { is_closed(skin, arrivals, spore, minute) }
    }
  }
}

// Every spore takes on day 0, unless the ground is barren or it clashes with an earlier stroke's.
pub spec fn earlier_stroke_wins(skin: Skin, sown: [Spore], arrivals: Arrivals) -> Bool {
  every spore in sown { had_its_chance(skin, arrivals, spore) }
}

pub spec fn had_its_chance(skin: Skin, arrivals: Arrivals, spore: Spore) -> Bool {
  has_taken(arrivals, spore)
    or skin.ground[spore.patch] is :salted | :air
    or is_crowded_out(arrivals, spore)
}

// On day 0, a spore takes just if it was dropped on a free patch.
pub spec fn is_landing(ground: Grounds, sown: [Spore], arrivals: Arrivals) -> Bool {
  every spore: Spore {
    has_taken(arrivals, spore) == (sown.has(spore) and is_free(ground, arrivals, spore))
  }
}

// That leaves no choice, so the spores that take are the same however they're worked out. This
// shows it one stroke at a time, for the first `strokes`.
pub proof fn landings_agree(
  ground: Grounds,
  sown: [Spore],
  one: Arrivals,
  other: Arrivals,
  strokes: Size,
) {
  require is_landing(ground, sown, one) and is_landing(ground, sown, other)
  claim every spore: Spore {
    if spore.colony.stroke <= strokes { is_crowded_out(one, spore) == is_crowded_out(other, spore) }
  }

  if strokes == 0 { return }
  landings_agree(ground, sown, one, other, strokes - 1)
  prove every patch: Patch {
    if one[patch] is some(taken) and taken.minute == 0 and taken.colony.stroke < strokes {
      has_taken(other, Spore { patch, colony: taken.colony })
    }
  }

  prove every patch: Patch {
    if other[patch] is some(taken) and taken.minute == 0 and taken.colony.stroke < strokes {
      has_taken(one, Spore { patch, colony: taken.colony })
    }
  }
}

// Whether the spore's patch is unsalted skin, on which earlier strokes have left it room.
pub spec fn is_free(ground: Grounds, arrivals: Arrivals, spore: Spore) -> Bool {
  ground[spore.patch] is :sound | :bruised and not is_crowded_out(arrivals, spore)
}

// Whether an earlier stroke's spore took this very patch, or is a rival's and took one too near it.
pub spec fn is_crowded_out(arrivals: Arrivals, spore: Spore) -> Bool {
  any other: Patch {
    arrivals[other] is some(winner)
      and winner.minute == 0
      and winner.colony.stroke < spore.colony.stroke
      and (other == spore.patch
        or (are_near(spore.patch, other) and are_rivals(winner.colony.strain, spore.colony.strain)))
  }
}

pub spec fn is_in_stroke_order(sown: [Spore]) -> Bool {
  every later in 0..sown.size {
    every earlier in 0..later {
      sown[earlier].colony == sown[later].colony
        or sown[earlier].colony.stroke < sown[later].colony.stroke
    }
  }
}

// A colony reaches a patch by being sown there, or by a step from a patch that it holds.
pub spec fn reaches(
  skin: Skin,
  sown: [Spore],
  arrivals: Arrivals,
  spore: Spore,
  minute: Int,
) -> Bool {
  (minute == 0 and sown.has(spore)) or any patch: Patch {
    arrivals[patch] is some(start) and any direction in 0..direction_count {
      is_step(skin, Spore { patch, colony: start.colony }, direction, spore, minute - start.minute)
    }
  }
}

pub spec fn is_step(
  skin: Skin,
  from: Spore,
  direction: Direction,
  to: Spore,
  minutes: Int,
) -> Bool {
  to.colony == from.colony
    and neighbor(from.patch, direction) == to.patch
    and minutes == skin.step_time(from.colony.strain, to.patch, direction)
}

// Whether, by the end of this minute, the patch is taken or else is barred to the spore's colony.
pub spec fn is_closed(skin: Skin, arrivals: Arrivals, spore: Spore, minute: Int) -> Bool {
  (arrivals[spore.patch] is some(winner) and winner.minute <= minute)
    or skin.ground[spore.patch] is :salted | :air
    or is_beside_rival(arrivals, spore.patch, spore.colony.strain, minute)
}

pub spec fn is_beside_rival(arrivals: Arrivals, patch: Patch, strain: Strain, minute: Int) -> Bool {
  any other: Patch {
    arrivals[other] is some(rival)
      and are_near(patch, other)
      and rival.minute <= minute
      and are_rivals(rival.colony.strain, strain)
  }
}

pub spec fn are_near(a: Patch, b: Patch) -> Bool {
  (column(a) - column(b)).abs() <= seam_width and (row(a) - row(b)).abs() <= seam_width
}
