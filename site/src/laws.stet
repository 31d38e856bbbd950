// The rules of growth, written as plainly as they can be. The spec functions never run. A Race is
// proved to keep them, on any skin and from any spores.
import ./calendar { Day, Minute, dawn_of, day_of, last_minute }
import ./grid { Direction, Patch, column, direction_count, neighbor, patch_count, row }
import ./skin { Grounds, Skin }
import ./strains { Strain, are_rivals }

// Rivals leave at least this many bare patches between them.
pub const seam_width = 2

// All that grows from one stroke is one colony. `stroke` is that stroke's place in the order
// painted, and `day` is when it lands.
pub data Colony { stroke: Size, strain: Strain, day: Day }

// A colony's chance at a patch, whether it fell from the brush or crept over from a neighbor.
pub data Spore { patch: Patch, colony: Colony }

pub data Arrival { colony: Colony, minute: Minute }

// A patch has room for one arrival, so it can never belong to two colonies.
pub type Arrivals = List<Arrival?> where it.size == patch_count

pub spec fn all_hold(skin: Skin, sown: [Spore], arrivals: Arrivals) -> Bool {
  only_fertile_ground_grows(skin, arrivals)
    and rivals_keep_apart(arrivals)
    and seams_stay_bare(arrivals)
    and every_patch_was_reached(skin, sown, arrivals)
    and every_colony_was_sown(sown, arrivals)
    and first_to_reach_wins(skin, sown, arrivals)
    and spores_take_on_free_patches(skin, sown, arrivals)
}

pub spec fn only_fertile_ground_grows(skin: Skin, arrivals: Arrivals) -> Bool {
  every patch: Patch {
    if skin.ground[patch] is :salted | :air { arrivals[patch] is none }
  }
}

pub spec fn rivals_keep_apart(arrivals: Arrivals) -> Bool {
  every a: Patch {
    every b: Patch {
      if arrivals[a] is some(one) and arrivals[b] is some(other) and are_near(a, b) {
        not are_rivals(one.colony.strain, other.colony.strain)
      }
    }
  }
}

// Not even a third colony can grow in the gap between two rivals.
pub spec fn seams_stay_bare(arrivals: Arrivals) -> Bool {
  every patch: Patch {
    every beside: Patch {
      if arrivals[beside] is some(one)
          and are_near(patch, beside)
          and is_beside_rival(arrivals, patch, one.colony.strain, last_minute) {
        arrivals[patch] is none
      }
    }
  }
}

// Mold never appears from nowhere, or sooner than its pace allows.
pub spec fn every_patch_was_reached(skin: Skin, sown: [Spore], arrivals: Arrivals) -> Bool {
  every patch: Patch {
    if arrivals[patch] is some(arrival) {
      reaches(skin, sown, arrivals, Spore { patch, colony: arrival.colony }, arrival.minute)
    }
  }
}

pub spec fn every_colony_was_sown(sown: [Spore], arrivals: Arrivals) -> Bool {
  every patch: Patch {
    if arrivals[patch] is some(arrival) {
      any spore in sown {
        spore.colony == arrival.colony and has_taken(arrivals, spore)
      }
    }
  }
}

pub spec fn has_taken(arrivals: Arrivals, spore: Spore) -> Bool {
  arrivals[spore.patch] == sowing(spore.colony)
}

// How a colony arrives on a patch where one of its spores takes.
pub fn sowing(colony: Colony) -> Arrival { Arrival { colony, minute: dawn_of(colony.day) } }

// When a colony reaches a patch it takes it at once, unless another has by then, or the ground is
// barren, or a rival is too near. So nothing else leaves a gap, and friends grow until they touch.
pub spec fn first_to_reach_wins(skin: Skin, sown: [Spore], arrivals: Arrivals) -> Bool {
  every minute: Minute {
    every spore: Spore {
      if reaches(skin, sown, arrivals, spore, minute) { is_closed(skin, arrivals, spore, minute) }
    }
  }
}

// A spore takes just if it's dropped on a patch that's free at its dawn.
pub spec fn spores_take_on_free_patches(skin: Skin, sown: [Spore], arrivals: Arrivals) -> Bool {
  every spore: Spore {
    has_taken(arrivals, spore) == (sown.has(spore) and is_free_at_dawn(skin, arrivals, spore))
  }
}

pub spec fn is_free_at_dawn(skin: Skin, arrivals: Arrivals, spore: Spore) -> Bool {
  skin.ground_on(spore.colony.day, spore.patch) is :sound | :bruised
    and not is_crowded_out(arrivals, spore)
}

// The same law, for the spores of one dawn.
pub spec fn is_landing(day: Day, ground: Grounds, sown: [Spore], arrivals: Arrivals) -> Bool {
  every spore: Spore {
    if spore.colony.day == day {
      has_taken(arrivals, spore) == (sown.has(spore) and is_free(ground, arrivals, spore))
    }
  }
}

// That leaves no choice, so the spores that take are the same however they're worked out. This
// shows it one stroke at a time, for the first `strokes`.
pub proof fn landings_agree(
  day: Day,
  ground: Grounds,
  sown: [Spore],
  one: Arrivals,
  other: Arrivals,
  strokes: Size,
) {
  require is_landing(day, ground, sown, one) and is_landing(day, ground, sown, other)
  require agree_before(day, one, other)
  claim every spore: Spore {
    if spore.colony.day == day and spore.colony.stroke <= strokes {
      is_crowded_out(one, spore) == is_crowded_out(other, spore)
    }
  }

  if strokes == 0 { return }
  landings_agree(day, ground, sown, one, other, strokes - 1)
  prove every patch: Patch {
    if one[patch] is some(taken) and is_sown_on(day, taken) and taken.colony.stroke < strokes {
      has_taken(other, Spore { patch, colony: taken.colony })
    }
  }

  prove every patch: Patch {
    if other[patch] is some(taken) and is_sown_on(day, taken) and taken.colony.stroke < strokes {
      has_taken(one, Spore { patch, colony: taken.colony })
    }
  }
}

// Whether the same colonies took the same patches at the same times, up to this dawn.
pub spec fn agree_before(day: Day, one: Arrivals, other: Arrivals) -> Bool {
  every patch: Patch {
    if is_held(day, one[patch]) or is_held(day, other[patch]) { one[patch] == other[patch] }
  }
}

pub spec fn is_all_before(minute: Int, arrivals: Arrivals) -> Bool {
  every patch: Patch {
    if arrivals[patch] is some(arrival) { arrival.minute < minute }
  }
}

// Whether a colony had taken the patch before this dawn.
pub fn is_held(day: Day, arrival: Arrival?) -> Bool {
  arrival is some(holder) and holder.minute < dawn_of(day)
}

pub fn is_sown_on(day: Day, arrival: Arrival) -> Bool {
  arrival.colony.day == day and arrival.minute == dawn_of(day)
}

// Whether the spore's patch is unsalted skin, on which earlier mold has left it room.
pub spec fn is_free(ground: Grounds, arrivals: Arrivals, spore: Spore) -> Bool {
  ground[spore.patch] is :sound | :bruised and not is_crowded_out(arrivals, spore)
}

// Whether earlier mold took this very patch, or is a rival and took one too near it. Mold that only
// creeps up in the minute of the dawn is too late.
pub spec fn is_crowded_out(arrivals: Arrivals, spore: Spore) -> Bool {
  day = spore.colony.day
  any other: Patch {
    arrivals[other] is some(winner)
      and (winner.minute < dawn_of(day)
        or (is_sown_on(day, winner) and winner.colony.stroke < spore.colony.stroke))
      and (other == spore.patch
        or (are_near(spore.patch, other) and are_rivals(winner.colony.strain, spore.colony.strain)))
  }
}

pub spec fn is_in_stroke_order(sown: [Spore]) -> Bool {
  every later in 0..sown.size {
    every earlier in 0..later {
      sown[earlier].colony == sown[later].colony
        or sown[earlier].colony.stroke < sown[later].colony.stroke
    }
  }
}

// A colony reaches a patch by being sown there, or by a step from a patch that it holds.
pub spec fn reaches(
  skin: Skin,
  sown: [Spore],
  arrivals: Arrivals,
  spore: Spore,
  minute: Int,
) -> Bool {
  (minute == dawn_of(spore.colony.day) and sown.has(spore)) or any patch: Patch {
    arrivals[patch] is some(start) and any direction in 0..direction_count {
      is_step(skin, Spore { patch, colony: start.colony }, start.minute, direction, spore, minute)
    }
  }
}

pub spec fn is_step(
  skin: Skin,
  from: Spore,
  begun: Minute,
  direction: Direction,
  to: Spore,
  ended: Int,
) -> Bool {
  to.colony == from.colony
    and neighbor(from.patch, direction) == to.patch
    and ended == begun + skin.step_time(from.colony.strain, to.patch, direction, begun)
}

// Whether, by the end of this minute, the patch is taken or else is barred to the spore's colony.
pub spec fn is_closed(skin: Skin, arrivals: Arrivals, spore: Spore, minute: Minute) -> Bool {
  (arrivals[spore.patch] is some(winner) and winner.minute <= minute)
    or skin.ground_on(day_of(minute), spore.patch) is :salted | :air
    or is_beside_rival(arrivals, spore.patch, spore.colony.strain, minute)
}

pub spec fn is_beside_rival(arrivals: Arrivals, patch: Patch, strain: Strain, minute: Int) -> Bool {
  any other: Patch {
    arrivals[other] is some(rival)
      and are_near(patch, other)
      and rival.minute <= minute
      and are_rivals(rival.colony.strain, strain)
  }
}

pub spec fn are_near(a: Patch, b: Patch) -> Bool {
  (column(a) - column(b)).abs() <= seam_width and (row(a) - row(b)).abs() <= seam_width
}
