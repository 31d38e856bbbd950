// The race for the skin. All two weeks are worked out at once, into a record of who reached each
// patch and when. The day slider only reads that record, so it can't move a border.
import ./calendar { Minute, last_minute }
import ./grid { Patch, column, direction_count, neighbor, patch_count, row, side }
import ./laws { Arrival, Arrivals, Colony, Spore, seam_width }
import ./skin { Skin }
import ./strains { Strain, are_rivals }

// For each minute, the patches that colonies are due to reach then.
type Agenda = List<List<Spore>> where it.size == last_minute + 1

pub data Growth { arrivals: Arrivals }

pub fn Growth.owner(self, patch: Patch, now: Minute) -> Colony? {
  arrival = try @arrivals[patch]
  if arrival.minute <= now { arrival.colony } else { none }
}

pub proof fn borders_never_move(growth: Growth, patch: Patch, earlier: Minute, later: Minute) {
  require earlier <= later
  claim if growth.owner(patch, earlier) is some(colony) { growth.owner(patch, later) == colony }
  claim growth.owner(patch, last_minute) == growth.arrivals[patch]?.colony
}

pub fn grow(skin: Skin, spores: [Spore]) -> Growth {
  claim laws.only_fertile_ground_grows(skin, result.arrivals)
  claim laws.rivals_keep_apart(result.arrivals)
  claim laws.seams_stay_bare(result.arrivals)
  claim laws.every_patch_was_reached(skin, spores, result.arrivals)
  claim laws.every_colony_was_sown(spores, result.arrivals)
  claim laws.first_to_reach_wins(skin, spores, result.arrivals)
  claim if laws.is_in_stroke_order(spores) {
    laws.earlier_stroke_wins(skin, spores, result.arrivals)
  }

  var arrivals: Arrivals = List.filled(patch_count, none)
  var agenda: Agenda = List.filled(last_minute + 1, List<Spore>())

  // Each minute's list is taken from its end, so this lets the earliest stroke land first.
  agenda[0] = spores.reversed()
  for now in 0..=last_minute {
    // The agenda has just the arrivals that are still to come, so once it's empty the laws hold.
    invariant is_lawful_so_far(skin, spores, arrivals, now)
    invariant is_genuine(agenda, skin, spores, arrivals)
    invariant is_complete(agenda, skin, spores, arrivals)
    invariant every minute in 0..now { agenda[minute].is_empty() }
    invariant is_sown_in_turn(agenda[0], skin, spores, arrivals)

    while agenda[now].pop() is some(spore) {
      invariant is_lawful_so_far(skin, spores, arrivals, now)
      invariant is_genuine(agenda, skin, spores, arrivals)
      invariant is_complete(agenda, skin, spores, arrivals)
      invariant every minute in 0..now { agenda[minute].is_empty() }
      invariant is_sown_in_turn(agenda[0], skin, spores, arrivals)

      if can_settle(skin, arrivals, spore) {
        arrivals[spore.patch] = Arrival { colony: spore.colony, minute: now }
        spread(edit agenda, skin, arrivals, spore, now)
      }
    }
  }

  Growth { arrivals }
}

fn can_settle(skin: Skin, arrivals: Arrivals, spore: Spore) -> Bool {
  arrivals[spore.patch] is none
    and skin.ground[spore.patch].is_fertile()
    and not has_rival_near(arrivals, spore.patch, spore.colony.strain)
}

fn has_rival_near(arrivals: Arrivals, patch: Patch, strain: Strain) -> Bool {
  claim result == laws.is_beside_rival(arrivals, patch, strain, last_minute)

  for y in max(row(patch) - seam_width, 0)..min(row(patch) + seam_width + 1, side) {
    invariant every other: Patch {
      if laws.are_near(patch, other) and row(other) < y { not is_rival(arrivals[other], strain) }
    }

    for x in max(column(patch) - seam_width, 0)..min(column(patch) + seam_width + 1, side) {
      if is_rival(arrivals[y * side + x], strain) { return true }
    }
  }

  false
}

fn is_rival(arrival: Arrival?, strain: Strain) -> Bool {
  arrival is some(other) and are_rivals(other.colony.strain, strain)
}

// Books a colony's arrival at each free neighbor of the patch that it has just taken.
fn spread(edit agenda: Agenda, skin: Skin, arrivals: Arrivals, from: Spore, now: Minute) {
  // The past is left alone, and all that's added is one step onto each free neighbor.
  claim every minute in 0..=now { agenda[minute] == old agenda[minute] }
  claim every minute: Minute {
    every spore: Spore {
      agenda[minute].has(spore)
        == ((old agenda)[minute].has(spore)
          or (arrivals[spore.patch] is none and any direction in 0..direction_count {
            laws.is_step(skin, from, direction, spore, minute - now)
          }))
    }
  }

  for direction in 0..direction_count {
    invariant every minute: Minute {
      every spore: Spore {
        agenda[minute].has(spore)
          == ((old agenda)[minute].has(spore)
            or (arrivals[spore.patch] is none
              and any done in 0..direction { laws.is_step(skin, from, done, spore, minute - now) }))
      }
    }

    patch = neighbor(from.patch, direction) else continue
    if arrivals[patch] is not none { continue }
    due = now + skin.step_time(from.colony.strain, patch, direction)
    if due <= last_minute { agenda[due].push(Spore { patch, colony: from.colony }) }
  }
}

spec fn is_lawful_so_far(skin: Skin, spores: [Spore], arrivals: Arrivals, now: Int) -> Bool {
  laws.only_fertile_ground_grows(skin, arrivals)
    and laws.rivals_keep_apart(arrivals)
    and laws.every_patch_was_reached(skin, spores, arrivals)
    and laws.every_colony_was_sown(spores, arrivals)
    and every patch: Patch {
      if arrivals[patch] is some(arrival) { arrival.minute <= now }
    }
}

// All that's on the agenda really does arrive then.
spec fn is_genuine(agenda: Agenda, skin: Skin, spores: [Spore], arrivals: Arrivals) -> Bool {
  every minute: Minute {
    every spore: Spore {
      if agenda[minute].has(spore) { laws.reaches(skin, spores, arrivals, spore, minute) }
    }
  }
}

// Every arrival that could still win its patch is on the agenda.
spec fn is_complete(agenda: Agenda, skin: Skin, spores: [Spore], arrivals: Arrivals) -> Bool {
  every minute: Minute {
    every spore: Spore {
      if laws.reaches(skin, spores, arrivals, spore, minute) {
        agenda[minute].has(spore) or laws.is_closed(skin, arrivals, spore, minute)
      }
    }
  }
}

// The spores that are waiting are the last ones, and all that has taken on day 0 came before them.
spec fn is_sown_in_turn(waiting: [Spore], skin: Skin, spores: [Spore], arrivals: Arrivals) -> Bool {
  landed = spores.size - waiting.size
  landed >= 0
    and (every i in 0..waiting.size { waiting[i] == spores[spores.size - 1 - i] })
    and if laws.is_in_stroke_order(spores) {
      (every i in 0..landed { laws.had_its_chance(skin, arrivals, spores[i]) })
        and every patch: Patch {
          every i in landed..spores.size {
            if arrivals[patch] is some(taken) {
              taken.colony == spores[i].colony or taken.colony.stroke < spores[i].colony.stroke
            }
          }
        }
    }
}
