// The race for the skin. The two weeks are worked out a day at a time, into a record of who reached
// each patch and when. The day slider only reads that record, so it can't move a border.
import ./calendar { Day, Minute, dawn_of, last_day, last_minute, minutes_a_day }
import ./grid { Patch, column, direction_count, neighbor, patch_count, row, side }
import ./laws { Arrival, Arrivals, Colony, Spore, seam_width }
import ./skin { Grounds, Skin }
import ./strains { Strain, are_rivals }

// For each minute, the patches that colonies are due to reach then.
type Agenda = List<List<Spore>> where it.size == last_minute + 1

pub data Growth { arrivals: Arrivals }

pub fn Growth.owner(self, patch: Patch, now: Minute) -> Colony? {
  arrival = try @arrivals[patch]
  if arrival.minute <= now { arrival.colony } else { none }
}

pub proof fn borders_never_move(growth: Growth, patch: Patch, earlier: Minute, later: Minute) {
  require earlier <= later
  claim if growth.owner(patch, earlier) is some(colony) { growth.owner(patch, later) == colony }
  claim growth.owner(patch, last_minute) == growth.arrivals[patch]?.colony
}

// The race as it stands just before a dawn, or at the end of the two weeks.
pub type Race {
  pub readonly skin: Skin,
  // All the spores that have been dropped, whether they took or not.
  pub readonly sown: List<Spore>,
  pub readonly arrivals: Arrivals,
  agenda: Agenda,
}
  claim @skin.past.size <= last_day
  claim is_on_course(@agenda, @skin, @sown, @arrivals, first_minute(@skin.past.size))
  claim every spore in @sown { spore.colony.day < @skin.past.size }
  claim laws.is_all_before(first_minute(@skin.past.size), @arrivals)

pub fn Race.new(take skin: Skin) -> Race {
  claim result.skin == Skin { ..old skin, past: [] } and result.sown.is_empty()

  skin.past.clear()
  Race {
    skin,
    sown: [],
    arrivals: List.filled(patch_count, none),
    agenda: List.filled(last_minute + 1, List<Spore>()),
  }
}

// The last day's one minute is run with the day before it.
fn first_minute(day: Int) -> Int {
  if day < last_day { day * minutes_a_day } else { last_minute + 1 }
}

// Runs the next day, given the ground and the spores that its dawn's strokes leave.
pub fn Race.run_day(edit self, day: Day, ground: Grounds, spores: [Spore]) {
  require day == @skin.past.size
  proved require laws.is_in_stroke_order(spores)
  proved require every spore in spores { spore.colony.day == day }
  proved require every patch: Patch {
    ground[patch].is_fertile() == @skin.ground[patch].is_fertile()
      or (ground[patch] == :salted and @arrivals[patch] is none)
  }

  claim @skin == Skin { ground, efforts: old @skin.efforts, past: old @skin.past + [ground] }
  claim @sown == old @sown + spores
  claim laws.agree_before(day, old @arrivals, @arrivals)

  @skin.ground = ground
  land(edit @agenda, @skin, edit @sown, edit @arrivals, day, spores)
  creep(edit @agenda, @skin, @sown, edit @arrivals, day)
  @skin.past.push(ground)
}

// The agenda has just the arrivals that are still to come, so once it's empty the laws hold.
pub fn Race.finish(take self) -> (Skin, Growth) {
  require @skin.past.size == last_day
  claim result.0 == old @skin and result.1.arrivals == old @arrivals
  claim laws.all_hold(result.0, old @sown, result.1.arrivals)

  Race { skin, arrivals, .. } = take self
  (skin, Growth { arrivals })
}

// A dawn's spores land in turn, ahead of any mold that's due in that minute.
fn land(
  edit agenda: Agenda,
  skin: Skin,
  edit sown: List<Spore>,
  edit arrivals: Arrivals,
  day: Day,
  spores: [Spore],
) {
  proved require day == skin.past.size and is_on_course(agenda, skin, sown, arrivals, dawn_of(day))
  proved require laws.is_all_before(dawn_of(day), arrivals)
  proved require every spore in sown { spore.colony.day < day }
  proved require laws.is_in_stroke_order(spores)
  proved require every spore in spores { spore.colony.day == day }
  claim sown == old sown + spores and laws.agree_before(day, old arrivals, arrivals)
  claim is_on_course(agenda, skin, sown, arrivals, dawn_of(day))
  claim laws.is_all_before(dawn_of(day) + 1, arrivals)

  for done, spore in spores {
    invariant sown == old sown + spores[..done] and laws.agree_before(day, old arrivals, arrivals)
    invariant is_on_course(agenda, skin, sown, arrivals, dawn_of(day))
    invariant every patch: Patch {
      if arrivals[patch] is some(taken) and not laws.is_held(day, taken) {
        laws.is_sown_on(day, taken) and every later in done..spores.size {
          taken.colony == spores[later].colony or taken.colony.stroke < spores[later].colony.stroke
        }
      }
    }

    prove can_settle(skin, arrivals, spore)
      == (laws.is_free_at_dawn(skin, arrivals, spore) and arrivals[spore.patch] is none)
    sown.push(spore)
    settle(edit agenda, skin, edit arrivals, spore, dawn_of(day))
  }
}

// Takes all the steps that end on this day.
fn creep(edit agenda: Agenda, skin: Skin, sown: [Spore], edit arrivals: Arrivals, day: Day) {
  proved require day == skin.past.size and is_on_course(agenda, skin, sown, arrivals, dawn_of(day))
  proved require laws.is_all_before(dawn_of(day) + 1, arrivals)
  proved require every spore in sown { spore.colony.day <= day }
  claim laws.agree_before(day, old arrivals, arrivals)
  claim is_on_course(agenda, skin, sown, arrivals, first_minute(day + 1))
  claim laws.is_all_before(first_minute(day + 1), arrivals)

  for now in dawn_of(day)..first_minute(day + 1) {
    invariant is_on_course(agenda, skin, sown, arrivals, now)
    invariant laws.agree_before(day, old arrivals, arrivals)
    invariant laws.is_all_before(max(now, dawn_of(day) + 1), arrivals)

    while agenda[now].pop() is some(spore) {
      invariant is_on_course(agenda, skin, sown, arrivals, now)
      invariant laws.agree_before(day, old arrivals, arrivals)
      invariant laws.is_all_before(now + 1, arrivals)

      settle(edit agenda, skin, edit arrivals, spore, now)
    }
  }
}

fn settle(edit agenda: Agenda, skin: Skin, edit arrivals: Arrivals, spore: Spore, now: Minute) {
  if can_settle(skin, arrivals, spore) {
    arrivals[spore.patch] = Arrival { colony: spore.colony, minute: now }
    spread(edit agenda, skin, arrivals, spore, now)
  }
}

fn can_settle(skin: Skin, arrivals: Arrivals, spore: Spore) -> Bool {
  arrivals[spore.patch] is none
    and skin.ground[spore.patch].is_fertile()
    and not has_rival_near(arrivals, spore.patch, spore.colony.strain)
}

fn has_rival_near(arrivals: Arrivals, patch: Patch, strain: Strain) -> Bool {
  claim result == laws.is_beside_rival(arrivals, patch, strain, last_minute)

  for y in max(row(patch) - seam_width, 0)..min(row(patch) + seam_width + 1, side) {
    invariant every other: Patch {
      if laws.are_near(patch, other) and row(other) < y { not is_rival(arrivals[other], strain) }
    }

    for x in max(column(patch) - seam_width, 0)..min(column(patch) + seam_width + 1, side) {
      if is_rival(arrivals[y * side + x], strain) { return true }
    }
  }

  false
}

fn is_rival(arrival: Arrival?, strain: Strain) -> Bool {
  arrival is some(other) and are_rivals(other.colony.strain, strain)
}

// Books a colony's arrival at each free neighbor of the patch that it has just taken.
fn spread(edit agenda: Agenda, skin: Skin, arrivals: Arrivals, from: Spore, now: Minute) {
  // The past is left alone, and all that's added is one step onto each free neighbor.
  claim every minute in 0..=now { agenda[minute] == old agenda[minute] }
  claim every minute: Minute {
    every spore: Spore {
      agenda[minute].has(spore)
        == ((old agenda)[minute].has(spore)
          or (arrivals[spore.patch] is none and any direction in 0..direction_count {
            laws.is_step(skin, from, now, direction, spore, minute)
          }))
    }
  }

  for direction in 0..direction_count {
    invariant every minute: Minute {
      every spore: Spore {
        agenda[minute].has(spore)
          == ((old agenda)[minute].has(spore)
            or (arrivals[spore.patch] is none
              and any done in 0..direction { laws.is_step(skin, from, now, done, spore, minute) }))
      }
    }

    patch = neighbor(from.patch, direction) else continue
    if arrivals[patch] is not none { continue }
    due = now + skin.step_time(from.colony.strain, patch, direction, now)
    if due <= last_minute { agenda[due].push(Spore { patch, colony: from.colony }) }
  }
}

// Whether all is as it should be, with every minute before `now` done.
spec fn is_on_course(
  agenda: Agenda,
  skin: Skin,
  spores: [Spore],
  arrivals: Arrivals,
  now: Int,
) -> Bool {
  laws.only_fertile_ground_grows(skin, arrivals)
    and laws.rivals_keep_apart(arrivals)
    and laws.every_patch_was_reached(skin, spores, arrivals)
    and laws.every_colony_was_sown(spores, arrivals)
    and laws.spores_take_on_free_patches(skin, spores, arrivals)
    and is_genuine(agenda, skin, spores, arrivals)
    and is_complete(agenda, skin, spores, arrivals)
    and every minute: Minute {
      if minute < now { agenda[minute].is_empty() }
    }
}

// All that's on the agenda really does arrive then.
spec fn is_genuine(agenda: Agenda, skin: Skin, spores: [Spore], arrivals: Arrivals) -> Bool {
  every minute: Minute {
    every spore: Spore {
      if agenda[minute].has(spore) {
        dawn_of(spore.colony.day) < minute and laws.reaches(skin, spores, arrivals, spore, minute)
      }
    }
  }
}

// Every arrival that could still win its patch is on the agenda.
spec fn is_complete(agenda: Agenda, skin: Skin, spores: [Spore], arrivals: Arrivals) -> Bool {
  every minute: Minute {
    every spore: Spore {
      if laws.reaches(skin, spores, arrivals, spore, minute) {
        agenda[minute].has(spore) or laws.is_closed(skin, arrivals, spore, minute)
      }
    }
  }
}
