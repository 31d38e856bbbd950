// One dawn, as it stands after each stroke: the salt and bruises, and which spores take.
import ./calendar { Day, dawn_of }
import ./grid { Patch, column, patch_count, row, side }
import ./growth { Race }
import ./laws { Arrivals, Colony, Spore, is_held, is_sown_on, seam_width, sowing }
import ./skin { Grounds }
import ./strains { are_rivals }
import ./stroke { Point, Stroke, is_nearer }
import ./surface { Surface }

// For each patch, the colonies that have dropped a spore there, from the earliest.
type Fallen = List<List<Colony>> where it.size == patch_count

pub type Seedbed {
  pub readonly day: Day,
  pub readonly surface: Surface,
  // All that have been dropped, whether they take or not.
  pub readonly spores: List<Spore>,
  // The mold that was there before the dawn, and the spores that take.
  pub readonly taken: Arrivals,
  fallen: Fallen,
}
  claim laws.is_landing(@day, @surface.top, @spores, @taken)
  claim laws.is_in_stroke_order(@spores)
  claim every spore in @spores { spore.colony.day == @day }
  claim is_dawn(@day, @taken)
  claim is_filed(@day, @fallen, @spores)

pub fn Seedbed.new(race: Race) -> Seedbed {
  claim result.day == race.skin.past.size and result.spores.is_empty()
  claim result.surface.top == result.surface.beneath == race.skin.ground
  claim result.taken == race.arrivals
  claim laws.is_all_before(dawn_of(result.day), result.taken)

  Seedbed {
    day: Day(race.skin.past.size),
    surface: Surface(race.skin.ground),
    spores: [],
    taken: race.arrivals,
    fallen: List.filled(patch_count, List<Colony>()),
  }
}

// Drops a stroke's own spores, and a spare if none of them falls on a free patch. Strokes have to
// come in order.
pub fn Seedbed.sow(edit self, stroke: Stroke, colony: Colony, own: [Patch]) {
  require @spores.is_empty() or @spores[@spores.size - 1].colony.stroke < colony.stroke
  require colony.day == @day
  claim @day == old @day and @surface == old @surface
  claim laws.agree_before(@day, old @taken, @taken)
  claim every spore: Spore {
    @spores.has(spore)
      == ((old @spores).has(spore)
        or (spore.colony == colony
          and (own.has(spore.patch) or (old self).is_spare(stroke, own, spore))))
  }

  // It seeds a colony if there's room, given spores such as `Stroke.spores` returns.
  claim if (every patch in own { stroke.covers(patch) })
      and not (own.is_empty() and stroke.touches_skin(@surface.top)) {
    @has_seeded_if_it_could(stroke, colony)
  }

  // It stops no earlier spore.
  claim every spore: Spore {
    if spore.colony != colony {
      laws.has_taken(@taken, spore) == laws.has_taken(old @taken, spore)
    }
  }

  prove every spore in @spores { spore.colony.stroke < colony.stroke }
  spare = @spare(stroke, colony, own)
  for done, patch in own {
    invariant @day == old @day and @surface == old @surface
    invariant laws.agree_before(@day, old @taken, @taken)
    invariant every spore: Spore {
      @spores.has(spore)
        == ((old @spores).has(spore) or (spore.colony == colony and own[..done].has(spore.patch)))
    }

    @drop(Spore { patch, colony })
  }

  if spare is some(patch) { @drop(Spore { patch, colony }) }

  // The stroke's own spores change nothing about which patches are free for it.
  prove every other: Patch {
    if (old @taken)[other] is some(taken) and is_sown_on(@day, taken) {
      laws.has_taken(@taken, Spore { patch: other, colony: taken.colony })
    }
  }

  prove every other: Patch {
    if @taken[other] is some(taken) and is_sown_on(@day, taken) and taken.colony != colony {
      laws.has_taken(old @taken, Spore { patch: other, colony: taken.colony })
    }
  }

  prove every patch: Patch {
    laws.is_free(@surface.top, @taken, Spore { patch, colony })
      == laws.is_free(old @surface.top, old @taken, Spore { patch, colony })
  }

  prove every patch in own {
    if laws.is_free(@surface.top, @taken, Spore { patch, colony }) {
      laws.has_taken(@taken, Spore { patch, colony })
    }
  }

  prove if spare is some(patch) { laws.has_taken(@taken, Spore { patch, colony }) }
}

pub spec fn Seedbed.has_seeded_if_it_could(self, stroke: Stroke, colony: Colony) -> Bool {
  if any patch: Patch {
    stroke.covers(patch) and laws.is_free(@surface.top, @taken, Spore { patch, colony })
  } {
    any root: Patch {
      stroke.covers(root) and laws.has_taken(@taken, Spore { patch: root, colony })
    }
  }
}

// If none of a stroke's own spores is on a free patch, its spare is the one nearest to its first.
pub spec fn Seedbed.is_spare(self, stroke: Stroke, own: [Patch], spare: Spore) -> Bool {
  own.first() is some(first)
    and (every patch in own {
      not laws.is_free(@surface.top, @taken, Spore { ..spare, patch })
    })
    and stroke.covers(spare.patch)
    and laws.is_free(@surface.top, @taken, spare)
    and every patch: Patch {
      if stroke.covers(patch) and laws.is_free(@surface.top, @taken, Spore { ..spare, patch }) {
        not is_nearer(first, patch, spare.patch)
      }
    }
}

fn Seedbed.spare(self, stroke: Stroke, colony: Colony, own: [Patch]) -> Patch? {
  claim if result is none and not own.is_empty() {
    (any patch in own { laws.is_free(@surface.top, @taken, Spore { patch, colony }) })
      or every patch: Patch {
        not (stroke.covers(patch) and laws.is_free(@surface.top, @taken, Spore { patch, colony }))
      }
  }

  claim every patch: Patch {
    (result == patch) == @is_spare(stroke, own, Spore { patch, colony })
  }

  if own.any(patch => is_free(@surface.top, @taken, Spore { patch, colony })) { return none }
  stroke.nearest_to(try own.first(), patch => is_free(@surface.top, @taken, Spore {
    patch,
    colony,
  }))
}

fn Seedbed.drop(edit self, spore: Spore) {
  proved require spore.colony.day == @day
  proved require every earlier in @spores {
    earlier.colony == spore.colony or earlier.colony.stroke < spore.colony.stroke
  }

  claim @day == old @day and @surface == old @surface and @spores == old @spores + [spore]
  claim laws.agree_before(@day, old @taken, @taken)
  claim every other: Spore {
    if other != spore {
      laws.has_taken(@taken, other) == laws.has_taken(old @taken, other)
    }
  }

  if is_free(@surface.top, @taken, spore) { @taken[spore.patch] = sowing(spore.colony) }

  prove every colony in @fallen[spore.patch] { @spores.has(Spore { ..spore, colony }) }
  @spores.push(spore)
  @fallen[spore.patch].push(spore.colony)
}

// Lays a stroke of salt or bruise, or wipes with the cloth.
pub fn Seedbed.mark(edit self, stroke: Stroke) {
  claim @day == old @day and @spores == old @spores
  claim laws.agree_before(@day, old @taken, @taken)
  claim if stroke.brush is not (:salt | :cloth) { @taken == old @taken }
  claim @surface.is_brushed_from(
    old @surface,
    stroke.brush,
    @day,
    old @taken,
    patch => stroke.covers(patch),
  )

  changed = @surface.mark(stroke, @day, @taken)
  resettle(edit @taken, @day, @surface.top, @fallen, changed)
}

// A spore that's killed makes room for any that it crowded out, and those may crowd out later ones.
// So may one that's uncovered.
// Each change is followed outward, since landing every spore again after each stroke would be slow.
fn resettle(edit taken: Arrivals, day: Day, ground: Grounds, fallen: Fallen, changed: List<Patch>) {
  proved require is_dawn(day, taken) and is_in_order(day, fallen)
  proved require every patch: Patch {
    changed.has(patch) or is_settled(day, taken, ground, fallen, patch)
  }

  claim is_dawn(day, taken) and laws.agree_before(day, old taken, taken)
  claim if changed.is_empty() { taken == old taken }
  claim every patch: Patch { is_settled(day, taken, ground, fallen, patch) }

  var unsettled = Deque.of(changed)
  while unsettled.pop_front() is some(patch) {
    invariant is_dawn(day, taken) and laws.agree_before(day, old taken, taken)
    invariant every other: Patch {
      unsettled.items().has(other) or is_settled(day, taken, ground, fallen, other)
    }

    if is_held(day, taken[patch]) { continue }
    winner = fallen[patch].first_where(colony => is_free(ground, taken, Spore { patch, colony }))
    if winner == taken[patch]?.colony { continue }
    taken[patch] = winner.map(colony => sowing(colony))

    spec waiting = unsettled.items()
    around = Point { x: column(patch), y: row(patch) }.square(seam_width)
    for done, near in around {
      invariant unsettled.items() == waiting + around[..done]

      unsettled.push_back(near)
    }
  }
}

fn is_free(ground: Grounds, taken: Arrivals, spore: Spore) -> Bool {
  claim result == laws.is_free(ground, taken, spore)

  // A late stroke may search a lot of skin that's grown over, so the patch itself is tried first.
  if not ground[spore.patch].is_fertile() or crowds_out(taken, spore.patch, spore) { return false }
  (across, down) = (column(spore.patch), row(spore.patch))
  for y in max(down - seam_width, 0)..min(down + seam_width + 1, side) {
    invariant every other: Patch {
      if laws.are_near(spore.patch, other) and row(other) < y {
        not crowds_out(taken, other, spore)
      }
    }

    for x in max(across - seam_width, 0)..min(across + seam_width + 1, side) {
      if crowds_out(taken, y * side + x, spore) { return false }
    }
  }

  true
}

fn crowds_out(taken: Arrivals, near: Patch, spore: Spore) -> Bool {
  day = spore.colony.day
  taken[near] is some(winner)
    and (is_held(day, winner)
      or (is_sown_on(day, winner) and winner.colony.stroke < spore.colony.stroke))
    and (near == spore.patch or are_rivals(winner.colony.strain, spore.colony.strain))
}

spec fn is_dawn(day: Day, taken: Arrivals) -> Bool {
  every patch: Patch {
    if taken[patch] is some(arrival) { is_held(day, arrival) or is_sown_on(day, arrival) }
  }
}

spec fn is_filed(day: Day, fallen: Fallen, spores: [Spore]) -> Bool {
  is_in_order(day, fallen)
    and every spore: Spore { fallen[spore.patch].has(spore.colony) == spores.has(spore) }
}

spec fn is_in_order(day: Day, fallen: Fallen) -> Bool {
  every patch: Patch {
    colonies = fallen[patch]
    every later in 0..colonies.size {
      colonies[later].day == day and every earlier in 0..later {
        colonies[earlier] == colonies[later] or colonies[earlier].stroke < colonies[later].stroke
      }
    }
  }
}

// Whether `laws.is_landing` holds at this one patch.
spec fn is_settled(
  day: Day,
  taken: Arrivals,
  ground: Grounds,
  fallen: Fallen,
  patch: Patch,
) -> Bool {
  every colony: Colony {
    spore = Spore { patch, colony }
    if colony.day == day {
      laws.has_taken(taken, spore)
        == (fallen[patch].has(colony) and laws.is_free(ground, taken, spore))
    }
  }
}
