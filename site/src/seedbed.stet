// Day 0, as it stands after each stroke: the salt and bruises, and which spores take.
import ./grid { Patch, column, patch_count, row, side }
import ./laws { Arrival, Arrivals, Colony, Spore, seam_width }
import ./skin { Ground, Grounds }
import ./strains { are_rivals }
import ./stroke { Brush, Point, Radius, Stroke }

// For each patch, the colonies that have dropped a spore there, from the earliest.
type Fallen = List<List<Colony>> where it.size == patch_count

pub type Seedbed {
  pub readonly ground: Grounds,
  // All that have been dropped, whether they take or not.
  pub readonly spores: List<Spore>,
  pub readonly taken: Arrivals,
  fallen: Fallen,
}

pub fn Seedbed.new(ground: Grounds) -> Seedbed {
  Seedbed {
    ground,
    spores: [],
    taken: List.filled(patch_count, none),
    fallen: List.filled(patch_count, List<Colony>()),
  }
}

// Drops a stroke's own spores, and a spare if none of them falls on a free patch.
pub fn Seedbed.sow(edit self, stroke: Stroke, colony: Colony, own: [Patch]) {
  spare = @spare(stroke, colony, own)
  for patch in own { @drop(Spore { patch, colony }) }
  if spare is some(patch) { @drop(Spore { patch, colony }) }
}

fn Seedbed.spare(self, stroke: Stroke, colony: Colony, own: [Patch]) -> Patch? {
  if own.any(patch => is_free(@ground, @taken, Spore { patch, colony })) { return none }
  stroke.nearest_to(try own.first(), patch => is_free(@ground, @taken, Spore { patch, colony }))
}

fn Seedbed.drop(edit self, spore: Spore) {
  if is_free(@ground, @taken, spore) {
    @taken[spore.patch] = Arrival { colony: spore.colony, minute: 0 }
  }

  @spores.push(spore)
  @fallen[spore.patch].push(spore.colony)
}

// Lays a stroke of salt or bruise.
pub fn Seedbed.mark(edit self, stroke: Stroke) {
  changed = mark_stroke(edit @ground, stroke)
  resettle(edit @taken, @ground, @fallen, changed)
}

// A spore that's killed makes room for any that it crowded out, and those may crowd out later ones.
// So each change is followed outward, which spares landing every spore again after each stroke.
fn resettle(edit taken: Arrivals, ground: Grounds, fallen: Fallen, changed: List<Patch>) {
  var unsettled = Deque.of(changed)
  while unsettled.pop_front() is some(patch) {
    winner = fallen[patch].first_where(colony => is_free(ground, taken, Spore { patch, colony }))
    if winner == taken[patch]?.colony { continue }
    taken[patch] = winner.map(colony => Arrival { colony, minute: 0 })
    for near in Point { x: column(patch), y: row(patch) }.square(seam_width) {
      unsettled.push_back(near)
    }
  }
}

fn is_free(ground: Grounds, taken: Arrivals, spore: Spore) -> Bool {
  if not ground[spore.patch].is_fertile() { return false }
  for y in max(row(spore.patch) - seam_width, 0)..min(row(spore.patch) + seam_width + 1, side) {
    for x in max(column(spore.patch) - seam_width, 0)..min(
      column(spore.patch) + seam_width + 1,
      side,
    ) {
      if crowds_out(taken, y * side + x, spore) { return false }
    }
  }

  true
}

fn crowds_out(taken: Arrivals, near: Patch, spore: Spore) -> Bool {
  taken[near] is some(winner)
    and winner.colony.stroke < spore.colony.stroke
    and (near == spore.patch or are_rivals(winner.colony.strain, spore.colony.strain))
}

// Returns the patches that it changed.
fn mark_stroke(edit ground: Grounds, stroke: Stroke) -> List<Patch> {
  claim every patch: Patch {
    before = (old ground)[patch]
    ground[patch] == if stroke.covers(patch) { brushed(before, stroke.brush) } else { before }
  }

  var changed = List<Patch>()
  for dab in stroke.dabs() {
    changed.append(mark_dab(edit ground, stroke.brush, dab, stroke.radius))
  }

  changed
}

fn mark_dab(edit ground: Grounds, brush: Brush, dab: Point, radius: Radius) -> List<Patch> {
  claim every patch: Patch {
    before = (old ground)[patch]
    ground[patch] == if dab.is_within(radius, patch) { brushed(before, brush) } else { before }
  }

  var changed = List<Patch>()
  square = dab.square(radius)
  for done, next in square {
    invariant every patch: Patch {
      before = (old ground)[patch]
      is_done = square[..done].has(patch) and dab.is_within(radius, patch)
      ground[patch] == if is_done { brushed(before, brush) } else { before }
    }

    if dab.is_within(radius, next) and ground[next] != brushed(ground[next], brush) {
      ground[next] = brushed(ground[next], brush)
      changed.push(next)
    }
  }

  changed
}

// The order of the strokes doesn't matter: salt beats a bruise, and neither marks the air.
table brushed(ground: Ground, brush: Brush) -> Ground {
  :air   | _       => :air
  _      | :salt   => :salted
  :sound | :bruise => :bruised
  _      | _       => ground
}
