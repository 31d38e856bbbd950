// What the notebook says: who holds how much of the skin, and what's on one patch.
import ./calendar { Minute }
import ./grid { Patch, column, row }
import ./growth { Growth }
import ./laws { Arrival, seam_width }
import ./skin { Ground, Grounds }
import ./strains { Strain, are_rivals }
import ./stroke { Point }

// These are counts of patches. `held` has one for each strain, in the order of `Strain.all`.
pub data Survey { held: [Int; 5] = [0; 5], salted: Int = 0, bare: Int = 0 }

pub spec fn Survey.is_count_of(self, ground: [Ground], growth: Growth, now: Minute) -> Bool {
  patches = range_list(0, ground.size)
  (every strain: Strain {
    @held[Int(strain)] == patches.count(patch => strain_at(growth, patch, now) == strain)
  })
    and @salted == patches.count(
      patch => strain_at(growth, patch, now) is none and ground.get(patch) == :salted
    )
    and @bare == patches.count(
      patch => strain_at(growth, patch, now) is none
        and ground.get(patch) is some(:sound | :bruised)
    )
}

spec fn strain_at(growth: Growth, patch: Int, now: Minute) -> Strain? {
  if growth.arrivals.get(patch) is some(some(arrival)) and arrival.minute <= now {
    arrival.colony.strain
  } else {
    none
  }
}

pub fn count(ground: Grounds, growth: Growth, now: Minute) -> Survey {
  claim result.is_count_of(ground, growth, now)

  var survey = Survey {}
  for patch, under in ground {
    invariant survey.is_count_of(ground[..patch], growth, now)

    match (growth.owner(patch, now), under) {
      (some(colony), _) => survey.held[Int(colony.strain)] += 1
      (none, :salted) => survey.salted += 1
      (none, :sound | :bruised) => survey.bare += 1
      (none, :air) => {}
    }
  }

  survey
}

pub fn Survey.total(self) -> Int { @held.sum() + @salted + @bare }

// "0%" and "100%" are kept for none at all and every last patch.
pub fn Survey.percent(self, patches: Int) -> Text {
  whole = @total()
  if patches == 0 { return "0%" }
  match (200 * patches + whole) / (2 * whole) {
    0 => "<1%"
    100 if patches < whole => ">99%"
    rounded => "{rounded}%"
  }
}

pub type Finding = air | sound | bruised | salted | seam(Strain, Strain) | mold(Arrival)

pub fn inspect(ground: Grounds, growth: Growth, patch: Patch, now: Minute) -> Finding {
  claim growth.owner(patch, now)
    == if result is :mold(arrival) { some(arrival.colony) } else { none }

  // It gives the ground that's really there, or the minute that the mold really came.
  claim match result {
    :air => ground[patch] == :air
    :salted => ground[patch] == :salted
    :bruised => ground[patch] == :bruised
    :sound => ground[patch] == :sound
    :seam(_, _) => ground[patch] is :sound | :bruised
    :mold(arrival) => growth.arrivals[patch] == arrival
  }

  // What the notebook calls a seam never grows over.
  claim if result is :seam(_, _) and laws.seams_stay_bare(growth.arrivals) {
    growth.arrivals[patch] is none
  }

  if growth.arrivals[patch] is some(arrival) and arrival.minute <= now { return :mold(arrival) }
  match (ground[patch], rivals_beside(growth, patch, now)) {
    (:air, _) => :air
    (:salted, _) => :salted
    (_, some((one, other))) => :seam(one, other)
    (:bruised, none) => :bruised
    (:sound, none) => :sound
  }
}

fn rivals_beside(growth: Growth, patch: Patch, now: Minute) -> (Strain, Strain)? {
  claim if result is some((one, other)) {
    are_rivals(one, other)
      and is_held_near(growth, patch, one)
      and is_held_near(growth, patch, other)
  }

  nearby = Point { x: column(patch), y: row(patch) }.square(seam_width)
  strains =
    Strain.all.filter(strain => nearby.any(near => growth.owner(near, now)?.strain == strain))
  one = try strains.first()
  (one, try strains.first_where(other => are_rivals(one, other)))
}

spec fn is_held_near(growth: Growth, patch: Patch, strain: Strain) -> Bool {
  any near: Patch {
    laws.are_near(patch, near) and growth.arrivals[near]?.colony.strain == strain
  }
}

pub fn Finding.describe(self) -> Text {
  match self {
    :air => "Point at the peach to see who got there first."
    :sound => "Clean skin."
    :bruised => "A bruise, where mold will run twice as fast."
    :salted => "Salt. Nothing will ever grow here."
    :seam(one, other) => "A bare seam between {one.title} and {other.title}."
    :mold(arrival) => {
      colony = arrival.colony
      since = calendar.describe(arrival.minute).lower_ascii()
      origin = "from stroke {colony.stroke + 1}, sown on day {colony.day}"
      "{colony.strain.title}, {origin}. Here since {since}."
    }
  }
}
