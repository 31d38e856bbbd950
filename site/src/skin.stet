// What a mold finds underfoot, and how long it takes to cross.
import ./calendar { Minute, day_of }
import ./grid { Direction, Patch, direction_count, patch_count }
import ./strains { Strain }

pub type Ground = air | sound | bruised | salted
pub type Grounds = List<Ground> where it.size == patch_count

pub fn Ground.is_fertile(self) -> Bool { self is :sound | :bruised }

// The effort of one step between neighbors. It's 100 straight across flat, ordinary skin.
pub type Effort = u16 where 10 <= it <= 2000

pub data Skin {
  ground: Grounds,
  // Each patch has an effort for each direction in which it can be entered.
  efforts: List<Effort> where it.size == patch_count * direction_count,
  // The ground that it had on each day that's over.
  past: List<Grounds> = [],
}

pub fn Skin.ground_on(self, day: Int, patch: Patch) -> Ground {
  if 0 <= day < @past.size { @past[day][patch] } else { @ground[patch] }
}

// Sound skin that fills the grid, on which every step is as easy as any other.
pub fn Skin.flat() -> Skin {
  Skin {
    ground: List.filled(patch_count, Ground.sound),
    efforts: List.filled(patch_count * direction_count, Effort(100)),
  }
}

// How many minutes a strain takes to step onto a patch, when it's heading in this direction. That
// goes by the ground as it is when the step begins.
pub fn Skin.step_time(
  self,
  strain: Strain,
  onto: Patch,
  direction: Direction,
  begun: Minute,
) -> u16 {
  claim result >= 1
  spec work = strain.pace * @efforts[onto * direction_count + direction]
  claim result == if @ground_on(day_of(begun), onto) == :bruised { work / 200 } else { work / 100 }

  effort = @efforts[onto * direction_count + direction]
  crossing_time(strain, effort, @ground_on(day_of(begun), onto))
}

fn crossing_time(strain: Strain, effort: Effort, ground: Ground) -> u16 {
  minutes = strain.pace * effort / 100
  u16(if ground == :bruised { minutes / 2 } else { minutes })
}

pub proof fn bruises_are_twice_as_fast(strain: Strain, effort: Effort) {
  claim 0 < 2 * crossing_time(strain, effort, :bruised) <= crossing_time(strain, effort, :sound)
}

expect crossing_time(:verdigris, 100, :sound) == 190
expect crossing_time(:verdigris, 100, :bruised) == 95
expect crossing_time(:ink, 150, :sound) == 405
