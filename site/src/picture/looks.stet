// What each mold looks like.
import shading { Rgb, abs, smoothstep }
import ../calendar { Minute, day_of, dusk, minutes_a_day }
import ../strains { Strain }
import ./pixels { hex }

pub data Look {
  // By day it grows in a color that goes from `heart` to `skirt` as the colony ages. By night it
  // takes the colors of `rings` in turn.
  heart: u32,
  skirt: u32,
  rings: [u32; 3],
  // The light that glows through it on the shaded side. A pale mold would go gray without any.
  glow: u32 = 0,
  // A hair's usual length in pixels, and how far it may stray in radians.
  hair_length: F32,
  tousle: F32,
  beads: Beads,
}

// Drops of dew or heads of spores. `chance` is for each patch.
pub data Beads { color: u32, radius: F32, chance: F32 }

const verdigris = Look {
  heart: 0x1c5f58,
  skirt: 0x4fa892,
  rings: [0xb9ead3, 0x86d0c0, 0xe9f3d6],
  hair_length: 6,
  tousle: 0.9,
  beads: Beads { color: 0xf0a824, radius: 2.1, chance: 0.004 },
}

const veil = Look {
  heart: 0xd9d3dc,
  skirt: 0xf6f1ea,
  rings: [0x8d83a3, 0xb7a5c4, 0x625c78],
  glow: 0xab8bb8,
  hair_length: 16,
  tousle: 1.1,
  beads: Beads { color: 0x1d1826, radius: 0.7, chance: 0.035 },
}

const bishop = Look {
  heart: 0x551650,
  skirt: 0x9c3580,
  rings: [0xf09ac4, 0xc77fd6, 0xfbd3e2],
  hair_length: 10,
  tousle: 0.4,
  beads: Beads { color: 0xc4123a, radius: 1.6, chance: 0.002 },
}

const ink = Look {
  heart: 0x11142b,
  skirt: 0x2f3f85,
  rings: [0x5a7fdc, 0x6668d0, 0xa5c4f5],
  hair_length: 5,
  tousle: 2.5,
  beads: Beads { color: 0xe4eeff, radius: 0.5, chance: 0.02 },
}

const sulfur = Look {
  heart: 0xc2b52c,
  skirt: 0xe9e467,
  rings: [0x5d7020, 0x788a22, 0x46501c],
  hair_length: 3,
  tousle: 3,
  beads: Beads { color: 0xfffbb0, radius: 0.7, chance: 0.09 },
}

pub table look_of(strain: Strain) -> Look {
  :verdigris => verdigris
  :veil      => veil
  :bishop    => bishop
  :ink       => ink
  :sulfur    => sulfur
}

// The color of the mold that grew at this minute, in a colony that was `age` minutes old.
pub fn Look.color(self, minute: Minute, age: Int) -> Rgb {
  @by_day(age).mix(@ring(day_of(minute)), darkness(minute))
}

pub fn Look.by_day(self, age: Int) -> Rgb {
  hex(@heart).mix(hex(@skirt), smoothstep(0, 8, F32(age) / F32(minutes_a_day)))
}

// This goes by the calendar, so that rings join up where colonies of different ages merge.
pub fn Look.ring(self, night: Int) -> Rgb { hex(@rings[night % 3]) }

// This is 0 all day, and rises to 1 in the depth of the night.
pub fn darkness(minute: Minute) -> F32 {
  half_night = (minutes_a_day - dusk) / 2
  from_midnight = abs(F32(minute % minutes_a_day - dusk - half_night))
  smoothstep(F32(half_night), F32(half_night) * 0.45, from_midnight)
}

test "every night lays down one ring, which stands out from the day's growth" {
  look = look_of(Strain.all[each(0..5)])
  dawn = each(0..14) * 1440
  expect darkness(dawn) == 0 and darkness(dawn + 480) == 0 and darkness(dawn + 960) == 0
  expect darkness(dawn + 1200) == 1
  age = each(0..=dawn / 1440) * 1440
  change = look.color(dawn + 1200, age + 1200) - look.color(dawn + 480, age + 480)
  expect abs(change.r) + abs(change.g) + abs(change.b) > 0.4
}
