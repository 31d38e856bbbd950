// The color of ripe mold at each pixel: its rings, its hairs, and the light on its slopes.
import shading { Rgb, Rgba, Vec2, black, noise, saturate, smoothstep, white }
import ../calendar { Minute, dawn_of, day_of, last_day, last_minute, minutes_a_day }
import ../growth { Growth }
import ../strains { Strain }
import ./field { Field }
import ./looks { darkness, look_of }
import ./nap
import ./pixels { Pixel, hex, patch_under, place_of }
import ./portrait { window }

// One strain's color for each age and each night, and its share of each patch. Where friends meet,
// their shares overlap, so their colors run together.
type Dye { by_day: List<Rgb>, rings: List<Rgb>, glow: Rgb, shares: Field }

pub type Pile {
  dyes: List<Dye>,
  // When each patch was reached, smoothed.
  minutes: Field,
  // When each patch's colony was sown, and the same smoothed, so that old and young friends blend.
  dawns: List<Minute>,
  births: Field,
  // This is 1 on mold and 0 on bare skin, and `cushion` is the same with its edges rounded off.
  cover: Field,
  cushion: Field,
  nap: List<F32>,
}

pub fn Pile.new(growth: Growth) -> Pile {
  is_grown = growth.arrivals.map(arrival => arrival is not none)
  minutes =
    Field.of(patch => F32(growth.arrivals[patch]?.minute else last_minute)).blurred(is_grown, 0.45)
  dawns = growth.arrivals.map(arrival => dawn_of(arrival?.colony.day else 0))
  births = Field.of(patch => F32(dawns[patch])).blurred(is_grown, 0.8)
  cover = Field.of(patch => if is_grown[patch] { 1 } else { 0 })
  cushion = cover.blurred(is_grown.map(_ => true), 0.7)
  dyes = Strain.all.map(strain => dye_of(strain, growth, is_grown))
  hairs = nap.comb(growth, minutes)
  Pile { dyes, minutes, dawns, births, cover, cushion, nap: hairs }
}

fn dye_of(strain: Strain, growth: Growth, is_grown: [Bool]) -> Dye {
  look = look_of(strain)
  held = Field.of(patch => if growth.arrivals[patch]?.colony.strain == strain { 1 } else { 0 })
  Dye {
    by_day: List.filled_by(last_minute + 1, age => look.by_day(age)),
    rings: List.filled_by(last_day + 1, night => look.ring(night)),
    glow: hex(look.glow),
    shares: held.blurred(is_grown, 0.8),
  }
}

// When a pixel seems to have grown. Tall hairs run ahead of the rest, which feathers every ring,
// but none reaches back into the night before its colony was sown.
fn Pile.minute(self, pixel: Pixel) -> Minute {
  seeming = @minutes.at(place_of(pixel)) - 240 * @nap[pixel]
  seeming.to_int_clamped(@dawns[patch_under(pixel)], last_minute)
}

// The tallest hairs come up first, so the growing edge is wispy.
pub fn Pile.sprouting_time(self, pixel: Pixel, reached: Minute) -> u16 {
  claim result >= reached

  time = @minutes.at(place_of(pixel)) + 520 * (0.8 - @nap[pixel])
  u16(time.to_int_clamped(reached, 2 * last_minute))
}

pub fn Pile.color(self, pixel: Pixel, light: F32) -> Rgba {
  minute = @minute(pixel)
  patch = patch_under(pixel)
  place = place_of(pixel)
  age = (F32(minute) - @births.values[patch]).to_int_clamped(0, last_minute)
  night = darkness(minute)
  var color = black, glow = black
  for dye in @dyes {
    share = dye.shares.values[patch]
    if share <= 0.002 { continue }
    color += dye.by_day[age].mix(dye.rings[day_of(minute)], night) * share
    glow += dye.glow * share
  }

  hair = @nap[pixel]
  brightness = @relief(pixel, minute) * (0.92 + 0.15 * hair + 0.16 * noise(place / 2.6))
  lighting = (white * light + glow * saturate(1 - light)) * brightness
  opacity = smoothstep(0.5, 0.85, @cover.at(place))
  (color.mix(white, 0.03 + 0.17 * saturate(hair)) * lighting).with_alpha(opacity)
}

// A colony is a cushion, and each ring is a ridge on it. Slopes that face the window are brighter.
fn Pile.relief(self, pixel: Pixel, minute: Minute) -> F32 {
  patch = patch_under(pixel)
  ridge = darkness(min(minute + 160, last_minute)) - darkness(max(minute - 160, @dawns[patch]))
  slope = @cushion.slope(patch) * 3 + @minutes.slope(patch).normalize_or_zero() * (0.2 * ridge)

  // A finished border lies in shadow, but not an edge that's still growing on the last day.
  height = max(
    @cushion.values[patch],
    smoothstep(F32(last_minute - minutes_a_day), F32(last_minute), F32(minute)),
  )
  (0.45 + 0.55 * height) * (1 - slope.dot(window.xy()))
}
