// The mold as it will look when it's fully grown, with the minute at which each pixel of it
// sprouts. That's the slow part of drawing, and doesn't depend on the day, so the slider stays
// quick.
import shading { Rgba, black, direction, noise, random, saturate, smoothstep, white }
import ../calendar { Minute, dawn_of, last_minute }
import ../grid { Patch, side }
import ../growth { Growth }
import ../laws { Arrival }
import ../peach { middle_of }
import ../skin { Ground }
import ./looks { Beads, look_of }
import ./pile { Pile }
import ./pixels { Layer, Pixel, dot, hex, patch_under, pixel_at, pixel_count, pixels_a_patch }

const fluff = hex(0xfffaf0)

// How many minutes new growth takes to reach its full color.
const ripening = 1500

pub data Coat { colors: Layer, sprouts_at: List<u16> where it.size == pixel_count }

// No mold sprouts on skin until a colony holds it. Only whiskers stand out over the air.
pub spec fn Coat.waits_for(self, growth: Growth, ground: [Ground]) -> Bool {
  every pixel: Pixel {
    if @sprouts_at[pixel] <= last_minute and ground.get(patch_under(pixel)) != :air {
      growth.arrivals[patch_under(pixel)] is some(arrival) and arrival.minute <= @sprouts_at[pixel]
    }
  }
}

pub fn Coat.of(growth: Growth, ground: [Ground], light: [F32]) -> Coat {
  claim result.waits_for(growth, ground)

  pile = Pile(growth)
  var coat = Coat {
    colors: List.filled(pixel_count, u32(0)),
    sprouts_at: List.filled(pixel_count, u16.max_value()),
  }

  for pixel in 0..pixel_count {
    arrival = growth.arrivals[patch_under(pixel)] else continue
    coat.colors[pixel] = pile.color(pixel, light[pixel]).to_bytes()
    coat.sprouts_at[pixel] = pile.sprouting_time(pixel, reached: arrival.minute)
  }

  for patch, found in growth.arrivals {
    arrival = found else continue
    coat.add_bead(patch, look_of(arrival.colony.strain).beads, light)
    if is_on_outline(ground, patch) { coat.add_whiskers(patch, arrival, ground) }
  }

  coat
}

// Beads come in drifts. Each has a shadow and a glint.
fn Coat.add_bead(edit self, patch: Patch, beads: Beads, light: [F32]) {
  claim @sprouts_at == old @sprouts_at

  place = middle_of(patch)
  if random(3 * patch) > beads.chance or noise(place / 17) < 0.45 { return }
  radius = beads.radius * (0.45 + 0.55 * random(3 * patch + 1))
  dot(edit @colors, place + radius * 0.35, radius, black.with_alpha(0.4))
  dot(edit @colors, place, radius, (hex(beads.color) * light[pixel_at(place)]).with_alpha(0.9))
  if radius > 0.8 {
    dot(edit @colors, place - radius * 0.35, radius * 0.25, white.with_alpha(0.9))
  }
}

fn is_on_outline(ground: [Ground], patch: Patch) -> Bool {
  [patch - 1, patch + 1, patch - side, patch + side].any(next => ground[next] == :air)
}

// Where mold reaches the peach's outline, its hairs stand out against the dark.
fn Coat.add_whiskers(edit self, patch: Patch, arrival: Arrival, ground: [Ground]) {
  claim every pixel: Pixel {
    if ground.get(patch_under(pixel)) != :air { @sprouts_at[pixel] == (old @sprouts_at)[pixel] }
  }

  look = look_of(arrival.colony.strain)
  color =
    look.color(arrival.minute, arrival.minute - dawn_of(arrival.colony.day)).mix(fluff, 0.35) * 0.75
  outward = (middle_of(patch) - peach.center).normalize_or_zero()
  for seed in 8 * patch..8 * patch + 4 {
    heading = outward.rotate(direction(1.3 * (random(seed) - 0.5)))
    length = ((look.hair_length + 7) * random(seed + 4)).to_int_clamped(3, 40)
    for step in 0..length {
      pixel = pixel_at(middle_of(patch) + heading * (F32(step) / F32(pixels_a_patch)))
      if ground[patch_under(pixel)] != :air { continue }
      @colors[pixel] = color.with_alpha(0.9 * (1 - F32(step) / F32(length))).to_bytes()
      @sprouts_at[pixel] = u16(arrival.minute + 60 * step)
    }
  }
}

// The skin, with as much of the coat on it as has grown by now.
pub fn Coat.over(self, take skin: Layer, light: [F32], now: Minute) -> Layer {
  claim every pixel: Pixel {
    if now <= @sprouts_at[pixel] { result.get(pixel) == (old skin).get(pixel) }
  }

  for pixel, sprouts_at in @sprouts_at {
    if now <= sprouts_at { continue }
    mold = at_age(Rgba.from_bytes(@colors[pixel]), now - Int(sprouts_at), light[pixel])
    skin[pixel] = Rgba.from_bytes(skin[pixel]).mix(mold.rgb().opaque(), mold.a).to_bytes()
  }

  skin
}

// New growth is thin white fluff, which thickens and then takes on its color.
inline fn at_age(ripe: Rgba, minutes: Int, light: F32) -> Rgba {
  if minutes >= ripening { return ripe }
  age = F32(minutes) / F32(ripening)
  young = fluff * (0.4 + 0.6 * light)
  young.mix(ripe.rgb(), smoothstep(0.2, 1, age)).with_alpha(ripe.a * saturate(age / 0.4))
}
