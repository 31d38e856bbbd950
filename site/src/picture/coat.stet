// The mold as it will look when it's fully grown, with the minute at which each pixel of it
// sprouts. That's the slow part of drawing, and doesn't depend on the day, so the slider stays
// quick.
import shading { Rgb, Rgba, smoothstep }
import ../calendar { Minute, last_minute }
import ../growth { Growth }
import ./field { Field }
import ./looks { look_of }
import ./pixels { Layer, hex, patch_under, pixel_count, place_of }

const rot = hex(0x7a4522)
const fluff = hex(0xfffaf0)

// How many minutes new growth takes to reach its full color.
const ripening = 1100

pub data Coat { colors: Layer, sprouts_at: List<u16> }

pub fn Coat.bare() -> Coat {
  Coat {
    colors: List.filled(pixel_count, u32(0)),
    sprouts_at: List.filled(pixel_count, u16.max_value()),
  }
}

pub fn Coat.of(growth: Growth, light: [F32]) -> Coat {
  is_grown = growth.arrivals.map(arrival => arrival is not none)
  minutes = Field.of(patch => F32(growth.arrivals[patch]?.minute else 0)).blurred(is_grown, 0.4)
  var coat = Coat.bare()
  for pixel in 0..pixel_count {
    arrival = growth.arrivals[patch_under(pixel)] else continue
    minute = minutes.at(place_of(pixel)).to_int_clamped(0, last_minute)
    coat.colors[pixel] =
      (look_of(arrival.colony.strain).color(minute) * light[pixel]).opaque().to_bytes()
    coat.sprouts_at[pixel] = u16(arrival.minute)
  }

  coat
}

// The skin, with as much of the coat on it as has grown by now.
pub fn Coat.over(self, take skin: Layer, light: [F32], now: Minute) -> Layer {
  for pixel, sprouts_at in @sprouts_at {
    if now <= sprouts_at { continue }
    mold = at_age(Rgba.from_bytes(@colors[pixel]), now - Int(sprouts_at), light[pixel])
    skin[pixel] = Rgba.from_bytes(skin[pixel]).mix(mold.rgb().opaque(), mold.a).to_bytes()
  }

  skin
}

// First the skin browns, then white fluff covers it, and then that takes on its color.
inline fn at_age(ripe: Rgba, minutes: Int, light: F32) -> Rgba {
  if minutes >= ripening { return ripe }
  age = F32(minutes) / F32(ripening)
  young = rot.mix(fluff, smoothstep(0.06, 0.26, age)) * light
  young.mix(ripe.rgb(), smoothstep(0.38, 1, age)).with_alpha(ripe.a * smoothstep(0, 0.26, age))
}
