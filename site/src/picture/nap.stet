// The hairs, which lie the way that the mold was heading when it grew them.
import shading { Vec2, direction, mix, noise, random, vec2 }
import ../growth { Growth }
import ../peach { middle_of }
import ./field { Field }
import ./looks { look_of }
import ./pixels { pixel_at, pixel_count, pixels_a_patch }

// Gives each pixel a height, from -1 between the hairs to 1 at the tip of the tallest.
pub fn comb(growth: Growth, minutes: Field) -> List<F32> {
  var nap = List.filled(pixel_count, F32(0))
  for patch, found in growth.arrivals {
    arrival = found else continue
    look = look_of(arrival.colony.strain)
    root = middle_of(patch) + vec2(random(5 * patch), random(5 * patch + 1)) - 0.5
    turn = (random(5 * patch + 2) + noise(root / 5) - 1) * look.tousle
    heading = minutes.slope(patch).normalize_or_zero().rotate(direction(turn))
    length = (look.hair_length * (0.4 + random(5 * patch + 3))).to_int_clamped(1, 40)
    lay_hair(edit nap, root, heading, length, height: 2 * random(5 * patch + 4) - 1)
  }

  nap
}

fn lay_hair(edit nap: List<F32>, root: Vec2, heading: Vec2, length: Int, height: F32) {
  for step in 0..length {
    pixel = pixel_at(root + heading * (F32(step) / F32(pixels_a_patch)))
    nap[pixel] = mix(nap[pixel], height, 0.8)
  }
}
