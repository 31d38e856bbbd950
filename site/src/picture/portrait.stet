// The clean peach, and the light that falls on it. This is worked out once.
import shading { Rgb, Vec2, mix, noise, random, saturate, smoothstep, vec2, vec3 }
import ../peach
import ./pixels { Layer, Pixel, hex, pixel_count, pixels_a_patch, place_of, width }

const gold = hex(0xffd178)
const apricot = hex(0xfa9a55)
const blush = hex(0xdc4a42)
const shade = hex(0x4a1216)
const down = hex(0xffe3d2)

// The direction of the window that lights the scene, which is up and to the left.
pub const window = vec3(-0.48, -0.54, 0.69)

// `light` is about 1 where the skin faces the window. Whatever lies on the skin is lit by it too.
pub data Portrait { colors: Layer, light: List<F32> }

pub fn Portrait.new() -> Portrait {
  heights = List.filled_by(pixel_count, pixel => peach.height(place_of(pixel)))
  var colors = List.filled(pixel_count, u32(0)), light = List.filled(pixel_count, F32(0.7))
  for pixel, height in heights {
    if height <= 0 { continue }
    place = place_of(pixel)
    slope = slope_at(heights, pixel)
    normal = vec3(-slope.x, -slope.y, 1).normalize_or_zero()
    bounce = 0.16 * saturate(normal.dot(vec3(0.6, 0.75, -0.3)))
    light[pixel] = mix(0.3, 1.03, smoothstep(-0.45, 1.1, normal.dot(window))) + bounce
    color = lit(skin_color(place), light[pixel], facing: normal.z, grain: random(pixel))
    colors[pixel] = color.with_alpha(saturate(peach.inset(place) * 1.2)).to_bytes()
  }

  Portrait { colors, light }
}

fn slope_at(heights: [F32], pixel: Pixel) -> Vec2 {
  rise =
    vec2(heights[pixel + 1] - heights[pixel - 1], heights[pixel + width] - heights[pixel - width])
  rise * F32(pixels_a_patch) / 2
}

// The skin is reddest on the cheek that had the sun, and is mottled and freckled all over.
fn skin_color(place: Vec2) -> Rgb {
  sun = 1 - (place - vec2(335, 175)).length() / 300
  mottle = 0.36 * noise(place / 70) + 0.13 * noise(place / vec2(11, 24)) + 0.08 * noise(place / 2.5)
  ripeness = sun + mottle - 0.24
  color =
    gold.mix(apricot, smoothstep(0.05, 0.5, ripeness)).mix(blush, smoothstep(0.4, 0.95, ripeness))
  color.mix(gold, 0.3 * smoothstep(0.88, 1, noise(place / 1.1)))
}

// A peach's down shows most where the skin turns away from the viewer.
fn lit(color: Rgb, light: F32, facing: F32, grain: F32) -> Rgb {
  haze = (0.07 + 0.42 * (1 - facing) * (1 - facing)) * (0.6 + 0.8 * grain)
  sheen = 0.14 * smoothstep(0.92, 1.04, light)
  shade.mix(color, light * 1.15 - 0.17).mix(down * light, haze + sheen)
}
