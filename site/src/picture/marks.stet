// What lies on the skin, under the mold: bruises, salt and specks of spores.
import shading { Rgba, noise, random, rgb, smoothstep, vec2 }
import ../grid { Patch, column, row }
import ../growth { Growth }
import ../laws { sowing }
import ../peach { middle_of }
import ../skin { Ground }
import ./field { Field }
import ./looks { look_of }
import ./pixels { Layer, Pixel, dot, dot_where, hex, patch_under, pixel_at, place_of, tinted }
import ./portrait { Portrait }

// A bruise lets through this much of the skin's color.
const bruise = rgb(0.72, 0.57, 0.56)
const salt = hex(0xfdfdff)
const grain_shadow = hex(0x5a3a3a)

pub fn marked(portrait: Portrait, ground: [Ground], growth: Growth) -> Layer {
  claim every pixel: Pixel {
    if not may_show_speck(growth, patch_under(pixel)) {
      result.get(pixel) == unsown(portrait, ground).get(pixel)
    }
  }

  var layer = unsown(portrait, ground)
  add_specks(edit layer, growth)
  layer
}

pub fn unsown(portrait: Portrait, ground: [Ground]) -> Layer {
  var layer = copy portrait.colors
  add_bruises(edit layer, ground)
  add_salt(edit layer, ground, portrait.light)
  layer
}

// This is 1 well inside ground of this kind, and falls to about a half at its edge.
fn depth_in(ground: [Ground], kind: Ground, softness: F32) -> Field {
  field = Field.of(patch => if ground[patch] == kind { 1 } else { 0 })
  field.blurred(ground.map(under => under != :air), softness)
}

// The wide blur that softens a bruise would wash a small one away, so each also has a firmer core.
fn add_bruises(edit layer: Layer, ground: [Ground]) {
  halo = depth_in(ground, :bruised, softness: 0.85)
  core = depth_in(ground, :bruised, softness: 0.4)
  depth = Field.of(patch => max(halo.values[patch], 0.65 * core.values[patch]))
  for pixel in 0..layer.size {
    if depth.values[patch_under(pixel)] < 0.03 { continue }
    place = place_of(pixel)
    share = smoothstep(0.05, 0.85, depth.at(place)) * (0.88 + 0.12 * noise(place / 6))
    layer[pixel] = tinted(layer[pixel], Rgba.from_bytes(layer[pixel]).rgb() * bruise, share)
  }
}

// Salt is a thin crust, with whole grains scattered over it.
fn add_salt(edit layer: Layer, ground: [Ground], light: [F32]) {
  depth = depth_in(ground, :salted, softness: 0.4)
  for pixel in 0..layer.size {
    if ground[patch_under(pixel)] != :salted { continue }
    share = smoothstep(0.4, 0.9, depth.at(place_of(pixel))) * (0.14 + 0.26 * random(pixel))
    layer[pixel] = tinted(layer[pixel], salt * light[pixel], share)
  }

  for patch, under in ground {
    if under != :salted or random(4 * patch) > 0.15 { continue }
    place = middle_of(patch) + vec2(random(4 * patch + 1), random(4 * patch + 2)) - 0.5
    size = 0.25 + 0.6 * random(4 * patch + 3).powi(3)
    dot(edit layer, place + 0.4, size, grain_shadow.with_alpha(0.35))
    dot(edit layer, place, size, (salt * (0.35 + 0.65 * light[pixel_at(place)])).opaque())
  }
}

// Only the spores that took are shown. A speck is wider than its patch, so it's kept off the salt
// and the seams, where no mold will ever grow.
fn add_specks(edit layer: Layer, growth: Growth) {
  claim every pixel: Pixel {
    if not may_show_speck(growth, patch_under(pixel)) { layer.get(pixel) == (old layer).get(pixel) }
  }

  for patch, found in growth.arrivals {
    if found is some(arrival) and arrival == sowing(arrival.colony) {
      look = look_of(arrival.colony.strain)
      halo = (F32(1.7), hex(look.rings[0]).with_alpha(0.8))
      heart = (F32(1.1), hex(look.heart).opaque())
      for (radius, color) in [halo, heart] {
        dot_where(
          edit layer,
          middle_of(patch),
          radius,
          color,
          under => growth.arrivals[under] is not none and is_within_speck(under, patch),
        )
      }
    }
  }
}

// A speck is no wider than this anyway. Saying so keeps its floats out of the proof.
fn is_within_speck(patch: Patch, spore: Patch) -> Bool {
  max((column(patch) - column(spore)).abs(), (row(patch) - row(spore)).abs()) <= 2
}

// Whether mold will grow on this patch, and it's within two of a spore that took.
pub spec fn may_show_speck(growth: Growth, patch: Patch) -> Bool {
  growth.arrivals[patch] is not none and any spore: Patch {
    growth.arrivals[spore] is some(arrival)
      and arrival == sowing(arrival.colony)
      and (column(patch) - column(spore)).abs() <= 2
      and (row(patch) - row(spore)).abs() <= 2
  }
}
