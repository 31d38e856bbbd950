// The picture is finer than the grid, so that there's room to draw hairs and grains.
import shading { Rgb, Rgba, Vec2, rgb, saturate, vec2 }
import ../grid { Patch, side }

pub const pixels_a_patch = 2
pub const width = side * pixels_a_patch
pub const pixel_count = width * width

pub type Pixel = Int where 0 <= it < pixel_count

// A color for each pixel, packed by `Rgba.to_bytes`.
pub type Layer = List<u32>

// Colors are mixed just as CSS writes them, with no conversion to linear light.
pub fn hex(code: u32) -> Rgb {
  rgb(F32(code >> 16), F32((code >> 8) & 255), F32(code & 255)) / 255
}

// The middle of a pixel, measured in patches.
pub fn place_of(pixel: Pixel) -> Vec2 {
  (vec2(F32(pixel % width), F32(pixel / width)) + 0.5) / F32(pixels_a_patch)
}

pub fn pixel_at(place: Vec2) -> Pixel { line_at(place.y) * width + line_at(place.x) }

fn line_at(patches: F32) -> Int { (patches * F32(pixels_a_patch)).to_int_clamped(0, width - 1) }

pub fn patch_under(pixel: Pixel) -> Patch {
  claim grid.column(result) == pixel % width / pixels_a_patch
  claim grid.row(result) == pixel / width / pixels_a_patch

  pixel / width / pixels_a_patch * side + pixel % width / pixels_a_patch
}

// Tints a small disc with a soft edge, and leaves its opacity as it was.
pub fn dot(edit layer: Layer, center: Vec2, radius: F32, color: Rgba) {
  dot_where(edit layer, center, radius, color, _ => true)
}

pub fn dot_where(
  edit layer: Layer,
  center: Vec2,
  radius: F32,
  color: Rgba,
  is_allowed: pure fn(Patch) -> Bool uses nothing,
) {
  claim layer.size == old layer.size
  claim every pixel: Pixel {
    if not is_allowed(patch_under(pixel)) { layer.get(pixel) == (old layer).get(pixel) }
  }

  for y in line_at(center.y - radius - 0.5)..=line_at(center.y + radius + 0.5) {
    for x in line_at(center.x - radius - 0.5)..=line_at(center.x + radius + 0.5) {
      pixel = y * width + x
      if not is_allowed(patch_under(pixel)) { continue }
      inside = (radius - (place_of(pixel) - center).length()) * F32(pixels_a_patch)
      layer[pixel] = tinted(layer[pixel], color.rgb(), saturate(inside + 0.5) * color.a)
    }
  }
}

pub fn tinted(packed: u32, tint: Rgb, share: F32) -> u32 {
  color = Rgba.from_bytes(packed)
  color.rgb().mix(tint, share).with_alpha(color.a).to_bytes()
}

expect hex(0xff0033) == rgb(1, 0, 0.2)
expect patch_under(pixel_at(vec2(7.9, 2.1))) == 2 * side + 7
