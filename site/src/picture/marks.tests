import ../grid { patch_count }
import ../stroke { Point, Radius }
import ./pixels { pixel_count }

test "a dab of bruise or salt stands out from the skin, however wide the brush" {
  set_time_limit(240s)
  kind = [Ground.bruised, :salted][each(0, 1)]
  radius = Radius(each(2, 3, 5, 10, 24, 40))
  dab = Point { x: 240, y: 240 }
  var ground = List.filled(patch_count, Ground.sound)
  for patch in dab.square(radius) {
    if dab.is_within(radius, patch) { ground[patch] = kind }
  }

  skin = hex(0xfa9a55)
  colors = List.filled(pixel_count, skin.opaque().to_bytes())
  var changes = List<F64>()
  for pixel, packed in unsown(
    Portrait { colors, light: List.filled(pixel_count, F32(1)) },
    ground,
  ) {
    if ground[patch_under(pixel)] == kind {
      change = Rgba.from_bytes(packed).rgb() - skin
      changes.push(F64(max(change.r.abs(), max(change.g.abs(), change.b.abs()))))
    }
  }

  // On average, a pixel's red, green or blue moves by over 16 of its 255 steps.
  expect changes.sum() / F64(changes.size) > 16.0 / 255.0
}
