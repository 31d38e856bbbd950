// A number for each patch, which can be blurred and read smoothly between patches.
import shading { Vec2, fract, mix, vec2 }
import ../grid { Patch, patch_count, side }

pub data Field { values: List<F32> }

pub fn Field.of(value_at: fn(Patch) -> F32) -> Field {
  Field { values: List.filled_by(patch_count, patch => value_at(patch)) }
}

pub fn Field.at(self, place: Vec2) -> F32 {
  (x, y) = (place.x - 0.5, place.y - 0.5)
  corner = y.to_int_clamped(0, side - 2) * side + x.to_int_clamped(0, side - 2)
  above = mix(@values[corner], @values[corner + 1], fract(x))
  below = mix(@values[corner + side], @values[corner + side + 1], fract(x))
  mix(above, below, fract(y))
}

// How fast the value rises to the right and downward. The patch mustn't be on the grid's edge.
pub fn Field.slope(self, patch: Patch) -> Vec2 {
  vec2(@values[patch + 1] - @values[patch - 1], @values[patch + side] - @values[patch - side]) / 2
}

// Blurs the patches that are `inside`, by letting each take a share of the one before it, in all
// four directions. Nothing crosses the other patches, so a colony can't tint one across a seam.
pub fn Field.blurred(take self, inside: [Bool], share: F32) -> Field {
  for gap in [1, side] {
    for patch in gap..patch_count { @blend(inside, patch, patch - gap, share) }
    for patch in reverse gap..patch_count { @blend(inside, patch - gap, patch, share) }
  }

  self
}

inline fn Field.blend(edit self, inside: [Bool], patch: Int, from: Int, share: F32) {
  if inside[patch] and inside[from] { @values[patch] = mix(@values[patch], @values[from], share) }
}

test "a field is read between the middles of its patches" {
  field = Field.of(patch => F32(grid.column(patch) + 10 * grid.row(patch)))
  expect field.at(vec2(3.5, 2.5)) == 23
  expect field.at(vec2(4, 3)) == 28.5
}

test "a blur doesn't cross a gap" {
  inside = List.filled_by(patch_count, patch => patch < 9 and patch != 4)
  field = Field.of(patch => if patch == 2 { 1 } else { 0 }).blurred(inside, 0.5)
  expect field.values[1] > 0 and field.values[3] > 0
  expect field.values[4] == 0 and field.values[5] == 0
}
