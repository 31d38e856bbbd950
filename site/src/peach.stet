// The one peach that everybody paints on. Places here are in patches, and needn't be whole.
import shading { Vec2, direction, exp, noise, random, saturate, smoothstep, sqrt, vec2 }
import ./grid { Patch, column, direction_count, is_diagonal, neighbor, patch_count, row }
import ./skin { Effort, Ground, Skin }
import ./stroke { Stroke }

pub const center = vec2(240, 258)
pub const radius: F32 = 202
const tilt: F32 = -0.16

// The peach comes with two small bruises. Each is a center and a radius.
const knocks: [(Vec2, F32); 2] = [(vec2(318, 318), 27), (vec2(112, 236), 17)]

pub fn middle_of(patch: Patch) -> Vec2 { vec2(F32(column(patch)), F32(row(patch))) + 0.5 }

// Maps the peach onto a disc of radius 1, by standing it upright and undoing its dimple and its
// tip.
fn on_disc(place: Vec2) -> Vec2 {
  upright = ((place - center) / radius).rotate(direction(tilt))
  (x, y) = (upright.x, upright.y)
  dimple = 0.15 * exp(-x * x * 18) * smoothstep(-0.3, -0.95, y)
  tip = 0.045 * exp(-x * x * 22) * smoothstep(0.5, 1, y)
  vec2(x * (1 + 0.05 * y), y * 1.04 - dimple - tip)
}

// Roughly how many patches a place is inside the outline. It's negative outside.
pub fn inset(place: Vec2) -> F32 { (1 - on_disc(place).length()) * radius }

fn is_skin(patch: Patch) -> Bool { inset(middle_of(patch)) >= 0 }

pub fn is_touched_by(stroke: Stroke) -> Bool { stroke.first_touch(is_skin) is not none }

// How far the skin stands out toward the viewer, with a cleft from the stem to the tip.
pub fn height(place: Vec2) -> F32 {
  at = on_disc(place)
  dome = sqrt(saturate(1 - at.length_squared()))
  from_cleft = at.x + 0.36 * sqrt(saturate(1 - at.y * at.y))
  cleft = 0.075 * exp(-sqrt(from_cleft * from_cleft + 0.0005) * 9)
  dome * (1 - cleft) * radius
}

pub fn fresh_skin() -> Skin {
  Skin { ground: List.filled_by(patch_count, patch => ground_at(patch)), efforts: efforts() }
}

fn ground_at(patch: Patch) -> Ground {
  if not is_skin(patch) { return :air }
  place = middle_of(patch)
  wobble = 0.85 + 0.3 * noise(place / 13)
  if knocks.any(((at, size)) => (place - at).length() < size * wobble) { :bruised } else { :sound }
}

// A step is measured over the curved skin, so rings crowd together as they round the peach's edge.
fn efforts() -> List<Effort> {
  heights = List.filled_by(patch_count, patch => height(middle_of(patch)))
  var all = List<Effort>()
  for patch in 0..patch_count {
    toughness = toughness_of(patch)
    for heading in 0..direction_count {
      behind = neighbor(patch, (heading + direction_count / 2) % direction_count) else patch
      climb = heights[patch] - heights[behind]
      length = sqrt(climb * climb + if is_diagonal(heading) { 2 } else { 1 })
      all.push(Effort((100 * length * toughness).to_int_clamped(10, 2000)))
    }
  }

  all
}

// Broad changes give a colony its lobes. Fine ones make it round, where even skin would grow
// octagons.
fn toughness_of(patch: Patch) -> F32 {
  place = middle_of(patch)
  broad = 0.52 + 0.3 * noise(place / 31) + 0.24 * noise(place / 9)
  broad * (0.4 + 1.9 * random(patch))
}

test "the peach is mostly sound skin, with two bruises and air around it" {
  ground = fresh_skin().ground
  expect ground[258 * grid.side + 240] == :sound
  expect ground[318 * grid.side + 318] == :bruised and ground[236 * grid.side + 112] == :bruised
  expect ground[258 * grid.side + 20] == :air and ground[470 * grid.side + 240] == :air
}
