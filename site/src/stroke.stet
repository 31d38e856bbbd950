// One stroke of the brush: the patches that it covers, and the spores that it drops.
import json { Json }
import math { tau }
import random
import ./calendar { Day }
import ./grid { Patch, column, patch_at, row, side }
import ./skin { Grounds }
import ./strains { Strain }

// A place on the grid. A stroke may wander off the grid and come back.
pub type Coordinate = Int where -side <= it <= 2 * side
pub data Point { x: Coordinate, y: Coordinate }

pub type Brush = mold(Strain) | salt | bruise | cloth
pub type Radius = Int where 2 <= it <= 40

// It lands at the dawn of `day`. Strokes that were saved before there was a choice have none.
pub data Stroke { brush: Brush, radius: Radius, path: List<Point>, day: Day = 0 }

Point is Json
Brush is Json
Stroke is Json

pub fn Point.nearest(x: F64, y: F64) -> Point {
  Point {
    x: x.round().to_int_clamped(-side, 2 * side),
    y: y.round().to_int_clamped(-side, 2 * side),
  }
}

pub fn Point.distance_to(self, other: Point) -> F64 { F64(@x - other.x).hypot(F64(@y - other.y)) }

fn Point.toward(self, other: Point, share: F64) -> Point {
  Point.nearest(F64(@x) + F64(other.x - @x) * share, F64(@y) + F64(other.y - @y) * share)
}

pub fn Point.is_within(self, radius: Radius, patch: Patch) -> Bool {
  spec across = column(patch) - @x
  spec down = row(patch) - @y
  claim result == (across * across + down * down <= radius * radius)
  claim if result { @is_in_square(radius, patch) }

  @squared_distance_to(patch) <= radius * radius
}

fn Point.squared_distance_to(self, patch: Patch) -> Int {
  across = column(patch) - @x
  down = row(patch) - @y
  across * across + down * down
}

// The square of patches that holds all those within the radius.
pub fn Point.square(self, radius: Radius) -> List<Patch> {
  claim every patch: Patch {
    if @is_in_square(radius, patch) { result.has(patch) }
  }

  claim every patch in result { @is_in_square(radius, patch) }

  var patches = List<Patch>()
  for y in max(@y - radius, 0)..min(@y + radius + 1, side) {
    for x in max(@x - radius, 0)..min(@x + radius + 1, side) {
      invariant every patch: Patch {
        if @is_in_square(radius, patch) and patch < y * side + x { patches.has(patch) }
      }

      patches.push(y * side + x)
    }
  }

  patches
}

spec fn Point.is_in_square(self, radius: Radius, patch: Patch) -> Bool {
  (column(patch) - @x).abs() <= radius and (row(patch) - @y).abs() <= radius
}

// A trembling hand adds no points, so a tap stays a tap.
pub fn Stroke.extend(edit self, point: Point) {
  if @path.last() is some(last) and last.distance_to(point) < 2.0 { return }
  @path.push(point)
}

// Where the brush touches down. The dabs overlap, so even a hurried line of salt has no gaps.
pub fn Stroke.dabs(self) -> List<Point> {
  claim every point in @path { result.has(point) }

  var dabs = List<Point>()
  for point in @path {
    from = dabs.last() else point
    steps = (from.distance_to(point) * 3.0 / F64(@radius)).ceil().to_int_clamped(1, 10_000)
    for step in 1..steps { dabs.push(from.toward(point, F64(step) / F64(steps))) }
    dabs.push(point)
  }

  dabs
}

pub spec fn Stroke.covers(self, patch: Patch) -> Bool {
  any dab in @dabs() { dab.is_within(@radius, patch) }
}

pub spec fn Stroke.touches_skin(self, ground: Grounds) -> Bool {
  any patch: Patch { @covers(patch) and ground[patch] != :air }
}

// Where the brush first meets skin, as near to its middle as that can be.
pub fn Stroke.first_touch(self, is_skin: pure fn(Patch) -> Bool uses nothing) -> Patch? {
  claim if result is some(patch) { @covers(patch) and is_skin(patch) }
  claim if result is none {
    every patch: Patch { not (@covers(patch) and is_skin(patch)) }
  }

  dabs = @dabs()
  for done, dab in dabs {
    invariant every missed in dabs[..done] {
      every patch: Patch { not (missed.is_within(@radius, patch) and is_skin(patch)) }
    }

    touched = dab.square(@radius).filter(patch => dab.is_within(@radius, patch) and is_skin(patch))
    if touched.min_by(patch => dab.squared_distance_to(patch)) is some(nearest) { return nearest }
  }

  none
}

// The patch under the brush that's nearest to `target`, of those that are wanted.
pub fn Stroke.nearest_to(
  self,
  target: Patch,
  is_wanted: pure fn(Patch) -> Bool uses nothing,
) -> Patch? {
  claim if result is some(patch) { @covers(patch) and is_wanted(patch) }
  claim every patch: Patch {
    if @covers(patch) and is_wanted(patch) {
      result is some(best) and not is_nearer(target, patch, best)
    }
  }

  var nearest: Patch? = none
  dabs = @dabs()
  for dabs_done, dab in dabs {
    invariant every earlier in dabs[..dabs_done] {
      every patch: Patch {
        if earlier.is_within(@radius, patch) and is_wanted(patch) {
          nearest is some(best) and not is_nearer(target, patch, best)
        }
      }
    }

    square = dab.square(@radius)
    spec before = nearest
    for done, patch in square {
      invariant if nearest is some(best) { @covers(best) and is_wanted(best) }
      invariant if before is some(first) {
        nearest is some(best) and not is_nearer(target, first, best)
      }

      invariant every seen in square[..done] {
        if dab.is_within(@radius, seen) and is_wanted(seen) {
          nearest is some(best) and not is_nearer(target, seen, best)
        }
      }

      if nearest is some(best) and not is_nearer(target, patch, best) { continue }
      if dab.is_within(@radius, patch) and is_wanted(patch) { nearest = patch }
    }
  }

  nearest
}

// This goes by a straight line. Among equals the higher wins, and then the one further left.
pub fn is_nearer(target: Patch, patch: Patch, other: Patch) -> Bool {
  from = Point { x: column(target), y: row(target) }
  (from.squared_distance_to(patch), row(patch), column(patch))
    < (from.squared_distance_to(other), row(other), column(other))
}

// Scattered spores can all miss the peach, so the first is put where the brush meets it.
pub fn Stroke.spores(self, ground: Grounds) -> List<Patch> {
  // Spores fall only under the brush, and if that touches any skin, the first lands on skin.
  claim every patch in result { @covers(patch) }
  claim if @touches_skin(ground) { result.first() is some(patch) and ground[patch] != :air }

  first = @first_touch(patch => ground[patch] != :air) else return []
  [first] + @scattered_spores()
}

// The same stroke always scatters its spores in the same way.
fn Stroke.scattered_spores(self) -> List<Patch> {
  claim every patch in result { @covers(patch) }

  start = @path.first() else return []
  spacing = F64(min(@radius, 12))
  var scatter = random.new(start.y * side + start.x)
  var patches = List<Patch>(), last_drop = start
  for dab in @dabs() {
    if dab.distance_to(last_drop) < spacing { continue }
    last_drop = dab
    angle = scatter.float() * tau
    reach = scatter.float().sqrt() * F64(@radius - 1)
    place = Point.nearest(F64(dab.x) + reach * angle.cos(), F64(dab.y) + reach * angle.sin())
    patch = patch_at(place.x, place.y) else continue

    // `reach` leaves room for rounding. Checking it here keeps sines out of the proof.
    if dab.is_within(@radius, patch) { patches.push(patch) }
  }

  patches
}
