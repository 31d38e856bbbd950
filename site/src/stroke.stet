// One stroke of the brush: the patches that it covers, and the spores that it drops.
import json { Json }
import math { tau }
import random
import ./grid { Patch, column, patch_at, row, side }
import ./strains { Strain }

// A place on the grid. A stroke may wander off the grid and come back.
pub type Coordinate = Int where -side <= it <= 2 * side
pub data Point { x: Coordinate, y: Coordinate }

pub type Brush = mold(Strain) | salt | bruise
pub type Radius = Int where 2 <= it <= 40
pub data Stroke { brush: Brush, radius: Radius, path: List<Point> }

Point is Json
Brush is Json
Stroke is Json

pub fn Point.nearest(x: F64, y: F64) -> Point {
  Point {
    x: x.round().to_int_clamped(-side, 2 * side),
    y: y.round().to_int_clamped(-side, 2 * side),
  }
}

pub fn Point.distance_to(self, other: Point) -> F64 { F64(@x - other.x).hypot(F64(@y - other.y)) }

fn Point.toward(self, other: Point, share: F64) -> Point {
  Point.nearest(F64(@x) + F64(other.x - @x) * share, F64(@y) + F64(other.y - @y) * share)
}

pub fn Point.is_within(self, radius: Radius, patch: Patch) -> Bool {
  claim if result { @is_in_square(radius, patch) }

  across = column(patch) - @x
  down = row(patch) - @y
  across * across + down * down <= radius * radius
}

// The square of patches that holds all those within the radius.
pub fn Point.square(self, radius: Radius) -> List<Patch> {
  claim every patch: Patch {
    if @is_in_square(radius, patch) { result.has(patch) }
  }

  var patches = List<Patch>()
  for y in max(@y - radius, 0)..min(@y + radius + 1, side) {
    for x in max(@x - radius, 0)..min(@x + radius + 1, side) {
      invariant every patch: Patch {
        if @is_in_square(radius, patch) and patch < y * side + x { patches.has(patch) }
      }

      patches.push(y * side + x)
    }
  }

  patches
}

spec fn Point.is_in_square(self, radius: Radius, patch: Patch) -> Bool {
  (column(patch) - @x).abs() <= radius and (row(patch) - @y).abs() <= radius
}

// A trembling hand adds no points, so a tap stays a tap.
pub fn Stroke.extend(edit self, point: Point) {
  if @path.last() is some(last) and last.distance_to(point) < 2.0 { return }
  @path.push(point)
}

// Where the brush touches down. The dabs overlap, so even a hurried line of salt has no gaps.
pub fn Stroke.dabs(self) -> List<Point> {
  var dabs = List<Point>()
  for point in @path {
    from = dabs.last() else point
    steps = (from.distance_to(point) * 3.0 / F64(@radius)).ceil().to_int_clamped(1, 10_000)
    for step in 1..=steps { dabs.push(from.toward(point, F64(step) / F64(steps))) }
  }

  dabs
}

// The first spore falls right under the brush, and the rest are scattered along the stroke, within
// its width. The same stroke always scatters them in the same way.
pub fn Stroke.spores(self) -> List<Patch> {
  start = @path.first() else return []
  spacing = F64(min(@radius, 12))
  var scatter = random.new(start.y * side + start.x)
  var places: List<Point> = [start], last_drop = start
  for dab in @dabs() {
    if dab.distance_to(last_drop) < spacing { continue }
    last_drop = dab
    angle = scatter.float() * tau
    reach = scatter.float().sqrt() * F64(@radius - 1)
    places.push(Point.nearest(F64(dab.x) + reach * angle.cos(), F64(dab.y) + reach * angle.sin()))
  }

  places.filter_map(place => patch_at(place.x, place.y))
}
