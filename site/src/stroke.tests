import ./rule_helpers { drag, tap }
import ./skin { Ground }

fn all_skin() -> Grounds { List.filled(grid.patch_count, Ground.sound) }

fn level_line(radius: Radius, from: Coordinate, to: Coordinate) -> Stroke {
  drag(:salt, [(from, 10), (to, 10)], radius: radius)
}

test "dabs fill the gap between two points, a third of the radius apart" {
  expect level_line(9, 100, 112).dabs().map(dab => dab.x) == [100, 103, 106, 109, 112]
}

test "a tap drops one spore, right where it lands" {
  expect tap(:mold(:ink), 7, 2, radius: 20).spores(all_skin()) == [967]
}

test "a stroke that starts in the air drops its first spore where the brush meets skin" {
  // The skin is row 10, from column 120 on.
  var ground = all_skin()
  ground.fill(:air)
  ground[4920..5280].fill(:sound)
  expect level_line(9, 115, 115).spores(ground) == [4920]
  expect level_line(9, 50, 111).spores(ground).first() == 4920
  expect level_line(9, 50, 110).spores(ground) == []
}

test "a longer stroke drops more spores, and none off the grid" {
  expect level_line(9, 100, 190).spores(all_skin()).size == 11
  expect level_line(9, -200, -100).spores(all_skin()) == []
}

test "dabs pass through every point, and always overlap" (stroke: Stroke) {
  dabs = stroke.dabs()
  expect stroke.path.all(point => dabs.has(point))
  for i in 1..dabs.size { expect dabs[i].distance_to(dabs[i - 1]) < F64(stroke.radius) }
}

test "a hurried stroke covers the straight line between its points" (
  from: Point,
  to: Point,
  radius: Radius,
) {
  dabs = Stroke { brush: :salt, radius, path: [from, to] }.dabs()
  for percent in 0..=100 {
    x = (from.x * (100 - percent) + to.x * percent + 50).floor_div(100)
    y = (from.y * (100 - percent) + to.y * percent + 50).floor_div(100)
    patch = patch_at(x, y) else continue
    expect dabs.any(dab => dab.is_within(radius, patch))
  }

  // No dab is as much as a patch to one side of that line.
  for dab in dabs {
    twice_area = (to.x - from.x) * (dab.y - from.y) - (to.y - from.y) * (dab.x - from.x)
    expect F64(twice_area.abs()) <= from.distance_to(to)
  }
}

test "a trembling hand adds no points, but a moving one does" {
  var stroke = Stroke { brush: :salt, radius: 3, path: [Point { x: 10, y: 10 }] }
  for (x, y) in [(11, 11), (9, 10), (12, 10), (13, 10)] { stroke.extend(Point { x, y }) }
  expect stroke.path.map(point => point.x) == [10, 12]
}

test "spores fall under the brush, in the order that it went" (stroke: Stroke) {
  dabs = stroke.dabs()
  var next = 0
  for patch in stroke.spores(all_skin()) {
    while next < dabs.size and not dabs[next].is_within(stroke.radius, patch) { next += 1 }
    expect next < dabs.size
  }
}

// One that strayed from under the brush would be left out, and the claims would still hold.
test "no spore is lost in the scattering" (radius: Radius, offset: u8) {
  path = List.filled_by(381, i => Point { x: 50 + i, y: 50 + Int(offset) })
  expect Stroke { brush: :mold(:ink), radius, path }.spores(all_skin()).size
    == 1 + 380 / min(radius, 12)
}

test "spores stay where they fell as the stroke goes on" (stroke: Stroke, next: Point) {
  before = stroke.spores(all_skin())
  expect Stroke { ..stroke, path: stroke.path + [next] }.spores(all_skin())[..before.size] == before
}
