// The picture is a square grid of patches, which are numbered row by row from the top left.

pub const side = 480
pub const patch_count = side * side

pub type Patch = Int where 0 <= it < patch_count

pub fn patch_at(x: Int, y: Int) -> Patch? {
  claim (result is not none) == (0 <= x < side and 0 <= y < side)
  claim if result is some(patch) { column(patch) == x and row(patch) == y }

  if 0 <= x < side and 0 <= y < side { y * side + x } else { none }
}

pub fn column(patch: Patch) -> Int { patch % side }
pub fn row(patch: Patch) -> Int { patch / side }

// The eight ways out of a patch, clockwise from the east.
pub const direction_count = 8
pub type Direction = Int where 0 <= it < direction_count

const across: [i8; 8] = [1, 1, 0, -1, -1, -1, 0, 1]
const down: [i8; 8] = [0, 1, 1, 1, 0, -1, -1, -1]

pub fn neighbor(patch: Patch, direction: Direction) -> Patch? {
  patch_at(column(patch) + across[direction], row(patch) + down[direction])
}

pub fn is_diagonal(direction: Direction) -> Bool { direction % 2 == 1 }

pub proof fn neighbors_are_the_patches_that_touch(a: Patch, b: Patch) {
  claim (any direction in 0..direction_count { neighbor(a, direction) == b })
    == (a != b and (column(a) - column(b)).abs() <= 1 and (row(a) - row(b)).abs() <= 1)
}

test "a patch's neighbors are the eight around it" {
  found = List.filled_by(direction_count, direction => neighbor(481, direction))
  expect found == [482, 962, 961, 960, 480, 0, 1, 2]
}

test "the grid doesn't wrap around" {
  expect neighbor(479, 0) is none
  expect neighbor(480, 4) is none
  expect neighbor(5, 6) is none
}
