// Numbers the *cube* of a chunk and the 26 that touch it, by x, then z, then y. Its lowest nine
// numbers also serve for the *square* of a column and the eight around it.
import ./space { Chunk }

pub const cube_size = 27
pub const square_size = 9
pub const middle_of_cube = 13

pub inline fn chunk_in_cube(middle: Chunk, n: Int) -> Chunk {
  Chunk { x: middle.x + n % 3 - 1, y: middle.y + n / 9 - 1, z: middle.z + n / 3 % 3 - 1 }
}

// The way from the middle chunk to another. Each part is -1, 0 or 1.
pub spec data Offset { x: Int, y: Int, z: Int }

pub spec fn offset_of(n: Int) -> Offset { Offset { x: n % 3 - 1, y: n / 9 - 1, z: n / 3 % 3 - 1 } }

pub spec fn number_in_cube(x: Int, y: Int, z: Int) -> Int {
  claim if -1 <= x <= 1 and -1 <= y <= 1 and -1 <= z <= 1 {
    0 <= result < cube_size and offset_of(result) == Offset { x, y, z }
  }

  (x + 1) + 3 * (z + 1) + 9 * (y + 1)
}

pub spec fn number_in_square(x: Int, z: Int) -> Int { number_in_cube(x, -1, z) }
