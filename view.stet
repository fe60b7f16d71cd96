// A chunk's *view* is its own blocks and those that touch it by a face, an edge or a corner.
import ./cube { cube_size, middle_of_cube, offset_of, square_size }
import ./grid { ChunkId, Grid, sky_chunk, void_chunk }
import ./light { Light }
import ./space { Chunk, Region, chunk_side, column_of }

// A view is a cube of blocks with this many on each edge.
pub const view_side = chunk_side + 2

// Lists the light in a loaded chunk's view, by x, then z, then y.
pub fn lights(grid: Grid, chunk: Chunk) -> List<Light> {
  proved require grid.atlas().is_true()

  around = chunks_around(grid, chunk)
  var lights = List<Light>()
  lights.reserve(view_side * view_side * view_side)

  // These count from the far corner of the 27 chunks, so the view is from 15 to 32.
  for y in 15..=32 {
    for z in 15..=32 {
      (west, row) = (9 * (y / 16) + 3 * (z / 16), 256 * (y % 16) + 16 * (z % 16))
      lights.push(grid.light.of_chunk(around[west])[row + 15])
      lights.extend(grid.light.of_chunk(around[west + 1])[row..row + 16])
      lights.push(grid.light.of_chunk(around[west + 2])[row])
    }
  }

  lights
}

// Returns the cube of chunks that a view reaches. Outside the loaded world, each
// is the sky if it's above a loaded column, and otherwise the void.
fn chunks_around(grid: Grid, middle: Chunk) -> [ChunkId; cube_size] {
  proved require grid.atlas().is_true()

  var around = [void_chunk; cube_size]
  for n, bottom in grid.columns_around(column_of(middle)) {
    for level in 0..3 {
      y = middle.y + level - 1
      if bottom == void_chunk or y < 0 { continue }
      around[square_size * level + n] = if y == grid.chunks_high {
        sky_chunk
      } else {
        u32(Int(bottom) + y)
      }
    }
  }

  around
}

// A bit for each chunk of the cube around one.
pub type Views = u32

pub const own_view: Views = 1 << middle_of_cube

pub spec fn is_in_one_chunk(region: Region) -> Bool {
  Region { low, high } = region
  low.x.floor_div(16) == high.x.floor_div(16)
    and low.y.floor_div(16) == high.y.floor_div(16)
    and low.z.floor_div(16) == high.z.floor_div(16)
}

// Whether a region of one chunk reaches the view of number n of the cube around it.
pub spec fn reaches(region: Region, n: Int) -> Bool {
  Region { low, high } = region
  reaches_along(low.x, high.x, offset_of(n).x)
    and reaches_along(low.y, high.y, offset_of(n).y)
    and reaches_along(low.z, high.z, offset_of(n).z)
}

spec fn reaches_along(low: Int, high: Int, offset: Int) -> Bool {
  (offset != -1 or low.floor_mod(16) == 0) and (offset != 1 or high.floor_mod(16) == 15)
}

pub inline fn views_reached(region: Region) -> Views {
  claim result != 0 and every n in 0..cube_size { has_bit(result, n) == reaches(region, n) }

  Region { low, high } = region
  views_beyond(
    low.x & 15 == 0,
    high.x & 15 == 15,
    low.z & 15 == 0,
    high.z & 15 == 15,
    low.y & 15 == 0,
    high.y & 15 == 15,
  )
}

// Given the faces of a chunk that a region touches.
inline fn views_beyond(
  west: Bool,
  east: Bool,
  north: Bool,
  south: Bool,
  below: Bool,
  above: Bool,
) -> Views {
  claim result != 0 by bits
  claim every n in 0..cube_size {
    has_bit(result, n)
      == ((offset_of(n).x != -1 or west)
        and (offset_of(n).x != 1 or east)
        and (offset_of(n).z != -1 or north)
        and (offset_of(n).z != 1 or south)
        and (offset_of(n).y != -1 or below)
        and (offset_of(n).y != 1 or above))
  } by bits

  row = u32(west) + 2 + 4 * u32(east)
  square = row * (u32(north) + 8 + 64 * u32(south))
  square * (u32(below) + 512 + 512 * 512 * u32(above))
}
