// A chunk's *view* is its own blocks and those that touch it by a face, an edge or a corner.
import ./grid { ChunkId, Grid, sky_chunk, void_chunk }
import ./light { Light }
import ./space { Chunk, chunk_side, column_of }

// A view is a cube of blocks with this many on each edge.
pub const view_side = chunk_side + 2

// Lists the light in a loaded chunk's view, by x, then z, then y.
pub fn lights(grid: Grid, chunk: Chunk) -> List<Light> {
  proved require grid.atlas().is_true()

  around = chunks_around(grid, chunk)
  var lights = List<Light>()
  lights.reserve(view_side * view_side * view_side)

  // These count from the far corner of the 27 chunks, so the view is from 15 to 32.
  for y in 15..=32 {
    for z in 15..=32 {
      (west, row) = (9 * (y / 16) + 3 * (z / 16), 256 * (y % 16) + 16 * (z % 16))
      lights.push(grid.light.of_chunk(around[west])[row + 15])
      lights.extend(grid.light.of_chunk(around[west + 1])[row..row + 16])
      lights.push(grid.light.of_chunk(around[west + 2])[row])
    }
  }

  lights
}

// Returns the 27 chunks that a view reaches, by x, then z, then y. Outside the loaded world, each
// is the sky if it's above a loaded column, and otherwise the void.
fn chunks_around(grid: Grid, middle: Chunk) -> [ChunkId; 27] {
  proved require grid.atlas().is_true()

  var around = [void_chunk; 27]
  for n, bottom in grid.columns_around(column_of(middle)) {
    for level in 0..3 {
      y = middle.y + level - 1
      if bottom == void_chunk or y < 0 { continue }
      around[9 * level + n] = if y == grid.chunks_high { sky_chunk } else { u32(Int(bottom) + y) }
    }
  }

  around
}
