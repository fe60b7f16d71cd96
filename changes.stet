// Remembers where light has changed, as one box for each chunk.
import ./space { Chunk, Position, Region, chunk_side }

pub type Changes {
  // For each of the grid's chunks, a bit for each x that has a change, then 16 for z and 16 for y.
  masks: List<u64> = [],
  // The chunks whose masks aren't 0.
  chunks: List<Int> = [],
}

pub fn Changes.new() -> Changes { Changes {} }

pub fn Changes.make_room(edit self, chunk_count: Size) { @masks.grow_to(chunk_count, 0) }

// `xs`, `ys` and `zs` have a bit for each coordinate at which the chunk has changed.
pub inline fn Changes.add(edit self, chunk: Size, xs: u16, ys: u16, zs: u16) {
  mask = @masks[chunk]
  if mask == 0 { @chunks.push(chunk) }
  @masks[chunk] = mask | u64(xs) | (u64(zs) << 16) | (u64(ys) << 32)
}

// Returns the boxes, and forgets them. `places` says where each of the grid's chunks is.
pub fn Changes.take_regions(edit self, places: [Chunk]) -> List<Region> {
  var regions = List<Region>()
  regions.reserve(@chunks.size)
  for chunk in @chunks {
    (mask, place) = (replace(edit @masks[chunk], 0), places[chunk])
    (low_x, high_x) = span(place.x, u16.wrap(mask))
    (low_z, high_z) = span(place.z, u16.wrap(mask >> 16))
    (low_y, high_y) = span(place.y, u16.wrap(mask >> 32))
    regions.push(Region {
      low: Position { x: low_x, y: low_y, z: low_z },
      high: Position { x: high_x, y: high_y, z: high_z },
    })
  }

  @chunks.clear()
  regions
}

// Returns the coordinates of the first and last blocks that have a bit, along one axis of a chunk.
fn span(chunk: Int, bits: u16) -> (Int, Int) {
  start = chunk * chunk_side
  (start + bits.trailing_zeros(), start + (15 - bits.leading_zeros()))
}
