// Remembers which blocks have been *relit*, or given other light, as one box for each chunk.
import ./blocks { Layer }
import ./lightmap { Lightmap }
import ./space { Chunk, Position, Region, chunk_side }

// A bit for each of a chunk's coordinates along x, y or z.
pub const whole_axis: u16 = 0xffff

pub type Relit {
  // For each of the grid's chunks, a bit for each x that has a relit block, then 16 for z and 16
  // for y.
  masks: List<u64> = [],
  // The chunks whose masks aren't 0.
  chunks: List<Int> = [],
}
  claim every chunk in 0..@masks.size { @masks[chunk] == 0 or @chunks.has(chunk) }

// Whether the next regions will cover the block at one spot of a chunk's layer y.
pub spec fn Relit.has(self, chunk: Int, y: Int, spot: Int) -> Bool {
  0 <= chunk < @masks.size and marks(@masks[chunk], y, spot)
}

// This has all that an earlier record did, and each block whose light differs between a and b.
pub spec fn Relit.records(self, earlier: Relit, a: Lightmap, b: Lightmap) -> Bool {
  every layer: Layer {
    every spot in 0..256 {
      if earlier.has(layer / 16, layer % 16, spot) or a.of(layer, spot) != b.of(layer, spot) {
        @has(layer / 16, layer % 16, spot)
      }
    }
  }
}

spec fn marks(mask: u64, y: Int, spot: Int) -> Bool {
  has_bit(mask, spot % 16) and has_bit(mask, 16 + spot / 16) and has_bit(mask, 32 + y)
}

pub fn Relit.new() -> Relit { Relit {} }

pub fn Relit.make_room(edit self, chunk_count: Size) { @masks.grow_to(chunk_count, 0) }

// `xs`, `ys` and `zs` have a bit for each coordinate at which the chunk was relit.
pub inline fn Relit.add(edit self, chunk: Size, xs: u16, ys: u16, zs: u16) {
  claim every y in 0..16 {
    every spot in 0..256 {
      if has_bit(xs, spot % 16) and has_bit(ys, y) and has_bit(zs, spot / 16) {
        @has(chunk, y, spot)
      }
    }
  }

  claim every other: Size {
    every y in 0..16 {
      every spot in 0..256 {
        if (old self).has(other, y, spot) { @has(other, y, spot) }
      }
    }
  }

  mask = @masks[chunk]
  if mask == 0 { @chunks.push(chunk) }
  @masks[chunk] = with_marks(mask, xs, ys, zs)
}

inline fn with_marks(mask: u64, xs: u16, ys: u16, zs: u16) -> u64 {
  claim every k in 0..16 { has_bit(result, k) == (has_bit(mask, k) or has_bit(xs, k)) } by bits
  claim every k in 16..32 {
    has_bit(result, k) == (has_bit(mask, k) or has_bit(zs, k - 16))
  } by bits

  claim every k in 32..48 {
    has_bit(result, k) == (has_bit(mask, k) or has_bit(ys, k - 32))
  } by bits

  mask | u64(xs) | (u64(zs) << 16) | (u64(ys) << 32)
}

// Returns the boxes, and forgets them. `places` says where each of the grid's chunks is.
pub fn Relit.take_regions(edit self, places: [Chunk]) -> List<Region> {
  claim every chunk in 0..places.size {
    every y in 0..16 {
      every spot in 0..256 {
        if (old self).has(chunk, y, spot) {
          any region in result { region.covers(places[chunk], y, spot) }
        }
      }
    }
  }

  var regions = List<Region>()
  regions.reserve(@chunks.size)
  for done, chunk in @chunks {
    invariant every other in 0..@masks.size { @masks[other] == 0 or @chunks[done..].has(other) }
    invariant every other in 0..places.size {
      every y in 0..16 {
        every spot in 0..256 {
          if (old self).has(other, y, spot) {
            marks(@masks[other], y, spot)
              or any region in regions { region.covers(places[other], y, spot) }
          }
        }
      }
    }

    regions.push(box(places[chunk], replace(edit @masks[chunk], 0)))
  }

  @chunks.clear()
  regions
}

inline fn box(place: Chunk, mask: u64) -> Region {
  claim every y in 0..16 {
    every spot in 0..256 {
      if marks(mask, y, spot) { result.covers(place, y, spot) }
    }
  }

  prove every k in 16..32 { has_bit(mask, k) == has_bit(u16.wrap(mask >> 16), k - 16) } by bits
  (low_x, high_x) = span(place.x, u16.wrap(mask))
  (low_z, high_z) = span(place.z, u16.wrap(mask >> 16))
  (low_y, high_y) = span(place.y, u16.wrap(mask >> 32))
  Region {
    low: Position { x: low_x, y: low_y, z: low_z },
    high: Position { x: high_x, y: high_y, z: high_z },
  }
}

// Returns the coordinates of the first and last blocks that have a bit, along one axis of a chunk.
fn span(chunk: Int, bits: u16) -> (Int, Int) {
  claim every k in 0..16 {
    if has_bit(bits, k) { result.0 <= 16 * chunk + k <= result.1 }
  }

  start = chunk * chunk_side
  (start + bits.trailing_zeros(), start + (15 - bits.leading_zeros()))
}
