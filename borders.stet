// Finds the strips that need a repair when a chunk joins the lit world, or leaves it. Most don't,
// as they're in full sun or in the dark, and so is all that's around them.
import masks { bitmask_x32 }
import ./bits { each_bit }
import ./blocks { Layer }
import ./grid { ChunkId, Face, Grid, lowest_layer, sides, void_chunk }
import ./light { sunlight }
import ./queue { Queue }
import ./space { chunk_side }
import ./strip { Strip, StripNumber }

// Gives direct sunlight to the top layers of a chunk that was just joined, as far down as they're
// all air, and queues whatever else may be too dark. Returns a bit for each layer that it lit.
pub simd fn first_light(edit grid: Grid, edit spreads: Queue, chunk: ChunkId) -> u16 {
  proved require grid.light.is_summarized()
  claim grid.light.is_summarized()

  (lowest, above) = (lowest_layer(chunk), grid.light.summary(grid.neighbor(chunk, :above)))
  shaded = if above.sunny & 1 == 0 { chunk_side } else { grid.blocks.height_in_chunk(lowest) }
  grid.light.fill_with_sun(chunk, shaded)
  sunny = grid.light.summary(chunk).sunny
  for side in sides { meet_sun(grid, edit spreads, chunk, side, sunny) }
  if shaded == 0 { return sunny }

  is_lit_from_above = sunny != 0 or above.lit & 1 != 0
  (north, south) = (lit_beside(grid, chunk, :north), lit_beside(grid, chunk, :south))
  (west, east) = (lit_beside(grid, chunk, :west), lit_beside(grid, chunk, :east))

  // Going down, sunlight needs just one visit to each strip.
  for y in reverse 0..shaded {
    top = if is_lit_from_above and y == shaded - 1 { ~u32(0) } else { 0 }
    exposed = top | border_if(west, y, :west) | border_if(east, y, :east)
    (open, special) = (grid.blocks.open(lowest + y), grid.blocks.special(lowest + y))
    var strips: u8 = 0
    for n in 0..8 {
      strips |= if (open[n] & exposed) | special[n] != 0 { u8(1) << n } else { 0 }
    }

    strips |= u8(open[0] & border_if(north, y, :north) != 0)
    strips |= u8(open[7] & border_if(south, y, :south) != 0) << 7
    spreads.push(lowest + y, strips)
  }

  sunny
}

// Queues the strips that may have light from a chunk that's about to be removed.
pub simd fn last_light(grid: Grid, edit withdrawals: Queue, chunk: ChunkId) {
  for side in sides {
    other = grid.neighbor(chunk, side)
    summary = grid.light.summary(other)
    each_bit(grid.light.summary(chunk).lit & summary.lit & ~summary.sunny, y => {
      layer = lowest_layer(other) + y
      withdrawals.push(layer, border_where(grid, layer, side.opposite(), (strip, _) => {
        bitmask_x32(k => strip[k].bits != 0) & bitmask_x32(k => strip[k].bits != sunlight.bits)
      }))
    })
  }
}

// Where sunny layers meet a neighbor's that aren't, the sun may spread out and lamplight may come
// in.
inline fn meet_sun(grid: Grid, edit spreads: Queue, chunk: ChunkId, side: Face, sunny: u16) {
  other = grid.neighbor(chunk, side)
  if other == void_chunk { return }
  each_bit(sunny & ~grid.light.summary(other).sunny, y => {
    layer = lowest_layer(other) + y
    spreads.push(layer, border_where(grid, layer, side.opposite(), (strip, n) => {
      bitmask_x32(k => strip[k].bits < 0xe000) & grid.blocks.open(layer)[n]
    }))

    lamplit = border_where(grid, layer, side.opposite(), (strip, _) => {
      bitmask_x32(k => strip[k].bits & 0x0fff != 0)
    })

    if lamplit != 0 { spreads.push(lowest_layer(chunk) + y, side.strips) }
  })
}

// Returns the strips in which `test` picks a block that's on one side of the layer.
inline fn border_where(
  grid: Grid,
  layer: Layer,
  side: Face,
  test: fn(Strip, StripNumber) -> u32,
) -> u8 {
  sheet = grid.light.sheet(layer)
  var strips: u8 = 0
  each_bit(side.strips, n => {
    strips |= u8(test(grid.light.strip(sheet, n), n) & side.blocks != 0) << n
  })

  strips
}

inline fn lit_beside(grid: Grid, chunk: ChunkId, side: Face) -> u16 {
  grid.light.summary(grid.neighbor(chunk, side)).lit
}

// Returns a strip's blocks on one side if `layers` has a bit for y, and otherwise none of them.
inline fn border_if(layers: u16, y: Int, side: Face) -> u32 { side.blocks * u32((layers >> y) & 1) }
