// Finds the strips that need a repair when a chunk joins the lit world, or leaves it. Most don't,
// as they're in full sun or in the dark, and so is all that's around them.
import masks { bitmask_x32 }
import ./bits { take_lowest_bit, with_bit_if }
import ./blocks { Layer, is_open, is_special }
import ./dues { beside, crosses, linked, near, needs, next_spot, opposite }
import ./grid { ChunkId, Face, Grid, first_chunk, first_layer, lowest_layer, sides, void_chunk }
import ./layout { is_sound, joined }
import ./light { dark, lamp_bits, sideways_sun_bits, sunlight }
import ./material { Material }
import ./queue { Queue }
import ./space { LayerCount, chunk_side }
import ./strip { Strip, all_strips, northmost, rows_and_ends, southmost, whole_strip }

// The queue has lost nothing, and has only gained strips of joined chunks, the void or the sky.
pub spec fn only_gains(before: Queue, after: Queue, links: [ChunkId]) -> Bool {
  after.includes(before) and every layer: Layer {
    layer < first_layer or joined(links, layer / 16) or after.strips(layer) == before.strips(layer)
  }
}

// Gives direct sunlight to the top layers of a chunk that was just joined, as far down as they're
// all air, and queues whatever else may be too dark. Returns a bit for each layer that it lit.
pub simd fn first_light(edit grid: Grid, edit spreads: Queue, chunk: ChunkId) -> u16 {
  proved require is_sound(grid)
    and joined(grid.links, chunk)
    and linked(grid.links, chunk, :below) == void_chunk
  claim is_sound(grid) and only_gains(old spreads, spreads, grid.links)
  claim has_first_light(old grid, grid, spreads, chunk, result)

  (lowest, above) = (lowest_layer(chunk), grid.light.summary(grid.neighbor(chunk, :above)))
  shaded = if above.sunny & 1 == 0 { chunk_side } else { grid.blocks.height_in_chunk(lowest) }
  grid.light.fill_with_sun(chunk, shaded)
  sunny = grid.light.summary(chunk).sunny
  prove every spot in 0..256 {
    above.allows(0, grid.light.of(16 * linked(grid.links, chunk, :above), spot))
  }

  prove is_sound(grid) and is_sunlit(grid, chunk, shaded)
  for done, side in sides {
    invariant every layer in lowest + shaded..lowest + 16 {
      every spot in 0..256 {
        every face in sides[..done] { has_met_sun(grid, spreads, layer, spot, face) }
      }
    }

    meet_sun(grid, edit spreads, chunk, side, sunny)
  }

  if shaded != 0 {
    queue_shade(grid, edit spreads, chunk, shaded, shaded < chunk_side or above.lit & 1 != 0)
  }

  prove every layer in lowest + shaded..lowest + 16 {
    every spot in 0..256 {
      every face in sides { has_met_sun(grid, spreads, layer, spot, face) }
    }
  }

  prove every layer in lowest..lowest + 16 {
    every spot in 0..256 {
      not needs(grid, :withdraw, layer, spot)
        and (spreads.has(layer, spot) or not needs(grid, :spread, layer, spot))
    }
  } by {
    first_needs(grid, chunk, shaded, layer, spot)
  }

  prove every layer in lowest + shaded..lowest + 16 {
    every spot in 0..256 {
      every face: Face { shares_sun(grid, spreads, layer, spot, face) }
    }
  }

  sunny
}

pub spec fn has_first_light(a: Grid, b: Grid, spreads: Queue, chunk: Int, sunny: u16) -> Bool {
  (every layer: Layer {
    every spot in 0..256 {
      b.light.of(layer, spot)
        == if layer / 16 != chunk {
          a.light.of(layer, spot)
        } else if has_bit(sunny, layer % 16) {
          sunlight
        } else {
          dark
        }
    }
  })
    and (every layer in 16 * chunk..16 * chunk + 16 {
      every spot in 0..256 {
        not needs(b, :withdraw, layer, spot)
          and (spreads.has(layer, spot) or not needs(b, :spread, layer, spot))
      }
    })
    and every layer in 16 * chunk..16 * chunk + 16 {
      every spot in 0..256 {
        every face: Face {
          not has_bit(sunny, layer % 16) or shares_sun(b, spreads, layer, spot, face)
        }
      }
    }
}

// Above its shaded layers, which are dark, a chunk is air in direct sunlight.
spec fn is_sunlit(grid: Grid, chunk: Int, shaded: Int) -> Bool {
  every layer in 16 * chunk..16 * chunk + 16 {
    every spot in 0..256 {
      if layer % 16 < shaded {
        grid.light.of(layer, spot) == dark
      } else {
        grid.light.of(layer, spot) == sunlight
          and grid.blocks.of(layer, spot) == Material.air()
          and near(grid.light, grid.links, layer, spot, :above) == sunlight
      }
    }
  }
}

// A sunny block's neighbor in another joined chunk is waiting, if the sun would brighten it.
pub spec fn shares_sun(grid: Grid, spreads: Queue, layer: Int, spot: Int, face: Face) -> Bool {
  (other, at) = (beside(grid.links, layer, face), next_spot(spot, face))
  not crosses(spot, face)
    or other < first_layer
    or other / 16 == layer / 16
    or grid.light.of(other, at).bits >= sideways_sun_bits
    or not is_open(grid.blocks.of(other, at))
    or spreads.has(other, at)
}

spec fn sees_lamp(grid: Grid, layer: Int, spot: Int, face: Face) -> Bool {
  crosses(spot, face) and near(grid.light, grid.links, layer, spot, face).bits & lamp_bits != 0
}

spec fn has_met_sun(grid: Grid, spreads: Queue, layer: Int, spot: Int, face: Face) -> Bool {
  shares_sun(grid, spreads, layer, spot, face)
    and (spreads.has(layer, spot) or not sees_lamp(grid, layer, spot, face))
}

// Whether a dark block glows, or lets in a neighbor's light.
spec fn may_be_lit(grid: Grid, layer: Int, spot: Int) -> Bool {
  material = grid.blocks.of(layer, spot)
  is_special(material)
    or (is_open(material)
      and any face: Face { near(grid.light, grid.links, layer, spot, face) != dark })
}

proof fn first_needs(grid: Grid, chunk: ChunkId, shaded: Int, layer: Int, spot: Int) {
  require is_sunlit(grid, chunk, shaded) and layer / 16 == chunk and layer >= 0 and 0 <= spot < 256
  require grid.light.of(16 * void_chunk + 15, spot) == dark
    and linked(grid.links, chunk, :below) == void_chunk
  claim not needs(grid, :withdraw, layer, spot)
  claim if needs(grid, :spread, layer, spot) {
    if layer % 16 < shaded {
      may_be_lit(grid, layer, spot)
    } else {
      any face in sides { sees_lamp(grid, layer, spot, face) }
    }
  }

  dues.in_sun_or_dark(
    grid.blocks.of(layer, spot),
    dues.all_near(grid.light, grid.links, layer, spot),
  )
}

inline fn queue_shade(
  grid: Grid,
  edit spreads: Queue,
  chunk: ChunkId,
  shaded: LayerCount,
  is_lit_from_above: Bool,
) {
  proved require is_sound(grid)
    and joined(grid.links, chunk)
    and linked(grid.links, chunk, :below) == void_chunk
    and is_sunlit(grid, chunk, shaded)
  proved require is_lit_from_above or every spot in 0..256 {
    near(grid.light, grid.links, 16 * chunk + shaded - 1, spot, :above) == dark
  }

  claim only_gains(old spreads, spreads, grid.links)
  claim every layer in 16 * chunk..16 * chunk + shaded {
    every spot in 0..256 {
      spreads.has(layer, spot) or not may_be_lit(grid, layer, spot)
    }
  }

  (north, south) = (lit_beside(grid, chunk, :north), lit_beside(grid, chunk, :south))
  (west, east) = (lit_beside(grid, chunk, :west), lit_beside(grid, chunk, :east))

  // Going down, sunlight needs just one visit to each strip.
  for y in reverse 0..shaded {
    invariant every done in 16 * chunk + y..16 * chunk + shaded {
      every spot in 0..256 { spreads.has(done, spot) or not may_be_lit(grid, done, spot) }
    }

    layer = lowest_layer(chunk) + y
    top = if is_lit_from_above and y == shaded - 1 { whole_strip } else { 0 }
    exposure = Exposure {
      top,
      west: border_if(west, y, :west),
      east: border_if(east, y, :east),
      north: border_if(north, y, :north),
      south: border_if(south, y, :south),
    }

    proof rows_and_ends()
    prove every spot in 0..256 {
      every face: Face {
        near(grid.light, grid.links, layer, spot, face) == dark or exposure.has(spot)
      }
    } by {
      cases face
    }

    spreads.push(layer, exposure.strips(grid.blocks.open(layer), grid.blocks.special(layer)))
  }
}

// The blocks of a strip that light may enter, from each direction.
data Exposure { top: u32, west: u32, east: u32, north: u32, south: u32 }

spec fn Exposure.has(self, spot: Int) -> Bool {
  k = spot % 32
  has_bit(@top, k)
    or has_bit(@west, k)
    or has_bit(@east, k)
    or (spot / 32 == northmost and has_bit(@north, k))
    or (spot / 32 == southmost and has_bit(@south, k))
}

inline fn Exposure.strips(self, open: [u32], special: [u32]) -> u8 {
  require open.size == 8 and special.size == 8
  claim every spot in 0..256 {
    if has_bit(special[spot / 32], spot % 32)
        or (has_bit(open[spot / 32], spot % 32) and @has(spot)) {
      has_bit(result, spot / 32)
    }
  }

  exposed = bits.union(@top, bits.union(@west, @east))
  var strips: u8 = 0
  for n in 0..8 {
    invariant every m in 0..8 {
      if m < n and (open[m] & exposed != 0 or special[m] != 0) { has_bit(strips, m) }
    }

    strips |= if (open[n] & exposed) | special[n] != 0 { u8(1) << n } else { 0 }
  }

  strips = with_bit_if(strips, northmost, open[northmost] & @north != 0)
  with_bit_if(strips, southmost, open[southmost] & @south != 0)
}

// Queues the strips that may have light from a chunk that's about to be removed.
pub simd fn last_light(grid: Grid, edit withdrawals: Queue, chunk: ChunkId) {
  proved require is_sound(grid) and chunk >= first_chunk
  claim only_gains(old withdrawals, withdrawals, grid.links)
  claim every layer in 16 * chunk..16 * chunk + 16 {
    every spot in 0..256 {
      every face in sides { can_leave(grid, withdrawals, layer, spot, face) }
    }
  }

  for done, side in sides {
    invariant every layer in 16 * chunk..16 * chunk + 16 {
      every spot in 0..256 {
        every face in sides[..done] { can_leave(grid, withdrawals, layer, spot, face) }
      }
    }

    leave_side(grid, edit withdrawals, chunk, side)
  }
}

// A block's neighbor in the next column is waiting, if it may have light from this one.
pub spec fn can_leave(grid: Grid, withdrawals: Queue, layer: Int, spot: Int, face: Face) -> Bool {
  (other, at) = (beside(grid.links, layer, face), next_spot(spot, face))
  not crosses(spot, face)
    or grid.light.of(layer, spot) == dark
    or not is_picked(grid, :lit_sideways, other, at)
    or withdrawals.has(other, at)
}

inline fn leave_side(grid: Grid, edit withdrawals: Queue, chunk: ChunkId, side: Face) {
  proved require is_sound(grid) and chunk >= first_chunk and side.is_side
  claim only_gains(old withdrawals, withdrawals, grid.links)
  claim every layer in 16 * chunk..16 * chunk + 16 {
    every spot in 0..256 { can_leave(grid, withdrawals, layer, spot, side) }
  }

  other = grid.neighbor(chunk, side)
  (lit, summary) = (grid.light.summary(chunk).lit, grid.light.summary(other))
  var layers = bits.without(bits.common(lit, summary.lit), summary.sunny)
  while layers != 0 {
    invariant every own in 16 * chunk..16 * chunk + 16 {
      every spot in 0..256 {
        has_bit(layers, own % 16) or can_leave(grid, withdrawals, own, spot, side)
      }
    }

    decreases layers

    y = take_lowest_bit(edit layers)
    prove y < 16
    layer = lowest_layer(other) + y
    withdrawals.push(layer, border_where(grid, layer, side, :lit_sideways))
  }
}

// Where sunny layers meet a neighbor's that aren't, the sun may spread out and lamplight may come
// in.
inline fn meet_sun(grid: Grid, edit spreads: Queue, chunk: ChunkId, side: Face, sunny: u16) {
  proved require is_sound(grid) and joined(grid.links, chunk) and side.is_side
  claim only_gains(old spreads, spreads, grid.links)
  claim every layer in 16 * chunk..16 * chunk + 16 {
    every spot in 0..256 {
      not has_bit(sunny, layer % 16) or has_met_sun(grid, spreads, layer, spot, side)
    }
  }

  proof layout.link_is_mutual(grid.links, chunk)
  proof sides_have_borders(side)
  other = grid.neighbor(chunk, side)
  if other == void_chunk { return }
  var layers = bits.without(sunny, grid.light.summary(other).sunny)
  while layers != 0 {
    invariant every own in 16 * chunk..16 * chunk + 16 {
      every spot in 0..256 {
        has_bit(layers, own % 16)
          or not has_bit(sunny, own % 16)
          or has_met_sun(grid, spreads, own, spot, side)
      }
    }

    decreases layers

    y = take_lowest_bit(edit layers)
    prove y < 16
    layer = lowest_layer(other) + y
    spreads.push(layer, border_where(grid, layer, side, :shaded))
    if border_where(grid, layer, side, :lamplit) != 0 {
      spreads.push(lowest_layer(chunk) + y, side.strips)
    }
  }
}

// The kinds of block that are looked for along a border.
type Pick = lit_sideways | shaded | lamplit

spec fn is_picked(grid: Grid, pick: Pick, layer: Int, spot: Int) -> Bool {
  pick.fits(grid.light.of(layer, spot).bits, is_open(grid.blocks.of(layer, spot)))
}

spec fn Pick.fits(self, light: u16, can_enter: Bool) -> Bool {
  match self {
    :lit_sideways => light != 0 and light != sunlight.bits
    :shaded => light < sideways_sun_bits and can_enter
    :lamplit => light & lamp_bits != 0
  }
}

inline fn Pick.blocks(self, lights: Strip, open: u32) -> u32 {
  claim every k in 0..32 {
    has_bit(result, k) == @fits(lights[k].bits, has_bit(open, k))
  }

  match self {
    :lit_sideways => bits.common(
      bitmask_x32(k => lights[k].bits != 0),
      bitmask_x32(k => lights[k].bits != sunlight.bits),
    )
    :shaded => bits.common(bitmask_x32(k => lights[k].bits < sideways_sun_bits), open)
    :lamplit => bitmask_x32(k => lights[k].bits & lamp_bits != 0)
  }
}

// Looks at the layer that's beyond one side of a chunk, and returns its strips that have a picked
// block against that chunk.
inline fn border_where(grid: Grid, layer: Layer, side: Face, pick: Pick) -> u8 {
  claim every spot in 0..256 {
    if crosses(spot, opposite(side)) and is_picked(grid, pick, layer, spot) {
      has_bit(result, spot / 32)
    }
  }

  (sheet, border) = (grid.light.sheet(layer), side.opposite())
  prove border == opposite(side)
  var strips: u8 = 0, left = u32(border.strips)
  while left != 0 {
    invariant left <= all_strips and every spot in 0..256 {
      if crosses(spot, border) and is_picked(grid, pick, layer, spot) {
        has_bit(strips, spot / 32) or has_bit(left, spot / 32)
      }
    }

    decreases left

    n = take_lowest_bit(edit left)
    open = if pick is :shaded { grid.blocks.open(layer)[n] } else { 0 }
    picked = bits.common(pick.blocks(grid.light.strip(sheet, n), open), border.blocks)
    prove every spot in 32 * n..32 * n + 32 {
      if crosses(spot, border) and is_picked(grid, pick, layer, spot) { has_bit(picked, spot % 32) }
    }

    strips = with_bit_if(strips, n, picked != 0)
  }

  strips
}

proof fn sides_have_borders(side: Face) {
  claim every spot in 0..256 {
    if crosses(spot, side) {
      has_bit(side.strips, spot / 32) and has_bit(side.blocks, spot % 32)
    }
  }
}

inline fn lit_beside(grid: Grid, chunk: ChunkId, side: Face) -> u16 {
  grid.light.summary(grid.neighbor(chunk, side)).lit
}

// Returns a strip's blocks on one side if `layers` has a bit for y, and otherwise none of them.
inline fn border_if(layers: u16, y: Int, side: Face) -> u32 {
  claim result == if has_bit(layers, y) { side.blocks } else { 0 }

  side.blocks * u32((layers >> y) & 1)
}
