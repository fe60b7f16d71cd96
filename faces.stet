// Masks of a layer's blocks, and of the neighbors at their faces. A visit uses them to find the
// strips that its new light reaches, without branching.
import masks { bitmask_x16 }
import ./bits { low_byte }
import ./blocks { Layer, is_open }
import ./dues { beside, crosses, faces_target, next_spot }
import ./grid { Face, Grid, face_count }
import ./strip {
  StripNumber, east_end, north_row, northmost, south_row, southmost, west_end, whole_strip,
}

// A mask of blocks for each of a layer's strips.
pub type Masks = [u32; 8]

// A bit for each block of each strip's Setting.
pub data Faces { above: Masks, below: Masks, flanks: Masks, ends: Masks }

pub spec fn marks(masks: Masks, spot: Int) -> Bool {
  0 <= spot < 256 and has_bit(masks[spot / 32], spot % 32)
}

pub spec fn Faces.has(self, face: Face, spot: Int) -> Bool {
  match face {
    :above => marks(@above, spot)
    :below => marks(@below, spot)
    :north | :south => marks(@flanks, spot)
    else => marks(@ends, spot)
  }
}

pub inline fn Faces.filled(mask: u32) -> Faces {
  claim if mask == whole_strip {
    every spot in 0..256 {
      marks(result.above, spot)
        and marks(result.below, spot)
        and marks(result.flanks, spot)
        and marks(result.ends, spot)
    }
  }

  Faces { above: [mask; 8], below: [mask; 8], flanks: [mask; 8], ends: [mask; 8] }
}

pub inline fn Faces.among(self, other: Faces, blocks: Masks) -> Faces {
  claim every spot in 0..256 {
    every face: Face {
      result.has(face, spot) == (@has(face, spot) and other.has(face, spot) and marks(blocks, spot))
    }
  }

  claim every spot in 0..256 {
    result.has(:north, spot)
      == (@has(:north, spot) and other.has(:north, spot) and marks(blocks, spot))
  }

  @pair(other, (a, b) => both(both(a, b), blocks))
}

pub inline fn Faces.with_all(self, other: Faces) -> Faces {
  claim every spot in 0..256 {
    every face: Face {
      result.has(face, spot) == (@has(face, spot) or other.has(face, spot))
    }
  }

  @pair(other, either)
}

// Returns the strips of each neighboring layer that have any of these blocks.
pub inline fn Faces.onward(self) -> [u8; face_count] {
  claim every spot in 0..256 {
    every face: Face {
      if crosses(spot, face) and @has(face, spot) {
        has_bit(result[Int(face)], next_spot(spot, face) / 32)
      }
    }
  }

  (north, south) = (strips_with(@flanks, north_row), strips_with(@flanks, south_row))
  [
    low_byte(strips_with(@above, whole_strip)),
    low_byte(strips_with(@below, whole_strip)),
    low_byte(north <<% southmost),
    low_byte(south >> southmost),
    low_byte(strips_with(@ends, west_end)),
    low_byte(strips_with(@ends, east_end)),
  ]
}

inline fn Faces.pair(self, other: Faces, combine: fn(Masks, Masks) -> Masks) -> Faces {
  Faces {
    above: combine(@above, other.above),
    below: combine(@below, other.below),
    flanks: combine(@flanks, other.flanks),
    ends: combine(@ends, other.ends),
  }
}

// Returns the blocks around each strip that light can enter.
pub inline fn open_around(grid: Grid, layer: Layer, around: [Layer; face_count]) -> Faces {
  proved require every face: Face { around[Int(face)] == beside(grid.links, layer, face) }
  claim every spot in 0..256 {
    every face: Face {
      if crosses(spot, face) {
        result.has(face, spot) == faces_target(grid, :spread, layer, spot, face)
      }
    }
  }

  claim every spot in 16..240 {
    marks(result.flanks, spot)
      == is_open(grid.blocks.of(layer, if spot % 32 < 16 { spot - 16 } else { spot + 16 }))
  }

  [above, below, north, south, west, east] = around
  Faces {
    above: open_in(grid, above),
    below: open_in(grid, below),
    flanks: flank_masks(open_in(grid, north), open_in(grid, layer), open_in(grid, south)),
    ends: end_masks(open_in(grid, west), open_in(grid, east)),
  }
}

inline fn flank_masks(north: Masks, own: Masks, south: Masks) -> Masks {
  claim every spot in 0..256 {
    marks(result, spot)
      == if spot < 16 {
        marks(north, spot + 240)
      } else if spot >= 240 {
        marks(south, spot - 240)
      } else if spot % 32 < 16 {
        marks(own, spot - 16)
      } else {
        marks(own, spot + 16)
      }
  }

  previous = masks_by(n => if n == northmost { north[southmost] } else { own[n - 1] })
  next = masks_by(n => if n == southmost { south[northmost] } else { own[n + 1] })
  masks_by(n => facing_rows(previous[n], next[n]))
}

inline fn facing_rows(north: u32, south: u32) -> u32 {
  claim every k in 0..32 {
    has_bit(result, k) == if k < 16 { has_bit(north, k + 16) } else { has_bit(south, k - 16) }
  } by bits

  (north >> 16) | (south <<% 16)
}

inline fn end_masks(west: Masks, east: Masks) -> Masks {
  claim every spot in 0..256 {
    if spot % 16 == 0 { marks(result, spot) == marks(west, spot + 15) }
  }

  claim every spot in 0..256 {
    if spot % 16 == 15 { marks(result, spot) == marks(east, spot - 15) }
  }

  masks_by(n => facing_ends(west[n], east[n]))
}

inline fn facing_ends(west: u32, east: u32) -> u32 {
  claim every k in 0..32 {
    if k % 16 == 0 { has_bit(result, k) == has_bit(west, k + 15) }
  } by bits

  claim every k in 0..32 {
    if k % 16 == 15 { has_bit(result, k) == has_bit(east, k - 15) }
  } by bits

  ((west & east_end) >> 15) | ((east & west_end) <<% 15)
}

inline fn open_in(grid: Grid, layer: Layer) -> Masks {
  claim every spot in 0..256 { marks(result, spot) == is_open(grid.blocks.of(layer, spot)) }

  open = grid.blocks.open(layer)
  masks_by(n => open[n])
}

inline fn masks_by(mask: fn(StripNumber) -> u32) -> Masks {
  var result = [u32(0); 8]
  for n in 0..8 { result[n] = mask(n) }
  result
}

inline fn both(a: Masks, b: Masks) -> Masks {
  claim every spot in 0..256 { marks(result, spot) == (marks(a, spot) and marks(b, spot)) }

  masks_by(n => a[n] & b[n])
}

pub inline fn either(a: Masks, b: Masks) -> Masks {
  claim every spot in 0..256 { marks(result, spot) == (marks(a, spot) or marks(b, spot)) }

  masks_by(n => a[n] | b[n])
}

// Returns a bit for each strip whose mask has any of these blocks.
pub inline fn strips_with(layer: Masks, blocks: u32) -> u32 {
  claim every spot in 0..256 {
    if marks(layer, spot) and has_bit(blocks, spot % 32) { has_bit(result, spot / 32) }
  }

  var strips: u32 = 0
  for n in 0..8 {
    invariant every m in 0..8 {
      if m < n and layer[m] & blocks != 0 { has_bit(strips, m) }
    }

    strips |= if layer[n] & blocks != 0 { u32(1) << n } else { 0 }
  }

  strips
}

// Returns a bit for each z that has any block.
pub inline fn rows_with(layer: Masks) -> u16 {
  claim every spot in 0..256 {
    if marks(layer, spot) { has_bit(result, spot / 16) }
  }

  var rows = [u16(0); 16]
  for z in 0..16 { rows[z] = u16.wrap(layer[z / 2] >> (16 * (z % 2))) }
  prove every spot in 0..256 {
    if marks(layer, spot) { rows[spot / 16] != 0 }
  }

  bitmask_x16(z => rows[z] != 0)
}

// Returns a bit for each x that has a block in either of a strip's rows.
pub inline fn either_row(blocks: u32) -> u16 {
  claim every k in 0..32 {
    if has_bit(blocks, k) { has_bit(result, k % 16) }
  } by bits

  u16.wrap(blocks | (blocks >> 16))
}
