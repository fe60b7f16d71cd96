// Works on a *strip* of 32 blocks at once: two rows along x, side by side. Their light is 64 bytes,
// which is one cache line, and one or two vectors.
//
// Each loop here becomes an instruction or two. One that doesn't, or that folds the lanes into a
// number by anything but `bitmask_x32`, costs its callers their AVX-512 version.
import masks { bitmask_x32 }
import ./light { Light, dark, faded, level, same_levels }
import ./material { Around, best_arrival, brightens, direct_sun, strands }

// The northern row is first. A mask of a strip's blocks has a bit for each, in the same order.
pub type Strip = [Light; 32]

// A layer's strips are numbered from north to south.
pub type StripNumber = Int where 0 <= it < 8

pub const northmost = 0
pub const southmost = 7

// A bit for each of a layer's strips.
pub const all_strips = 0xff

// Masks of a strip's blocks.
pub const whole_strip: u32 = 0xffff_ffff
pub const north_row: u32 = 0x0000_ffff
pub const south_row: u32 = 0xffff_0000
pub const west_end: u32 = 0x0001_0001
pub const east_end: u32 = 0x8000_8000

pub proof fn rows_and_ends() {
  claim every k in 0..32 { has_bit(whole_strip, k) } by bits
  claim every k in 0..32 {
    has_bit(north_row, k) == (k < 16) and has_bit(south_row, k) == (k >= 16)
  } by bits

  claim every k in 0..32 {
    has_bit(west_end, k) == (k % 16 == 0) and has_bit(east_end, k) == (k % 16 == 15)
  } by bits
}

// The light around a strip. Each neighbor is in the lane of the block that it touches.
pub data Setting {
  above: Strip,
  below: Strip,
  // The row to the north, and then the row to the south.
  flanks: Strip,
  // The blocks to the west and east. The lanes between them are dark.
  ends: Strip,
}

pub spec fn Setting.has_bare_ends(self) -> Bool {
  every k in 0..32 { k % 16 == 0 or k % 16 == 15 or @ends[k] == dark }
}

// The six neighbors of a strip's block k.
pub spec fn Setting.around(self, strip: Strip, k: Int) -> Around {
  require 0 <= k < 32

  Around {
    above: @above[k],
    below: @below[k],
    north: if k < 16 { @flanks[k] } else { strip[k - 16] },
    south: if k < 16 { strip[k + 16] } else { @flanks[k] },
    west: if k % 16 == 0 { @ends[k] } else { strip[k - 1] },
    east: if k % 16 == 15 { @ends[k] } else { strip[k + 1] },
  }
}

// A mask of blocks for each part of a Setting.
pub data Reached { above: u32, below: u32, flanks: u32, ends: u32 }

// The materials of a strip's blocks.
pub data Tints { glow: Strip, absorbed: Strip }

// Whether these materials make the second light of the first.
pub spec fn Tints.make(self, arriving: Strip, admitted: Strip) -> Bool {
  every k in 0..32 {
    every c in 0..4 {
      level(admitted[k], c)
        == max(level(@glow[k], c), level(arriving[k], c) - level(@absorbed[k], c))
    }
  }
}

pub spec fn Tints.due(self, strip: Strip, setting: Setting, k: Int, c: Int) -> Int {
  require 0 <= k < 32

  material.due(@glow[k], @absorbed[k], setting.around(strip, k), c)
}

// No block is brighter than its due.
pub spec fn Tints.support(self, strip: Strip, setting: Setting) -> Bool {
  every k in 0..32 {
    every c in 0..4 { level(strip[k], c) <= @due(strip, setting, k, c) }
  }
}

pub spec fn is_within(dimmer: Strip, brighter: Strip) -> Bool {
  every k in 0..32 {
    every c in 0..4 { level(dimmer[k], c) <= level(brighter[k], c) }
  }
}

// Returns a Setting's `ends`, given the strips to the west and east.
pub inline fn ends_of(west: Strip, east: Strip) -> Strip {
  claim every k in 0..32 {
    result[k] == if k % 16 == 0 { west[k + 15] } else if k % 16 == 15 { east[k - 15] } else { dark }
  }

  var both = [u16(0); 32], ends = [dark; 32]
  for k in 0..32 {
    both[k] = if k % 16 < 8 { west[k | 15].bits } else { east[k & 16].bits }
  }

  for k in 0..32 { ends[k] = Light { bits: both[k] & end_lanes[k] } }
  ends
}

const end_lanes = List.filled_by(32, k => if k % 16 is 0 | 15 { u16(0xffff) } else { 0 })

// Raises every block to its due, and lets that light run along the strip. A level that's above its
// due is left for `withdraw`. `admit` gives the blocks' light from the light that arrives at them.
pub inline fn spread(
  start: Strip,
  setting: Setting,
  tints: ProofOnly<Tints>,
  admit: fn(Strip) -> Strip,
) -> Strip {
  proved require setting.has_bare_ends()
  proved require every arriving: Strip { tints.make(arriving, admit(arriving)) }
  claim every k in 0..32 {
    every c in 0..4 {
      level(result[k], c) == max(level(start[k], c), tints.due(result, setting, k, c))
    }
  }

  outside = Outside.of(setting)

  // Most light comes from outside, so with this start the loop nearly always runs once.
  var strip = raised(start, admit(outside.entering()))
  loop {
    next = raised(start, admit(outside.arriving(strip)))
    if differences(next, strip) == 0 { return strip }
    strip = next
  }
}

inline fn raised(strip: Strip, floor: Strip) -> Strip {
  claim every k in 0..32 {
    every c in 0..4 {
      level(result[k], c) == max(level(strip[k], c), level(floor[k], c))
    }
  }

  Halves.loose(strip).brighter(Halves.loose(floor)).joined()
}

// Puts out the levels that have lost their source, leaving just the block's own glow. Also says
// whether any block is left darker than its due.
//
// A level's due may itself be old light, reflected by a neighbor. Dropping just that far would have
// the two count each other down.
pub inline fn withdraw(
  start: Strip,
  setting: Setting,
  tints: ProofOnly<Tints>,
  admit: fn(Strip) -> Strip,
) -> (Strip, Bool) {
  proved require setting.has_bare_ends()
  proved require every arriving: Strip { tints.make(arriving, admit(arriving)) }
  claim tints.support(result.0, setting) and is_within(result.0, start)
  claim every k in 0..32 {
    every c in 0..4 {
      level(result.0[k], c)
        == if level(start[k], c) <= tints.due(result.0, setting, k, c) {
          level(start[k], c)
        } else {
          level(tints.glow[k], c)
        }
    }
  }

  claim result.1 or every k in 0..32 {
    every c in 0..4 { level(result.0[k], c) == tints.due(result.0, setting, k, c) }
  }

  (outside, glow) = (Outside.of(setting), admit([dark; 32]))
  prove every k in 0..32 {
    every c in 0..4 { level(glow[k], c) == level(tints.glow[k], c) }
  }

  // Most of a lost lamp's strips lose all of its light. So it's quicker to begin with nothing and
  // take back the levels that have a source, than to put them out a block at a time.
  var kept = supported(start, admit(outside.entering()), glow)
  loop {
    due = admit(outside.arriving(kept))
    prove every k in 0..32 {
      every c in 0..4 { level(due[k], c) == tints.due(kept, setting, k, c) }
    }

    next = supported(start, due, glow)
    prove every k in 0..32 {
      every c in 0..4 {
        level(next[k], c)
          == if level(start[k], c) <= level(due[k], c) {
            level(start[k], c)
          } else {
            level(tints.glow[k], c)
          }
      }
    }

    if differences(next, kept) == 0 { return (kept, differences(kept, due) != 0) }
    kept = next
  }
}

// What plain air and plain rock make of the light that arrives.
pub inline fn only(blocks: u32, strip: Strip) -> Strip {
  claim every k in 0..32 {
    result[k] == if has_bit(blocks, k) { strip[k] } else { dark }
  }

  var kept = strip
  for k in 0..32 {
    kept[k] = Light { bits: if blocks & (u32(1) << k) != 0 { strip[k].bits } else { 0 } }
  }

  kept
}

// The materials of a strip that has only plain air, in these blocks, and plain rock.
pub fn Tints.plain(open: u32) -> Tints {
  claim every k in 0..32 {
    result.glow[k] == dark and result.absorbed[k].bits == if has_bit(open, k) { 0 } else { 0xffff }
  }

  Tints { glow: [dark; 32], absorbed: only(~open, [Light { bits: 0xffff }; 32]) }
}

// What any materials make of the light that arrives.
pub inline fn Tints.admit(self, arriving: Strip) -> Strip {
  claim @make(arriving, result)

  Halves.loose(arriving).minus(Halves.of(@absorbed)).brighter(Halves.loose(@glow)).joined()
}

pub inline fn differences(a: Strip, b: Strip) -> u32 {
  claim every k in 0..32 { has_bit(result, k) == (a[k] != b[k]) }
  claim (result == 0) == (a == b)

  bitmask_x32(k => a[k].bits != b[k].bits)
}

// Returns the neighbors that this light would brighten, if they were air.
pub inline fn may_brighten(strip: Strip, setting: Setting) -> Reached {
  claim every k in 0..32 {
    has_bit(result.above, k) == brightens(strip[k], setting.above[k], false)
  }

  claim every k in 0..32 {
    has_bit(result.below, k) == brightens(strip[k], setting.below[k], true)
  }

  claim every k in 0..32 {
    has_bit(result.flanks, k) == brightens(strip[k], setting.flanks[k], false)
  }

  claim every k in 0..32 {
    has_bit(result.ends, k) == brightens(strip[k], setting.ends[k], false)
  }

  sent = Halves.of(fade(strip))
  Reached {
    above: sent.exceeds(setting.above),
    below: Halves.of(with_sun(fade(strip), sun_in(strip))).exceeds(setting.below),
    flanks: sent.exceeds(setting.flanks),
    ends: sent.exceeds(setting.ends),
  }
}

// Returns the neighbors that may have had their light from the levels that a strip has lost.
pub inline fn may_have_lit(before: Strip, after: Strip, setting: Setting) -> Reached {
  claim every k in 0..32 {
    has_bit(result.above, k) == strands(before[k], after[k], setting.above[k], false)
  }

  claim every k in 0..32 {
    has_bit(result.below, k) == strands(before[k], after[k], setting.below[k], true)
  }

  claim every k in 0..32 {
    has_bit(result.flanks, k) == strands(before[k], after[k], setting.flanks[k], false)
  }

  claim every k in 0..32 {
    has_bit(result.ends, k) == strands(before[k], after[k], setting.ends[k], false)
  }

  lost = lost_levels(before, after)
  sent = Halves.of(fade(lost))
  Reached {
    above: sent.explains(setting.above),
    below: Halves.of(with_sun(fade(lost), sun_in(lost))).explains(setting.below),
    flanks: sent.explains(setting.flanks),
    ends: sent.explains(setting.ends),
  }
}

inline fn lost_levels(before: Strip, after: Strip) -> Strip {
  claim every k in 0..32 {
    every c in 0..4 {
      level(result[k], c)
        == if level(before[k], c) == level(after[k], c) { 0 } else { level(before[k], c) }
    }
  }

  Halves.of(before).pair(Halves.of(after), (a, b) => if a == b { 0 } else { a }).joined()
}

inline fn with_sun(strip: Strip, sun: Strip) -> Strip {
  proved require every k in 0..32 { sun[k].bits == 0 or sun[k].bits == 0xf000 }
  claim every k in 0..32 {
    every c in 0..4 {
      level(result[k], c) == if c == 0 and sun[k].bits != 0 { 15 } else { level(strip[k], c) }
    }
  }

  either(strip, sun)
}

// What a Setting gives a strip, which stays the same while light runs along it.
type Outside { brightest: Halves, sun: Strip, setting: ProofOnly<Setting> }
  claim @brightest.is_split() and @setting.has_bare_ends()
  claim every k in 0..32 {
    @sun[k].bits == if level(@setting.above[k], 0) == 15 { 0xf000 } else { 0 }
  }
  claim every k in 0..32 {
    every c in 0..4 {
      @brightest.level(k, c) == max(
        max(level(@setting.above[k], c), level(@setting.below[k], c)),
        max(level(@setting.flanks[k], c), level(@setting.ends[k], c)),
      )
    }
  }

inline fn Outside.of(setting: Setting) -> Outside {
  proved require setting.has_bare_ends()
  claim result.setting == setting

  vertical = Halves.loose(setting.above).brighter(Halves.loose(setting.below))
  brightest = vertical.brighter(Halves.loose(setting.ends)).brighter(Halves.loose(setting.flanks))
  Outside { brightest, sun: sun_in(setting.above), setting: proof_only(setting) }
}

// Returns the light that reaches each block from outside the strip.
inline fn Outside.entering(self) -> Strip {
  claim every k in 0..32 {
    every c in 0..4 {
      level(result[k], c) == max(best_arrival(@setting.around([dark; 32], k), c), 0)
    }
  }

  with_sun(fade(@brightest.joined()), @sun)
}

// Returns the light that reaches each block from its six neighbors.
inline fn Outside.arriving(self, strip: Strip) -> Strip {
  claim every k in 0..32 {
    every c in 0..4 {
      level(result[k], c) == max(best_arrival(@setting.around(strip, k), c), 0)
    }
  }

  (west, east, across) = neighbors_within(strip)
  lengthwise = Halves.loose(west).brighter(Halves.loose(east))
  best = @brightest.brighter(Halves.loose(across)).brighter(lengthwise).joined()
  prove every k in 0..32 {
    every c in 0..4 {
      level(best[k], c) == max(
        max(@brightest.level(k, c), level(across[k], c)),
        max(level(west[k], c), level(east[k], c)),
      )
    }
  }

  prove every k in 0..32 {
    every c in 0..4 {
      level(best[k], c) == material.brightest(@setting.around(strip, k), c)
    }
  }

  with_sun(fade(best), @sun)
}

// Returns each block's neighbors to the west, to the east and in the other row. A block at an end
// takes its one neighbor in the row twice.
inline fn neighbors_within(strip: Strip) -> (Strip, Strip, Strip) {
  claim every k in 0..32 {
    result.0[k] == if k % 16 == 0 { strip[k + 1] } else { strip[k - 1] }
  }

  claim every k in 0..32 {
    result.1[k] == if k % 16 == 15 { strip[k - 1] } else { strip[k + 1] }
  }

  claim every k in 0..32 {
    result.2[k] == if k < 16 { strip[k + 16] } else { strip[k - 16] }
  }

  var west = [dark; 32], east = [dark; 32], across = [dark; 32]
  for k in 0..32 {
    west[k] = strip[if k % 16 == 0 { k + 1 } else { k - 1 }]
  }

  for k in 0..32 {
    east[k] = strip[if k % 16 == 15 { k - 1 } else { k + 1 }]
  }

  for k in 0..32 { across[k] = strip[k ^ 16] }
  (west, east, across)
}

// Keeps the levels that are no more than their due, and takes the others from the glow.
inline fn supported(strip: Strip, due: Strip, glow: Strip) -> Strip {
  claim every k in 0..32 {
    every c in 0..4 {
      level(result[k], c)
        == if level(strip[k], c) <= level(due[k], c) {
          level(strip[k], c)
        } else {
          level(glow[k], c)
        }
    }
  }

  (a, b, c) = (Halves.of(strip), Halves.of(due), Halves.of(glow))
  var high = [u8(0); 64], low = [u8(0); 64]
  for k in 0..64 {
    high[k] = if a.high[k] <= b.high[k] { a.high[k] } else { c.high[k] }
  }

  for k in 0..64 {
    low[k] = if a.low[k] <= b.low[k] { a.low[k] } else { c.low[k] }
  }

  Halves { high, low }.joined()
}

inline fn fade(strip: Strip) -> Strip {
  claim every k in 0..32 {
    every c in 0..4 { level(result[k], c) == max(level(strip[k], c) - 1, 0) }
  }

  each_light(strip, faded)
}

inline fn sun_in(strip: Strip) -> Strip {
  claim every k in 0..32 {
    result[k].bits == if level(strip[k], 0) == 15 { 0xf000 } else { 0 }
  }

  each_light(strip, direct_sun)
}

inline fn each_light(strip: Strip, change: fn(Light) -> Light) -> Strip {
  var result = strip
  for k in 0..32 { result[k] = change(strip[k]) }
  result
}

pub inline fn either(a: Strip, b: Strip) -> Strip {
  claim every k in 0..32 { result[k].bits == a[k].bits | b[k].bits }

  var both = a
  for k in 0..32 { both[k] = Light { bits: a[k].bits | b[k].bits } }
  both
}

// A strip's bytes, masked to their high and their low half-bytes. Each level then has a byte to
// itself, so one instruction compares 64 of them.
type Halves { high: [u8; 64], low: [u8; 64] }

spec fn Halves.level(self, k: Int, c: Int) -> Int {
  require 0 <= k < 32

  match c {
    0 => @high[2 * k + 1] / 16
    1 => @low[2 * k + 1]
    2 => @high[2 * k] / 16
    else => @low[2 * k]
  }
}

spec fn Halves.is_split(self) -> Bool {
  every k in 0..64 { @low[k] < 16 }
}

spec fn Halves.is_masked(self) -> Bool {
  every k in 0..64 { @high[k] % 16 == 0 }
}

inline fn Halves.of(strip: Strip) -> Halves {
  claim result.is_split() and result.is_masked()
  claim every k in 0..32 {
    every c in 0..4 { result.level(k, c) == level(strip[k], c) }
  }

  Halves.loose(strip).masked()
}

// Leaves the low half-bytes under the high ones, where they can't affect which level is higher.
inline fn Halves.loose(strip: Strip) -> Halves {
  claim result.is_split()
  claim every k in 0..32 {
    every c in 0..4 { result.level(k, c) == level(strip[k], c) }
  }

  var high = [u8(0); 64], low = [u8(0); 64]
  for k in 0..64 { high[k] = u8.wrap(strip[k / 2].bits >> (8 * (k % 2))) }
  for k in 0..64 { low[k] = high[k] & 0x0f }
  Halves { high, low }
}

inline fn Halves.masked(self) -> Halves {
  claim result.is_masked() and result.low == @low
  claim every k in 0..32 {
    every c in 0..4 { result.level(k, c) == @level(k, c) }
  }

  var high = [u8(0); 64]
  for k in 0..64 { high[k] = @high[k] & 0xf0 }
  Halves { high, low: @low }
}

inline fn Halves.joined(self) -> Strip {
  proved require @is_split()
  claim every k in 0..32 {
    every c in 0..4 { level(result[k], c) == @level(k, c) }
  }

  @masked().overlaid()
}

inline fn Halves.overlaid(self) -> Strip {
  claim if @is_split() and @is_masked() {
    every k in 0..32 {
      every c in 0..4 { level(result[k], c) == @level(k, c) }
    }
  }

  claim every k in 0..32 {
    (result[k] == dark)
      == (@high[2 * k] == 0 and @low[2 * k] == 0 and @high[2 * k + 1] == 0 and @low[2 * k + 1] == 0)
  }

  var bytes = [u8(0); 64], strip = [dark; 32]
  for k in 0..64 { bytes[k] = @high[k] | @low[k] }
  for k in 0..32 {
    strip[k] = Light { bits: u16(bytes[2 * k]) | (u16(bytes[2 * k + 1]) << 8) }
  }

  strip
}

inline fn Halves.pair(self, other: Halves, combine: fn(u8, u8) -> u8) -> Halves {
  var high = [u8(0); 64], low = [u8(0); 64]
  for k in 0..64 { high[k] = combine(@high[k], other.high[k]) }
  for k in 0..64 { low[k] = combine(@low[k], other.low[k]) }
  Halves { high, low }
}

inline fn Halves.brighter(self, other: Halves) -> Halves {
  proved require @is_split() and other.is_split()
  claim result.is_split()
  claim every k in 0..32 {
    every c in 0..4 { result.level(k, c) == max(@level(k, c), other.level(k, c)) }
  }

  @pair(other, (a, b) => max(a, b))
}

inline fn Halves.minus(self, other: Halves) -> Halves {
  claim every k in 0..64 { result.high[k] == max(@high[k] - other.high[k], 0) }
  claim every k in 0..64 { result.low[k] == max(@low[k] - other.low[k], 0) }

  @pair(other, (a, b) => a.saturating_sub(b))
}

// Returns the blocks that have a level below this one.
inline fn Halves.exceeds(self, strip: Strip) -> u32 {
  proved require @is_masked()
  claim every k in 0..32 {
    has_bit(result, k) == any c in 0..4 { @level(k, c) > level(strip[k], c) }
  }

  differences(@minus(Halves.loose(strip)).overlaid(), [dark; 32])
}

// Returns the blocks that have a level which is lit, and no higher than this one.
inline fn Halves.explains(self, strip: Strip) -> u32 {
  proved require @is_masked()
  claim every k in 0..32 {
    has_bit(result, k) == any c in 0..4 { 0 < level(strip[k], c) <= @level(k, c) }
  }

  explained = @pair(Halves.of(strip), (sent, level) => if level <= sent { level } else { 0 })
  differences(explained.joined(), [dark; 32])
}
