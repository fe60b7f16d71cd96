// Works on a *strip* of 32 blocks at once: two rows along x, side by side. Their light is 64 bytes,
// which is one cache line, and one or two vectors.
//
// Each loop here becomes an instruction or two. One that doesn't, or that folds the lanes into a
// number by anything but `bitmask_x32`, costs its callers their AVX-512 version.
import masks { bitmask_x32 }
import ./light { Light, dark, faded }
import ./material { direct_sun }

// The northern row is first. A mask of a strip's blocks has a bit for each, in the same order.
pub type Strip = [Light; 32]

// A layer's strips are numbered from north to south.
pub type StripNumber = Int where 0 <= it < 8

pub const west_end: u32 = 0x0001_0001
pub const east_end: u32 = 0x8000_8000

// The light around a strip. Each neighbor is in the lane of the block that it touches.
pub data Setting {
  above: Strip,
  below: Strip,
  // The row to the north, and then the row to the south.
  flanks: Strip,
  // The blocks to the west and east. The lanes between them are dark.
  ends: Strip,
}

// A mask of blocks for each part of a Setting.
pub data Reached { above: u32, below: u32, flanks: u32, ends: u32 }

// The materials of a strip's blocks.
pub data Tints { glow: Strip, absorbed: Strip }

// Returns a Setting's `ends`, given the strips to the west and east.
pub inline fn ends_of(west: Strip, east: Strip) -> Strip {
  var both = [u16(0); 32], ends = [dark; 32]
  for k in 0..32 {
    both[k] = if k % 16 < 8 { west[k | 15].bits } else { east[k & 16].bits }
  }

  for k in 0..32 { ends[k] = Light { bits: both[k] & end_lanes[k] } }
  ends
}

const end_lanes = List.filled_by(32, k => if k % 16 is 0 | 15 { u16(0xffff) } else { 0 })

// Raises every block to its due, and lets that light run along the strip. No block may start out
// brighter than its due. `admit` gives the blocks' light from the light that arrives at them.
pub inline fn spread(start: Strip, setting: Setting, admit: fn(Strip) -> Strip) -> Strip {
  outside = Outside.of(setting)

  // Most light comes from outside, so with this start the loop nearly always runs once.
  var strip = Halves.loose(start).brighter(Halves.loose(admit(outside.entering()))).joined()
  loop {
    next = admit(outside.arriving(strip))
    if differences(next, strip) == 0 { return strip }
    strip = next
  }
}

// Puts out the levels that have lost their source, leaving just the block's own glow. Also says
// whether any block is left darker than its due.
//
// A level's due may itself be old light, reflected by a neighbor. Dropping just that far would have
// the two count each other down.
pub inline fn withdraw(start: Strip, setting: Setting, admit: fn(Strip) -> Strip) -> (Strip, Bool) {
  (outside, glow) = (Outside.of(setting), admit([dark; 32]))

  // Most of a lost lamp's strips lose all of its light. So it's quicker to begin with nothing and
  // take back the levels that have a source, than to put them out a block at a time.
  var kept = supported(start, admit(outside.entering()), glow)
  loop {
    due = admit(outside.arriving(kept))
    next = supported(start, due, glow)
    if differences(next, kept) == 0 { return (kept, differences(kept, due) != 0) }
    kept = next
  }
}

// What plain air and plain rock make of the light that arrives.
pub inline fn only(blocks: u32, strip: Strip) -> Strip {
  var result = strip
  for k in 0..32 {
    result[k] = Light { bits: if blocks & (u32(1) << k) != 0 { strip[k].bits } else { 0 } }
  }

  result
}

// What any materials make of the light that arrives.
pub inline fn Tints.admit(self, arriving: Strip) -> Strip {
  Halves.loose(arriving).minus(Halves.of(@absorbed)).brighter(Halves.loose(@glow)).joined()
}

pub inline fn differences(a: Strip, b: Strip) -> u32 { bitmask_x32(k => a[k].bits != b[k].bits) }

// Returns the neighbors that this light would brighten, if they were air.
pub inline fn may_brighten(strip: Strip, setting: Setting) -> Reached {
  sent = Halves.of(fade(strip))
  Reached {
    above: sent.exceeds(setting.above),
    below: Halves.of(either(fade(strip), sun_in(strip))).exceeds(setting.below),
    flanks: sent.exceeds(setting.flanks),
    ends: sent.exceeds(setting.ends),
  }
}

// Returns the neighbors that may have had their light from the levels that a strip has lost.
pub inline fn may_have_lit(before: Strip, after: Strip, setting: Setting) -> Reached {
  lost = Halves.of(before).pair(Halves.of(after), (a, b) => if a == b { 0 } else { a }).joined()
  sent = Halves.of(fade(lost))
  Reached {
    above: sent.explains(setting.above),
    below: Halves.of(either(fade(lost), sun_in(lost))).explains(setting.below),
    flanks: sent.explains(setting.flanks),
    ends: sent.explains(setting.ends),
  }
}

// What a Setting gives a strip, which stays the same while light runs along it.
type Outside { brightest: Halves, sun: Strip }

inline fn Outside.of(setting: Setting) -> Outside {
  vertical = Halves.loose(setting.above).brighter(Halves.loose(setting.below))
  brightest = vertical.brighter(Halves.loose(setting.ends)).brighter(Halves.loose(setting.flanks))
  Outside { brightest, sun: sun_in(setting.above) }
}

// Returns the light that reaches each block from outside the strip.
inline fn Outside.entering(self) -> Strip { either(fade(@brightest.joined()), @sun) }

// Returns the light that reaches each block from its six neighbors.
inline fn Outside.arriving(self, strip: Strip) -> Strip {
  // A block at an end takes its one neighbor in the row twice.
  var west = [dark; 32], east = [dark; 32], across = [dark; 32]
  for k in 0..32 {
    west[k] = strip[if k % 16 == 0 { k + 1 } else { k - 1 }]
  }

  for k in 0..32 {
    east[k] = strip[if k % 16 == 15 { k - 1 } else { k + 1 }]
  }

  for k in 0..32 { across[k] = strip[k ^ 16] }
  lengthwise = Halves.loose(west).brighter(Halves.loose(east))
  either(fade(@brightest.brighter(Halves.loose(across)).brighter(lengthwise).joined()), @sun)
}

// Keeps the levels that are no more than their due, and takes the others from the glow.
inline fn supported(strip: Strip, due: Strip, glow: Strip) -> Strip {
  (a, b, c) = (Halves.of(strip), Halves.of(due), Halves.of(glow))
  var high = [u8(0); 64], low = [u8(0); 64]
  for k in 0..64 {
    high[k] = if a.high[k] <= b.high[k] { a.high[k] } else { c.high[k] }
  }

  for k in 0..64 {
    low[k] = if a.low[k] <= b.low[k] { a.low[k] } else { c.low[k] }
  }

  Halves { high, low }.joined()
}

inline fn fade(strip: Strip) -> Strip { each_light(strip, faded) }
inline fn sun_in(strip: Strip) -> Strip { each_light(strip, direct_sun) }

inline fn each_light(strip: Strip, change: fn(Light) -> Light) -> Strip {
  var result = strip
  for k in 0..32 { result[k] = change(strip[k]) }
  result
}

pub inline fn either(a: Strip, b: Strip) -> Strip {
  var result = a
  for k in 0..32 { result[k] = Light { bits: a[k].bits | b[k].bits } }
  result
}

// A strip's bytes, masked to their high and their low half-bytes. Each level then has a byte to
// itself, so one instruction compares 64 of them.
type Halves { high: [u8; 64], low: [u8; 64] }

inline fn Halves.of(strip: Strip) -> Halves { Halves.loose(strip).masked() }

// Leaves the low half-bytes under the high ones, where they can't affect which level is higher.
inline fn Halves.loose(strip: Strip) -> Halves {
  var high = [u8(0); 64], low = [u8(0); 64]
  for k in 0..64 { high[k] = u8.wrap(strip[k / 2].bits >> (8 * (k % 2))) }
  for k in 0..64 { low[k] = high[k] & 0x0f }
  Halves { high, low }
}

inline fn Halves.masked(self) -> Halves {
  var high = [u8(0); 64]
  for k in 0..64 { high[k] = @high[k] & 0xf0 }
  Halves { high, low: @low }
}

inline fn Halves.joined(self) -> Strip { @masked().overlaid() }

inline fn Halves.overlaid(self) -> Strip {
  var bytes = [u8(0); 64], strip = [dark; 32]
  for k in 0..64 { bytes[k] = @high[k] | @low[k] }
  for k in 0..32 {
    strip[k] = Light { bits: u16(bytes[2 * k]) | (u16(bytes[2 * k + 1]) << 8) }
  }

  strip
}

inline fn Halves.pair(self, other: Halves, combine: fn(u8, u8) -> u8) -> Halves {
  var high = [u8(0); 64], low = [u8(0); 64]
  for k in 0..64 { high[k] = combine(@high[k], other.high[k]) }
  for k in 0..64 { low[k] = combine(@low[k], other.low[k]) }
  Halves { high, low }
}

inline fn Halves.brighter(self, other: Halves) -> Halves { @pair(other, (a, b) => max(a, b)) }

inline fn Halves.minus(self, other: Halves) -> Halves {
  @pair(other, (a, b) => a.saturating_sub(b))
}

// Returns the blocks that have a level below this one.
inline fn Halves.exceeds(self, strip: Strip) -> u32 {
  differences(@minus(Halves.loose(strip)).overlaid(), [dark; 32])
}

// Returns the blocks that have a level which is lit, and no higher than this one.
inline fn Halves.explains(self, strip: Strip) -> u32 {
  explained = @pair(Halves.of(strip), (sent, level) => if level <= sent { level } else { 0 })
  differences(explained.joined(), [dark; 32])
}
