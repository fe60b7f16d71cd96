// The order in which a pass visits a layer's strips, and which of them it leaves for the next.
//
// Strips are visited going south from the origin, and then north from it. Light travels that way
// too, so most need just one visit.
import ./faces { Masks, marks, strips_with }
import ./strip { StripNumber, all_strips, north_row, south_row }

pub inline fn next_strip(strips: u32, origin: StripNumber) -> StripNumber {
  proved require 0 < strips <= all_strips
  claim has_bit(strips, result) by bits
  claim every n in 0..8 {
    if has_bit(strips, n) { place_in_order(result, origin) <= place_in_order(n, origin) }
  } by bits

  southern = strips & (u32(all_strips) << origin)
  (if southern != 0 { southern.trailing_zeros() } else { 31 - strips.leading_zeros() }) & 7
}

// Drops the lowest strips, until there are no more than the limit.
pub inline fn at_most(strips: u32, limit: Size) -> u32 {
  claim result <= strips

  var kept = strips
  while kept.count_ones() > limit { kept &= kept - 1 }
  kept
}

// Returns the strips that are waiting after a pass.
pub inline fn left_after(waiting: u32, visited: u32, flanks: Masks, origin: StripNumber) -> u32 {
  claim result <= all_strips
  claim every n in 0..8 {
    if has_bit(waiting, n) and not has_bit(visited, n) { has_bit(result, n) }
  }

  claim every spot in 0..256 {
    if is_overtaken(visited, flanks, flanks, origin, spot) { has_bit(result, spot / 32) }
  }

  // A strip that was visited after its neighbor has seen that one's new light already.
  from_origin = u32(all_strips) << origin
  (north, south) = (strips_with(flanks, north_row), strips_with(flanks, south_row))
  northward = (north >> 1) & ~(visited & ~from_origin)
  southward = (south <<% 1) & ~(visited & (from_origin << 1))
  ((waiting ^ visited) | northward | southward) & all_strips
}

pub spec fn place_in_order(n: Int, origin: Int) -> Int {
  if n >= origin { n } else { 16 - n }
}

// Each of the first strips comes before each of the second.
pub spec fn come_before(first: u32, second: u32, origin: Int) -> Bool {
  every a in 0..8 {
    every b in 0..8 {
      if has_bit(first, a) and has_bit(second, b) {
        place_in_order(a, origin) < place_in_order(b, origin)
      }
    }
  }
}

// Whether new light in the next strip reached a block that wasn't visited after it.
pub spec fn is_overtaken(
  visited: u32,
  relit: Masks,
  flanks: Masks,
  origin: Int,
  spot: Int,
) -> Bool {
  opaque

  n = spot / 32
  if spot % 32 >= 16 {
    has_bit(visited, n + 1)
      and marks(relit, spot + 16)
      and marks(flanks, spot + 16)
      and not (has_bit(visited, n) and n < origin)
  } else {
    has_bit(visited, n - 1)
      and marks(relit, spot - 16)
      and marks(flanks, spot - 16)
      and not (has_bit(visited, n) and n > origin)
  }
}
