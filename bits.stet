// Small operations on masks, with claims about each of their bits.

// Clears the lowest bit that's set, and returns its position.
pub inline fn take_lowest_bit(edit bits: u32) -> Int {
  proved require bits != 0
  claim 0 <= result < 32 and has_bit(old bits, result) and bits < old bits
  claim every k in 0..32 { has_bit(bits, k) == (has_bit(old bits, k) and k != result) }

  lowest = bits.trailing_zeros()
  bits &= bits -% 1
  lowest
}

// Sets bit n if the condition is true, and otherwise leaves it.
pub inline fn with_bit_if(bits: u8, n: Int, condition: Bool) -> u8 {
  require 0 <= n < 8
  claim every k in 0..8 {
    has_bit(result, k) == (has_bit(bits, k) or (k == n and condition))
  } by bits

  bits | (u8(condition) << n)
}

pub inline fn with_bit_as(bits: u32, n: Int, is_set: Bool) -> u32 {
  require 0 <= n < 32
  claim every k in 0..32 {
    has_bit(result, k) == if k == n { is_set } else { has_bit(bits, k) }
  } by bits

  (bits & ~(u32(1) << n)) | (u32(is_set) << n)
}

// Returns the low half and the high half.
pub inline fn halves(bits: u64) -> (u32, u32) {
  claim every k in 0..32 { has_bit(result.0, k) == has_bit(bits, k) } by bits
  claim every k in 0..32 { has_bit(result.1, k) == has_bit(bits, 32 + k) } by bits

  (u32.wrap(bits), u32(bits >> 32))
}

pub inline fn union(a: u32, b: u32) -> u32 {
  claim every k in 0..32 { has_bit(result, k) == (has_bit(a, k) or has_bit(b, k)) } by bits

  a | b
}

pub inline fn bit_if(condition: Bool, n: Int) -> u32 {
  require 0 <= n < 32
  claim has_bit(result, n) == condition by bits

  u32(condition) << n
}

pub inline fn low_byte(bits: u32) -> u8 {
  claim every k in 0..8 { has_bit(result, k) == has_bit(bits, k) } by bits

  u8.wrap(bits)
}

pub inline fn common(a: u32, b: u32) -> u32 {
  claim result <= a by bits
  claim every k in 0..32 { has_bit(result, k) == (has_bit(a, k) and has_bit(b, k)) } by bits

  a & b
}

pub inline fn without(a: u32, b: u32) -> u32 {
  claim result <= a by bits
  claim every k in 0..32 { has_bit(result, k) == (has_bit(a, k) and not has_bit(b, k)) } by bits

  a & ~b
}
