// Visits the position of each bit that's set, from the lowest up.
pub inline fn each_bit(bits: u32, visit: fn(Int)) {
  var left = bits
  while left != 0 {
    visit(left.trailing_zeros())
    left &= left - 1
  }
}

// Clears the lowest bit that's set, and returns its position.
pub inline fn take_lowest_bit(edit bits: u32) -> Int {
  proved require bits != 0
  claim 0 <= result < 32 and has_bit(old bits, result) and bits < old bits
  claim every k in 0..32 { has_bit(bits, k) == (has_bit(old bits, k) and k != result) }

  lowest = bits.trailing_zeros()
  bits &= bits -% 1
  lowest
}
