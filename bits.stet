// Visits the position of each bit that's set, from the lowest up.
pub inline fn each_bit(bits: u32, visit: fn(Int)) {
  var left = bits
  while left != 0 {
    visit(left.trailing_zeros())
    left &= left - 1
  }
}
