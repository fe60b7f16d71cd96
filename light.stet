// Four levels of light in one 16-bit word, and arithmetic that works on all four at once.
//
// Nothing here branches on a level, so a loop over a row of words becomes vector code.

// 0 is dark, and 15 is as bright as the sun.
pub type Level = Int where 0 <= it <= 15

// From the highest half-byte down: sky, red, green and blue.
pub data Light { bits: u16 }

pub const dark = Light { bits: 0 }
pub const sunlight = Light { bits: 0xf000 }

// Red, green and blue.
pub const lamp_bits: u16 = 0x0fff

// Sky 14, which is what direct sunlight gives the air beside it. The sky is the highest half-byte,
// so a light whose bits are less than these has less sky, whatever its color.
pub const sideways_sun_bits: u16 = 0xe000

const lowest_bits: u16 = 0x1111
const highest_bits: u16 = 0x8888

pub fn Light.new(sky: Level = 0, red: Level = 0, green: Level = 0, blue: Level = 0) -> Light {
  claim result.sky() == sky and result.red() == red
  claim result.green() == green and result.blue() == blue

  Light { bits: u16(sky * 0x1000 + red * 0x100 + green * 0x10 + blue) }
}

pub fn Light.sky(self) -> Level { Int(@bits >> 12) }
pub fn Light.red(self) -> Level { Int((@bits >> 8) & 15) }
pub fn Light.green(self) -> Level { Int((@bits >> 4) & 15) }
pub fn Light.blue(self) -> Level { Int(@bits & 15) }

Light is Shown {
  fn text(self) -> Text {
    "sky {@sky()}, red {@red()}, green {@green()}, blue {@blue()}"
  }
}

// Takes one from each level that isn't 0.
pub inline fn faded(light: Light) -> Light {
  claim every c in 0..4 { level(result, c) == max(level(light, c) - 1, 0) } by bits

  Light { bits: light.bits -% ones_where_lit(light) }
}

// Has 1 for each level that isn't 0.
pub inline fn ones_where_lit(light: Light) -> u16 {
  pairs = light.bits | (light.bits >> 2)
  (pairs | (pairs >> 1)) & lowest_bits
}

// Returns 15 for each level that's at least as high in a as in b, and 0 for the others.
pub inline fn at_least(a: Light, b: Light) -> Light {
  claim every c in 0..4 {
    level(result, c) == if level(a, c) >= level(b, c) { 15 } else { 0 }
  } by bits

  // This compares the low three bits of each level. The high bit is set in a and cleared in b, so a
  // borrow takes that bit, and never reaches the next level.
  low_is_enough = (a.bits | highest_bits) -% (b.bits & ~highest_bits)
  flags = ((a.bits & ~b.bits) | (~(a.bits ^ b.bits) & low_is_enough)) & highest_bits
  Light { bits: (flags <<% 1) -% (flags >> 3) }
}

// Claims number the channels, so that they can speak of all four.
pub spec fn level(light: Light, channel: Int) -> Int {
  opaque

  claim 0 <= result <= 15

  match channel {
    0 => light.sky()
    1 => light.red()
    2 => light.green()
    else => light.blue()
  }
}

pub proof fn same_levels(a: Light, b: Light) {
  claim (a == b) == every c in 0..4 { level(a, c) == level(b, c) } by bits
}
