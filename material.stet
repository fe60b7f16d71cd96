// What a kind of block does to light, and the rule that gives each block its levels.
//
// The rule is `due`. strip.stet applies it to 32 blocks at once, and is proved to give each its
// due.
import ./light { Level, Light, at_least, dark, level }

pub type Material { pub readonly glow: Light, pub readonly absorbed: Light }
  claim @glow.sky() == 0  // No lamp can pass for the sun.

pub fn Material.air() -> Material { Material { glow: dark, absorbed: dark } }

pub fn Material.opaque() -> Material { Material.absorbing(15, 15, 15, 15) }

// A material such as tinted glass or water. Light that enters it loses these levels, as well as the
// one that it would lose in air.
pub fn Material.absorbing(
  sky: Level = 0,
  red: Level = 0,
  green: Level = 0,
  blue: Level = 0,
) -> Material {
  Material { glow: dark, absorbed: Light(sky, red, green, blue) }
}

// Returns this material as a lamp. It doesn't absorb its own glow, so even an opaque one shines.
pub fn Material.glowing(self, red: Level = 0, green: Level = 0, blue: Level = 0) -> Material {
  Material { glow: Light(0, red, green, blue), absorbed: @absorbed }
}

// The light in the six blocks that share a face with one block.
pub data Around { above: Light, below: Light, north: Light, south: Light, west: Light, east: Light }

// Whether a block of one material could have any level lower than a block of another in its place.
pub inline fn may_be_darker(material: Material, other: Material) -> Bool {
  claim result == any c in 0..4 {
    level(material.glow, c) < level(other.glow, c)
      or level(material.absorbed, c) > level(other.absorbed, c)
  } by bits

  at_least(material.glow, other.glow).bits & at_least(other.absorbed, material.absorbed).bits
    != 0xffff
}

// Returns sunlight if the sky level is 15, and otherwise dark.
pub inline fn direct_sun(light: Light) -> Light {
  claim every c in 0..4 {
    level(result, c) == if c == 0 and level(light, 0) == 15 { 15 } else { 0 }
  } by bits

  // Choosing between two constant Lights would keep a row's loop from becoming vector code.
  Light { bits: if light.bits >= 0xf000 { 0xf000 } else { 0 } }
}

// The rule for one channel, in plain numbers: the level that a block should have.
pub spec fn due(glow: Light, absorbed: Light, around: Around, c: Int) -> Int {
  max(level(glow, c), best_arrival(around, c) - level(absorbed, c))
}

// The level that a block's light has when it gets to a neighbor. It's -1 if the block is dark.
pub spec fn sent(light: Light, c: Int, is_downward: Bool) -> Int {
  if is_downward and c == 0 and level(light, c) == 15 { 15 } else { level(light, c) - 1 }
}

// Whether a light would raise any level of a neighbor that's air.
pub spec fn brightens(light: Light, neighbor: Light, is_downward: Bool) -> Bool {
  any c in 0..4 { sent(light, c, is_downward) > level(neighbor, c) }
}

// Whether a neighbor may have had some of its light from a level that a block has lost.
pub spec fn strands(before: Light, after: Light, neighbor: Light, is_downward: Bool) -> Bool {
  any c in 0..4 {
    level(after, c) != level(before, c) and 0 < level(neighbor, c) <= sent(before, c, is_downward)
  }
}

// The result may be -1, where all is dark.
pub spec fn best_arrival(around: Around, channel: Int) -> Int {
  if channel == 0 and around.above.sky() == 15 { 15 } else { brightest(around, channel) - 1 }
}

pub spec fn brightest(around: Around, c: Int) -> Int {
  vertical = max(level(around.above, c), level(around.below, c))
  lengthwise = max(level(around.north, c), level(around.south, c))
  max(vertical, max(lengthwise, max(level(around.west, c), level(around.east, c))))
}
