// What a kind of block does to light, and the rule that gives each block its levels.
//
// strip.stet applies the rule to 32 blocks at once, and is proved to give each its `due`.
import ./light { Level, Light, at_least, brighter, dark, faded, level, minus }

pub type Material { pub readonly glow: Light, pub readonly absorbed: Light }
  claim @glow.sky() == 0  // No lamp can pass for the sun.

pub fn Material.air() -> Material { Material { glow: dark, absorbed: dark } }

pub fn Material.opaque() -> Material { Material.absorbing(15, 15, 15, 15) }

// A material such as tinted glass or water. Light that enters it loses these levels, as well as the
// one that it would lose in air.
pub fn Material.absorbing(
  sky: Level = 0,
  red: Level = 0,
  green: Level = 0,
  blue: Level = 0,
) -> Material {
  Material { glow: dark, absorbed: Light(sky, red, green, blue) }
}

// Returns this material as a lamp. It doesn't absorb its own glow, so even an opaque one shines.
pub fn Material.glowing(self, red: Level = 0, green: Level = 0, blue: Level = 0) -> Material {
  Material { glow: Light(0, red, green, blue), absorbed: @absorbed }
}

// The light in the six blocks that share a face with one block.
pub data Around { above: Light, below: Light, north: Light, south: Light, west: Light, east: Light }

// Returns the light that a block should have, given its material and its neighbors.
pub inline fn light_among(material: Material, around: Around) -> Light {
  claim every c in 0..4 {
    level(result, c)
      == max(level(material.glow, c), best_arrival(around, c) - level(material.absorbed, c))
  } by bits

  // Direct sunlight falls through open air without fading.
  claim if around.above.sky() == 15 and material.absorbed.sky() == 0 { result.sky() == 15 } by bits

  // Nothing else is as bright as the sun, so daylight can't leak under a roof at full strength.
  claim if result.sky() == 15 { around.above.sky() == 15 and material.absorbed.sky() == 0 } by bits

  // Lamplight is the block's own, or dimmer than a neighbor's. So blocks can't keep each other lit.
  claim every c in 1..4 {
    level(result, c) == level(material.glow, c) or level(result, c) < brightest(around, c)
  } by bits

  // Nothing gets into an opaque block.
  claim if material.absorbed.bits == 0xffff { result == material.glow } by bits

  // Fading keeps levels in order, so only the brightest neighbor has to be faded.
  other_rows = brighter(brighter(around.above, around.below), brighter(around.north, around.south))
  best = brighter(other_rows, brighter(around.west, around.east))
  arriving = Light { bits: faded(best).bits | direct_sun(around.above).bits }
  brighter(material.glow, minus(arriving, material.absorbed))
}

// Whether a block of one material could have any level lower than a block of another in its place.
pub inline fn may_be_darker(material: Material, other: Material) -> Bool {
  claim result == any c in 0..4 {
    level(material.glow, c) < level(other.glow, c)
      or level(material.absorbed, c) > level(other.absorbed, c)
  } by bits

  at_least(material.glow, other.glow).bits & at_least(other.absorbed, material.absorbed).bits
    != 0xffff
}

// What a block sends to the one below it.
pub inline fn falling(light: Light) -> Light {
  claim every c in 0..4 {
    level(result, c) == if c == 0 and light.sky() == 15 { 15 } else { max(level(light, c) - 1, 0) }
  } by bits

  Light { bits: faded(light).bits | direct_sun(light).bits }
}

// Whether what a neighbor sends could raise any of a block's levels. Like the next, it takes the
// block for air.
pub inline fn may_brighten(sent: Light, light: Light) -> Bool {
  claim result == any c in 0..4 { level(sent, c) > level(light, c) } by bits

  at_least(light, sent).bits != 0xffff
}

// Whether any of a block's light may have come from what a neighbor sent.
pub inline fn may_have_lit(sent: Light, light: Light) -> Bool {
  claim result == any c in 0..4 { 0 < level(light, c) <= level(sent, c) } by bits

  at_least(sent, light).bits & light.bits != 0
}

// Returns sunlight if the sky level is 15, and otherwise dark.
pub inline fn direct_sun(light: Light) -> Light {
  claim every c in 0..4 {
    level(result, c) == if c == 0 and level(light, 0) == 15 { 15 } else { 0 }
  } by bits

  // Choosing between two constant Lights would keep a row's loop from becoming vector code.
  Light { bits: if light.bits >= 0xf000 { 0xf000 } else { 0 } }
}

// The rule for one channel, in plain numbers: the level that a block should have.
pub spec fn due(glow: Light, absorbed: Light, around: Around, c: Int) -> Int {
  max(level(glow, c), best_arrival(around, c) - level(absorbed, c))
}

// The level that a block's light has when it gets to a neighbor. It's -1 if the block is dark.
pub spec fn sent(light: Light, c: Int, is_downward: Bool) -> Int {
  if is_downward and c == 0 and level(light, c) == 15 { 15 } else { level(light, c) - 1 }
}

// Whether a light would raise any level of a neighbor that's air.
pub spec fn brightens(light: Light, neighbor: Light, is_downward: Bool) -> Bool {
  any c in 0..4 { sent(light, c, is_downward) > level(neighbor, c) }
}

// Whether a neighbor may have had some of its light from a level that a block has lost.
pub spec fn strands(before: Light, after: Light, neighbor: Light, is_downward: Bool) -> Bool {
  any c in 0..4 {
    level(after, c) != level(before, c) and 0 < level(neighbor, c) <= sent(before, c, is_downward)
  }
}

// The result may be -1, where all is dark.
pub spec fn best_arrival(around: Around, channel: Int) -> Int {
  if channel == 0 and around.above.sky() == 15 { 15 } else { brightest(around, channel) - 1 }
}

pub spec fn brightest(around: Around, c: Int) -> Int {
  vertical = max(level(around.above, c), level(around.below, c))
  lengthwise = max(level(around.north, c), level(around.south, c))
  max(vertical, max(lengthwise, max(level(around.west, c), level(around.east, c))))
}
