// The rule of light for one block at a time. Only tests call this: the package itself runs on
// strip.stet, and they compare the two. So don't call it from the package, or merge it with
// strip.stet, as one slip would then change both.
//
// It's proved too. The claims on `light_among` say what the rule means for a user.
import ./light { Light, at_least, faded, level, ones_where_lit }
import ./material { Around, Material, best_arrival, brightest, direct_sun }

// Returns the light that a block should have, given its material and its neighbors.
pub inline fn light_among(material: Material, around: Around) -> Light {
  claim every c in 0..4 {
    level(result, c)
      == max(level(material.glow, c), best_arrival(around, c) - level(material.absorbed, c))
  } by bits

  // Direct sunlight falls through open air without fading.
  claim if around.above.sky() == 15 and material.absorbed.sky() == 0 { result.sky() == 15 } by bits

  // Nothing else is as bright as the sun, so daylight can't leak under a roof at full strength.
  claim if result.sky() == 15 { around.above.sky() == 15 and material.absorbed.sky() == 0 } by bits

  // Lamplight is the block's own, or dimmer than a neighbor's. So blocks can't keep each other lit.
  claim every c in 1..4 {
    level(result, c) == level(material.glow, c) or level(result, c) < brightest(around, c)
  } by bits

  // Nothing gets into an opaque block.
  claim if material.absorbed.bits == 0xffff { result == material.glow } by bits

  // Fading keeps levels in order, so only the brightest neighbor has to be faded.
  other_rows = brighter(brighter(around.above, around.below), brighter(around.north, around.south))
  best = brighter(other_rows, brighter(around.west, around.east))
  arriving = Light { bits: faded(best).bits | direct_sun(around.above).bits }
  brighter(material.glow, minus(arriving, material.absorbed))
}

// What a block sends to the one below it.
pub inline fn falling(light: Light) -> Light {
  claim every c in 0..4 {
    level(result, c) == if c == 0 and light.sky() == 15 { 15 } else { max(level(light, c) - 1, 0) }
  } by bits

  Light { bits: faded(light).bits | direct_sun(light).bits }
}

// Whether what a neighbor sends could raise any of a block's levels. Like the next, it takes the
// block for air.
pub inline fn may_brighten(sent: Light, light: Light) -> Bool {
  claim result == any c in 0..4 { level(sent, c) > level(light, c) } by bits

  at_least(light, sent).bits != 0xffff
}

// Whether any of a block's light may have come from what a neighbor sent.
pub inline fn may_have_lit(sent: Light, light: Light) -> Bool {
  claim result == any c in 0..4 { 0 < level(light, c) <= level(sent, c) } by bits

  at_least(sent, light).bits & light.bits != 0
}

// Takes a's level in the channels where the selector isn't 0, and b's in the others.
pub inline fn choose(selector: Light, a: Light, b: Light) -> Light {
  claim every c in 0..4 {
    level(result, c) == if level(selector, c) > 0 { level(a, c) } else { level(b, c) }
  } by bits

  Light { bits: b.bits ^ ((a.bits ^ b.bits) & (ones_where_lit(selector) * 15)) }
}

// Subtracts level by level, and stops at 0.
pub inline fn minus(a: Light, b: Light) -> Light {
  claim every c in 0..4 { level(result, c) == max(level(a, c) - level(b, c), 0) } by bits

  mask = at_least(a, b).bits
  Light { bits: (a.bits & mask) -% (b.bits & mask) }
}

// Takes the higher of each pair of levels.
pub inline fn brighter(a: Light, b: Light) -> Light {
  claim every c in 0..4 { level(result, c) == max(level(a, c), level(b, c)) } by bits

  Light { bits: b.bits ^ ((a.bits ^ b.bits) & at_least(a, b).bits) }
}
