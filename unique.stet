// Only one lighting gives every block its due, in a world of any shape.
import ./light { Light, level }
import ./material { Around, Material, due }

// Its neighbors are positions in a lighting, in the order of Face. Those past the last block are
// outside the world. The depth only shows that going up ends.
pub data Block { material: Material, near: [Size; 6], depth: Size }

spec fn at(light: [Light], n: Int) -> Light {
  if 0 <= n < light.size { light[n] } else { Light { bits: 0 } }
}

spec fn has_due(block: Block, light: [Light], n: Int, c: Int) -> Bool {
  around = Around {
    above: at(light, block.near[0]),
    below: at(light, block.near[1]),
    north: at(light, block.near[2]),
    south: at(light, block.near[3]),
    west: at(light, block.near[4]),
    east: at(light, block.near[5]),
  }

  level(at(light, n), c) == due(block.material.glow, block.material.absorbed, around, c)
}

// Neither of two such lightings is brighter than the other anywhere, so they're equal.
pub proof fn is_no_brighter(world: [Block], a: [Light], b: [Light], n: Size, c: Int) {
  require every i in 0..world.size {
    world[i].near[0] >= world.size or world[world[i].near[0]].depth < world[i].depth
  }

  require every i in 0..world.size { has_due(world[i], a, i, c) and has_due(world[i], b, i, c) }
  require every i: Size { i < world.size or at(a, i) == at(b, i) }
  decreases (15 - level(at(a, n), c), if n < world.size { world[n].depth + 1 } else { 0 })
  claim level(at(a, n), c) <= level(at(b, n), c)

  if n >= world.size { return }
  near = world[n].near
  prove has_due(world[n], a, n, c) and has_due(world[n], b, n, c)
  if level(at(a, near[0]), c) >= level(at(a, n), c) { is_no_brighter(world, a, b, near[0], c) }
  if level(at(a, near[1]), c) > level(at(a, n), c) { is_no_brighter(world, a, b, near[1], c) }
  if level(at(a, near[2]), c) > level(at(a, n), c) { is_no_brighter(world, a, b, near[2], c) }
  if level(at(a, near[3]), c) > level(at(a, n), c) { is_no_brighter(world, a, b, near[3], c) }
  if level(at(a, near[4]), c) > level(at(a, n), c) { is_no_brighter(world, a, b, near[4], c) }
  if level(at(a, near[5]), c) > level(at(a, n), c) { is_no_brighter(world, a, b, near[5], c) }
}
