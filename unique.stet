// Light can't hold itself up in a circle, since it gets dimmer with each block unless it's falling.
// So these proofs follow a block's light back toward its source. None of this runs.
import ./grid { Grid }
import ./light { dark, level, sunlight }
import ./sight { has_block, is_at_rest, is_at_rest_around, light_at, material_at, rest_gives_dues }
import ./space { Chunk, Position }

spec fn level_at(grid: Grid, x: Int, y: Int, z: Int, c: Int) -> Int {
  level(light_at(grid, x, y, z), c)
}

pub spec fn have_same_blocks(a: Grid, b: Grid) -> Bool {
  a.chunks_high == b.chunks_high and every at: Position {
    material_at(a, at.x, at.y, at.z) == material_at(b, at.x, at.y, at.z)
  }
}

proof fn block_is_in_both(a: Grid, b: Grid, x: Int, y: Int, z: Int) {
  require a.atlas().is_true() and have_same_blocks(a, b)
  claim if has_block(a, x, y, z) { material_at(a, x, y, z) == material_at(b, x, y, z) }
}

// Neither of two lightings of the same blocks is brighter than the other anywhere, so they're
// equal.
pub proof fn is_no_brighter(a: Grid, b: Grid, x: Int, y: Int, z: Int, c: Int) {
  require is_at_rest(a) and is_at_rest(b) and have_same_blocks(a, b) and 0 <= c < 4
  decreases (15 - level_at(a, x, y, z, c), max(16 * a.chunks_high - y, 0))
  claim level_at(a, x, y, z, c) <= level_at(b, x, y, z, c)

  block_is_in_both(a, b, x, y, z)
  if not has_block(a, x, y, z) { return }
  rest_gives_dues(a, x, y, z)
  rest_gives_dues(b, x, y, z)
  own = level_at(a, x, y, z, c)
  if level_at(a, x, y + 1, z, c) >= own { is_no_brighter(a, b, x, y + 1, z, c) }
  if level_at(a, x, y - 1, z, c) > own { is_no_brighter(a, b, x, y - 1, z, c) }
  if level_at(a, x, y, z - 1, c) > own { is_no_brighter(a, b, x, y, z - 1, c) }
  if level_at(a, x, y, z + 1, c) > own { is_no_brighter(a, b, x, y, z + 1, c) }
  if level_at(a, x - 1, y, z, c) > own { is_no_brighter(a, b, x - 1, y, z, c) }
  if level_at(a, x + 1, y, z, c) > own { is_no_brighter(a, b, x + 1, y, z, c) }
}

// How many blocks sideways it is to the nearest one outside the nine columns around a chunk.
pub spec fn margin(chunk: Chunk, x: Int, z: Int) -> Int {
  min(
    min(x - 16 * chunk.x + 17, 16 * chunk.x + 32 - x),
    min(z - 16 * chunk.z + 17, 16 * chunk.z + 32 - z),
  )
}

// Where only nine columns are at rest, wrong light from outside them has faded by its way in.
pub proof fn is_no_brighter_within(a: Grid, b: Grid, chunk: Chunk, x: Int, y: Int, z: Int, c: Int) {
  require is_at_rest_around(a, chunk.x, chunk.z) and is_at_rest_around(b, chunk.x, chunk.z)
  require have_same_blocks(a, b) and 0 <= c < 4
  decreases (15 - level_at(a, x, y, z, c), max(16 * a.chunks_high - y, 0))
  claim level_at(a, x, y, z, c) <= max(level_at(b, x, y, z, c), 15 - margin(chunk, x, z))

  block_is_in_both(a, b, x, y, z)
  if not has_block(a, x, y, z) or margin(chunk, x, z) <= 0 { return }
  sight.resting_chunk_gives_dues(a, x, y, z)
  sight.resting_chunk_gives_dues(b, x, y, z)
  own = level_at(a, x, y, z, c)
  if level_at(a, x, y + 1, z, c) >= own { is_no_brighter_within(a, b, chunk, x, y + 1, z, c) }
  if level_at(a, x, y - 1, z, c) > own { is_no_brighter_within(a, b, chunk, x, y - 1, z, c) }
  if level_at(a, x, y, z - 1, c) > own { is_no_brighter_within(a, b, chunk, x, y, z - 1, c) }
  if level_at(a, x, y, z + 1, c) > own { is_no_brighter_within(a, b, chunk, x, y, z + 1, c) }
  if level_at(a, x - 1, y, z, c) > own { is_no_brighter_within(a, b, chunk, x - 1, y, z, c) }
  if level_at(a, x + 1, y, z, c) > own { is_no_brighter_within(a, b, chunk, x + 1, y, z, c) }
}

// No block has a color that no block glows in.
pub proof fn color_needs_a_lamp(grid: Grid, x: Int, y: Int, z: Int, c: Int) {
  require is_at_rest(grid) and 1 <= c < 4
  require every at: Position {
    if material_at(grid, at.x, at.y, at.z) is some(material) { level(material.glow, c) == 0 }
  }

  decreases 15 - level_at(grid, x, y, z, c)
  claim level_at(grid, x, y, z, c) == 0

  if not has_block(grid, x, y, z) { return }
  rest_gives_dues(grid, x, y, z)
  own = level_at(grid, x, y, z, c)
  if level_at(grid, x, y + 1, z, c) > own { color_needs_a_lamp(grid, x, y + 1, z, c) }
  if level_at(grid, x, y - 1, z, c) > own { color_needs_a_lamp(grid, x, y - 1, z, c) }
  if level_at(grid, x, y, z - 1, c) > own { color_needs_a_lamp(grid, x, y, z - 1, c) }
  if level_at(grid, x, y, z + 1, c) > own { color_needs_a_lamp(grid, x, y, z + 1, c) }
  if level_at(grid, x - 1, y, z, c) > own { color_needs_a_lamp(grid, x - 1, y, z, c) }
  if level_at(grid, x + 1, y, z, c) > own { color_needs_a_lamp(grid, x + 1, y, z, c) }
}
