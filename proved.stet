// What holds of any settled world, or any ready chunk, whatever calls led to it. None of this runs.
part of blocklight

// One of the two may have just been loaded, so a repaired world is as if lit from scratch.
pub proof fn same_blocks_have_same_light(a: World, b: World, block: Position) {
  require a.is_settled() and b.is_settled()
  require every at: Position { a.material_of(at) == b.material_of(at) }
  claim a.light_of(block) == b.light_of(block)

  Position { x, y, z } = block
  if a.material_of(block) is none { return }

  // If one world were higher, it would have a block that the other lacks.
  over = Position { x, y: 16 * min(a.grid.chunks_high, b.grid.chunks_high), z }
  prove a.material_of(over) == b.material_of(over)

  // Both give every block its due, so neither can be the brighter.
  prove sight.is_at_rest(a.grid) and sight.is_at_rest(b.grid) by {
    repair.nothing_is_needed(a.repair, a.grid)
    repair.nothing_is_needed(b.repair, b.grid)
  }

  (in_a, in_b) = (sight.light_at(a.grid, x, y, z), sight.light_at(b.grid, x, y, z))
  prove every c in 0..4 { light.level(in_a, c) == light.level(in_b, c) } by {
    unique.is_no_brighter(a.grid, b.grid, x, y, z, c)
    unique.is_no_brighter(b.grid, a.grid, x, y, z, c)
  }

  light.same_levels(in_a, in_b)
}

// However much work is left elsewhere, a ready chunk's view is lit as in a settled world with the
// same blocks, such as one that's lit from scratch.
pub proof fn ready_view_has_final_light(
  world: World,
  settled: World,
  chunk: Chunk,
  block: Position,
) {
  require world.is_final(chunk) and chunk.sees(block) and settled.is_settled()
  require every at: Position { world.material_of(at) == settled.material_of(at) }
  claim world.light_of(block) == settled.light_of(block)

  Position { x, y, z } = block
  if world.material_of(block) is none { return }
  (a, b) = (world.grid, settled.grid)
  over = Position { x, y: 16 * min(a.chunks_high, b.chunks_high), z }
  prove world.material_of(over) == settled.material_of(over)
  repair.nothing_is_needed(settled.repair, b)
  sight.rest_is_everywhere(b, chunk.x, chunk.z)

  (in_a, in_b) = (sight.light_at(a, x, y, z), sight.light_at(b, x, y, z))
  prove every c in 0..4 { light.level(in_a, c) == light.level(in_b, c) } by {
    unique.is_no_brighter_within(a, b, chunk, x, y, z, c)
    unique.is_no_brighter_within(b, a, chunk, x, y, z, c)
  }

  light.same_levels(in_a, in_b)
}

// Once the last lamp of a color has gone, so has all of its glow. Red, green and blue are 1 to 3.
pub proof fn no_glow_outlasts_its_lamp(world: World, block: Position, color: Int) {
  require world.is_settled() and 1 <= color <= 3
  require every at: Position {
    if world.material_of(at) is some(found) { light.level(found.glow, color) == 0 }
  }

  claim if world.light_of(block) is some(found) { light.level(found, color) == 0 }

  // Every block has its due, so any glow would lead back to a lamp.
  repair.nothing_is_needed(world.repair, world.grid)
  unique.color_needs_a_lamp(world.grid, block.x, block.y, block.z, color)
}
