// What holds of any settled world, whatever calls led to it. None of this runs.
part of blocklight

// One of the two may have just been loaded, so a repaired world is as if lit from scratch.
pub proof fn same_blocks_have_same_light(a: World, b: World, block: Position) {
  require a.is_settled() and b.is_settled()
  require every at: Position { a.material_of(at) == b.material_of(at) }
  claim a.light_of(block) == b.light_of(block)

  Position { x, y, z } = block
  if a.material_of(block) is none { return }

  // If one world were higher, it would have a block that the other lacks.
  over = Position { x, y: 16 * min(a.grid.chunks_high, b.grid.chunks_high), z }
  prove a.material_of(over) == b.material_of(over)

  // Both give every block its due, so neither can be the brighter.
  prove sight.is_at_rest(a.grid) and sight.is_at_rest(b.grid) by {
    repair.nothing_is_needed(a.repair, a.grid)
    repair.nothing_is_needed(b.repair, b.grid)
  }

  (in_a, in_b) = (sight.light_at(a.grid, x, y, z), sight.light_at(b.grid, x, y, z))
  prove every c in 0..4 { light.level(in_a, c) == light.level(in_b, c) } by {
    unique.is_no_brighter(a.grid, b.grid, x, y, z, c)
    unique.is_no_brighter(b.grid, a.grid, x, y, z, c)
  }

  light.same_levels(in_a, in_b)
}

// Once the last lamp of a color has gone, so has all of its glow. Red, green and blue are 1 to 3.
pub proof fn no_glow_outlasts_its_lamp(world: World, block: Position, color: Int) {
  require world.is_settled() and 1 <= color <= 3
  require every at: Position {
    if world.material_of(at) is some(found) { light.level(found.glow, color) == 0 }
  }

  claim if world.light_of(block) is some(found) { light.level(found, color) == 0 }

  // Every block has its due, so any glow would lead back to a lamp.
  repair.nothing_is_needed(world.repair, world.grid)
  unique.color_needs_a_lamp(world.grid, block.x, block.y, block.z, color)
}
