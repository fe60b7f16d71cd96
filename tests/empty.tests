// Which chunks are left out as empty, once a material is named as invisible.
import blocklight { Column, Light, Material, World }
import ./flats { candle, chunk, flat, glass, lamp, materials, no_land, take_from }
import ./flats { the_nine_drawn, the_nine_lit }
import ./scenes { air, at, origin, settle, stone }

test "the sky isn't handed over or counted, but is still lit and ready" {
  var world = the_nine_lit(invisible: air)
  expect take_from(edit world, 4)
    == [chunk(0, 0, 0), chunk(0, 0, -1), chunk(-1, 0, 0), chunk(1, 0, 0)]
  expect take_from(edit world)
    == [chunk(0, 0, 1), chunk(-1, 0, -1), chunk(1, 0, -1), chunk(-1, 0, 1), chunk(1, 0, 1)]
  expect take_from(edit world).is_empty()
  expect world.is_ready(chunk(0, 2, 0))
  expect world.view_light(chunk(0, 2, 0)) == List.filled(5832, Light(15))
}

test "the invisible id has to be a material's" {
  expect World.new(materials, 4, invisible: 7) fails :unknown_material(7)
  expect World.new([], 4, invisible: 0) fails :unknown_material(0)
}

test "air is handed over unless it's the one that's named" {
  var world = the_nine_lit(invisible: each(none, some(glass), some(candle)))
  expect take_from(edit world).size == 36
}

test "a shadow or a touch doesn't get an empty chunk handed over" {
  var world = the_nine_drawn(invisible: air)
  world.set_block(at(8, 47, 8), stone)
  regions = settle(edit world).regions
  expect take_from(edit world) == [chunk(0, 0, 0), chunk(0, 2, 0)]
  expect world.light_at(at(8, 16, 8)) == Light(14)
  expect world.chunks_to_redraw(regions).has(chunk(0, 1, 0))
}

test "a chunk with clear glass in it isn't empty" {
  var world = the_nine_drawn(invisible: air)
  world.set_block(at(8, 40, 8), glass)
  _ = settle(edit world)
  expect take_from(edit world) == [chunk(0, 2, 0)]

  // Nor is it when only the land around it changes.
  world.set_block(at(8, 48, 8), glass)
  expect take_from(edit world) == [chunk(0, 2, 0), chunk(0, 3, 0)]
}

test "lamplight doesn't get an empty chunk handed over" {
  var world = the_nine_drawn(invisible: air)
  world.set_block(at(15, 17, 8), candle)
  _ = settle(edit world)
  expect take_from(edit world) == [chunk(0, 1, 0), chunk(0, 0, 0), chunk(1, 0, 0)]
  expect world.light_at(at(16, 17, 8)) == Light(15, 4)
}

test "only the land is drawn again when a column goes, and when it comes back" {
  var world = the_nine_drawn(invisible: air)
  world.unload_column(Column { x: 1, z: 1 })
  _ = settle(edit world)
  expect take_from(edit world) == [chunk(0, 0, 0), chunk(1, 0, 0), chunk(0, 0, 1)]
  world.load_column(Column { x: 1, z: 1 }, flat)
  _ = settle(edit world)
  expect take_from(edit world, surrounded_only: true) == [chunk(0, 0, 0)]
  expect take_from(edit world) == [chunk(1, 0, 0), chunk(0, 0, 1), chunk(1, 0, 1)]
}

test "any id can be invisible, and one block in a far corner is enough to draw" {
  var world = World.new([Material.opaque(), Material.air()], 4, invisible: 1)
  var blocks = List.filled(256 * 64, u16(1))
  world.load_column(Column { x: 0, z: 0 }, blocks)
  _ = settle(edit world)
  expect take_from(edit world).is_empty()
  blocks[at(95, 63, 15).index_in_column()] = 0
  world.load_column(Column { x: 5, z: 0 }, blocks)
  _ = settle(edit world)
  expect take_from(edit world, 1) == [chunk(5, 3, 0)]
  expect take_from(edit world).is_empty()
}

test "a chunk that loses its last block is handed over once, when it's ready and surrounded" {
  var world = the_nine_drawn(invisible: air)
  world.set_block(at(24, 40, 8), stone)
  _ = settle(edit world)
  expect take_from(edit world) == [chunk(1, 0, 0), chunk(1, 2, 0)]
  world.set_block(at(24, 40, 8), air)
  expect take_from(edit world).is_empty()
  _ = settle(edit world)
  expect take_from(edit world, surrounded_only: true).is_empty()
  expect take_from(edit world, 1) == [chunk(1, 0, 0)]
  expect take_from(edit world) == [chunk(1, 2, 0)]

  // After that it's like any other empty chunk.
  world.set_block(at(24, 40, 8), air)
  world.set_block(at(24, 48, 8), stone)
  _ = settle(edit world)
  expect take_from(edit world) == [chunk(1, 0, 0), chunk(1, 3, 0)]
}

test "a block that comes and goes between two takes gets its chunk handed over" {
  var world = the_nine_drawn(invisible: air)
  world.set_block(at(8, 40, 8), glass)
  world.set_block(at(8, 40, 8), air)
  expect take_from(edit world) == [chunk(0, 2, 0)]
}

test "a new column's sky isn't handed over for the changes in one that was unloaded" {
  var world = the_nine_drawn(invisible: air)
  world.set_block(at(24, 40, 24), glass)
  world.unload_column(Column { x: 1, z: 1 })
  world.load_column(Column { x: 9, z: 9 }, flat)
  _ = settle(edit world)
  expect take_from(edit world) == [chunk(0, 0, 0), chunk(1, 0, 0), chunk(0, 0, 1), chunk(9, 0, 9)]
}

test "a column that's loaded again doesn't get its empty chunks handed over, until they change" {
  var world = no_land(invisible: air), blocks = flat
  (column, block) = (Column { x: 0, z: 0 }, at(8, 40, 8))
  blocks[block.index_in_column()] = stone
  world.load_column(column, blocks)
  _ = settle(edit world)
  expect take_from(edit world) == [chunk(0, 0, 0), chunk(0, 2, 0)]
  world.unload_column(column)
  world.load_column(column, flat)
  _ = settle(edit world)
  expect take_from(edit world) == [chunk(0, 0, 0)]
  world.set_block(block, stone)
  world.set_block(block, air)
  _ = settle(edit world)
  expect take_from(edit world) == [chunk(0, 2, 0)]
  expect take_from(edit world).is_empty()
}

test "a lamp that comes and goes before its column is lit costs no steps, but is handed over" {
  var world = no_land(invisible: air)
  world.load_column(origin, flat)
  world.set_block(at(8, 40, 8), lamp)
  world.set_block(at(8, 40, 8), air)
  expect settle(edit world).steps == 64 and world.light_at(at(8, 39, 8)) == Light(15)
  expect take_from(edit world) == [chunk(0, 0, 0), chunk(0, 2, 0)]
}

test "invisible stone is left out, and still casts its shadow" {
  var world = no_land(invisible: stone)
  world.load_column(origin, List.filled_by(flat.size, n => if 32 <= n / 256 <= 47 {
    stone
  } else {
    air
  }))

  _ = settle(edit world)
  expect world.light_at(at(8, 48, 8)) == Light(15) and world.light_at(at(8, 31, 8)) == Light()
  expect take_from(edit world) == [chunk(0, 1, 0), chunk(0, 0, 0), chunk(0, 3, 0)]
}
