// New columns skip the strips that light can't reach, so these try each way that it can.
import blocklight { Column, Light, Material, Position, World }
import ./flats { chunk, flat, no_land }
import ./scenes { air, at, empty_world, layers, origin, red_torch, settle, stone, white_lamp }

// A block just outside the column at the origin, and the one inside that it touches.
fn crossing() -> (Position, Position) {
  (y, n) = (each(3, 20), each(0, 9, 15))
  each(
    (at(-1, y, n), at(0, y, n)),
    (at(16, y, n), at(15, y, n)),
    (at(n, y, -1), at(n, y, 0)),
    (at(n, y, 16), at(n, y, 15)),
  )
}

fn load_rock_around(edit world: World, block: Position, id: u16) {
  var blocks = layers(_ => stone)
  blocks[block.index_in_column()] = id
  world.load_column(block.column(), blocks)
  _ = settle(edit world)
}

test "a lamp lights a hole in a new column, until its own column is unloaded" {
  (outside, inside) = crossing()
  var world = empty_world()
  load_rock_around(edit world, outside, white_lamp)
  load_rock_around(edit world, inside, air)
  expect world.light_at(inside) == Light(0, 14, 14, 14)
  world.unload_column(outside.column())
  _ = settle(edit world)
  expect world.light_at(inside) == Light()
}

test "a new column of open sky trades light with a torch in a cliff" {
  (outside, inside) = crossing()
  (red, green, blue) = each((1, 0, 0), (0, 1, 0), (0, 0, 1))
  torch = Material.air().glowing(2 * red, 2 * green, 2 * blue)
  var world = World.new([Material.air(), Material.opaque(), torch], 2)
  load_rock_around(edit world, outside, 2)
  world.load_column(origin, layers(_ => air))
  _ = settle(edit world)
  expect world.light_at(inside) == Light(15, red, green, blue)
  expect world.light_at(outside) == Light(14, 2 * red, 2 * green, 2 * blue)
}

test "a lamp shines down into the next chunk of a new column" {
  var world = empty_world()
  world.load_column(origin, layers(y => if y < 16 { air } else { stone }))
  world.set_block(at(5, 16, 5), white_lamp)
  _ = settle(edit world)
  expect world.light_at(at(5, 15, 5)) == Light(0, 14, 14, 14)
}

test "a new column is dark until it's lit, and an allowance of 1 lights it" {
  var world = empty_world()
  world.load_column(origin, layers(y => if y < 5 { stone } else { air }))
  expect world.update(0).regions.is_empty() and world.light_at(at(0, 31, 0)) == Light()
  while not world.is_settled() { expect world.update(1).steps == 1 }
  expect world.light_at(at(0, 5, 0)) == Light(15) and world.light_at(at(0, 4, 0)) == Light()
}

test "a column that's unloaded halfway through being lit leaves no work" {
  var world = empty_world()
  world.load_column(Column { x: 3, z: 3 }, layers(y => if y == 20 { red_torch } else { air }))
  _ = world.update(each(0, 5, 16, 30))
  world.unload_column(Column { x: 3, z: 3 })
  expect world.is_settled()
}

test "columns are lit in the order that they were loaded, and an unloaded one loses its turn" {
  var world = no_land(invisible: air)
  for x in [0, 5, 10] { world.load_column(Column { x, z: 0 }, flat) }
  world.unload_column(origin)
  _ = world.update(16)
  expect world.light_at(at(80, 63, 0)) == Light(15)
  expect world.light_at(at(80, 47, 0)) == Light() and world.light_at(at(160, 63, 0)) == Light()
  _ = world.update(48)
  expect world.light_at(at(80, 16, 0)) == Light(15) and world.is_ready(chunk(5, 0, 0))
  expect world.light_at(at(160, 63, 0)) == Light() and not world.is_ready(chunk(10, 0, 0))
  expect settle(edit world).steps == 64
}
