import blocklight { Column, Light }
import ./scenes { air, at, dark_hall, each_block, layers, origin, settle, stone, white_lamp }

test "a lamp's glow leaves with its column" {
  var world = dark_hall()
  world.set_block(at(0, 15, 0), white_lamp)
  _ = world.update(each(0, 50, 100_000))
  expect world.unload_column(origin) and not world.unload_column(origin)
  expect settle(edit world).regions.all(region => region.low.column() != origin)
  each_block(block => {
    expect world.light_at(block) == if block.column() == origin { none } else { Light() }
  })
}

test "light doesn't cross a column that isn't loaded" {
  var world = dark_hall()
  world.set_block(at(-1, 15, 0), white_lamp)
  _ = settle(edit world)
  expect world.light_at(at(0, 15, -1))?.red() == 13
  world.unload_column(origin)
  world.unload_column(Column { x: -1, z: -1 })
  _ = settle(edit world)
  expect world.light_at(at(0, 15, -1)) == Light()
}

test "a column that reuses another's memory gets none of its light or its neighbors" {
  var world = dark_hall()
  world.set_block(at(0, 15, 0), white_lamp)
  _ = settle(edit world)
  world.unload_column(origin)
  world.load_column(Column { x: 9, z: 9 }, layers(y => if y == 31 { stone } else { air }))
  world.set_block(at(-1, 15, 0), white_lamp)
  expect settle(edit world).regions.all(region => region.high.x < 16)
  expect world.light_at(at(144, 15, 144)) == Light()
}
