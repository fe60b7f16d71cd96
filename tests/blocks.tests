import blocklight { Column, World }
import ./scenes { air, at, empty_world, four_columns, layers, materials, origin, stone, water }

test "a column's blocks are listed by x, then z, then y" {
  var world = empty_world(), blocks = layers(_ => air)
  blocks[17 * 256 + 2 * 16 + 3] = stone
  world.load_column(Column { x: -1, z: 2 }, blocks)
  expect world.block_at(at(-13, 17, 34)) == stone
  expect world.block_at(at(-14, 17, 35)) == air
}

test "a block that's set doesn't show up in another column" {
  var world = empty_world()
  for column in four_columns { world.load_column(column, layers(_ => air)) }
  world.set_block(at(-1, 31, 0), water)
  expect world.block_at(at(-1, 31, 0)) == water
  expect world.block_at(at(15, 31, 0)) == air and world.block_at(at(-1, 31, -16)) == air
}

test "there's nothing outside the loaded world" {
  var world = empty_world()
  world.load_column(origin, layers(_ => air))
  far = Int.max_value()
  outside =
    each(at(-1, 0, 0), at(0, 0, 16), at(0, -1, 0), at(0, 32, 0), at(0, far, 0), at(far, 0, far))
  expect world.block_at(outside) is none and world.light_at(outside) is none
  expect world.set_block(outside, stone) fails :not_loaded(_)
}

test "a call that's refused changes nothing" {
  var world = empty_world()
  expect world.load_column(origin, [air, air]) fails :wrong_block_count(8192, 2)
  expect world.load_column(origin, layers(y => if y == 9 {
    8
  } else {
    air
  })) fails :unknown_material(8)

  expect not world.is_loaded(origin)

  world.load_column(origin, layers(_ => air))
  expect world.load_column(origin, layers(_ => stone)) fails :already_loaded(_)
  expect world.set_block(at(1, 2, 3), 8) fails :unknown_material(8)
  expect world.block_at(at(1, 2, 3)) == air
}
