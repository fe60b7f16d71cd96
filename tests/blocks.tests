import blocklight { Column, Material, Problem, World }
import ./flats { flat }
import ./scenes { air, at, empty_world, four_columns, layers, materials, origin, stone, water }

test "a column's blocks are listed by x, then z, then y" {
  var world = empty_world(), blocks = layers(_ => air)
  blocks[17 * 256 + 2 * 16 + 3] = stone
  world.load_column(Column { x: -1, z: 2 }, blocks)
  expect world.block_at(at(-13, 17, 34)) == stone
  expect world.block_at(at(-14, 17, 35)) == air
}

test "a block that's set doesn't show up in another column" {
  var world = empty_world()
  for column in four_columns { world.load_column(column, layers(_ => air)) }
  world.set_block(at(-1, 31, 0), water)
  expect world.block_at(at(-1, 31, 0)) == water
  expect world.block_at(at(15, 31, 0)) == air and world.block_at(at(-1, 31, -16)) == air
}

test "there's nothing outside the loaded world" {
  var world = empty_world()
  world.load_column(origin, layers(_ => air))
  far = Int.max_value()
  outside =
    each(at(-1, 0, 0), at(0, 0, 16), at(0, -1, 0), at(0, 32, 0), at(0, far, 0), at(far, 0, far))
  expect world.block_at(outside) is none and world.light_at(outside) is none
  expect world.set_block(outside, stone) fails :not_loaded(_)
}

test "a call that's refused changes nothing" {
  var world = empty_world()
  expect world.load_column(origin, [air, air]) fails :wrong_block_count(8192, 2)
  expect world.load_column(origin, layers(y => if y == 9 {
    8
  } else {
    air
  })) fails :unknown_material(8)

  expect not world.is_loaded(origin)

  world.load_column(origin, layers(_ => air))
  expect world.load_column(origin, layers(_ => stone)) fails :already_loaded(_)
  expect world.set_block(at(1, 2, 3), 8) fails :unknown_material(8)
  expect world.block_at(at(1, 2, 3)) == air
}

fn refusal_of(call: fn() fails Problem) -> Text {
  call() catch problem { return "{problem}" }
  "it wasn't refused"
}

test "a call with several faults is refused for the first, in these words" {
  var world = World.new(flats.materials[..4], 4, invisible: air)
  world.load_column(origin, flat)
  var unknown = List.filled(flat.size, air)
  (unknown[0], unknown[1], unknown[2]) = (9, 700, 5)
  expect refusal_of(() => world.load_column(origin, [9, 9]))
    == "a column has 16384 blocks, but got 2"
  expect refusal_of(() => world.load_column(origin, unknown)) == "column 0, 0 is already loaded"
  expect refusal_of(() => world.load_column(Column { x: 1, z: 0 }, unknown))
    == "there's no material 700"
  expect refusal_of(() => world.set_block(at(16, 64, -1), 9)) == "there's no material 9"
  expect refusal_of(() => world.set_block(at(16, 64, -1), stone))
    == "block 16, 64, -1 isn't in the loaded world"
  expect refusal_of(() => { _ = World.new(List.filled(65_537, Material.air()), 4) })
    == "a world can have 65536 materials, but got 65537"
}
