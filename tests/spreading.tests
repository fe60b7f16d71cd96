import blocklight { Column, Light, Material, World }
import ./scenes { air, at, dark_hall, each_block, empty_world, layers, lit_world, origin, settle }
import ./scenes { blue_lamp, red_glass, red_torch, stone, water, white_lamp }

test "direct sunlight falls through open air without fading" {
  world = lit_world(y => if y == 0 { stone } else { air })
  each_block(block => {
    expect world.light_at(block) == Light(if block.y == 0 { 0 } else { 15 })
  })
}

test "sunlight reaches the bottom of a shaft, and fades away from it" {
  var world = dark_hall()
  world.set_block(at(0, 31, 0), air)
  _ = settle(edit world)
  for y in 0..31 {
    for x in -16..16 {
      expect world.light_at(at(x, y, 0)) == Light(max(15 - x.abs(), 0))
    }
  }
}

test "sunlight that water has dimmed goes on fading below it" {
  world = lit_world(y => if 18 <= y < 20 { water } else { air })
  expect [20, 19, 18, 17, 16, 15].map(y => world.light_at(at(3, y, 3))?.sky())
    == [15, 13, 10, 9, 8, 7]
}

test "a lamp loses a level with each block, across every chunk border" {
  var world = dark_hall()
  world.set_block(at(0, 15, 0), white_lamp)
  _ = settle(edit world)
  each_block(block => {
    level = max(15 - block.x.abs() - (block.y - 15).abs() - block.z.abs(), 0)
    expect world.light_at(block) == Light(0, level, level, level)
  })
}

test "lamps of two colors mix" {
  var world = dark_hall()
  world.set_block(at(-2, 5, 0), red_torch)
  world.set_block(at(2, 5, 0), blue_lamp)
  _ = settle(edit world)
  expect world.light_at(at(0, 5, 0)) == Light(0, 10, 1, 12)
}

test "only red gets through a floor of red glass" {
  var world = lit_world(y => match y {
    31 => stone
    15 => red_glass
    else => air
  })

  world.set_block(at(0, 17, 0), white_lamp)
  _ = settle(edit world)
  expect world.light_at(at(0, 14, 0)) == Light(red: 12)
}

test "a new column gives light to its neighbors, and takes light from them" {
  var world = empty_world()
  world.load_column(origin, layers(y => if y == 31 { stone } else { air }))
  world.set_block(at(1, 5, 5), red_torch)
  _ = settle(edit world)
  world.load_column(at(-1, 0, 0).column(), layers(_ => air))
  _ = settle(edit world)
  expect world.light_at(at(1, 5, 5)) == Light(13, 12)
    and world.light_at(at(-1, 5, 5)) == Light(15, 10)
}

test "an update uses its whole allowance and no more, and the work gets done" {
  var world = dark_hall()
  world.set_block(at(0, 15, 0), red_torch)
  expect world.update(0).steps == 0 and world.light_at(at(0, 15, 0)) == Light()

  allowance = each(1, 7, 100)
  loop {
    update = world.update(allowance)
    expect update.steps <= allowance and update.is_settled == world.is_settled()
    if update.is_settled { break }
    expect update.steps == allowance
  }

  expect world.light_at(at(-11, 15, 0)) == Light(red: 1)
  expect world.update(allowance).steps == 0
}

test "a player's change doesn't wait for new columns to be lit" {
  var world = dark_hall()
  for x in 1..20 { world.load_column(Column { x, z: 5 }, layers(_ => air)) }
  _ = world.update(100)
  world.set_block(at(0, 15, 0), red_torch)
  expect not world.update(600).is_settled
  expect world.light_at(at(-11, 15, 0)) == Light(red: 1)
}

test "a column in the open takes one step for each layer" {
  var world = lit_world(y => if y < 9 { stone } else { air })
  world.load_column(Column { x: 1, z: 0 }, layers(y => if y < 9 { stone } else { air }))
  expect settle(edit world).steps == 32
}

test "the last of the most materials that a world can have works" {
  var materials = List.filled(blocklight.max_materials - 1, Material.air())
  materials.push(Material.opaque().glowing(green: 9))
  var world = World.new(materials, 2)
  world.load_column(origin, layers(y => if y == 31 { 65_535 } else { air }))
  _ = settle(edit world)
  expect world.block_at(at(0, 31, 0)) == 65_535 and world.light_at(at(0, 30, 0)) == Light(green: 8)
  expect World.new(materials + [Material.air()], 2) fails :too_many_materials(65_537)
}
