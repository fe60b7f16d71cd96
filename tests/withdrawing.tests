import blocklight { Light, Material, World }
import ./scenes { air, at, dark_hall, each_block, lit_world, origin, settle }
import ./scenes { blue_lamp, glowing_slime, red_glass, red_torch, stone, white_lamp }

test "removing the only lamp leaves none of its glow behind" {
  var world = dark_hall()
  world.set_block(at(0, 15, 0), each(white_lamp, red_torch, glowing_slime))

  // It's broken before its light has spread, partway through, or afterward.
  _ = world.update(each(0, 50, 100_000))
  world.set_block(at(0, 15, 0), each(air, stone))
  _ = settle(edit world)
  each_block(block => { expect world.light_at(block) == Light() })
}

test "roofing over a shaft darkens all of it" {
  var world = dark_hall()
  world.set_block(at(0, 31, 0), air)
  _ = settle(edit world)
  world.set_block(at(0, 31, 0), stone)
  _ = settle(edit world)
  each_block(block => { expect world.light_at(block) == Light() })
}

test "the shadow of one block is filled in from the side" {
  var world = lit_world(_ => air)
  world.set_block(at(0, 20, 0), stone)
  _ = settle(edit world)
  for y in 0..20 { expect world.light_at(at(0, y, 0)) == Light(14) }
}

test "a shadow comes and goes with its block, anywhere along a row" {
  var world = lit_world(_ => air)
  for x in 0..16 {
    for (id, sky) in [(stone, 14), (air, 15)] {
      world.set_block(at(x, 20, 0), id)
      _ = settle(edit world)
      expect world.light_at(at(x, 0, 0)) == Light(sky)
    }
  }
}

test "a lamp never drops below its own glow during a repair" {
  var world = dark_hall()
  world.set_block(at(0, 5, 0), white_lamp)
  world.set_block(at(1, 5, 0), red_torch)
  _ = settle(edit world)
  world.set_block(at(0, 5, 0), air)
  while not world.update(1).is_settled {
    expect world.light_at(at(1, 5, 0)) is some(light) and light.red() >= 12
  }
}

test "a dim lamp shows again when the bright one beside it is broken" {
  var world = dark_hall()
  world.set_block(at(0, 5, 0), white_lamp)
  world.set_block(at(1, 5, 0), red_torch)
  _ = settle(edit world)
  expect world.light_at(at(1, 5, 0)) == Light(0, 14, 14, 14)
  world.set_block(at(0, 5, 0), air)
  _ = settle(edit world)
  expect world.light_at(at(1, 5, 0)) == Light(red: 12)
    and world.light_at(at(-1, 5, 0)) == Light(red: 10)
}

test "a pane of red glass in a window takes out the other colors" {
  var world = lit_world(y => if y == 31 or y == 15 { stone } else { air })
  world.set_block(at(0, 16, 0), white_lamp)
  world.set_block(at(0, 15, 0), air)
  _ = settle(edit world)
  expect world.light_at(at(0, 14, 0)) == Light(0, 13, 13, 13)
  world.set_block(at(0, 15, 0), red_glass)
  _ = settle(edit world)
  expect world.light_at(at(0, 14, 0)) == Light(red: 13)
}

test "breaking a blue lamp doesn't make a red one flicker" {
  var world = dark_hall()
  world.set_block(at(-2, 5, 0), red_torch)
  world.set_block(at(2, 5, 0), blue_lamp)
  _ = settle(edit world)
  world.set_block(at(2, 5, 0), air)
  while not world.update(1).is_settled { expect world.light_at(at(0, 5, 0))?.red() == 10 }
}

test "a block that light can go around costs only a few steps" {
  var world = dark_hall()
  world.set_block(at(0, 15, 0), white_lamp)
  _ = settle(edit world)
  world.set_block(at(1, 16, 1), stone)

  // One step is for the block's strip, and one is for each of the two strips behind it.
  expect settle(edit world).steps == 3
}

test "a lamp costs steps only for the strips that it reaches" {
  reached = 225 + 196  // The strips within 14 moves, in the lamp's chunks and those to the west.
  var world = dark_hall()
  world.set_block(at(0, 15, 0), white_lamp)
  expect settle(edit world).steps <= reached + 1
  world.set_block(at(0, 15, 0), air)
  expect settle(edit world).steps <= 2 * reached
}

test "swapping a block for one that treats light the same leaves no work" {
  var world = World.new([Material.opaque(), Material.opaque()], 1)
  world.load_column(origin, List.filled(4096, u16(0)))
  _ = settle(edit world)
  world.set_block(at(1, 2, 3), 1)
  expect world.is_settled() and world.block_at(at(1, 2, 3)) == 1
}
