// A large change doesn't hold up what's far from it.
import blocklight { Column, Light, MaterialId, Region, World }
import random
import ./flats { materials, torch }
import ./scenes {
  air, at, each_block_in, empty_world, layers, red_torch, settle, stone, white_lamp,
}

const high_flat = List.filled_by(256 * 256, n => if n / 256 < 16 { stone } else { air })
const far_torch = at(1608, 16, 1608)
const by_far_torch = at(1608, 16, 1612)

fn set_roof(edit world: World, across: Int, id: MaterialId) {
  roof = Region { low: at(0, 248, 0), high: at(16 * across - 1, 248, 16 * across - 1) }
  each_block_in(roof, block => world.set_block(block, id))
}

// Land that's 16 chunks high and so many columns across, whose roof has just been removed. Then a
// column was loaded beside it, and another far away.
fn unroofed(across: Int) -> World {
  var world = World.new(materials, 16, invisible: air), roofed = high_flat
  roofed[256 * 248..256 * 249].fill(stone)
  for n in 0..across * across {
    world.load_column(Column { x: n / across, z: n % across }, roofed)
  }

  world.load_column(far_torch.column(), high_flat)
  world.set_block(far_torch, torch)
  _ = settle(edit world)
  set_roof(edit world, across, air)
  world.load_column(Column { x: -1, z: 0 }, high_flat)
  world.load_column(Column { x: -100, z: 0 }, high_flat)
  world
}

test "a far column is lit while a large roof comes off beside another new one" {
  set_time_limit(120s)
  var world = unroofed(each(16, 32))
  for _ in 0..200 { _ = world.update(500) }
  expect world.light_at(at(-1600, 16, 0)) == Light(15)
}

test "a far torch that's broken while a large roof comes off goes out" {
  var world = unroofed(16)
  for _ in 0..20 { _ = world.update(5000) }
  expect world.light_at(by_far_torch) == Light(15, 10, 5, 0)
  world.set_block(far_torch, air)
  for _ in 0..20 { _ = world.update(5000) }
  expect world.light_at(by_far_torch) == Light(15)
}

test "a far torch is lit while a large roof's shadow falls, and while it's filled in" {
  set_time_limit(120s)
  var world = unroofed(16)
  world.set_block(far_torch, air)
  _ = settle(edit world)
  set_roof(edit world, 16, stone)

  // The shadow takes about 490,000 steps to fall, and as many to be filled in from the sides.
  _ = world.update(each(0, 250_000, 600_000))
  world.set_block(far_torch, torch)
  for _ in 0..20 { _ = world.update(500) }
  expect world.light_at(by_far_torch) == Light(15, 10, 5, 0) and world.is_ready(far_torch.chunk())
}

const hall_length = 400

// A row of columns that's 2 chunks high, and dark under a roof. Far from it is a torch.
fn long_hall(roof: Int) -> World {
  var world = empty_world()
  blocks = layers(y => if y == roof { stone } else { air })
  for x in 0..hall_length { world.load_column(Column { x, z: 0 }, blocks) }
  world.load_column(far_torch.column(), layers(_ => air))
  world.set_block(far_torch, red_torch)
  _ = settle(edit world)
  world
}

// Makes the same change in each of the hall's columns.
fn change_hall(edit world: World, y: Int, spots: [Int], id: MaterialId) {
  for x in 0..hall_length {
    for spot in spots { world.set_block(at(16 * x + spot % 16, y, spot / 16), id) }
  }
}

fn run_for(edit world: World, steps: Int, allowance: Size) {
  for _ in 0..steps / allowance { _ = world.update(allowance) }
}

test "whatever changes beside a new column, later columns and far changes don't wait for it" (
  seed: Int,
) {
  set_time_limit(120s)
  var rng = random.new(seed)
  (roof, allowance) = (24 + rng.below(8), [1, 30, 500, 4000][rng.below(4)])
  var world = long_hall(roof)

  // The roof gets holes, or lamps are hung under it.
  spots = List.filled_by(4 + rng.below(12), _ => rng.below(256))
  if rng.chance(0.5) {
    change_hall(edit world, roof, spots, air)
  } else {
    change_hall(edit world, roof - 1 - rng.below(8), spots, white_lamp)
  }

  new_roof = [roof, -1][rng.below(2)]
  blocks = layers(y => if y == new_roof { stone } else { air })
  world.load_column(Column { x: rng.below(hall_length), z: 2 * rng.below(2) - 1 }, blocks)
  world.load_column(Column { x: -100, z: 0 }, layers(_ => air))
  run_for(edit world, 32_000, allowance)
  expect world.light_at(at(-1600, 0, 0)) == Light(15)
  world.set_block(far_torch, air)
  run_for(edit world, 4000, allowance)
  expect world.light_at(by_far_torch) == Light(15)

  // Otherwise the change would be too small to show anything.
  expect not world.is_settled()
}
