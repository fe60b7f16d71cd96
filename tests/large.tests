// A large change doesn't hold up what's far from it.
import blocklight { Column, Light, Region, World }
import ./flats { materials, torch }
import ./scenes { air, at, each_block_in, settle, stone }

const high_flat = List.filled_by(256 * 256, n => if n / 256 < 16 { stone } else { air })
const far_torch = at(1608, 16, 1608)
const by_far_torch = at(1608, 16, 1612)

// Land that's 16 chunks high and so many columns across, whose roof has just been removed. Then a
// column was loaded beside it, and another far away.
fn unroofed(across: Int) -> World {
  var world = World.new(materials, 16, invisible: air), roofed = high_flat
  roofed[256 * 248..256 * 249].fill(stone)
  for n in 0..across * across {
    world.load_column(Column { x: n / across, z: n % across }, roofed)
  }

  world.load_column(far_torch.column(), high_flat)
  world.set_block(far_torch, torch)
  _ = settle(edit world)
  roof = Region { low: at(0, 248, 0), high: at(16 * across - 1, 248, 16 * across - 1) }
  each_block_in(roof, block => world.set_block(block, air))
  world.load_column(Column { x: -1, z: 0 }, high_flat)
  world.load_column(Column { x: -100, z: 0 }, high_flat)
  world
}

test "a far column is lit while a large roof comes off beside another new one" {
  set_time_limit(120s)
  var world = unroofed(each(16, 32))
  for _ in 0..200 { _ = world.update(500) }
  expect world.light_at(at(-1600, 16, 0)) == Light(15)
}

test "a far torch that's broken meanwhile goes out" {
  var world = unroofed(16)
  for _ in 0..20 { _ = world.update(5000) }
  expect world.light_at(by_far_torch) == Light(15, 10, 5, 0)
  world.set_block(far_torch, air)
  for _ in 0..20 { _ = world.update(5000) }
  expect world.light_at(by_far_torch) == Light(15)
}
