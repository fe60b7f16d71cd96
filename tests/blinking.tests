// New land gets its light while lamps blink.
import blocklight { Column, Light, Position, Region, World }
import ./blinkers { BlinkingLand, six_by_two, two_lamps }
import ./flats { flat, lamp, no_land, torch }
import ./plain { Kind, Scene }
import ./scenes { at, each_block_in, settle, stone }

const west = Column { x: -1, z: 0 }

// The lamps have been blinking for 20 updates already.
fn busy_land(lamps: [Position], allowance: Size) -> BlinkingLand {
  var land = six_by_two(lamps)
  land.play(20, allowance)
  land
}

fn load_far_land(edit world: World) {
  for x in 0..10 {
    for z in 10..20 { world.load_column(Column { x, z }, flat) }
  }
}

test "a new column is in sunlight a few updates later, while lamps blink" {
  var land = busy_land(two_lamps, 500)
  land.world.load_column(west, flat)
  land.play(10, 500)
  expect land.world.light_at(at(-16, 16, 8)) == Light(15)
}

test "a new column gets its own lamps' light and its neighbor's, while lamps blink" {
  var land = busy_land(two_lamps, 500), blocks = flat
  blocks[256 * 40..256 * 41].fill(stone)
  blocks[at(-8, 16, 8).index_in_column()] = torch
  land.world.load_column(west, blocks)
  land.play(100, 500)
  expect land.world.light_at(at(-8, 16, 12)) == Light(7, 10, 5, 0)
  expect land.world.light_at(at(-1, 16, 8)) == Light(14, 7, 2, 0)

  // The scene has all that's in reach of the column, and begins 16 blocks to the west.
  opaque = Kind { absorbed: [15; 4] }
  kinds = [Kind {}, opaque, Kind { glow: [0, 14, 9, 3] }, Kind { ..opaque, glow: [0, 15, 14, 11] }]
  var scene = Scene.unloaded(32, 64, kinds)
  each_block_in(Region { low: at(-16, 0, 0), high: at(15, 63, 31) }, block => {
    scene.blocks[scene.index(block.x + 16, block.y, block.z)] = land.world.block_at(block)
  })

  levels = List.filled_by(4, channel => scene.levels(channel))
  each_block_in(Region { low: at(-16, 0, 0), high: at(-1, 63, 15) }, block => {
    n = scene.index(block.x + 16, block.y, block.z)
    expect land.world.light_at(block)
      == Light(levels[0][n], levels[1][n], levels[2][n], levels[3][n])
  })
}

test "an allowance of 1 lights a new column while lamps blink" {
  var land = busy_land(two_lamps, 1)
  land.world.load_column(west, flat)
  for _ in 0..2000 { expect land.update(1).steps == 1 }
  expect land.world.light_at(at(-16, 16, 8)) == Light(15)
}

test "a torch is lit in one update while 100 columns wait" {
  var land = busy_land([], 500)
  load_far_land(edit land.world)
  land.world.set_block(at(4, 16, 4), torch)
  land.play(1, 500)
  expect land.world.light_at(at(4, 16, 8)) == Light(15, 10, 5, 0)
}

test "a torch and 100 new columns all get their light while lamps blink" {
  var land = busy_land(two_lamps, 500)
  load_far_land(edit land.world)
  land.world.set_block(at(4, 16, 4), torch)
  land.play(20, 500)
  expect land.world.light_at(at(4, 16, 8)) == Light(15, 10, 5, 0)
  land.play(280, 500)
  expect land.world.light_at(at(0, 16, 160)) == Light(15)
  expect land.world.light_at(at(159, 16, 319)) == Light(15)
}

test "a lamp that blinked beside a new column leaves no glow in it" {
  var land = busy_land(two_lamps + [at(0, 30, 8)], 500)
  land.world.load_column(west, flat)
  land.play(50, 500)
  expect not land.is_on
  _ = settle(edit land.world)
  expect land.world.light_at(at(-1, 30, 8)) == Light(15)
  each_block_in(Region { low: at(-16, 0, 0), high: at(95, 63, 31) }, block => {
    if land.world.light_at(block) is some(light) { expect light == Light(light.sky()) }
  })
}

// The wall is beside the western column, and has every other lamp on.
fn switch_wall(edit world: World, lamps: Int, is_first_on: Bool) {
  for n in 0..lamps {
    world.set_block(
      at(0, 63 - n, 5 * n % 16),
      if (n % 2 == 0) == is_first_on { lamp } else { stone },
    )
  }
}

test "a wall of lamps that blink by turns beside one column doesn't keep the next one dark" {
  (lamps, allowance) = each((8, 100), (16, 500))
  var land = busy_land([], allowance)
  land.world.load_column(west, flat)
  land.world.load_column(Column { x: 20, z: 0 }, flat)
  for time in 0..200_000 / allowance {
    switch_wall(edit land.world, lamps, is_first_on: time % 2 == 0)
    _ = land.update(allowance)
  }

  expect land.world.light_at(at(-1, 16, 8)) == Light(15)
  expect land.world.light_at(at(320, 16, 0)) == Light(15)
}

test "changes stop for a chunk's turn once they've taken 32,768 steps in it" {
  var world = six_by_two([]).world, lit_in = Map<Int, Int>()
  world.load_column(west, flat)
  for frame in 1..=156 {
    switch_wall(edit world, 32, is_first_on: frame % 2 == 1)
    _ = world.update(500)
    for y in [63, 47, 31] {
      if world.light_at(at(-16, y, 8))?.sky() == 15 { _ = lit_in.get_or_insert(y, frame) }
    }
  }

  expect lit_in == Map.of_pairs([(63, 1), (47, 78), (31, 156)])
}

test "a torch in a new column doesn't leave its sunlight waiting behind other changes" {
  var world = no_land(), blocks = flat
  world.load_column(Column { x: 9, z: 0 }, flat)
  _ = settle(edit world)

  // The stone at the top makes the sunlight fall a layer at a time, and the torch is in its way.
  blocks[at(0, 63, 0).index_in_column()] = stone
  world.load_column(west, blocks)
  _ = world.update(16)
  world.set_block(at(-8, 63, 8), torch)
  _ = world.update(each(1, 5, 10, 30))

  // From now on there's always some light to withdraw.
  for n in 0..8000 {
    for y in 0..2 {
      world.set_block(at(150, y, 8), if n % 2 == 0 { lamp } else { stone })
    }

    _ = world.update(1)
  }

  each_block_in(Region { low: at(-15, 16, 0), high: at(-1, 16, 15) }, block => {
    expect world.light_at(block) == Light(15)
  })
}
