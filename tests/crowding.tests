// Which chunks are handed over when there are more than were asked for.
import blocklight { Chunk, Column, World }
import random
import ./flats { chunk, dirt, flat, lamp, no_land, the_nine_lit }
import ./scenes { air, at, settle, stone }

fn drawn_land() -> World {
  var world = no_land(invisible: air)
  for n in 0..81 { world.load_column(Column { x: n % 9, z: n / 9 }, flat) }
  _ = settle(edit world)
  expect take_by_lamp(edit world, 1000).size == 81
  world
}

// It has since had a hole dug in it and a column added.
fn dug_and_extended() -> World {
  var world = drawn_land()
  world.set_block(at(88, 15, 72), air)
  world.load_column(Column { x: 9, z: 4 }, flat)
  world
}

fn switch_lamp(edit world: World) {
  block = at(64, 16, 64)
  world.set_block(block, if world.block_at(block) == lamp { stone } else { lamp })
}

fn begin_frame(edit world: World) {
  switch_lamp(edit world)
  _ = world.update(5000)
}

fn take_by_lamp(edit world: World, most: Size, surrounded_only: Bool = false) -> List<Chunk> {
  world.take_chunks(at(64, 17, 66), most, surrounded_only)
}

test "a lamp that switches in every frame leaves every eighth take to those that have waited" {
  var world = dug_and_extended()
  extra_take = each("none", "first", "last")
  for frame in 1..=16 {
    begin_frame(edit world)
    if extra_take == "first" { expect take_by_lamp(edit world, 0).is_empty() }
    expect take_by_lamp(edit world, 4) == match frame {
      8 => [chunk(5, 0, 4), chunk(3, 0, 3), chunk(8, 0, 4), chunk(8, 0, 3)]
      16 => [chunk(4, 1, 4), chunk(3, 0, 3), chunk(9, 0, 4), chunk(8, 0, 5)]
      else => [chunk(4, 1, 4), chunk(4, 0, 4), chunk(4, 0, 3), chunk(3, 0, 4)]
    }

    if extra_take == "last" { expect take_by_lamp(edit world, 0).is_empty() }
  }
}

test "a lamp that fills two takes each time it switches leaves every eighth to the longest waits" {
  var world = dug_and_extended()
  for frame in 1..=24 {
    if frame % 2 == 1 { switch_lamp(edit world) }
    _ = world.update(5000)
    handed = take_by_lamp(edit world, 2)
    if frame == 1 { expect handed == [chunk(4, 1, 4), chunk(4, 0, 4)] }
    if frame == 2 { expect handed == [chunk(4, 0, 3), chunk(3, 0, 4)] }
    if frame == 8 { expect handed == [chunk(5, 0, 4), chunk(3, 0, 3)] }
    if frame == 16 { expect handed == [chunk(8, 0, 4), chunk(8, 0, 3)] }
    expect handed.has(chunk(9, 0, 4)) == (frame == 24)
  }
}

test "new land comes when each frame has a plain take, and then a surrounded one" {
  var world = dug_and_extended()
  for frame in 1..=24 {
    begin_frame(edit world)
    plain = take_by_lamp(edit world, 2)
    surrounded = take_by_lamp(edit world, 2, surrounded_only: true)
    expect plain + surrounded == match frame {
      1..=7 => [chunk(4, 1, 4), chunk(4, 0, 4), chunk(4, 0, 3), chunk(3, 0, 4)]
      8 => [chunk(5, 0, 4), chunk(3, 0, 3), chunk(4, 1, 4), chunk(4, 0, 4)]
      16 => [chunk(8, 0, 4), chunk(8, 0, 3), chunk(4, 1, 4), chunk(3, 0, 3)]
      24 => [chunk(9, 0, 4), chunk(8, 0, 5), chunk(4, 1, 4), chunk(3, 0, 3)]
      else => continue
    }
  }
}

test "new land comes when each frame has a surrounded take and then a plain one, after one extra" {
  var world = dug_and_extended()
  for frame in 1..=15 {
    begin_frame(edit world)
    if frame == 1 { _ = take_by_lamp(edit world, 1) }
    _ = take_by_lamp(edit world, 2, surrounded_only: true)
    plain = take_by_lamp(edit world, 2)
    if frame == 7 { expect plain == [chunk(3, 0, 3), chunk(8, 0, 4)] }
    if frame == 15 { expect plain == [chunk(8, 0, 3), chunk(9, 0, 4)] }
  }
}

test "a surrounded take doesn't count toward the eighth plain one" {
  var world = dug_and_extended()
  for frame in 1..=9 {
    begin_frame(edit world)
    expect take_by_lamp(edit world, 4, surrounded_only: frame == 8) == match frame {
      9 => [chunk(5, 0, 4), chunk(3, 0, 3), chunk(8, 0, 4), chunk(8, 0, 3)]
      else => [chunk(4, 1, 4), chunk(4, 0, 4), chunk(4, 0, 3), chunk(3, 0, 4)]
    }
  }
}

test "a surrounded take never picks the world's edge, however long that has waited" {
  var world = dug_and_extended()
  for frame in 1..=200 {
    begin_frame(edit world)
    handed = take_by_lamp(edit world, 4, surrounded_only: true)
    expect handed.all(it => it.x < 8)
    expect handed == match frame {
      8 => [chunk(4, 1, 4), chunk(4, 0, 4), chunk(5, 0, 4), chunk(3, 0, 3)]
      16 => [chunk(4, 1, 4), chunk(4, 0, 4), chunk(4, 0, 3), chunk(3, 0, 3)]
      else => continue
    }
  }
}

test "a wait runs through a take of the other kind, even one that asks for nothing" {
  var world = drawn_land()
  world.set_block(at(120, 15, 72), air)
  _ = world.update(5000)
  expect take_by_lamp(edit world, 0, surrounded_only: true).is_empty()
  world.set_block(at(88, 15, 72), air)
  for frame in 1..=8 {
    begin_frame(edit world)
    expect take_by_lamp(edit world, 1) == [if frame == 8 { chunk(7, 0, 4) } else { chunk(4, 1, 4) }]
  }
}

test "a chunk's wait begins afresh when its column is unloaded and loaded again" {
  (is_reloaded, longest_wait) = each((true, chunk(10, 0, 0)), (false, chunk(5, 0, 0)))
  var world = no_land(invisible: air)
  for x in [0, 5, 10] { world.load_column(Column { x, z: 0 }, flat) }
  _ = settle(edit world)
  block = at(8, 8, 8)
  _ = world.take_chunks(block, 0)
  if is_reloaded {
    world.unload_column(Column { x: 5, z: 0 })
    world.load_column(Column { x: 5, z: 0 }, flat)
    _ = settle(edit world)
  }

  for frame in 1..=8 {
    world.set_block(block, if frame % 2 == 1 { air } else { stone })
    _ = settle(edit world)
    expect world.take_chunks(block, 1) == [if frame == 8 { longest_wait } else { chunk(0, 0, 0) }]
  }
}

test "chunks that have waited equally long come in the same order, however few are taken" {
  var singly = the_nine_lit(), together = the_nine_lit(), handed = List<Chunk>()
  for _ in 0..36 { handed.append(singly.take_chunks(at(8, 20, 8), 1)) }
  expect handed.size == 36 and handed == together.take_chunks(at(8, 20, 8), 36)
}

test "whatever keeps changing nearer, each chunk that stays ready is handed over in the end" (
  seed: Int,
) {
  var world = the_nine_lit(), rng = random.new(seed), handed = Set<Chunk>()
  player = at(rng.below(48) - 16, rng.below(64), rng.below(48) - 16)
  machine = List.filled_by(1 + rng.below(20), _ => {
    (at(rng.below(48) - 16, rng.below(16), rng.below(48) - 16), 1 + rng.below(3))
  })

  // Stone and dirt treat light the same, so all 36 chunks stay ready.
  most = 1 + rng.below(4)
  for time in 0..8 * 36 {
    for (block, period) in machine {
      world.set_block(block, if time / period % 2 == 0 { dirt } else { stone })
    }

    if rng.chance(0.2) { _ = world.take_chunks(player, 0) }
    handed.extend(world.take_chunks(player, 1 + rng.below(most)))
  }

  expect handed.size == 36
}

data Take { most: Size, surrounded_only: Bool }

// The land is 4 by 4 columns, so the middle four are surrounded.
fn Take.allows(self, it: Chunk) -> Bool {
  not @surrounded_only or (1 <= it.x <= 2 and 1 <= it.z <= 2)
}

// The same takes come in every frame, since it's a steady rhythm that can keep a chunk waiting.
test "however the two kinds are mixed, each chunk that a take could hand over comes in the end" (
  seed: Int,
) {
  var world = no_land(), rng = random.new(seed), waiting = Set<Chunk>()
  takes = List.filled_by(1 + rng.below(8), _ => {
    Take { most: rng.below(3), surrounded_only: rng.chance(0.5) }
  })

  for n in 0..16 { world.load_column(Column { x: n % 4, z: n / 4 }, flat) }
  _ = settle(edit world)
  for n in 0..64 {
    it = chunk(n % 4, n / 16, n / 4 % 4)
    if takes.any(one => one.most > 0 and one.allows(it)) { waiting.add(it) }
  }

  // The machine is in surrounded columns, so it crowds both kinds. It changes no light.
  player = at(rng.below(64), rng.below(32), rng.below(64))
  machine = List.filled_by(1 + rng.below(20), _ => {
    at(16 + rng.below(32), rng.below(16), 16 + rng.below(32))
  })

  // A few extra takes shift the rhythm.
  for _ in 0..rng.below(8) {
    for it in world.take_chunks(player, 1, rng.chance(0.5)) { waiting.swap_remove(it) }
  }

  for _ in 0..8 * 64 {
    if waiting.is_empty() { break }
    for one in takes {
      for block in machine {
        world.set_block(block, if world.block_at(block) == dirt { stone } else { dirt })
      }

      for it in world.take_chunks(player, one.most, one.surrounded_only) {
        expect one.allows(it)
        waiting.swap_remove(it)
      }
    }
  }

  expect waiting.keys() == []
}
