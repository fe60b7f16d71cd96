import blocklight { Chunk, Column, Light, Region, World }
import random { Rng }
import ./scenes { air, at, dark_hall, each_block, empty_world, layers, lit_world, settle }
import ./scenes { red_glass, red_torch, stone, white_lamp }

test "a lamp's regions are the smallest boxes around its light, one for each chunk" {
  var world = dark_hall()
  world.set_block(at(10, 2, 12), red_torch)
  lit = [
    Region { low: at(0, 0, 1), high: at(15, 13, 15) },
    Region { low: at(-1, 2, 12), high: at(-1, 2, 12) },
  ]
  expect settle(edit world).regions == lit
  expect settle(edit world).regions.is_empty()
  world.set_block(at(10, 2, 12), air)
  expect settle(edit world).regions == lit
}

test "a block that changes no other's light is a region by itself" {
  var world = dark_hall()
  world.set_block(at(0, 15, 0), white_lamp)
  _ = settle(edit world)
  world.set_block(at(1, 16, 1), stone)
  block = Region { low: at(1, 16, 1), high: at(1, 16, 1) }
  expect settle(edit world).regions == [block]
  world.set_block(at(1, 16, 1), air)
  expect settle(edit world).regions == [block]
}

test "a change that leaves the light as it was has no region" {
  var world = lit_world(_ => air)
  world.set_block(at(3, 3, 3), red_glass)
  world.set_block(at(5, 5, 5), white_lamp)
  world.set_block(at(5, 5, 5), air)
  expect settle(edit world).regions.is_empty()
}

test "each frame reports its own changes, before the repair has finished" {
  var world = dark_hall()
  world.set_block(at(0, 15, 0), white_lamp)
  _ = settle(edit world)
  world.set_block(at(0, 15, 0), red_torch)
  while not world.is_settled() {
    before = copy world
    regions = world.update(300).regions
    each_block(block => {
      expect world.light_at(block) == before.light_at(block)
        or regions.any(region => region.has(block))
    })
  }
}

test "a chunk's light is listed by x, then z, then y" {
  var world = dark_hall()
  world.set_block(at(-13, 17, 2), red_torch)
  _ = settle(edit world)
  expect world.chunk_light(Chunk { x: -1, y: 1, z: 0 }) is some(light)
    and light.size == 4096
    and light[256 + 2 * 16 + 3] == Light(red: 12)
  expect world.chunk_light(Chunk { x: -1, y: each(-1, 2), z: 0 }) is none
  expect world.chunk_light(Chunk { x: 1, y: 0, z: 0 }) is none
}

test "a chunk is redrawn if a change touches it, even at a corner" {
  world = dark_hall()
  inside = Region { low: at(1, 1, 1), high: at(14, 14, 14) }
  expect world.chunks_to_redraw([inside]) == [Chunk { x: 0, y: 0, z: 0 }]
  expect world.chunks_to_redraw([inside, Region { low: at(0, 15, 0), high: at(0, 15, 0) }]).size
    == 8
  expect world.chunks_to_redraw([Region { low: at(15, 0, 15), high: at(15, 0, 15) }]).size == 1
}

test "a region that was clipped to nothing redraws nothing" {
  clipped = Region { low: at(9, 1, 1), high: at(3, 14, 14) }
  expect dark_hall().chunks_to_redraw([clipped]).is_empty()
}

test "a region that has every block redraws every loaded chunk" {
  (least, most) = (Int.min_value(), Int.max_value())
  everywhere = Region { low: at(least, least, least), high: at(most, most, most) }
  expect dark_hall().chunks_to_redraw([everywhere]).size == 8
}

// Most of the columns whose x and z are from -3 to 2.
fn patchy_world(edit rng: Rng) -> World {
  var world = empty_world()
  blocks = layers(_ => air)
  for n in 0..36 {
    if rng.chance(0.95) {
      world.load_column(Column { x: n % 6 - 3, z: n / 6 - 3 }, blocks)
    }
  }

  world
}

// Whether a region has a block in or next to a chunk, along one axis.
fn reaches(low: Int, high: Int, chunk: Int) -> Bool {
  for block in 16 * chunk - 1..=16 * chunk + 16 {
    if low <= block <= high { return true }
  }

  false
}

// Tries each chunk of a patchy world against each region.
fn plain_search(world: World, regions: [Region]) -> List<Chunk> {
  var chunks = List<Chunk>()
  for Region { low, high } in regions {
    for n in 0..72 {
      (x, y, z) = (n % 6 - 3, n / 36, n / 6 % 6 - 3)
      is_near =
        reaches(low.x, high.x, x) and reaches(low.y, high.y, y) and reaches(low.z, high.z, z)
      if is_near and world.is_loaded(Column { x, z }) { chunks.push_unique(Chunk { x, y, z }) }
    }
  }

  chunks
}

test "the chunks to redraw are those that a plain search finds, in its order" (seed: Int) {
  var rng = random.new(seed), regions = List<Region>()
  world = patchy_world(edit rng)

  // Some regions are empty, some cover the world, and some are above or below the one before.
  for _ in 0..rng.below(6) {
    (middle, reach) = (
      at(rng.below(99) - 49, rng.below(64) - 16, rng.below(99) - 49),
      [-20, 0, 7, 99][rng.below(4)],
    )
    var region = Region {
      low: at(middle.x - reach, middle.y - reach, middle.z - reach),
      high: at(middle.x + reach, middle.y + reach, middle.z + reach),
    }

    for _ in 0..=rng.below(3) {
      regions.push(region)
      region.low.y += rng.below(33) - 16
      region.high.y += rng.below(33) - 16
    }
  }

  expect world.chunks_to_redraw(regions) == plain_search(world, regions)
}

// Its distance from 0 has any number of bits, though it's often in or near a patchy world.
fn any_coordinate(edit rng: Rng) -> Int {
  distance = if rng.chance(0.5) { rng.below(66) } else { Int.max_value() >> rng.below(64) }
  if rng.chance(0.5) { distance } else { ~distance }
}

// The ends are usually in order.
fn any_ends(edit rng: Rng) -> (Int, Int) {
  (a, b) = (any_coordinate(edit rng), any_coordinate(edit rng))
  if rng.chance(0.8) { (min(a, b), max(a, b)) } else { (a, b) }
}

test "regions of any size redraw what a plain search finds, after columns have come and gone" (
  seed: Int,
) {
  var rng = random.new(seed), world = patchy_world(edit rng), regions = List<Region>()
  blocks = layers(_ => air)
  for _ in 0..rng.below(30) {
    column = Column { x: rng.below(6) - 3, z: rng.below(6) - 3 }
    if not world.unload_column(column) { world.load_column(column, blocks) }
  }

  for _ in 0..3 {
    (x, z) = (any_ends(edit rng), any_ends(edit rng))
    for _ in 0..=rng.below(2) {
      y = any_ends(edit rng)
      regions.push(Region { low: at(x.0, y.0, z.0), high: at(x.1, y.1, z.1) })
    }
  }

  expect world.chunks_to_redraw(regions) == plain_search(world, regions)
}

test "the farthest columns work like any other" {
  (column, block) = each(
    (Column { x: (1 << 59) - 1, z: -(1 << 59) }, at(Int.max_value(), 31, Int.min_value())),
    (Column { x: -(1 << 59), z: (1 << 59) - 1 }, at(Int.min_value(), 31, Int.max_value())),
  )

  var world = empty_world()
  world.load_column(column, layers(_ => stone))
  world.set_block(block, air)
  regions = settle(edit world).regions
  expect regions == [Region { low: block, high: block }] and world.light_at(block) == Light(15)
  expect world.chunks_to_redraw(regions) == [block.chunk()]
}
