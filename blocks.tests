import random

const samples = [
  Material.air(),
  Material.opaque(),
  Material.absorbing(15, 15, 15, 14),
  Material.opaque().glowing(blue: 1),
  Material.air().glowing(red: 9),
]

test "the blocks keep every id and its outline, with one byte for an id or two" (seed: Int) {
  var rng = random.new(seed)
  count = [1, 200, 256, 257, 700][rng.below(5)]
  materials = List.filled_by(count, _ => samples[rng.below(samples.size)])

  // Layers 0 and 1 start out alike, and mustn't see each other's changes.
  filler = u16(rng.below(count))
  var ids = List.filled_by(4 * 256, n => if n < 3 * 256 { filler } else { u16(rng.below(count)) })
  odd_one = 2 * 256 + rng.below(256)
  ids[odd_one] = u16(rng.below(count))

  var blocks = Blocks.new(materials)
  blocks.make_room(4)
  expect blocks.load(0, ids)
  for _ in 0..3 {
    (n, id) = (rng.below(ids.size), u16(rng.below(count)))
    ids[n] = id
    blocks.set(n / 256, n % 256, id)
  }

  for n, id in ids {
    (layer, word) = (n / 256, n / 32 % 8)
    expect blocks.id(layer, n % 256) == id
    expect (blocks.open(layer)[word] >> (n % 32)) & 1 == u32(is_open(materials[id]))
    expect (blocks.special(layer)[word] >> (n % 32)) & 1 == u32(is_special(materials[id]))
  }

  for n in 0..ids.size / 32 {
    tints = blocks.tints(n / 8, n % 8)
    for k, id in ids.chunk(n, 32) {
      expect tints.glow[k] == materials[id].glow and tints.absorbed[k] == materials[id].absorbed
    }
  }
}

test "an unknown id is refused wherever it is, and the layers above it are given back" {
  var blocks = Blocks.new(samples), ids = List.filled_by(2 * 256, n => u16(n % 2))
  blocks.make_room(2)
  (start, end) = each((0, 1), (255, 256), (0, 256))
  ids[start..end].fill(each(5, 256, 65_535))
  expect not blocks.load(0, ids)
  expect blocks.vacant == [1] and blocks.slots == [void_slot, void_slot]
}

test "layers that are all alike share a slot, and the others' slots are reused" {
  var blocks = Blocks.new(samples)
  blocks.make_room(9)
  for _ in 0..5 {
    expect blocks.load(0, List.filled_by(9 * 256, n => u16(n == 0)))
    blocks.unload(0, 9)
  }

  expect blocks.low_bytes.size == 3
}

test "one block of another id keeps a chunk from being full, whether it was loaded or set" {
  // In a wide world, the two ids differ in just one of their bytes.
  (count, id, other) = each((2, 0, 1), (2, 1, 0), (300, 1, 257), (300, 257, 1), (300, 257, 256))
  odd_one = each(0, 31, 32, 255, 256, 2000, 4095)
  var blocks = Blocks.new(List.filled(count, Material.air()))
  var ids = List.filled(2 * 4096, u16(id))
  ids[odd_one] = u16(other)
  blocks.make_room(32)
  expect blocks.load(0, ids)
  expect not blocks.is_chunk_full_of(0, u16(id)) and not blocks.is_chunk_full_of(0, u16(other))
  expect blocks.is_chunk_full_of(16, u16(id)) and not blocks.is_chunk_full_of(16, u16(other))

  blocks.set(odd_one / 256, odd_one % 256, u16(id))
  blocks.set(16 + odd_one / 256, odd_one % 256, u16(other))
  expect blocks.is_chunk_full_of(0, u16(id)) and not blocks.is_chunk_full_of(16, u16(id))
}

test "a chunk can be filled with an id that no layer was loaded with" {
  var blocks = Blocks.new(samples)
  blocks.make_room(16)
  expect blocks.load(0, List.filled(4096, u16(1)))
  for n in 0..4096 {
    expect not blocks.is_chunk_full_of(0, 0)
    blocks.set(n / 256, n % 256, 0)
  }

  expect blocks.is_chunk_full_of(0, 0)
}
