// An endless world of 200 materials: rock with ores, caves and lava, under hills with lakes, trees
// and lamplit houses.
import blocklight { Column, MaterialId, Position }
import random { Rng }
import ./plain { Kind }

pub const height = 256
const sea_level = 64

pub const air: MaterialId = 0
const water: MaterialId = 1
const lava: MaterialId = 2
const leaves: MaterialId = 3
const dirt: MaterialId = 44
const grass: MaterialId = 45
pub const wood: MaterialId = 46

pub fn any_glass(edit rng: Rng) -> MaterialId { u16(4 + rng.below(16)) }
pub fn any_lamp(edit rng: Rng) -> MaterialId { u16(20 + rng.below(24)) }
pub fn any_ore(edit rng: Rng) -> MaterialId { u16(60 + rng.below(140)) }
fn rock(y: Int) -> MaterialId { u16(47 + y / 12) }

pub const kinds = List.filled_by(200, id => match id {
  0 => Kind {}
  1 => Kind { absorbed: [1, 2, 1, 0] }
  2 => Kind { glow: [0, 15, 8, 2], absorbed: [15; 4] }
  3 => Kind { absorbed: [1, 3, 0, 3] }
  4..=19 => Kind { absorbed: [id % 2, id % 4 * 5, id / 4 % 4 * 5, id % 3 * 7] }
  20..=43 => Kind {
    glow: [0, 15 - id % 3 * 5, 15 - id % 4 * 4, 15 - id % 5 * 3],
    absorbed: [id % 2 * 15; 4],
  }
  else => Kind { absorbed: [15; 4] }
})

const waves = List.filled_by(1024, n => (F64(n) * 13.0 * 6.283185307179586 / 1024.0).sin())

fn wave(n: Int) -> F64 { waves[n & 1023] }

// The y of the highest block of earth.
pub fn ground(x: Int, z: Int) -> Int {
  (70.0 + 12.0 * wave(x) * wave((x + z) >> 1) + 6.0 * wave(z + (x >> 2))).to_int_clamped(0, 100)
}

pub fn is_cave(x: Int, y: Int, z: Int) -> Bool {
  y > 0 and wave(x + 2 * y) + wave(z + 3 * y) + wave(2 * x + z) > 1.6
}

// Writes a column's blocks, which are the same each time.
pub fn generate(column: Column, edit blocks: [MaterialId]) {
  var rng = random.new(column.x * 1_000_003 + column.z)
  blocks.fill(air)
  for n in 0..256 {
    (x, z) = (16 * column.x + n % 16, 16 * column.z + n / 16)
    top = ground(x, z)
    for y in 0..=max(top, sea_level - 1) {
      blocks[256 * y + n] = if y > top {
        water
      } else if is_cave(x, y, z) {
        if y < 8 { lava } else { air }
      } else if y < top - 3 {
        rock(y)
      } else {
        if y == top { grass } else { dirt }
      }
    }
  }

  for _ in 0..500 {
    edit block = blocks[rng.below(256 * sea_level)]
    if block > wood { block = any_ore(edit rng) }
  }

  has_house = rng.chance(0.1)
  for _ in 0..if has_house { 1 } else { rng.below(3) } {
    (x, z) = (4 + rng.below(8), 4 + rng.below(8))
    base = Position { x, y: ground(16 * column.x + x, 16 * column.z + z), z }
    if base.y < sea_level { continue }
    if has_house { build_house(base, edit blocks, edit rng) } else { plant_tree(base, edit blocks) }
  }
}

fn plant_tree(base: Position, edit blocks: [MaterialId]) {
  at = base.index_in_column()
  for y in 4..8 {
    for z in -2..=2 {
      for x in -2..=2 { blocks[at + 256 * y + 16 * z + x] = leaves }
    }
  }

  for y in 1..6 { blocks[at + 256 * y] = wood }
}

fn build_house(base: Position, edit blocks: [MaterialId], edit rng: Rng) {
  (at, glass) = (base.index_in_column(), any_glass(edit rng))
  for y in 0..=5 {
    for z in -4..=4 {
      for x in -4..=4 {
        is_inside = 0 < y < 5 and max(x.abs(), z.abs()) < 4
        is_window = 2 <= y <= 3 and min(x.abs(), z.abs()) < 2
        blocks[at + 256 * y + 16 * z + x] = if is_inside {
          air
        } else if is_window {
          glass
        } else {
          wood
        }
      }
    }
  }

  blocks[at + 256 * 4] = any_lamp(edit rng)
}
