// The materials and small worlds that the tests share.
import blocklight { Column, Material, MaterialId, Position, Region, Update, World }

pub const air: MaterialId = 0
pub const stone: MaterialId = 1
pub const water: MaterialId = 2
pub const red_glass: MaterialId = 3
pub const white_lamp: MaterialId = 4
pub const red_torch: MaterialId = 5
pub const blue_lamp: MaterialId = 6
pub const glowing_slime: MaterialId = 7

pub const materials = [
  Material.air(),
  Material.opaque(),
  Material.absorbing(sky: 2, red: 3, green: 1),
  Material.absorbing(green: 15, blue: 15),
  Material.opaque().glowing(15, 15, 15),
  Material.air().glowing(red: 12),
  Material.opaque().glowing(green: 3, blue: 14),
  Material.absorbing(sky: 1, red: 5).glowing(red: 2, green: 8),
]

pub const origin = Column { x: 0, z: 0 }

// The four columns that meet at the block 0, 0, so that tests cross borders and signs.
pub const four_columns = [
  Column { x: -1, z: -1 },
  Column { x: 0, z: -1 },
  Column { x: -1, z: 0 },
  origin,
]

// Two chunks, so that there's a border between y = 15 and y = 16.
pub const height = 32

pub fn at(x: Int, y: Int, z: Int) -> Position { Position { x, y, z } }

pub fn empty_world() -> World { World.new(materials, height / 16) }

// A column whose blocks depend only on their height.
pub fn layers(material_at: fn(Int) -> MaterialId) -> List<MaterialId> {
  List.filled_by(height * 256, index => material_at(index / 256))
}

// The four columns, fully lit.
pub fn lit_world(material_at: fn(Int) -> MaterialId) -> World {
  var world = empty_world()
  for column in four_columns { world.load_column(column, layers(material_at)) }
  _ = settle(edit world)
  world
}

// Air under a stone roof.
pub fn dark_hall() -> World {
  lit_world(y => if y == height - 1 { stone } else { air })
}

pub fn settle(edit world: World) -> Update {
  update = world.update(10_000_000)
  expect update.is_settled
  update
}

pub fn each_block(visit: fn(Position)) {
  each_block_in(Region { low: at(-16, 0, -16), high: at(15, height - 1, 15) }, visit)
}

pub fn each_block_in(region: Region, visit: fn(Position)) {
  for y in region.low.y..=region.high.y {
    for z in region.low.z..=region.high.z {
      for x in region.low.x..=region.high.x { visit(at(x, y, z)) }
    }
  }
}
