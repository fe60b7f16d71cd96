// The materials and small worlds that the tests share.
import blocklight { Column, Material, MaterialId, Position, World }

pub const air: MaterialId = 0
pub const stone: MaterialId = 1
pub const water: MaterialId = 2
pub const red_glass: MaterialId = 3
pub const white_lamp: MaterialId = 4
pub const red_torch: MaterialId = 5
pub const blue_lamp: MaterialId = 6
pub const glowing_slime: MaterialId = 7

pub const materials = [
  Material.air(),
  Material.opaque(),
  Material.absorbing(sky: 2, red: 3, green: 1),
  Material.absorbing(green: 15, blue: 15),
  Material.opaque().glowing(15, 15, 15),
  Material.air().glowing(red: 12),
  Material.opaque().glowing(green: 3, blue: 14),
  Material.absorbing(sky: 1, red: 5).glowing(red: 2, green: 8),
]

pub const origin = Column { x: 0, z: 0 }

// The four columns that meet at the block 0, 0, so that tests cross borders and signs.
pub const four_columns = [
  Column { x: -1, z: -1 },
  Column { x: 0, z: -1 },
  Column { x: -1, z: 0 },
  origin,
]

// Two chunks, so that there's a border between y = 15 and y = 16.
pub const height = 32

pub fn at(x: Int, y: Int, z: Int) -> Position { Position { x, y, z } }

pub fn empty_world() -> World { World.new(materials, height / 16) }

// A column whose blocks depend only on their height.
pub fn layers(material_at: fn(Int) -> MaterialId) -> List<MaterialId> {
  List.filled_by(height * 256, index => material_at(index / 256))
}
