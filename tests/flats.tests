// Flat land that's 4 chunks high, and the materials that go with it.
import blocklight { Chunk, Column, Material, MaterialId, World }
import ./scenes { air, at, settle, stone }

pub const torch: MaterialId = 2
pub const lamp: MaterialId = 3
pub const candle: MaterialId = 4
pub const dirt: MaterialId = 5
pub const glass: MaterialId = 6

pub const materials = [
  Material.air(),
  Material.opaque(),
  Material.air().glowing(14, 9, 3),
  Material.opaque().glowing(15, 14, 11),
  Material.air().glowing(red: 5),
  Material.opaque(),
  Material.air(),
]

pub const flat = List.filled_by(256 * 64, n => if n / 256 < 16 { stone } else { air })

pub fn chunk(x: Int, y: Int, z: Int) -> Chunk { Chunk { x, y, z } }

pub fn no_land(invisible: MaterialId? = none) -> World { World.new(materials, 4, invisible) }

// The columns whose x and z are from -1 to 1, loaded but not yet lit.
pub fn the_nine(invisible: MaterialId? = none) -> World {
  var world = no_land(invisible)
  for z in -1..=1 {
    for x in -1..=1 { world.load_column(Column { x, z }, flat) }
  }

  world
}

pub fn the_nine_lit(invisible: MaterialId? = none) -> World {
  var world = the_nine(invisible)
  _ = settle(edit world)
  world
}

pub fn the_nine_drawn(invisible: MaterialId? = none) -> World {
  var world = the_nine_lit(invisible)
  expect take_from(edit world).size == if invisible == air { 9 } else { 36 }
  world
}

// Takes chunks for a player who's just above the middle of the column at 0, 0.
pub fn take_from(
  edit world: World,
  most: Size = 100,
  surrounded_only: Bool = false,
) -> List<Chunk> {
  world.take_chunks(at(8, 20, 8), most, surrounded_only)
}
