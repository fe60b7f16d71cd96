// Flat land that's 4 chunks high, for the tests of what to draw.
import blocklight { Chunk, Column, Material, MaterialId, World }
import ./scenes { air, settle, stone }

pub const torch: MaterialId = 2
pub const lamp: MaterialId = 3
pub const candle: MaterialId = 4
pub const dirt: MaterialId = 5

pub const materials = [
  Material.air(),
  Material.opaque(),
  Material.air().glowing(14, 9, 3),
  Material.opaque().glowing(15, 14, 11),
  Material.air().glowing(red: 5),
  Material.opaque(),
]

pub const flat = List.filled_by(256 * 64, n => if n / 256 < 16 { stone } else { air })

pub fn chunk(x: Int, y: Int, z: Int) -> Chunk { Chunk { x, y, z } }

pub fn no_land(invisible: MaterialId? = none) -> World { World.new(materials, 4, invisible) }

// The columns whose x and z are from -1 to 1, loaded but not yet lit.
pub fn the_nine() -> World {
  var world = no_land()
  for z in -1..=1 {
    for x in -1..=1 { world.load_column(Column { x, z }, flat) }
  }

  world
}

pub fn the_nine_lit() -> World {
  var world = the_nine()
  _ = settle(edit world)
  world
}
