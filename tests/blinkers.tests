// Flat land with a machine on it that never stops.
import blocklight { Column, MaterialId, Position, Update, World }
import ./flats { flat, lamp, no_land }
import ./scenes { at, settle, stone }

// The machine's blocks switch between lamps and stone before each update.
pub type BlinkingLand { pub world: World, lamps: List<Position>, pub readonly is_on: Bool = false }

// The columns go from one corner to the other. They're lit, and the machine's blocks are stone.
pub fn BlinkingLand.new(
  low: Column,
  high: Column,
  lamps: [Position],
  invisible: MaterialId? = none,
) -> BlinkingLand {
  var world = no_land(invisible)
  for x in low.x..=high.x {
    for z in low.z..=high.z { world.load_column(Column { x, z }, flat) }
  }

  for block in lamps { world.set_block(block, stone) }
  _ = settle(edit world)
  BlinkingLand { world, lamps }
}

pub const two_lamps: List<Position> = [at(48, 30, 16), at(80, 30, 16)]

// The columns with x from 0 to 5 and z from 0 to 1, which have room for the two lamps.
pub fn six_by_two(lamps: [Position]) -> BlinkingLand {
  BlinkingLand.new(Column { x: 0, z: 0 }, Column { x: 5, z: 1 }, lamps)
}

pub fn BlinkingLand.update(edit self, allowance: Size) -> Update {
  @is_on = not @is_on
  for block in @lamps {
    @world.set_block(block, if @is_on { lamp } else { stone })
  }

  @world.update(allowance)
}

pub fn BlinkingLand.play(edit self, updates: Int, allowance: Size) {
  for _ in 0..updates { _ = @update(allowance) }
}
