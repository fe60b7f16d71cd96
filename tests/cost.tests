// A change costs the same however much of the world is out of its reach.
import blocklight { Column, MaterialId, World }
import ./scenes { air, at, materials, red_torch, settle, stone, water, white_lamp }

// Each column has a hall with a torch, under a roof at y = 31, and open sky above that.
fn halls(radius: Int, chunks_high: Int) -> World {
  var world = World.new(materials, chunks_high)
  var blocks = List.filled_by(4096 * chunks_high, n => if n / 256 == 31 { stone } else { air })
  blocks[at(8, 10, 8).index_in_column()] = red_torch
  for z in -radius..radius {
    for x in -radius..radius { world.load_column(Column { x, z }, blocks) }
  }

  _ = settle(edit world)
  world
}

// Each is a y and what to put there: lamps in the hall and the sky, a shaft, and water in it.
const changes: [(Int, MaterialId); 8] = [
  (15, white_lamp),
  (15, air),
  (31, air),
  (20, water),
  (33, white_lamp),
  (33, stone),
  (33, air),
  (31, stone),
]

test "a change takes the same steps in a world with 128 times the blocks" {
  var small = halls(2, 4), large = halls(16, 8)
  for (x, z) in [(0, 0), (-8, 7)] {
    for (y, id) in changes {
      small.set_block(at(x, y, z), id)
      large.set_block(at(x, y, z), id)
      (in_small, in_large) = (settle(edit small), settle(edit large))
      expect in_small.steps > 0 and in_large == in_small
      expect large.chunks_to_redraw(in_large.regions) == small.chunks_to_redraw(in_small.regions)
    }
  }
}
