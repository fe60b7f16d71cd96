// Times asking about a chunk, and taking one, in a tiny world, a wide one and a high one.
// Then it times takes in worlds of those sizes that are all sky.
import blocklight { Chunk, Material, MaterialId, Position, World }
import ../tests/timing { Extent, are_alike, dirt, fill, lamp, settle, solid_rock, stone }

const extents = [
  Extent { across: 5, chunks_high: 1 },
  Extent { across: 180, chunks_high: 1 },
  Extent { across: 5, chunks_high: 1000 },
]

const block = Position { x: 24, y: 8, z: 24 }

fn drawn_rock(extent: Extent) -> World {
  var world = solid_rock(extent)
  if world.take_chunks(block, 1 << 40).size != extent.across * extent.across * extent.chunks_high {
    panic("a chunk wasn't handed over")
  }

  world
}

fn change_and_take(edit world: World, n: Int) {
  world.set_block(block, if n % 2 == 0 { dirt } else { stone })
  if world.take_chunks(block, 100).size != 1 { panic("the block wasn't drawn") }
}

// Buries a lamp in each layer of the furthest row of columns, and leaves their light waiting.
fn queue_far_work(edit world: World, extent: Extent) {
  for x in 0..extent.across {
    for y in 0..16 * extent.chunks_high {
      world.set_block(Position { x: 16 * x, y, z: 16 * extent.across - 1 }, lamp)
    }
  }
}

fn ask(world: World, n: Int) {
  if not world.is_ready(Chunk { x: n % 2, y: 0, z: 1 }) { panic("the chunk isn't ready") }
}

// It isn't lit, so none of it is ready.
fn open_sky(extent: Extent) -> World {
  air: MaterialId = 0
  var world = World.new([Material.air()], extent.chunks_high, invisible: air)
  fill(edit world, extent, air)
  world
}

// Only the first take should have to pass over the sky, even though it asks for nothing.
fn take_nothing(edit world: World) { _ = world.take_chunks(block, 0, surrounded_only: true) }

fn sky_doesnt_pile_up() -> Bool {
  var worlds = extents.map(open_sky)
  unlit = are_alike("takes of unlit sky", edit worlds, (edit world, _) => take_nothing(edit world))
  for edit world in worlds { settle(edit world) }
  lit = are_alike("takes of lit sky", edit worlds, (edit world, _) => take_nothing(edit world))
  unlit and lit
}

fn main() -> u8 {
  Console.print("The times are for a tiny world, a wide one and a high one.")
  var worlds = extents.map(drawn_rock)
  takes_alike = are_alike("takes", edit worlds, change_and_take)
  for n, extent in extents { queue_far_work(edit worlds[n], extent) }
  asks_alike = are_alike("questions", edit worlds, (edit world, n) => ask(world, n))
  if takes_alike and asks_alike and sky_doesnt_pile_up() { 0 } else { 1 }
}
