// For the scripts that time the same work in worlds of different sizes.
import blocklight { Column, Material, MaterialId, Problem, World }

pub const stone: MaterialId = 0
pub const dirt: MaterialId = 1
pub const lamp: MaterialId = 2

// A world's width in columns, and its height in chunks.
pub data Extent { across: Int, chunks_high: Int }

// Loads a square of columns that are all of one material.
pub fn fill(edit world: World, extent: Extent, id: MaterialId) {
  Extent { across, chunks_high } = extent
  blocks = List.filled(4096 * chunks_high, id)
  for n in 0..across * across {
    world.load_column(Column { x: n % across, z: n / across }, blocks)
  }
}

pub fn settle(edit world: World) {
  while not world.update(100_000).is_settled {}
}

// All of it is lit, and none of it has been drawn.
pub fn solid_rock(extent: Extent) -> World {
  materials = [Material.opaque(), Material.opaque(), Material.opaque().glowing(15, 15, 15)]
  var world = World.new(materials, extent.chunks_high)
  fill(edit world, extent, stone)
  settle(edit world)
  world
}

// Whether 200 calls of `work`, which is given the call's number, take no more than three times as
// long in any of the worlds as in the first.
pub fn are_alike(what: Str, edit worlds: [World], work: fn(edit World, Int) fails Problem) -> Bool {
  // The worlds take turns, and the best times count, so that a busy machine doesn't fail this.
  var best = List.filled(worlds.size, 1h)
  for _ in 0..100 {
    for at in 0..worlds.size {
      start = Clock.monotonic()
      for n in 0..200 { work(edit worlds[at], n) }
      best[at] = min(best[at], Clock.monotonic() - start)
    }
  }

  Console.print("200 {what} took {best}")
  best.all(it => it <= best[0] * 3)
}
