// Times asking about a chunk, and taking one, in a tiny world, a wide one and a high one.
// Then it times takes in worlds of those sizes that are all sky.
import blocklight { Chunk, Column, Material, MaterialId, Position, World }

const stone: MaterialId = 0
const dirt: MaterialId = 1
const lamp: MaterialId = 2

const block = Position { x: 24, y: 8, z: 24 }

// All of it is lit and has been drawn.
fn solid_rock(across: Int, chunks_high: Int) -> World {
  materials = [Material.opaque(), Material.opaque(), Material.opaque().glowing(15, 15, 15)]
  var world = World.new(materials, chunks_high)
  blocks = List.filled(4096 * chunks_high, stone)
  for n in 0..across * across {
    world.load_column(Column { x: n % across, z: n / across }, blocks)
  }

  while not world.update(100_000).is_settled {}
  if world.take_chunks(block, 1 << 40).size != across * across * chunks_high {
    panic("a chunk wasn't handed over")
  }

  world
}

fn time_to_take(edit world: World) -> Duration {
  start = Clock.monotonic()
  for n in 0..200 {
    world.set_block(block, if n % 2 == 0 { dirt } else { stone })
    if world.take_chunks(block, 100).size != 1 { panic("the block wasn't drawn") }
  }

  Clock.monotonic() - start
}

// Buries a lamp in each layer of the furthest row of columns, and leaves their light waiting.
fn queue_far_work(edit world: World, across: Int, chunks_high: Int) {
  for x in 0..across {
    for y in 0..16 * chunks_high {
      world.set_block(Position { x: 16 * x, y, z: 16 * across - 1 }, lamp)
    }
  }
}

fn time_to_ask(world: World) -> Duration {
  start = Clock.monotonic()
  for n in 0..200 {
    if not world.is_ready(Chunk { x: n % 2, y: 0, z: 1 }) { panic("the chunk isn't ready") }
  }

  Clock.monotonic() - start
}

// It isn't lit, so none of it is ready.
fn open_sky(across: Int, chunks_high: Int) -> World {
  air: MaterialId = 0
  var world = World.new([Material.air()], chunks_high, invisible: air)
  blocks = List.filled(4096 * chunks_high, air)
  for n in 0..across * across {
    world.load_column(Column { x: n % across, z: n / across }, blocks)
  }

  world
}

// Only the first take should have to pass over the sky, even though it asks for nothing.
fn time_to_take_nothing(edit world: World) -> Duration {
  start = Clock.monotonic()
  for _ in 0..200 { _ = world.take_chunks(block, 0, surrounded_only: true) }
  Clock.monotonic() - start
}

fn sky_doesnt_pile_up(sizes: [(Int, Int)]) -> Bool {
  var worlds = sizes.map(((across, chunks_high)) => open_sky(across, chunks_high))
  unlit =
    are_alike("takes of unlit sky", edit worlds, (edit world) => time_to_take_nothing(edit world))
  for edit world in worlds {
    while not world.update(100_000).is_settled {}
  }

  lit = are_alike("takes of lit sky", edit worlds, (edit world) => time_to_take_nothing(edit world))
  unlit and lit
}

// The worlds take turns, and the best times count, so that a busy machine doesn't fail this.
fn are_alike(
  what: Str,
  edit worlds: [World],
  time: fn(edit World) -> Duration fails blocklight.Problem,
) -> Bool {
  var best = [1h; 3]
  for _ in 0..100 {
    for n in 0..3 { best[n] = min(best[n], time(edit worlds[n])) }
  }

  Console.print("200 {what} took {best[0]} in a tiny world, {best[1]} wide and {best[2]} high")
  best.all(it => it <= best[0] * 3)
}

fn main() -> u8 {
  sizes = [(5, 1), (180, 1), (5, 1000)]
  var worlds = sizes.map(((across, chunks_high)) => solid_rock(across, chunks_high))
  takes_alike = are_alike("takes", edit worlds, (edit world) => time_to_take(edit world))
  for n, (across, chunks_high) in sizes { queue_far_work(edit worlds[n], across, chunks_high) }
  asks_alike = are_alike("questions", edit worlds, (edit world) => time_to_ask(world))
  if takes_alike and asks_alike and sky_doesnt_pile_up(sizes) { 0 } else { 1 }
}
