// Times one small change in a tiny world and in a large one. Equal steps don't rule out work that
// isn't counted, such as a pass over every chunk in each update.
import blocklight { Column, Material, MaterialId, Position, World }

const stone: MaterialId = 0
const lamp: MaterialId = 1

fn solid_rock(across: Int) -> World {
  var world = World.new([Material.opaque(), Material.opaque().glowing(15, 15, 15)], 1)
  blocks = List.filled(4096, stone)
  for n in 0..across * across {
    world.load_column(Column { x: n % across, z: n / across }, blocks)
  }

  while not world.update(100_000).is_settled {}
  world
}

fn time_to_blink(edit world: World) -> Duration {
  start = Clock.monotonic()
  for n in 0..200 {
    world.set_block(Position { x: 24, y: 8, z: 24 }, if n % 2 == 0 { lamp } else { stone })
    update = world.update(100)
    if not update.is_settled or world.chunks_to_redraw(update.regions).size != 1 {
      panic("the lamp didn't blink")
    }
  }

  Clock.monotonic() - start
}

fn main() -> u8 {
  var small = solid_rock(3), large = solid_rock(180), in_small = 1h, in_large = 1h

  // They take turns, and the best times count, so that a busy machine doesn't fail this.
  for _ in 0..100 {
    in_small = min(in_small, time_to_blink(edit small))
    in_large = min(in_large, time_to_blink(edit large))
  }

  Console.print("200 changes took {in_small} among 9 columns, and {in_large} among 32,400")
  if in_large <= in_small * 3 { 0 } else { 1 }
}
