// Times one small change in a tiny world and in a large one. Equal steps don't rule out work that
// isn't counted, such as a pass over every chunk in each update.
import blocklight { Position, World }
import ../tests/timing { Extent, are_alike, lamp, solid_rock, stone }

fn blink(edit world: World, n: Int) {
  world.set_block(Position { x: 24, y: 8, z: 24 }, if n % 2 == 0 { lamp } else { stone })
  update = world.update(100)
  if not update.is_settled or world.chunks_to_redraw(update.regions).size != 1 {
    panic("the lamp didn't blink")
  }
}

fn main() -> u8 {
  var worlds = [3, 180].map(across => solid_rock(Extent { across, chunks_high: 1 }))
  if are_alike("changes among 9 columns and among 32,400", edit worlds, blink) { 0 } else { 1 }
}
