// Lights a slice through a hill, and then roofs over its shaft and breaks a lamp.
//
// Each block of the picture shows its brightest level as a hex digit, on the color of its light.
// With --plain, there's no color.
import blocklight { Column, Light, Material, MaterialId, Position, World }

// The slice is at z = 0, and has stone behind it.
const hill = [
  "                                ",
  "### ###############       ######",
  "### ###############~~~~~~~######",
  "### ################~~~~~#######",
  "#            #########~~########",
  "#          * R        ~~     o #",
  "#            R                 #",
  "################################",
]

// A block's material id is the position of its symbol here.
const symbols = " #~R*o"

const materials = [
  Material.air(),
  Material.opaque(),
  Material.absorbing(sky: 1, red: 2),
  Material.absorbing(green: 15, blue: 15),
  Material.opaque().glowing(15, 14, 11),
  Material.air().glowing(green: 5, blue: 12),
]

const steps_per_frame = 100
const chunks_per_frame = 4
const viewer = Position { x: 16, y: 4, z: 0 }

fn id_of(symbol: u8) -> MaterialId { u16(symbols.find(symbol) else panic("unknown symbol")) }

fn load_hill(edit world: World) {
  for column_x in 0..2 {
    var blocks = List.filled(16 * 16 * 16, id_of('#'))
    for y in 0..16 {
      line = hill[max(hill.size - 1 - y, 0)]
      for x in 16 * column_x..16 * column_x + 16 {
        blocks[Position { x, y, z: 0 }.index_in_column()] = id_of(line[x])
      }
    }

    world.load_column(Column { x: column_x, z: 0 }, blocks)
  }
}

// A game would do this in every frame, and rebuild the mesh of each chunk that it's handed. The
// demo stops once the light is settled and there's nothing more to take.
fn run_frames(edit world: World, what: Str) {
  var frames = 0, redraws = 0
  loop {
    update = world.update(steps_per_frame)
    chunks = world.take_chunks(viewer, most: chunks_per_frame)
    redraws += chunks.size
    frames += 1
    if update.is_settled and chunks.size < chunks_per_frame { break }
  }

  Console.print(
    "{what} ({frames.with_noun("frame", "frames")}, {redraws.with_noun("chunk", "chunks")} redrawn)"
  )
}

fn print_slice(world: World, has_color: Bool) {
  for y in reverse 0..hill.size {
    var line = ""
    for x in 0..32 {
      position = Position { x, y, z: 0 }
      id = world.block_at(position) else panic("the hill is loaded")
      light = world.light_at(position) else panic("the hill is loaded")
      if has_color { line.add(color_of(light)) }
      line.add(block_text(symbols[id], light))
    }

    Console.print(if has_color { line + "\u{1b}[0m" } else { line })
  }

  Console.print("")
}

fn block_text(symbol: u8, light: Light) -> Text {
  level = max(max(light.sky(), light.red()), max(light.green(), light.blue()))
  if symbol == '#' {
    "##"
  } else {
    "{Char(symbol)}{if level == 0 { "." } else { level.hex(1) }}"
  }
}

// The terminal's code for gray text on this light, with the sky as white.
fn color_of(light: Light) -> Text {
  parts = [light.red(), light.green(), light.blue()].map(level => "{17 * max(level, light.sky())}")
  "\u{1b}[38;2;110;110;110;48;2;{parts.join(";")}m"
}

fn main() {
  has_color = not Env.args().any(arg => arg == "--plain")
  var world = World.new(materials, chunks_high: 1, invisible: id_of(' '))
  load_hill(edit world)
  run_frames(edit world, "A shaft, a lamp *, red glass R, a pond ~ and a blue crystal o")
  print_slice(world, has_color)

  world.set_block(Position { x: 3, y: 6, z: 0 }, id_of('#'))
  run_frames(edit world, "The shaft is roofed over")
  print_slice(world, has_color)

  world.set_block(Position { x: 11, y: 2, z: 0 }, id_of(' '))
  run_frames(edit world, "The lamp is broken")
  print_slice(world, has_color)
}
