// Times the package on a large landscape, and compares the result with lighting it from scratch.
// The argument is the world's width in columns.
import blocklight { Column, MaterialId, Position, World }
import random { Rng }
import ../tests/convert { material_of }
import ../tests/plain { Kind, Scene }

const chunks_high = 16
const height = 16 * chunks_high
const allowance = 5000

const air: MaterialId = 0
const stone: MaterialId = 1
const water: MaterialId = 2
const leaves: MaterialId = 3
const lava: MaterialId = 4
const lamp: MaterialId = 5

const kinds = [
  Kind {},
  Kind { absorbed: [15; 4] },
  Kind { absorbed: [1, 2, 1, 0] },
  Kind { absorbed: [1, 3, 0, 3] },
  Kind { glow: [0, 15, 8, 2], absorbed: [15; 4] },
  Kind { glow: [0, 15, 15, 15], absorbed: [15; 4] },
]

// Hills, lakes, treetops, and caves with lava at the bottom.
fn landscape(width: Int) -> Scene {
  var scene = Scene.unloaded(width, height, kinds)
  wave = List.filled_by(3 * width + 2 * height, n => (F64(n) / 13.0).sin())
  for x in 0..width {
    for z in 0..width {
      ground = 70.0 + 14.0 * wave[x] * wave[(x + z) / 2] + 6.0 * wave[2 * z]
      has_tree = ground > 66.0 and x % 23 < 5 and z % 19 < 5
      for y in 0..height {
        is_cave = wave[x + 2 * y] + wave[z + y] + wave[2 * x + z] > 1.6
        scene.blocks[scene.index(x, y, z)] = if F64(y) <= ground {
          if not is_cave { stone } else if y < 6 { lava } else { air }
        } else if y < 64 {
          water
        } else if has_tree and 4.0 < F64(y) - ground < 8.0 {
          leaves
        } else {
          air
        }
      }
    }
  }

  scene
}

// The time and the steps that some work took.
type Cost { time: Duration = 0s, steps: Int = 0, slowest_call: Duration = 0s }

fn Cost.measure(edit self, work: fn() fails blocklight.Problem) {
  start = Clock.monotonic()
  work()
  time = Clock.monotonic() - start
  @time += time
  @slowest_call = max(@slowest_call, time)
}

fn Cost.settle(edit self, edit world: World) {
  while not world.is_settled() {
    var steps = 0
    @measure(() => { steps = world.update(allowance).steps })
    @steps += steps
  }
}

fn Cost.print(self, what: Str, count: Int) {
  each_one = "{(@time / count).micros()} us and {@steps / count} steps each"
  Console.print("{what.pad_end(24)}{each_one}, slowest call {@slowest_call.micros()} us")
}

type Bench { world: World, scene: Scene, rng: Rng }

fn Bench.load(edit self, columns: [Column]) {
  var loading = Cost {}, lighting = Cost {}
  for column in columns {
    blocks = List.filled_by(256 * height, n => {
      index = @scene.index(16 * column.x + n % 16, n / 256, 16 * column.z + n / 16 % 16)
      @scene.blocks[index] else panic("the landscape has no gaps")
    })

    loading.measure(() => @world.load_column(column, blocks))
    lighting.settle(edit @world)
  }

  loading.print("load a column", columns.size)
  lighting.print("light a column", columns.size)
}

fn Bench.unload(edit self, columns: [Column]) {
  var cost = Cost {}
  for column in columns {
    cost.measure(() => { @world.unload_column(column) })
    cost.settle(edit @world)
  }

  cost.print("unload a column", columns.size)
}

// Fills a square at each corner, and lets the light settle after each square.
fn Bench.build(edit self, what: Str, corners: [Position], side: Int, id: MaterialId) {
  var cost = Cost {}
  for Position { x: left, y, z: back } in corners {
    for x in left..left + side {
      for z in back..back + side {
        cost.measure(() => @world.set_block(Position { x, y, z }, id))
        @scene.blocks[@scene.index(x, y, z)] = id
      }
    }

    cost.settle(edit @world)
  }

  cost.print(what, corners.size)
}

fn Bench.places(edit self, count: Int, y: Int) -> List<Position> {
  room = @scene.width - 31
  List.filled_by(count, _ => Position { x: @rng.below(room), y, z: @rng.below(room) })
}

fn Bench.wrong_levels(self) -> Int {
  start = Clock.monotonic()
  levels = List.filled_by(4, channel => @scene.levels(channel))
  Console.print("the plain version took {(Clock.monotonic() - start).ms()} ms for the whole world")
  var wrong = 0
  for x in 0..@scene.width {
    for z in 0..@scene.width {
      for y in 0..height {
        light = @world.light_at(Position { x, y, z }) else panic("every column is loaded")
        for channel, level in [light.sky(), light.red(), light.green(), light.blue()] {
          wrong += Int(level != levels[channel][@scene.index(x, y, z)])
        }
      }
    }
  }

  wrong
}

fn main() -> u8 {
  across = (Env.args().first() else "32").to_int() else 0
  if across < 2 {
    Log.line("the width has to be a number of columns, 2 or more")
    return 2
  }

  world = World.new(kinds.map(material_of), chunks_high)
  var bench = Bench { world, scene: landscape(16 * across), rng: random.new(1) }
  Console.print("{bench.scene.blocks.size.with_commas()} blocks, {allowance} steps a frame")
  columns = List.filled_by(across * across, n => Column { x: n % across, z: n / across })
  bench.load(columns)

  // The lamps are 30 blocks apart, so that each lights the most that a lamp can.
  lamps = columns
    .filter(it => it.x % 2 == 1 and it.z % 2 == 1)
    .map(it => { Position { x: 15 * it.x, y: 150, z: 15 * it.z } })

  bench.build("place a lamp", lamps, 1, lamp)
  bench.build("break a lamp", lamps, 1, air)
  bench.build("dig a block", bench.places(2000, 62), 1, air)
  roofs = bench.places(4, 250)
  bench.build("build a 32 by 32 roof", roofs, 32, stone)
  bench.build("take it down", roofs[1..], 32, air)
  bench.build("place a lamp in a lake", bench.places(200, 60), 1, lamp)

  scattered = columns.filter(it => (it.x + it.z) % 3 == 0)
  bench.unload(scattered)
  bench.load(scattered)

  wrong = bench.wrong_levels()
  Console.print("{wrong} levels differ from it")
  if wrong == 0 { 0 } else { 1 }
}
