// Times a long spell of play, with 32 by 32 columns loaded around a traveling player, and then
// compares every level with lighting the world from scratch.
//
// That comparison takes far more memory than the world does, so --no-check leaves it out.
import blocklight { Column, MaterialId, Position, World }
import random { Rng }
import ../tests/convert { material_of }
import ../tests/plain { Scene }
import ../tests/terrain { air, ground, height }

const across = 32
const allowance = 5000
const frames = 40_000

// The player crosses a column in this many frames, so 10,016 more are loaded along the way.
const frames_per_column = 128

type Call = load_column | unload_column | set_block | update | redraw | light_at

// Only the time inside the package's calls is counted.
type Stopwatch { times: [Duration; 6] = [0s; 6] }

fn Stopwatch.time<E>(edit self, call: Call, work: fn() fails E) fails E {
  start = Clock.monotonic()
  work()
  @times[Int(call)] += Clock.monotonic() - start
}

data Edit { position: Position, id: MaterialId }

type Game {
  world: World,
  rng: Rng,
  player: Column = Column { x: 0, z: 0 },
  creatures: List<Position> = [],
  // The blocks to set in each of the coming frames.
  plans: Map<Int, List<Edit>> = Map(),
  blocks: List<MaterialId> = List.filled(256 * height, air),
  stopwatch: Stopwatch = Stopwatch {},
  frame: Int = 0,
  steps: Int = 0,
  redraws: Int = 0,
  // The sum of the light that was read, so that the compiler can't drop the reading.
  seen: Int = 0,
}

fn Game.load(edit self, column: Column) {
  terrain.generate(column, edit @blocks)
  @stopwatch.time(:load_column, () => @world.load_column(column, @blocks))
}

// Counts from the corner of the loaded square.
fn Game.column(self, x: Int, z: Int) -> Column {
  Column { x: @player.x - across / 2 + x, z: @player.z - across / 2 + z }
}

// The player goes east and north by turns.
fn Game.travel(edit self, is_eastward: Bool) {
  for n in 0..across {
    behind = if is_eastward { @column(0, n) } else { @column(n, across - 1) }
    @stopwatch.time(:unload_column, () => { @world.unload_column(behind) })
    @load(if is_eastward { @column(across, n) } else { @column(n, -1) })
  }

  if is_eastward { @player.x += 1 } else { @player.z -= 1 }
}

// A block of earth at the surface, near the player.
fn Game.spot(edit self, reach: Int) -> Position {
  x = 16 * @player.x + @rng.below(2 * reach) - reach
  z = 16 * @player.z + @rng.below(2 * reach) - reach
  Position { x, y: ground(x, z), z }
}

// A block at the surface, or sometimes in the floor of a cave below it.
fn Game.floor(edit self, reach: Int) -> Position {
  spot = @spot(reach)
  if @rng.chance(0.5) { return spot }
  for y in 8..spot.y {
    if terrain.is_cave(spot.x, y + 1, spot.z) { return Position { ..spot, y } }
  }

  spot
}

fn moved(from: Position, x: Int, y: Int, z: Int) -> Position {
  Position { x: from.x + x, y: from.y + y, z: from.z + z }
}

fn Game.plan(edit self, delay: Int, position: Position, id: MaterialId) {
  @plans.get_or_insert(@frame + delay, []).push(Edit { position, id })
}

fn Game.dig_or_place(edit self) {
  floor = @floor(48)
  match @rng.below(10) {
    0..=4 => @plan(0, moved(floor, 0, -@rng.below(2), 0), air)
    5 => @plan(0, moved(floor, 0, 1, 0), terrain.any_glass(edit @rng))
    else => @plan(0, moved(floor, 0, 1 + @rng.below(3), 0), terrain.any_ore(edit @rng))
  }
}

fn Game.place_lamp(edit self) {
  position = moved(@floor(24), 0, 1 + @rng.below(2), 0)
  @plan(0, position, terrain.any_lamp(edit @rng))
  @plan(1 + @rng.below(300), position, air)
}

fn Game.roof(edit self, corner: Position, side: Int) {
  for n in 0..side * side {
    @plan(10, moved(corner, n % side, 0, n / side), terrain.wood)
    @plan(30, moved(corner, n % side, 0, n / side), air)
  }
}

fn Game.sink_shaft(edit self) {
  top = @spot(48)
  for n in 0..4 * 30 { @plan(0, moved(top, n % 2, -(n / 4), n / 2 % 2), air) }
  @roof(top, 2)
}

fn Game.blast(edit self) {
  center = @spot(48)
  for y in -5..=5 {
    for z in -5..=5 {
      for x in -5..=5 {
        if x * x + y * y + z * z <= 25 { @plan(0, moved(center, x, y, z), air) }
      }
    }
  }
}

fn Game.play(edit self) {
  for n in 0..frames {
    if n % frames_per_column == 0 { @travel(n / 3000 % 2 == 0) }
    for _ in 0..5 { @dig_or_place() }
    if n % 4 == 0 { @place_lamp() }
    if n % 40 == 0 { @sink_shaft() }
    if n % 200 == 0 { @blast() }
    if n % 800 == 0 { @roof(Position { ..@spot(48), y: 100 }, 32) }
    creature = moved(@floor(48), 0, 1, 0)
    @creatures[n % @creatures.size] = creature
    @run_frame()
  }
}

fn Game.run_frame(edit self) {
  edits = @plans.swap_remove(@frame) else []
  @stopwatch.time(:set_block, () => {
    for Edit { position, id } in edits { @world.set_block(position, id) }
  })

  var regions = List<blocklight.Region>()
  @stopwatch.time(:update, () => {
    update = @world.update(allowance)
    @steps += update.steps
    regions = update.regions
  })

  @stopwatch.time(:redraw, () => {
    for chunk in @world.chunks_to_redraw(regions) {
      light = @world.chunk_light(chunk) else panic("a chunk to redraw is loaded")
      @seen += light.size
      @redraws += 1
    }
  })

  @stopwatch.time(:light_at, () => {
    for creature in @creatures {
      @seen += (@world.light_at(creature) else panic("a creature is in the loaded world")).bits
    }
  })

  @frame += 1
}

fn Game.settle(edit self) {
  while not (@world.is_settled() and @plans.is_empty()) { @run_frame() }
}

fn Game.each_block(self, visit: fn(Position, Position)) {
  corner = @column(0, 0)
  for x in 0..16 * across {
    for z in 0..16 * across {
      for y in 0..height {
        visit(Position { x, y, z }, Position { x: 16 * corner.x + x, y, z: 16 * corner.z + z })
      }
    }
  }
}

// A hash of every block and its light, for comparing two builds.
fn Game.digest(self) -> u64 {
  var hash: u64 = 0
  @each_block((_, block) => {
    id = @world.block_at(block) else panic("every column is loaded")
    light = @world.light_at(block) else panic("every column is loaded")
    hash = (hash.rotate_left(5) ^ (u64(id) << 16) ^ u64(light.bits)) *% 0x100_0000_01b3
  })

  hash
}

fn Game.wrong_levels(self) -> Int {
  var scene = Scene.unloaded(16 * across, height, terrain.kinds), wrong = 0
  @each_block((at, block) => {
    scene.blocks[scene.index(at.x, at.y, at.z)] = @world.block_at(block)
  })

  levels = List.filled_by(4, channel => scene.levels(channel))
  @each_block((at, block) => {
    light = @world.light_at(block) else panic("every column is loaded")
    for channel, level in [light.sky(), light.red(), light.green(), light.blue()] {
      wrong += Int(level != levels[channel][scene.index(at.x, at.y, at.z)])
    }
  })

  wrong
}

fn main() -> u8 {
  world = World.new(terrain.kinds.map(material_of), height / 16)
  var game = Game { world, rng: random.new(1) }
  for _ in 0..200 { game.creatures.push(moved(game.floor(48), 0, 1, 0)) }
  for n in 0..across * across { game.load(game.column(n % across, n / across)) }
  game.settle()
  game.play()
  game.settle()

  var total = 0s
  for call in Call.all {
    time = game.stopwatch.times[Int(call)]
    Console.print("{call.name.pad_end(16)}{time.ms()} ms")
    total += time
  }

  Console.print("{"in all".pad_end(16)}{total.ms()} ms")
  Console.print("{game.frame} frames, {game.steps} steps, {game.redraws} redraws, saw {game.seen}")
  Console.print("the world's digest is {game.digest()}")
  if Env.args().any(arg => arg == "--no-check") { return 0 }

  wrong = game.wrong_levels()
  Console.print("{wrong} levels differ from the plain version")
  if wrong == 0 { 0 } else { 1 }
}
