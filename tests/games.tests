// Plays the same random game on a World and on the plain version.
import blocklight { Chunk, Column, Light, MaterialId, Position, Region, World }
import random { Rng }
import ./convert { material_of }
import ./plain { Kind, Scene }
import ./scenes { air, at, each_block_in, stone }

// A square of columns, whose lowest x and z are the corner's. The first two kinds are air and
// stone.
pub data Board {
  corner: Column,
  across: Int,
  chunks_high: Int,
  kinds: List<Kind>,
  invisible: MaterialId? = none,
}

// The middle column has four neighbors, and its middle chunk has six. With over 256 materials, an
// id takes two bytes.
pub fn Board.random(seed: Int) -> Board {
  var rng = random.new(~seed)
  places = [-(1 << 59), -1, 1000, (1 << 59) - 3]
  corner = Column { x: places[rng.below(4)], z: places[rng.below(4)] }
  others = List.filled_by([2, 6, 254, 300][rng.below(4)], _ => any_kind(edit rng))
  Board { corner, across: 3, chunks_high: 3, kinds: [Kind {}, Kind { absorbed: [15; 4] }] + others }
}

fn any_kind(edit rng: Rng) -> Kind {
  var kind = Kind { absorbed: [15 * rng.below(2); 4] }
  if rng.chance(0.6) {
    for c in 0..4 { kind.absorbed[c] = any_level(edit rng) }
  }

  if rng.chance(0.5) {
    for c in 1..4 { kind.glow[c] = any_level(edit rng) }
  }

  kind
}

fn any_level(edit rng: Rng) -> Int { [0, 0, 1, 2, 15, rng.below(16)][rng.below(6)] }

// Something that a renderer would want to know of.
pub type Event = changed(Position) | relit(Region) | loaded(Column) | unloaded(Column)

// A game counts its blocks and columns from the board's corner. `drawn` is a renderer's copy of the
// light, which only learns of changes from the regions.
pub type Game {
  pub readonly board: Board,
  pub readonly world: World,
  pub readonly steps: Int = 0,
  scene: Scene,
  drawn: List<Light>,
  // Whether a column has been loaded since the world was last settled.
  is_loading: Bool = false,
  events: List<Event> = [],
  rng: Rng,
}

// Most of the columns start out loaded, but not yet lit.
pub fn Game.new(take board: Board, seed: Int) -> Game {
  scene = Scene.unloaded(16 * board.across, 16 * board.chunks_high, board.kinds)
  world = World.new(board.kinds.map(material_of), board.chunks_high, board.invisible)
  drawn = List.filled(scene.blocks.size, Light())
  var game = Game { board, world, scene, drawn, rng: random.new(seed) }
  for z in 0..game.board.across {
    for x in 0..game.board.across {
      if game.rng.chance(0.7) { game.load(Column { x, z }) }
    }
  }

  game
}

fn Game.index(self, block: Position) -> Int { @scene.index(block.x, block.y, block.z) }

fn Game.in_world(self, block: Position) -> Position {
  at(16 * @board.corner.x + block.x, block.y, 16 * @board.corner.z + block.z)
}

fn Game.on_board(self, block: Position) -> Position {
  at(block.x - 16 * @board.corner.x, block.y, block.z - 16 * @board.corner.z)
}

// The light that a view should have at any place, on the board or off it.
pub fn Game.light_in_view(self, block: Position) -> Light {
  if not (0 <= block.x < @scene.width and 0 <= block.z < @scene.width) { return Light() }
  place = @in_world(block)
  is_sky = block.y >= @scene.height and @world.is_loaded(place.column())
  @world.light_at(place) else if is_sky { Light(15) } else { Light() }
}

// Each layer below the ground is open, a maze or a roof with holes, and the column has few lamps or
// many.
fn Game.load(edit self, column: Column) {
  (low, height) = (at(16 * column.x, 0, 16 * column.z), @scene.height)
  if @world.is_loaded(@in_world(low).column()) { return }
  oddities = [0.0, 0.002, 0.1][@rng.below(3)]
  ground = [0, 12, height, 16, height - 11, height][@rng.below(6)]
  var blocks = List<MaterialId>()
  for y in 0..height {
    rock = if y >= ground { 0.0 } else { [0.0, 0.0, 0.0, 0.02, 0.4, 0.98][@rng.below(6)] }
    for z in 0..16 {
      for x in 0..16 {
        id = if @rng.chance(oddities) {
          @any_material()
        } else if @rng.chance(rock) {
          stone
        } else {
          air
        }

        blocks.push(id)
        @scene.blocks[@index(at(low.x + x, y, low.z + z))] = id
      }
    }
  }

  @world.load_column(@in_world(low).column(), blocks)
  @is_loading = true
  @events.push(:loaded(column))
}

fn Game.unload(edit self, column: Column) {
  low = at(16 * column.x, 0, 16 * column.z)
  expect @world.unload_column(@in_world(low).column()) == (@scene.blocks[@index(low)] is not none)
  if @scene.blocks[@index(low)] is not none { @events.push(:unloaded(column)) }
  each_block_in(Region { low, high: at(low.x + 15, @scene.height - 1, low.z + 15) }, block => {
    @scene.blocks[@index(block)] = none
    @drawn[@index(block)] = Light()
  })
}

fn Game.any_material(edit self) -> MaterialId { u16(@rng.below(@board.kinds.size)) }

fn Game.any_column(edit self) -> Column {
  Column { x: @rng.below(@board.across), z: @rng.below(@board.across) }
}

// An x or a z at which one column ends and the next begins.
fn Game.any_border(edit self) -> Int { 16 * (1 + @rng.below(@board.across - 1)) }

// Most blocks are near a border, where they often land on each other.
fn Game.any_block(edit self) -> Position {
  (width, height) = (@scene.width, @scene.height)
  if @rng.chance(0.3) {
    return at(@rng.below(width), @rng.below(height), @rng.below(width))
  }

  y = (16 * @rng.below(@board.chunks_high + 1) + @rng.below(4) - 2).clamp(0, height - 1)
  at(@any_border() + @rng.below(4) - 2, y, @any_border() + @rng.below(4) - 2)
}

fn Game.set(edit self, block: Position, id: MaterialId) {
  if @scene.blocks[@index(block)] is none {
    expect @world.set_block(@in_world(block), id) fails :not_loaded(_)
    return
  }

  @world.set_block(@in_world(block), id)
  if replace(edit @scene.blocks[@index(block)], id) != id { @events.push(:changed(block)) }
}

// Whether a chunk is loaded, and the plain version has only invisible blocks in it.
pub fn Game.is_empty(self, chunk: Chunk) -> Bool {
  invisible = @board.invisible else return false
  for n in 0..4096 {
    block = at(16 * chunk.x + n % 16, 16 * chunk.y + n / 256, 16 * chunk.z + n / 16 % 16)
    if @scene.blocks[@index(block)] != invisible { return false }
  }

  true
}

pub fn Game.dig(edit self, block: Position) { @set(block, air) }

pub fn Game.take_chunks(
  edit self,
  near: Position,
  most: Size,
  surrounded_only: Bool,
) -> List<Chunk> {
  @world.take_chunks(@in_world(near), most, surrounded_only)
}

// Returns what has happened since the last call.
pub fn Game.take_events(edit self) -> List<Event> { replace(edit @events, []) }

pub fn Game.play_a_move(edit self) {
  match @rng.below(13) {
    0 | 1 => @load(@any_column())
    2 => @unload(@any_column())
    3 => {
      middle = at(@any_border(), @rng.below(@scene.height), @any_border())
      id = if @rng.chance(0.6) { air } else { @any_material() }
      for x in -6..6 {
        for z in -6..6 { @set(at(middle.x + x, middle.y, middle.z + z), id) }
      }
    }
    4..=8 => @set(@any_block(), @any_material())
    else => @update(@rng.below([4, 30, 300, 3000][@rng.below(4)]))
  }
}

pub fn Game.update(edit self, allowance: Size) {
  update = @world.update(allowance)
  expect update.steps == allowance or (update.steps < allowance and update.is_settled)
  @steps += update.steps
  var strips = 0, layers = 0
  for region in update.regions {
    expect region.low.chunk() == region.high.chunk()
    @events.push(:relit(Region { low: @on_board(region.low), high: @on_board(region.high) }))
    changed = @draw(region)
    strips += changed.sum(layer => layer.count_ones())
    layers += changed.count(layer => layer != 0)
  }

  // The steps that it reports account for what it changed. A new chunk's 16 layers are lit in the
  // last of their steps.
  if @is_loading { expect layers <= update.steps + 15 } else { expect strips <= update.steps }
  if update.is_settled { @is_loading = false }
}

// For each layer of the region's chunk, returns a bit for each strip that was drawn differently.
fn Game.draw(edit self, region: Region) -> [u8; 16] {
  corner = @in_world(at(0, 0, 0))
  var changed = [u8(0); 16]
  each_block_in(region, block => {
    index = @index(at(block.x - corner.x, block.y, block.z - corner.z))
    light = @world.light_at(block) else panic("a region isn't loaded")
    if replace(edit @drawn[index], light) != light {
      changed[block.y & 15] |= u8(1) << ((block.z & 15) / 2)
    }
  })

  changed
}

// Finishes the work, and compares every level with the plain version's.
pub fn Game.compare(edit self) {
  @update(10_000_000)
  expect @world.is_settled()
  levels = List.filled_by(4, channel => @scene.levels(channel))
  high = at(@scene.width - 1, @scene.height - 1, @scene.width - 1)
  each_block_in(Region { low: at(0, 0, 0), high }, block => {
    (index, place) = (@index(block), @in_world(block))
    expect @world.block_at(place) == @scene.blocks[index]
    if @world.light_at(place) is some(light) {
      found = [light.sky(), light.red(), light.green(), light.blue()]
      expected = [Int(levels[0][index]), levels[1][index], levels[2][index], levels[3][index]]
      expect (block, found) == (block, expected)
      expect (block, @drawn[index]) == (block, light)
    }
  })
}

// Blocks in a box that switch between two materials, each after so many updates.
data Machine {
  box: Region,
  ids: [MaterialId; 2],
  blocks: List<(Position, Int)> = [],
  time: Int = 0,
}

// Builds a machine where columns meet, and lets the light settle before it starts.
fn Game.build_machine(edit self, ids: [MaterialId; 2]) -> Machine {
  (middle, side) = (at(@any_border(), 4 + @rng.below(@scene.height - 8), @any_border()), 8)
  low = at(middle.x - side / 2, middle.y - side / 2, middle.z - side / 2)
  high = at(low.x + side - 1, low.y + side - 1, low.z + side - 1)
  var machine = Machine { box: Region { low, high }, ids }
  for _ in 0..[1, 4, 40][@rng.below(3)] {
    block = at(low.x + @rng.below(side), low.y + @rng.below(side), low.z + @rng.below(side))
    if @scene.blocks[@index(block)] is none { continue }
    @set(block, ids[0])
    machine.blocks.push((block, [1, 1, 2, 7][@rng.below(4)]))
  }

  @update(10_000_000)
  machine
}

fn Game.run_machine(edit self, edit machine: Machine, allowance: Size) {
  machine.time += 1
  for (block, period) in machine.blocks { @set(block, machine.ids[machine.time / period % 2]) }
  @update(allowance)
}

// Light gets 14 blocks from where it's changed, and sunlight can fall any distance first.
fn Machine.reaches(self, kinds: [Kind], block: Position, channel: Int) -> Bool {
  (a, b, Region { low, high }) = (kinds[@ids[0]], kinds[@ids[1]], @box)
  if a.glow[channel] == b.glow[channel] and a.absorbed[channel] == b.absorbed[channel] {
    return false
  }

  height = if channel == 0 { max(block.y - high.y, 0) } else { gap(block.y, low.y, high.y) }
  gap(block.x, low.x, high.x) + height + gap(block.z, low.z, high.z) <= 14
}

fn gap(n: Int, low: Int, high: Int) -> Int { (n - n.clamp(low, high)).abs() }

// Loads the missing columns beside a machine that never stops, and waits for each level that the
// machine can't reach to be the plain version's.
pub fn Game.load_beside_machine(edit self, ids: [MaterialId; 2]) {
  var machine = @build_machine(ids)
  for _ in 0..10 { @run_machine(edit machine, 300) }
  for z in 0..@board.across {
    for x in 0..@board.across { @load(Column { x, z }) }
  }

  // The changes may keep up at first, and then fall behind.
  for _ in 0..@rng.below(20) { @run_machine(edit machine, 300) }
  allowance = [16, 100, 1000][@rng.below(3)]
  var steps_left = 50_000 * @scene.blocks.size / 4096
  high = at(@scene.width - 1, @scene.height - 1, @scene.width - 1)
  for channel in 0..4 {
    levels = @scene.levels(channel)
    each_block_in(Region { low: at(0, 0, 0), high }, block => {
      if machine.reaches(@board.kinds, block, channel) { return }
      while level_of(@drawn[@index(block)], channel) != levels[@index(block)] {
        if steps_left < 0 { panic("level {channel} of {block} is still wrong") }
        @run_machine(edit machine, allowance)
        steps_left -= allowance
      }
    })
  }
}

fn level_of(light: Light, channel: Int) -> Int {
  [light.sky(), light.red(), light.green(), light.blue()][channel]
}
