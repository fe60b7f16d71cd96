// Plays the same game on a World and on the plain version, and compares every level.
import blocklight { Column, Light, MaterialId, Position, Region, World }
import random { Rng }
import ./plain { Kind, Scene }
import ./scenes { air, at, each_block, each_block_in, empty_world, four_columns, height, stone }

// The materials of scenes.tests, written out again.
const kinds = [
  Kind {},
  Kind { absorbed: [15, 15, 15, 15] },
  Kind { absorbed: [2, 3, 1, 0] },
  Kind { absorbed: [0, 0, 15, 15] },
  Kind { glow: [0, 15, 15, 15], absorbed: [15, 15, 15, 15] },
  Kind { glow: [0, 12, 0, 0] },
  Kind { glow: [0, 0, 3, 14], absorbed: [15, 15, 15, 15] },
  Kind { glow: [0, 2, 8, 0], absorbed: [1, 5, 0, 0] },
]

// `drawn` is a renderer's copy of the light, which only learns of changes from the regions.
type Game { world: World, scene: Scene, drawn: List<Light>, rng: Rng }

fn Game.new(seed: Int) -> Game {
  scene = Scene.unloaded(32, height, kinds)
  drawn = List.filled(scene.blocks.size, Light())
  Game { world: empty_world(), scene, drawn, rng: random.new(seed) }
}

fn Game.index(self, block: Position) -> Int { @scene.index(block.x + 16, block.y, block.z + 16) }

// Each layer below the ground is open, a maze or a roof with holes, and the column has few lamps or
// many.
fn Game.load(edit self, column: Column) {
  if @world.is_loaded(column) { return }
  oddities = [0.0, 0.002, 0.1][@rng.below(3)]
  ground = [0, 12, height, 16, 21, height][@rng.below(6)]
  var blocks = List<MaterialId>()
  for y in 0..height {
    rock = if y >= ground { 0.0 } else { [0.0, 0.0, 0.0, 0.02, 0.4, 0.98][@rng.below(6)] }
    for z in 0..16 {
      for x in 0..16 {
        id = if @rng.chance(oddities) {
          @any_material()
        } else if @rng.chance(rock) {
          stone
        } else {
          air
        }

        blocks.push(id)
        @scene.blocks[@index(at(16 * column.x + x, y, 16 * column.z + z))] = id
      }
    }
  }

  @world.load_column(column, blocks)
}

fn Game.unload(edit self, column: Column) {
  low = at(16 * column.x, 0, 16 * column.z)
  expect @world.unload_column(column) == (@scene.blocks[@index(low)] is not none)
  each_block_in(Region { low, high: at(low.x + 15, height - 1, low.z + 15) }, block => {
    @scene.blocks[@index(block)] = none
    @drawn[@index(block)] = Light()
  })
}

fn Game.any_material(edit self) -> MaterialId { u16(@rng.below(kinds.size)) }

fn Game.set(edit self, block: Position, id: MaterialId) {
  if @scene.blocks[@index(block)] is none {
    expect @world.set_block(block, id) fails :not_loaded(_)
    return
  }

  @world.set_block(block, id)
  @scene.blocks[@index(block)] = id
}

// Most blocks are near a border, where they often land on each other.
fn Game.any_block(edit self) -> Position {
  if @rng.chance(0.3) {
    return at(@rng.below(32) - 16, @rng.below(height), @rng.below(32) - 16)
  }

  at(@rng.below(4) - 2, [0, 14, 15, 16, 17, 30, 31][@rng.below(7)], @rng.below(4) - 2)
}

fn Game.play_a_move(edit self) {
  match @rng.below(13) {
    0 | 1 => @load(four_columns[@rng.below(4)])
    2 => @unload(four_columns[@rng.below(4)])
    3 => {
      (y, id) = (@rng.below(height), if @rng.chance(0.6) { air } else { @any_material() })
      for x in -6..6 {
        for z in -6..6 { @set(at(x, y, z), id) }
      }
    }
    4..=8 => @set(@any_block(), @any_material())
    else => @update(@rng.below([4, 30, 300, 3000][@rng.below(4)]))
  }
}

fn Game.update(edit self, allowance: Size) {
  update = @world.update(allowance)
  expect update.steps == allowance or (update.steps < allowance and update.is_settled)
  for region in update.regions {
    expect region.low.chunk() == region.high.chunk()
    each_block_in(region, block => {
      @drawn[@index(block)] = @world.light_at(block) else panic("a region isn't loaded")
    })
  }
}

fn Game.compare(edit self) {
  @update(10_000_000)
  expect @world.is_settled()
  levels = List.filled_by(4, channel => @scene.levels(channel))
  each_block(block => {
    index = @index(block)
    expect @world.block_at(block) == @scene.blocks[index]
    if @world.light_at(block) is some(light) {
      found = [light.sky(), light.red(), light.green(), light.blue()]
      expected = [Int(levels[0][index]), levels[1][index], levels[2][index], levels[3][index]]
      expect (block, found) == (block, expected)
      expect (block, @drawn[index]) == (block, light)
    }
  })
}

test "once the queues are empty, every level is what lighting from scratch gives" (seed: Int) {
  set_time_limit(120s)
  var game = Game.new(seed)
  for column in four_columns {
    if game.rng.chance(0.7) { game.load(column) }
  }

  for _ in 0..2 {
    for _ in 0..60 { game.play_a_move() }
    game.compare()
  }
}
