// Draws random games, and compares what's handed over with a plain list of what needs drawing.
import blocklight { Chunk, Column, Light, Position, Region }
import random
import ./flats { chunk }
import ./games { Board, Game }
import ./scenes { at }

const across = 4
const chunks_high = 3

const all_chunks = List.filled_by(across * across * chunks_high, n => {
  chunk(n % across, n / (across * across), n / across % across)
})

fn view_meets(it: Chunk, region: Region) -> Bool {
  meets(it.x, region.low.x, region.high.x)
    and meets(it.y, region.low.y, region.high.y)
    and meets(it.z, region.low.z, region.high.z)
}

fn meets(n: Int, low: Int, high: Int) -> Bool { low <= 16 * n + 16 and 16 * n - 1 <= high }

fn is_around(it: Chunk, column: Column) -> Bool {
  (it.x - column.x).abs() <= 1 and (it.z - column.z).abs() <= 1
}

// The board's corner is at 0, 0, so the game and its world count alike.
type Renderer {
  game: Game,
  loaded: Set<Column> = Set(),
  undrawn: Set<Chunk> = Set(),
  drawn: Map<Chunk, List<Light>?> = Map(),
}

fn Renderer.catch_up(edit self) {
  for event in @game.take_events() {
    if event is :loaded(column) { @loaded.add(column) }
    if event is :unloaded(column) { @loaded.swap_remove(column) }
    for it in all_chunks {
      is_touched = match event {
        :changed(block) => view_meets(it, Region { low: block, high: block })
        :relit(region) => view_meets(it, region)
        :loaded(column) | :unloaded(column) => is_around(it, column)
      }

      if not is_touched { continue }
      if @loaded.has(Column { x: it.x, z: it.z }) {
        @undrawn.add(it)
      } else {
        @undrawn.swap_remove(it)
        @drawn.swap_remove(it)
      }
    }
  }
}

fn Renderer.draw(edit self, near: Position, most: Size, surrounded_only: Bool) {
  @catch_up()
  from = near.chunk()
  expected = @undrawn
    .filter(it => @game.world.is_ready(it))
    .keys()
    .filter(it => not surrounded_only or @loaded.count(column => is_around(it, column)) == 9)
    .sorted_by(it => {
      ((it.x - from.x).abs() + (it.y - from.y).abs() + (it.z - from.z).abs(), it.y, it.z, it.x)
    })

  handed = @game.take_chunks(near, most, surrounded_only)
  expect handed == expected.first_items(most)
  for it in handed {
    @undrawn.swap_remove(it)
    @drawn[it] = @game.world.view_light(it)
  }
}

test "just the chunks that need drawing are handed over, and none is left stale" (seed: Int) {
  set_time_limit(120s)
  board = Board { ..Board.random(seed), corner: Column { x: 0, z: 0 }, across, chunks_high }
  var renderer = Renderer { game: Game.new(board, seed) }, rng = random.new(seed)
  for _ in 0..60 {
    renderer.game.play_a_move()
    if rng.chance(0.6) { renderer.game.update([100, 1 << 20][rng.below(2)]) }
    if rng.chance(0.4) { continue }
    near = at(rng.below(96) - 16, rng.below(96) - 16, rng.below(96) - 16)
    renderer.draw(near, [0, 1, 5, 100, 100][rng.below(5)], surrounded_only: rng.chance(0.3))
  }

  renderer.game.update(10_000_000)
  renderer.draw(at(0, 0, 0), 100, surrounded_only: false)
  for it in all_chunks {
    expect (renderer.drawn.get(it) else none) == renderer.game.world.view_light(it)
  }
}
