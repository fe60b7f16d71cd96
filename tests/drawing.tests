// Draws random games, and compares what's handed over with a plain list of what needs drawing.
import blocklight { Chunk, Column, Light, Position, Region }
import random { Rng }
import ./flats { chunk }
import ./games { Board, Game }
import ./scenes { air, at }

const across = 4
const chunks_high = 3

const all_chunks = List.filled_by(across * across * chunks_high, n => {
  chunk(n % across, n / (across * across), n / across % across)
})

fn view_meets(it: Chunk, region: Region) -> Bool {
  meets(it.x, region.low.x, region.high.x)
    and meets(it.y, region.low.y, region.high.y)
    and meets(it.z, region.low.z, region.high.z)
}

fn meets(n: Int, low: Int, high: Int) -> Bool { low <= 16 * n + 16 and 16 * n - 1 <= high }

fn is_around(it: Chunk, column: Column) -> Bool {
  (it.x - column.x).abs() <= 1 and (it.z - column.z).abs() <= 1
}

// The board's corner is at 0, 0, so the game and its world count alike.
type Renderer {
  game: Game,
  loaded: Set<Column> = Set(),
  // The chunks that need drawing, and through how many takes each has.
  undrawn: Map<Chunk, Int> = Map(),
  // Whether each crowded take so far was of surrounded chunks only.
  crowded_takes: List<Bool> = [],
  // The blocks that have changed since their chunks were loaded or handed over.
  changed: Set<Position> = Set(),
  // An empty chunk has no mesh.
  drawn: Map<Chunk, List<Light>?> = Map(),
}

fn Renderer.catch_up(edit self) {
  for event in @game.take_events() {
    if event is :loaded(column) { @loaded.add(column) }
    if event is :changed(block) { @changed.add(block) }
    if event is :unloaded(column) {
      @loaded.swap_remove(column)
      @changed.retain(block => block.column() != column)
    }

    for it in all_chunks {
      is_touched = match event {
        :changed(block) => view_meets(it, Region { low: block, high: block })
        :relit(region) => view_meets(it, region)
        :loaded(column) | :unloaded(column) => is_around(it, column)
      }

      if not is_touched { continue }
      if @loaded.has(Column { x: it.x, z: it.z }) {
        _ = @undrawn.get_or_insert(it, 0)
      } else {
        @undrawn.swap_remove(it)
        @drawn.swap_remove(it)
      }
    }
  }
}

fn Renderer.draw(edit self, near: Position, most: Size, surrounded_only: Bool) {
  @catch_up()
  @undrawn.retain((it, _) => @changed.any(block => block.chunk() == it) or not @game.is_empty(it))
  from = near.chunk()
  available = @undrawn.keys()
    .filter(it => @game.world.is_ready(it))
    .filter(it => not surrounded_only or @loaded.count(column => is_around(it, column)) == 9)
    .sorted_by(it => {
      ((it.x - from.x).abs() + (it.y - from.y).abs() + (it.z - from.z).abs(), it.y, it.z, it.x)
    })

  is_crowded = 1 <= most < available.size
  if is_crowded { @crowded_takes.push(surrounded_only) }
  preferred = if is_crowded and @crowded_takes.count(kind => kind == surrounded_only) % 8 == 0 {
    available.sorted_by(it => -(@undrawn.get(it) else panic("it's on the list")))
  } else {
    available
  }

  handed = @game.take_chunks(near, most, surrounded_only)
  expect handed == available.filter(it => preferred.first_items(most).has(it))
  for it in @undrawn.keys() { @undrawn.increment(it) }
  for it in handed {
    @undrawn.swap_remove(it)
    @changed.retain(block => block.chunk() != it)
    @drawn[it] = @mesh(it)
  }
}

fn Renderer.mesh(self, it: Chunk) -> List<Light>? {
  if @game.is_empty(it) { none } else { @game.world.view_light(it) }
}

fn anywhere(edit rng: Rng) -> Position {
  at(rng.below(96) - 16, rng.below(96) - 16, rng.below(96) - 16)
}

fn Renderer.draw_from_anywhere(edit self, edit rng: Rng) {
  near = anywhere(edit rng)
  @draw(near, [0, 1, 5, 100, 100][rng.below(5)], surrounded_only: rng.chance(0.3))
}

fn Renderer.finish(edit self) {
  @game.update(10_000_000)
  @draw(at(0, 0, 0), 100, surrounded_only: false)
  for it in all_chunks { expect (@drawn.get(it) else none) == @mesh(it) }
}

fn board_at_origin(seed: Int) -> Board {
  Board { ..Board.random(seed), corner: Column { x: 0, z: 0 }, across, chunks_high }
}

test "just the chunks that need drawing are handed over, and none is left stale" (seed: Int) {
  set_time_limit(120s)
  var renderer = Renderer { game: Game.new(board_at_origin(seed), seed) }, rng = random.new(seed)
  for _ in 0..60 {
    renderer.game.play_a_move()
    if rng.chance(0.6) { renderer.game.update([100, 1 << 20][rng.below(2)]) }
    if rng.chance(0.4) { continue }
    renderer.draw_from_anywhere(edit rng)
  }

  renderer.finish()
}

test "empty chunks are left out, and no mesh outlasts its blocks" (seed: Int) {
  set_time_limit(120s)
  board = Board { ..board_at_origin(seed), invisible: air }
  var renderer = Renderer { game: Game.new(board, seed) }, rng = random.new(seed)
  var placed = List<Position>()
  for _ in 0..40 {
    renderer.game.play_a_move()
    renderer.catch_up()
    for block in renderer.changed { placed.push_unique(block) }

    // Digging up all that was placed empties some chunks again.
    if rng.chance(0.15) {
      for block in replace(edit placed, []) { renderer.game.dig(block) }
    }

    if rng.chance(0.6) { renderer.game.update([100, 1 << 20][rng.below(2)]) }
    if rng.chance(0.6) { renderer.draw_from_anywhere(edit rng) }
  }

  renderer.finish()
}

test "every eighth crowded take of each kind picks those that have waited longest" (seed: Int) {
  set_time_limit(120s)
  board = Board { ..board_at_origin(seed), invisible: if seed % 2 == 0 { air } else { none } }
  var renderer = Renderer { game: Game.new(board, seed) }, rng = random.new(seed)
  for _ in 0..100 {
    renderer.game.play_a_move()
    if rng.chance(0.3) { renderer.game.update(1 << 20) }
    for _ in 0..rng.below(3) {
      renderer.draw(anywhere(edit rng), rng.below(4), surrounded_only: rng.chance(0.3))
    }
  }

  renderer.finish()
}

test "naming an invisible material changes no light, steps, regions or readiness" (seed: Int) {
  set_time_limit(120s)
  board = Board { ..board_at_origin(seed), across: 2 }
  var plain = Game.new(board, seed), named = Game.new(Board { ..board, invisible: air }, seed)
  for _ in 0..30 {
    plain.play_a_move()
    named.play_a_move()
    _ = named.take_chunks(at(0, 0, 0), 2, surrounded_only: false)
    expect named.take_events() == plain.take_events() and named.steps == plain.steps
    for it in all_chunks {
      expect named.world.chunk_light(it) == plain.world.chunk_light(it)
      expect named.world.is_ready(it) == plain.world.is_ready(it)
    }
  }
}
