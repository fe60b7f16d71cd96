// When a chunk has its final light.
import blocklight { Chunk, Column, Light, World }
import random
import ./flats { chunk, flat, lamp, no_land, the_nine, the_nine_lit }
import ./games { Board, Game }
import ./scenes { air, at, settle, stone }

test "a chunk is ready once it's lit, and one that isn't loaded never is" {
  var world = the_nine()
  expect not world.is_ready(chunk(0, 1, 0))
  _ = settle(edit world)
  expect world.is_ready(chunk(0, 1, 0))
  far = chunk(Int.max_value(), 1, Int.min_value())
  expect not world.is_ready(each(chunk(0, 4, 0), chunk(2, 1, 0), chunk(0, -1, 0), far))
}

test "a chunk isn't ready while a shadow has yet to fall on it from far above" {
  var world = the_nine_lit()
  world.set_block(at(8, 63, 8), stone)
  while world.light_at(at(8, 16, 8)) != Light(14) {
    expect not world.is_ready(chunk(0, 0, 0))
    _ = world.update(1)
  }
}

// Flat land from the column at 0, 0 to the one at 3, 3.
fn field() -> World {
  var world = no_land()
  for n in 0..16 { world.load_column(Column { x: n % 4, z: n / 4 }, flat) }
  _ = settle(edit world)
  world
}

test "a chunk isn't ready until a lamp in the next column has lit the edge of its view" {
  var world = field()
  (x, z) = each((30, 8), (8, 30), (23, 23))
  world.set_block(at(x, 24, z), lamp)
  while world.light_at(at(min(x, 16), 24, min(z, 16))) != Light(15, 1) {
    expect not world.is_ready(chunk(0, 1, 0))
    _ = world.update(1)
  }
}

test "a chunk stays ready through any work that's three columns away" {
  var world = field()
  (x, z) = each((48, 15), (15, 48), (48, 48))
  for move in 0..5 {
    match move {
      0 | 2 => world.set_block(at(x, 24, z), lamp)
      1 => world.set_block(at(x, 24, z), air)
      3 => _ = world.unload_column(at(x, 24, z).column())
      else => world.load_column(at(x, 24, z).column(), flat)
    }

    while not world.is_settled() {
      expect world.is_ready(chunk(0, 1, 0))
      _ = world.update(1)
    }
  }
}

test "a traveler who outruns the light can tell by the land ahead, and catch up" {
  var world = no_land(), was_black = false
  is_watching = each(false, true)
  for x in -8..=8 { world.load_column(Column { x, z: 0 }, flat) }
  _ = settle(edit world)

  // The player crosses a column in each frame, and a flat one takes 64 steps to light.
  for x in 1..400 {
    world.unload_column(Column { x: x - 9, z: 0 })
    world.load_column(Column { x: x + 8, z: 0 }, flat)
    is_behind = is_watching and not world.is_ready(chunk(x + 4, 0, 0))
    _ = world.update(if is_behind { 120 } else { 60 })
    if world.light_at(at(16 * x, 16, 0)) != Light(15) { was_black = true }
  }

  expect was_black == not is_watching
}

// It's wide enough for some columns to be out of each change's reach.
fn wide_board(seed: Int) -> Board {
  Board { ..Board.random(seed), corner: Column { x: 0, z: 0 }, across: 5, chunks_high: 2 }
}

fn loaded_chunks(game: Game) -> List<Chunk> {
  List
    .filled_by(50, n => chunk(n % 5, n / 25, n / 5 % 5))
    .filter(it => game.world.chunk_light(it) is not none)
}

test "once a chunk is ready, no update alters its view, which ends up as if lit from scratch" (
  seed: Int,
) {
  set_time_limit(120s)
  var game = Game.new(wide_board(seed), seed), rng = random.new(seed)
  for _ in 0..4 {
    var views = Map<Chunk, List<Light>?>(), allowance = 1
    while not game.world.is_settled() {
      for it in loaded_chunks(game) {
        if not views.has(it) and game.world.is_ready(it) { views[it] = game.world.view_light(it) }
      }

      game.update(allowance)
      allowance += 1 + rng.below(allowance)
      for it, view in views { expect game.world.view_light(it) == view }
    }

    for _ in 0..rng.below(8) { game.play_a_move() }
  }

  game.compare()
}

test "only a change, load or unload within two columns keeps a chunk from being ready" (seed: Int) {
  set_time_limit(120s)
  var game = Game.new(wide_board(seed), seed), disturbed = Set<Column>()
  for n in 0..200 {
    if n % 8 == 0 {
      game.play_a_move()
    } else {
      game.update(if n % 40 == 1 { 1 << 20 } else { n })
    }

    for event in game.take_events() {
      match event {
        :changed(block) => _ = disturbed.add(block.column())
        :loaded(column) | :unloaded(column) => _ = disturbed.add(column)
        :relit(_) => {}
      }
    }

    if game.world.is_settled() { disturbed.clear() }
    for it in loaded_chunks(game) {
      expect game.world.is_ready(it)
        or disturbed.any(column => max((column.x - it.x).abs(), (column.z - it.z).abs()) <= 2)
    }
  }
}
