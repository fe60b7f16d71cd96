// Compares every level of a World with the plain version's, after random games.
import blocklight { Column, MaterialId }
import ./games { Board, Game }
import ./plain { Kind }

// The materials of scenes.tests, written out again.
const kinds = [
  Kind {},
  Kind { absorbed: [15, 15, 15, 15] },
  Kind { absorbed: [2, 3, 1, 0] },
  Kind { absorbed: [0, 0, 15, 15] },
  Kind { glow: [0, 15, 15, 15], absorbed: [15, 15, 15, 15] },
  Kind { glow: [0, 12, 0, 0] },
  Kind { glow: [0, 0, 3, 14], absorbed: [15, 15, 15, 15] },
  Kind { glow: [0, 2, 8, 0], absorbed: [1, 5, 0, 0] },
]

const small_board = Board { corner: Column { x: -1, z: -1 }, across: 2, chunks_high: 2, kinds }

fn play_and_compare(take board: Board, seed: Int) {
  var game = Game.new(board, seed)
  for _ in 0..2 {
    for _ in 0..60 { game.play_a_move() }
    game.compare()
  }
}

test "once the queues are empty, every level is what lighting from scratch gives" (seed: Int) {
  set_time_limit(120s)
  play_and_compare(small_board, seed)
}

test "a larger world, anywhere and with any materials, settles as if lit from scratch" (seed: Int) {
  set_time_limit(120s)
  play_and_compare(Board.random(seed), seed)
}

test "a few steps in each frame get all of the work done" (seed: Int) {
  set_time_limit(120s)
  var game = Game.new(small_board, seed)
  for _ in 0..20 {
    game.play_a_move()
    while not game.world.is_settled() { game.update(1 + (seed & 3)) }
  }

  game.compare()
}

test "new columns are lit in full, wherever a machine's endless changes can't reach" (seed: Int) {
  set_time_limit(120s)
  var game = Game.new(Board { ..small_board, chunks_high: 3 }, seed)

  // A lamp switches with stone, air or another lamp, or a shutter opens and closes.
  pairs: [[MaterialId; 2]; 5] = [[1, 4], [0, 4], [4, 6], [0, 5], [0, 1]]
  game.load_beside_machine(pairs[seed.floor_mod(5)])
  game.compare()
}
