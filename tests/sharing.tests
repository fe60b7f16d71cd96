// Counts how the steps are divided between changes and new columns. A lamp that's buried in a strip
// of its own takes just one step, so the lamps that come on say how many the changes got.
import blocklight { Column, Light, Position, World }
import random
import ./scenes { air, at, empty_world, height, layers, red_torch, settle, stone, white_lamp }

const rock_columns = 16
const room_for_lamps = rock_columns * 8 * height

// The rock is to the east, and new columns are loaded one after another to the west.
type Tally { world: World, lamps: Int = 0, dark_lamps: List<Position> = [], columns: Int = 0 }

fn Tally.new() -> Tally {
  var world = empty_world()
  for x in 1..=rock_columns { world.load_column(Column { x, z: 0 }, layers(_ => stone)) }
  _ = settle(edit world)
  Tally { world }
}

fn Tally.bury_lamps(edit self, count: Int) {
  for n in @lamps..min(@lamps + count, room_for_lamps) {
    lamp =
      at(16 + 16 * (n % rock_columns), n / rock_columns % height, 2 * (n / rock_columns / height))
    @world.set_block(lamp, white_lamp)
    @dark_lamps.push(lamp)
    @lamps += 1
  }
}

fn Tally.load(edit self, has_torch: Bool) {
  @columns += 1
  var blocks = layers(_ => air)
  if has_torch { blocks[at(8, 8, 8).index_in_column()] = red_torch }
  @world.load_column(Column { x: -@columns, z: 0 }, blocks)
}

fn Tally.is_column_waiting(self) -> Bool {
  @world.light_at(at(-16 * @columns, 0, 0)) is some(light) and light.sky() == 0
}

// Returns the steps that new columns got.
fn Tally.update(edit self, allowance: Size) -> Int {
  (before, update) = (@dark_lamps.size, @world.update(allowance))
  expect update.steps == allowance or (update.steps < allowance and update.is_settled)
  @dark_lamps = @dark_lamps.filter(lamp => @world.light_at(lamp) == Light())
  update.steps - (before - @dark_lamps.size)
}

test "over any run of updates, new columns get one step in eight, and changes the rest" (
  seed: Int,
) {
  var rng = random.new(seed), tally = Tally.new()
  most = [1, 3, 20, 200][rng.below(4)]

  // In eighths of a step, the most that new columns are behind or ahead in a run that ends now.
  var behind = 0, ahead = 0
  for _ in 0..200 {
    if rng.chance(0.03) { tally.load(has_torch: rng.chance(0.5)) }
    allowance = rng.below(most + 1)

    // The changes may have too little to do, just enough or too much.
    tally.bury_lamps([0, 0, 0, 1, allowance, 2 * allowance][rng.below(6)])
    surplus = 8 * tally.update(allowance) - allowance
    behind = if tally.is_column_waiting() { max(behind - surplus, 0) } else { 0 }
    ahead = if tally.dark_lamps.is_empty() { 0 } else { max(ahead + surplus, 0) }
    expect behind < 8 and ahead < 8
  }
}

test "a change that takes the whole of each update doesn't keep a column waiting" {
  var tally = Tally.new()
  tally.load(has_torch: false)
  for _ in 0..8 * height {
    tally.bury_lamps(1 - tally.dark_lamps.size)
    _ = tally.update(1)
  }

  expect not tally.is_column_waiting()
}

test "however many steps withdrawals want, spreads soon get one in eight" {
  var tally = Tally.new()
  allowance = each(1, 8, 50, 500)

  // The machine's lamps are broken in each frame, and take a step each. They may be just enough to
  // use up the allowance, or nearly, or too many.
  machine = List.filled_by(max(allowance + each(-1, 0, allowance), 1), n => {
    at(16 + 16 * (n % 8), n / 8 % height, 2 * (n / 8 / height))
  })

  // These are in the other half of the rock.
  lamps = List.filled_by(1000, n => at(16 * (9 + n % 8), n / 8 % height, 2 * (n / 8 / height)))
  for lamp in lamps { tally.world.set_block(lamp, white_lamp) }
  for _ in 0..(4096 + 8 * lamps.size) / allowance {
    for block in machine {
      tally.world.set_block(block, white_lamp)
      tally.world.set_block(block, stone)
    }

    _ = tally.world.update(allowance)
  }

  expect lamps.all(lamp => tally.world.light_at(lamp) == Light(0, 15, 15, 15))
}
