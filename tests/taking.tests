// Which chunks are handed over to be drawn, and when.
import blocklight { Chunk, Column, Light }
import ./blinkers { six_by_two, two_lamps }
import ./flats { candle, chunk, dirt, flat, no_land, take_from }
import ./flats { the_nine, the_nine_drawn, the_nine_lit }
import ./scenes { air, at, settle, stone }

// Whether these are all the chunks of some columns, each once.
fn fill_columns(chunks: [Chunk], columns: [(Int, Int)]) -> Bool {
  chunks.size == 4 * columns.size
    and columns.all(((x, z)) => [0, 1, 2, 3].all(y => chunks.has(chunk(x, y, z))))
}

test "new chunks are handed over once they're lit, nearest first" {
  var world = the_nine()
  expect take_from(edit world).is_empty()
  _ = settle(edit world)
  expect take_from(edit world, 0).is_empty()
  first = take_from(edit world, 4)
  expect first == [chunk(0, 1, 0), chunk(0, 0, 0), chunk(0, 1, -1), chunk(-1, 1, 0)]
  rest = take_from(edit world)
  expect rest.size == 32 and rest[0] == chunk(1, 1, 0) and Set.of(first + rest).size == 36
  expect take_from(edit world).is_empty()
  expect world.is_ready(chunk(0, 1, 0))
}

test "the chunks that aren't surrounded stay on the list" {
  var world = the_nine_lit()
  expect take_from(edit world, surrounded_only: true)
    == [chunk(0, 1, 0), chunk(0, 0, 0), chunk(0, 2, 0), chunk(0, 3, 0)]
  for z in -1..=1 { world.load_column(Column { x: 2, z }, flat) }
  _ = settle(edit world)
  expect take_from(edit world, surrounded_only: true)
    == [chunk(1, 1, 0), chunk(1, 0, 0), chunk(1, 2, 0), chunk(1, 3, 0)]
  expect take_from(edit world).size == 40
}

test "a changed block is drawn in each view that has it, and so is its shadow" {
  var world = the_nine_drawn()
  world.set_block(at(15, 5, 8), air)
  expect settle(edit world).regions.is_empty()
  expect take_from(edit world) == [chunk(0, 0, 0), chunk(1, 0, 0)]
  world.set_block(at(15, 5, 8), air)
  expect take_from(edit world).is_empty()
  world.set_block(at(8, 63, 8), stone)
  expect not world.is_ready(chunk(0, 0, 0))
  _ = settle(edit world)
  expect take_from(edit world) == [chunk(0, 1, 0), chunk(0, 0, 0), chunk(0, 2, 0), chunk(0, 3, 0)]
}

test "a block is drawn again even if its new material treats light the same" {
  var world = the_nine_drawn()
  world.set_block(at(8, 5, 8), dirt)
  expect take_from(edit world) == [chunk(0, 0, 0)]
}

test "a call that's refused adds nothing to the list" {
  var world = the_nine_drawn()
  expect world.set_block(at(8, 5, 8), 99) fails :unknown_material(99)
  expect world.set_block(at(32, 5, 8), air) fails :not_loaded(_)
  expect world.load_column(Column { x: 1, z: 0 }, flat) fails :already_loaded(_)
  expect world.load_column(Column { x: 2, z: 0 }, flat.map(_ => u16(99))) fails :unknown_material(
    99
  )
  expect not world.unload_column(Column { x: 2, z: 0 })
  expect take_from(edit world).is_empty()
}

test "a candle's chunks are handed over once, however slowly it's lit" {
  var world = the_nine_drawn(), handed = List<Chunk>()
  world.set_block(at(13, 24, 8), candle)
  while not world.is_settled() {
    _ = world.update(1)
    handed.append(take_from(edit world))
    if handed.has(chunk(1, 1, 0)) { expect world.light_at(at(17, 24, 8)) == Light(15, 1) }
  }

  expect handed.sorted_by(it => it.x) == [chunk(0, 1, 0), chunk(1, 1, 0)]
}

test "a column's neighbors are drawn again when it goes, and when it comes back" {
  var world = the_nine_drawn()
  world.unload_column(Column { x: 1, z: 1 })
  _ = settle(edit world)
  expect fill_columns(take_from(edit world), [(0, 0), (1, 0), (0, 1)])
  world.load_column(Column { x: 1, z: 1 }, flat)
  _ = settle(edit world)
  expect fill_columns(take_from(edit world), [(0, 0), (1, 0), (0, 1), (1, 1)])
}

test "land that's loaded ring by ring is handed over as it's lit, each chunk once" {
  var world = no_land(), handed = List<Chunk>()
  columns = List.filled_by(289, n => Column { x: n % 17 - 8, z: n / 17 - 8 })
  for column in columns.sorted_by(it => max(it.x.abs(), it.z.abs())) {
    world.load_column(column, flat)
  }

  for updates in 1..=37 {
    expect world.update(500).is_settled == (updates == 37)
    handed.append(take_from(edit world, 2000))
    if updates == 4 { expect handed.has(chunk(0, 1, 0)) }
  }

  expect handed.size == 1156 and Set.of(handed).size == 1156
}

test "a new column is handed over once, while lamps blink further off" {
  var land = six_by_two(two_lamps), handed = List<Chunk>()
  expect take_from(edit land.world).size == 48
  for n in 0..230 {
    if n == 20 { land.world.load_column(Column { x: -1, z: 0 }, flat) }
    expect not land.update(500).is_settled
    if n >= 20 {
      handed.append(take_from(edit land.world).filter(it => it.x == -1))
    }

    if n >= 29 { expect fill_columns(handed, [(-1, 0)]) }
  }
}

test "distances are right between the farthest places there are" {
  var world = no_land()
  (least, most) = (-(1 << 59), (1 << 59) - 1)
  for n in [least, most] { world.load_column(Column { x: n, z: n }, flat) }
  _ = settle(edit world)
  expect world.view_light(chunk(most, 3, most)) is not none
  (low, high) = (Int.min_value(), Int.max_value())
  expect world.take_chunks(at(high, high, high), 1, surrounded_only: true).is_empty()
  expect world.take_chunks(at(high, high, high), 1) == [chunk(most, 3, most)]
  expect world.take_chunks(at(low, low, low), 1) == [chunk(least, 0, least)]
  expect world.take_chunks(at(low, low, low), 1 << 56).size == 6
}
