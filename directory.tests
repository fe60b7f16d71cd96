// Columns that are 2^40 apart always want the same seat.
type Near = Int where -4 <= it <= 4
type Step { x: Near, z: Near, is_far: Bool }

test "a directory behaves like a Map" (steps: List<Step>) {
  var directory = Directory.new(), model = Map<Column, ChunkId>()
  columns = steps.map(it => Column { x: it.x + (Int(it.is_far) << 40), z: it.z })
  for n, column in columns {
    removed = model.swap_remove(column)
    expect directory.remove(column) == removed
    if removed is none {
      directory.add(column, u32(n))
      model[column] = u32(n)
    }

    for other in columns { expect directory.get(other) == model.get(other) }
  }
}

test "a player who keeps walking has every column seated, in a square that stops growing" {
  var directory = Directory.new()
  for x in -100..100 {
    for z in -5..5 { directory.add(Column { x, z }, 2) }
    for z in -5..5 { _ = directory.remove(Column { x: x - 10, z }) }
  }

  expect directory.unseated.is_empty() and directory.seats.size == 16 * 16
}
