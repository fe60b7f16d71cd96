// Finds a loaded column by its coordinates.
//
// The loaded columns are nearly always close together, so each has a seat in a square that wraps
// around at its edges, and finding it takes no hash. One whose seat is taken goes in a Map.
import ./grid { ChunkId, void_chunk }
import ./space { Column }

// An empty seat's coordinates are outside a Column's range.
data Seat { x: Int = Int.min_value(), z: Int = 0, bottom: ChunkId = void_chunk }

// A power of two.
type Side = Int where 1 <= it <= 1 << 31

pub type Directory {
  side: Side = 4,
  seats: List<Seat> = List.filled(16, Seat {}),
  unseated: Map<(Int, Int), ChunkId> = Map(),
  count: Size = 0,
}
  // A seated column is in its own seat, and isn't in the Map too.
  claim every at, seat in @seats {
    seat == Seat {}
      or (at == seat_number(@side, seat.x, seat.z)
        and seat.x != Int.min_value()
        and not @unseated.has((seat.x, seat.z)))
  }
  claim every key, _ in @unseated { key.0 != Int.min_value() }

// What `get` returns.
pub spec fn Directory.bottom(self, x: Int, z: Int) -> ChunkId? {
  if x <= Int.min_value() or x > Int.max_value() or z < Int.min_value() or z > Int.max_value() {
    return none
  }

  at = seat_number(@side, x, z)
  if 0 <= at < @seats.size and @seats[at].x == x and @seats[at].z == z { return @seats[at].bottom }
  if @unseated.has((x, z)) { @unseated[(x, z)] } else { none }
}

spec fn seat_number(side: Side, x: Int, z: Int) -> Int {
  opaque

  (z & (side - 1)) * side + (x & (side - 1))
}

pub fn Directory.new() -> Directory {
  claim every x: Int {
    every z: Int { result.bottom(x, z) is none }
  }

  Directory {}
}

inline fn Directory.seat_of(self, x: Int, z: Int) -> Int {
  claim result == seat_number(@side, x, z)

  (z & (@side - 1)) * @side + (x & (@side - 1))
}

// Returns the lowest chunk of a column, or none if it isn't loaded.
pub inline fn Directory.get(self, column: Column) -> ChunkId? {
  claim result == @bottom(column.x, column.z)

  Column { x, z } = column
  seat = @seats[@seat_of(x, z)]
  if seat.x == x and seat.z == z { return seat.bottom }
  if @unseated.is_empty() { none } else { try @unseated.get((x, z)) }
}

pub fn Directory.add(edit self, column: Column, bottom: ChunkId) {
  proved require @bottom(column.x, column.z) is none
  claim every x: Int {
    every z: Int {
      @bottom(x, z)
        == if x == column.x and z == column.z { bottom } else { (old self).bottom(x, z) }
    }
  }

  @count += 1

  // A larger square is only worth having once this one is fairly full.
  is_taken = @seats[@seat_of(column.x, column.z)] != Seat {}
  if is_taken and 8 * @count > @seats.size { @widen() }
  @seat(Seat { x: column.x, z: column.z, bottom })
}

pub fn Directory.remove(edit self, column: Column) -> ChunkId? {
  claim result == (old self).bottom(column.x, column.z)
  claim every x: Int {
    every z: Int {
      @bottom(x, z) == if x == column.x and z == column.z { none } else { (old self).bottom(x, z) }
    }
  }

  edit seat = @seats[@seat_of(column.x, column.z)]
  bottom = if seat.x == column.x and seat.z == column.z {
    replace(edit seat, Seat {}).bottom
  } else {
    try @unseated.swap_remove((column.x, column.z))
  }

  @count -= 1
  bottom
}

fn Directory.seat(edit self, entry: Seat) {
  proved require entry.x != Int.min_value() and @bottom(entry.x, entry.z) is none
  claim every x: Int {
    every z: Int {
      @bottom(x, z)
        == if x == entry.x and z == entry.z { entry.bottom } else { (old self).bottom(x, z) }
    }
  }

  at = @seat_of(entry.x, entry.z)
  if @seats[at] == Seat {} {
    @seats[at] = entry
  } else {
    @unseated[(entry.x, entry.z)] = entry.bottom
  }
}

fn Directory.widen(edit self) {
  claim every x: Int {
    every z: Int { @bottom(x, z) == (old self).bottom(x, z) }
  }

  @side *= 2
  empty = List.filled(4 * @seats.size, Seat {})
  (seats, unseated) = (replace(edit @seats, empty), replace(edit @unseated, Map()))
  for at, seat in seats {
    invariant every x: Int {
      every z: Int {
        @bottom(x, z)
          == if seat_number(old @side, x, z) < at and not unseated.has((x, z)) {
            (old self).bottom(x, z)
          } else {
            none
          }
      }
    }

    if seat != Seat {} { @seat(seat) }
  }

  for key, bottom in unseated {
    invariant every x: Int {
      every z: Int {
        @bottom(x, z) == if _rest.has((x, z)) { none } else { (old self).bottom(x, z) }
      }
    }

    @seat(Seat { x: key.0, z: key.1, bottom })
  }
}
