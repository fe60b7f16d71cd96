// Finds a loaded column by its coordinates.
//
// The loaded columns are nearly always close together, so each has a seat in a square that wraps
// around at its edges, and finding it takes no hash. One whose seat is taken goes in a Map.
import ./grid { ChunkId, void_chunk }
import ./space { Column }

// An empty seat's coordinates are outside a Column's range.
data Seat { x: Int = Int.min_value(), z: Int = 0, bottom: ChunkId = void_chunk }

// A power of two.
type Side = Int where 1 <= it <= 1 << 31

pub type Directory {
  side: Side = 4,
  seats: List<Seat> = List.filled(16, Seat {}),
  unseated: Map<(Int, Int), ChunkId> = Map(),
  count: Size = 0,
}

pub fn Directory.new() -> Directory { Directory {} }

inline fn Directory.seat_of(self, x: Int, z: Int) -> Int {
  (z & (@side - 1)) * @side + (x & (@side - 1))
}

// Returns the lowest chunk of a column, or none if it isn't loaded.
pub inline fn Directory.get(self, column: Column) -> ChunkId? {
  Column { x, z } = column
  seat = @seats[@seat_of(x, z)]
  if seat.x == x and seat.z == z { return seat.bottom }
  if @unseated.is_empty() { none } else { try @unseated.get((x, z)) }
}

// The column mustn't be here already.
pub fn Directory.add(edit self, column: Column, bottom: ChunkId) {
  @count += 1

  // A larger square is only worth having once this one is fairly full.
  is_taken = @seats[@seat_of(column.x, column.z)] != Seat {}
  if is_taken and 8 * @count > @seats.size { @widen() }
  @seat(Seat { x: column.x, z: column.z, bottom })
}

pub fn Directory.remove(edit self, column: Column) -> ChunkId? {
  edit seat = @seats[@seat_of(column.x, column.z)]
  bottom = if seat.x == column.x and seat.z == column.z {
    replace(edit seat, Seat {}).bottom
  } else {
    try @unseated.swap_remove((column.x, column.z))
  }

  @count -= 1
  bottom
}

fn Directory.seat(edit self, entry: Seat) {
  at = @seat_of(entry.x, entry.z)
  if @seats[at] == Seat {} {
    @seats[at] = entry
  } else {
    @unseated[(entry.x, entry.z)] = entry.bottom
  }
}

fn Directory.widen(edit self) {
  @side *= 2
  empty = List.filled(4 * @seats.size, Seat {})
  (seats, unseated) = (replace(edit @seats, empty), replace(edit @unseated, Map()))
  for seat in seats {
    if seat != Seat {} { @seat(seat) }
  }

  for (x, z), bottom in unseated { @seat(Seat { x, z, bottom }) }
}
