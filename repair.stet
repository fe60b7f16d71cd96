// Brings the light back into line with the blocks, a strip at a time.
//
// A block's *due* is the light that `light_among` gives it, from its material and its neighbors.
// Two things hold between any two steps, so blocks may change at any time:
// - If a block is brighter than its due in any channel, its strip is waiting to have light
//   withdrawn.
// - If a block is darker than its due in any channel, its strip is waiting to have light spread to
//   it, or its chunk hasn't been joined yet.
//
// So when nothing is waiting, every block has exactly its due. Only one lighting of a world does,
// since light gets dimmer with each block unless it's falling, and so can't hold itself up in a
// circle.
import ./blocks { Layer, Spot }
import ./borders
import ./changes { Changes }
import ./grid { ChunkId, Grid, lowest_layer }
import ./material { Material, may_be_darker }
import ./queue { Queue }
import ./space { Region, chunk_side }
import ./visit { Task }

// Joining a chunk takes a step for each of its layers.
const steps_to_join = chunk_side

// The chunks of a new column that haven't been joined to the others. They're dark, and no light
// reaches them.
data Unlit { bottom: ChunkId, top: ChunkId }

pub type Repair {
  pub readonly withdrawals: Queue,
  pub readonly spreads: Queue,
  new_columns: Deque<Unlit> = Deque(),
  // The steps that have gone toward the next join, so that any allowance gets there in the end.
  saved_steps: Size = 0,
  changes: Changes,
}

pub fn Repair.new() -> Repair {
  Repair { withdrawals: Queue.new(), spreads: Queue.new(), changes: Changes.new() }
}

pub fn Repair.is_done(self) -> Bool {
  @withdrawals.is_empty() and @spreads.is_empty() and @new_columns.is_empty()
}

pub inline fn Repair.block_changed(
  edit self,
  grid: Grid,
  layer: Layer,
  spot: Spot,
  from: Material,
  to: Material,
) {
  if not grid.is_joined(u32(layer >> 4)) { return }
  n = spot >> 5
  @withdrawals.push(layer, u8(may_be_darker(to, from)) << n, origin: n)
  @spreads.push(layer, u8(may_be_darker(from, to)) << n, origin: n)
  grid.light.fetch(layer, n)
}

pub fn Repair.column_added(edit self, grid: Grid, bottom: ChunkId) {
  @changes.make_room(grid.places.size)
  @withdrawals.make_room(lowest_layer(grid.places.size))
  @spreads.make_room(lowest_layer(grid.places.size))
  @new_columns.push_back(Unlit { bottom, top: u32(bottom + grid.chunks_high - 1) })
}

// Drops the work on a column that's about to be removed, and queues the strips that it may have
// lit.
pub fn Repair.column_leaving(edit self, grid: Grid, bottom: ChunkId) {
  end = bottom + grid.chunks_high
  @withdrawals.retire(lowest_layer(bottom), lowest_layer(end))
  @spreads.retire(lowest_layer(bottom), lowest_layer(end))
  if not grid.is_joined(bottom) { @new_columns.retain(column => column.bottom != bottom) }
  for chunk in bottom..end { borders.last_light(grid, edit @withdrawals, u32(chunk)) }
}

// Returns the number of steps that it took.
pub fn Repair.run(edit self, edit grid: Grid, allowance: Size) -> Size {
  proved require grid.light.is_summarized()
  claim grid.light.is_summarized()

  // All old light goes before any spreads, or it could spread back to where it was withdrawn from.
  var left = @withdraw(edit grid, allowance)
  left = @spread(edit grid, left)

  // New columns come last, so that a player's change isn't kept waiting while the world loads.
  while left > 0 and not @new_columns.is_empty() {
    invariant grid.light.is_summarized()

    steps = min(left, steps_to_join - @saved_steps)
    left -= steps
    @saved_steps += steps
    if @saved_steps == steps_to_join {
      @saved_steps = 0
      @join_next_chunk(edit grid)
      if not @spreads.is_empty() { left = @spread(edit grid, left) }
    }
  }

  allowance - left
}

// Returns where light has changed since the last call.
pub fn Repair.take_regions(edit self, grid: Grid) -> List<Region> {
  @changes.take_regions(grid.places)
}

fn Repair.join_next_chunk(edit self, edit grid: Grid) {
  proved require grid.light.is_summarized()
  claim grid.light.is_summarized()

  edit column = @new_columns.first() else panic("a column is waiting")

  chunk = column.top
  if chunk == column.bottom { @new_columns.pop_front() } else { column.top -= 1 }
  grid.join(chunk)
  sunny = borders.first_light(edit grid, edit @spreads, chunk)
  if sunny != 0 { @changes.add(chunk, 0xffff, sunny, 0xffff) }
}

// These two work through a queue, and return what's left of the allowance.
simd fn Repair.withdraw(edit self, edit grid: Grid, allowance: Size) -> Size {
  proved require grid.light.is_summarized()
  claim grid.light.is_summarized()
  claim result <= allowance

  @work_through(edit grid, :withdraw, allowance)
}

simd fn Repair.spread(edit self, edit grid: Grid, allowance: Size) -> Size {
  proved require grid.light.is_summarized()
  claim grid.light.is_summarized()
  claim result <= allowance

  @work_through(edit grid, :spread, allowance)
}

inline fn Repair.queue(self, task: Task) -> edit Queue {
  if task is :withdraw { @withdrawals } else { @spreads }
}

inline fn Repair.work_through(edit self, edit grid: Grid, task: Task, allowance: Size) -> Size {
  proved require grid.light.is_summarized()
  claim grid.light.is_summarized()
  claim result <= allowance

  var left = allowance
  while left > 0 and @queue(task).first() is some(waiting) {
    invariant grid.light.is_summarized() and left <= allowance

    (layer, origin, around) = (waiting.layer, waiting.origin, grid.around(waiting.layer))
    outcome = visit.visit(edit grid, task, waiting, around, left)
    left -= outcome.steps
    @queue(task).set_first(outcome.unfinished)
    if outcome.xs == 0 { continue }

    grid.light.layer_changed(layer)
    @changes.add(layer >> 4, outcome.xs, u16(1) << (layer & 15), outcome.zs)
    @queue(task).push_all(around, outcome.onward, [origin, origin, 7, 0, origin, origin])
    if task is :withdraw { @spreads.push(layer, outcome.too_dark, origin) }
  }

  left
}
