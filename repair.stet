// Brings the light back into line with the blocks, a row at a time.
//
// A block's *due* is the light that `light_among` gives it, from its material and its neighbors.
// Two things hold between any two steps, so blocks may change at any time:
// - If a block is brighter than its due in any channel, its row is waiting to have light withdrawn.
// - If a block is darker than its due in any channel, its row is waiting to have light spread to
//   it.
//
// So when nothing is waiting, every block has exactly its due. Only one lighting of a world does,
// since light gets dimmer with each block unless it's falling, and so can't hold itself up in a
// circle.
import ./changes { Changes }
import ./grid { Grid, RowId }
import ./material { may_brighten, may_have_lit }
import ./queue { Queue }
import ./row { faces_where, is_same, lit_blocks, where_different }
import ./space { Region }

// The rows of a new column that haven't had their first visit. They're dark, and count as waiting
// for light. The queues ignore them until then.
data Unlit { first: RowId, end: RowId }

pub type Repair {
  withdrawals: Queue,
  spreads: Queue,
  new_columns: Deque<Unlit> = Deque(),
  changes: Changes,
}

pub fn Repair.new() -> Repair {
  Repair { withdrawals: Queue.new(), spreads: Queue.new(), changes: Changes.new() }
}

pub fn Repair.is_done(self) -> Bool {
  @withdrawals.is_empty() and @spreads.is_empty() and @new_columns.is_empty()
}

pub fn Repair.block_changed(edit self, id: RowId) {
  @withdrawals.push(id)
  @spreads.push(id)
}

pub fn Repair.column_added(edit self, grid: Grid, first: RowId) {
  end = first + grid.rows_in_column()
  @changes.make_room(grid.places.size)
  @withdrawals.make_room(end)
  @spreads.make_room(end)
  @new_columns.push_back(Unlit { first, end })
}

// Drops the work on a column that's about to be removed, and queues the rows that it may have lit.
pub fn Repair.column_leaving(edit self, grid: Grid, first: RowId) {
  end = first + grid.rows_in_column()
  @withdrawals.retire(first, end)
  @spreads.retire(first, end)
  @new_columns.retain(column => column.first != first)
  @queue_all_lit_by(grid, first, end)
}

simd fn Repair.queue_all_lit_by(edit self, grid: Grid, first: RowId, end: RowId) {
  for id in first..end {
    neighbors = grid.neighbors(id)
    suspects = faces_where(grid.row(id), grid.setting(id, neighbors), may_have_lit)
    @withdrawals.push_some(neighbors, suspects)
  }
}

// Returns the number of steps that it took.
pub simd fn Repair.run(edit self, edit grid: Grid, allowance: Size) -> Size {
  var steps: Size = 0

  // All old light goes before any spreads, or it could spread back to where it was withdrawn from.
  while steps < allowance and @withdrawals.pop() is some(id) {
    @withdraw(edit grid, id)
    steps += 1
  }

  while steps < allowance and @next_to_spread() is some(id) {
    @spread(edit grid, id)
    steps += 1
  }

  steps
}

// New columns come last, so that a player's change isn't kept waiting while the world loads.
inline fn Repair.next_to_spread(edit self) -> RowId? {
  if @spreads.pop() is some(id) { return id }
  edit column = try @new_columns.first()

  // Going down, sunlight needs just one visit to each row.
  column.end -= 1
  id = column.end
  if id == column.first { @new_columns.pop_front() }
  @withdrawals.admit(id)
  @spreads.admit(id)
  id
}

// Returns where light has changed since the last call.
pub fn Repair.take_regions(edit self, grid: Grid) -> List<Region> {
  @changes.take_regions(grid.places)
}

// Takes from a row the light that has lost its source, and queues the rows which that light may
// have reached.
inline fn Repair.withdraw(edit self, edit grid: Grid, id: RowId) {
  neighbors = grid.neighbors(id)
  (before, setting) = (grid.row(id), grid.setting(id, neighbors))
  (after, is_too_dark) = row.withdraw(before, setting)
  if is_same(after, before) { return }
  grid.set_row(id, after)

  lost = where_different(before, after)
  @changes.add(id, lit_blocks(lost))
  @withdrawals.push_some(neighbors, faces_where(lost, setting, may_have_lit))
  if is_too_dark { @spreads.push(id) }
}

// Gives a row the light that it's due, and queues the rows which that light may reach.
inline fn Repair.spread(edit self, edit grid: Grid, id: RowId) {
  neighbors = grid.neighbors(id)
  (before, setting) = (grid.row(id), grid.setting(id, neighbors))
  after = row.spread(before, setting)
  if is_same(after, before) { return }
  grid.set_row(id, after)

  gained = where_different(after, before)
  @changes.add(id, lit_blocks(gained))
  @spreads.push_some(neighbors, faces_where(gained, setting, may_brighten))
}
