// Brings the light back into line with the blocks. A change, a load or an unload only queues work,
// and `run` divides an update's steps between the changes and the new columns.
import ./backlog { Backlog }
import ./bits { with_bit_if }
import ./blocks { Layer, Spot }
import ./borders { only_gains }
import ./grid { ChunkId, Grid, void_chunk }
import ./layout { is_sound, joined }
import ./material { may_be_darker }
import ./relit { Relit }
import ./rounds { Round }
import ./share { Share }
import ./sight { is_at_rest, is_at_rest_around, is_chunk_at_rest }
import ./space { Column, Region }
import ./turns { Turns }
import ./unlit
import ./upkeep { can_all_leave }

pub type Repair {
  pub readonly backlog: Backlog,
  pub readonly relit: Relit = Relit.new(),
  share: Share = Share.new(),
  round: Round = Round.new(),
  turns: Turns = Turns.new(),
}
  // Each method that queues work ends by indexing it, so `is_done_around` can always be asked.
  claim @backlog.is_indexed()

// No repair is forgotten: the backlog's two invariants hold, and every chunk that isn't joined is
// waiting for its turn.
pub spec fn Repair.tracks(self, grid: Grid) -> Bool {
  @backlog.tracks(grid) and @turns.unlit.tracks(grid)
}

pub fn Repair.new(grid: Grid) -> Repair {
  proved require is_sound(grid) and every chunk: Size {
    not grid.atlas().is_loaded(chunk) and not joined(grid.links, chunk)
  }

  claim result.tracks(grid)

  Repair { backlog: Backlog.new(grid.chunks_high) }
}

pub fn Repair.is_done(self) -> Bool { not @backlog.has_changes() and not @turns.are_left(@backlog) }

// Whether the loaded ones among a column and the eight around it are fully joined, and have nothing
// waiting.
pub fn Repair.is_done_around(self, grid: Grid, middle: Column) -> Bool {
  proved require @tracks(grid)
  claim if @is_done() { result }
  claim if result { is_at_rest_around(grid, middle.x, middle.z) }

  bottoms = grid.columns_around(middle)
  for n, bottom in bottoms {
    invariant every done in 0..n {
      bottoms[done] == void_chunk or is_column_at_rest(grid, bottoms[done])
    }

    if bottom != void_chunk and not @is_done_with(grid, bottom) { return false }
  }

  true
}

spec fn is_column_at_rest(grid: Grid, bottom: Int) -> Bool {
  every chunk in bottom..bottom + grid.chunks_high { is_chunk_at_rest(grid, chunk) }
}

inline fn Repair.is_done_with(self, grid: Grid, bottom: ChunkId) -> Bool {
  proved require @tracks(grid) and grid.atlas().is_bottom(bottom)
  claim if @is_done() { result }
  claim if result { is_column_at_rest(grid, bottom) }

  proof unlit.lowest_is_joined_last(@turns.unlit, grid, bottom)
  grid.is_joined(bottom) and not @backlog.has_column(bottom, bottom + grid.chunks_high)
}

// When nothing is waiting, every loaded block has exactly its due.
pub proof fn nothing_is_needed(repair: Repair, grid: Grid) {
  require repair.tracks(grid) and repair.is_done()
  claim is_at_rest(grid)
}

// Changes a block, and queues the repairs that its new material can call for. Returns false if it
// had that material already.
pub inline fn Repair.set_block(
  edit self,
  edit grid: Grid,
  layer: Layer,
  spot: Spot,
  id: u16,
) -> Bool {
  proved require @tracks(grid)
  claim @tracks(grid) and (result or identical(self, old self))

  previous = grid.blocks.id(layer, spot)
  if previous == id { return false }
  grid.blocks.set(layer, spot, id)
  proof upkeep.setting_is_accounted_for(old grid, grid, layer, spot, :withdraw)
  proof upkeep.setting_is_accounted_for(old grid, grid, layer, spot, :spread)
  if not grid.is_joined(u32(layer >> 4)) { return true }

  (from, to, n) = (grid.blocks.materials[previous], grid.blocks.materials[id], spot >> 5)
  prove from == (old grid).blocks.of(layer, spot) and to == grid.blocks.of(layer, spot)
  @backlog.queue(:withdrawals).push(layer, with_bit_if(0, n, may_be_darker(to, from)), origin: n)
  @backlog.queue(:spreads).push(layer, with_bit_if(0, n, may_be_darker(from, to)), origin: n)
  grid.light.fetch(layer, n)
  @backlog.index_columns()
  true
}

// Adds a column to be lit, or returns false if one of the ids isn't a material's.
pub fn Repair.add_column(edit self, edit grid: Grid, column: Column, ids: [u16]) -> Bool {
  proved require @tracks(grid) and grid.columns.bottom(column.x, column.z) is none
  claim @tracks(grid) and grid.keeps_lit_world(old grid)
  claim grid.keeps_other_columns(old grid, column)
  claim result or identical(grid.columns, (old grid).columns)

  is_added = @turns.unlit.add(edit grid, column, ids)
  proof upkeep.loading_adds_no_needs(old grid, grid, :withdraw)
  proof upkeep.loading_adds_no_needs(old grid, grid, :spread)
  if not is_added { return false }
  @relit.make_room(grid.places.size)
  @backlog.make_room(grid.places.size)
  true
}

// Removes a column and the work on it, and queues the strips that it may have lit.
pub fn Repair.remove_column(edit self, edit grid: Grid, column: Column, bottom: ChunkId) {
  proved require @tracks(grid) and grid.columns.bottom(column.x, column.z) == bottom
  claim @tracks(grid) and grid.is_without(old grid, bottom)
  claim grid.keeps_other_columns(old grid, column)
    and grid.columns.bottom(column.x, column.z) is none

  proof layout.columns_are_stacks(grid.atlas(), grid.links, column.x, column.z, bottom)
  end = bottom + grid.chunks_high
  edit withdrawals = @backlog.queue(:withdrawals)
  spec before = withdrawals
  for chunk in bottom..end {
    invariant only_gains(before, withdrawals, grid.links)
      and can_all_leave(grid, withdrawals, bottom, chunk)

    borders.last_light(grid, edit withdrawals, u32(chunk))
  }

  spec queued = withdrawals
  @backlog.retire(bottom, end)
  @backlog.index_columns()
  @turns.unlit.remove(edit grid, column, bottom)
  proof upkeep.leaving_is_accounted_for(old grid, grid, queued, bottom, :withdraw)
  proof upkeep.leaving_is_accounted_for(old grid, grid, queued, bottom, :spread)
}

// The steps that each side took.
pub data Steps { changes: Size, new_columns: Size }

pub fn Repair.run(edit self, edit grid: Grid, allowance: Size) -> Steps {
  spec total = result.changes + result.new_columns
  proved require @tracks(grid)
  claim total <= allowance and (total == allowance or @is_done())
  claim @tracks(grid) and @relit.records(old @relit, (old grid).light, grid.light)

  // New columns get an eighth of the steps. What's owed is less than one, and is carried over, so
  // this adds up over a run of updates.
  claim if @turns.are_left(@backlog) {
    8 * result.new_columns + @share.owed >= old @share.owed + allowance
  }

  // They get no more while there are changes to follow, except to end one chunk's turn.
  claim if @backlog.has_changes() and not (old @turns).is_overdue(old @backlog) {
    8 * result.new_columns <= old @share.owed + allowance
  }

  var new_columns = 0
  if @turns.is_overdue(@backlog) {
    new_columns = @backlog.spread_first_light(edit grid, edit @relit, allowance)
  }

  // Changes go first, in all but the new columns' one step in eight.
  left = allowance - new_columns
  set_aside = if @turns.are_left(@backlog) { @share.of(left) } else { 0 }
  var changes = @round.follow_changes(edit @backlog, edit grid, edit @relit, left - set_aside)
  @turns.interrupt(changes)

  // Then each side gets the steps that the other didn't need.
  new_columns += @turns.light_columns(edit @backlog, edit grid, edit @relit, left - changes)
  if @backlog.has_changes() {
    spare = allowance - changes - new_columns
    changes += @round.follow_changes(edit @backlog, edit grid, edit @relit, spare)
  }

  if @turns.are_left(@backlog) {
    @share.carry_over(allowance, new_columns)
  } else {
    @share = Share.new()
  }

  @backlog.index_columns()
  Steps { changes, new_columns }
}

// Returns what has been relit since the last call.
pub fn Repair.take_regions(edit self, grid: Grid) -> List<Region> {
  claim every chunk in 0..grid.places.size {
    every y in 0..16 {
      every spot in 0..256 {
        if (old @relit).has(chunk, y, spot) {
          any region in result { region.covers(grid.places[chunk], y, spot) }
        }
      }
    }
  }

  @relit.take_regions(grid.places)
}
