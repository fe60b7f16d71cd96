// Brings the light back into line with the blocks, a strip at a time.
import ./backlog { Backlog, Job, long_run }
import ./bits { with_bit_if }
import ./blocks { Layer, Spot }
import ./borders { only_gains }
import ./relit { Relit }
import ./grid { ChunkId, Grid, lowest_layer, void_chunk }
import ./layout { is_sound, joined }
import ./lightmap { Lightmap }
import ./material { may_be_darker }
import ./sight { is_at_rest, is_at_rest_around, is_chunk_at_rest }
import ./space { Chunk, Column, Region, chunk_side }
import ./strip
import ./unlit { UnlitColumns }
import ./upkeep { can_all_leave, has_only_joined }

// Joining a chunk takes a step for each of its layers.
const steps_to_join = chunk_side

// New columns get one step in this many, however busy the changes are.
const steps_per_share = 8

// A machine beside a new chunk can keep giving its visits fresh light to carry, so that they never
// end. So once changes have taken this many steps in one chunk's turn, they stop until it's over.
// Levels then only rise, and only in 27 chunks, so it soon ends. By then the chunk has had 4,600
// steps, and by itself even one that's full of caves and lamps takes about 3,400.
const most_interruptions = 1 << 15

// Spreads wait for withdrawals and refills, but a machine or a large change may never let those run
// out. So their steps are counted in rounds. After a long run, spreads go first for 1,536 steps,
// and then refills for 512. With more, refills would catch up with old light, and spread it again.
const end_of_spreads_part = long_run + 1536
const steps_per_round = end_of_spreads_part + 512

// Each step that's left over for spreads takes this many off the round's count. So they needn't go
// first as long as they're getting one in eight.
const setback = 7

pub type Repair {
  pub readonly backlog: Backlog,
  unlit: UnlitColumns = UnlitColumns.new(),
  // The steps that have gone toward the next join, so that any allowance gets there in the end.
  saved_steps: Size = 0,
  // The part of a step that new columns are still owed, in eighths.
  owed: Size = 0,
  // The steps that changes may still take while the last chunk's light spreads.
  patience: Size = 0,
  // How far the changes are through their round.
  into_round: Size = 0,
  pub readonly relit: Relit,
}
  claim @saved_steps < steps_to_join and @owed < steps_per_share and @into_round < steps_per_round

// No repair is forgotten: the backlog's two invariants hold, and every chunk that isn't joined is
// waiting for its turn.
pub spec fn Repair.tracks(self, grid: Grid) -> Bool {
  @backlog.tracks(grid) and @unlit.tracks(grid)
}

pub fn Repair.new(grid: Grid) -> Repair {
  proved require is_sound(grid) and every chunk: Size {
    not grid.atlas().is_loaded(chunk) and not joined(grid.links, chunk)
  }

  claim result.tracks(grid) and result.is_indexed()

  Repair { backlog: Backlog.new(grid.chunks_high), relit: Relit.new() }
}

pub fn Repair.is_done(self) -> Bool { not @backlog.has_changes() and not @has_new_columns() }

fn Repair.has_new_columns(self) -> Bool {
  @backlog.has_work(:first_spreads) or not @unlit.is_empty()
}

// Whether the loaded ones among a column and the eight around it are fully joined, and have nothing
// waiting.
pub fn Repair.is_done_around(self, grid: Grid, middle: Column) -> Bool {
  proved require @tracks(grid) and @is_indexed()
  claim if @is_done() { result }
  claim if result { is_at_rest_around(grid, middle.x, middle.z) }

  bottoms = grid.columns_around(middle)
  for n, bottom in bottoms {
    invariant every done in 0..n {
      bottoms[done] == void_chunk or is_column_at_rest(grid, bottoms[done])
    }

    if bottom != void_chunk and not @is_done_with(grid, bottom) { return false }
  }

  prove every x in middle.x - 1..middle.x + 2 {
    every z in middle.z - 1..middle.z + 2 {
      bottoms[x - middle.x + 1 + 3 * (z - middle.z + 1)] == grid.atlas().id_at(x, 0, z)
    }
  }

  true
}

spec fn is_column_at_rest(grid: Grid, bottom: Int) -> Bool {
  every chunk in bottom..bottom + grid.chunks_high { is_chunk_at_rest(grid, chunk) }
}

inline fn Repair.is_done_with(self, grid: Grid, bottom: ChunkId) -> Bool {
  proved require @tracks(grid) and @is_indexed() and grid.atlas().is_bottom(bottom)
  claim if @is_done() { result }
  claim if result { is_column_at_rest(grid, bottom) }

  grid.is_joined(bottom) and not @backlog.has_column(bottom, bottom + grid.chunks_high)
}

pub spec fn Repair.is_indexed(self) -> Bool { @backlog.is_indexed() }

// This has to follow any call that queues work, before `is_done_around` is asked.
pub inline fn Repair.index_columns(edit self, grid: ProofOnly<Grid>) {
  proved require @tracks(grid)
  claim @tracks(grid) and @is_indexed() and @is_done() == (old self).is_done()

  @backlog.index_columns()
}

// When nothing is waiting, every loaded block has exactly its due.
pub proof fn nothing_is_needed(repair: Repair, grid: Grid) {
  require repair.tracks(grid) and repair.is_done()
  claim is_at_rest(grid)
}

// Changes a block, and queues the repairs that its new material can call for. Returns false if it
// had that material already.
pub inline fn Repair.set_block(
  edit self,
  edit grid: Grid,
  layer: Layer,
  spot: Spot,
  id: u16,
) -> Bool {
  proved require @tracks(grid)
  claim @tracks(grid) and (result or identical(self, old self))

  previous = grid.blocks.id(layer, spot)
  if previous == id { return false }
  grid.blocks.set(layer, spot, id)
  proof upkeep.setting_is_accounted_for(old grid, grid, layer, spot, :withdraw)
  proof upkeep.setting_is_accounted_for(old grid, grid, layer, spot, :spread)
  if not grid.is_joined(u32(layer >> 4)) { return true }

  (from, to, n) = (grid.blocks.materials[previous], grid.blocks.materials[id], spot >> 5)
  prove from == (old grid).blocks.of(layer, spot) and to == grid.blocks.of(layer, spot)
  @backlog.queue(:withdrawals).push(layer, with_bit_if(0, n, may_be_darker(to, from)), origin: n)
  @backlog.queue(:spreads).push(layer, with_bit_if(0, n, may_be_darker(from, to)), origin: n)
  grid.light.fetch(layer, n)
  true
}

// Adds a column to be lit, or returns false if one of the ids isn't a material's.
pub fn Repair.add_column(edit self, edit grid: Grid, column: Column, ids: [u16]) -> Bool {
  proved require @tracks(grid) and grid.columns.bottom(column.x, column.z) is none
  claim @tracks(grid)
    and grid.keeps_lit_world(old grid)
    and @is_indexed() == (old self).is_indexed()
  claim grid.keeps_other_columns(old grid, column)
  claim result or identical(grid.columns, (old grid).columns)

  is_added = @unlit.add(edit grid, column, ids)
  proof upkeep.loading_adds_no_needs(old grid, grid, :withdraw)
  proof upkeep.loading_adds_no_needs(old grid, grid, :spread)
  if not is_added { return false }
  @relit.make_room(grid.places.size)
  @backlog.make_room(grid.places.size)
  true
}

// Removes a column and the work on it, and queues the strips that it may have lit.
pub fn Repair.remove_column(edit self, edit grid: Grid, column: Column, bottom: ChunkId) {
  proved require @tracks(grid) and grid.columns.bottom(column.x, column.z) == bottom
  claim @tracks(grid) and grid.is_without(old grid, bottom)
  claim grid.keeps_other_columns(old grid, column)
    and grid.columns.bottom(column.x, column.z) is none

  proof layout.columns_are_stacks(grid.atlas(), grid.links, column.x, column.z, bottom)
  end = bottom + grid.chunks_high
  for chunk in bottom..end {
    invariant only_gains(
      (old @backlog).queue(:withdrawals),
      @backlog.queue(:withdrawals),
      grid.links,
    ) and can_all_leave(grid, @backlog.queue(:withdrawals), bottom, chunk)

    borders.last_light(grid, edit @backlog.queue(:withdrawals), u32(chunk))
  }

  spec queued = @backlog.queue(:withdrawals)
  @backlog.retire(bottom, end)
  @unlit.remove(edit grid, column, bottom)
  proof upkeep.leaving_is_accounted_for(old grid, grid, queued, bottom, :withdraw)
  proof upkeep.leaving_is_accounted_for(old grid, grid, queued, bottom, :spread)
}

// The steps that each side took.
pub data Steps { changes: Size, new_columns: Size }

pub fn Repair.run(edit self, edit grid: Grid, allowance: Size) -> Steps {
  spec total = result.changes + result.new_columns
  proved require @tracks(grid)
  claim total <= allowance and (total == allowance or @is_done())
  claim @tracks(grid) and @relit.records(old @relit, (old grid).light, grid.light)

  // New columns get an eighth of the steps. What's owed is less than one, and is carried over, so
  // this adds up over a run of updates.
  claim if @has_new_columns() { 8 * result.new_columns + @owed >= old @owed + allowance }

  // They get no more while there are changes to follow, except to end one chunk's turn.
  claim if @backlog.has_changes() and not (old self).is_overdue() {
    8 * result.new_columns <= old @owed + allowance
  }

  shared = if @is_overdue() {
    @backlog.spread_first_light(edit grid, edit @relit, allowance)
  } else {
    allowance
  }

  // Changes go first, and each side gets the steps that the other doesn't need.
  share = if @has_new_columns() { (@owed + shared) / steps_per_share } else { 0 }
  offered = share + @follow_changes(edit grid, shared - share)
  @patience = max(@patience - (shared - offered), 0)
  spare = @light_new_columns(edit grid, offered)
  unused = if @backlog.has_changes() { @follow_changes(edit grid, spare) } else { spare }

  new_columns = allowance - shared + offered - spare
  debt = @owed + allowance - steps_per_share * new_columns
  @owed = if @has_new_columns() { max(debt, 0) } else { 0 }
  Steps { changes: allowance - unused - new_columns, new_columns }
}

fn Repair.is_overdue(self) -> Bool { @patience == 0 and @backlog.has_work(:first_spreads) }

// This and the next return what's left of the allowance.
fn Repair.follow_changes(edit self, edit grid: Grid, allowance: Size) -> Size {
  proved require @tracks(grid)
  claim result <= allowance and (result == 0 or not @backlog.has_changes())
  claim @has_new_columns() == (old self).has_new_columns()
  claim @tracks(grid) and @relit.records(old @relit, (old grid).light, grid.light)

  var left = allowance
  while left > 0 and (@backlog.has_work(:withdrawals) or @backlog.has_work(:refills)) {
    (lead, end) = part_of_round(@into_round)
    steps = min(left, end - @into_round)
    rest = match lead {
      :spreads => @backlog.spread(edit grid, edit @relit, steps)
      :refills => @backlog.refill(edit grid, edit @relit, steps)
      else => steps
    }

    // Otherwise old light goes first, as it could spread back to where it was withdrawn from. When
    // it does, it's dimmer each time, so the work still ends.
    after_withdrawals = @backlog.withdraw(edit grid, edit @relit, rest)
    taken = steps - @backlog.refill(edit grid, edit @relit, after_withdrawals)
    left -= taken
    @into_round = (@into_round + taken) % steps_per_round
  }

  unused = @backlog.spread(edit grid, edit @relit, left)
  @into_round = if @backlog.has_changes() { max(@into_round - setback * left, 0) } else { 0 }
  unused
}

// Returns the job that goes first at some step of a round, and the step at which that ends.
fn part_of_round(step: Size) -> (Job, Size) {
  if step < long_run { return (:withdrawals, long_run) }
  if step < end_of_spreads_part {
    (:spreads, end_of_spreads_part)
  } else {
    (:refills, steps_per_round)
  }
}

fn Repair.light_new_columns(edit self, edit grid: Grid, allowance: Size) -> Size {
  proved require @tracks(grid)
  claim result <= allowance and (result == 0 or not @has_new_columns())
  claim @backlog.has_changes() == (old @backlog).has_changes()
  claim if @has_new_columns() { (old self).has_new_columns() }
  claim @tracks(grid) and @relit.records(old @relit, (old grid).light, grid.light)

  var left = allowance
  while left > 0 and @has_new_columns() {
    // A chunk is only joined once the last one's light has spread.
    if @backlog.has_work(:first_spreads) {
      left = @backlog.spread_first_light(edit grid, edit @relit, left)
      continue
    }

    steps = min(left, steps_to_join - @saved_steps)
    left -= steps
    @saved_steps += steps
    if @saved_steps == steps_to_join {
      (@saved_steps, @patience) = (0, most_interruptions)
      @join_next_chunk(edit grid)
    }
  }

  left
}

// Returns what has been relit since the last call.
pub fn Repair.take_regions(edit self, grid: Grid) -> List<Region> {
  claim every chunk in 0..grid.places.size {
    every y in 0..16 {
      every spot in 0..256 {
        if (old @relit).has(chunk, y, spot) {
          any region in result { region.covers(grid.places[chunk], y, spot) }
        }
      }
    }
  }

  @relit.take_regions(grid.places)
}

fn Repair.join_next_chunk(edit self, edit grid: Grid) {
  proved require @tracks(grid)
  claim @tracks(grid) and @relit.records(old @relit, (old grid).light, grid.light)
  claim @backlog.has_changes() == (old @backlog).has_changes()

  chunk = @unlit.join_next(edit grid)
  @backlog.begin_turn(edit grid, edit @relit, chunk, proof_only(old grid))
}
