// Brings the light back into line with the blocks, a strip at a time.
//
// A block's *due* is the light that the rule gives it, from its material and its neighbors.
// Two things hold between any two steps, so blocks may change at any time:
// - If a block is brighter than its due in any channel, its strip is waiting to have light
//   withdrawn.
// - If a block is darker than its due in any channel, its strip is waiting to have light spread to
//   it, or its chunk hasn't been joined yet.
//
// So when nothing is waiting, every block has exactly its due. Only one lighting of a world does,
// since light gets dimmer with each block unless it's falling, and so can't hold itself up in a
// circle.
import ./bits { with_bit_if }
import ./blocks { Layer, Spot }
import ./borders { only_gains }
import ./relit { Relit }
import ./dues { needs, other_than }
import ./grid { ChunkId, Grid, lowest_layer, void_chunk }
import ./layout { is_sound, joined }
import ./lightmap { Lightmap }
import ./material { may_be_darker }
import ./queue { Queue, Waiting }
import ./sight { is_at_rest, is_at_rest_around, is_chunk_at_rest }
import ./space { Chunk, Column, Region, chunk_side }
import ./strip
import ./unlit { UnlitColumns }
import ./upkeep { can_all_leave, has_only_joined }
import ./visit { Task }

// Joining a chunk takes a step for each of its layers.
const steps_to_join = chunk_side

// New columns get one step in this many, however busy the changes are.
const steps_per_share = 8

// A machine beside a new chunk can keep giving its visits fresh light to carry, so that they never
// end. So once changes have taken this many steps in one chunk's turn, they stop until it's over.
// Levels then only rise, and only in 27 chunks, so it soon ends. By then the chunk has had 4,600
// steps, and by itself even one that's full of caves and lamps takes about 3,400.
const most_interruptions = 1 << 15

// A run of withdrawals is long after this many steps. Breaking a lamp takes about 700.
const long_run = 2048

// Spreads wait for withdrawals and refills, but a machine or a large change may never let those run
// out. So their steps are counted in rounds. After a long run, spreads go first for 1,536 steps,
// and then refills for 512. With more, refills would catch up with old light, and spread it again.
const end_of_spreads_part = long_run + 1536
const steps_per_round = end_of_spreads_part + 512

// Each step that's left over for spreads takes this many off the round's count. So they needn't go
// first as long as they're getting one in eight.
const setback = 7

// The four queues. A new chunk's light has its own, so that it doesn't depend on the changes'.
// Refills are the spreads that a long run of withdrawals calls for. A large shadow piles them up,
// so they're kept out of the other changes' way.
table Job       | task: Task {
  withdrawals   | :withdraw
  refills       | :spread
  spreads       | :spread
  first_spreads | :spread
}

pub type Repair {
  pub readonly withdrawals: Queue,
  pub readonly refills: Queue,
  pub readonly spreads: Queue,
  // The light of the chunk that was joined last, on its way in or out.
  pub readonly first_spreads: Queue,
  last_joined: Chunk = Chunk { x: 0, y: 0, z: 0 },
  unlit: UnlitColumns = UnlitColumns.new(),
  // The steps that have gone toward the next join, so that any allowance gets there in the end.
  saved_steps: Size = 0,
  // The part of a step that new columns are still owed, in eighths.
  owed: Size = 0,
  // The steps that changes may still take while the last chunk's light spreads.
  patience: Size = 0,
  // The steps that withdrawals have taken since they last ran out.
  withdrawn: Size = 0,
  // How far the changes are through their round.
  into_round: Size = 0,
  pub readonly relit: Relit,
}
  claim @saved_steps < steps_to_join and @owed < steps_per_share and @into_round < steps_per_round

// The two invariants. Every chunk that isn't joined is also waiting for its turn.
pub spec fn Repair.tracks(self, grid: Grid) -> Bool {
  is_sound(grid)
    and @accounts_for(grid, :withdraw)
    and @accounts_for(grid, :spread)
    and has_only_joined(@withdrawals, grid.links)
    and has_only_joined(@refills, grid.links)
    and has_only_joined(@spreads, grid.links)
    and has_only_joined(@first_spreads, grid.links)
    and @unlit.tracks(grid)
}

// Every joined block that needs the task is waiting for it.
spec fn Repair.accounts_for(self, grid: Grid, task: Task) -> Bool {
  every layer: Layer {
    every spot in 0..256 {
      if joined(grid.links, layer / 16) and needs(grid, task, layer, spot) {
        match task {
          :withdraw => @withdrawals.has(layer, spot)
          :spread => @refills.has(layer, spot)
            or @spreads.has(layer, spot)
            or @first_spreads.has(layer, spot)
        }
      }
    }
  }
}

// The later record has all of the earlier one, and each block whose light differs between a and b.
pub spec fn records(earlier: Relit, later: Relit, a: Lightmap, b: Lightmap) -> Bool {
  every layer: Layer {
    every spot in 0..256 {
      if earlier.has(layer / 16, layer % 16, spot) or a.of(layer, spot) != b.of(layer, spot) {
        later.has(layer / 16, layer % 16, spot)
      }
    }
  }
}

pub fn Repair.new(grid: Grid) -> Repair {
  proved require is_sound(grid) and every chunk: Size {
    not grid.atlas().is_loaded(chunk) and not joined(grid.links, chunk)
  }

  claim result.tracks(grid) and result.is_indexed()

  Repair {
    withdrawals: Queue.new(grid.chunks_high),
    refills: Queue.new(grid.chunks_high),
    spreads: Queue.new(grid.chunks_high),
    first_spreads: Queue.new(grid.chunks_high),
    relit: Relit.new(),
  }
}

pub fn Repair.is_done(self) -> Bool { not @has_changes() and not @has_new_columns() }

fn Repair.has_changes(self) -> Bool {
  not (@withdrawals.is_empty() and @refills.is_empty() and @spreads.is_empty())
}

fn Repair.has_new_columns(self) -> Bool { not (@first_spreads.is_empty() and @unlit.is_empty()) }

// Whether the loaded ones among a column and the eight around it are fully joined, and have nothing
// waiting.
pub fn Repair.is_done_around(self, grid: Grid, middle: Column) -> Bool {
  proved require @tracks(grid) and @is_indexed()
  claim if @is_done() { result }
  claim if result { is_at_rest_around(grid, middle.x, middle.z) }

  bottoms = grid.columns_around(middle)
  for n, bottom in bottoms {
    invariant every done in 0..n {
      bottoms[done] == void_chunk or is_column_at_rest(grid, bottoms[done])
    }

    if bottom != void_chunk and not @is_done_with(grid, bottom) { return false }
  }

  prove every x in middle.x - 1..middle.x + 2 {
    every z in middle.z - 1..middle.z + 2 {
      bottoms[x - middle.x + 1 + 3 * (z - middle.z + 1)] == grid.atlas().id_at(x, 0, z)
    }
  }

  true
}

spec fn is_column_at_rest(grid: Grid, bottom: Int) -> Bool {
  every chunk in bottom..bottom + grid.chunks_high { is_chunk_at_rest(grid, chunk) }
}

inline fn Repair.is_done_with(self, grid: Grid, bottom: ChunkId) -> Bool {
  proved require @tracks(grid) and @is_indexed() and grid.atlas().is_bottom(bottom)
  claim if @is_done() { result }
  claim if result { is_column_at_rest(grid, bottom) }

  (lowest, highest) = (lowest_layer(bottom), lowest_layer(bottom + grid.chunks_high) - 1)
  grid.is_joined(bottom)
    and not @withdrawals.has_column(lowest, highest)
    and not @refills.has_column(lowest, highest)
    and not @spreads.has_column(lowest, highest)
    and not @first_spreads.has_column(lowest, highest)
}

pub spec fn Repair.is_indexed(self) -> Bool {
  @withdrawals.is_indexed()
    and @refills.is_indexed()
    and @spreads.is_indexed()
    and @first_spreads.is_indexed()
}

// This has to follow any call that queues work, before `is_done_around` is asked.
pub inline fn Repair.index_columns(edit self, grid: ProofOnly<Grid>) {
  proved require @tracks(grid)
  claim @tracks(grid) and @is_indexed() and @is_done() == (old self).is_done()

  @withdrawals.index_columns()
  @refills.index_columns()
  @spreads.index_columns()
  @first_spreads.index_columns()
}

// When nothing is waiting, every loaded block has exactly its due.
pub proof fn nothing_is_needed(repair: Repair, grid: Grid) {
  require repair.tracks(grid) and repair.is_done()
  claim is_at_rest(grid)
}

// Changes a block, and queues the repairs that its new material can call for. Returns false if it
// had that material already.
pub inline fn Repair.set_block(
  edit self,
  edit grid: Grid,
  layer: Layer,
  spot: Spot,
  id: u16,
) -> Bool {
  proved require @tracks(grid)
  claim @tracks(grid) and (result or identical(self, old self))

  previous = grid.blocks.id(layer, spot)
  if previous == id { return false }
  grid.blocks.set(layer, spot, id)
  proof upkeep.setting_is_accounted_for(old grid, grid, layer, spot, :withdraw)
  proof upkeep.setting_is_accounted_for(old grid, grid, layer, spot, :spread)
  if not grid.is_joined(u32(layer >> 4)) { return true }

  (from, to, n) = (grid.blocks.materials[previous], grid.blocks.materials[id], spot >> 5)
  prove from == (old grid).blocks.of(layer, spot) and to == grid.blocks.of(layer, spot)
  @withdrawals.push(layer, with_bit_if(0, n, may_be_darker(to, from)), origin: n)
  @spreads.push(layer, with_bit_if(0, n, may_be_darker(from, to)), origin: n)
  grid.light.fetch(layer, n)
  true
}

// Adds a column to be lit, or returns false if one of the ids isn't a material's.
pub fn Repair.add_column(edit self, edit grid: Grid, column: Column, ids: [u16]) -> Bool {
  proved require @tracks(grid) and grid.columns.bottom(column.x, column.z) is none
  claim @tracks(grid)
    and grid.keeps_lit_world(old grid)
    and @is_indexed() == (old self).is_indexed()
  claim grid.keeps_other_columns(old grid, column)
  claim result or identical(grid.columns, (old grid).columns)

  is_added = @unlit.add(edit grid, column, ids)
  proof upkeep.loading_adds_no_needs(old grid, grid, :withdraw)
  proof upkeep.loading_adds_no_needs(old grid, grid, :spread)
  if not is_added { return false }
  @relit.make_room(grid.places.size)
  @withdrawals.make_room(lowest_layer(grid.places.size))
  @refills.make_room(lowest_layer(grid.places.size))
  @spreads.make_room(lowest_layer(grid.places.size))
  @first_spreads.make_room(lowest_layer(grid.places.size))
  true
}

// Removes a column and the work on it, and queues the strips that it may have lit.
pub fn Repair.remove_column(edit self, edit grid: Grid, column: Column, bottom: ChunkId) {
  proved require @tracks(grid) and grid.columns.bottom(column.x, column.z) == bottom
  claim @tracks(grid) and grid.is_without(old grid, bottom)
  claim grid.keeps_other_columns(old grid, column)
    and grid.columns.bottom(column.x, column.z) is none

  proof layout.columns_are_stacks(grid.atlas(), grid.links, column.x, column.z, bottom)
  end = bottom + grid.chunks_high
  for chunk in bottom..end {
    invariant only_gains(old @withdrawals, @withdrawals, grid.links)
      and can_all_leave(grid, @withdrawals, bottom, chunk)

    borders.last_light(grid, edit @withdrawals, u32(chunk))
  }

  spec queued = @withdrawals
  @withdrawals.retire(lowest_layer(bottom), lowest_layer(end))
  @refills.retire(lowest_layer(bottom), lowest_layer(end))
  @spreads.retire(lowest_layer(bottom), lowest_layer(end))
  @first_spreads.retire(lowest_layer(bottom), lowest_layer(end))
  @unlit.remove(edit grid, column, bottom)
  proof upkeep.leaving_is_accounted_for(old grid, grid, queued, bottom, :withdraw)
  proof upkeep.leaving_is_accounted_for(old grid, grid, queued, bottom, :spread)
}

// The steps that each side took.
pub data Steps { changes: Size, new_columns: Size }

pub fn Repair.run(edit self, edit grid: Grid, allowance: Size) -> Steps {
  spec total = result.changes + result.new_columns
  proved require @tracks(grid)
  claim total <= allowance and (total == allowance or @is_done())
  claim @tracks(grid) and records((old self).relit, @relit, (old grid).light, grid.light)

  // New columns get an eighth of the steps. What's owed is less than one, and is carried over, so
  // this adds up over a run of updates.
  claim if @has_new_columns() { 8 * result.new_columns + @owed >= old @owed + allowance }

  // They get no more while there are changes to follow, except to end one chunk's turn.
  claim if @has_changes() and not (old self).is_overdue() {
    8 * result.new_columns <= old @owed + allowance
  }

  shared = if @is_overdue() { @spread_first_light(edit grid, allowance) } else { allowance }

  // Changes go first, and each side gets the steps that the other doesn't need.
  share = if @has_new_columns() { (@owed + shared) / steps_per_share } else { 0 }
  offered = share + @follow_changes(edit grid, shared - share)
  @patience = max(@patience - (shared - offered), 0)
  spare = @light_new_columns(edit grid, offered)
  unused = if @has_changes() { @follow_changes(edit grid, spare) } else { spare }

  new_columns = allowance - shared + offered - spare
  debt = @owed + allowance - steps_per_share * new_columns
  @owed = if @has_new_columns() { max(debt, 0) } else { 0 }
  Steps { changes: allowance - unused - new_columns, new_columns }
}

fn Repair.is_overdue(self) -> Bool { @patience == 0 and not @first_spreads.is_empty() }

// This and the next return what's left of the allowance.
fn Repair.follow_changes(edit self, edit grid: Grid, allowance: Size) -> Size {
  proved require @tracks(grid)
  claim result <= allowance and (result == 0 or not @has_changes())
  claim @has_new_columns() == (old self).has_new_columns()
  claim @tracks(grid) and records((old self).relit, @relit, (old grid).light, grid.light)

  var left = allowance
  while left > 0 and not (@withdrawals.is_empty() and @refills.is_empty()) {
    (lead, end) = part_of_round(@into_round)
    steps = min(left, end - @into_round)
    rest = match lead {
      :spreads => @spread(edit grid, steps)
      :refills => @refill(edit grid, steps)
      else => steps
    }

    // Otherwise old light goes first, as it could spread back to where it was withdrawn from. When
    // it does, it's dimmer each time, so the work still ends.
    taken = steps - @refill(edit grid, @withdraw(edit grid, rest))
    left -= taken
    @into_round = (@into_round + taken) % steps_per_round
  }

  unused = @spread(edit grid, left)
  @into_round = if @has_changes() { max(@into_round - setback * left, 0) } else { 0 }
  unused
}

// Returns the job that goes first at some step of a round, and the step at which that ends.
fn part_of_round(step: Size) -> (Job, Size) {
  if step < long_run { return (:withdrawals, long_run) }
  if step < end_of_spreads_part {
    (:spreads, end_of_spreads_part)
  } else {
    (:refills, steps_per_round)
  }
}

fn Repair.light_new_columns(edit self, edit grid: Grid, allowance: Size) -> Size {
  proved require @tracks(grid)
  claim result <= allowance and (result == 0 or not @has_new_columns())
  claim @has_changes() == (old self).has_changes()
  claim if @has_new_columns() { (old self).has_new_columns() }
  claim @tracks(grid) and records((old self).relit, @relit, (old grid).light, grid.light)

  var left = allowance
  while left > 0 and @has_new_columns() {
    // A chunk is only joined once the last one's light has spread.
    if not @first_spreads.is_empty() {
      left = @spread_first_light(edit grid, left)
      continue
    }

    steps = min(left, steps_to_join - @saved_steps)
    left -= steps
    @saved_steps += steps
    if @saved_steps == steps_to_join {
      (@saved_steps, @patience) = (0, most_interruptions)
      @join_next_chunk(edit grid)
    }
  }

  left
}

// Returns what has been relit since the last call.
pub fn Repair.take_regions(edit self, grid: Grid) -> List<Region> {
  claim every chunk in 0..grid.places.size {
    every y in 0..16 {
      every spot in 0..256 {
        if (old @relit).has(chunk, y, spot) {
          any region in result { region.covers(grid.places[chunk], y, spot) }
        }
      }
    }
  }

  @relit.take_regions(grid.places)
}

fn Repair.join_next_chunk(edit self, edit grid: Grid) {
  proved require @tracks(grid)
  claim @tracks(grid) and records((old self).relit, @relit, (old grid).light, grid.light)

  chunk = @unlit.join_next(edit grid)
  @last_joined = grid.places[chunk]
  spec middle = grid
  sunny = borders.first_light(edit grid, edit @first_spreads, chunk)
  proof upkeep.joining_is_accounted_for(
    old grid,
    middle,
    grid,
    @first_spreads,
    chunk,
    sunny,
    :withdraw,
  )
  proof upkeep.joining_is_accounted_for(
    old grid,
    middle,
    grid,
    @first_spreads,
    chunk,
    sunny,
    :spread,
  )
  if sunny != 0 { @relit.add(chunk, 0xffff, sunny, 0xffff) }
}

// These four work through a queue, and return what's left of the allowance.
simd fn Repair.withdraw(edit self, edit grid: Grid, allowance: Size) -> Size {
  proved require @tracks(grid)
  claim result == 0 or @withdrawals.is_empty()
  claim @tracks(grid) and records((old self).relit, @relit, (old grid).light, grid.light)
  claim result <= allowance and @keeps_others(old self, :withdrawals)

  left = @work_through(edit grid, :withdrawals, allowance)
  @withdrawn = if @withdrawals.is_empty() { 0 } else { @withdrawn + allowance }
  left
}

simd fn Repair.refill(edit self, edit grid: Grid, allowance: Size) -> Size {
  proved require @tracks(grid)
  claim result == 0 or @refills.is_empty()
  claim @tracks(grid) and records((old self).relit, @relit, (old grid).light, grid.light)
  claim result <= allowance and @keeps_others(old self, :refills)

  @work_through(edit grid, :refills, allowance)
}

simd fn Repair.spread(edit self, edit grid: Grid, allowance: Size) -> Size {
  proved require @tracks(grid)
  claim result == 0 or @spreads.is_empty()
  claim @tracks(grid) and records((old self).relit, @relit, (old grid).light, grid.light)
  claim result <= allowance and @keeps_others(old self, :spreads)

  @work_through(edit grid, :spreads, allowance)
}

simd fn Repair.spread_first_light(edit self, edit grid: Grid, allowance: Size) -> Size {
  proved require @tracks(grid)
  claim result == 0 or @first_spreads.is_empty()
  claim @tracks(grid) and records((old self).relit, @relit, (old grid).light, grid.light)
  claim result <= allowance and @keeps_others(old self, :first_spreads)

  // However large a change is, a turn can't be drawn into it.
  claim if (old self).has_changes() { only_differ_around(@last_joined, old grid, grid) }

  @work_through(edit grid, :first_spreads, allowance)
}

// The light is the same outside a chunk and the 26 around it.
spec fn only_differ_around(middle: Chunk, a: Grid, b: Grid) -> Bool {
  every layer in 0..16 * a.places.size {
    every spot in 0..256 {
      Chunk { x, y, z } = a.places[layer / 16]
      (-1 <= x - middle.x <= 1 and -1 <= y - middle.y <= 1 and -1 <= z - middle.z <= 1)
        or a.light.of(layer, spot) == b.light.of(layer, spot)
    }
  }
}

// A job neither starts nor ends another, except that withdrawals can call for spreads and refills,
// and a turn can give spreads back to changes that are waiting.
spec fn Repair.keeps_others(self, was: Repair, job: Job) -> Bool {
  (job is :withdrawals or @withdrawals.is_empty() == was.withdrawals.is_empty())
    and (job is :withdrawals | :refills or @refills.is_empty() == was.refills.is_empty())
    and (job is not :first_spreads or @has_changes() == was.has_changes())
    and (job is :first_spreads or @first_spreads.is_empty() == was.first_spreads.is_empty())
}

inline fn Repair.queue(self, job: Job) -> edit Queue {
  match job {
    :withdrawals => @withdrawals
    :refills => @refills
    :spreads => @spreads
    :first_spreads => @first_spreads
  }
}

inline fn Repair.work_through(edit self, edit grid: Grid, job: Job, allowance: Size) -> Size {
  proved require @tracks(grid)
  claim @tracks(grid) and records(old @relit, @relit, (old grid).light, grid.light)
  claim result <= allowance and (result == 0 or @queue(job).is_empty())
  claim @keeps_others(old self, job)
  claim if job is :first_spreads and (old self).has_changes() {
    only_differ_around(@last_joined, old grid, grid)
  }

  var left = allowance
  while left > 0 and @queue(job).first() is some(waiting) {
    if @better_job(grid, job, waiting.layer) is some(other) {
      @move_first(proof_only(grid), waiting, job, other)
      left -= 1
    } else {
      left -= @visit_first(edit grid, job, waiting, left)
    }
  }

  left
}

// Returns the job that a layer should be left to, if it isn't this one. A visit can't tell whose
// light it's spreading, and keeps all that follows from it in its own queue.
inline fn Repair.better_job(self, grid: Grid, job: Job, layer: Layer) -> Job? {
  if job is :withdrawals { return none }

  // Light that's out of the new chunk's reach is a change's, and would lead the turn on through all
  // of that change. But if no change is waiting it's the last of their light, and the turn finishes
  // it. It would otherwise wait while columns use the steps that changes left.
  if job is :first_spreads {
    return if @has_changes() and not @is_in_reach(grid, layer) { :spreads } else { none }
  }

  // The chunk's light mustn't be carried off to wait behind the changes.
  if @first_spreads.has_layer(layer) and @is_in_reach(grid, layer) { return :first_spreads }

  // Nor must the spreads be drawn into filling a large shadow.
  if job is :spreads and @refills.has_layer(layer) { :refills } else { none }
}

// Whether a layer is in the new chunk or the 26 around it. The chunk's own light gets no further,
// since it goes at most 14 blocks, and the sun can't fall into the next chunk until that's joined.
inline fn Repair.is_in_reach(self, grid: Grid, layer: Layer) -> Bool {
  (Chunk { x, y, z }, middle) = (grid.places[layer >> 4], @last_joined)
  max((x - middle.x).abs(), max((y - middle.y).abs(), (z - middle.z).abs())) <= 1
}

// Moves the layer that's first in one job's queue to another's.
fn Repair.move_first(edit self, grid: ProofOnly<Grid>, waiting: Waiting, from: Job, to: Job) {
  proved require @tracks(grid) and @queue(from).first() == waiting
  proved require from.task is :spread and to.task is :spread and from != to
  proved require not @queue(to).is_empty()
    or (from is :first_spreads and to is :spreads and @has_changes())
  claim @tracks(grid) and @keeps_others(old self, from)

  @queue(to).push(waiting.layer, waiting.strips, waiting.origin)
  @queue(from).set_first(0)
}

// Visits the layer that's first in a queue, and returns the number of steps that it took.
inline fn Repair.visit_first(
  edit self,
  edit grid: Grid,
  job: Job,
  waiting: Waiting,
  allowance: Size,
) -> Size {
  proved require @tracks(grid) and @queue(job).first() == waiting
  claim @tracks(grid) and records(old @relit, @relit, (old grid).light, grid.light)
  claim result <= allowance and @keeps_others(old self, job)
  claim every other: Layer {
    every spot in 0..256 {
      other == waiting.layer or grid.light.of(other, spot) == (old grid).light.of(other, spot)
    }
  }

  task = job.task
  (layer, origin, around) = (waiting.layer, waiting.origin, grid.around(waiting.layer))
  if layer < lowest_layer(2) { panic("no work is queued in the void or the sky") }
  proof upkeep.there_and_back(grid.links, layer, 0, 0)
  prove every face in 0..6 {
    around[face] != layer and (around[face] < 32 or joined(grid.links, around[face] / 16))
  }

  outcome = visit.visit(edit grid, task, waiting, around, allowance)
  @queue(job).set_first(outcome.unfinished)
  if outcome.unfinished != 0 { @queue(job).charge_first(outcome.steps) }
  if outcome.xs == 0 {
    proof dues.same_light_has_same_needs(old grid, grid)
    return outcome.steps
  }

  spec visited = grid
  proof upkeep.visit_passes_on(old grid, grid, task, layer, outcome.onward)
  @queue(job).push_all(around, outcome.onward, [origin, origin, 7, 0, origin, origin])
  prove @accounts_for(grid, task)
  if task is :withdraw {
    edit spreads = if @withdrawn < long_run { @spreads } else { @refills }
    spreads.push(layer, outcome.too_dark, origin)
  }

  prove @accounts_for(grid, other_than(task))
  grid.light.layer_was_relit(layer)
  proof dues.same_light_has_same_needs(visited, grid)
  ys = u16(1) << (layer & 15)
  prove has_bit(ys, layer % 16)
  @relit.add(layer >> 4, outcome.xs, ys, outcome.zs)
  outcome.steps
}
