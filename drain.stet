// Works through one of the backlog's queues, a layer at a time.
part of backlog

// Each of these four does one job, and returns the steps that it took. They're apart so that each
// is compiled for its own job.
pub simd fn Backlog.withdraw(
  edit self,
  edit grid: Grid,
  edit relit: Relit,
  allowance: Size,
) -> Size {
  proved require @tracks(grid)
  claim @tracks(grid) and relit.records(old relit, (old grid).light, grid.light)
  claim @has_done(:withdrawals, result, allowance) and @keeps_others(old self, :withdrawals)

  taken = @work_through(edit grid, edit relit, :withdrawals, allowance)
  @withdrawn = if @has_work(:withdrawals) { @withdrawn + taken } else { 0 }
  taken
}

pub simd fn Backlog.refill(edit self, edit grid: Grid, edit relit: Relit, allowance: Size) -> Size {
  proved require @tracks(grid)
  claim @tracks(grid) and relit.records(old relit, (old grid).light, grid.light)
  claim @has_done(:refills, result, allowance) and @keeps_others(old self, :refills)

  @work_through(edit grid, edit relit, :refills, allowance)
}

pub simd fn Backlog.spread(edit self, edit grid: Grid, edit relit: Relit, allowance: Size) -> Size {
  proved require @tracks(grid)
  claim @tracks(grid) and relit.records(old relit, (old grid).light, grid.light)
  claim @has_done(:spreads, result, allowance) and @keeps_others(old self, :spreads)

  @work_through(edit grid, edit relit, :spreads, allowance)
}

pub simd fn Backlog.spread_first_light(
  edit self,
  edit grid: Grid,
  edit relit: Relit,
  allowance: Size,
) -> Size {
  proved require @tracks(grid)
  claim @tracks(grid) and relit.records(old relit, (old grid).light, grid.light)
  claim @has_done(:first_spreads, result, allowance) and @keeps_others(old self, :first_spreads)

  // However large a change is, a turn can't be drawn into it.
  claim if (old self).has_changes() { only_differ_around(@new_chunk, old grid, grid) }

  @work_through(edit grid, edit relit, :first_spreads, allowance)
}

// A job keeps to its allowance, and only stops short if it has run out of work.
spec fn Backlog.has_done(self, job: Job, steps: Int, allowance: Int) -> Bool {
  steps <= allowance and (steps == allowance or not @has_work(job))
}

// The light is the same outside a chunk and the 26 around it.
spec fn only_differ_around(middle: Chunk, a: Grid, b: Grid) -> Bool {
  every layer in 0..16 * a.places.size {
    every spot in 0..256 {
      Chunk { x, y, z } = a.places[layer / 16]
      (-1 <= x - middle.x <= 1 and -1 <= y - middle.y <= 1 and -1 <= z - middle.z <= 1)
        or a.light.of(layer, spot) == b.light.of(layer, spot)
    }
  }
}

// A job neither starts nor ends another, except that withdrawals can call for spreads and refills,
// and a turn can give spreads back to changes that are waiting.
spec fn Backlog.keeps_others(self, was: Backlog, job: Job) -> Bool {
  (job is :withdrawals or @has_work(:withdrawals) == was.has_work(:withdrawals))
    and (job is :withdrawals | :refills or @has_work(:refills) == was.has_work(:refills))
    and (job is not :first_spreads or @has_changes() == was.has_changes())
    and (job is :first_spreads or @has_work(:first_spreads) == was.has_work(:first_spreads))
}

inline fn Backlog.work_through(
  edit self,
  edit grid: Grid,
  edit relit: Relit,
  job: Job,
  allowance: Size,
) -> Size {
  proved require @tracks(grid)
  claim @tracks(grid) and relit.records(old relit, (old grid).light, grid.light)
  claim @has_done(job, result, allowance) and @keeps_others(old self, job)
  claim if job is :first_spreads and (old self).has_changes() {
    only_differ_around(@new_chunk, old grid, grid)
  }

  var left = allowance
  while left > 0 and @queue(job).first() is some(waiting) {
    if @better_job(grid, job, waiting.layer) is some(other) {
      @move_first(proof_only(grid), waiting, job, other)
      left -= 1
    } else {
      left -= @visit_first(edit grid, edit relit, job, waiting, left)
    }
  }

  allowance - left
}

// Returns the job that a layer should be left to, if it isn't this one. A visit can't tell whose
// light it's spreading, and keeps all that follows from it in its own queue.
inline fn Backlog.better_job(self, grid: Grid, job: Job, layer: Layer) -> Job? {
  if job is :withdrawals { return none }

  // Light that's out of the new chunk's reach is a change's, and would lead the turn on through all
  // of that change. But if no change is waiting it's the last of their light, and the turn finishes
  // it. It would otherwise wait while columns use the steps that changes left.
  if job is :first_spreads {
    return if @has_changes() and not @is_in_reach(grid, layer) { :spreads } else { none }
  }

  // The chunk's light mustn't be carried off to wait behind the changes.
  if @queue(:first_spreads).has_layer(layer) and @is_in_reach(grid, layer) { return :first_spreads }

  // Nor must the spreads be drawn into filling a large shadow.
  if job is :spreads and @queue(:refills).has_layer(layer) { :refills } else { none }
}

// Whether a layer is in the new chunk or the 26 around it. The chunk's own light gets no further,
// since it goes at most 14 blocks, and the sun can't fall into the next chunk until that's joined.
inline fn Backlog.is_in_reach(self, grid: Grid, layer: Layer) -> Bool {
  (Chunk { x, y, z }, middle) = (grid.places[layer >> 4], @new_chunk)
  max((x - middle.x).abs(), max((y - middle.y).abs(), (z - middle.z).abs())) <= 1
}

// Moves the layer that's first in one job's queue to another's.
fn Backlog.move_first(edit self, grid: ProofOnly<Grid>, waiting: Waiting, from: Job, to: Job) {
  proved require @tracks(grid) and @queue(from).first() == waiting
  proved require from.task is :spread and to.task is :spread and from != to
  proved require @has_work(to) or (from is :first_spreads and to is :spreads and @has_changes())
  claim @tracks(grid) and @keeps_others(old self, from)

  @queue(to).push(waiting.layer, waiting.strips, waiting.origin)
  @queue(from).set_first(0)
}

// Visits the layer that's first in a queue, and returns the number of steps that it took.
inline fn Backlog.visit_first(
  edit self,
  edit grid: Grid,
  edit relit: Relit,
  job: Job,
  waiting: Waiting,
  allowance: Size,
) -> Size {
  proved require @tracks(grid) and @queue(job).first() == waiting
  claim @tracks(grid) and relit.records(old relit, (old grid).light, grid.light)
  claim result <= allowance and @keeps_others(old self, job)
  claim every other: Layer {
    every spot in 0..256 {
      other == waiting.layer or grid.light.of(other, spot) == (old grid).light.of(other, spot)
    }
  }

  task = job.task
  (layer, origin, around) = (waiting.layer, waiting.origin, grid.around(waiting.layer))
  if layer < first_layer { panic("no work is queued in the void or the sky") }
  proof upkeep.there_and_back(grid.links, layer, 0, :above)
  prove every face: Face {
    around[Int(face)] != layer
      and (around[Int(face)] < first_layer or joined(grid.links, around[Int(face)] / 16))
  }

  outcome = visit.visit(edit grid, task, waiting, around, allowance)
  @queue(job).set_first(outcome.unfinished)
  if outcome.unfinished != 0 { @queue(job).charge_first(outcome.steps) }
  if outcome.xs == 0 {
    proof dues.same_light_has_same_needs(old grid, grid)
    return outcome.steps
  }

  spec visited = grid
  proof upkeep.visit_passes_on(old grid, grid, task, layer, outcome.onward)
  @queue(job).push_all(around, outcome.onward, origins_around(origin))
  prove @accounts_for(grid, task)
  if task is :withdraw {
    edit spreads = if @withdrawn < long_run { @queue(:spreads) } else { @queue(:refills) }
    spreads.push(layer, outcome.too_dark, origin)
  }

  prove @accounts_for(grid, other_than(task))
  grid.light.layer_was_relit(layer)
  proof dues.same_light_has_same_needs(visited, grid)
  ys = u16(1) << (layer & 15)
  prove has_bit(ys, layer % 16)
  relit.add(layer >> 4, outcome.xs, ys, outcome.zs)
  outcome.steps
}

// Where the work begins in each neighboring layer, in the order of Face. Light enters the one to
// the north by its southmost strip, and the other way round.
inline fn origins_around(origin: StripNumber) -> [StripNumber; face_count] {
  [origin, origin, southmost, northmost, origin, origin]
}
