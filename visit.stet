// Repairs the waiting strips of one layer, and works out which others their new light may reach.
//
// This is where the time goes. Whether a strip is relit, or reaches a neighbor, is hard to predict
// and known late, so little here branches on it.
import ./bits { bit_if, low_byte, union }
import ./blocks { Blocks, Layer }
import ./dues {
  beside, crosses, escapes, has_moved, is_off, is_target, moves, near, needs, new_needs_are_reached,
  next_spot, other_than, reaches, same_light_has_same_needs, spills,
}
import ./faces { Faces, Masks, either, either_row, marks, open_around, rows_with, strips_with }
import ./grid { Face, Grid, face_count, layer_limit }
import ./lightmap { Cells, is_shared }
import ./queue { Waiting }
import ./strip {
  Reached, Setting, Strip, StripNumber, Tints, all_strips, differences, north_row, only, south_row,
  whole_strip,
}

pub type Task = withdraw | spread

// Each u8 is a bit for each strip.
pub data Outcome {
  steps: Size,
  // The strips that are still waiting, and those that had light withdrawn and now need some.
  unfinished: u8,
  too_dark: u8,
  // A bit for each x and each z at which a block was relit.
  xs: u16,
  zs: u16,
  // The strips to queue in each neighbor, in the order of Face.
  onward: [u8; face_count],
}

// Makes passes over the layer's waiting strips, until none is left or the allowance is used up.
pub inline fn visit(
  edit grid: Grid,
  task: Task,
  waiting: Waiting,
  around: [Layer; face_count],
  allowance: Size,
) -> Outcome {
  spec own = waiting.layer
  spec was = old grid
  proved require own < layer_limit
  proved require every face: Face {
    around[Int(face)] == beside(grid.links, own, face) and around[Int(face)] != own
  }

  claim result.steps <= allowance
  claim every chunk: Size { grid.light.known(chunk) == was.light.known(chunk) }
  claim has_moved(was, grid, task, own)
  claim every spot in 0..256 {
    grid.light.of(own, spot) == was.light.of(own, spot)
      or (has_bit(result.xs, spot % 16) and has_bit(result.zs, spot / 16))
  }

  claim carries_over(waiting.strips, result.unfinished, was, grid, task, own)
  claim reports_darkness(result.too_dark, was, grid, task, own)
  claim every spot in 0..256 {
    every face: Face {
      if escapes(was, grid, task, own, spot, face) {
        has_bit(result.onward[Int(face)], next_spot(spot, face) / 32)
      }
    }
  }

  Waiting { layer, strips, origin } = waiting
  cells = grid.light.cells_around(layer, around)
  targets = if task is :spread {
    open_around(grid, layer, around)
  } else {
    Faces.filled(whole_strip)
  }

  var left = allowance, unfinished = u32(strips), too_dark: u32 = 0, xs: u32 = 0
  var relit = [u32(0); 8], reached = Faces.filled(0), needs_cells = false

  loop {
    invariant left <= allowance
      and unfinished <= all_strips
      and grid.light.is_laid_out_as(was.light)
    invariant has_moved(was, grid, task, own)
    invariant every spot in 0..256 {
      grid.light.of(own, spot) == was.light.of(own, spot)
        or (has_bit(xs, spot % 32) and marks(relit, spot))
    }

    invariant carries_over(strips, unfinished, was, grid, task, own)
    invariant reports_darkness(too_dark, was, grid, task, own)
    invariant every spot in 0..256 {
      every face: Face {
        if escapes(was, grid, task, own, spot, face) { reached.has(face, spot) }
      }
    }

    spec start = grid
    pass = make_pass(edit grid, task, cells, at_most(unfinished, left), origin)

    // Only a block that was relit can affect its neighbor, and light only spreads to an open one.
    now = pass.reached.among(targets, pass.relit)
    proof escapes_add_up(was, start, grid, task, own)
    reached = reached.with_all(now)
    relit = either(relit, pass.relit)
    xs = union(xs, pass.xs)
    too_dark = union(too_dark, pass.too_dark)
    spec were_unfinished = unfinished
    unfinished = left_after(unfinished, pass.visited, now.flanks, origin)
    prove carries_over(were_unfinished, unfinished, start, grid, task, own)
    left -= pass.visited.count_ones()
    needs_cells = pass.needs_cells
    if unfinished == 0 or left == 0 or needs_cells { break }
  }

  // The strip that needed them is unfinished, so it's tried again.
  spec end = grid
  if needs_cells { grid.light.unshare(u32(layer >> 4)) }
  proof same_light_has_same_needs(end, grid)

  Outcome {
    steps: allowance - left,
    unfinished: low_byte(unfinished),
    too_dark: low_byte(too_dark),
    xs: either_row(xs),
    zs: rows_with(relit),
    onward: reached.onward(),
  }
}

// Each of a layer's blocks that needs the task is in an unfinished strip, unless it needed it
// already and wasn't in the strips that were asked for.
pub spec fn carries_over(
  asked: u32,
  unfinished: u32,
  a: Grid,
  b: Grid,
  task: Task,
  layer: Int,
) -> Bool {
  every spot in 0..256 {
    if needs(b, task, layer, spot) {
      has_bit(unfinished, spot / 32)
        or (needs(a, task, layer, spot) and not has_bit(asked, spot / 32))
    }
  }
}

// A spread has made no block too bright, and those that a withdrawal made too dark are in these
// strips.
pub spec fn reports_darkness(strips: u32, a: Grid, b: Grid, task: Task, layer: Int) -> Bool {
  every spot in 0..256 {
    if needs(b, other_than(task), layer, spot) {
      needs(a, other_than(task), layer, spot) or (task is :withdraw and has_bit(strips, spot / 32))
    }
  }
}

proof fn escapes_add_up(a: Grid, b: Grid, c: Grid, task: Task, layer: Layer) {
  require layer < layer_limit and a.links == b.links and has_moved(a, b, task, layer)
  require every face: Face { beside(a.links, layer, face) != layer }
  claim every spot in 0..256 {
    every face: Face {
      if crosses(spot, face) and spills(a, c, task, layer, spot, face) {
        spills(a, b, task, layer, spot, face) or spills(b, c, task, layer, spot, face)
      }
    }
  }
}

// What one pass over some of a layer's strips did.
data Pass { visited: u32, too_dark: u32, xs: u32, relit: Masks, reached: Faces, needs_cells: Bool }

inline fn make_pass(
  edit grid: Grid,
  task: Task,
  cells: Cells,
  strips: u32,
  origin: StripNumber,
) -> Pass {
  spec layer = cells.own.layer
  spec was = old grid
  proved require strips <= all_strips and are_around(cells, grid)
  proved require every face: Face { beside(grid.links, layer, face) != layer }
  claim grid.light.is_laid_out_as(was.light) and has_moved(was, grid, task, layer)
  claim if result.needs_cells { is_shared(cells.own.first) }
  claim every spot in 0..256 {
    grid.light.of(layer, spot) == was.light.of(layer, spot)
      or (has_bit(result.xs, spot % 32) and marks(result.relit, spot))
  }

  claim reports_darkness(result.too_dark, was, grid, task, layer)
  claim every spot in 0..256 {
    every face: Face {
      if crosses(spot, face) and spills(was, grid, task, layer, spot, face) {
        result.reached.has(face, spot)
      }
    }
  }

  claim every spot in 0..256 {
    if needs(grid, task, layer, spot) {
      (needs(was, task, layer, spot) and not has_bit(result.visited, spot / 32))
        or (is_target(task, was.blocks.of(layer, spot))
          and is_overtaken(result.visited, result.relit, result.reached.flanks, origin, spot))
    }
  }

  var relit = [u32(0); 8], above = [u32(0); 8], below = [u32(0); 8]
  var flanks = [u32(0); 8], ends = [u32(0); 8]
  var rest = strips, too_dark: u32 = 0, xs: u32 = 0
  while rest != 0 {
    invariant every m in 0..8 { not (has_bit(rest, m) and has_bit(strips ^ rest, m)) }
    invariant rest <= all_strips
      and grid.light.is_laid_out_as(was.light)
      and has_moved(was, grid, task, layer)

    // The strips are visited in turn, which is what lets `left_after` skip some.
    invariant every m in 0..8 {
      every done in 0..8 {
        if has_bit(rest, m) and has_bit(strips ^ rest, done) {
          place_in_order(done, origin) < place_in_order(m, origin)
        }
      }
    }

    invariant every spot in 0..256 {
      grid.light.of(layer, spot) == was.light.of(layer, spot)
        or (has_bit(strips ^ rest, spot / 32) and has_bit(xs, spot % 32) and marks(relit, spot))
    }

    invariant reports_darkness(too_dark, was, grid, task, layer)
    invariant every spot in 0..256 {
      every face: Face {
        if crosses(spot, face) and spills(was, grid, task, layer, spot, face) {
          Faces { above, below, flanks, ends }.has(face, spot)
        }
      }
    }

    invariant every spot in 0..256 {
      if needs(grid, task, layer, spot) {
        (needs(was, task, layer, spot) and not has_bit(strips ^ rest, spot / 32))
          or (is_target(task, was.blocks.of(layer, spot))
            and is_overtaken(strips ^ rest, relit, flanks, origin, spot))
      }
    }

    decreases rest

    spec start = grid
    n = next_strip(rest, origin)
    step = take_step(edit grid, task, cells, n) else break
    proof step_only_upsets_flanks(start, grid, task, layer, n, step)
    spec (done_before, relit_before, flanks_before) = (strips ^ rest, relit, flanks)
    relit[n] = step.relit
    above[n] = step.reached.above
    below[n] = step.reached.below
    flanks[n] = step.reached.flanks
    ends[n] = step.reached.ends
    xs = union(xs, step.relit)
    too_dark = union(too_dark, bit_if(step.is_too_dark, n))
    rest ^= u32(1) << n
    proof overtaken_after_step(
      done_before,
      strips ^ rest,
      relit_before,
      relit,
      flanks_before,
      flanks,
      origin,
      n,
      step,
    )
  }

  reached = Faces { above, below, flanks, ends }
  Pass { visited: strips ^ rest, too_dark, xs, relit, reached, needs_cells: rest != 0 }
}

// Whether new light in the next strip reached a block that wasn't visited after it.
spec fn is_overtaken(visited: u32, relit: Masks, flanks: Masks, origin: Int, spot: Int) -> Bool {
  opaque

  n = spot / 32
  if spot % 32 >= 16 {
    has_bit(visited, n + 1)
      and marks(relit, spot + 16)
      and marks(flanks, spot + 16)
      and not (has_bit(visited, n) and n < origin)
  } else {
    has_bit(visited, n - 1)
      and marks(relit, spot - 16)
      and marks(flanks, spot - 16)
      and not (has_bit(visited, n) and n > origin)
  }
}

proof fn overtaken_after_step(
  done: u32,
  now_done: u32,
  relit: Masks,
  now_relit: Masks,
  flanks: Masks,
  now_flanks: Masks,
  origin: StripNumber,
  n: StripNumber,
  step: Step,
) {
  require every m in 0..8 { has_bit(now_done, m) == (has_bit(done, m) or m == n) }
  require every m in 0..8 {
    not has_bit(done, m) or place_in_order(m, origin) < place_in_order(n, origin)
  }

  require every m in 0..8 {
    now_relit[m] == if m == n { step.relit } else { relit[m] }
  }

  require every m in 0..8 {
    now_flanks[m] == if m == n { step.reached.flanks } else { flanks[m] }
  }

  claim every spot in 0..256 {
    if (spot / 32 != n and is_overtaken(done, relit, flanks, origin, spot))
        or step.upsets(n, spot) {
      is_overtaken(now_done, now_relit, now_flanks, origin, spot)
    }
  }
}

// Whether a step in strip n has flagged a block in the row to its north or south.
spec fn Step.upsets(self, n: Int, spot: Int) -> Bool {
  opaque

  (spot / 16 == 2 * n - 1 and @flags(:north, (spot + 16) % 32))
    or (spot / 16 == 2 * n + 2 and @flags(:south, (spot - 16) % 32))
}

// Returns the strips that are waiting after a pass.
inline fn left_after(waiting: u32, visited: u32, flanks: Masks, origin: StripNumber) -> u32 {
  claim result <= all_strips
  claim every n in 0..8 {
    if has_bit(waiting, n) and not has_bit(visited, n) { has_bit(result, n) }
  }

  claim every spot in 0..256 {
    if is_overtaken(visited, flanks, flanks, origin, spot) { has_bit(result, spot / 32) }
  }

  // A strip that was visited after its neighbor has seen that one's new light already.
  from_origin = u32(all_strips) << origin
  (north, south) = (strips_with(flanks, north_row), strips_with(flanks, south_row))
  northward = (north >> 1) & ~(visited & ~from_origin)
  southward = (south <<% 1) & ~(visited & (from_origin << 1))
  left = ((waiting ^ visited) | northward | southward) & all_strips

  left
}

// Drops the lowest strips, until there are no more than the limit.
inline fn at_most(strips: u32, limit: Size) -> u32 {
  claim result <= strips

  var kept = strips
  while kept.count_ones() > limit { kept &= kept - 1 }
  kept
}

proof fn step_only_upsets_flanks(
  a: Grid,
  b: Grid,
  task: Task,
  layer: Layer,
  n: StripNumber,
  step: Step,
) {
  require layer < layer_limit and a.links == b.links and identical(a.blocks, b.blocks)
  require every face: Face { beside(a.links, layer, face) != layer }
  require every other: Layer {
    every spot in 0..256 {
      (other == layer and spot / 32 == n) or b.light.of(other, spot) == a.light.of(other, spot)
    }
  }

  require step.is_true_of(a, b, task, layer, n)
  claim every spot in 0..256 {
    if spot / 32 != n and needs(b, other_than(task), layer, spot) {
      needs(a, other_than(task), layer, spot)
    }
  } by {
    new_needs_are_reached(a, b, other_than(task), layer, spot)
  }

  claim every spot in 0..256 {
    if spot / 32 != n and needs(b, task, layer, spot) and not needs(a, task, layer, spot) {
      is_target(task, a.blocks.of(layer, spot)) and step.upsets(n, spot)
    }
  } by {
    new_needs_are_reached(a, b, task, layer, spot)
    prove (spot / 16 == 2 * n - 1 and spills(a, b, task, layer, spot + 16, :north))
      or (spot / 16 == 2 * n + 2 and spills(a, b, task, layer, spot - 16, :south))
  }
}

// What one step did, with a bit for each block of its strip.
data Step { relit: u32, reached: Reached, is_too_dark: Bool }

spec fn Step.flags(self, face: Face, k: Int) -> Bool {
  mask = match face {
    :above => @reached.above
    :below => @reached.below
    :north | :south => @reached.flanks
    else => @reached.ends
  }

  has_bit(@relit, k) and has_bit(mask, k)
}

spec fn Step.is_true_at(self, a: Grid, b: Grid, task: Task, layer: Int, spot: Int, k: Int) -> Bool {
  has_bit(@relit, k) == (a.light.of(layer, spot) != b.light.of(layer, spot))
    and moves(task, a.light.of(layer, spot), b.light.of(layer, spot))
    and not needs(b, task, layer, spot)
    and (not needs(b, other_than(task), layer, spot)
      or if task is :withdraw { @is_too_dark } else { needs(a, :withdraw, layer, spot) })
}

// Whether strip n was repaired from one grid to the next, as this says.
spec fn Step.is_true_of(self, a: Grid, b: Grid, task: Task, layer: Int, n: Int) -> Bool {
  (every spot in 32 * n..32 * n + 32 { @is_true_at(a, b, task, layer, spot, spot % 32) })
    and every spot in 32 * n..32 * n + 32 {
      every face: Face {
        if leaves_strip(spot % 32, face) and spills(a, b, task, layer, spot, face) {
          @flags(face, spot % 32)
        }
      }
    }
}

// Whether these are the cells of a layer and of six others that are its neighbors.
spec fn are_around(cells: Cells, grid: Grid) -> Bool {
  layer = cells.own.layer
  layer < layer_limit
    and grid.light.holds_all(cells)
    and cells.above.layer == beside(grid.links, layer, :above)
    and cells.below.layer == beside(grid.links, layer, :below)
    and cells.north.layer == beside(grid.links, layer, :north)
    and cells.south.layer == beside(grid.links, layer, :south)
    and cells.west.layer == beside(grid.links, layer, :west)
    and cells.east.layer == beside(grid.links, layer, :east)
}

spec fn is_setting(setting: Setting, grid: Grid, layer: Int, n: Int) -> Bool {
  every k in 0..32 {
    spot = 32 * n + k
    setting.above[k] == near(grid.light, grid.links, layer, spot, :above)
      and setting.below[k] == near(grid.light, grid.links, layer, spot, :below)
      and setting.flanks[k]
        == near(grid.light, grid.links, layer, spot, if k < 16 { :north } else { :south })
      and (k % 16 != 0 or setting.ends[k] == near(grid.light, grid.links, layer, spot, :west))
      and (k % 16 != 15 or setting.ends[k] == near(grid.light, grid.links, layer, spot, :east))
  }
}

proof fn needs_in_strip(
  grid: Grid,
  layer: Int,
  n: StripNumber,
  light: Strip,
  setting: Setting,
  task: Task,
) {
  require is_setting(setting, grid, layer, n)
  require every k in 0..32 { light[k] == grid.light.of(layer, 32 * n + k) }
  claim every k in 0..32 {
    needs(grid, task, layer, 32 * n + k)
      == is_off(task, grid.blocks.of(layer, 32 * n + k), light[k], setting.around(light, k))
  }
}

// Repairs one strip. If that would alter a shared cell, it does nothing, and returns none.
inline fn take_step(edit grid: Grid, task: Task, cells: Cells, n: StripNumber) -> Step? {
  spec layer = cells.own.layer
  spec was = old grid
  proved require are_around(cells, grid)
  proved require every face: Face { beside(grid.links, layer, face) != layer }
  claim grid.light.is_laid_out_as(was.light)
  claim if result is none {
    identical(grid.light, was.light) and is_shared(cells.own.first)
  }

  claim every other: Layer {
    every spot in 0..256 {
      (other == layer and spot / 32 == n) or grid.light.of(other, spot) == was.light.of(other, spot)
    }
  }

  claim if result is some(step) { step.is_true_of(was, grid, task, layer, n) }

  (before, setting) = (grid.light.strip(cells.own, n), grid.light.setting(cells, n))
  proof needs_in_strip(grid, layer, n, before, setting, :withdraw)
  grid.light.look_ahead(cells, n)
  (after, is_too_dark) = repaired(grid.blocks, cells.own.layer, n, task, before, setting)
  relit = differences(before, after)
  if is_shared(cells.own.first) & (relit != 0) { return none }

  grid.light.set_strip(cells.own, n, after)
  prove every k in 0..32 { after[k] == grid.light.of(layer, 32 * n + k) }
  proof needs_in_strip(grid, layer, n, after, setting, :withdraw)
  proof needs_in_strip(grid, layer, n, after, setting, :spread)
  step = Step { relit, reached: reach(task, before, after, setting), is_too_dark }
  prove every k in 0..32 { step.is_true_at(was, grid, task, layer, 32 * n + k, k) }

  step
}

spec fn leaves_strip(k: Int, face: Face) -> Bool {
  if face == :south { k >= 16 } else { crosses(k, face) }
}

inline fn reach(task: Task, before: Strip, after: Strip, setting: Setting) -> Reached {
  claim every k in 0..32 {
    has_bit(result.above, k) or not reaches(task, before[k], after[k], setting.above[k], false)
  }

  claim every k in 0..32 {
    has_bit(result.below, k) or not reaches(task, before[k], after[k], setting.below[k], true)
  }

  claim every k in 0..32 {
    has_bit(result.flanks, k) or not reaches(task, before[k], after[k], setting.flanks[k], false)
  }

  claim every k in 0..32 {
    has_bit(result.ends, k) or not reaches(task, before[k], after[k], setting.ends[k], false)
  }

  match task {
    :withdraw => strip.may_have_lit(before, after, setting)
    :spread => strip.may_brighten(after, setting)
  }
}

// Strips are visited going south from the origin, and then north from it. Light travels that way
// too, so most need just one visit.
inline fn next_strip(strips: u32, origin: StripNumber) -> StripNumber {
  proved require 0 < strips <= all_strips
  claim has_bit(strips, result) by bits
  claim every n in 0..8 {
    if has_bit(strips, n) { place_in_order(result, origin) <= place_in_order(n, origin) }
  } by bits

  southern = strips & (u32(all_strips) << origin)
  (if southern != 0 { southern.trailing_zeros() } else { 31 - strips.leading_zeros() }) & 7
}

spec fn place_in_order(n: Int, origin: Int) -> Int {
  if n >= origin { n } else { 16 - n }
}

// Returns a strip's new light, and whether any of it is darker than its due.
inline fn repaired(
  blocks: Blocks,
  layer: Layer,
  n: StripNumber,
  task: Task,
  before: Strip,
  setting: Setting,
) -> (Strip, Bool) {
  proved require setting.has_bare_ends()
  claim every k in 0..32 {
    (material, around) = (blocks.of(layer, 32 * n + k), setting.around(result.0, k))
    was_too_bright = is_off(:withdraw, material, before[k], setting.around(before, k))
    not is_off(task, material, result.0[k], around)
      and (not is_off(other_than(task), material, result.0[k], around)
        or if task is :withdraw { result.1 } else { was_too_bright })
  }

  claim every k in 0..32 { moves(task, before[k], result.0[k]) }

  if blocks.special(layer)[n] == 0 {
    open = blocks.open(layer)[n]
    prove every k in 0..32 {
      blocks.of(layer, 32 * n + k).glow == Tints.plain(open).glow[k]
        and blocks.of(layer, 32 * n + k).absorbed == Tints.plain(open).absorbed[k]
    }

    perform(task, before, setting, proof_only(Tints.plain(open)), light => only(open, light))
  } else {
    tints = blocks.tints(layer, n)
    perform(task, before, setting, proof_only(tints), light => tints.admit(light))
  }
}

inline fn perform(
  task: Task,
  before: Strip,
  setting: Setting,
  tints: ProofOnly<Tints>,
  admit: fn(Strip) -> Strip,
) -> (Strip, Bool) {
  match task {
    :withdraw => strip.withdraw(before, setting, tints, admit)
    :spread => (strip.spread(before, setting, tints, admit), false)
  }
}
