// Repairs the waiting strips of one layer, and works out which others their new light may reach.
// A `visit` makes passes over the layer, `make_pass` takes a step in each of its waiting strips,
// and `take_step` gives one strip its new light. sweep.stet decides their order.
//
// This is where the time goes. Whether a strip is relit, or reaches a neighbor, is hard to predict
// and known late, so little here branches on it.
part proofs/visit

import ./bits { bit_if, low_byte, union }
import ./blocks { Blocks, Layer }
import ./dues {
  beside, crosses, escapes, has_moved, is_off, is_target, moves, near, needs, new_needs_are_reached,
  next_spot, other_than, reaches, same_light_has_same_needs, spills,
}
import ./faces { Faces, Masks, either, either_row, marks, open_around, rows_with }
import ./grid { Face, Grid, face_count, layer_limit }
import ./lightmap { Cells, is_shared }
import ./queue { Waiting }
import ./strip {
  Reached, Setting, Strip, StripNumber, Tints, all_strips, differences, only, whole_strip,
}
import ./sweep { at_most, come_before, is_overtaken, left_after, next_strip, place_in_order }

pub type Task = withdraw | spread

// Each u8 is a bit for each strip.
pub data Outcome {
  steps: Size,
  // The strips that are still waiting, and those that had light withdrawn and now need some.
  unfinished: u8,
  too_dark: u8,
  // A bit for each x and each z at which a block was relit.
  xs: u16,
  zs: u16,
  // The strips to queue in each neighbor, in the order of Face.
  onward: [u8; face_count],
}

// Makes passes over the layer's waiting strips, until none is left or the allowance is used up.
pub inline fn visit(
  edit grid: Grid,
  task: Task,
  waiting: Waiting,
  around: [Layer; face_count],
  allowance: Size,
) -> Outcome {
  spec own = waiting.layer
  spec was = old grid
  proved require own < layer_limit
  proved require every face: Face {
    around[Int(face)] == beside(grid.links, own, face) and around[Int(face)] != own
  }

  claim result.steps <= allowance
  claim every chunk: Size { grid.light.known(chunk) == was.light.known(chunk) }
  claim has_moved(was, grid, task, own)
  claim every spot in 0..256 {
    grid.light.of(own, spot) == was.light.of(own, spot)
      or (has_bit(result.xs, spot % 16) and has_bit(result.zs, spot / 16))
  }

  claim carries_over(waiting.strips, result.unfinished, was, grid, task, own)
  claim reports_darkness(result.too_dark, was, grid, task, own)
  claim every spot in 0..256 {
    every face: Face {
      if escapes(was, grid, task, own, spot, face) {
        has_bit(result.onward[Int(face)], next_spot(spot, face) / 32)
      }
    }
  }

  Waiting { layer, strips, origin } = waiting
  cells = grid.light.cells_around(layer, around)
  targets = if task is :spread {
    open_around(grid, layer, around)
  } else {
    Faces.filled(whole_strip)
  }

  var left = allowance, unfinished = u32(strips), too_dark: u32 = 0, xs: u32 = 0
  var relit = [u32(0); 8], reached = Faces.filled(0), needs_cells = false

  loop {
    // The claims above hold of the passes so far.
    invariant left <= allowance
      and unfinished <= all_strips
      and grid.light.is_laid_out_as(was.light)
    invariant has_moved(was, grid, task, own)
    invariant marks_relit(xs, relit, was, grid, own)
    invariant carries_over(strips, unfinished, was, grid, task, own)
    invariant reports_darkness(too_dark, was, grid, task, own)
    invariant every spot in 0..256 {
      every face: Face {
        if escapes(was, grid, task, own, spot, face) { reached.has(face, spot) }
      }
    }

    spec start = grid
    pass = make_pass(edit grid, task, cells, at_most(unfinished, left), origin)

    // Only a block that was relit can affect its neighbor, and light only spreads to an open one.
    now = pass.reached.among(targets, pass.relit)
    proof targets_stay_overtaken(pass, targets, now, origin, start, task, own)
    proof escapes_add_up(was, start, grid, task, own)
    reached = reached.with_all(now)
    relit = either(relit, pass.relit)
    xs = union(xs, pass.xs)
    too_dark = union(too_dark, pass.too_dark)
    spec were_unfinished = unfinished
    unfinished = left_after(unfinished, pass.visited, now.flanks, origin)
    prove carries_over(were_unfinished, unfinished, start, grid, task, own)
    left -= pass.visited.count_ones()
    needs_cells = pass.needs_cells
    if unfinished == 0 or left == 0 or needs_cells { break }
  }

  // The strip that needed them is unfinished, so it's tried again.
  spec end = grid
  if needs_cells { grid.light.unshare(u32(layer >> 4)) }
  proof same_light_has_same_needs(end, grid)

  Outcome {
    steps: allowance - left,
    unfinished: low_byte(unfinished),
    too_dark: low_byte(too_dark),
    xs: either_row(xs),
    zs: rows_with(relit),
    onward: reached.onward(),
  }
}

// What one pass over some of a layer's strips did. It stops early if it has to alter shared cells,
// and then the chunk `needs_cells` of its own.
data Pass { visited: u32, too_dark: u32, xs: u32, relit: Masks, reached: Faces, needs_cells: Bool }

inline fn make_pass(
  edit grid: Grid,
  task: Task,
  cells: Cells,
  strips: u32,
  origin: StripNumber,
) -> Pass {
  spec layer = cells.own.layer
  spec was = old grid
  proved require strips <= all_strips and are_around(cells, grid)
  proved require every face: Face { beside(grid.links, layer, face) != layer }
  claim grid.light.is_laid_out_as(was.light) and has_moved(was, grid, task, layer)
  claim if result.needs_cells { is_shared(cells.own.first) }
  claim marks_relit(result.xs, result.relit, was, grid, layer)
  claim reports_darkness(result.too_dark, was, grid, task, layer)
  claim marks_spills(result.reached, was, grid, task, layer)

  spec progress = Progress {
    visited: result.visited,
    relit: result.relit,
    flanks: result.reached.flanks,
  }

  claim progress.explains_needs(origin, was, grid, task, layer)

  var relit = [u32(0); 8], above = [u32(0); 8], below = [u32(0); 8]
  var flanks = [u32(0); 8], ends = [u32(0); 8]
  var rest = strips, too_dark: u32 = 0, xs: u32 = 0
  while rest != 0 {
    invariant every m in 0..8 { not (has_bit(rest, m) and has_bit(strips ^ rest, m)) }
    invariant rest <= all_strips
      and grid.light.is_laid_out_as(was.light)
      and has_moved(was, grid, task, layer)

    // The strips are visited in order, which is what lets `left_after` skip some.
    invariant come_before(strips ^ rest, rest, origin)
    invariant every spot in 0..256 {
      grid.light.of(layer, spot) == was.light.of(layer, spot) or has_bit(strips ^ rest, spot / 32)
    }

    // The claims above hold of the steps so far.
    invariant marks_relit(xs, relit, was, grid, layer)
    invariant reports_darkness(too_dark, was, grid, task, layer)
    invariant marks_spills(Faces { above, below, flanks, ends }, was, grid, task, layer)
    invariant Progress { visited: strips ^ rest, relit, flanks }.explains_needs(
      origin, was, grid, task, layer,
    )
    decreases rest

    spec start = grid
    n = next_strip(rest, origin)
    step = take_step(edit grid, task, cells, n) else break
    proof step_only_upsets_flanks(start, grid, task, layer, n, step)
    spec before = Progress { visited: strips ^ rest, relit, flanks }
    relit[n] = step.relit
    above[n] = step.reached.above
    below[n] = step.reached.below
    flanks[n] = step.reached.flanks
    ends[n] = step.reached.ends
    xs = union(xs, step.relit)
    too_dark = union(too_dark, bit_if(step.is_too_dark, n))
    rest ^= u32(1) << n
    spec after = Progress { visited: strips ^ rest, relit, flanks }
    proof overtaken_after_step(before, after, origin, n, step)
  }

  reached = Faces { above, below, flanks, ends }
  Pass { visited: strips ^ rest, too_dark, xs, relit, reached, needs_cells: rest != 0 }
}

// What one step did, with a bit for each block of its strip.
data Step { relit: u32, reached: Reached, is_too_dark: Bool }

// Repairs one strip. If that would alter a shared cell, it does nothing, and returns none.
inline fn take_step(edit grid: Grid, task: Task, cells: Cells, n: StripNumber) -> Step? {
  spec layer = cells.own.layer
  spec was = old grid
  proved require are_around(cells, grid)
  proved require every face: Face { beside(grid.links, layer, face) != layer }
  claim grid.light.is_laid_out_as(was.light)
  claim if result is none {
    identical(grid.light, was.light) and is_shared(cells.own.first)
  }

  claim every other: Layer {
    every spot in 0..256 {
      (other == layer and spot / 32 == n) or grid.light.of(other, spot) == was.light.of(other, spot)
    }
  }

  claim if result is some(step) { step.is_true_of(was, grid, task, layer, n) }

  (before, setting) = (grid.light.strip(cells.own, n), grid.light.setting(cells, n))
  proof needs_in_strip(grid, layer, n, before, setting, :withdraw)
  grid.light.look_ahead(cells, n)
  (after, is_too_dark) = repaired(grid.blocks, cells.own.layer, n, task, before, setting)
  relit = differences(before, after)
  if is_shared(cells.own.first) & (relit != 0) { return none }

  grid.light.set_strip(cells.own, n, after)
  prove every k in 0..32 { after[k] == grid.light.of(layer, 32 * n + k) }
  proof needs_in_strip(grid, layer, n, after, setting, :withdraw)
  proof needs_in_strip(grid, layer, n, after, setting, :spread)
  step = Step { relit, reached: reach(task, before, after, setting), is_too_dark }
  prove every k in 0..32 { step.is_true_at(was, grid, task, layer, 32 * n + k, k) }

  step
}

// Returns a strip's new light, and whether any of it is darker than its due.
inline fn repaired(
  blocks: Blocks,
  layer: Layer,
  n: StripNumber,
  task: Task,
  before: Strip,
  setting: Setting,
) -> (Strip, Bool) {
  proved require setting.has_bare_ends()
  claim every k in 0..32 {
    (material, around) = (blocks.of(layer, 32 * n + k), setting.around(result.0, k))
    was_too_bright = is_off(:withdraw, material, before[k], setting.around(before, k))
    not is_off(task, material, result.0[k], around)
      and (not is_off(other_than(task), material, result.0[k], around)
        or if task is :withdraw { result.1 } else { was_too_bright })
  }

  claim every k in 0..32 { moves(task, before[k], result.0[k]) }

  if blocks.special(layer)[n] == 0 {
    open = blocks.open(layer)[n]
    prove every k in 0..32 {
      blocks.of(layer, 32 * n + k).glow == Tints.plain(open).glow[k]
        and blocks.of(layer, 32 * n + k).absorbed == Tints.plain(open).absorbed[k]
    }

    perform(task, before, setting, proof_only(Tints.plain(open)), light => only(open, light))
  } else {
    tints = blocks.tints(layer, n)
    perform(task, before, setting, proof_only(tints), light => tints.admit(light))
  }
}

inline fn perform(
  task: Task,
  before: Strip,
  setting: Setting,
  tints: ProofOnly<Tints>,
  admit: fn(Strip) -> Strip,
) -> (Strip, Bool) {
  match task {
    :withdraw => strip.withdraw(before, setting, tints, admit)
    :spread => (strip.spread(before, setting, tints, admit), false)
  }
}

// Returns the neighbors that a strip's new light may make work for.
inline fn reach(task: Task, before: Strip, after: Strip, setting: Setting) -> Reached {
  claim every k in 0..32 {
    has_bit(result.above, k) or not reaches(task, before[k], after[k], setting.above[k], false)
  }

  claim every k in 0..32 {
    has_bit(result.below, k) or not reaches(task, before[k], after[k], setting.below[k], true)
  }

  claim every k in 0..32 {
    has_bit(result.flanks, k) or not reaches(task, before[k], after[k], setting.flanks[k], false)
  }

  claim every k in 0..32 {
    has_bit(result.ends, k) or not reaches(task, before[k], after[k], setting.ends[k], false)
  }

  match task {
    :withdraw => strip.may_have_lit(before, after, setting)
    :spread => strip.may_brighten(after, setting)
  }
}

// Each of a layer's blocks that needs the task is in an unfinished strip, unless it needed it
// already and wasn't in the strips that were asked for.
pub spec fn carries_over(
  asked: u32,
  unfinished: u32,
  a: Grid,
  b: Grid,
  task: Task,
  layer: Int,
) -> Bool {
  every spot in 0..256 {
    if needs(b, task, layer, spot) {
      has_bit(unfinished, spot / 32)
        or (needs(a, task, layer, spot) and not has_bit(asked, spot / 32))
    }
  }
}

// A spread has made no block too bright, and those that a withdrawal made too dark are in these
// strips.
pub spec fn reports_darkness(strips: u32, a: Grid, b: Grid, task: Task, layer: Int) -> Bool {
  every spot in 0..256 {
    if needs(b, other_than(task), layer, spot) {
      needs(a, other_than(task), layer, spot) or (task is :withdraw and has_bit(strips, spot / 32))
    }
  }
}
