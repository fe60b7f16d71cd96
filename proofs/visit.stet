// The terms for the claims about a pass and a step, and the lemmas that add steps up to a pass and
// passes up to a visit. None of this runs.
part of visit

// Each of a layer's blocks that was relit is in the masks.
spec fn marks_relit(xs: u32, relit: Masks, a: Grid, b: Grid, layer: Int) -> Bool {
  every spot in 0..256 {
    b.light.of(layer, spot) == a.light.of(layer, spot)
      or (has_bit(xs, spot % 32) and marks(relit, spot))
  }
}

// Each neighbor in another layer that the new light reaches is in the masks.
spec fn marks_spills(reached: Faces, a: Grid, b: Grid, task: Task, layer: Int) -> Bool {
  every spot in 0..256 {
    every face: Face {
      if crosses(spot, face) and spills(a, b, task, layer, spot, face) { reached.has(face, spot) }
    }
  }
}

// A pass's strips so far, the blocks that it relit, and the flanks that those reached.
spec data Progress { visited: u32, relit: Masks, flanks: Masks }

// A block only still needs the task if it did before and wasn't visited, or if it was overtaken.
spec fn Progress.explains_needs(
  self,
  origin: Int,
  a: Grid,
  b: Grid,
  task: Task,
  layer: Int,
) -> Bool {
  every spot in 0..256 {
    if needs(b, task, layer, spot) {
      (needs(a, task, layer, spot) and not has_bit(@visited, spot / 32))
        or (is_target(task, a.blocks.of(layer, spot))
          and is_overtaken(@visited, @relit, @flanks, origin, spot))
    }
  }
}

proof fn escapes_add_up(a: Grid, b: Grid, c: Grid, task: Task, layer: Layer) {
  require layer < layer_limit and a.links == b.links and has_moved(a, b, task, layer)
  require every face: Face { beside(a.links, layer, face) != layer }
  claim every spot in 0..256 {
    every face: Face {
      if crosses(spot, face) and spills(a, c, task, layer, spot, face) {
        spills(a, b, task, layer, spot, face) or spills(b, c, task, layer, spot, face)
      }
    }
  }
}

// Leaving out the neighbors that light can't enter loses none of those that were overtaken.
proof fn targets_stay_overtaken(
  pass: Pass,
  targets: Faces,
  now: Faces,
  origin: StripNumber,
  grid: Grid,
  task: Task,
  layer: Int,
) {
  require every spot in 16..240 {
    flank = if spot % 32 < 16 { spot - 16 } else { spot + 16 }
    marks(targets.flanks, spot) or not is_target(task, grid.blocks.of(layer, flank))
  }

  require every spot in 0..256 {
    marks(now.flanks, spot)
      == (marks(pass.reached.flanks, spot)
        and marks(targets.flanks, spot)
        and marks(pass.relit, spot))
  }

  claim every spot in 0..256 {
    if is_target(task, grid.blocks.of(layer, spot))
        and is_overtaken(pass.visited, pass.relit, pass.reached.flanks, origin, spot) {
      is_overtaken(pass.visited, now.flanks, now.flanks, origin, spot)
    }
  }
}

proof fn overtaken_after_step(
  was: Progress,
  now: Progress,
  origin: StripNumber,
  n: StripNumber,
  step: Step,
) {
  require every m in 0..8 {
    has_bit(now.visited, m) == (has_bit(was.visited, m) or m == n)
  }

  require every m in 0..8 {
    not has_bit(was.visited, m) or place_in_order(m, origin) < place_in_order(n, origin)
  }

  require every m in 0..8 {
    now.relit[m] == if m == n { step.relit } else { was.relit[m] }
  }

  require every m in 0..8 {
    now.flanks[m] == if m == n { step.reached.flanks } else { was.flanks[m] }
  }

  claim every spot in 0..256 {
    if (spot / 32 != n and is_overtaken(was.visited, was.relit, was.flanks, origin, spot))
        or step.upsets(n, spot) {
      is_overtaken(now.visited, now.relit, now.flanks, origin, spot)
    }
  }
}

// Whether a step in strip n has flagged a block in the row to its north or south.
spec fn Step.upsets(self, n: Int, spot: Int) -> Bool {
  opaque

  (spot / 16 == 2 * n - 1 and @flags(:north, (spot + 16) % 32))
    or (spot / 16 == 2 * n + 2 and @flags(:south, (spot - 16) % 32))
}

proof fn step_only_upsets_flanks(
  a: Grid,
  b: Grid,
  task: Task,
  layer: Layer,
  n: StripNumber,
  step: Step,
) {
  require layer < layer_limit and a.links == b.links and identical(a.blocks, b.blocks)
  require every face: Face { beside(a.links, layer, face) != layer }
  require every other: Layer {
    every spot in 0..256 {
      (other == layer and spot / 32 == n) or b.light.of(other, spot) == a.light.of(other, spot)
    }
  }

  require step.is_true_of(a, b, task, layer, n)
  claim every spot in 0..256 {
    if spot / 32 != n and needs(b, other_than(task), layer, spot) {
      needs(a, other_than(task), layer, spot)
    }
  } by {
    new_needs_are_reached(a, b, other_than(task), layer, spot)
  }

  claim every spot in 0..256 {
    if spot / 32 != n and needs(b, task, layer, spot) and not needs(a, task, layer, spot) {
      is_target(task, a.blocks.of(layer, spot)) and step.upsets(n, spot)
    }
  } by {
    new_needs_are_reached(a, b, task, layer, spot)
    prove (spot / 16 == 2 * n - 1 and spills(a, b, task, layer, spot + 16, :north))
      or (spot / 16 == 2 * n + 2 and spills(a, b, task, layer, spot - 16, :south))
  }
}

spec fn Step.flags(self, face: Face, k: Int) -> Bool {
  mask = match face {
    :above => @reached.above
    :below => @reached.below
    :north | :south => @reached.flanks
    else => @reached.ends
  }

  has_bit(@relit, k) and has_bit(mask, k)
}

spec fn Step.is_true_at(self, a: Grid, b: Grid, task: Task, layer: Int, spot: Int, k: Int) -> Bool {
  has_bit(@relit, k) == (a.light.of(layer, spot) != b.light.of(layer, spot))
    and moves(task, a.light.of(layer, spot), b.light.of(layer, spot))
    and not needs(b, task, layer, spot)
    and (not needs(b, other_than(task), layer, spot)
      or if task is :withdraw { @is_too_dark } else { needs(a, :withdraw, layer, spot) })
}

// Whether strip n was repaired from one grid to the next, as this says.
spec fn Step.is_true_of(self, a: Grid, b: Grid, task: Task, layer: Int, n: Int) -> Bool {
  (every spot in 32 * n..32 * n + 32 { @is_true_at(a, b, task, layer, spot, spot % 32) })
    and every spot in 32 * n..32 * n + 32 {
      every face: Face {
        if leaves_strip(spot % 32, face) and spills(a, b, task, layer, spot, face) {
          @flags(face, spot % 32)
        }
      }
    }
}

spec fn leaves_strip(k: Int, face: Face) -> Bool {
  if face == :south { k >= 16 } else { crosses(k, face) }
}

// Whether these are the cells of a layer and of six others that are its neighbors.
spec fn are_around(cells: Cells, grid: Grid) -> Bool {
  layer = cells.own.layer
  layer < layer_limit
    and grid.light.holds_all(cells)
    and cells.above.layer == beside(grid.links, layer, :above)
    and cells.below.layer == beside(grid.links, layer, :below)
    and cells.north.layer == beside(grid.links, layer, :north)
    and cells.south.layer == beside(grid.links, layer, :south)
    and cells.west.layer == beside(grid.links, layer, :west)
    and cells.east.layer == beside(grid.links, layer, :east)
}

spec fn is_setting(setting: Setting, grid: Grid, layer: Int, n: Int) -> Bool {
  every k in 0..32 {
    spot = 32 * n + k
    setting.above[k] == near(grid.light, grid.links, layer, spot, :above)
      and setting.below[k] == near(grid.light, grid.links, layer, spot, :below)
      and setting.flanks[k]
        == near(grid.light, grid.links, layer, spot, if k < 16 { :north } else { :south })
      and (k % 16 != 0 or setting.ends[k] == near(grid.light, grid.links, layer, spot, :west))
      and (k % 16 != 15 or setting.ends[k] == near(grid.light, grid.links, layer, spot, :east))
  }
}

proof fn needs_in_strip(
  grid: Grid,
  layer: Int,
  n: StripNumber,
  light: Strip,
  setting: Setting,
  task: Task,
) {
  require is_setting(setting, grid, layer, n)
  require every k in 0..32 { light[k] == grid.light.of(layer, 32 * n + k) }
  claim every k in 0..32 {
    needs(grid, task, layer, 32 * n + k)
      == is_off(task, grid.blocks.of(layer, 32 * n + k), light[k], setting.around(light, k))
  }
}
