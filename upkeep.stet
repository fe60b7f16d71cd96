// Why each thing that can happen to a grid keeps the two invariants atop backlog.stet. None of this
// runs.
import ./blocks { Layer }
import ./borders { can_leave, has_first_light, only_gains, shares_sun }
import ./dues {
  beside, crosses, escapes, has_moved, is_off, linked, near, needs, new_needs_are_reached,
  next_layer, next_spot, opposite, other_than, upsets,
}
import ./grid {
  ChunkId, Face, Grid, face_count, first_chunk, first_layer, layer_limit, sides, verticals,
  void_chunk,
}
import ./layout { are_mutual, is_sound, joined, joins, link_is_mutual }
import ./light { Light, dark, level, sideways_sun_bits, sunlight }
import ./material { may_be_darker }
import ./queue { Queue }
import ./visit { Task }

// No loaded block is waiting before its chunk has been joined.
pub spec fn has_only_joined(queue: Queue, links: [ChunkId]) -> Bool {
  every layer: Layer {
    layer < first_layer or joined(links, layer / 16) or queue.strips(layer) == 0
  }
}

// A block is its neighbor's neighbor.
pub proof fn there_and_back(links: [ChunkId], layer: Layer, spot: Int, face: Face) {
  require are_mutual(links) and joined(links, layer / 16) and 0 <= spot < 256

  spec other = beside(links, layer, face)
  claim layer < layer_limit and 0 <= other < layer_limit and other != layer
  claim other < first_layer
    or (joined(links, other / 16) and beside(links, other, opposite(face)) == layer)

  claim next_spot(next_spot(spot, face), opposite(face)) == spot
  claim crosses(next_spot(spot, face), opposite(face)) == crosses(spot, face)
}

// Outside the layer that was visited, all new needs are in the strips that the visit passed on.
pub proof fn visit_passes_on(a: Grid, b: Grid, task: Task, own: Layer, onward: [u8; face_count]) {
  require are_mutual(a.links)
    and a.links == b.links
    and identical(a.blocks, b.blocks)
    and own >= first_layer
  require has_moved(a, b, task, own)
  require every spot in 0..256 {
    every face: Face {
      if escapes(a, b, task, own, spot, face) {
        has_bit(onward[Int(face)], next_spot(spot, face) / 32)
      }
    }
  }

  claim every layer: Layer {
    every spot in 0..256 {
      if layer != own and is_new_need(a, b, task, layer, spot) {
        any face: Face {
          beside(a.links, own, face) == layer and has_bit(onward[Int(face)], spot / 32)
        }
      }
    }
  } by {
    face = culprit(a, b, task, layer, spot)
    there_and_back(a.links, layer, spot, face)
    prove crosses(spot, face) and beside(a.links, layer, face) == own
    prove escapes(a, b, task, own, next_spot(spot, face), opposite(face))
  }

  claim every layer: Layer {
    every spot in 0..256 {
      layer == own or not is_new_need(a, b, other_than(task), layer, spot)
    }
  } by {
    there_and_back(a.links, layer, spot, culprit(a, b, other_than(task), layer, spot))
  }
}

pub spec fn is_new_need(a: Grid, b: Grid, task: Task, layer: Int, spot: Int) -> Bool {
  joined(b.links, layer / 16) and needs(b, task, layer, spot) and not needs(a, task, layer, spot)
}

spec fn is_culprit(a: Grid, b: Grid, task: Task, layer: Int, spot: Int, face: Face) -> Bool {
  upsets(
    task,
    near(a.light, a.links, layer, spot, face),
    near(b.light, b.links, layer, spot, face),
    a.light.of(layer, spot),
    face == :above,
  )
}

// The face of a neighbor whose relighting gave a block a new need.
spec fn culprit(a: Grid, b: Grid, task: Task, layer: Int, spot: Int) -> Face {
  opaque

  require a.light.of(layer, spot) == b.light.of(layer, spot)
    and a.blocks.of(layer, spot) == b.blocks.of(layer, spot)
  require needs(b, task, layer, spot) and not needs(a, task, layer, spot)
  claim is_culprit(a, b, task, layer, spot, result)
    and dues.is_target(task, a.blocks.of(layer, spot))

  proof new_needs_are_reached(a, b, task, layer, spot)

  for face in Face.all {
    if is_culprit(a, b, task, layer, spot, face) { return face }
  }

  :east
}

// After a chunk has been joined and given its first light, each new need is for a waiting spread.
pub proof fn joining_is_accounted_for(
  a: Grid,
  middle: Grid,
  b: Grid,
  spreads: Queue,
  chunk: ChunkId,
  sunny: u16,
  task: Task,
) {
  require is_sound(a) and are_mutual(b.links) and joins(a.links, b.links, chunk)
  require identical(a.blocks, b.blocks)
    and identical(a.light, middle.light)
    and has_first_light(middle, b, spreads, chunk, sunny)
  claim every layer: Layer {
    every spot in 0..256 {
      if layer / 16 != chunk and is_new_need(a, b, task, layer, spot) {
        task is :spread and spreads.has(layer, spot)
      }
    }
  } by {
    face = culprit(a, b, task, layer, spot)
    there_and_back(a.links, layer, spot, face)
    there_and_back(b.links, layer, spot, face)
    (other, at) = (beside(b.links, layer, face), next_spot(spot, face))
    prove other == beside(a.links, layer, face)
      or (other / 16 == chunk and beside(a.links, layer, face) / 16 == void_chunk)
    prove crosses(spot, face)
      and other / 16 == chunk
      and near(a.light, a.links, layer, spot, face) == dark
    prove has_bit(sunny, other % 16) and b.light.of(other, at) == sunlight
    sun_upsets(task, a.light.of(layer, spot))
  }
}

proof fn sun_upsets(task: Task, light: Light) {
  claim if upsets(task, dark, sunlight, light, false) {
    task is :spread and light.bits < sideways_sun_bits
  }
}

proof fn darkness_upsets(task: Task, was: Light, light: Light) {
  claim if upsets(task, was, dark, light, false) {
    task is :withdraw and was != dark and light != dark and light != sunlight
  }
}

// All that a column may have lit is waiting.
pub spec fn can_all_leave(grid: Grid, withdrawals: Queue, bottom: Int, end: Int) -> Bool {
  every layer in 16 * bottom..16 * end {
    every spot in 0..256 {
      every face in sides { can_leave(grid, withdrawals, layer, spot, face) }
    }
  }
}

// After a column has been removed, each new need is for a waiting withdrawal.
pub proof fn leaving_is_accounted_for(
  a: Grid,
  b: Grid,
  withdrawals: Queue,
  bottom: ChunkId,
  task: Task,
) {
  spec end = bottom + a.chunks_high

  require is_sound(a) and b.is_without(a, bottom) and can_all_leave(a, withdrawals, bottom, end)
  require every chunk: Size {
    every face in verticals {
      if chunk >= first_chunk and bottom <= linked(a.links, chunk, face) < end {
        bottom <= chunk < end
      }
    }
  }

  claim every layer: Layer {
    every spot in 0..256 {
      if is_new_need(a, b, task, layer, spot) { task is :withdraw and withdrawals.has(layer, spot) }
    }
  } by {
    face = culprit(a, b, task, layer, spot)
    there_and_back(a.links, layer, spot, face)
    (other, at) = (beside(a.links, layer, face), next_spot(spot, face))
    prove if bottom <= other / 16 < end {
      face.is_side and beside(b.links, layer, face) / 16 == void_chunk
    } else {
      beside(b.links, layer, face) == other
    }

    prove crosses(spot, face)
      and bottom <= other / 16 < end
      and near(b.light, b.links, layer, spot, face) == dark
    prove can_leave(a, withdrawals, other, at, opposite(face))
    darkness_upsets(task, a.light.of(other, at), a.light.of(layer, spot))
  }
}

// A block's new material only gives needs to that block, and only those that it's tested for.
pub proof fn setting_is_accounted_for(a: Grid, b: Grid, own: Layer, at: Int, task: Task) {
  require a.links == b.links and identical(a.light, b.light)
  require every layer: Layer {
    every spot in 0..256 {
      (layer == own and spot == at) or a.blocks.of(layer, spot) == b.blocks.of(layer, spot)
    }
  }

  spec from = a.blocks.of(own, at)
  spec to = b.blocks.of(own, at)
  claim every layer: Layer {
    every spot in 0..256 {
      if is_new_need(a, b, task, layer, spot) {
        layer == own
          and spot == at
          and if task is :withdraw { may_be_darker(to, from) } else { may_be_darker(from, to) }
      }
    }
  } by {
    (own_light, around) = (a.light.of(layer, spot), dues.all_near(a.light, a.links, layer, spot))
    prove is_off(task, b.blocks.of(layer, spot), own_light, around)
      and not is_off(task, a.blocks.of(layer, spot), own_light, around)
  }
}

pub proof fn loading_adds_no_needs(a: Grid, b: Grid, task: Task) {
  require b.keeps_lit_world(a) and are_mutual(b.links)
  claim every layer: Layer {
    every spot in 0..256 { not is_new_need(a, b, task, layer, spot) }
  }
}
