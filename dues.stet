// The terms for claims about a whole world: which blocks touch, and which of them lack their due.
// None of this runs.
import ./blocks { Blocks, Layer, is_open }
import ./grid { ChunkId, Face, Grid, chunk_limit, face_count, layer_limit, void_chunk }
import ./light { Light, dark, lamp_bits, level, sunlight }
import ./lightmap { Lightmap }
import ./material { Around, Material, brightens, due, strands }
import ./visit { Task }

pub spec fn linked(links: [ChunkId], chunk: Int, face: Face) -> Int {
  opaque

  claim 0 <= result < chunk_limit

  at = face_count * chunk + Int(face)
  if 0 <= at < links.size { links[at] } else { void_chunk }
}

// The layer that touches one face of a layer.
pub spec fn beside(links: [ChunkId], layer: Int, face: Face) -> Int {
  y = layer % 16
  match face {
    :above => if y == 15 { 16 * linked(links, layer / 16, :above) } else { layer + 1 }
    :below => if y == 0 { 16 * linked(links, layer / 16, :below) + 15 } else { layer - 1 }
    else => 16 * linked(links, layer / 16, face) + y
  }
}

// The claims' own version of `Face.opposite`.
pub spec fn opposite(face: Face) -> Face {
  match face {
    :above => :below
    :below => :above
    :north => :south
    :south => :north
    :west => :east
    :east => :west
  }
}

// Whether a block's neighbor is in another layer.
pub spec fn crosses(spot: Int, face: Face) -> Bool {
  match face {
    :north => spot < 16
    :south => spot >= 240
    :west => spot % 16 == 0
    :east => spot % 16 == 15
    else => true
  }
}

// Where a block's neighbor is, in its own layer.
pub spec fn next_spot(spot: Int, face: Face) -> Int {
  claim if 0 <= spot < 256 { 0 <= result < 256 }

  match face {
    :north => if spot < 16 { spot + 240 } else { spot - 16 }
    :south => if spot >= 240 { spot - 240 } else { spot + 16 }
    :west => if spot % 16 == 0 { spot + 15 } else { spot - 1 }
    :east => if spot % 16 == 15 { spot - 15 } else { spot + 1 }
    else => spot
  }
}

pub spec fn next_layer(links: [ChunkId], layer: Int, spot: Int, face: Face) -> Int {
  if crosses(spot, face) { beside(links, layer, face) } else { layer }
}

// The light of a block's neighbor.
pub spec fn near(light: Lightmap, links: [ChunkId], layer: Int, spot: Int, face: Face) -> Light {
  light.of(next_layer(links, layer, spot, face), next_spot(spot, face))
}

pub spec fn all_near(light: Lightmap, links: [ChunkId], layer: Int, spot: Int) -> Around {
  Around {
    above: near(light, links, layer, spot, :above),
    below: near(light, links, layer, spot, :below),
    north: near(light, links, layer, spot, :north),
    south: near(light, links, layer, spot, :south),
    west: near(light, links, layer, spot, :west),
    east: near(light, links, layer, spot, :east),
  }
}

// A block needs a withdrawal if it's brighter than its due in any channel, and a spread if darker.
pub spec fn needs(grid: Grid, task: Task, layer: Int, spot: Int) -> Bool {
  needs_in(grid.light, grid.blocks, grid.links, task, layer, spot)
}

pub spec fn needs_in(
  light: Lightmap,
  blocks: Blocks,
  links: [ChunkId],
  task: Task,
  layer: Int,
  spot: Int,
) -> Bool {
  opaque

  is_off(task, blocks.of(layer, spot), light.of(layer, spot), all_near(light, links, layer, spot))
}

pub spec fn is_off(task: Task, material: Material, light: Light, around: Around) -> Bool {
  any c in 0..4 {
    owed = due(material.glow, material.absorbed, around, c)
    if task is :withdraw { level(light, c) > owed } else { level(light, c) < owed }
  }
}

// Whether relighting a block may make work for a neighbor, if light can enter that.
pub spec fn reaches(
  task: Task,
  before: Light,
  after: Light,
  neighbor: Light,
  is_downward: Bool,
) -> Bool {
  opaque

  claim if result { before != after }

  match task {
    :withdraw => strands(before, after, neighbor, is_downward)
    :spread => before != after and brightens(after, neighbor, is_downward)
  }
}

pub spec fn is_target(task: Task, material: Material) -> Bool {
  task is :withdraw or is_open(material)
}

// A withdrawal only lowers levels, and a spread only raises them.
pub spec fn moves(task: Task, before: Light, after: Light) -> Bool {
  if task is :withdraw { is_at_most(after, before) } else { is_at_most(before, after) }
}

pub spec fn is_at_most(a: Light, b: Light) -> Bool {
  level(a, 0) <= level(b, 0)
    and level(a, 1) <= level(b, 1)
    and level(a, 2) <= level(b, 2)
    and level(a, 3) <= level(b, 3)
}

pub spec fn other_than(task: Task) -> Task {
  if task is :withdraw { :spread } else { :withdraw }
}

// Only one layer has been relit, and only in the task's direction.
pub spec fn has_moved(a: Grid, b: Grid, task: Task, layer: Int) -> Bool {
  (every other: Layer {
    every spot in 0..256 {
      other == layer or b.light.of(other, spot) == a.light.of(other, spot)
    }
  })
    and every spot in 0..256 {
      moves(task, a.light.of(layer, spot), b.light.of(layer, spot))
    }
}

// Whether relighting a block, from one grid to the next, reaches the neighbor at one of its faces.
pub spec fn spills(a: Grid, b: Grid, task: Task, layer: Int, spot: Int, face: Face) -> Bool {
  reaches(
    task,
    a.light.of(layer, spot),
    b.light.of(layer, spot),
    near(a.light, a.links, layer, spot, face),
    face == :below,
  )
}

// Whether relighting a block may make work in the next layer.
pub spec fn escapes(a: Grid, b: Grid, task: Task, layer: Int, spot: Int, face: Face) -> Bool {
  crosses(spot, face)
    and spills(a, b, task, layer, spot, face)
    and faces_target(a, task, layer, spot, face)
}

pub spec fn faces_target(grid: Grid, task: Task, layer: Int, spot: Int, face: Face) -> Bool {
  is_target(task, grid.blocks.of(next_layer(grid.links, layer, spot, face), next_spot(spot, face)))
}

// A block that stays as it is only comes to need work if a neighbor's new light reaches it.
pub proof fn new_needs_are_reached(a: Grid, b: Grid, task: Task, layer: Int, spot: Int) {
  require a.light.of(layer, spot) == b.light.of(layer, spot)
  require a.blocks.of(layer, spot) == b.blocks.of(layer, spot)
  require needs(b, task, layer, spot) and not needs(a, task, layer, spot)
  claim is_target(task, a.blocks.of(layer, spot))
  claim any face: Face {
    (was, now) =
      (near(a.light, a.links, layer, spot, face), near(b.light, b.links, layer, spot, face))
    upsets(task, was, now, a.light.of(layer, spot), face == :above)
  }

  (before, after) =
    (all_near(a.light, a.links, layer, spot), all_near(b.light, b.links, layer, spot))
  one_neighbor_upsets(task, a.blocks.of(layer, spot), a.light.of(layer, spot), before, after)
}

pub spec fn upsets(
  task: Task,
  before: Light,
  after: Light,
  neighbor: Light,
  is_downward: Bool,
) -> Bool {
  reaches(task, before, after, neighbor, is_downward) and not moves(other_than(task), before, after)
}

proof fn one_neighbor_upsets(task: Task, material: Material, light: Light, a: Around, b: Around) {
  require is_off(task, material, light, b) and not is_off(task, material, light, a)
  claim is_target(task, material)
  claim upsets(task, a.above, b.above, light, true)
    or upsets(task, a.below, b.below, light, false)
    or upsets(task, a.north, b.north, light, false)
    or upsets(task, a.south, b.south, light, false)
    or upsets(task, a.west, b.west, light, false)
    or upsets(task, a.east, b.east, light, false)
}

pub proof fn same_light_has_same_needs(a: Grid, b: Grid) {
  require a.links == b.links and identical(a.blocks, b.blocks)
  require every layer: Size {
    every spot in 0..256 { a.light.of(layer, spot) == b.light.of(layer, spot) }
  }

  claim every task: Task {
    every layer in 0..layer_limit {
      every spot in 0..256 { needs(a, task, layer, spot) == needs(b, task, layer, spot) }
    }
  }
}

// When a block that's dark, or air in direct sunlight, can lack its due.
pub proof fn in_sun_or_dark(material: Material, around: Around) {
  claim not is_off(:withdraw, material, dark, around)
  claim if is_off(:spread, material, dark, around) {
    material.glow != dark
      or (is_open(material)
        and around
          != Around { above: dark, below: dark, north: dark, south: dark, west: dark, east: dark })
  }

  claim if material == Material.air() and around.above == sunlight {
    not is_off(:withdraw, material, sunlight, around)
      and (not is_off(:spread, material, sunlight, around)
        or is_lamplit(around.below)
        or is_lamplit(around.north)
        or is_lamplit(around.south)
        or is_lamplit(around.west)
        or is_lamplit(around.east))
  }
}

pub spec fn is_lamplit(light: Light) -> Bool { light.bits & lamp_bits != 0 }
