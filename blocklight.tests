// Looks inside a World between its calls, for a fault that a later repair might happen to hide.
import ./blocks { Layer }
import ./grid { Face, lowest_layer, void_chunk }
import ./light { dark, sunlight }
import ./material { Around }
import ./queue { Queue }
import ./reference { light_among, minus }
import ./tests/games { Board, Game }

// All that's known of one layer. The strips are those that its queues would really hand out.
data Snapshot {
  light: List<Light>,
  ids: List<MaterialId> = [],
  is_joined: Bool = false,
  withdrawals: u8 = 0,
  spreads: u8 = 0,
}

// A column's x, a block's y and a column's z. Neighbors are found by these, and not by the links.
type Place = (Int, Int, Int)

fn drained(take queue: Queue) -> Map<Layer, u8> {
  var strips = Map<Layer, u8>()
  while queue.first() is some(waiting) {
    expect waiting.strips != 0 and not strips.has(waiting.layer)
    strips[waiting.layer] = waiting.strips
    queue.set_first(0)
  }

  strips
}

fn World.loaded_chunks(self) -> List<u32> {
  List.filled_by(@grid.places.size, id => u32(id)).filter(id => @grid.find(@grid.places[id]) == id)
}

fn World.layer_light(self, layer: Layer) -> [Light] {
  @grid.light.of_chunk(u32(layer >> 4)).chunk(layer & 15, 256)
}

// Remembers the last look, so that it only has to judge the layers near a difference.
type Audit { snapshots: Map<Place, Snapshot> = Map() }

// Reading the ids is slow, and only `has_new_blocks` does it.
fn Audit.check(edit self, world: World, has_new_blocks: Bool) {
  backlog = world.repair.backlog
  var withdrawals = drained(backlog.queue(:withdrawals)), spreads = drained(backlog.queue(:spreads))
  for queue in [backlog.queue(:refills), backlog.queue(:first_spreads)] {
    for layer, strips in drained(queue) { spreads.get_or_insert(layer, 0) |= strips }
  }

  var before = replace(edit @snapshots, Map()), changed = List<Place>()
  for chunk in world.loaded_chunks() {
    Chunk { x, y, z } = world.grid.places[chunk]
    for layer in lowest_layer(chunk)..lowest_layer(chunk + 1) {
      place = (x, 16 * y + (layer & 15), z)
      last = before.swap_remove(place) else Snapshot { light: [] }
      snapshot = Snapshot {
        light: world.layer_light(layer),
        ids: if has_new_blocks {
          List.filled_by(256, spot => world.grid.blocks.id(layer, spot))
        } else {
          copy last.ids
        },
        is_joined: world.grid.is_joined(chunk),
        withdrawals: withdrawals.swap_remove(layer) else 0,
        spreads: spreads.swap_remove(layer) else 0,
      }

      if snapshot != last {
        changed.push(place)
        check_shortcuts(world.grid, layer, snapshot)
      }

      @snapshots[place] = snapshot
    }
  }

  // Nothing waits outside the loaded world, and the void and the sky are as they began.
  expect withdrawals.is_empty() and spreads.is_empty()
  expect world.grid.light.of_chunk(void_chunk).all(it => it == dark)
  expect world.grid.light.of_chunk(void_chunk + 1).all(it => it == sunlight)

  var near = Set<Place>()
  for (x, y, z) in changed + before.keys() {
    near.extend([(x, y - 1, z), (x, y + 1, z)])
    for face in Face.all { near.add((x + face.dx, y, z + face.dz)) }
  }

  for place in near { @check_dues(world, place) }
}

fn check_shortcuts(grid: Grid, layer: Layer, snapshot: Snapshot) {
  (summary, bit) = (grid.light.summary(u32(layer >> 4)), u16(1) << (layer & 15))
  if summary.sunny & bit != 0 { expect snapshot.light.all(it => it == sunlight) }
  if summary.lit & bit == 0 or not snapshot.is_joined {
    expect snapshot.light.all(it => it == dark)
  }

  if not snapshot.is_joined { expect snapshot.withdrawals | snapshot.spreads == 0 }

  (open, special) = (grid.blocks.open(layer), grid.blocks.special(layer))
  for spot, id in snapshot.ids {
    (material, n, block) = (grid.blocks.materials[id], spot >> 5, u32(1) << (spot & 31))
    is_opaque = material.absorbed.bits == 0xffff
    is_plain = material.glow == dark and (is_opaque or material.absorbed == dark)
    expect (open[n] & block == 0) == is_opaque and (special[n] & block == 0) == is_plain
  }
}

const dark_layer = List.filled(256, dark)
const sunny_layer = List.filled(256, sunlight)

fn Audit.light_of(self, world: World, place: Place) -> [Light] {
  if @snapshots.get(place) is some(snapshot) { return snapshot.light }
  if place.1 == 16 * world.grid.chunks_high { sunny_layer } else { dark_layer }
}

// Checks the two invariants atop backlog.stet in one layer.
fn Audit.check_dues(self, world: World, place: Place) {
  snapshot = @snapshots.get(place) else return
  if not snapshot.is_joined { return }
  ((x, y, z), own) = (place, snapshot.light[..])
  (above, below) = (@light_of(world, (x, y + 1, z)), @light_of(world, (x, y - 1, z)))
  (north, south) = (@light_of(world, (x, y, z - 1)), @light_of(world, (x, y, z + 1)))
  (west, east) = (@light_of(world, (x - 1, y, z)), @light_of(world, (x + 1, y, z)))
  for spot, id in snapshot.ids {
    due = light_among(world.grid.blocks.materials[id], Around {
      above: above[spot],
      below: below[spot],
      north: if spot < 16 { north[spot + 240] } else { own[spot - 16] },
      south: if spot >= 240 { south[spot - 240] } else { own[spot + 16] },
      west: if spot & 15 == 0 { west[spot + 15] } else { own[spot - 1] },
      east: if spot & 15 == 15 { east[spot - 15] } else { own[spot + 1] },
    })

    if own[spot] == due { continue }
    strip = u8(1) << (spot >> 5)
    expect minus(own[spot], due) == dark or snapshot.withdrawals & strip != 0
    expect minus(due, own[spot]) == dark or snapshot.spreads & strip != 0
  }
}

test "partway through a repair, each block that lacks its due is waiting for it" (seed: Int) {
  set_time_limit(120s)
  var game = Game.new(Board.random(seed), seed), audit = Audit {}
  game.update([0, 200, 1000, 100_000][seed & 3])
  for _ in 0..40 {
    game.play_a_move()
    audit.check(game.world, has_new_blocks: true)
    for allowance in [1, 1, 5, 40] {
      game.update(allowance)
      audit.check(game.world, has_new_blocks: false)
    }
  }
}
