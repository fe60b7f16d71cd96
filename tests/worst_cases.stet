// Runs the worlds that are hardest on the queues, and checks that they settle on the right light.
import blocklight { Column, Light, Material, MaterialId, Position, World }
import random

const air: MaterialId = 0
const stone: MaterialId = 1

fn settle(edit world: World, what: Str) {
  var steps = 0, slowest = 0s
  began = Clock.monotonic()
  while not world.is_settled() {
    start = Clock.monotonic()
    steps += world.update(5000).steps
    slowest = max(slowest, Clock.monotonic() - start)
  }

  ms = (Clock.monotonic() - began).ms()
  Console.print(
    "{what}: {steps.with_commas()} steps in {ms} ms, slowest frame {slowest.micros()} us"
  )
}

fn check(world: World, position: Position, expected: Light) {
  if world.light_at(position) != expected { panic("the light is wrong") }
}

// Rock has a hole for the sun to fall 65,536 blocks through. Only the top block is changed.
fn deepest_shaft() {
  chunks_high = 1 << 12
  var world = World.new([Material.air(), Material.opaque()], chunks_high)
  blocks = List.filled_by(4096 * chunks_high, n => if n % 256 == 0 { air } else { stone })
  world.load_column(Column { x: 0, z: 0 }, blocks)
  settle(edit world, "light a deep shaft")
  check(world, Position { x: 0, y: 0, z: 0 }, Light(15))
  world.set_block(Position { x: 0, y: 16 * chunks_high - 1, z: 0 }, stone)
  settle(edit world, "roof it over")
  check(world, Position { x: 0, y: 0, z: 0 }, Light())
}

// Every material is different, and every block is changed before any of the light can follow.
fn all_different(across: Int) {
  var rng = random.new(1), materials: List<Material> = [Material.air()]
  while materials.size < blocklight.max_materials {
    glass = Material.absorbing(rng.below(2), rng.below(2), rng.below(2), rng.below(2))
    is_lamp = rng.chance(0.002)
    materials.push(if is_lamp { glass.glowing(rng.below(16), rng.below(16), 15) } else { glass })
  }

  var world = World.new(materials, 16)
  for n in 0..across * across {
    blocks = List.filled_by(16 * 4096, _ => u16(rng.below(materials.size)))
    world.load_column(Column { x: n % across, z: n / across }, blocks)
  }

  settle(edit world, "light a world of random glass and lamps")
  each_block(across, position => world.set_block(position, air))
  settle(edit world, "clear all of it")
  each_block(across, position => check(world, position, Light(15)))
}

// A machine takes every step that it can get, while 4,096 columns are loaded around it.
fn blinking_machine() {
  var world =
    World.new([Material.air(), Material.opaque(), Material.opaque().glowing(15, 14, 11)], 16)
  blocks = List.filled_by(16 * 4096, n => if n / 256 < 16 { stone } else { air })
  for n in 0..64 * 64 { world.load_column(Column { x: n % 64, z: n / 64 }, blocks) }

  // An eighth of 5,000 steps lights this much open ground in 1,678 frames, if no lamp is in the
  // way.
  var frames = 0, slowest = 0s
  while world.light_at(Position { x: 1023, y: 16, z: 1023 }) != Light(15) {
    if frames == 2000 { panic("the last column is still dark") }
    for n in 0..32 {
      world.set_block(
        Position { x: 16 * n, y: 30 + n, z: 16 },
        if frames % 2 == 0 { 2 } else { stone },
      )
    }

    start = Clock.monotonic()
    _ = world.update(5000)
    slowest = max(slowest, Clock.monotonic() - start)
    frames += 1
  }

  Console.print("load around a machine: {frames} frames, slowest frame {slowest.micros()} us")
  for n in 0..32 {
    world.set_block(Position { x: 16 * n, y: 30 + n, z: 16 }, air)
  }

  settle(edit world, "take it away")
  for x in 0..1024 { check(world, Position { x, y: 40, z: 16 }, Light(15)) }
}

// 4,096 columns wait to be drawn at once, and a frame takes 64 of their 65,536 chunks.
fn longest_list() {
  var world = World.new([Material.air(), Material.opaque()], 16)
  blocks = List.filled_by(16 * 4096, n => if n / 256 < 16 { stone } else { air })
  for n in 0..64 * 64 { world.load_column(Column { x: n % 64, z: n / 64 }, blocks) }
  var handed = 0, taking = 0s, viewing = 0s, frames = 0
  while handed < 65_536 {
    if frames == 1100 { panic("some chunks haven't been handed over") }
    _ = world.update(5000)
    start = Clock.monotonic()
    chunks = world.take_chunks(Position { x: 0, y: 20, z: 0 }, 64)
    middle = Clock.monotonic()
    for chunk in chunks {
      view = world.view_light(chunk) else panic("a chunk that's handed over is loaded")
      if view[17 * 18 * 18 + 18 + 1] != Light(15) { panic("the light is wrong") }
    }

    taking += middle - start
    viewing += Clock.monotonic() - middle
    handed += chunks.size
    frames += 1
  }

  if not world.take_chunks(Position { x: 0, y: 20, z: 0 }, 1).is_empty() {
    panic("a chunk is handed over twice")
  }

  Console.print("draw 65,536 chunks: {taking / frames} for a take, {viewing / handed} for a view")
}

fn each_block<E>(across: Int, visit: fn(Position) fails E) fails E {
  for y in 0..256 {
    for z in 0..16 * across {
      for x in 0..16 * across { visit(Position { x, y, z }) }
    }
  }
}

fn main() {
  deepest_shaft()
  all_different(8)
  blinking_machine()
  longest_list()
}
