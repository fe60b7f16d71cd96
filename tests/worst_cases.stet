// Runs the worlds that are hardest on the queues, and checks that they settle on the right light.
import blocklight { Column, Light, Material, MaterialId, Position, World }
import random

const air: MaterialId = 0
const stone: MaterialId = 1

fn settle(edit world: World, what: Str) {
  var steps = 0, slowest = 0s
  began = Clock.monotonic()
  while not world.is_settled() {
    start = Clock.monotonic()
    steps += world.update(5000).steps
    slowest = max(slowest, Clock.monotonic() - start)
  }

  ms = (Clock.monotonic() - began).ms()
  Console.print(
    "{what}: {steps.with_commas()} steps in {ms} ms, slowest frame {slowest.micros()} us"
  )
}

fn check(world: World, position: Position, expected: Light) {
  if world.light_at(position) != expected { panic("the light is wrong") }
}

// Rock has a hole for the sun to fall 65,536 blocks through. Only the top block is changed.
fn deepest_shaft() {
  chunks_high = 1 << 12
  var world = World.new([Material.air(), Material.opaque()], chunks_high)
  blocks = List.filled_by(4096 * chunks_high, n => if n % 256 == 0 { air } else { stone })
  world.load_column(Column { x: 0, z: 0 }, blocks)
  settle(edit world, "light a deep shaft")
  check(world, Position { x: 0, y: 0, z: 0 }, Light(15))
  world.set_block(Position { x: 0, y: 16 * chunks_high - 1, z: 0 }, stone)
  settle(edit world, "roof it over")
  check(world, Position { x: 0, y: 0, z: 0 }, Light())
}

// Every material is different, and every block is changed before any of the light can follow.
fn all_different(across: Int) {
  var rng = random.new(1), materials: List<Material> = [Material.air()]
  while materials.size < blocklight.max_materials {
    glass = Material.absorbing(rng.below(2), rng.below(2), rng.below(2), rng.below(2))
    is_lamp = rng.chance(0.002)
    materials.push(if is_lamp { glass.glowing(rng.below(16), rng.below(16), 15) } else { glass })
  }

  var world = World.new(materials, 16)
  for n in 0..across * across {
    blocks = List.filled_by(16 * 4096, _ => u16(rng.below(materials.size)))
    world.load_column(Column { x: n % across, z: n / across }, blocks)
  }

  settle(edit world, "light a world of random glass and lamps")
  each_block(across, position => world.set_block(position, air))
  settle(edit world, "clear all of it")
  each_block(across, position => check(world, position, Light(15)))
}

fn each_block<E>(across: Int, visit: fn(Position) fails E) fails E {
  for y in 0..256 {
    for z in 0..16 * across {
      for x in 0..16 * across { visit(Position { x, y, z }) }
    }
  }
}

fn main() {
  deepest_shaft()
  all_different(8)
}
