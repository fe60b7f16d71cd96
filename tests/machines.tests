// A change gets its light while a machine runs more than two columns away.
import blocklight { Column, Light, Position, Region }
import random { Rng }
import ./blinkers { BlinkingLand }
import ./flats { candle, chunk, flat, lamp, no_land, torch }
import ./scenes { air, at, each_block_in, settle, stone }

const player = at(8, 16, 8)

// It's three columns wide, from x = -1, and has been drawn.
fn long_land(last_x: Int, machine: [Position]) -> BlinkingLand {
  var land =
    BlinkingLand.new(Column { x: -1, z: -1 }, Column { x: last_x, z: 1 }, machine, invisible: air)
  _ = land.world.take_chunks(player, 1000)
  land
}

test "a torch is lit and drawn while 1,024 far lamps blink" {
  machine = List.filled_by(1024, n => at(160 + 32 * (n / 256), 20 + n / 8 % 32, 2 * (n % 8)))
  var land = long_land(17, machine), is_handed_over = false
  land.play(20, 500)
  land.world.set_block(player, torch)
  var updates = 0
  while updates < 200 or not is_handed_over or land.is_on {
    updates += 1
    _ = land.update(500)
    if land.world.take_chunks(player, 4).has(chunk(0, 1, 0)) { is_handed_over = true }
    if updates == 200 {
      expect land.world.light_at(at(8, 16, 12)) == Light(15, 10, 5, 0)
    }

    expect updates <= 2000
  }

  land.world.set_block(player, air)
  _ = settle(edit land.world)
  each_block_in(Region { low: at(-16, 0, -16), high: at(287, 63, 31) }, block => {
    expect land.world.light_at(block) is some(light) and light == Light(light.sky())
  })
}

test "an allowance of 1 lights a torch and puts it out, while lamps in one layer blink" {
  var land = long_land(4, List.filled_by(each(1, 2, 8), n => at(48, 16, 2 * n)))
  land.play(20, 1)
  for (id, light) in [(torch, Light(15, 10, 5, 0)), (air, Light(15))] {
    land.world.set_block(player, id)
    land.play(20_000, 1)
    expect land.world.is_ready(chunk(0, 1, 0)) and land.world.light_at(at(8, 16, 12)) == light
  }
}

// A block in a box whose lowest corner is given.
fn any_block(edit rng: Rng, low: Position, sides: [Int; 3]) -> Position {
  at(low.x + rng.below(sides[0]), low.y + rng.below(sides[1]), low.z + rng.below(sides[2]))
}

test "with any allowance, any change gets its final light while any far machine runs" (seed: Int) {
  set_time_limit(120s)
  var rng = random.new(seed), world = no_land()
  for n in 0..36 {
    world.load_column(Column { x: n % 6 - 1, z: n / 6 - 1 }, flat)
  }

  ids = [air, stone, lamp, torch, candle]
  spots = List.filled_by(1 + rng.below(4), _ => any_block(edit rng, at(0, 14, 0), [16, 40, 16]))
  for block in spots { world.set_block(block, ids[rng.below(5)]) }

  // The machine begins three columns away, and each of its blocks has its own two ids and period.
  corner = [at(48, 16, 0), at(0, 16, 48), at(48, 16, 48)][rng.below(3)]
  sides = [[1, 16][rng.below(2)], [1, 3, 40][rng.below(3)], 16]
  machine = List.filled_by([1, 3, 10, 40][rng.below(4)], _ => {
    pair = [ids[rng.below(5)], ids[rng.below(5)]]
    (any_block(edit rng, corner, sides), pair, [1, 1, 2, 7][rng.below(4)])
  })

  // It may keep loading a column afresh, too.
  reloaded = Column { x: corner.column().x + 1, z: corner.column().z + 1 }
  reload_period = [3, 50, 1 << 30][rng.below(3)]
  (allowance, start) = ([1, 2, 7, 8, 9, 64, 500][rng.below(7)], rng.below(50))
  _ = settle(edit world)
  var time = 0
  while time <= start or not world.is_ready(chunk(0, 1, 0)) {
    if (time - start) * allowance > 300_000 { panic("the chunk still isn't ready") }
    if time == start {
      for block in spots { world.set_block(block, ids[rng.below(5)]) }
    }

    time += 1
    for (block, pair, period) in machine { world.set_block(block, pair[time / period % 2]) }
    if time % reload_period == 0 {
      world.unload_column(reloaded)
      world.load_column(reloaded, flat)
    }

    _ = world.update(allowance)
  }

  views = List.filled_by(4, y => world.view_light(chunk(0, y, 0)))
  _ = settle(edit world)
  for y, view in views { expect world.view_light(chunk(0, y, 0)) == view }
}
