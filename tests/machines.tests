// A change gets its light while a machine runs more than two columns away.
import blocklight { Column, Light, Position, Region, World }
import ./flats { chunk, flat, lamp, no_land, torch }
import ./scenes { air, at, each_block_in, settle, stone }

const player = at(8, 16, 8)

// Flat land that's three columns wide, from x = -1, with blocks that switch before each update.
type Works { world: World, machine: List<Position>, is_on: Bool = false }

fn Works.new(last_x: Int, machine: [Position]) -> Works {
  var world = no_land(invisible: air)
  for x in -1..=last_x {
    for z in -1..=1 { world.load_column(Column { x, z }, flat) }
  }

  for block in machine { world.set_block(block, stone) }
  _ = settle(edit world)
  _ = world.take_chunks(player, 1000)
  Works { world, machine }
}

fn Works.update(edit self, allowance: Size) {
  @is_on = not @is_on
  for block in @machine {
    @world.set_block(block, if @is_on { lamp } else { stone })
  }

  _ = @world.update(allowance)
}

test "a torch is lit and drawn while 1,024 far lamps blink" {
  machine = List.filled_by(1024, n => at(160 + 32 * (n / 256), 20 + n / 8 % 32, 2 * (n % 8)))
  var works = Works.new(17, machine), is_handed_over = false
  for _ in 0..20 { works.update(500) }
  works.world.set_block(player, torch)
  for updates in 1..=2000 {
    works.update(500)
    if works.world.take_chunks(player, 4).has(chunk(0, 1, 0)) { is_handed_over = true }
    if updates == 200 {
      expect works.world.light_at(at(8, 16, 12)) == Light(15, 10, 5, 0)
    }
  }

  expect is_handed_over and not works.is_on
  works.world.set_block(player, air)
  _ = settle(edit works.world)
  each_block_in(Region { low: at(-16, 0, -16), high: at(287, 63, 31) }, block => {
    expect works.world.light_at(block) is some(light) and light == Light(light.sky())
  })
}

test "an allowance of 1 lights a torch and puts it out, while lamps in one layer blink" {
  var works = Works.new(4, List.filled_by(each(1, 2, 8), n => at(48, 16, 2 * n)))
  for _ in 0..20 { works.update(1) }
  for (id, light) in [(torch, Light(15, 10, 5, 0)), (air, Light(15))] {
    works.world.set_block(player, id)
    for _ in 0..20_000 { works.update(1) }
    expect works.world.is_ready(chunk(0, 1, 0)) and works.world.light_at(at(8, 16, 12)) == light
  }
}
