// The light that a chunk is drawn with.
import blocklight { Column, Light }
import ./flats { chunk, flat, no_land, the_nine_lit, torch }
import ./games { Board, Game }
import ./scenes { at, settle }

test "a view's light is listed by x, then z, then y, with the sun above loaded columns" {
  var world = the_nine_lit()
  world.set_block(at(16, 16, 8), torch)
  _ = settle(edit world)
  expect world.view_light(chunk(0, 1, 0)) is some(middle)
    and middle.size == 5832
    and middle[503] == Light(15, 14, 9, 3)
    and middle[502] == Light(15, 13, 8, 2)
    and middle[0] == Light()
  expect world.view_light(chunk(1, 3, 1)) is some(corner)
    and corner[5812] == Light(15)
    and corner[5831] == Light()
}

test "a chunk that isn't loaded has no view" {
  far = chunk(Int.max_value(), 1, Int.min_value())
  expect the_nine_lit().view_light(each(chunk(2, 1, 0), chunk(0, 4, 0), chunk(0, -1, 0), far))
    is none
}

test "the sun is above a column that has no light yet" {
  var world = no_land()
  world.load_column(Column { x: 0, z: 0 }, flat)
  expect world.view_light(chunk(0, 3, 0)) is some(view)
    and view.count(light => light != Light()) == 256
    and view[17 * 324 + 18 + 1] == Light(15)
}

test "a view has each block's light as it is now, even partway through a repair" (seed: Int) {
  var game = Game.new(Board.random(seed), seed)
  for _ in 0..30 { game.play_a_move() }
  (corner, n) = (game.board.corner, seed.floor_mod(27))
  (x, y, z) = (n % 3, n / 9, n / 3 % 3)
  view = game.world.view_light(chunk(corner.x + x, y, corner.z + z))
  expect (view is not none) == game.world.is_loaded(Column { x: corner.x + x, z: corner.z + z })
  lights = view else return
  for index, light in lights {
    block = at(16 * x - 1 + index % 18, 16 * y - 1 + index / 324, 16 * z - 1 + index / 18 % 18)
    expect light == game.light_in_view(block)
  }
}
