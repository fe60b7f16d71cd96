// A corridor of air, one block high, with a shaft at one end and a red lamp at the other.
test "the plain version agrees with a scene that was worked out by hand" {
  kinds = [Kind {}, Kind { absorbed: [15; 4] }, Kind { glow: [0, 3, 0, 0], absorbed: [15; 4] }]
  var scene = Scene.unloaded(5, 3, kinds)
  for x in 0..5 {
    for y in 0..3 {
      scene.blocks[scene.index(x, y, 0)] = if x == 0 or y == 0 { 0 } else { 1 }
    }
  }

  scene.blocks[scene.index(4, 0, 0)] = 2
  (sky, red) = (scene.levels(0), scene.levels(1))
  expect List.filled_by(5, x => sky[scene.index(x, 0, 0)]) == [15, 14, 13, 12, 0]
  expect List.filled_by(5, x => red[scene.index(x, 0, 0)]) == [0, 0, 1, 2, 3]
  expect sky[scene.index(1, 1, 0)] == 0 and sky[scene.index(0, 0, 1)] == 0
}
