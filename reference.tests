import ./light { dark, sunlight }

const night = Around { above: dark, below: dark, north: dark, south: dark, west: dark, east: dark }

test "air takes the brightest neighbor in each channel, less one" {
  around = Around { ..night, below: Light(red: 9, green: 2), east: Light(sky: 4, green: 7) }
  expect light_among(Material.air(), around) == Light(3, 8, 6, 0)
}

test "only full sunlight from above keeps its level" {
  air = Material.air()
  expect light_among(air, Around { ..night, above: Light(15, 15) }) == Light(15, 14)
  expect light_among(air, Around { ..night, above: Light(14) }) == Light(13)
  expect light_among(air, Around { ..night, below: sunlight, west: sunlight }) == Light(14)
}

test "red glass passes red, and water dims the sun" {
  white = Around { ..night, north: Light(0, 12, 12, 12) }
  expect light_among(Material.absorbing(green: 15, blue: 4), white) == Light(0, 11, 0, 7)
  expect light_among(Material.absorbing(sky: 2), Around { ..night, above: sunlight }) == Light(13)
}

test "an opaque lamp has its own glow and nothing else" {
  lamp = Material.opaque().glowing(red: 14, blue: 3)
  expect light_among(lamp, Around { ..night, above: Light(15, 15, 15, 15) }) == Light(0, 14, 0, 3)
}

test "a level that's subtracted away doesn't borrow from the next" {
  expect minus(Light(9, 2, 8, 0), Light(1, 15, 7, 1)) == Light(8, 0, 1, 0)
}

test "two lights mix level by level" {
  expect brighter(Light(8, 7, 0, 15), Light(7, 8, 3, 15)) == Light(8, 8, 3, 15)
}
