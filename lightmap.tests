test "chunks that are all dark or all sunny take no cells" {
  var map = Lightmap.new()
  map.make_room(100)
  for chunk in 0..50 { map.fill_with_sun(u32(chunk), 0) }
  expect map.of_chunk(49).all(it => it == sunlight) and map.of_chunk(50).all(it => it == dark)
  expect map.cells.size == 2 * chunk_volume
}

test "a chunk reuses another's cells, and gets none of its light" {
  var map = Lightmap.new()
  map.make_room(2)
  map.fill_with_sun(0, 8)
  for layer in [2, 6, 10, 14] {
    map.set_strip(map.sheet(layer), 7, [Light(1, 2, 3, 4); 32])
    map.layer_was_relit(layer)
  }

  map.darken(0)
  dark_layers = each(0, 4, 12, 16)
  map.fill_with_sun(1, dark_layers)
  if is_shared(map.first_cell(16)) { map.unshare(1) }
  for n, light in map.of_chunk(1) {
    expect light == if n / 256 < dark_layers { dark } else { sunlight }
  }

  expect map.cells.size == 3 * chunk_volume
}
