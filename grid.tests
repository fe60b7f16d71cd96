test "a player who keeps walking needs no more memory" {
  var grid = Grid.new([Material.air()], 1)
  ids = List.filled(chunk_volume, u16(0))
  for x in 0..20 {
    _ = grid.add_column(Column { x, z: 0 }, ids)
    if x >= 2 { grid.remove_column(Column { x: x - 2, z: 0 }) }
  }

  expect grid.places.size == 2 + 3
}
