// Works on a row of 16 blocks along x at once. Their light is 32 bytes, which is one vector.
import ./light { Light, choose, dark, faded, minus }
import ./material { Around, Material, falling, light_among }

pub type Row = [Light; 16]

// All that decides a row's light: its materials, the four rows beside it and a block at each end.
pub data Setting {
  materials: [Material; 16],
  above: Row,
  below: Row,
  north: Row,
  south: Row,
  west: Light,
  east: Light,
}

// Returns each block's *due*, which is the light that the rule gives it from its neighbors' light.
inline fn dues(row: Row, setting: Setting) -> Row {
  var west = row, east = row, result = row
  for x in 0..16 {
    west[x] = if x == 0 { setting.west } else { row[x - 1] }
  }

  for x in 0..16 {
    east[x] = if x == 15 { setting.east } else { row[x + 1] }
  }

  for x in 0..16 {
    around = Around {
      above: setting.above[x],
      below: setting.below[x],
      north: setting.north[x],
      south: setting.south[x],
      west: west[x],
      east: east[x],
    }

    result[x] = light_among(setting.materials[x], around)
  }

  result
}

// Raises every block to its due, and lets that light run along the row. No block may start out
// brighter than its due.
pub inline fn spread(start: Row, setting: Setting) -> Row {
  var row = start
  loop {
    next = dues(row, setting)
    if is_same(next, row) { return row }
    row = next
  }
}

// Puts out the channels in which a block is brighter than its due, until there are none. A block
// that has another way to get its light keeps it. Also says whether any block is left darker than
// its due.
pub inline fn withdraw(start: Row, setting: Setting) -> (Row, Bool) {
  var row = start
  loop {
    due = dues(row, setting)

    // The due may itself be old light, reflected by a neighbor. Dropping just that far would have
    // the two count each other down, so only the block's own glow is kept.
    var next = row
    for x in 0..16 {
      next[x] = choose(minus(row[x], due[x]), setting.materials[x].glow, row[x])
    }

    if is_same(next, row) { return (row, not is_same(row, due)) }
    row = next
  }
}

// Returns a's levels where they differ from b's, and 0 elsewhere.
pub inline fn where_different(a: Row, b: Row) -> Row {
  var result = a
  for x in 0..16 {
    result[x] = choose(Light { bits: a[x].bits ^ b[x].bits }, a[x], dark)
  }

  result
}

// Returns a bit for each block that has any light.
pub inline fn lit_blocks(row: Row) -> u16 {
  var bits: u16 = 0
  for x in 0..16 {
    bits |= if row[x].bits != 0 { u16(1) << x } else { 0 }
  }

  bits
}

// Says which of a row's six neighbors, in the order of Face, have a block that passes a test
// against what this light would send it.
pub inline fn faces_where(row: Row, setting: Setting, test: fn(Light, Light) -> Bool) -> [Bool; 6] {
  var above: u16 = 0, below: u16 = 0, north: u16 = 0, south: u16 = 0
  for x in 0..16 { above |= u16(test(faded(row[x]), setting.above[x])) }
  for x in 0..16 { below |= u16(test(falling(row[x]), setting.below[x])) }

  for x in 0..16 { north |= u16(test(faded(row[x]), setting.north[x])) }
  for x in 0..16 { south |= u16(test(faded(row[x]), setting.south[x])) }
  (west, east) = (test(faded(row[0]), setting.west), test(faded(row[15]), setting.east))
  [above != 0, below != 0, north != 0, south != 0, west, east]
}

pub inline fn is_same(a: Row, b: Row) -> Bool {
  var difference: u16 = 0
  for x in 0..16 { difference |= a[x].bits ^ b[x].bits }
  difference == 0
}
