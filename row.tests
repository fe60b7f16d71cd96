fn is_nowhere_brighter(a: Row, b: Row) -> Bool {
  every x in 0..16 { minus(a[x], b[x]) == dark }
}

test "withdrawing only dims a row, and leaves no block above its due" (row: Row, setting: Setting) {
  (after, is_too_dark) = withdraw(row, setting)
  expect is_nowhere_brighter(after, row) and is_nowhere_brighter(after, dues(after, setting))
  expect is_too_dark == (after != dues(after, setting))
}

test "a row ends up with the same light, whatever it had before" (row: Row, setting: Setting) {
  (after, _) = withdraw(row, setting)
  expect spread(after, setting) == spread([dark; 16], setting)
}
