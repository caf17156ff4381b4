import ./plain_cells

test "two colors are as far apart as in the plain version" (a: Color, b: Color) {
  expect squared_distance(a, b) == plain_cells.squared_distance(a, b)
}
