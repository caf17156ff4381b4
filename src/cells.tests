import ./taps

const a4 = Sheet { width: 2480, height: 3508 }

test "a cell is half a millimeter, or the next whole pixel" {
  (pixels, side) = each((150, 1), (500, 1), (501, 2), (2949, 6), (5899, 12))
  expect Cells.of(a4, Scale { pixels })?.side == side
}

test "a page that's tiny, or narrower than a cell, has no cells" {
  expect Cells.of(a4, Scale { pixels: 149 }) is none
  expect Cells.of(Sheet { ..a4, width: 11 }, Scale { pixels: 2949 }) is none
  expect Cells.of(Sheet { ..a4, width: 12 }, Scale { pixels: 2949 })?.columns == 1
}

test "a value slides over the square around it, and not into the next row" (radius: u8) {
  cells = Cells { scale: Scale { pixels: 500 }, side: 1, columns: 56, rows: 9 }
  (column, row, reach) = (each(0, 20, 55), each(0, 4, 8), Int(radius % margin))
  var map = List.filled(cells.map_size(), u8(0))
  map[cells.index(column, row)] = 7
  slid = cells.slide(map, reach, taps.highest)
  for y in 0..cells.rows {
    for x in 0..cells.columns {
      expect (slid[cells.index(x, y)] == 7) == (max((x - column).abs(), (y - row).abs()) <= reach)
    }
  }
}
