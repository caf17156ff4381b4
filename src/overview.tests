import ./cells { Scale }
import ./color { Color, neutral }
import ./picture { Picture }
import ./plain_cells { Cell }
import ./samples { leaf, mango, painted }

fn overview_of(page: Picture, side: Int) -> Overview? {
  var maker = OverviewMaker(try Cells.of(page.sheet, Scale { pixels: 500 * side }))
  for row in page.rgb.chunks(3 * page.sheet.width) { maker.add_row(row) }
  maker.finish()
}

fn Overview.cell(self, column: Int, row: Int) -> Cell {
  at = @cells.index(column, row)
  Cell {
    color: Color.unpacked(@colors.load_le32(4 * at)),
    roughest: @roughest[at],
    calmest: @calmest[at],
  }
}

test "a flat page keeps its exact color, at any size of cell" (color: Color) {
  side = each(1, 2, 6, 12, 47)
  view = overview_of(painted(2 * side, 2 * side, (_, _) => color), side) else panic("it has a cell")
  expect view.cell(0, 0) == Cell { color, roughest: 0, calmest: 0 }
}

test "stripes that repeat within a cell's side leave little of themselves in its color" {
  period = each(2..=6)
  page = painted(72, 12, (x, _) => neutral(if x % period == 0 { 240 } else { 0 }))
  view = overview_of(page, 6) else panic("it has cells")
  for column in 0..view.cells.columns {
    cell = view.cell(column, 0)
    expect (Int(cell.color.red) - 240 / period).abs() <= 8
    expect (cell.roughest, cell.calmest) == (240, 240)
  }
}

type CellSide = Int where 1 <= it <= 7

test "each cell is the plain version's, and the margin repeats the nearest color" (
  side: CellSide,
  is_wide: Bool,
  extra: u8,
  seed: u32,
) {
  set_time_limit(120s)

  // A wide page has two strips. The drawing has rows that repeat, and the sky has flat ones.
  (width, height) = if is_wide { (66 * side, 3 * side) } else { (4 * side, 12 * side) }
  size = (width + extra % 8, height + extra / 32)
  sky = painted(size.0, size.1, (x, y) => {
    if x * y == seed % 200 { mango } else { Color { ..leaf, blue: u8(y / 2) } }
  })

  for page in [samples.noise(size.0, size.1, seed), samples.drawing(size.0, size.1, seed), sky] {
    view = overview_of(page, side) else panic("it has cells")
    (columns, rows) = (view.cells.columns, view.cells.rows)
    for row in 0..rows {
      for column in 0..columns {
        expect view.cell(column, row) == plain_cells.cell(page, side, column, row)
      }
    }

    for (column, row) in [(-margin, -margin), (columns + margin - 1, rows + margin - 1), (1, -1)] {
      nearest = view.cell(column.clamp(0, columns - 1), row.clamp(0, rows - 1))
      expect view.cell(column, row) == Cell { ..nearest, roughest: 0, calmest: 0 }
    }
  }
}
