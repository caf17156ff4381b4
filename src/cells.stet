// Lengths on a page, and maps of it that have a value for each square of about half a millimeter.
import ./picture { Sheet, Side }
import ./taps { lanes, spaced }

// A page is taken to be as large as A4, which has the area of a square of 250 mm. `pixels` is the
// side of that square.
pub data Scale { pixels: Size }

const millimeters_per_side = 250

// Under this, 5 mm is less than 3 pixels, and there's nothing to see but the pixels themselves.
const tiny_below = 150

// A map has this many spare cells on every side, so that looking around a cell needs no test.
pub const margin = 4

// Each cell is centered on a pixel whose x and y are multiples of `side`, and reaches as far as the
// next cells' centers. Only those that are wholly on the page are counted.
pub data Cells { scale: Scale, side: Side, columns: Side, rows: Side }

// Is none for a page that's tiny, or too narrow for a cell.
pub fn Cells.of(sheet: Sheet, scale: Scale) -> Cells? {
  if scale.pixels < tiny_below { return none }

  side = scale.pixels.ceil_div(2 * millimeters_per_side)
  Cells {
    scale,
    side,
    columns: try Side.of(sheet.width / side - 1),
    rows: try Side.of(sheet.height / side - 1),
  }
}

// How many cells it takes to cover a length.
pub fn Cells.spanning(self, millimeters: Int) -> Int {
  (millimeters * @scale.pixels).ceil_div(millimeters_per_side * @side)
}

pub fn Cells.exceeds_a_millimeter(self, across: Int, down: Int) -> Bool {
  (across * across + down * down) > @scale.pixels.pow(2) / millimeters_per_side.pow(2)
}

// The x of a column's centers, or the y of a row's.
pub fn Cells.center(self, line: Int) -> Int { (line + 1) * @side }

// How far apart a map's rows are.
pub fn Cells.stride(self) -> Size { (@columns + 2 * margin).round_up(lanes) }

pub fn Cells.map_size(self) -> Size { @stride() * (@rows + 2 * margin) }

pub fn Cells.index(self, column: Int, row: Int) -> Size {
  (margin + row) * @stride() + margin + column
}

// The index of the cell that's nearest to a pixel, which may be in the margin.
pub fn Cells.nearest(self, x: Int, y: Int) -> Size {
  @index((x + @side / 2) / @side - 1, (y + @side / 2) / @side - 1)
}

// Applies one of the filters in taps.stet to the square of cells within `radius` of each.
pub fn Cells.slide(
  self,
  take map: List<u8>,
  radius: Size,
  filter: fn([u8], [Size], edit [u8]),
) -> List<u8> {
  require radius < margin, map.size == @map_size()

  (stride, count) = (@stride(), 2 * radius + 1)
  var across = List.filled(map.size, u8(0)), slid = map
  filter(slid, spaced(stride - radius, count, 1), edit across[stride..across.size - stride])
  filter(
    across,
    spaced(0, count, stride),
    edit slid[radius * stride..across.size - radius * stride],
  )
  slid
}

// A map with 1 for the cells that have at least this value, and 0 for the others.
pub simd fn at_least(take map: List<u8>, least: u8) -> List<u8> {
  var marks = map
  for edit value in marks { value = u8(value >= least) }
  marks
}

// Combines two maps, cell by cell.
pub simd fn zip(take map: List<u8>, other: [u8], combine: fn(u8, u8) -> u8) -> List<u8> {
  require map.size == other.size

  var zipped = map
  for i in 0..other.size { zipped[i] = combine(zipped[i], other[i]) }
  zipped
}
