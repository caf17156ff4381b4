// Finds the places on a page where two distinct colors meet. It compares each point of a grid with
// the one before it in its row and in its column, and sees the page's pixels only a row at a time.
// Where pixels would mislead, areas.stet finds the contrasts instead.
import masks
import ./areas { Areas }
import ./cells { Cells, Scale }
import ./color { Color, distinct_levels, packed_are_apart, packed_squared_distance }
import ./contrast { Contrast }
import ./overview { OverviewMaker }
import ./picture { Sheet, Side, color_at }

// A square page has at least this many grid points each way, whatever its resolution. On A4 they
// are under a millimeter apart.
pub const usual_grid_side = 300

// A smaller distance between nearby pixels is a scan's noise or gentle shading, and not an edge.
const edge_levels = 8

// `reach` is how far a point looks each way, to see whether it's on a mixed pixel.
data Grid { width: Side, height: Side, step: Side, reach: Side, columns: Side }

// Where a grid point is along a side of `size` pixels. Each `turn` takes the next pixel of the
// point's square, or else a ruled line could lie between two rows of the grid, and be turned white
// unnoticed.
fn staggered(square: Int, turn: Int, step: Int, size: Int) -> Int {
  start = square * step
  start + turn % min(step, size - start)
}

// Columns take one turn each. If rows did too, the points would line up along the diagonals, with
// gaps between them. So they take two, and one more after every `step` rows to reach the pixels
// that were passed over.
fn Grid.turn(self, row: Int) -> Int { 2 * row + row / @step }

fn Grid.x(self, row: Int, column: Int) -> Int { staggered(column, @turn(row), @step, @width) }
fn Grid.y(self, row: Int, column: Int) -> Int { staggered(row, column, @step, @height) }

const lanes = 16

// One row of the grid: the packed colors at its points, and within reach of them.
data Points {
  here: List<u32>,
  left: List<u32>,
  right: List<u32>,
  above: List<u32>,
  below: List<u32>,
}

// No packed color has this value.
const unknown = u32.max_value()

// A contrast between two of the grid's points, with the place of its first color too.
data Pair { contrast: Contrast, first_x: u32, first_y: u32 }

// One of the grid's points, with its packed color.
data Point { color: u32, row: Int, column: Int }

// The lowest point in each of the grid's columns, down to `row`, that wasn't passed over. It's
// `rows_up` above that row. Its color is `unknown` until a column has such a point.
data Kept { row: Int, colors: List<u32>, rows_up: List<Size> }

// A row as it is if none of its points is passed over.
fn Kept.new(row: Int, colors: [u32]) -> Kept {
  Kept { row, colors, rows_up: List.filled(colors.size, Size(0)) }
}

inline fn Kept.point(self, column: Int) -> Point {
  Point { color: @colors[column], row: @row - @rows_up[column], column }
}

inline fn Kept.put(edit self, point: Point) {
  (@colors[point.column], @rows_up[point.column]) = (point.color, @row - point.row)
}

// A row of pixels has colors for up to three of the grid's rows, which take turns in `open`.
pub type Sampler {
  grid: Grid,
  next_y: Size = 0,
  open: [Points; 3],
  rows_done: Size = 0,
  kept: Kept,
  pairs: List<Pair> = [],
  overview: OverviewMaker?,
}

// With a smaller `grid_side`, the page is sampled as if it were cut from a larger one.
pub fn Sampler.new(sheet: Sheet, grid_side: Int = usual_grid_side) -> Sampler {
  (width, height) = (sheet.width, sheet.height)
  side = (width * height).isqrt()
  step = max(1, side / grid_side)
  grid = Grid { width, height, step, reach: step.ceil_div(3), columns: width.ceil_div(step) }
  blank = List.filled(grid.columns.round_up(lanes) + 1, unknown)
  points = Points { here: blank, left: blank, right: blank, above: blank, below: blank }
  scale = Scale { pixels: side * usual_grid_side / grid_side }
  Sampler {
    grid,
    open: [points, points, points],
    kept: Kept(-1, blank),
    overview: Cells.of(sheet, scale).map(cells => OverviewMaker(cells)),
  }
}

pub fn Sampler.add_row(edit self, rgb: [u8]) {
  (grid, y) = (@grid, @next_y)
  (reach, last_y) = (grid.reach, grid.height - 1)
  line = grid.line(y)
  edit points = @open[line.row % 3]
  grid.gather(rgb, line, 0, edit points.here)
  grid.gather(rgb, line, -reach, edit points.left)
  grid.gather(rgb, line, reach, edit points.right)

  // The page's first and last rows also stand for those that would be beyond it.
  for lower in (if y == 0 { 0 } else { y + reach })..=min(y + reach, last_y) {
    below = grid.line(lower)
    grid.gather(rgb, below, 0, edit @open[below.row % 3].above)
  }

  for upper in max(y - reach, 0)..=(if y == last_y { y } else { y - reach }) {
    above = grid.line(upper)
    grid.gather(rgb, above, 0, edit @open[above.row % 3].below)
    if above.first + 1 == above.apart { @compare_row() }
  }

  if edit @overview is some(overview) { overview.add_row(rgb) }
  @next_y += 1
}

pub fn Sampler.finish(take self) -> List<Contrast> {
  overview = take @overview else return @pairs.map(pair => pair.contrast)
  areas = Areas(overview.finish(), @grid.step)
  @pairs.filter_map(pair => if pair.is_real(areas) { pair.contrast } else { none }) + areas.borders
}

fn Pair.is_real(self, areas: Areas) -> Bool {
  not areas.explains(@first_x, @first_y)
    and not areas.explains(@contrast.x, @contrast.y)
    and not areas.is_parted(@contrast, @first_x, @first_y)
}

// The points that share a y. They're in one row of the grid, in columns that are evenly apart, and
// `offset` pixels into their squares.
data Line { row: Size, first: Size, apart: Side, offset: Size }

fn Grid.line(self, y: Size) -> Line {
  row = y / @step
  top = row * @step
  Line { row, first: y - top, apart: min(@step, @height - top), offset: @turn(row) % @step }
}

// For each of the line's points, stores the color in `rgb` that's `shift` to the right of it.
fn Grid.gather(self, rgb: [u8], line: Line, shift: Int, edit colors: [u32]) {
  var column: Int = line.first
  if column == 0 {
    colors[0] = @color_beside(rgb, line.row, 0, shift)
    column = line.apart
  }

  // Only the first column and the last three can reach a side of the page.
  edit inner = colors[..max(@columns - 3, 0)]
  var at = 3 * (column * @step + line.offset + shift)
  stride = 3 * line.apart * @step
  while column < inner.size {
    inner[column] = rgb.load_le32(at) & 0xff_ffff
    column += line.apart
    at += stride
  }

  while column < @columns {
    colors[column] = @color_beside(rgb, line.row, column, shift)
    column += line.apart
  }
}

fn Grid.color_beside(self, rgb: [u8], row: Int, column: Int, shift: Int) -> u32 {
  color_at(rgb, (@x(row, column) + shift).clamp(0, @width - 1)).packed()
}

// Compares each point of the grid's next row with the nearest kept one to its left, and above it.
// Only the few doubtful points are visited, since all of the others are kept and have no contrast.
fn Sampler.compare_row(edit self) {
  (grid, row) = (@grid, @rows_done)
  points = @open[row % 3]
  var kept = Kept(row, points.here), left = Point { color: unknown, row, column: -1 }
  for column in doubtful_columns(points, @kept.colors, grid.columns) {
    // If the point just before this one was passed over, `left` stays where it was.
    if column > 0 and kept.rows_up[column - 1] == 0 { left = kept.point(column - 1) }

    above = @kept.point(column)
    if points.is_on_mixed_pixel(column) {
      kept.put(above)
      continue
    }

    here = Point { color: points.here[column], row, column }
    if grid.pair(left, here) is some(pair) { @pairs.push(pair) }
    if grid.pair(above, here) is some(pair) { @pairs.push(pair) }
  }

  @kept = kept
  @rows_done += 1
}

// Is none unless the two points have distinct colors.
inline fn Grid.pair(self, first: Point, second: Point) -> Pair? {
  if first.color == unknown or not packed_are_apart(first.color, second.color, distinct_levels) {
    return none
  }

  Pair {
    contrast: Contrast {
      first: Color.unpacked(first.color),
      second: Color.unpacked(second.color),
      x: u32(@x(second.row, second.column)),
      y: u32(@y(second.row, second.column)),
    },
    first_x: u32(@x(first.row, first.column)),
    first_y: u32(@y(first.row, first.column)),
  }
}

// The points that may be on a mixed pixel or just after one, or that are distinct from a neighbor.
simd fn doubtful_columns(points: Points, kept_colors: [u32], columns: Size) -> List<Size> {
  var found = List<Size>(), carried: u64 = 0
  for start in 0..columns by lanes {
    (here, next) = (points.here[start..][..lanes], points.here[start + 1..][..lanes])
    across = apart(here, points.left[start..], edge_levels)
      & apart(here, points.right[start..], edge_levels)
    down = apart(here, points.above[start..], edge_levels)
      & apart(here, points.below[start..], edge_levels)
    following = (across | down | apart(here, next, distinct_levels)) << 1 | carried
    var doubtful =
      across | down | following & 0xffff | apart(here, kept_colors[start..], distinct_levels)
    carried = following >> lanes
    while doubtful != 0 {
      column = start + masks.first_set_bit(doubtful)
      if column < columns { found.push(column) }
      doubtful = masks.clear_first_set_bit(doubtful)
    }
  }

  found
}

inline fn apart(a: [u32], b: [u32], levels: u8) -> u64 {
  require a.size >= lanes, b.size >= lanes

  masks.bitmask_x16(k => packed_are_apart(a[k], b[k], levels))
}

// Scanning and anti-aliasing mix two objects' colors along their edge. Passing over such a point
// compares the objects themselves, where keeping it would report two weak contrasts that aren't
// real.
fn Points.is_on_mixed_pixel(self, column: Size) -> Bool {
  is_between(@left[column], @here[column], @right[column])
    or is_between(@above[column], @here[column], @below[column])
}

fn is_between(start: u32, middle: u32, end: u32) -> Bool {
  if not packed_are_apart(start, middle, edge_levels)
      or not packed_are_apart(middle, end, edge_levels) {
    return false
  }

  max(packed_squared_distance(start, middle), packed_squared_distance(middle, end))
    < packed_squared_distance(start, end)
}
