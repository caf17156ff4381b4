// Traces the borders that pixels don't show. Along a row or a column of cells, it starts from where
// the average color changes fastest, and follows the change both ways until it levels off.
import masks
import ./cells { Cells }
import ./change { Change }
import ./color { Color, are_distinct, packed_squares, squares_for }
import ./contrast { Contrast }
import ./overview { color_in }

// A slope is the change from the cell before one to the cell after it. The faintest contrast makes
// one of 4.5 levels if it's blended over 5 mm on a diagonal, and a fade from black to white across
// the page makes 1.2, or 2 after rounding.
const least_peak_levels = 3

// How far a blend is followed once it has all but ended.
const settling_cells = 2

// A row or a column takes 7 mm to cross a blend of 5 mm that's on a diagonal. Averaging and the two
// ends add some cells to that, and a change that goes on for longer is only a fade.
const longest_millimeters = 7
const extra_cells = 8

// Where a border has ended, the color changes at most half as fast across the line as it did along
// it at the peak. Otherwise the line only grazed a blend, and turned back before the other area.
const graze_divisor = 2

// `colors` are the cells' smoothed ones, and no border is traced through a cell in `near_sharp`.
type Tracer {
  cells: Cells,
  colors: [u8],
  near_sharp: [u8],
  marked: List<u8>,
  found: List<Contrast> = [],
}

// Returns the borders' contrasts, and the map `marked` with a 1 in each of their cells too. Every
// row and column is searched, but borders are only sampled once in `grid_step` pixels, so that they
// count for as much as sharp edges do.
pub fn find(
  cells: Cells,
  colors: [u8],
  near_sharp: [u8],
  take marked: List<u8>,
  grid_step: Int,
) -> (List<Contrast>, List<u8>) {
  var tracer = Tracer { cells, colors, near_sharp, marked }, peaks = List<Size>()
  for row in 0..cells.rows {
    start = cells.index(0, row)
    tracer.find_peaks(start, 1, edit peaks)
    for column in peaks {
      border = tracer.take_border(Line.across(cells, row), column) else continue
      if is_sampled(cells, row, grid_step) { tracer.add(border, border.end, row) }
    }

    tracer.find_peaks(start, cells.stride(), edit peaks)
    for column in peaks {
      border = tracer.take_border(Line.down(cells, column), row) else continue
      if is_sampled(cells, column, grid_step) { tracer.add(border, column, border.end) }
    }
  }

  (take tracer.found, take tracer.marked)
}

fn is_sampled(cells: Cells, line: Int, grid_step: Int) -> Bool {
  line * cells.side % grid_step < cells.side
}

fn Tracer.add(edit self, border: Border, column: Int, row: Int) {
  (x, y) = (@cells.center(column), @cells.center(row))
  @found.push(Contrast { first: border.first, second: border.second, x: u32(x), y: u32(y) })
}

// Lists the columns of a row where the slope is steep enough, and steeper than on either side. Of
// equal slopes, the first is the peak.
simd fn Tracer.find_peaks(self, start: Size, step: Size, edit found: List<Size>) {
  found.clear()
  columns = @cells.columns
  for first in 0..columns by 16 {
    at = start + first
    here = @steepnesses(at, step)
    var left: u64 = masks.bitmask_x16(k => here[k] >= squares_for(least_peak_levels))
    if left == 0 { continue }

    (before, after) = (@steepnesses(at - step, step), @steepnesses(at + step, step))
    left &= masks.bitmask_x16(k => (before[k] < here[k]) & (here[k] >= after[k]))
    while left != 0 {
      column = first + masks.first_set_bit(left)
      if column < columns and @near_sharp[start + column] == 0 { found.push(column) }
      left = masks.clear_first_set_bit(left)
    }
  }
}

inline fn Tracer.steepnesses(self, at: Int, step: Int) -> [i32; 16] {
  (before, after) = (@colors[4 * (at - step)..][..64], @colors[4 * (at + step)..][..64])
  var found = [i32(0); 16]
  for k in 0..16 {
    found[k] = packed_squares(before.load_le32(4 * k), after.load_le32(4 * k))
  }

  found
}

// A row or a column of `size` cells. In a map they're `step` apart, and `aside` from the next line.
data Line { start: Size, step: Size, aside: Size, size: Size }

fn Line.across(cells: Cells, row: Size) -> Line {
  Line { start: cells.index(0, row), step: 1, aside: cells.stride(), size: cells.columns }
}

fn Line.down(cells: Cells, column: Size) -> Line {
  Line { start: cells.index(column, 0), step: cells.stride(), aside: 1, size: cells.rows }
}

fn Line.index(self, place: Int) -> Int { @start + place * @step }

// The two ways to go along a line.
const back = -1
const forward = 1

// The colors on either side, and the place on its line of the second.
data Border { first: Color, second: Color, end: Int }

fn Tracer.color(self, index: Int) -> Color { color_in(@colors, index) }

fn Tracer.slope(self, index: Int, step: Int) -> Change {
  Change(@color(index - step), @color(index + step))
}

// The border that's steepest at `peak`, if there is one. Its cells are then marked.
fn Tracer.take_border(edit self, line: Line, peak: Int) -> Border? {
  slope = @slope(line.index(peak), line.step)
  start = try @follow(line, peak, slope, back)
  end = try @follow(line, peak, slope, forward)
  (first, second) = (@color(line.index(start)), @color(line.index(end)))
  if not are_distinct(first, second) or end - start > @longest() { return none }

  for place in [start, end] {
    sideways = @slope(line.index(place), line.aside)
    if graze_divisor * graze_divisor * sideways.steepness() > slope.steepness() { return none }
  }

  for place in start..=end { @marked[line.index(place)] = 1 }
  Border { first, second, end: min(end, line.size - 1) }
}

fn Tracer.longest(self) -> Int { @cells.spanning(longest_millimeters) + extra_cells }

// Where the change that has this `slope` at `peak` levels off, going back or forward by `way`. It's
// none if the change meets something sharp, or is steeper elsewhere.
fn Tracer.follow(self, line: Line, peak: Int, slope: Change, way: Int) -> Int? {
  var place = peak + way
  while 0 <= place < line.size {
    decreases if way == forward { line.size - place } else { place + 1 }

    if @near_sharp[line.index(place)] != 0 { return none }
    here = @slope(line.index(place), line.step)
    if here.is_tail_of(slope) or here.turns_from(slope) { return @settle(line, place, slope, way) }
    if outdoes(here, slope, way) { return none }
    place += way
  }

  place
}

// Whether a slope that lies this `way` from a peak is the border's real peak. Of equal slopes the
// first is, as in `find_peaks`, so that a border with two of them is only found once.
fn outdoes(slope: Change, peak: Change, way: Int) -> Bool {
  if way == back {
    slope.steepness() >= peak.steepness()
  } else {
    slope.steepness() > peak.steepness()
  }
}

// The farthest color of a change that has ended at `place`. Its last level or two would be enough
// to hide a contrast that's only just distinct.
fn Tracer.settle(self, line: Line, place: Int, slope: Change, way: Int) -> Int {
  if @step(line, place - way, way).turns_from(slope) { return place - way }

  var end = place
  for _ in 0..settling_cells {
    step = @step(line, end, way)
    if step.along(slope) <= 0 or not step.is_tail_of(slope) or step.turns_from(slope) { break }
    if @near_sharp[line.index(end + way)] != 0 { break }
    end += way
  }

  end
}

// The change between a cell and the next one that `way` leads to, in the line's own direction.
fn Tracer.step(self, line: Line, place: Int, way: Int) -> Change {
  at = line.index(min(place, place + way))
  Change(@color(at), @color(at + line.step))
}
