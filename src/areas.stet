// Finds the borders that pixels don't show: where one area blends into another, or where either is
// made of dots. Along a row or a column of cells, it starts from where the average color changes
// fastest, and follows the change both ways until it levels off.
import masks
import ./cells { Cells, zip }
import ./change { Change, is_third_color }
import ./color { Color, are_distinct, distinct_levels, packed_squares, squares_for }
import ./contrast { Contrast }
import ./dots
import ./overview { Overview, rough_levels }
import ./taps { Tap, Taps }

// A slope is the change from the cell before one to the cell after it. The faintest contrast makes
// one of 4.5 levels if it's blended over 5 mm on a diagonal, and a fade from black to white across
// the page makes 1.2, or 2 after rounding.
const least_peak_levels = 3

// How far a blend is followed once it has all but ended.
const settling_cells = 2

// A row or a column takes 7 mm to cross a blend of 5 mm that's on a diagonal. Averaging and the two
// ends add some cells to that, and a change that goes on for longer is only a fade.
const longest_millimeters = 7
const extra_cells = 8

// `colors` are the overview's, smoothed over the cells around. A cell is in `near_sharp` if that
// took in print or a sharp edge on plain ground, which the pixels show better. It's in `explained`
// if it's among dots or on a border that was found here, where the pixels would mislead.
pub type Areas {
  view: Overview,
  colors: List<u8>,
  near_sharp: List<u8>,
  explained: List<u8>,
  pub readonly borders: List<Contrast> = [],
}

// Every row and column is searched, but borders are only sampled once in `grid_step` pixels, so
// that they count for as much as sharp edges do.
pub fn Areas.new(take view: Overview, grid_step: Int) -> Areas {
  cells = view.cells
  dotted = dots.find(view)
  var areas = Areas {
    colors: smoothed(view),
    near_sharp: cells.slide(sharp_cells(view, dotted), 1, taps.highest),
    explained: dotted,
    view,
  }

  var peaks = List<Size>()
  for row in 0..cells.rows {
    start = cells.index(0, row)
    areas.find_peaks(start, 1, edit peaks)
    for column in peaks {
      border = areas.take_border(Line.across(cells, row), column) else continue
      if is_sampled(cells, row, grid_step) { areas.add(border, border.end, row) }
    }

    areas.find_peaks(start, cells.stride(), edit peaks)
    for column in peaks {
      border = areas.take_border(Line.down(cells, column), row) else continue
      if is_sampled(cells, column, grid_step) { areas.add(border, column, border.end) }
    }
  }

  areas
}

fn is_sampled(cells: Cells, line: Int, grid_step: Int) -> Bool {
  line * cells.side % grid_step < cells.side
}

fn Areas.add(edit self, border: Border, column: Int, row: Int) {
  (x, y) = (@view.cells.center(column), @view.cells.center(row))
  @borders.push(Contrast { first: border.first, second: border.second, x: u32(x), y: u32(y) })
}

// Whether a pixel is in a place whose contrasts are all among `borders`.
pub fn Areas.explains(self, x: Int, y: Int) -> Bool { @explained[@view.cells.nearest(x, y)] != 0 }

// Whether an outline or paper lies between a contrast's points, the first of which is at (x, y).
// Points that are within a millimeter are neighbors whatever is between them.
pub fn Areas.is_parted(self, contrast: Contrast, x: Int, y: Int) -> Bool {
  (cells, across, down) = (@view.cells, contrast.x - x, contrast.y - y)
  if not cells.exceeds_a_millimeter(across, down) { return false }

  parts = max(across.abs(), down.abs()) / cells.side + 1
  for part in 1..parts {
    at = cells.nearest(x + across * part / parts, y + down * part / parts)
    if is_third_color(color_in(@view.colors, at), contrast.first, contrast.second) { return true }
  }

  false
}

// The cells that hold two distinct colors, over and above the grain or the shading around them.
fn sharp_cells(view: Overview, dotted: [u8]) -> List<u8> {
  ground = view.cells.slide(view.calmest, 1, taps.lowest)
  sharp = zip(ground, view.roughest, (calm, rough) => {
    u8(rough >= distinct_levels + min(calm, rough_levels))
  })

  zip(sharp, dotted, (is_sharp, is_dotted) => is_sharp & ~is_dotted)
}

fn smoothed(view: Overview) -> List<u8> {
  size = 4 * view.cells.stride()
  (down, across) = (smoothing(size), smoothing(4))
  var colors = List.filled(view.colors.size, u8(0)), mixed = List.filled(size + 8, u8(0))
  for at in size..colors.size - size by size {
    taps.mix(view.colors[at - size..], down, edit mixed[4..][..size])
    taps.mix(mixed, across, edit colors[at..][..size])
  }

  colors
}

fn smoothing(step: Size) -> Taps {
  [
    Tap { start: 0, weight: 64 },
    Tap { start: step, weight: 128 },
    Tap { start: 2 * step, weight: 64 },
  ]
}

fn color_in(colors: [u8], index: Int) -> Color { Color.unpacked(colors.load_le32(4 * index)) }

// Lists the columns of a row where the slope is steep enough, and steeper than on either side. Of
// equal slopes, the first is the peak.
simd fn Areas.find_peaks(self, start: Size, step: Size, edit found: List<Size>) {
  found.clear()
  columns = @view.cells.columns
  for first in 0..columns by 16 {
    at = start + first
    here = @steepnesses(at, step)
    var left: u64 = masks.bitmask_x16(k => here[k] >= squares_for(least_peak_levels))
    if left == 0 { continue }

    (before, after) = (@steepnesses(at - step, step), @steepnesses(at + step, step))
    left &= masks.bitmask_x16(k => (before[k] < here[k]) & (here[k] >= after[k]))
    while left != 0 {
      column = first + masks.first_set_bit(left)
      if column < columns and @near_sharp[start + column] == 0 { found.push(column) }
      left = masks.clear_first_set_bit(left)
    }
  }
}

inline fn Areas.steepnesses(self, at: Int, step: Int) -> [i32; 16] {
  (before, after) = (@colors[4 * (at - step)..][..64], @colors[4 * (at + step)..][..64])
  var found = [i32(0); 16]
  for k in 0..16 {
    found[k] = packed_squares(before.load_le32(4 * k), after.load_le32(4 * k))
  }

  found
}

// A row or a column of `size` cells. In a map they're `step` apart, and `aside` from the next line.
data Line { start: Size, step: Size, aside: Size, size: Size }

fn Line.across(cells: Cells, row: Size) -> Line {
  Line { start: cells.index(0, row), step: 1, aside: cells.stride(), size: cells.columns }
}

fn Line.down(cells: Cells, column: Size) -> Line {
  Line { start: cells.index(column, 0), step: cells.stride(), aside: 1, size: cells.rows }
}

fn Line.index(self, place: Int) -> Int { @start + place * @step }

// The colors on either side, and the place on its line of the second.
data Border { first: Color, second: Color, end: Int }

fn Areas.color(self, index: Int) -> Color { color_in(@colors, index) }

fn Areas.slope(self, index: Int, step: Int) -> Change {
  Change(@color(index - step), @color(index + step))
}

// The border that's steepest at `peak`, if there is one. Its cells are then marked as explained.
fn Areas.take_border(edit self, line: Line, peak: Int) -> Border? {
  slope = @slope(line.index(peak), line.step)
  start = try @follow(line, peak, slope, -1)
  end = try @follow(line, peak, slope, 1)
  (first, second) = (@color(line.index(start)), @color(line.index(end)))
  if not are_distinct(first, second) or end - start > @longest() { return none }

  // A line that only grazes a blend turns back before it reaches the other area's color.
  for place in [start, end] {
    if 4 * @slope(line.index(place), line.aside).steepness() > slope.steepness() { return none }
  }

  for place in start..=end { @explained[line.index(place)] = 1 }
  Border { first, second, end: min(end, line.size - 1) }
}

fn Areas.longest(self) -> Int { @view.cells.spanning(longest_millimeters) + extra_cells }

// Where the change that has this `slope` at `peak` levels off, going back or forward by `way`. It's
// none if the change meets something sharp, or is steeper elsewhere.
fn Areas.follow(self, line: Line, peak: Int, slope: Change, way: Int) -> Int? {
  var place = peak + way
  while 0 <= place < line.size {
    decreases if way > 0 { line.size - place } else { place + 1 }

    if @near_sharp[line.index(place)] != 0 { return none }
    here = @slope(line.index(place), line.step)
    if here.is_tail_of(slope) or here.turns_from(slope) { return @settle(line, place, slope, way) }
    if here.steepness() + Int(way < 0) > slope.steepness() { return none }
    place += way
  }

  place
}

// The farthest color of a change that has ended at `place`. Its last level or two would be enough
// to hide a contrast that's only just distinct.
fn Areas.settle(self, line: Line, place: Int, slope: Change, way: Int) -> Int {
  if @step(line, place - way, way).turns_from(slope) { return place - way }

  var end = place
  for _ in 0..settling_cells {
    step = @step(line, end, way)
    if step.along(slope) <= 0 or not step.is_tail_of(slope) or step.turns_from(slope) { break }
    if @near_sharp[line.index(end + way)] != 0 { break }
    end += way
  }

  end
}

// The change between a cell and the next one that `way` leads to, in the line's own direction.
fn Areas.step(self, line: Line, place: Int, way: Int) -> Change {
  at = line.index(min(place, place + way))
  Change(@color(at), @color(at + line.step))
}
