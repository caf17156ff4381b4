// Reduces a page, a row at a time, to an average color for each cell and how much its pixels vary.
//
// A patch is a square of pixels as wide as a cell's side, or a pixel more on a coarse page. Its
// spread in a channel is the widest range along its top row or down any of its columns. A cell has
// two rows of patches, with one patch starting at each of `side` pixels.
import ./cells { Cells, margin }
import ./color { Color }
import ./taps { Tap, Taps, lanes, spaced }

// Three maps. `colors` has four bytes for each cell, and repeats the outermost ones in its margin.
// `roughest` is the distance, in gray levels, that the channels' widest spreads make together.
// `calmest` is the widest spread of the patch where that's least. Both are 0 in the margin.
pub data Overview { cells: Cells, colors: List<u8>, roughest: List<u8>, calmest: List<u8> }

pub fn color_in(colors: [u8], index: Int) -> Color { Color.unpacked(colors.load_le32(4 * index)) }

// Pixels that spread over fewer gray levels than this are plain ground, with light noise at most.
pub const rough_levels = 24

// With the last cell's far half, a strip's row of pixels fills whole vectors.
const strip_columns = lanes - 1

// A false height in a header mustn't take memory, so larger maps grow as their rows come.
const max_reserved_cells = 1 << 19

// Most of a drawing's row is like the one above it, so the page is cut into upright strips, and
// those that haven't changed are skipped. `pixels` has the rows for the strip's next cells, and the
// last one starts at `latest`. The last `repeats` rows were each the same as the one before, and
// the last `flats` were each of one color.
data Strip {
  first: Size,
  columns: Size,
  pixels: List<u8> = [],
  latest: Size = 0,
  repeats: Size = 0,
  flats: Size = 0,
}

pub type OverviewMaker { made: Overview, strips: List<Strip>, reducer: Reducer, next_y: Size = 0 }

pub fn OverviewMaker.new(cells: Cells) -> OverviewMaker {
  var made = Overview { cells, colors: [], roughest: [], calmest: [] }
  room = min(cells.map_size(), max_reserved_cells)
  made.colors.reserve_exact(4 * room)
  made.roughest.reserve_exact(room)
  made.calmest.reserve_exact(room)
  made.add_blank_rows(margin)

  strips = List.filled_by(cells.columns.ceil_div(strip_columns), i => {
    Strip {
      first: i * strip_columns,
      columns: min(strip_columns, cells.columns - i * strip_columns),
    }
  })

  OverviewMaker { made, reducer: Reducer(cells.side, strips[0].columns), strips }
}

pub fn OverviewMaker.add_row(edit self, rgb: [u8]) {
  (side, pitch, y) = (@made.cells.side, @reducer.pitch, @next_y)
  start = (if y < side { y } else { side + y % side }) * pitch
  for edit strip in @strips {
    part = rgb[3 * side * strip.first..][..3 * side * (strip.columns + 1)]
    is_repeat = y > 0 and strip.pixels[strip.latest..][..part.size] == part
    strip.repeats = if is_repeat { strip.repeats + 1 } else { 0 }
    if strip.is_settled(side) { continue }

    is_flat = if is_repeat { strip.flats > 0 } else { part[3..] == part[..part.size - 3] }
    strip.flats = if is_flat { strip.flats + 1 } else { 0 }
    strip.pixels.grow_to(start + 2 * pitch, 0)
    strip.pixels[start..][..part.size].copy_from(part)
    strip.latest = start
  }

  @next_y += 1
  if @next_y % side == 0 and @next_y > side { @add_cells(@next_y / side - 2) }
}

// Whether all of the rows are alike, for both the next cells and those above them.
fn Strip.is_settled(self, side: Int) -> Bool { @repeats >= 3 * side }

fn OverviewMaker.add_cells(edit self, row: Size) {
  edit made = @made
  cells = made.cells
  (stride, half) = (cells.stride(), cells.side * @reducer.pitch)
  made.add_blank_rows(1)
  for edit strip in @strips {
    at = cells.index(strip.first, row)
    if strip.is_settled(cells.side) {
      made.colors.copy_items(4 * (at - stride), 4 * at, 4 * strip.columns)
      made.roughest.copy_items(at - stride, at, strip.columns)
      made.calmest.copy_items(at - stride, at, strip.columns)
    } else {
      // Under a sky that fades upward, one cell stands for the others.
      count = if strip.flats >= 2 * cells.side { 1 } else { strip.columns }
      edit colors = made.colors[4 * at..][..4 * strip.columns]
      edit roughest = made.roughest[at..][..strip.columns]
      edit calmest = made.calmest[at..][..strip.columns]
      @reducer.average(strip.pixels, edit colors[..4 * count])
      @reducer.measure(strip.pixels, edit roughest[..count], edit calmest[..count])
      for column in count..strip.columns {
        colors.store_le32(4 * column, colors.load_le32(0))
        (roughest[column], calmest[column]) = (roughest[0], calmest[0])
      }

      strip.pixels.copy_items(half, 0, half)
    }
  }

  (first, last) = (4 * cells.index(0, row), 4 * cells.index(cells.columns - 1, row))
  for beyond in 1..=margin {
    made.colors.store_le32(first - 4 * beyond, made.colors.load_le32(first))
    made.colors.store_le32(last + 4 * beyond, made.colors.load_le32(last))
  }
}

pub fn OverviewMaker.finish(take self) -> Overview {
  var made = take @made
  made.add_blank_rows(margin)
  size = 4 * made.cells.stride()
  (first, last) = (margin * size, (margin + made.cells.rows - 1) * size)
  for beyond in 1..=margin {
    made.colors.copy_items(first, first - beyond * size, size)
    made.colors.copy_items(last, last + beyond * size, size)
  }

  made
}

fn Overview.add_blank_rows(edit self, count: Size) {
  size = count * @cells.stride()
  @colors.grow_by(4 * size, 0)
  @roughest.grow_by(size, 0)
  @calmest.grow_by(size, 0)
}

// Works out a strip's row of cells, from `2 * side` rows of pixels that are `pitch` bytes apart.
// Each filter is run at every pixel, and then the cells pick theirs. What a filter reads beyond the
// end of a row only reaches pixels that no cell picks.
type Reducer {
  side: Size,
  pitch: Size,
  hat_down: Taps,
  hat_across: Taps,
  patch_rows: List<PatchRow>,
  patch_columns: List<Size>,
  patches: List<Size>,

  // The rest is scratch space, with one list for each step's result.
  mixed_down: List<u8>,    // the average down each column of pixels
  mixed: List<u8>,         // those averaged across too
  ranges: List<u8>,        // the range down each column of a patch, and then along its top row
  spreads: List<u8>,       // each patch's spread in each channel, for both rows of patches
  widest: List<u8>,        // the widest of each patch's three spreads
  cell_spreads: List<u8>,  // each channel's widest spread among a cell's patches
  cell_calmest: List<u8>,  // the least of `widest` among them
}

// Where the rows of the leftmost patch start, and the pixels of its top row.
data PatchRow { down: List<Size>, across: List<Size> }

fn Reducer.new(side: Size, columns: Size) -> Reducer {
  pitch = row_size(side, columns)
  patch = if side <= 2 { side + 1 } else { side }

  // The two rows of patches start a quarter and three quarters of a side down, so that they're
  // centered in the cell, and evenly spaced down the page. A half rounds to the row above, or the
  // lower patches would leave a cell whose side is 2.
  upper = (side + 1) / 4
  blank = List.filled(3 * pitch, u8(0))
  Reducer {
    side,
    pitch,
    hat_down: hat(side, pitch),
    hat_across: hat(side, 3),
    patch_rows: [upper, upper + side / 2].map(top => PatchRow {
      down: spaced(top * pitch, patch, pitch),
      across: spaced(top * pitch, patch, 3),
    }),
    patch_columns: spaced(0, patch, 3) + [pitch],
    patches: spaced(0, side, 3) + spaced(pitch, side, 3),
    mixed_down: blank,
    mixed: blank,
    ranges: blank,
    spreads: blank,
    widest: blank,
    cell_spreads: blank,
    cell_calmest: blank,
  }
}

fn row_size(side: Size, columns: Size) -> Size { (3 * side * (columns + 1)).round_up(lanes) }

// Weights that rise evenly to a cell's center and fall again. Even weights would turn dots whose
// spacing doesn't divide the side into stripes.
fn hat(side: Size, step: Size) -> Taps {
  var found = List<Tap>(), sum = 0, given = 0
  for i in 1..2 * side {
    sum += min(i, 2 * side - i)
    due = (256 * sum + side * side / 2) / (side * side)
    found.push(Tap { start: i * step, weight: u16(due - given) })
    given = due
  }

  found
}

fn Reducer.average(edit self, pixels: [u8], edit colors: [u8]) {
  size = row_size(@side, colors.size / 4)
  taps.mix(pixels, @hat_down, edit @mixed_down[..size])
  taps.mix(@mixed_down, @hat_across, edit @mixed[..size])
  for column in 0..colors.size / 4 {
    colors.store_le32(4 * column, @mixed.load_le32(3 * @side * column) & 0xff_ffff)
  }
}

fn Reducer.measure(edit self, pixels: [u8], edit roughest: [u8], edit calmest: [u8]) {
  (pitch, size) = (@pitch, row_size(@side, calmest.size))
  for i, row in @patch_rows {
    at = i * pitch
    taps.range(pixels, row.down, edit @ranges[..size])
    taps.range(pixels, row.across, edit @ranges[pitch..][..size])
    taps.highest(@ranges, @patch_columns, edit @spreads[at..][..size])
    taps.highest(@spreads, [at, at + 1, at + 2], edit @widest[at..][..size])
  }

  taps.highest(@spreads, @patches, edit @cell_spreads[..size])
  taps.lowest(@widest, @patches, edit @cell_calmest[..size])
  var picked = [u32(0); lanes]
  for column in 0..calmest.size {
    picked[column] = @cell_spreads.load_le32(3 * @side * column)
    calmest[column] = @cell_calmest[3 * @side * column]
  }

  roughest.copy_from(lengths(picked)[..roughest.size])
}

// How far each packed color is from black, rounded down.
simd fn lengths(colors: [u32; lanes]) -> [u8; lanes] {
  var found = [u8(0); lanes]
  for k in 0..lanes {
    square = F32(color.packed_squares(colors[k], 0)) / F32(color.squares_for(1))
    found[k] = u8(square.sqrt().to_int_clamped(0, 255))
  }

  found
}
