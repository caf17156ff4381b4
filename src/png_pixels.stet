// Turns a PNG's decompressed rows into colors.
import ./color { Color, neutral, white }
import ./picture { Side, Unreadable, color_at }
import ./png_rules { is_undone }

pub table ColorType | code: u8 | channels: Int | min_depth: Int | max_depth: Int {
  gray              | 0        | 1             | 1              | 16
  rgb               | 2        | 3             | 8              | 16
  indexed           | 3        | 1             | 1              | 8
  gray_alpha        | 4        | 2             | 8              | 16
  rgb_alpha         | 6        | 4             | 8              | 16
}

// The number of bits in a sample.
pub type Depth = Int where it is 1 | 2 | 4 | 8 | 16

// `palette` and `transparency` are the bodies of the PLTE and tRNS chunks.
pub data Layout {
  width: Side,
  height: Side,
  color_type: ColorType,
  depth: Depth,
  is_interlaced: Bool,
  palette: List<u8> = [],
  transparency: List<u8> = [],
}

// A grid of the picture's pixels, which is stored like a small picture of its own.
data Pass { x: Int, y: Int, x_step: Int, y_step: Int, width: Int, height: Int }

// Each is a pass's first x and y, and then its steps.
const whole_grid: List<(Int, Int, Int, Int)> = [(0, 0, 1, 1)]

const adam7_grids: List<(Int, Int, Int, Int)> = [
  (0, 0, 8, 8),
  (4, 0, 8, 8),
  (0, 4, 4, 8),
  (2, 0, 4, 4),
  (0, 2, 2, 4),
  (1, 0, 2, 2),
  (0, 1, 1, 2),
]

fn Layout.passes(self) -> List<Pass> {
  var passes = List<Pass>()
  for (x, y, x_step, y_step) in if @is_interlaced { adam7_grids } else { whole_grid } {
    if x >= @width or y >= @height { continue }
    (width, height) = ((@width - x).ceil_div(x_step), (@height - y).ceil_div(y_step))
    passes.push(Pass { x, y, x_step, y_step, width, height })
  }

  passes
}

pub fn Layout.bytes_for(self, pixels: Int) -> Int {
  (pixels * @color_type.channels * @depth).ceil_div(8)
}

// The size of all the rows with their filter bytes, or none if no file could hold that much.
pub fn Layout.rows_size(self) -> Size? {
  var size: i128 = 0
  for pass in @passes() { size += i128(pass.height) * i128(1 + @bytes_for(pass.width)) }
  Size.of(try Int.of(size))
}

pub fn Layout.to_rgb(self, rows: [u8]) -> List<u8> {
  require @rows_size() == rows.size

  var rgb = List.filled(3 * @width * @height, u8(0)), at = 0
  for pass in @passes() {
    size = @bytes_for(pass.width)
    var row = List.filled(size, u8(0)), above = List.filled(size, u8(0))
    for y in pass.y..@height by pass.y_step {
      row.copy_from(rows[at + 1..at + 1 + size])
      unfilter(rows[at], edit row, above, @bytes_for(1))
      @paint_row(row, pass, edit rgb[3 * y * @width..3 * (y + 1) * @width])
      swap(edit row, edit above)
      at += 1 + size
    }
  }

  rgb
}

// A filter predicts each byte from those above it and `step` to its left, and stores the error.
pub fn unfilter(filter: u8, edit row: [u8], above: [u8], step: Int) {
  require above.size == row.size, 1 <= step <= row.size
  claim fails == (filter > 4)
  claim if succeeds { is_undone(filter, old row, above, row, step, row.size) }

  match filter {
    0 => {}
    1 => for i in step..row.size { row[i] = row[i] +% row[i - step] }
    2 => for i in 0..row.size { row[i] = row[i] +% above[i] }
    3 => {
      for i in 0..step { row[i] = row[i] +% above[i] / 2 }
      for i in step..row.size {
        invariant is_undone(3, old row, above, row, step, i) and row[i..] == (old row)[i..]

        row[i] = row[i] +% u8((Int(row[i - step]) + above[i]) / 2)
      }
    }
    4 => {
      for i in 0..step { row[i] = row[i] +% above[i] }
      for i in step..row.size {
        invariant is_undone(4, old row, above, row, step, i) and row[i..] == (old row)[i..]

        row[i] = row[i] +% paeth(row[i - step], above[i], above[i - step])
      }
    }
    else => fail Unreadable.damaged
  }
}

// Whichever neighbor is nearest to left + above - corner.
pub inline fn paeth(left: u8, above: u8, corner: u8) -> u8 {
  claim result == png_rules.paeth(left, above, corner)

  from_left = (Int(above) - corner).abs()
  from_above = (Int(left) - corner).abs()
  from_corner = (Int(left) + above - 2 * Int(corner)).abs()
  upper = if from_above <= from_corner { above } else { corner }
  if from_left <= min(from_above, from_corner) { left } else { upper }
}

pub fn Layout.is_rgb_already(self) -> Bool {
  @color_type is :rgb and @depth == 8 and @transparency.is_empty()
}

pub fn Layout.paint_whole_row(self, row: [u8], edit rgb: [u8]) {
  @paint_row(row, Pass { x: 0, y: 0, x_step: 1, y_step: 1, width: @width, height: 1 }, edit rgb)
}

fn Layout.paint_row(self, row: [u8], pass: Pass, edit rgb: [u8]) {
  if @is_rgb_already() and pass.x_step == 1 { return rgb.copy_from(row) }

  for i in 0..pass.width {
    color = @color_of(row, i)
    at = 3 * (pass.x + i * pass.x_step)
    (rgb[at], rgb[at + 1], rgb[at + 2]) = (color.red, color.green, color.blue)
  }
}

inline fn Layout.color_of(self, row: [u8], pixel: Int) -> Color {
  at = pixel * @color_type.channels
  match @color_type {
    :gray | :rgb if @is_transparent_color(row, at) => white
    :gray => neutral(@level(row, at))
    :rgb => @three_levels(row, at)
    :gray_alpha => on_paper(neutral(@level(row, at)), @level(row, at + 1))
    :rgb_alpha => on_paper(@three_levels(row, at), @level(row, at + 3))
    :indexed => {
      index = @sample(row, at)
      if index >= @palette.size / 3 { fail Unreadable.damaged }

      // The colors that tRNS leaves out are opaque.
      on_paper(color_at(@palette, index), @transparency.get(index) else 255)
    }
  }
}

inline fn Layout.is_transparent_color(self, row: [u8], at: Int) -> Bool {
  for channel in 0..@color_type.channels {
    key = @transparency.be16(2 * channel) else return false
    if @sample(row, at + channel) != key { return false }
  }

  true
}

inline fn Layout.sample(self, row: [u8], at: Int) -> Int {
  match @depth {
    8 => row[at]
    16 => row.load_be16(2 * at)
    else => (Int(row[at * @depth / 8]) >> (8 - @depth - at * @depth % 8)) & ((1 << @depth) - 1)
  }
}

// A sample that's scaled to run from 0 to 255.
inline fn Layout.level(self, row: [u8], at: Int) -> u8 {
  if @depth == 8 { return row[at] }
  max_sample = (1 << @depth) - 1
  u8((@sample(row, at) * 255 + max_sample / 2) / max_sample)
}

inline fn Layout.three_levels(self, row: [u8], at: Int) -> Color {
  Color { red: @level(row, at), green: @level(row, at + 1), blue: @level(row, at + 2) }
}

// White paper shows through whatever is transparent.
inline fn on_paper(color: Color, alpha: u8) -> Color {
  if alpha == 255 { return color }
  Color {
    red: faded(color.red, alpha),
    green: faded(color.green, alpha),
    blue: faded(color.blue, alpha),
  }
}

fn faded(level: u8, alpha: u8) -> u8 { u8(255 - ((255 - Int(level)) * alpha + 127) / 255) }
