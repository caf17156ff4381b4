// The plain version of a page's overview: each cell by itself, from the picture's pixels.
import ./color { Color, black }
import ./picture { Picture }
import ./samples { pixel }

pub data Cell { color: Color, roughest: Int, calmest: Int }

pub fn levels(color: Color) -> [Int; 3] { [color.red, color.green, color.blue] }

pub fn color_by(level: fn(Int) -> Int) -> Color {
  Color { red: u8(level(0)), green: u8(level(1)), blue: u8(level(2)) }
}

pub fn squared_distance(a: Color, b: Color) -> Int {
  (red, green, blue) = (Int(a.red) - b.red, Int(a.green) - b.green, Int(a.blue) - b.blue)
  (2 * red * red + 4 * green * green + 3 * blue * blue) / 9
}

pub fn are_distinct(a: Color, b: Color) -> Bool { squared_distance(a, b) >= 32 * 32 }

// The weights are in 256ths, and the first is for `value(1)`.
pub fn average(weights: [Int], value: fn(Int) -> Int) -> Int {
  var sum = 128
  for i, weight in weights { sum += weight * value(i + 1) }
  sum / 256
}

// The share of a triangle that's up to each pixel is rounded, so that the weights add up.
fn hat(side: Int) -> List<Int> {
  heights = List.filled_by(2 * side - 1, i => side - (i + 1 - side).abs())
  shares =
    List.filled_by(2 * side, i => (256 * heights[..i].sum() + side * side / 2) / (side * side))
  List.filled_by(heights.size, i => shares[i + 1] - shares[i])
}

fn range(count: Int, value: fn(Int) -> Int) -> Int {
  var low = 255, high = 0
  for i in 0..count { (low, high) = (min(low, value(i)), max(high, value(i))) }
  high - low
}

fn spread(picture: Picture, x: Int, y: Int, size: Int, channel: Int) -> Int {
  var widest = range(size, i => levels(pixel(picture, x + i, y))[channel])
  for column in x..x + size {
    widest = max(widest, range(size, i => levels(pixel(picture, column, y + i))[channel]))
  }

  widest
}

pub fn cell(picture: Picture, side: Int, column: Int, row: Int) -> Cell {
  (left, top, weights) = (column * side, row * side, hat(side))
  color = color_by(channel => average(weights, x => {
    average(weights, y => levels(pixel(picture, left + x, top + y))[channel])
  }))

  size = if side <= 2 { side + 1 } else { side }
  var widest = [0; 3], calmest = 255
  for y in [top + (side + 1) / 4, top + (side + 1) / 4 + side / 2] {
    for x in left..left + side {
      spreads = [0, 1, 2].map(channel => spread(picture, x, y, size, channel))
      for channel in 0..3 { widest[channel] = max(widest[channel], spreads[channel]) }
      calmest = min(calmest, max(spreads[0], max(spreads[1], spreads[2])))
    }
  }

  Cell { color, roughest: squared_distance(color_by(i => widest[i]), black).isqrt(), calmest }
}
