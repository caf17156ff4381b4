import random
import ./png_pixels { ColorType }

fn decoded(layout: Layout, rows: [u8]) -> List<u8> {
  var band = Band(layout), rgb = List<u8>()
  for part in rows.chunks(band_rows * (1 + band.row_size)) {
    var filtered = copy part
    band.decode(edit filtered, row => rgb.extend(row))
  }

  rgb
}

const kinds: List<(ColorType, Int)> = [(:rgb, 8), (:rgb_alpha, 8), (:gray_alpha, 16)]

test "noisy rows with any filters get the plain version's colors" (
  width: u8,
  height: u8,
  seed: u32,
) {
  var rng = random.new(seed)
  (color_type, depth) = kinds[rng.below(kinds.size)]
  layout = Layout {
    width: Int(width) % 40 + 1,
    height: Int(height) % 140 + 16,
    color_type,
    depth,
    is_interlaced: false,
  }

  stride = 1 + layout.bytes_for(layout.width)
  spread = [3, 256][rng.below(2)]
  rows = List.filled_by(layout.height * stride, i => {
    if i % stride == 0 { u8(rng.below(5)) } else { u8.wrap(rng.below(spread) - 1) }
  })

  expect decoded(layout, rows) == layout.to_rgb(rows)
}

test "an unknown filter is refused" {
  layout = Layout { width: 1, height: 20, color_type: :rgb, depth: 8, is_interlaced: false }
  expect decoded(layout, [u8(4), 1, 2, 3].repeat(19) + [5, 1, 2, 3]) fails :damaged
}

test "a drawing's rows, with dense ones among them, get the plain version's colors" (
  width: u8,
  seed: u32,
) {
  var rng = random.new(seed)
  (color_type, depth) = kinds[rng.below(kinds.size)]
  layout = Layout {
    width: Int(width) % 90 + 1,
    height: 90,
    color_type,
    depth,
    is_interlaced: false,
  }

  size = layout.bytes_for(layout.width)
  dense_band = rng.below(4)
  var rows = List<u8>()
  for y in 0..layout.height {
    var errors = List.filled(size, u8(if y == 0 { 255 } else { 0 }))
    for _ in 0..rng.below(3) { errors[rng.below(size)] = u8.wrap(rng.below(256)) }
    filter = if y / band_rows == dense_band {
      3
    } else {
      [2, 4, 4, 4, 4, rng.below(5)][rng.below(6)]
    }

    rows.push(u8(filter))
    rows.append(errors)
  }

  expect decoded(layout, rows) == layout.to_rgb(rows)
}

test "opaque pixels keep their colors, beside one that isn't" (colors: [u8; 7], alpha: u8, x: u8) {
  layout = Layout { width: 140, height: 1, color_type: :rgb_alpha, depth: 8, is_interlaced: false }
  var row = List.filled_by(1 + 4 * 140, i => if i % 4 == 0 { u8(255) } else { colors[i % 7] })
  row[0] = 0
  row[4 + 4 * (Int(x) % 140)] = alpha
  expect decoded(layout, row) == layout.to_rgb(row)
}
