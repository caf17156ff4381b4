// Both PNG readers use this module, so comparing them can't find its mistakes. These tests encode
// known samples by the standard instead.
import random

// The pass that each pixel of a square of 8 by 8 is sent in, as the standard draws it.
const passes: List<Text> = [
  "16462646", "77777777", "56565656", "77777777", "36463646", "77777777", "56565656", "77777777",
]

fn packed(samples: [Int], depth: Int) -> List<u8> {
  var bytes = List.filled((samples.size * depth).ceil_div(8), u8(0))
  for at in 0..samples.size * depth {
    bit = samples[at / depth] >> (depth - 1 - at % depth) & 1
    bytes[at / 8] |= u8(bit << (7 - at % 8))
  }

  bytes
}

fn filtered(filter: Int, row: [u8], above: [u8], step: Int) -> List<u8> {
  [u8(filter)] + List.filled_by(row.size, at => {
    near = [row.get(at - step), above.get(at), above.get(at - step)].map(byte => Int(byte else 0))
    estimate = near[0] + near[1] - near[2]
    nearest = near.min_by(level => (estimate - level).abs()) else panic("there are three")
    u8.wrap(Int(row[at]) - [0, near[0], near[1], (near[0] + near[1]) / 2, nearest][filter])
  })
}

// `pixels` has each pixel's samples, row by row.
fn encoded(layout: Layout, pixels: [List<Int>], edit rng: random.Rng) -> List<u8> {
  var lines = List<u8>()
  for pass in "1234567".bytes {
    var above = List<u8>()
    for y in 0..layout.height {
      var samples = List<Int>()
      for x in 0..layout.width {
        sent_in: u8 = if layout.is_interlaced { passes[y % 8][x % 8] } else { '1' }
        if sent_in == pass { samples.extend(pixels[y * layout.width + x]) }
      }

      if samples.is_empty() { continue }
      row = packed(samples, layout.depth)
      lines.append(filtered(rng.below(5), row, above, max(pixels[0].size * layout.depth / 8, 1)))
      above = row
    }
  }

  lines
}

fn shown(layout: Layout, pixel: [Int], key: [Int]) -> List<u8> {
  levels = pixel.map(sample => (255.0 * F64(sample) / F64((1 << layout.depth) - 1)).round())
  opacity = if pixel == key { 0.0 } else { 255.0 }
  rgba: List<F64> = match layout.color_type {
    :gray => [levels[0], levels[0], levels[0], opacity]
    :rgb => levels + [opacity]
    :gray_alpha => [levels[0], levels[0], levels[0], levels[1]]
    :rgb_alpha => levels
    :indexed => layout.palette.chunk(pixel[0], 3).map(level => F64(level))
      + [F64(layout.transparency.get(pixel[0]) else 255)]
  }

  rgba[..3].map(
    level => u8((255.0 + (level - 255.0) * rgba[3] / 255.0).round().to_int_clamped(0, 255))
  )
}

type Small = u8 where 1 <= it <= 18

test "every kind of file gives the colors that were encoded" (
  width: Small,
  height: Small,
  is_interlaced: Bool,
  seed: u32,
) {
  var rng = random.new(seed)
  kinds: List<(ColorType, Int, List<Int>)> = [
    (:gray, 1, [1, 2, 4, 8, 16]),
    (:rgb, 3, [8, 16]),
    (:indexed, 1, [1, 2, 4, 8]),
    (:gray_alpha, 2, [8, 16]),
    (:rgb_alpha, 4, [8, 16]),
  ]
  for (color_type, channels, depths) in kinds {
    for depth in depths {
      top = (1 << depth) - 1
      pixels = List.filled_by(
        Int(width) * height,
        _ => List.filled_by(channels, _ => [0, top, rng.below(top + 1)][rng.below(3)]),
      )
      key: List<Int> = if color_type is :gray | :rgb and rng.below(2) == 0 { pixels[0] } else { [] }
      palette = List.filled_by(768, _ => u8(rng.below(256)))
      transparency = if color_type is :indexed {
        palette.last_items(rng.below(top + 2)).list()
      } else {
        packed(key, 16)
      }

      layout = Layout { width, height, color_type, depth, is_interlaced, palette, transparency }
      expect layout.to_rgb(encoded(layout, pixels, edit rng))
        == pixels.flat_map(pixel => shown(layout, pixel, key))
    }
  }
}
