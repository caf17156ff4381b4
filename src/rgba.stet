// Lays RGBA pixels on white paper, in vectors.
import masks
import ./png_rules { shows_on_paper }

const block_pixels = 64

// Goes on to the end of a block, so both lists need that much room.
pub simd fn on_paper(rgba: [u8], pixels: Size, edit rgb: [u8]) {
  claim shows_on_paper(rgba, rgb, pixels)

  for i in 0..pixels.ceil_div(block_pixels) {
    invariant shows_on_paper(rgba, rgb, i * block_pixels)

    from = rgba.chunk(i, 4 * block_pixels)
    edit to = rgb.chunk(i, 3 * block_pixels)
    var all = [u8(255); 64]
    for start in 0..from.size by 64 {
      for k in 0..64 { all[k] &= from[start + k] }
    }

    prove every at, level in from { all[at % 64] != 255 or level == 255 }
    translucent = masks.bitmask_x64(k => all[k] != 255)
    if translucent & 0x8888_8888_8888_8888 == 0 {
      // Every fourth byte is an alpha, so the whole block is opaque.
      prove every k in 0..block_pixels { from[4 * k + 3] == 255 }
      drop_alpha(from, edit to)
    } else {
      fade(from, edit to)
    }
  }
}

inline fn drop_alpha(from: [u8], edit to: [u8]) {
  require from.size == 4 * block_pixels, to.size == 3 * block_pixels
  claim every at, level in to { level == from[at / 3 * 4 + at % 3] }

  for part in 0..3 {
    var first = [u8(0); 64], second = [u8(0); 64], kept = [u8(0); 64]
    for k in 0..64 { first[k] = from[64 * part + k] }
    for k in 0..64 { second[k] = from[64 * part + 64 + k] }
    for k in 0..64 {
      at = (64 * part + k) / 3 * 4 + (64 * part + k) % 3 - 64 * part
      kept[k] = if at < 64 { first[at] } else { second[at - 64] }
    }

    for k in 0..64 { to[64 * part + k] = kept[k] }
  }
}

inline fn fade(from: [u8], edit to: [u8]) {
  require from.size == 4 * block_pixels, to.size == 3 * block_pixels
  claim shows_on_paper(from, to, block_pixels)

  for k in 0..block_pixels {
    alpha = from[4 * k + 3]
    to[3 * k] = faded(from[4 * k], alpha)
    to[3 * k + 1] = faded(from[4 * k + 1], alpha)
    to[3 * k + 2] = faded(from[4 * k + 2], alpha)
  }
}

inline fn faded(level: u8, alpha: u8) -> u8 {
  claim result == png_rules.faded(level, alpha)

  ~u8.wrap((u16(~level) *% u16(alpha) +% 127) / 255)
}
