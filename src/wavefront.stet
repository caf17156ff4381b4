// Undoes PNG's filters on 64 rows at once, one in each lane of a vector.
//
// A pixel needs the one to its left and the one above it, so a row can't be done in vectors by
// itself. But if each row runs a pixel behind the one above, all of them can take a step together.
// In this module `n` is the number of bytes in a pixel.
import ./filters { average, paeth }

pub const lanes = 64

// The pixels that are turned from rows into lanes and back at a time.
const tile_pixels = 16

// The lanes start before their rows and run on after them, by up to this many pixels in all.
pub const overrun = lanes + tile_pixels

type Vector = [u8; lanes]
type Stride = Int where 0 <= it < 1 << 40

// `filtered` has 64 rows, each after its filter's number, and then room for the overrun. So does
// `above`, the row before them. Each row of `out` gets its bytes and then an overrun's worth of
// junk.
pub simd fn unfilter<n>(filtered: [u8], above: [u8], width: Size, edit out: [u8]) {
  (from_stride, to_stride) = (1 + n * width, n * (width + overrun))
  var filters = [u8(0); lanes]
  for k in 0..lanes { filters[k] = filtered[k * from_stride] }

  // Sub, Up and None are Paeth's filter with zeros for the neighbors that they don't use.
  var use_left = [u8(0); lanes], use_above = [u8(0); lanes], use_corner = [u8(0); lanes]
  for k in 0..lanes {
    use_left[k] = if filters[k] == 1 or filters[k] == 4 { 255 } else { 0 }
    use_above[k] = if filters[k] == 2 or filters[k] == 4 { 255 } else { 0 }
    use_corner[k] = use_left[k] & use_above[k]
  }

  var lefts = [[u8(0); lanes]; n], corners = [[u8(0); lanes]; n]
  var tile = [[u8(0); lanes]; tile_pixels * n]
  for x in 0..width + lanes - 1 by tile_pixels {
    for part in 0..n {
      to_lanes(filtered[1 + n * x + 16 * part..], from_stride - n, edit tile.chunk(part, 16))
    }

    if x < lanes { clear_before_rows<n>(edit tile, x) }

    top = above[n * x..][..tile_pixels * n]
    for pixel in 0..tile_pixels {
      // There are too many rows for the processor to see that each is used in order.
      for k in 4 * pixel..4 * pixel + 4 {
        filtered.prefetch(k * (from_stride - n) + n * (x + 2 * tile_pixels))
        out.prefetch(k * (to_stride - n) + n * (x + tile_pixels) - 1)
      }

      for channel in 0..n {
        at = n * pixel + channel
        var up = [u8(0); lanes]
        first = top[at]
        for k in 0..lanes {
          up[k] = if k == 0 { first } else { lefts[channel][k - 1] }
        }

        for k in 0..lanes {
          left = lefts[channel][k]
          nearest =
            paeth(left & use_left[k], up[k] & use_above[k], corners[channel][k] & use_corner[k])
          guess = if filters[k] == 3 { average(left, up[k]) } else { nearest }
          lefts[channel][k] = tile[at][k] +% guess
        }

        corners[channel] = up
        tile[at] = lefts[channel]
      }
    }

    for part in 0..n {
      to_rows(tile.chunk(part, 16), to_stride - n, edit out[n * x + 16 * part..])
    }
  }
}

// A lane that hasn't reached its row has to stay 0, as the filters take such pixels to be.
inline fn clear_before_rows<n>(edit tile: [Vector; tile_pixels * n], x: Size) {
  for at, edit vector in tile {
    last_lane = u8(x + at / n)
    for k in 0..lanes {
      vector[k] = if u8(k) <= last_lane { vector[k] } else { 0 }
    }
  }
}

// Loads 16 bytes from each of 64 rows, so that each vector has one byte of every row.
simd fn to_lanes(rows: [u8], stride: Stride, edit vectors: [Vector]) {
  require (lanes - 1) * stride + 16 <= rows.size, vectors.size == 16

  var loaded = [[u8(0); lanes]; 16]
  for i in 0..16 {
    for k in 0..16 { loaded[i][k] = rows[i * stride + k] }
    for k in 0..16 { loaded[i][16 + k] = rows[(16 + i) * stride + k] }
    for k in 0..16 { loaded[i][32 + k] = rows[(32 + i) * stride + k] }
    for k in 0..16 { loaded[i][48 + k] = rows[(48 + i) * stride + k] }
  }

  turned = transposed(loaded)
  for i in 0..16 { vectors[i] = turned[i] }
}

simd fn to_rows(vectors: [Vector], stride: Stride, edit rows: [u8]) {
  require (lanes - 1) * stride + 16 <= rows.size, vectors.size == 16

  var loaded = [[u8(0); lanes]; 16]
  for i in 0..16 { loaded[i] = vectors[i] }
  turned = transposed(loaded)
  for i in 0..16 {
    for k in 0..16 { rows[i * stride + k] = turned[i][k] }
    for k in 0..16 { rows[(16 + i) * stride + k] = turned[i][16 + k] }
    for k in 0..16 { rows[(32 + i) * stride + k] = turned[i][32 + k] }
    for k in 0..16 { rows[(48 + i) * stride + k] = turned[i][48 + k] }
  }
}

// Transposes the four squares of 16 by 16 bytes that lie side by side in `vectors`.
inline fn transposed(vectors: [Vector; 16]) -> [Vector; 16] {
  shuffled(shuffled(shuffled(shuffled(vectors))))
}

inline fn shuffled(vectors: [Vector; 16]) -> [Vector; 16] {
  var out = [[u8(0); lanes]; 16]
  for i in 0..8 {
    out[2 * i] = interleaved(vectors[i], vectors[i + 8], 0)
    out[2 * i + 1] = interleaved(vectors[i], vectors[i + 8], 8)
  }

  out
}

// Alternates 8 bytes of each, from `start` in every group of 16.
inline fn interleaved(a: Vector, b: Vector, start: Int) -> Vector {
  var out = [u8(0); lanes]
  for k in 0..lanes {
    at = k / 16 * 16 + start + k % 16 / 2
    out[k] = if k % 2 == 0 { a[at] } else { b[at] }
  }

  out
}
