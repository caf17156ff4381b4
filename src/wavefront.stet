// Undoes PNG's filters on 64 rows at once, one in each lane of a vector.
//
// A pixel needs the one to its left and the one above it, so a row can't be done in vectors by
// itself. But if each row runs a pixel behind the one above, all of them can take a step together.
// In this module `n` is the number of bytes in a pixel.
part proofs/wavefront

import ./filters { average, paeth }
import ./png_rules { byte, guess, is_undone }

pub const lanes = 64

// The pixels that are turned from rows into lanes and back at a time.
const tile_pixels = 16

// The lanes start before their rows and run on after them, by up to this many pixels in all.
pub const overrun = lanes + tile_pixels

type Vector = [u8; lanes]
type Stride = Int where 0 <= it < 1 << 40

spec fn cell(rows: [u8], stride: Int, row: Int, at: Int) -> u8 { byte(rows, row * stride + at) }

// What the lanes hold. A position `at` in lane k is byte `at - n * k` of row k.
spec data Wave { filtered: List<u8>, above: List<u8>, width: Int, n: Int }

spec fn Wave.filter(self, k: Int) -> u8 { byte(@filtered, k * (1 + @n * @width)) }

spec fn Wave.error(self, k: Int, at: Int) -> u8 {
  if at < @n * k { 0 } else { cell(@filtered, 1 + @n * @width - @n, k, 1 + at) }
}

// The lane before the first has the row above.
spec fn Wave.value(self, k: Int, at: Int) -> u8 {
  decreases max(at + 1, 0)

  if k < 0 { return byte(@above, at + @n) }
  if at < 0 or at < @n * k or @n < 1 { return 0 }
  @error(k, at) +% guess_or_zero(
    @filter(k),
    @value(k, at - @n),
    @value(k - 1, at - @n),
    @value(k - 1, at - 2 * @n),
  )
}

// A lane past the band's last row can have any number for its filter.
spec fn guess_or_zero(filter: u8, left: u8, above: u8, corner: u8) -> u8 {
  if filter > 4 { 0 } else { guess(filter, left, above, corner) }
}

spec fn Wave.is_in(self, vector: Vector, lanes_back: Int, at: Int) -> Bool {
  every k in 0..lanes { vector[k] == @value(k - lanes_back, at) }
}

// Whether each lane's values before `end` have been stored.
spec fn Wave.is_stored(self, out: [u8], stride: Int, end: Int) -> Bool {
  every k in 0..lanes {
    every at in 0..end { cell(out, stride, k, at) == @value(k, at) }
  }
}

// Whether row k of `out` is row k of `filtered` with its filter undone.
pub spec fn has_row(filtered: [u8], above: [u8], out: [u8], n: Int, width: Int, k: Int) -> Bool {
  (from_stride, to_stride) = (1 + n * width, n * (width + overrun))
  every at in 0..n * width {
    up = if k == 0 { byte(above, at) } else { cell(out, to_stride, k - 1, at) }
    corner = if at < n {
      0
    } else if k == 0 {
      byte(above, at - n)
    } else {
      cell(out, to_stride, k - 1, at - n)
    }

    left = if at < n { 0 } else { cell(out, to_stride, k, at - n) }
    cell(out, to_stride, k, at)
      == cell(filtered, from_stride, k, 1 + at)
        +% guess(cell(filtered, from_stride, k, 0), left, up, corner)
  }
}

// `filtered` has 64 rows, each after its filter's number, and then room for the overrun. So does
// `above`, the row before them. Each row of `out` gets its bytes and then an overrun's worth of
// junk.
pub simd fn unfilter<n>(filtered: [u8], above: [u8], width: Size, edit out: [u8]) {
  require 3 <= n <= 4
  claim every k in 0..lanes {
    if cell(filtered, 1 + n * width, k, 0) <= 4 { has_row(filtered, above, out, n, width, k) }
  }

  spec wave = Wave { filtered, above, width, n }
  (from_stride, to_stride) = (1 + n * width, n * (width + overrun))
  var filters = [u8(0); lanes]
  for k in 0..lanes { filters[k] = filtered[k * from_stride] }

  prove every k in 0..lanes { filters[k] == wave.filter(k) }

  // Sub, Up and None are Paeth's filter with zeros for the neighbors that they don't use.
  var use_left = [u8(0); lanes], use_above = [u8(0); lanes], use_corner = [u8(0); lanes]
  for k in 0..lanes {
    invariant every j in 0..k {
      use_left[j] == (if filters[j] is 1 | 4 { 255 } else { 0 })
        and use_above[j] == (if filters[j] is 2 | 4 { 255 } else { 0 })
        and use_corner[j] == (if filters[j] == 4 { 255 } else { 0 })
    }

    use_left[k] = if filters[k] == 1 or filters[k] == 4 { 255 } else { 0 }
    use_above[k] = if filters[k] == 2 or filters[k] == 4 { 255 } else { 0 }
    use_corner[k] = use_left[k] & use_above[k]
  }

  var lefts = [[u8(0); lanes]; n], corners = [[u8(0); lanes]; n]
  var tile = [[u8(0); lanes]; tile_pixels * n]
  var x: Size = 0
  while x < width + lanes - 1 {
    // All before this tile is stored, and the lanes carry in their left and corner neighbors.
    invariant x % tile_pixels == 0 and wave.is_stored(out, to_stride - n, n * x)
    invariant every c in 0..n {
      wave.is_in(lefts[c], 0, n * x + c - n) and wave.is_in(corners[c], 1, n * x + c - 2 * n)
    }

    for part in 0..n {
      invariant every at in 0..16 * part {
        every k in 0..lanes {
          tile[at][k] == cell(filtered, from_stride - n, k, 1 + n * x + at)
        }
      }

      to_lanes(filtered[1 + n * x + 16 * part..], from_stride - n, edit tile.chunk(part, 16))
    }

    if x < lanes { clear_before_rows<n>(edit tile, x) }

    top = above[n * x..][..tile_pixels * n]
    for pixel in 0..tile_pixels {
      invariant wave.is_done_up_to(tile, n * x, n * pixel)
      invariant every c in 0..n {
        wave.is_in(lefts[c], 0, n * (x + pixel) + c - n)
          and wave.is_in(corners[c], 1, n * (x + pixel) + c - 2 * n)
      }

      // There are too many rows for the processor to see that each is used in order.
      for k in 4 * pixel..4 * pixel + 4 {
        filtered.prefetch(k * (from_stride - n) + n * (x + 2 * tile_pixels))
        out.prefetch(k * (to_stride - n) + n * (x + tile_pixels) - 1)
      }

      for channel in 0..n {
        invariant wave.is_done_up_to(tile, n * x, n * pixel + channel)
        invariant every c in 0..n {
          last = n * (x + pixel) + c - (if c < channel { 0 } else { n })
          wave.is_in(lefts[c], 0, last) and wave.is_in(corners[c], 1, last - n)
        }

        at = n * pixel + channel
        var up = [u8(0); lanes]
        first = top[at]
        for k in 0..lanes {
          up[k] = if k == 0 { first } else { lefts[channel][k - 1] }
        }

        spec here = n * x + at
        prove wave.is_in(up, 1, here - n)
        for k in 0..lanes {
          invariant every j in 0..lanes {
            lefts[channel][j] == wave.value(j, if j < k { here } else { here - n })
          }

          left = lefts[channel][k]
          nearest =
            paeth(left & use_left[k], up[k] & use_above[k], corners[channel][k] & use_corner[k])
          guessed = if filters[k] == 3 { average(left, up[k]) } else { nearest }
          prove guessed == guess_or_zero(wave.filter(k), left, up[k], corners[channel][k])
          proof one_step(wave, k, here)
          lefts[channel][k] = tile[at][k] +% guessed
        }

        corners[channel] = up
        tile[at] = lefts[channel]
      }
    }

    for part in 0..n {
      spec before = out
      to_rows(tile.chunk(part, 16), to_stride - n, edit out[n * x + 16 * part..])
      proof more_is_stored(
        wave,
        before,
        out,
        to_stride - n,
        n * x + 16 * part,
        tile.chunk(part, 16),
      )
    }

    x += tile_pixels
  }

  prove every k in 0..lanes {
    if wave.filter(k) <= 4 { has_row(filtered, above, out, n, width, k) }
  } by {
    lanes_are_rows(wave, out, n * x, k)
  }
}

// Whether a tile that begins at `start` has `count` vectors of values, and then errors.
spec fn Wave.is_done_up_to(self, tile: [Vector], start: Int, count: Int) -> Bool {
  every at, vector in tile {
    every k in 0..lanes {
      vector[k] == if at < count { @value(k, start + at) } else { @error(k, start + at) }
    }
  }
}

// Whether 16 bytes of each row are those of `vectors`, and the rest are as they were.
spec fn has_stored(before: [u8], after: [u8], stride: Int, vectors: [Vector]) -> Bool {
  vectors.size == 16 and every k in 0..lanes {
    every at in 0..stride {
      cell(after, stride, k, at)
        == if at < 16 { vectors[at][k] } else { cell(before, stride, k, at) }
    }
  }
}

// A lane that hasn't reached its row has to stay 0, as the filters take such pixels to be.
inline fn clear_before_rows<n>(edit tile: [Vector; tile_pixels * n], x: Size) {
  proved require n > 0
  claim every at, vector in tile {
    every k in 0..lanes {
      vector[k] == if k <= x + at / n { (old tile)[at][k] } else { 0 }
    }
  }

  for at, edit vector in tile {
    last_lane = u8(x + at / n)
    for k in 0..lanes {
      vector[k] = if u8(k) <= last_lane { vector[k] } else { 0 }
    }
  }
}

// Loads 16 bytes from each of 64 rows, so that each vector has one byte of every row.
simd fn to_lanes(rows: [u8], stride: Stride, edit vectors: [Vector]) {
  require (lanes - 1) * stride + 16 <= rows.size, vectors.size == 16
  claim every at, vector in vectors {
    every k in 0..lanes { vector[k] == cell(rows, stride, k, at) }
  }

  var loaded = [[u8(0); lanes]; 16]
  for i in 0..16 {
    invariant every j in 0..i {
      every k in 0..lanes { loaded[j][k] == cell(rows, stride, k / 16 * 16 + j, k % 16) }
    }

    for k in 0..16 { loaded[i][k] = rows[i * stride + k] }
    for k in 0..16 { loaded[i][16 + k] = rows[(16 + i) * stride + k] }
    for k in 0..16 { loaded[i][32 + k] = rows[(32 + i) * stride + k] }
    for k in 0..16 { loaded[i][48 + k] = rows[(48 + i) * stride + k] }
  }

  turned = transposed(loaded)
  for i in 0..16 { vectors[i] = turned[i] }
}

simd fn to_rows(vectors: [Vector], stride: Stride, edit rows: [u8]) {
  require (lanes - 1) * stride + 16 <= rows.size, vectors.size == 16
  proved require stride >= 16
  claim has_stored(old rows, rows, stride, vectors)

  var loaded = [[u8(0); lanes]; 16]
  for i in 0..16 { loaded[i] = vectors[i] }
  turned = transposed(loaded)
  for i in 0..16 {
    invariant every k in 0..lanes {
      every at in 0..stride {
        cell(rows, stride, k, at)
          == if at < 16 and k % 16 < i { vectors[at][k] } else { cell(old rows, stride, k, at) }
      }
    }

    store_quarter(turned[i], 0, edit rows, stride, i)
    store_quarter(turned[i], 16, edit rows, stride, 16 + i)
    store_quarter(turned[i], 32, edit rows, stride, 32 + i)
    store_quarter(turned[i], 48, edit rows, stride, 48 + i)
  }
}

inline fn store_quarter(vector: Vector, start: Int, edit rows: [u8], stride: Stride, row: Int) {
  proved require stride >= 16 and 0 <= start <= 48 and 0 <= row
  claim every k in 0..lanes {
    every at in 0..stride {
      cell(rows, stride, k, at)
        == if at < 16 and k == row { vector[start + at] } else { cell(old rows, stride, k, at) }
    }
  }

  for k in 0..16 { rows[row * stride + k] = vector[start + k] }
}

// Transposes the four squares of 16 by 16 bytes that lie side by side in `vectors`.
inline fn transposed(vectors: [Vector; 16]) -> [Vector; 16] {
  claim every i in 0..16 {
    every k in 0..lanes { result[i][k] == vectors[k % 16][k / 16 * 16 + i] }
  }

  shuffled(shuffled(shuffled(shuffled(vectors))))
}

inline fn shuffled(vectors: [Vector; 16]) -> [Vector; 16] {
  claim every i in 0..16 {
    every k in 0..lanes {
      result[i][k] == vectors[i / 2 + 8 * (k % 2)][k / 16 * 16 + 8 * (i % 2) + k % 16 / 2]
    }
  }

  var out = [[u8(0); lanes]; 16]
  for i in 0..8 {
    out[2 * i] = interleaved(vectors[i], vectors[i + 8], 0)
    out[2 * i + 1] = interleaved(vectors[i], vectors[i + 8], 8)
  }

  out
}

// Alternates 8 bytes of each, from `start` in every group of 16.
inline fn interleaved(a: Vector, b: Vector, start: Int) -> Vector {
  var out = [u8(0); lanes]
  for k in 0..lanes {
    at = k / 16 * 16 + start + k % 16 / 2
    out[k] = if k % 2 == 0 { a[at] } else { b[at] }
  }

  out
}
