// Lemmas about the lanes.
part of wavefront

pub proof fn a_row_is_undone(
  filtered: [u8],
  top: [u8],
  out: [u8],
  n: Int,
  width: Int,
  k: Int,
  line: [u8],
  above: [u8],
  row: [u8],
) {
  spec from_stride = 1 + n * width
  spec to_stride = n * (width + overrun)

  require n is 3 | 4, width >= 0, k >= 0, has_row(filtered, top, out, n, width, k)
  require (k + 1) * from_stride <= filtered.size,
    line == filtered[k * from_stride..(k + 1) * from_stride]
  require (k + 1) * to_stride <= out.size, row == out[k * to_stride..(k + 1) * to_stride]
  require above == if k == 0 { top } else { out[(k - 1) * to_stride..k * to_stride] }

  claim is_undone(line[0], line[1..], above, row, n, n * width)
}

proof fn lanes_are_rows(wave: Wave, out: [u8], end: Int, k: Int) {
  require wave.n is 3 | 4, wave.width >= 0, 0 <= k < lanes, wave.filter(k) <= 4
  require end >= wave.n * (wave.width + lanes - 1),
    wave.is_stored(out, wave.n * (wave.width + overrun) - wave.n, end)
  claim has_row(wave.filtered, wave.above, out, wave.n, wave.width, k)

  n = wave.n
  prove every row in 0..lanes {
    every at in 0..n * wave.width {
      cell(out, n * (wave.width + overrun), row, at) == wave.value(row, at + n * row)
    }
  }
}

proof fn one_step(wave: Wave, k: Int, at: Int) {
  require wave.n is 3 | 4, 0 <= k, 0 <= at

  spec n = wave.n
  claim wave.value(k, at)
    == wave.error(k, at) +% guess_or_zero(
      wave.filter(k),
      wave.value(k, at - n),
      wave.value(k - 1, at - n),
      wave.value(k - 1, at - 2 * n),
    )
}

proof fn more_is_stored(
  wave: Wave,
  before: [u8],
  after: [u8],
  stride: Int,
  start: Int,
  vectors: [Vector],
) {
  require 0 <= start <= before.size,
    start + 16 <= stride,
    after.size == before.size,
    after[..start] == before[..start]
  require has_stored(before[start..], after[start..], stride, vectors),
    wave.is_stored(before, stride, start)
  require every at, vector in vectors { wave.is_in(vector, 0, start + at) }
  claim wave.is_stored(after, stride, start + 16)

  prove every k in 0..lanes {
    every at in 0..start + 16 { cell(after, stride, k, at) == wave.value(k, at) }
  } by {
    if at < start and k > 0 {
      prove cell(after, stride, k, at) == cell(after[start..], stride, k - 1, stride + at - start)
    }
  }
}
