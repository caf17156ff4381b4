// Undoes PNG's filters on a drawing's rows, where nearly every error is 0, and nearly every pixel
// is like the one above it. In this module `n` is the number of bytes in a pixel.
import masks
import ./filters { average, paeth }
import ./png_rules { byte, is_undone, is_undone_at }

// The rows are read and written in whole vectors, so they need this much room after them.
pub const slack = 64

// Roughly how many cycles `unfilter` takes, beyond those of copying the row.
pub simd fn cost(filter: u8, errors: [u8]) -> Int {
  if filter is 0 | 2 { return 0 }
  if filter is 1 | 3 { return errors.size }

  var changes = 0
  for at in 0..errors.size - 63 by 512 { changes += nonzero_bytes(errors, at).count_ones() }
  changes * 8 * 10
}

pub simd fn is_blank(errors: [u8]) -> Bool {
  claim if result {
    every error in errors { error == 0 }
  }

  var any = [u8(0); 64], at: Size = 0
  while at + 64 <= errors.size {
    invariant at % 64 == 0
      and at <= errors.size
      and every i in 0..at { errors[i] == 0 or any[i % 64] != 0 }

    for k in 0..64 { any[k] |= errors[at + k] }
    at += 64
  }

  nonzero_bytes(any, 0) == 0 and errors[at..].all(error => error == 0)
}

pub simd fn unfilter<n>(filter: u8, errors: [u8], above: [u8], edit row: [u8]) {
  require errors.size == row.size, above.size == row.size, row.size >= slack
  require 3 <= n <= 4, (row.size - slack) % n == 0, filter <= 4
  claim is_undone(filter, errors, above, row, n, row.size - slack)

  size = row.size - slack
  match filter {
    0 => row.copy_from(errors)
    1 => in_order<n>(1, errors, above, edit row)
    2 => for at in 0..size by 64 {
      for k in 0..64 { row[at + k] = above[at + k] +% errors[at + k] }
    }
    3 => in_order<n>(3, errors, above, edit row)
    else => {
      row.copy_from(above)
      var at: Size = 0
      while at < size {
        invariant is_undone(4, errors, above, row, n, min(at, size))
        invariant at >= size or rests_from(at - at % n - n, above, row)

        found = nonzero_bytes(errors, at)
        if found == 0 {
          at += 64
        } else {
          start = (at + masks.first_set_bit(found)) / n * n
          at = follow_change<n>(errors, above, edit row, start)
        }
      }
    }
  }
}

// Whether the row is the same as the one above from `start` on.
spec fn rests_from(start: Int, above: [u8], row: [u8]) -> Bool {
  every at in max(start, 0)..row.size { byte(row, at) == byte(above, at) }
}

inline fn nonzero_bytes(bytes: [u8], at: Size) -> u64 {
  require at + 64 <= bytes.size
  claim every i in at..at + masks.first_set_bit(result) { bytes[i] == 0 }

  masks.bitmask_x64(k => bytes[at + k] != 0)
}

inline fn in_order<n>(filter: u8, errors: [u8], above: [u8], edit row: [u8]) {
  require errors.size == row.size, above.size == row.size
  proved require 3 <= n <= 4 and filter is 1 | 3
  claim is_undone(filter, errors, above, row, n, row.size - slack)

  var left = [u8(0); n]
  for at in 0..row.size - slack by n {
    invariant every k in 0..n { left[k] == byte(row, at - n + k) }

    for k in 0..n {
      left[k] =
        errors[at + k] +% (if filter == 1 { left[k] } else { average(left[k], above[at + k]) })
      row[at + k] = left[k]
    }
  }
}

// Where the pixel to the left is like the corner, Paeth's filter guesses the one above. So a
// difference from the row above can only start at an error. This follows one from `start` until
// the rows agree again, and returns where it stopped.
inline fn follow_change<n>(errors: [u8], above: [u8], edit row: [u8], start: Size) -> Size {
  require errors.size == row.size, above.size == row.size
  proved require 3 <= n <= 4 and start % n == 0
  proved require is_undone(4, errors, above, row, n, min(start, row.size - slack))
    and rests_from(start - n, above, row)
  claim is_undone(4, errors, above, row, n, min(result, row.size - slack))
  claim result >= row.size - slack or (result % n == 0 and rests_from(result - n, above, row))

  var left = [u8(0); 16], corner = [u8(0); 16], at = start
  while at < row.size - slack {
    invariant at % n == 0
      and is_undone(4, errors, above, row, n, min(at, row.size - slack))
      and rests_from(at, above, row)
    invariant every k in 0..n {
      (left[k] == corner[k] and byte(row, at - n + k) == byte(above, at - n + k))
        or (left[k] == byte(row, at - n + k) and corner[k] == byte(above, at - n + k))
    }

    var up = [u8(0); 16]
    for k in 0..16 { up[k] = above[at + k] }
    for k in 0..16 {
      pixel = errors[at + k] +% paeth(left[k], up[k], corner[k])
      left[k] = if k < n { pixel } else { up[k] }
    }

    for k in 0..16 { row[at + k] = left[k] }
    corner = up
    at += n
    if masks.bitmask_x16(k => left[k] != up[k]) == 0 { break }
  }

  at
}
