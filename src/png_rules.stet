// What the claims mean by a PNG file and its filters, as its standard gives them.
import crc
import ./deflate_rules { compresses }
import ./picture { Sheet }

pub spec fn paeth(left: u8, above: u8, corner: u8) -> u8 {
  estimate = Int(left) + above - corner
  (to_left, to_above, to_corner) =
    ((estimate - left).abs(), (estimate - above).abs(), (estimate - corner).abs())
  if to_left <= to_above and to_left <= to_corner {
    left
  } else if to_above <= to_corner {
    above
  } else {
    corner
  }
}

pub spec fn guess(filter: u8, left: u8, above: u8, corner: u8) -> u8 {
  match filter {
    0 => 0
    1 => left
    2 => above
    3 => u8((Int(left) + above) / 2)
    else => paeth(left, above, corner)
  }
}

// The bytes before a row's start count as 0.
pub spec fn byte(row: [u8], at: Int) -> u8 { row.get(at) else 0 }

// Whether the row's byte at `at` is its error plus the filter's guess. A pixel has `step` bytes.
pub spec fn is_undone_at(
  filter: u8,
  errors: [u8],
  above: [u8],
  row: [u8],
  step: Int,
  at: Int,
) -> Bool {
  byte(row, at)
    == byte(errors, at)
      +% guess(filter, byte(row, at - step), byte(above, at), byte(above, at - step))
}

// The same of the first `size` bytes. Only one row can pass for given errors.
pub spec fn is_undone(
  filter: u8,
  errors: [u8],
  above: [u8],
  row: [u8],
  step: Int,
  size: Int,
) -> Bool {
  every at in 0..size { is_undone_at(filter, errors, above, row, step, at) }
}

// Whether `lines`, which each start with a filter's number, stand for `rows`.
pub spec fn are_filtered(lines: [List<u8>], rows: [List<u8>], step: Int) -> Bool {
  lines.size == rows.size and every y, line in lines {
    above = if y == 0 { [] } else { rows[y - 1] }
    line.size == 1 + rows[y].size
      and line[0] <= 4
      and is_undone(line[0], line[1..], above, rows[y], step, rows[y].size)
  }
}

// A level that's mixed with white paper, to the nearest whole number.
pub spec fn faded(level: u8, alpha: u8) -> Int {
  claim if alpha == 255 { result == level }
  claim if alpha == 0 or level == 255 { result == 255 }

  255 - ((255 - Int(level)) * alpha + 127) / 255
}

// Whether the first `count` pixels of `rgb` are those of `rgba`, laid on white paper.
pub spec fn shows_on_paper(rgba: [u8], rgb: [u8], count: Int) -> Bool {
  every at in 0..3 * count {
    byte(rgb, at) == faded(byte(rgba, at / 3 * 4 + at % 3), byte(rgba, at / 3 * 4 + 3))
  }
}

pub spec fn joined(parts: [List<u8>]) -> [u8] { parts.flat_map(part => part) }

pub spec fn chunk(kind: [u8], body: [u8]) -> [u8] {
  opaque

  big_endian_bytes(body.size, 4) + kind + body + big_endian_bytes(crc.crc32_of(0, kind + body), 4)
}

// The start of a file of 8-bit grays that isn't interlaced, up to the end of these data chunks.
pub spec fn gray_opening(sheet: Sheet, bodies: [List<u8>]) -> [u8] {
  size = big_endian_bytes(sheet.width, 4) + big_endian_bytes(sheet.height, 4)
  [0x89, 0x50, 0x4e, 0x47, 0x0d, 0x0a, 0x1a, 0x0a]
    + chunk("IHDR", size + [8, 0, 0, 0, 0])
    + (if sheet.resolution is some(resolution) { chunk("pHYs", resolution) } else { [] })
    + (if sheet.orientation is some(turn) { chunk("eXIf", only_orientation(turn)) } else { [] })
    + bodies.flat_map(body => chunk("IDAT", body))
}

// Big-endian Exif with one directory, whose one entry is the orientation.
spec fn only_orientation(orientation: u8) -> [u8] {
  [0x4d, 0x4d, 0, 42, 0, 0, 0, 8, 0, 1]
    + [0x01, 0x12, 0, 3, 0, 0, 0, 1, 0, orientation, 0, 0]
    + [0, 0, 0, 0]
}

pub proof fn one_more_chunk(sheet: Sheet, bodies: [List<u8>], body: [u8]) {
  claim gray_opening(sheet, bodies + [body]) == gray_opening(sheet, bodies) + chunk("IDAT", body)
}

// The bodies of a file's data chunks, and the filtered rows that those hold.
pub spec data GrayPng { bodies: List<List<u8>>, lines: List<List<u8>> }

pub spec fn GrayPng.explains(self, file: [u8], sheet: Sheet, rows: [List<u8>]) -> Bool {
  file == gray_opening(sheet, @bodies) + chunk("IEND", [])
    and compresses(joined(@bodies), joined(@lines))
    and are_filtered(@lines, rows, 1)
}

// Whether the file has the sheet's size, resolution and orientation, and decodes to these rows.
pub spec fn is_gray_png(file: [u8], sheet: Sheet, rows: [List<u8>]) -> Bool {
  any parts: GrayPng { parts.explains(file, sheet, rows) }
}
