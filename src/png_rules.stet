// What the claims mean by PNG's filters, as section 9 of its standard gives them.

spec fn paeth(left: u8, above: u8, corner: u8) -> u8 {
  estimate = Int(left) + above - corner
  (to_left, to_above, to_corner) =
    ((estimate - left).abs(), (estimate - above).abs(), (estimate - corner).abs())
  if to_left <= to_above and to_left <= to_corner {
    left
  } else if to_above <= to_corner {
    above
  } else {
    corner
  }
}

pub spec fn guess(filter: u8, left: u8, above: u8, corner: u8) -> u8 {
  match filter {
    0 => 0
    1 => left
    2 => above
    3 => u8((Int(left) + above) / 2)
    else => paeth(left, above, corner)
  }
}

// The bytes before a row's start count as 0.
pub spec fn byte(row: [u8], at: Int) -> u8 { row.get(at) else 0 }

// Whether the row's byte at `at` is its error plus the filter's guess. A pixel has `step` bytes.
pub spec fn is_undone_at(
  filter: u8,
  errors: [u8],
  above: [u8],
  row: [u8],
  step: Int,
  at: Int,
) -> Bool {
  byte(row, at)
    == byte(errors, at)
      +% guess(filter, byte(row, at - step), byte(above, at), byte(above, at - step))
}

// The same of the first `size` bytes. Only one row can pass for given errors.
pub spec fn is_undone(
  filter: u8,
  errors: [u8],
  above: [u8],
  row: [u8],
  step: Int,
  size: Int,
) -> Bool {
  every at in 0..size { is_undone_at(filter, errors, above, row, step, at) }
}

// Whether `lines`, which each start with a filter's number, stand for `rows`.
pub spec fn are_filtered(lines: [List<u8>], rows: [List<u8>], step: Int) -> Bool {
  lines.size == rows.size and every y, line in lines {
    above = if y == 0 { [] } else { rows[y - 1] }
    line.size == 1 + rows[y].size
      and line[0] <= 4
      and is_undone(line[0], line[1..], above, rows[y], step, rows[y].size)
  }
}

pub spec fn joined(parts: [List<u8>]) -> [u8] { parts.flat_map(part => part) }
