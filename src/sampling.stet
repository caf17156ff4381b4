// Finds the places on a page where two distinct colors meet.
import ./color { Color, are_distinct, squared_distance }
import ./picture { Picture }

// Two distinct neighbors. `second` is at (x, y), and `first` is to its left or above it.
pub data Contrast { first: Color, second: Color, x: u32, y: u32 }

// A square page has at least this many grid points each way, whatever its resolution. On A4 they
// are under a millimeter apart.
const grid_side = 300

// A smaller distance between nearby pixels is a scan's grain or gentle shading, and not an edge.
const grain = 8

// Walks a grid, and compares each point with the one before it in its row and in its column.
pub fn contrasts(picture: Picture) -> List<Contrast> {
  step = max(1, (picture.width * picture.height).isqrt() / grid_side)
  var found = List<Contrast>()
  var last_in_columns: List<Color?> = List.filled(picture.width.ceil_div(step), none)
  for row in 0..picture.height.ceil_div(step) {
    var last_in_row: Color? = none
    for column, edit last_in_column in last_in_columns {
      x = staggered(column, row, step, picture.width)
      y = staggered(row, column, step, picture.height)
      if is_on_soft_edge(picture, x, y, reach: step.ceil_div(3)) { continue }

      here = picture.at(x, y)
      for neighbor in [last_in_row, last_in_column] {
        if neighbor is some(first) and are_distinct(first, here) {
          found.push(Contrast { first, second: here, x: u32(x), y: u32(y) })
        }
      }

      last_in_row = here
      last_in_column = here
    }
  }

  found
}

// Where a grid point is along a side of `size` pixels. Each `turn` takes the next pixel of the
// cell, or else a ruled line could lie between two rows of the grid, and be turned white unnoticed.
fn staggered(cell: Int, turn: Int, step: Int, size: Int) -> Int {
  start = cell * step
  start + turn % min(step, size - start)
}

// Scanning and anti-aliasing mix two objects' colors along their edge. Passing over such a point
// compares the objects themselves, where keeping it would report two weak contrasts that aren't
// real.
fn is_on_soft_edge(picture: Picture, x: Int, y: Int, reach: Int) -> Bool {
  here = picture.at(x, y)
  left = picture.at(max(x - reach, 0), y)
  right = picture.at(min(x + reach, picture.width - 1), y)
  above = picture.at(x, max(y - reach, 0))
  below = picture.at(x, min(y + reach, picture.height - 1))
  is_between(left, here, right) or is_between(above, here, below)
}

fn is_between(start: Color, middle: Color, end: Color) -> Bool {
  whole = squared_distance(start, end)
  [start, end].all(side => grain * grain <= squared_distance(side, middle) < whole)
}
