// Counts the pixels of each color. A color always gets the same gray, so converting it once stands
// for converting all of its pixels, and a book has far fewer colors than pixels.
import ./cleaning { Cleaning }
import ./color { Color }
import ./conversion { Conversion, Copier }
import ./lane { ColorRow, LaneConversion, LaneCopier, lanes }
import ./picture { color_at }
import ./rules { Printing, pixel_at }

// The colors are divided into cubes of 8 by 8 by 8, and only the cubes in use take memory.
const cube_size = 512
const cube_count = (1 << 24) / cube_size

data Cube { corner: Color, counts: [Int; cube_size] }

inline fn slot_of(color: Color) -> Int {
  (Int(color.red) / 8 * 32 + Int(color.green) / 8) * 32 + Int(color.blue) / 8
}

inline fn place_in_cube(color: Color) -> Int {
  (Int(color.red) % 8 * 8 + Int(color.green) % 8) * 8 + Int(color.blue) % 8
}

fn corner_of(color: Color) -> Color {
  Color { red: color.red / 8 * 8, green: color.green / 8 * 8, blue: color.blue / 8 * 8 }
}

fn color_in_cube(corner: Color, at: Int) -> Color {
  Color {
    red: corner.red +% u8.wrap(at / 64),
    green: corner.green +% u8.wrap(at / 8 % 8),
    blue: corner.blue +% u8.wrap(at % 8),
  }
}

spec fn Cube.ink_at(self, at: Int, printing: Printing) -> Int {
  if 0 <= at < cube_size { @counts[at] * printing.ink(color_in_cube(@corner, at)) } else { 0 }
}

spec fn Cube.ink_up_to(self, end: Int, printing: Printing) -> Int {
  range_list(0, end).sum(at => @ink_at(at, printing))
}

spec fn ink_in(cubes: [Cube], printing: Printing) -> Int {
  cubes.sum(cube => cube.ink_up_to(cube_size, printing))
}

// `slots` has each cube's position in `cubes` plus one, or 0 for a cube that isn't in use.
pub type Palette { slots: List<u16>, cubes: List<Cube> } where slots.size == cube_count
  claim every i, slot in @slots {
    slot == 0 or (slot <= @cubes.size and slot_of(@cubes[slot - 1].corner) == i)
  }
  claim every cube in @cubes {
    cube.corner == corner_of(cube.corner) and every count in cube.counts { count >= 0 }
  }

// The ink that all of the counted pixels would take.
pub spec fn Palette.ink(self, printing: Printing) -> Int { ink_in(@cubes, printing) }

pub fn Palette.new() -> Palette {
  claim every printing: Printing { result.ink(printing) == 0 }

  Palette { slots: List.filled(cube_count, u16(0)), cubes: [] }
}

// Paper and flat colors are counted this many pixels at a time.
const block_pixels = 32

pub fn Palette.add_pixels(edit self, rgb: [u8]) {
  claim every printing: Printing {
    @ink(printing) == (old self).ink(printing) + printing.total_ink(rgb)
  }

  pixels = rgb.size / 3
  for first in 0..pixels by block_pixels {
    invariant every printing: Printing {
      @ink(printing) == (old self).ink(printing) + printing.ink_up_to(rgb, min(first, pixels))
    }

    end = min(first + block_pixels, pixels)
    is_flat = rgb[3 * first + 3..3 * end] == rgb[3 * first..3 * end - 3]
    if is_flat {
      prove every i in first..end { pixel_at(rgb, 3 * i) == pixel_at(rgb, 3 * first) }
      prove every printing: Printing {
        printing.ink_up_to(rgb, end)
          == printing.ink_up_to(rgb, first) + (end - first) * printing.ink(pixel_at(rgb, 3 * first))
      } by {
        flat_ink(printing, rgb, first, end)
      }

      @add(color_at(rgb, first), end - first)
    } else {
      for i in first..end {
        invariant every printing: Printing {
          @ink(printing) == (old self).ink(printing) + printing.ink_up_to(rgb, i)
        }

        @add(color_at(rgb, i), 1)
      }
    }
  }
}

proof fn flat_ink(printing: Printing, rgb: [u8], first: Int, end: Int) {
  require 0 <= first <= end
  require every i in first..end { pixel_at(rgb, 3 * i) == pixel_at(rgb, 3 * first) }
  claim printing.ink_up_to(rgb, end)
    == printing.ink_up_to(rgb, first) + (end - first) * printing.ink(pixel_at(rgb, 3 * first))

  if first < end { flat_ink(printing, rgb, first, end - 1) }
}

pub fn Palette.add_all(edit self, other: Palette) {
  claim every printing: Printing {
    @ink(printing) == (old self).ink(printing) + other.ink(printing)
  }

  for done, cube in other.cubes {
    for at, count in cube.counts {
      invariant every printing: Printing {
        @ink(printing)
          == (old self).ink(printing)
            + ink_in(other.cubes[..done], printing)
            + cube.ink_up_to(at, printing)
      }

      if count > 0 { @add(color_in_cube(cube.corner, at), count) }
    }
  }
}

inline fn Palette.add(edit self, color: Color, count: Int) {
  proved require count >= 0
  claim every printing: Printing {
    @ink(printing) == (old self).ink(printing) + count * printing.ink(color)
  }

  edit slot = @slots[slot_of(color)]
  if slot == 0 { slot = start_cube(edit @cubes, color) }
  spec before = @cubes[slot - 1]
  @cubes[slot - 1].counts[place_in_cube(color)] += count
  spec after = @cubes[slot - 1]
  prove every printing: Printing {
    after.ink_up_to(cube_size, printing)
      == before.ink_up_to(cube_size, printing) + count * printing.ink(color)
  } by {
    sum_differs_at(
      range_list(0, cube_size),
      place_in_cube(color),
      at => before.ink_at(at, printing),
      at => after.ink_at(at, printing),
    )
  }
}

// Adds the cube that `color` is in, and returns its slot.
fn start_cube(edit cubes: List<Cube>, color: Color) -> u16 {
  claim every printing: Printing { ink_in(cubes, printing) == ink_in(old cubes, printing) }

  cubes.push(Cube { corner: corner_of(color), counts: [0; cube_size] })
  u16(cubes.size)
}

data CountedRow { colors: ColorRow, counts: [u16; lanes] }

spec fn CountedRow.ink_at(self, k: Int, printing: Printing) -> Int {
  claim 0 <= result <= 255 * max_lane_count

  if 0 <= k < lanes {
    @counts[k] * (255 - printing.level_of_cleaned(@colors.at(k)))
  } else {
    0
  }
}

spec fn CountedRow.ink(self, printing: Printing) -> Int {
  range_list(0, lanes).sum(k => @ink_at(k, printing))
}

spec fn ink_of(rows: [CountedRow], printing: Printing) -> Int { rows.sum(row => row.ink(printing)) }

// A palette that's cleaned and laid out for vectors. A color with too many pixels for one lane
// takes several.
pub type PaletteRows { rows: List<CountedRow> = [], used: Size = 0 }
  claim @rows.size == @used.ceil_div(lanes)
  claim every k in 0..lanes {
    if 0 < @used % lanes <= k { @rows[@used / lanes].counts[k] == 0 }
  }

pub spec fn PaletteRows.exact_ink(self, printing: Printing) -> Int { ink_of(@rows, printing) }

const max_lane_count = 65_535

// A lane adds up ink in 32 bits, and one row adds at most 255 times `max_lane_count`.
const rows_per_batch = 256

pub fn Palette.rows(self, cleaning: Cleaning) -> PaletteRows {
  claim every printing: Printing {
    if printing.conversion.cleaning == cleaning { result.exact_ink(printing) == @ink(printing) }
  }

  var rows = PaletteRows {}
  for done, cube in @cubes {
    for at, count in cube.counts {
      invariant every printing: Printing {
        if printing.conversion.cleaning == cleaning {
          rows.exact_ink(printing)
            == ink_in(@cubes[..done], printing) + cube.ink_up_to(at, printing)
        }
      }

      if count > 0 {
        rows.add(cleaning.clean(color_in_cube(cube.corner, at)), count)
      }
    }
  }

  rows
}

fn PaletteRows.add(edit self, cleaned: Color, count: Int) {
  proved require count >= 0
  claim every printing: Printing {
    @exact_ink(printing)
      == (old self).exact_ink(printing) + count * (255 - printing.level_of_cleaned(cleaned))
  }

  var left = count
  while left > 0 {
    invariant left >= 0 and every printing: Printing {
      @exact_ink(printing)
        == (old self).exact_ink(printing)
          + (count - left) * (255 - printing.level_of_cleaned(cleaned))
    }

    part = min(left, max_lane_count)
    @add_lane(cleaned, u16(part))
    left -= part
  }
}

fn PaletteRows.add_lane(edit self, cleaned: Color, count: u16) {
  claim every printing: Printing {
    @exact_ink(printing)
      == (old self).exact_ink(printing) + count * (255 - printing.level_of_cleaned(cleaned))
  }

  k = @used % lanes
  if k == 0 {
    @rows.push(CountedRow { colors: ColorRow.filled(0), counts: [0; lanes] })
  }

  edit row = @rows[@used / lanes]
  spec before = row
  row.colors.set(k, cleaned)
  row.counts[k] = count
  prove every printing: Printing {
    row.ink(printing) == before.ink(printing) + count * (255 - printing.level_of_cleaned(cleaned))
  } by {
    sum_differs_at(
      range_list(0, lanes),
      k,
      j => before.ink_at(j, printing),
      j => row.ink_at(j, printing),
    )
  }

  @used += 1
}

// The darkness of the copy, summed over every pixel. A black pixel adds 255.
pub fn PaletteRows.ink(self, conversion: Conversion, copier: Copier) -> Int {
  spec printing = Printing { conversion, copier }
  claim result == @exact_ink(printing)

  var ink = 0
  for i in 0..@rows.size.ceil_div(rows_per_batch) {
    ink += batch_ink(@rows.chunk_up_to(i, rows_per_batch), conversion, copier)
  }

  ink
}

simd fn batch_ink(rows: [CountedRow], conversion: Conversion, copier: Copier) -> Int {
  require rows.size <= rows_per_batch
  spec printing = Printing { conversion, copier }
  claim result == ink_of(rows, printing)

  (lane_conversion, lane_copier) = (LaneConversion(conversion), LaneCopier(copier))
  var sums = [u32(0); lanes]
  for done, row in rows {
    invariant every k in 0..lanes { sums[k] <= 255 * max_lane_count * done }
    invariant sums.sum(sum => Int(sum)) == ink_of(rows[..done], printing)

    var ink = [u16(0); lanes]
    for k in 0..lanes {
      proof lane.a_lane_is_printed_plainly(row.colors, k, printing)
      ink[k] = 255 -% row.colors.copied(k, lane_conversion, lane_copier)
    }

    spec before = sums
    for k in 0..lanes {
      invariant every j in 0..lanes {
        sums[j] == before[j] + (if j < k { row.ink_at(j, printing) } else { 0 })
      }

      sums[k] = sums[k] +% u32(ink[k]) *% u32(row.counts[k])
    }
  }

  sums.sum(sum => Int(sum))
}
