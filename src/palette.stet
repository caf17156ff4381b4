// Counts the pixels of each color. A color always gets the same gray, so converting it once stands
// for converting all of its pixels, and a book has far fewer colors than pixels.
import ./color { Color }
import ./conversion { Conversion, Copier }
import ./lane { ColorRow, LaneConversion, LaneCopier, lanes }
import ./picture { color_at }

// The colors are divided into cubes of 8 by 8 by 8, and only the cubes in use take memory.
const cube_size = 512
const cube_count = (1 << 24) / cube_size

data Cube { corner: Color, counts: [Int; cube_size] }

// `slots` has each cube's position in `cubes` plus one, or 0 for a cube that isn't in use.
pub type Palette { slots: List<u16>, cubes: List<Cube> } where slots.size == cube_count

pub fn Palette.new() -> Palette {
  Palette { slots: List.filled(cube_count, u16(0)), cubes: [] }
}

// Paper and flat colors are counted this many pixels at a time.
const block_pixels = 32

pub fn Palette.add_pixels(edit self, rgb: [u8]) {
  for block in rgb.chunks(3 * block_pixels) {
    is_flat = block[3..] == block[..block.size - 3]
    if is_flat {
      @add(color_at(block, 0), block.size / 3)
    } else {
      for i in 0..block.size / 3 { @add(color_at(block, i), 1) }
    }
  }
}

pub fn Palette.add_all(edit self, other: Palette) {
  other.each_color((color, count) => @add(color, count))
}

inline fn Palette.add(edit self, color: Color, count: Int) {
  (red, green, blue) = (Int(color.red), Int(color.green), Int(color.blue))
  edit slot = @slots[(red / 8 * 32 + green / 8) * 32 + blue / 8]
  if slot == 0 { slot = start_cube(edit @cubes, color) }
  @cubes[slot - 1].counts[(red % 8 * 8 + green % 8) * 8 + blue % 8] += count
}

// Adds the cube that `color` is in, and returns its slot.
fn start_cube(edit cubes: List<Cube>, color: Color) -> u16 {
  corner = Color { red: color.red / 8 * 8, green: color.green / 8 * 8, blue: color.blue / 8 * 8 }
  cubes.push(Cube { corner, counts: [0; cube_size] })
  u16(cubes.size)
}

fn Palette.each_color(self, visit: fn(Color, Int)) {
  for cube in @cubes {
    for at, count in cube.counts {
      if count == 0 { continue }
      color = Color {
        red: cube.corner.red + u8(at / 64),
        green: cube.corner.green + u8(at / 8 % 8),
        blue: cube.corner.blue + u8(at % 8),
      }

      visit(color, count)
    }
  }
}

data CountedRow { colors: ColorRow, counts: [u16; lanes] }

// A palette that's laid out for vectors. A color with too many pixels for one lane takes several.
pub type PaletteRows { rows: List<CountedRow> }

const max_lane_count = 65_535

// A lane adds up ink in 32 bits, and one row adds at most 255 times `max_lane_count`.
const rows_per_batch = 256

pub fn Palette.rows(self) -> PaletteRows {
  var rows = List<CountedRow>(), used: Size = 0
  @each_color((color, count) => {
    for done in 0..count by max_lane_count {
      if used % lanes == 0 {
        rows.push(CountedRow { colors: ColorRow.filled(0), counts: [0; lanes] })
      }

      edit row = rows[used / lanes]
      row.colors.set(used % lanes, color)
      row.counts[used % lanes] = u16(min(count - done, max_lane_count))
      used += 1
    }
  })

  PaletteRows { rows }
}

// The darkness of the copy, summed over every pixel. A black pixel adds 255.
pub fn PaletteRows.ink(self, conversion: Conversion, copier: Copier) -> Int {
  var ink = 0
  for batch in @rows.chunks(rows_per_batch) {
    ink += batch_ink(batch, LaneConversion(conversion), LaneCopier(copier))
  }

  ink
}

simd fn batch_ink(rows: [CountedRow], conversion: LaneConversion, copier: LaneCopier) -> Int {
  require rows.size <= rows_per_batch

  var sums = [u32(0); lanes]
  for row in rows {
    var ink = [u16(0); lanes]
    for k in 0..lanes { ink[k] = 255 -% row.colors.copied(k, conversion, copier) }

    for k in 0..lanes { sums[k] = sums[k] +% u32(ink[k]) *% u32(row.counts[k]) }
  }

  sums.sum(sum => Int(sum))
}
