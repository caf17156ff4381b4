// Converts a page a row at a time, and adds up its ink on the way.
import masks
import ./conversion { Conversion, Copier, ordinary }
import ./lane { LaneConversion, LaneCopier }
import ./picture { Side, color_at }
import ./toner { Ink }

// Most of a drawing's row is like the one above it, so only the blocks that differ are converted.
const block_pixels = 64
const block_bytes = 3 * block_pixels

// A level for each of a block's pixels, by the chosen conversion and by ordinary brightness. They
// are first the mixed grays, and then the grays on the copy.
data Levels { chosen: [u16; block_pixels], ordinary: [u16; block_pixels] }

// The lists hold the latest row, with white paper after it to fill the last block. `changed` is
// scratch space for the positions of blocks.
pub type Renderer {
  pub readonly conversion: Conversion,
  copier: Copier,
  pub readonly width: Side,
  rgb: List<u8>,
  grays: List<u8>,
  levels: List<Levels>,
  changed: List<u32>,
  row_ink: Ink = Ink {},
  pub readonly ink: Ink = Ink {},
}
  where levels.size == width.ceil_div(block_pixels)
    and changed.size == levels.size
    and grays.size == block_pixels * levels.size
    and rgb.size == 3 * grays.size
  tested claim every i, gray in @grays { gray == @conversion.gray(color_at(@rgb, i)) }

pub fn Renderer.new(width: Side, conversion: Conversion, copier: Copier) -> Renderer {
  blocks = width.ceil_div(block_pixels)
  paper = Levels { chosen: [255; block_pixels], ordinary: [255; block_pixels] }
  Renderer {
    conversion,
    copier,
    width,
    rgb: List.filled(blocks * block_bytes, u8(255)),
    grays: List.filled(blocks * block_pixels, u8(255)),
    levels: List.filled(blocks, paper),
    changed: List.filled(blocks, u32(0)),
  }
}

pub fn Renderer.latest_grays(self) -> [u8] { @grays[..@width] }

// Several short loops keep the processor busier than one long one would.
pub fn Renderer.add_row(edit self, row: [u8]) {
  require row.size == 3 * @width

  // A pixel's gray is the plain version's, so it depends on nothing but the pixel's color.
  tested claim every i, gray in @latest_grays() { gray == @conversion.gray(color_at(row, i)) }

  count = catch_up(edit @rgb, row, edit @changed)
  if count > 0 {
    conversion = LaneConversion(@conversion)
    mix(@changed[..count], @rgb, conversion, edit @levels)
    apply_curves(@changed[..count], conversion, LaneCopier(@copier), edit @levels, edit @grays)
    @row_ink = total_ink(@levels)
  }

  @ink = @ink.plus(@row_ink)
}

// Copies `row` to the start of `rgb`, lists the blocks that this changes, and returns how many.
simd fn catch_up(edit rgb: [u8], row: [u8], edit changed: [u32]) -> Size {
  require row.size <= rgb.size

  whole_blocks = row.size / block_bytes
  var count: Size = 0
  for block in 0..whole_blocks {
    var changes = [u8(0); 64]
    for part in 0..3 {
      start = block * block_bytes + 64 * part
      for k in 0..64 { changes[k] |= rgb[start + k] ^ row[start + k] }
      for k in 0..64 { rgb[start + k] = row[start + k] }
    }

    changed[count] = u32.wrap(block)
    count += Int(masks.bitmask_x64(k => changes[k] != 0) != 0)
  }

  rest = whole_blocks * block_bytes
  if rgb[rest..row.size] == row[rest..] { return count }
  rgb[rest..row.size].copy_from(row[rest..])
  changed[count] = u32(whole_blocks)
  count + 1
}

simd fn mix(blocks: [u32], rgb: [u8], conversion: LaneConversion, edit levels: [Levels]) {
  usual = LaneConversion(ordinary)
  for block in blocks {
    colors = rgb.chunk(block, block_bytes)
    edit mixed = levels[block]
    for k in 0..block_pixels {
      (red, green, blue) = (colors[3 * k], colors[3 * k + 1], colors[3 * k + 2])
      mixed.chosen[k] = conversion.mix(red, green, blue)
      mixed.ordinary[k] = usual.mix(red, green, blue)
    }
  }
}

simd fn apply_curves(
  blocks: [u32],
  conversion: LaneConversion,
  copier: LaneCopier,
  edit levels: [Levels],
  edit grays: [u8],
) {
  for block in blocks {
    edit on_page = grays.chunk(block, block_pixels)
    edit level = levels[block]
    for k in 0..block_pixels {
      gray = conversion.lighten(level.chosen[k])
      on_page[k] = u8.wrap(gray)
      level.chosen[k] = copier.copied(gray)
      level.ordinary[k] = copier.copied(level.ordinary[k])
    }
  }
}

// A lane adds up two levels from each block, in 16 bits.
const blocks_per_batch = 128

simd fn total_ink(levels: [Levels]) -> Ink {
  black = 255 * block_pixels * levels.size
  var ink = Ink { chosen: black, ordinary: black }
  for batch in levels.chunks(blocks_per_batch) {
    var chosen = [u16(0); 32], usual = [u16(0); 32]
    for block in batch {
      for k in 0..32 {
        chosen[k] = chosen[k] +% block.chosen[k] +% block.chosen[32 + k]
      }

      for k in 0..32 {
        usual[k] = usual[k] +% block.ordinary[k] +% block.ordinary[32 + k]
      }
    }

    ink.chosen -= lane_sum(chosen)
    ink.ordinary -= lane_sum(usual)
  }

  ink
}

inline fn lane_sum(lanes: [u16; 32]) -> Int {
  var sum: u32 = 0
  for k in 0..32 { sum = sum +% u32(lanes[k]) }
  sum
}
