// Converts a page a row at a time, and adds up its ink on the way.
part proofs/render

import masks
import ./conversion { Conversion, Copier, ordinary }
import ./lane { LaneConversion, LaneCopier }
import ./picture { Side }
import ./rules { Printing, pixel_at }
import ./toner { Ink }

// Most of a drawing's row is like the one above it, so only the blocks that differ are converted.
const block_pixels = 64
const block_bytes = 3 * block_pixels

// A level for each of a block's pixels, by the chosen conversion and by ordinary brightness. They
// are first the mixed grays, and then the grays on the copy.
data Levels { chosen: [u16; block_pixels], ordinary: [u16; block_pixels] }

// The lists hold the latest row, with white paper after it to fill the last block. `changed` is
// scratch space for the positions of blocks.
pub type Renderer {
  pub readonly conversion: Conversion,
  pub readonly copier: Copier,
  pub readonly width: Side,
  rgb: List<u8>,
  grays: List<u8>,
  levels: List<Levels>,
  changed: List<u32>,
  row_ink: Ink = Ink {},
  pub readonly ink: Ink = Ink {},
}
  where levels.size == width.ceil_div(block_pixels)
    and changed.size == levels.size
    and grays.size == block_pixels * levels.size
    and rgb.size == 3 * grays.size
  claim every i, gray in @grays { gray == @conversion.gray(pixel_at(@rgb, 3 * i)) }
  claim every at in 3 * @width..@rgb.size { @rgb[at] == 255 }
  claim every block, levels in @levels { is_printed(levels, block, @rgb, @conversion, @copier) }
  claim @row_ink.is_of([@rgb[..3 * @width]], @conversion, @copier)

spec fn is_printed(
  levels: Levels,
  block: Int,
  rgb: [u8],
  conversion: Conversion,
  copier: Copier,
) -> Bool {
  every k in 0..block_pixels {
    color = pixel_at(rgb, block * block_bytes + 3 * k)
    levels.chosen[k] == Printing { conversion, copier }.level(color)
      and levels.ordinary[k] == Printing { conversion: ordinary, copier }.level(color)
  }
}

pub fn Renderer.new(width: Side, conversion: Conversion, copier: Copier) -> Renderer {
  claim result.ink == Ink {}
    and (result.width, result.conversion, result.copier) == (width, conversion, copier)

  blocks = width.ceil_div(block_pixels)
  paper = Levels { chosen: [255; block_pixels], ordinary: [255; block_pixels] }
  Renderer {
    conversion,
    copier,
    width,
    rgb: List.filled(blocks * block_bytes, u8(255)),
    grays: List.filled(blocks * block_pixels, u8(255)),
    levels: List.filled(blocks, paper),
    changed: List.filled(blocks, u32(0)),
  }
}

pub fn Renderer.latest_grays(self) -> [u8] { @grays[..@width] }

// Several short loops keep the processor busier than one long one would.
pub fn Renderer.add_row(edit self, row: [u8]) {
  require row.size == 3 * @width

  // A pixel's gray is the plain version's, so it depends on nothing but the pixel's color.
  claim every i, gray in @latest_grays() { gray == @conversion.gray(pixel_at(row, 3 * i)) }
  claim @conversion == old @conversion and @copier == old @copier and @width == old @width
  claim @ink.chosen
    == old @ink.chosen + Printing { conversion: @conversion, copier: @copier }.total_ink(row)
  claim @ink.ordinary
    == old @ink.ordinary + Printing { conversion: ordinary, copier: @copier }.total_ink(row)

  count = catch_up(edit @rgb, row, edit @changed)
  if count > 0 {
    conversion = LaneConversion(@conversion)
    mix(@changed[..count], @rgb, conversion, edit @levels)
    spec mixed = @levels
    apply_curves(@changed[..count], conversion, LaneCopier(@copier), edit @levels, edit @grays)

    // A pixel was either just converted in a lane, or has the color and the gray that it had.
    prove every i, gray in @grays { gray == @conversion.gray(pixel_at(@rgb, 3 * i)) } by {
      color = pixel_at(@rgb, 3 * i)
      lane.a_lane_matches_the_plain_arithmetic(@conversion, @copier, color, 0)
    }

    prove every block, levels in @levels {
      is_printed(levels, block, @rgb, @conversion, @copier)
    } by {
      if lists(@changed[..count], block) {
        a_curved_block_is_printed(mixed[block], levels, block, @rgb, @conversion, @copier)
      } else {
        prove every k in 0..block_pixels {
          pixel_at(@rgb, block * block_bytes + 3 * k)
            == pixel_at(old @rgb, block * block_bytes + 3 * k)
        }
      }
    }

    @row_ink = total_ink(@levels)
    proof levels_add_up(@levels, @levels.size, @rgb, @conversion, @copier)
    proof padding_takes_no_ink(Printing { conversion: @conversion, copier: @copier }, @rgb, row)
    proof padding_takes_no_ink(Printing { conversion: ordinary, copier: @copier }, @rgb, row)
  }

  @ink = @ink.plus(@row_ink)
}

// Copies `row` to the start of `rgb`, lists the blocks that this changes, and returns how many.
simd fn catch_up(edit rgb: [u8], row: [u8], edit changed: [u32]) -> Size {
  require row.size <= rgb.size, rgb.size == changed.size * block_bytes
  claim rgb[..row.size] == row and rgb[row.size..] == (old rgb)[row.size..]
  claim result <= changed.size and rises(changed[..result])
  claim every at, byte in rgb {
    byte == (old rgb)[at] or lists(changed[..result], at / block_bytes)
  }

  whole_blocks = row.size / block_bytes
  var count: Size = 0
  for block in 0..whole_blocks {
    invariant every listed in changed[..count] { listed < block }

    // A byte has only changed if its block is listed.
    invariant every at, byte in rgb {
      byte == (old rgb)[at] or lists(changed[..count], at / block_bytes)
    }

    changed[count] = u32(block)
    count += Int(copy_block(row.chunk(block, block_bytes), edit rgb.chunk(block, block_bytes)))
  }

  rest = whole_blocks * block_bytes
  if rgb[rest..row.size] == row[rest..] { return count }
  rgb[rest..row.size].copy_from(row[rest..])
  changed[count] = u32(whole_blocks)
  count + 1
}

spec fn rises(blocks: [u32]) -> Bool {
  every i in 0..blocks.size {
    every j in 0..i { blocks[j] < blocks[i] }
  }
}

spec fn lists(blocks: [u32], block: Int) -> Bool {
  any listed in blocks { listed == block }
}

// Returns whether that changed anything.
inline fn copy_block(from: [u8], edit to: [u8]) -> Bool {
  require from.size == block_bytes, to.size == block_bytes
  claim to == from and (result or old to == from)

  var changes = [u8(0); 64]
  for k in 0..64 {
    changes[k] = (to[k] ^ from[k]) | (to[64 + k] ^ from[64 + k]) | (to[128 + k] ^ from[128 + k])
  }

  for k in 0..block_bytes { to[k] = from[k] }
  masks.bitmask_x64(k => changes[k] != 0) != 0
}

simd fn mix(blocks: [u32], rgb: [u8], conversion: LaneConversion, edit levels: [Levels]) {
  claim every block in blocks { is_mixed(levels[block], block, rgb, conversion) }
  claim every block, mixed in levels { lists(blocks, block) or mixed == (old levels)[block] }

  for done, block in blocks {
    invariant every earlier in blocks[..done] {
      earlier < levels.size and is_mixed(levels[earlier], earlier, rgb, conversion)
    }

    colors = rgb.chunk(block, block_bytes)
    if conversion.lifts() {
      mix_block(colors, conversion, edit levels[block])
    } else {
      mix_block(colors, conversion.unlifted(), edit levels[block])
    }
  }
}

inline fn mix_block(colors: [u8], conversion: LaneConversion, edit mixed: Levels) {
  require colors.size == block_bytes

  usual = LaneConversion(ordinary)
  for k in 0..block_pixels {
    (red, green, blue) = (colors[3 * k], colors[3 * k + 1], colors[3 * k + 2])
    mixed.chosen[k] = conversion.mix(red, green, blue)
    mixed.ordinary[k] = usual.mix(red, green, blue)
  }
}

spec fn is_mixed(levels: Levels, block: Int, rgb: [u8], conversion: LaneConversion) -> Bool {
  0 <= block and (block + 1) * block_bytes <= rgb.size and every k in 0..block_pixels {
    at = block * block_bytes + 3 * k
    levels.chosen[k] == conversion.mix(rgb[at], rgb[at + 1], rgb[at + 2])
      and levels.ordinary[k] == LaneConversion(ordinary).mix(rgb[at], rgb[at + 1], rgb[at + 2])
  }
}

simd fn apply_curves(
  blocks: [u32],
  conversion: LaneConversion,
  copier: LaneCopier,
  edit levels: [Levels],
  edit grays: [u8],
) {
  require grays.size == block_pixels * levels.size
  proved require rises(blocks)
  claim every at, gray in grays {
    gray
      == if lists(blocks, at / block_pixels) {
        u8.wrap(conversion.lighten((old levels)[at / block_pixels].chosen[at % block_pixels]))
      } else {
        (old grays)[at]
      }
  }

  claim are_curved(old levels, levels, blocks, conversion, copier)

  for done, block in blocks {
    invariant are_curved(old levels, levels, blocks[..done], conversion, copier)

    edit block_grays = grays.chunk(block, block_pixels)
    if conversion.lifts() {
      curve_block(conversion, copier, edit levels[block], edit block_grays)
    } else {
      curve_block(conversion.unlifted(), copier, edit levels[block], edit block_grays)
    }
  }
}

spec fn is_curved(
  mixed: Levels,
  copied: Levels,
  conversion: LaneConversion,
  copier: LaneCopier,
) -> Bool {
  every k in 0..block_pixels {
    copied.chosen[k] == copier.copied(conversion.lighten(mixed.chosen[k]))
      and copied.ordinary[k] == copier.copied(mixed.ordinary[k])
  }
}

// Whether the listed blocks have been through the curves, and the others are as they were.
spec fn are_curved(
  before: [Levels],
  after: [Levels],
  blocks: [u32],
  conversion: LaneConversion,
  copier: LaneCopier,
) -> Bool {
  before.size == after.size and every block, levels in after {
    if lists(blocks, block) {
      is_curved(before[block], levels, conversion, copier)
    } else {
      levels == before[block]
    }
  }
}

inline fn curve_block(
  conversion: LaneConversion,
  copier: LaneCopier,
  edit levels: Levels,
  edit grays: [u8],
) {
  require grays.size == block_pixels
  claim every k, gray in grays { gray == u8.wrap(conversion.lighten((old levels).chosen[k])) }
  claim is_curved(old levels, levels, conversion, copier)

  mixed = copy levels.chosen
  for k in 0..block_pixels {
    gray = conversion.lighten(mixed[k])
    grays[k] = u8.wrap(gray)
    levels.chosen[k] = copier.copied(gray)
    levels.ordinary[k] = copier.copied(levels.ordinary[k])
  }
}

// A lane adds up two levels from each block, in 16 bits.
const blocks_per_batch = 128

spec fn sum_of(lanes: [u16]) -> Int { lanes.sum(level => Int(level)) }
spec fn chosen_sum(levels: [Levels]) -> Int { levels.sum(block => sum_of(block.chosen)) }
spec fn ordinary_sum(levels: [Levels]) -> Int { levels.sum(block => sum_of(block.ordinary)) }

simd fn total_ink(levels: [Levels]) -> Ink {
  proved require every block in levels {
    every k in 0..block_pixels { block.chosen[k] <= 255 and block.ordinary[k] <= 255 }
  }

  claim result.chosen == 255 * block_pixels * levels.size - chosen_sum(levels)
  claim result.ordinary == 255 * block_pixels * levels.size - ordinary_sum(levels)

  black = 255 * block_pixels * levels.size
  var ink = Ink { chosen: black, ordinary: black }
  for i in 0..levels.size.ceil_div(blocks_per_batch) {
    spec earlier = levels[..min(i * blocks_per_batch, levels.size)]

    invariant ink.chosen == black - chosen_sum(earlier)
      and ink.ordinary == black - ordinary_sum(earlier)

    batch = levels.chunk_up_to(i, blocks_per_batch)
    var chosen = [u16(0); 32], usual = [u16(0); 32]
    for done, block in batch {
      invariant every k in 0..32 { chosen[k] <= 510 * done and usual[k] <= 510 * done }
      invariant sum_of(chosen) == chosen_sum(batch[..done])
        and sum_of(usual) == ordinary_sum(batch[..done])

      add_halves(edit chosen, block.chosen)
      add_halves(edit usual, block.ordinary)
    }

    ink.chosen -= lane_sum(chosen)
    ink.ordinary -= lane_sum(usual)
  }

  ink
}

inline fn add_halves(edit sums: [u16; 32], levels: [u16; block_pixels]) {
  proved require every k in 0..32 { sums[k] + levels[k] + levels[32 + k] <= 65_535 }
  claim every k in 0..32 { sums[k] == (old sums)[k] + levels[k] + levels[32 + k] }
  claim sum_of(sums) == sum_of(old sums) + sum_of(levels)

  for k in 0..32 { sums[k] = sums[k] +% levels[k] +% levels[32 + k] }
  prove every n in 0..=32 {
    sum_of(sums[..n]) == sum_of((old sums)[..n]) + sum_of(levels[..n]) + sum_of(levels[32..32 + n])
  }
}

inline fn lane_sum(lanes: [u16; 32]) -> Int {
  claim result == sum_of(lanes)

  var sum: u32 = 0
  for k in 0..32 {
    invariant sum == sum_of(lanes[..k]) and sum <= 65_535 * k

    sum = sum +% u32(lanes[k])
  }

  sum
}
