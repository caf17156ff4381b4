// Lemmas about a row's levels and ink.
part of render

proof fn a_curved_block_is_printed(
  mixed: Levels,
  copied: Levels,
  block: Int,
  rgb: [u8],
  conversion: Conversion,
  copier: Copier,
) {
  require is_mixed(mixed, block, rgb, LaneConversion(conversion))
  require is_curved(mixed, copied, LaneConversion(conversion), LaneCopier(copier))
  claim is_printed(copied, block, rgb, conversion, copier)

  prove every k in 0..block_pixels {
    color = pixel_at(rgb, block * block_bytes + 3 * k)
    copied.chosen[k] == copier.copied(conversion.gray(color))
      and copied.ordinary[k] == copier.copied(ordinary.gray(color))
  } by {
    color = pixel_at(rgb, block * block_bytes + 3 * k)
    lane.a_lane_matches_the_plain_arithmetic(conversion, copier, color, conversion.gray(color))
    lane.a_lane_matches_the_plain_arithmetic(ordinary, copier, color, ordinary.gray(color))
  }
}

proof fn levels_add_up(
  levels: [Levels],
  count: Int,
  rgb: [u8],
  conversion: Conversion,
  copier: Copier,
) {
  require 0 <= count <= levels.size
  require every block, copied in levels { is_printed(copied, block, rgb, conversion, copier) }

  spec chosen = Printing { conversion, copier }
  spec usual = Printing { conversion: ordinary, copier }
  claim chosen.ink_up_to(rgb, block_pixels * count)
    == 255 * block_pixels * count - chosen_sum(levels[..count])
  claim usual.ink_up_to(rgb, block_pixels * count)
    == 255 * block_pixels * count - ordinary_sum(levels[..count])

  if count > 0 {
    levels_add_up(levels, count - 1, rgb, conversion, copier)
    a_block_adds_up(levels[count - 1].chosen, block_pixels * (count - 1), rgb, chosen)
    a_block_adds_up(levels[count - 1].ordinary, block_pixels * (count - 1), rgb, usual)
  }
}

proof fn a_block_adds_up(copied: [u16], first: Int, rgb: [u8], printing: Printing) {
  require first >= 0,
    every k, level in copied { level == printing.level(pixel_at(rgb, 3 * first + 3 * k)) }
  claim printing.ink_up_to(rgb, first + copied.size)
    == printing.ink_up_to(rgb, first) + 255 * copied.size - sum_of(copied)

  if copied.size > 0 {
    a_block_adds_up(copied[..copied.size - 1], first, rgb, printing)
  }
}

proof fn paper_takes_no_ink(printing: Printing, rgb: [u8], first: Int, end: Int) {
  require 0 <= first <= end, 3 * end <= rgb.size, every at in 3 * first..3 * end { rgb[at] == 255 }
  claim printing.ink_up_to(rgb, end) == printing.ink_up_to(rgb, first)

  if first < end { paper_takes_no_ink(printing, rgb, first, end - 1) }
}

proof fn padding_takes_no_ink(printing: Printing, padded: [u8], row: [u8]) {
  require row.size % 3 == 0,
    row.is_prefix_of(padded),
    every at in row.size..padded.size { padded[at] == 255 }
  claim printing.total_ink(padded) == printing.total_ink(row)

  paper_takes_no_ink(printing, padded, row.size / 3, padded.size / 3)
}
