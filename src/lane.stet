// The arithmetic of conversion.stet again, in 16 bits, so that a vector holds 16 or 32 pixels.
//
// No value here passes 65,535. The wrapping operators only keep guards out of the vector loops, and
// the lemmas at the end show that they change nothing.
import ./color { Color }
import ./conversion { Conversion, Copier, strength_scale }
import ./rules { Printing }

pub const lanes = 32

// A color in each lane, with the channels apart so that each is one vector load.
pub type ColorRow { red: [u8; lanes], green: [u8; lanes], blue: [u8; lanes] }

pub type LaneConversion { red: u16, green: u16, blue: u16, saving: u16 }
pub type LaneCopier { darkening: u16 }

pub fn LaneConversion.new(conversion: Conversion) -> LaneConversion {
  LaneConversion {
    red: u16(conversion.weights.red),
    green: u16(conversion.weights.green),
    blue: u16(conversion.weights.blue),
    saving: u16(conversion.saving * strength_scale),
  }
}

pub fn LaneCopier.new(copier: Copier) -> LaneCopier {
  LaneCopier { darkening: u16(copier.darkening * strength_scale) }
}

inline fn high_product(a: u16, b: u16) -> u16 { u16.wrap((u32(a) * u32(b)) >> 16) }

// The gray before the toner-saving curve.
pub inline fn LaneConversion.mix(self, red: u8, green: u8, blue: u8) -> u16 {
  (@red *% u16(red) +% @green *% u16(green) +% @blue *% u16(blue) +% 128) >> 8
}

pub inline fn LaneConversion.gray(self, red: u8, green: u8, blue: u8) -> u16 {
  @lighten(@mix(red, green, blue))
}

pub inline fn LaneConversion.lighten(self, gray: u16) -> u16 {
  ink = 255 -% gray
  gray +% (high_product(gray *% ink, ink *% @saving) >> 7)
}

pub inline fn LaneCopier.copied(self, gray: u16) -> u16 {
  gray -% high_product(gray *% (255 -% gray), @darkening)
}

pub fn ColorRow.filled(level: u8) -> ColorRow {
  ColorRow { red: [level; lanes], green: [level; lanes], blue: [level; lanes] }
}

pub fn ColorRow.set(edit self, lane: Int, color: Color) {
  (@red[lane], @green[lane], @blue[lane]) = (color.red, color.green, color.blue)
}

pub spec fn ColorRow.at(self, lane: Int) -> Color {
  require 0 <= lane < lanes

  Color { red: @red[lane], green: @green[lane], blue: @blue[lane] }
}

// The lane's gray on the copy.
pub inline fn ColorRow.copied(
  self,
  lane: Int,
  conversion: LaneConversion,
  copier: LaneCopier,
) -> u16 {
  require 0 <= lane < lanes

  copier.copied(conversion.gray(@red[lane], @green[lane], @blue[lane]))
}

pub proof fn a_lane_matches_the_plain_arithmetic(
  conversion: Conversion,
  copier: Copier,
  color: Color,
  gray: u8,
) {
  claim LaneConversion(conversion).gray(color.red, color.green, color.blue)
    == conversion.gray(color)
  claim LaneCopier(copier).copied(gray) == copier.copied(gray)
}

pub proof fn a_lane_is_printed_plainly(row: ColorRow, lane: Int, printing: Printing) {
  require 0 <= lane < lanes
  claim row.copied(lane, LaneConversion(printing.conversion), LaneCopier(printing.copier))
    == printing.level(row.at(lane))

  color = row.at(lane)
  a_lane_matches_the_plain_arithmetic(
    printing.conversion,
    printing.copier,
    color,
    printing.conversion.gray(color),
  )
}

// Adding to each lane adds as much to their total.
pub proof fn sums_add_up<T: Exact>(
  before: [T],
  after: [T],
  value: fn(T) -> Int,
  added: fn(Int) -> Int,
) {
  require before.size == after.size
  require every k in 0..after.size { value(after[k]) == value(before[k]) + added(k) }
  claim after.sum(value) == before.sum(value) + range_list(0, after.size).sum(added)

  last = after.size - 1
  if last >= 0 { sums_add_up(before[..last], after[..last], value, added) }
}
