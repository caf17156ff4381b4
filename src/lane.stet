// The arithmetic of conversion.stet again, in 16 bits, so that a vector holds 16 or 32 pixels.
//
// No value here passes 65,535. The wrapping operators only keep guards out of the vector loops, and
// the lemmas at the end show that they change nothing.
import ./cleaning { Span, uncleaned }
import ./color { Color }
import ./conversion { Conversion, Copier, strength_scale }
import ./rules { Printing }

pub const lanes = 32

// A color in each lane, with the channels apart so that each is one vector load. Many conversions
// are tried on a row, so its colors are cleaned once, before they're put in.
pub type ColorRow { red: [u8; lanes], green: [u8; lanes], blue: [u8; lanes] }

// Vectors can't divide, so `inverse` stands for 65,536 / `width`.
type LaneSpan { bottom: u16, top: u16, width: u16, inverse: u16 }
type LaneCleaning { red: LaneSpan, green: LaneSpan, blue: LaneSpan }

pub type LaneConversion {
  red: u16,
  green: u16,
  blue: u16,
  saving: u16,
  cleaning: LaneCleaning?,
  darkest: u16,
}

pub type LaneCopier { darkening: u16 }

fn LaneSpan.new(span: Span) -> LaneSpan {
  width = u16(span.top - span.bottom)
  LaneSpan { bottom: span.bottom, top: span.top, width, inverse: 65_535 / width }
}

pub fn LaneConversion.new(conversion: Conversion) -> LaneConversion {
  spans = conversion.cleaning
  LaneConversion {
    red: u16(conversion.weights.red),
    green: u16(conversion.weights.green),
    blue: u16(conversion.weights.blue),
    saving: u16(conversion.saving * strength_scale),
    cleaning: if spans != uncleaned {
      LaneCleaning {
        red: LaneSpan(spans.red),
        green: LaneSpan(spans.green),
        blue: LaneSpan(spans.blue),
      }
    } else {
      none
    },
    darkest: u16(conversion.darkest),
  }
}

pub inline fn LaneConversion.lifts(self) -> Bool { @darkest > 0 }

// A loop that's inlined with this is compiled without the lifting.
pub inline fn LaneConversion.unlifted(self) -> LaneConversion {
  LaneConversion { ..self, darkest: 0 }
}

pub fn LaneCopier.new(copier: Copier) -> LaneCopier {
  LaneCopier { darkening: u16(copier.darkening * strength_scale) }
}

inline fn high_product(a: u16, b: u16) -> u16 { u16.wrap((u32(a) * u32(b)) >> 16) }

inline fn LaneSpan.stretch(self, value: u8) -> u16 {
  @divide(255 *% (min(max(u16(value), @bottom), @top) -% @bottom) +% (@width >> 1))
}

inline fn LaneSpan.divide(self, scaled: u16) -> u16 {
  // This is the quotient or one less, and the remainder says which.
  quotient = high_product(scaled, @inverse)
  if scaled -% quotient *% @width >= @width { quotient +% 1 } else { quotient }
}

// Stands for pure black's mix where grays are lifted, since other colors can mix to 0 too.
const print_mark = 256

// The mix of channels that need no cleaning, or have had it.
inline fn LaneConversion.weigh(self, red: u16, green: u16, blue: u16) -> u16 {
  gray = (@red *% red +% @green *% green +% @blue *% blue +% 128) >> 8
  marked = if (red | green | blue) == 0 { print_mark } else { gray }
  if @darkest == 0 { gray } else { marked }
}

// The gray before the toner-saving curve, or `print_mark`.
pub inline fn LaneConversion.mix(self, red: u8, green: u8, blue: u8) -> u16 {
  spans = @cleaning else return @weigh(red, green, blue)
  @weigh(spans.red.stretch(red), spans.green.stretch(green), spans.blue.stretch(blue))
}

// The gray on the page, after the toner-saving curve and any lifting.
pub inline fn LaneConversion.lighten(self, mixed: u16) -> u16 {
  ink = 255 -% mixed
  gray = mixed +% (high_product(mixed *% ink, ink *% @saving) >> 7)
  lifted = if mixed == print_mark { 0 } else { max(gray, @darkest) }
  if @darkest == 0 { gray } else { lifted }
}

pub inline fn LaneCopier.copied(self, gray: u16) -> u16 {
  gray -% high_product(gray *% (255 -% gray), @darkening)
}

pub fn ColorRow.filled(level: u8) -> ColorRow {
  ColorRow { red: [level; lanes], green: [level; lanes], blue: [level; lanes] }
}

pub fn ColorRow.set(edit self, lane: Int, color: Color) {
  (@red[lane], @green[lane], @blue[lane]) = (color.red, color.green, color.blue)
}

pub spec fn ColorRow.at(self, lane: Int) -> Color {
  require 0 <= lane < lanes

  Color { red: @red[lane], green: @green[lane], blue: @blue[lane] }
}

// The lane's gray on the copy.
pub inline fn ColorRow.copied(
  self,
  lane: Int,
  conversion: LaneConversion,
  copier: LaneCopier,
) -> u16 {
  require 0 <= lane < lanes

  copier.copied(conversion.lighten(conversion.weigh(@red[lane], @green[lane], @blue[lane])))
}

proof fn a_lane_is_stretched_plainly(span: Span, value: u8) {
  claim LaneSpan(span).stretch(value) == span.stretch(value)

  width = span.top - span.bottom
  scaled = 255 * (value.clamp(span.bottom, span.top) - span.bottom) + width / 2
  a_lane_divides_exactly(span, u16(scaled))
  prove span.stretch(value) == scaled / width
}

proof fn a_lane_divides_exactly(span: Span, scaled: u16) {
  spec width = span.top - span.bottom
  claim LaneSpan(span).divide(scaled) == scaled / width

  inverse = 65_535 / width
  quotient = scaled * inverse / 65_536
  prove 65_536 - width <= inverse * width <= 65_535
  prove quotient * width <= scaled < (quotient + 2) * width
}

proof fn a_lane_is_weighted_plainly(conversion: Conversion, cleaned: Color) {
  spec in_lanes = LaneConversion(conversion)
  claim in_lanes.lighten(in_lanes.weigh(cleaned.red, cleaned.green, cleaned.blue))
    == conversion.gray_of_cleaned(cleaned)
}

pub proof fn a_lane_matches_the_plain_arithmetic(
  conversion: Conversion,
  copier: Copier,
  color: Color,
  gray: u8,
) {
  spec in_lanes = LaneConversion(conversion)
  claim in_lanes.lighten(in_lanes.mix(color.red, color.green, color.blue)) == conversion.gray(color)
  claim LaneCopier(copier).copied(gray) == copier.copied(gray)

  a_lane_is_stretched_plainly(conversion.cleaning.red, color.red)
  a_lane_is_stretched_plainly(conversion.cleaning.green, color.green)
  a_lane_is_stretched_plainly(conversion.cleaning.blue, color.blue)
  a_lane_is_weighted_plainly(conversion, conversion.cleaning.clean(color))
}

pub proof fn a_lane_is_printed_plainly(row: ColorRow, lane: Int, printing: Printing) {
  require 0 <= lane < lanes
  claim row.copied(lane, LaneConversion(printing.conversion), LaneCopier(printing.copier))
    == printing.level_of_cleaned(row.at(lane))

  color = row.at(lane)
  a_lane_is_weighted_plainly(printing.conversion, color)
  a_lane_matches_the_plain_arithmetic(
    printing.conversion,
    printing.copier,
    color,
    printing.conversion.gray_of_cleaned(color),
  )
}

// Adding to each lane adds as much to their total.
pub proof fn sums_add_up<T: Exact>(
  before: [T],
  after: [T],
  value: fn(T) -> Int,
  added: fn(Int) -> Int,
) {
  require before.size == after.size
  require every k in 0..after.size { value(after[k]) == value(before[k]) + added(k) }
  claim after.sum(value) == before.sum(value) + range_list(0, after.size).sum(added)

  last = after.size - 1
  if last >= 0 { sums_add_up(before[..last], after[..last], value, added) }
}
