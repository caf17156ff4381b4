// The guesses that PNG's filters make, in forms that stay within a byte, and so suit vectors.

import ./png_rules

pub inline fn average(left: u8, above: u8) -> u8 { u8.wrap((u16(left) + u16(above)) >> 1) }

// The corner only wins if it's in the middle third of the way between the other two.
pub inline fn paeth(left: u8, above: u8, corner: u8) -> u8 {
  claim result == png_rules.paeth(left, above, corner)

  (low, high) = (min(left, above), max(left, above))
  (rise, fall) = (high.saturating_sub(corner), corner.saturating_sub(low))
  other = if fall.saturating_sub(rise) >= rise { low } else { corner }
  if rise.saturating_sub(fall) >= fall { high } else { other }
}
