// How one color differs from another, as an arrow that has a length and a direction. Lengths are
// compared by their weighted squares, so a factor on a length appears here squared.
import ./color { Color, squares_for, weighted }

type Gap = i32 where -255 <= it <= 255

pub type Change { red: Gap, green: Gap, blue: Gap }

pub fn Change.new(from: Color, to: Color) -> Change {
  Change {
    red: i32(to.red) - from.red,
    green: i32(to.green) - from.green,
    blue: i32(to.blue) - from.blue,
  }
}

// The dot product, which is the two lengths times the cosine of the angle between them.
pub fn Change.along(self, other: Change) -> Int {
  weighted(@red * other.red, @green * other.green, @blue * other.blue)
}

// The square of the length.
pub fn Change.steepness(self) -> Int { @along(self) }

// A blend has all but ended where it changes under a sixth as fast as at its peak, or by under 2.5
// levels.
const tail_divisor = 6
const tail_half_levels = 5

// Only the part that's in the peak's direction counts.
pub fn Change.is_tail_of(self, peak: Change) -> Bool {
  along = @along(peak)
  in_halves = 2 * along
  tail_divisor * along < peak.steepness()
    or in_halves * in_halves < squares_for(tail_half_levels) * peak.steepness()
}

// Averaging leaves slopes of a few levels among dots, in any direction.
const least_turn_levels = 8

// Whether it heads another way, as in the middle of an outline or where another border starts, and
// is too steep to be what's left of some dots.
pub fn Change.turns_from(self, peak: Change) -> Bool {
  @steepness() >= squares_for(least_turn_levels) and not @is_within_45_degrees_of(peak)
}

// The square of that angle's cosine is a half.
fn Change.is_within_45_degrees_of(self, other: Change) -> Bool {
  along = @along(other)
  along >= 0 and 2 * along * along >= @steepness() * other.steepness()
}

// Paint and light don't mix in a straight line, but they stray from it by less than a third of its
// length.
const stray_divisor = 3

// Whether a color is too far from every mix of two others to be one.
pub fn is_third_color(color: Color, first: Color, second: Color) -> Bool {
  (whole, part) = (Change(first, second), Change(first, color))
  (span, along) = (whole.steepness(), part.along(whole))

  // The nearest mix is `nearest / span` of the way to `second`. The square of the distance from it
  // is kept whole by multiplying it by `span`.
  nearest = along.clamp(0, span)
  stray = part.steepness() * span - 2 * nearest * along + nearest * nearest
  stray_divisor * stray_divisor * stray > span * span
}
