// Pages whose areas are known, drawn in millimeters at any resolution.
import math
import ./color { Color, are_distinct, squared_distance }
import ./picture { Picture }
import ./sampling { Contrast }
import ./samples

// The pixels in a step of the sampler's grid. That's about 1 for each 30 dpi of a page of A4.
pub type Step = Int where 1 <= it <= 10

// A square of 25 mm that's cut from a page of A4. A straight border passes near its middle, at an
// angle in 256ths of a turn.
pub data Cutting { step: Step, angle: u8, shift: u8 }

pub const grid_side = 30

pub fn Cutting.side(self) -> Int { grid_side * @step }

pub fn Cutting.pixels_per_millimeter(self) -> F64 { F64(@side()) / 25.0 }

// `paint` is told how many millimeters beyond the border each pixel is.
pub fn Cutting.painted(self, paint: fn(F64) -> Color) -> Picture {
  turn = F64(@angle) * math.tau / 256.0
  (across, down, middle) = (turn.cos(), turn.sin(), F64(@side()) / 2.0)
  samples.painted(@side(), @side(), (x, y) => {
    beyond = (F64(x) - middle) * across + (F64(y) - middle) * down
    paint(beyond / @pixels_per_millimeter() + F64(@shift) / 128.0 - 1.0)
  })
}

pub fn sampled(cutting: Picture) -> List<Contrast> { samples.contrasts(cutting, grid_side) }

pub fn mixed(from: Color, to: Color, share: F64) -> Color {
  levels = [(from.red, to.red), (from.green, to.green), (from.blue, to.blue)].map(((a, b)) => {
    u8((F64(a) + (F64(b) - F64(a)) * share.clamp(0.0, 1.0)).round().to_int_clamped(0, 255))
  })

  Color { red: levels[0], green: levels[1], blue: levels[2] }
}

// A color that's at least `levels` from `color`. It's `toward`, or the first on the way there.
pub fn just_apart(color: Color, toward: Color, levels: Int) -> Color {
  is_far = squared_distance(color, toward) >= levels * levels
  end = if is_far { toward } else { Color.unpacked(color.packed() ^ 0x80_8080) }
  List
      .filled_by(256, i => mixed(color, end, F64(i) / 255.0))
      .first_where(other => squared_distance(color, other) >= levels * levels)
    else end
}

// A watercolor's edge is even, or eases in and out, and is up to 5 mm wide.
pub data Blend { tenths: Tenths, is_eased: Bool }

type Tenths = Int where 1 <= it <= 50

pub fn Blend.share(self, beyond: F64) -> F64 {
  even = (10.0 * beyond / F64(@tenths) + 0.5).clamp(0.0, 1.0)
  if @is_eased { even * even * (3.0 - 2.0 * even) } else { even }
}

// Whether the contrast's colors are within `levels` of these two, in either order.
pub fn joins(contrast: Contrast, a: Color, b: Color, levels: Int) -> Bool {
  [(a, b), (b, a)].any(((first, second)) => {
    max(squared_distance(contrast.first, first), squared_distance(contrast.second, second))
      <= levels * levels
  })
}
