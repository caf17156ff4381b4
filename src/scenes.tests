// Pages whose areas are known, drawn in millimeters at any resolution.
import math
import random
import ./color { Color, neutral, are_distinct, squared_distance }
import ./contrast { Contrast }
import ./picture { Picture }
import ./samples

// The pixels in a step of the sampler's grid. That's about 1 for each 30 dpi of a page of A4.
pub type Step = Int where 1 <= it <= 10

// A square of 25 mm that's cut from a page of A4. A straight border passes near its middle, at an
// angle in 256ths of a turn.
pub data Cutting { step: Step, angle: u8, shift: u8 }

pub const grid_side = 30

pub fn Cutting.side(self) -> Int { grid_side * @step }

pub fn Cutting.pixels_per_millimeter(self) -> F64 { F64(@side()) / 25.0 }

// `paint` is told how many millimeters beyond the border each pixel is.
pub fn Cutting.painted(self, paint: fn(F64) -> Color) -> Picture {
  turn = F64(@angle) * math.tau / 256.0
  (across, down, middle) = (turn.cos(), turn.sin(), F64(@side()) / 2.0)
  samples.painted(@side(), @side(), (x, y) => {
    beyond = (F64(x) - middle) * across + (F64(y) - middle) * down
    paint(beyond / @pixels_per_millimeter() + F64(@shift) / 128.0 - 1.0)
  })
}

pub fn sampled(cutting: Picture) -> List<Contrast> { samples.contrasts(cutting, grid_side) }

pub fn mixed(from: Color, to: Color, share: F64) -> Color {
  levels = [(from.red, to.red), (from.green, to.green), (from.blue, to.blue)].map(((a, b)) => {
    u8((F64(a) + (F64(b) - F64(a)) * share.clamp(0.0, 1.0)).round().to_int_clamped(0, 255))
  })

  Color { red: levels[0], green: levels[1], blue: levels[2] }
}

// A color that's at least `levels` from `color`. It's `toward`, or the first on the way there.
pub fn just_apart(color: Color, toward: Color, levels: Int) -> Color {
  is_far = squared_distance(color, toward) >= levels * levels
  end = if is_far { toward } else { Color.unpacked(color.packed() ^ 0x80_8080) }
  List
      .filled_by(256, i => mixed(color, end, F64(i) / 255.0))
      .first_where(other => squared_distance(color, other) >= levels * levels)
    else end
}

// A watercolor's edge is even, or eases in and out, and is up to 5 mm wide.
pub data Blend { tenths: Tenths, is_eased: Bool }

type Tenths = Int where 1 <= it <= 50

pub fn Blend.share(self, beyond: F64) -> F64 {
  even = (10.0 * beyond / F64(@tenths) + 0.5).clamp(0.0, 1.0)
  if @is_eased { even * even * (3.0 - 2.0 * even) } else { even }
}

// Whether the contrast's colors are within `levels` of these two, in either order.
pub fn joins(contrast: Contrast, a: Color, b: Color, levels: Int) -> Bool {
  [(a, b), (b, a)].any(((first, second)) => {
    max(squared_distance(contrast.first, first), squared_distance(contrast.second, second))
      <= levels * levels
  })
}

// Ways to print a color in dots that repeat within half a millimeter, or are as fine as that.
pub type Dots = dither | diffusion | halftone(angle: u8, is_coarse: Bool) | noise(is_gray: Bool)

// The coarsest cutting on which these dots are within the limit.
pub fn Dots.least_step(self) -> Step {
  match self {
    :dither | :halftone(_, _) => 7
    :diffusion => 4
    :noise(_) => 3
  }
}

// Error diffusion spaces its dots out as a color nears one of the palette's. This says whether
// every square of half a millimeter would still have two.
pub fn Dots.are_fine(self, color: Color, cutting: Cutting) -> Bool {
  self is not :diffusion or [color.red, color.green, color.blue].any(level => {
    F64(min(level % 51, 51 - level % 51)) / 51.0 * (cutting.pixels_per_millimeter() / 2.0).powi(2)
      >= 2.0
  })
}

// The picture in dots, which keep its average colors.
pub fn Dots.print(self, take picture: Picture, cutting: Cutting) -> Picture {
  var page = picture, rng = random.new(u32(cutting.shift))
  var errors = List.filled(page.rgb.size + 3 * page.sheet.width + 6, 0), noise = 0
  for at, edit level in page.rgb {
    (x, y, channel) = (at / 3 % cutting.side(), at / 3 / cutting.side(), at % 3)
    match self {
      :dither => {
        threshold = [0, 8, 2, 10, 12, 4, 14, 6, 3, 11, 1, 9, 15, 7, 13, 5][y % 4 * 4 + x % 4]
        level = u8((32 * Int(level) + 51 * (2 * threshold + 1)) / (32 * 51) * 51)
      }
      :diffusion => {
        wanted = 16 * Int(level) + errors[at] / 16
        level = u8(((wanted + 8 * 51) / (16 * 51)).clamp(0, 5) * 51)
        below = 3 * cutting.side()
        for (offset, share) in [(3, 7), (below - 3, 3), (below, 5), (below + 3, 1)] {
          errors[at + offset] += share * (wanted - 16 * Int(level))
        }
      }
      :halftone(angle, is_coarse) => {
        period = cutting.pixels_per_millimeter() * (if is_coarse { 0.5 } else { 0.3 })
        turn = (F64(angle) + 30.0 * F64(channel)).to_radians()
        (u, v) =
          (F64(x) * turn.cos() + F64(y) * turn.sin(), F64(y) * turn.cos() - F64(x) * turn.sin())
        wave = ((math.tau * u / period).cos() + (math.tau * v / period).cos()) / 2.0
        level =
          u8((F64(level) + wave * F64(min(level, 255 - level))).round().to_int_clamped(0, 255))
      }
      :noise(is_gray) => {
        // This has a standard deviation of 12.
        if channel == 0 or not is_gray {
          noise = rng.below(25) + rng.below(25) + rng.below(25) - 36
        }

        level = u8((Int(level) + noise).clamp(0, 255))
      }
    }
  }

  page
}

// A color that leaves room for noise on both sides.
pub fn muted(vivid: Color) -> Color { mixed(vivid, neutral(128), 0.3) }
