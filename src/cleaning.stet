// Stretches each channel of a scan, so that its paper becomes pure white and its print pure black.
import ./color { Color, black, white }

// The values of one channel that lie between print and paper.
pub data Span { bottom: u8, top: u8 } where bottom < top

pub data Cleaning { red: Span, green: Span, blue: Span }

const whole = Span { bottom: 0, top: 255 }

pub const uncleaned = Cleaning { red: whole, green: whole, blue: whole }

pub fn Span.stretch(self, value: u8) -> u8 {
  claim (result == 255) == (value >= @top) and (result == 0) == (value <= @bottom)
  claim if self == whole { result == value }

  // In between, it's the nearest level to 255 × (value − bottom) / (top − bottom), halves up.
  claim if @bottom < value < @top {
    (2 * result - 1) * (@top - @bottom)
      <= 2 * 255 * (value - @bottom)
      < (2 * result + 1) * (@top - @bottom)
  }

  if value >= @top { return 255 }
  if value <= @bottom { return 0 }
  width = Int(@top - @bottom)
  u8((255 * Int(value - @bottom) + width / 2) / width)
}

pub inline fn Cleaning.clean(self, color: Color) -> Color {
  claim result.red == @red.stretch(color.red)
    and result.green == @green.stretch(color.green)
    and result.blue == @blue.stretch(color.blue)

  if self == uncleaned { return color }  // This only saves the divisions.
  Color {
    red: @red.stretch(color.red),
    green: @green.stretch(color.green),
    blue: @blue.stretch(color.blue),
  }
}

// Whether the color is at or above the top in every channel.
pub fn Cleaning.is_paper(self, color: Color) -> Bool {
  claim result == (@clean(color) == white)

  color.red >= @red.top and color.green >= @green.top and color.blue >= @blue.top
}

// Whether the color is at or below the bottom in every channel.
pub fn Cleaning.is_print(self, color: Color) -> Bool {
  claim result == (@clean(color) == black)

  color.red <= @red.bottom and color.green <= @green.bottom and color.blue <= @blue.bottom
}

// Whether a contrast between these is only one within the paper, or within the print.
pub fn Cleaning.erases(self, a: Color, b: Color) -> Bool {
  (@is_paper(a) and @is_paper(b)) or (@is_print(a) and @is_print(b))
}
