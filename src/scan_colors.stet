// The colors of a scan's paper and print, as they're asked for, and the cleaning that they lead to.
import ./cleaning { Cleaning, Span, uncleaned }
import ./color { Color, black, white }

// How far the scanner strays from the paper's and the print's colors.
pub type Grain = Int where 0 <= it <= 30
pub const usual_grain = 10

pub fn can_be_paper(color: Color) -> Bool { color.lowest() >= 150 }
pub fn can_be_print(color: Color) -> Bool { color.highest() <= 80 }

pub type Paper = Color where can_be_paper(it)
pub type Print = Color where can_be_print(it)

// A COLOR on the command line, where `auto` names none.
pub data Asked { named: Color? }

pub Asked is Shown {
  fn text(self) -> Text {
    if @named is some(color) { color.hex() } else { "auto" }
  }
}

pub Asked is FromText {
  misfit = "must be auto or six hex digits"

  fn read(text: Str) -> Asked? {
    if text == "auto" { Asked { named: none } } else { Asked { named: try Color.from_hex(text) } }
  }
}

pub type AskedPaper = Asked
  where can_be_paper(it.named else white), "needs every channel to be 150 or more"

pub type AskedPrint = Asked
  where can_be_print(it.named else black), "needs every channel to be 80 or less"

// A color that's none isn't cleaned.
pub data ScanColors { paper: Paper? = none, print: Print? = none, grain: Grain = usual_grain }

pub fn ScanColors.cleaning(self) -> Cleaning {
  claim if @paper is none and @print is none { result == uncleaned }

  // Whatever is within the grain of the paper, or paler, is paper. So it is for print.
  claim every color: Color {
    result.is_paper(color)
      == if @paper is some(paper) {
        color.red + @grain >= paper.red
          and color.green + @grain >= paper.green
          and color.blue + @grain >= paper.blue
      } else {
        color == white
      }
  }

  claim every color: Color {
    result.is_print(color)
      == if @print is some(print) {
        color.red - @grain <= print.red
          and color.green - @grain <= print.green
          and color.blue - @grain <= print.blue
      } else {
        color == black
      }
  }

  Cleaning {
    red: @span(@paper?.red, @print?.red),
    green: @span(@paper?.green, @print?.green),
    blue: @span(@paper?.blue, @print?.blue),
  }
}

fn ScanColors.span(self, paper: u8?, print: u8?) -> Span {
  Span {
    bottom: if print is some(level) { level + u8(@grain) } else { 0 },
    top: if paper is some(level) { level - u8(@grain) } else { 255 },
  }
}
