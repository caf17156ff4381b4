// What happens to one color: its channels are cleaned and weighted into a gray, the toner-saving
// curve lightens that gray on the page, it's lifted if it's still too dark, and the copier darkens
// it again. A gray runs from 0, black, to 255, white.
import ./cleaning { Cleaning, uncleaned }
import ./color { Color, black, neutral, white }

// A channel's share of the gray, in 256ths.
pub type Share = Int where 0 <= it <= 256

pub data Weights { red: Share, green: Share, blue: Share } where red + green + blue == 256

// How far a curve moves a middle gray, in about hundredths of the way from black to white. Above
// 25, the copier's curve would put the darkest grays out of order.
pub type Strength = Int where 0 <= it <= max_strength
pub const max_strength = 25

// Turns a Strength into the fixed-point factor of its curve.
pub const strength_scale = 10

// The darkest gray that a page may have, apart from black print.
pub type Darkest = Int where 0 <= it <= 128

pub data Conversion {
  weights: Weights,
  saving: Strength,
  cleaning: Cleaning = uncleaned,
  darkest: Darkest = 0,
}

pub data Copier { darkening: Strength }

// Rec. 601 brightness, with no cleaning, no toner-saving curve and no lifting.
pub const ordinary = Conversion { weights: Weights { red: 77, green: 150, blue: 29 }, saving: 0 }

// How far these are from ordinary brightness, in 256ths.
pub fn Weights.distance(self) -> Int {
  claim result >= 0 and (result == 0) == (self == ordinary.weights)

  usual = ordinary.weights
  (@red - usual.red).abs() + (@green - usual.green).abs() + (@blue - usual.blue).abs()
}

expect Weights { red: 32, green: 192, blue: 32 }.distance() == 90

fn Weights.mix(self, color: Color) -> u8 {
  u8((@red * color.red + @green * color.green + @blue * color.blue + 128) / 256)
}

// The toner-saving curve lifts dark grays most, since they take the most toner and the copier fills
// them in. It hardly moves pale ones, which would otherwise fade into the paper.
fn lighten(gray: u8, saving: Strength) -> u8 {
  claim result >= gray

  ink = 255 - Int(gray)
  u8(gray + gray * ink * ink * saving * strength_scale / (1 << 23))
}

// The gray that's written on the page.
pub fn Conversion.gray(self, color: Color) -> u8 {
  claim if color == white { result == 255 }
  claim if color == black { result == 0 }
  claim if @cleaning.is_paper(color) { result == 255 }
  claim if @cleaning.is_print(color) { result == 0 }
  claim @cleaning.is_print(color) or result >= @darkest

  @gray_of_cleaned(@cleaning.clean(color))
}

pub fn Conversion.gray_of_cleaned(self, cleaned: Color) -> u8 {
  gray = lighten(@weights.mix(cleaned), @saving)

  // Print is known by its color, since a weighting can give other colors a gray of 0 too.
  if cleaned == black { gray } else { max(gray, u8(@darkest)) }
}

// The gray that comes out of the copier. This is the usual parabola of dot gain: toner spreads at
// the edges of halftone dots, and middle grays have the most edge.
pub fn Copier.copied(self, gray: u8) -> u8 {
  claim result <= gray
  claim if gray == 255 { result == 255 }

  ink = 255 - Int(gray)
  u8(gray - gray * ink * @darkening * strength_scale / (1 << 16))
}

// No weighting changes a page that's already gray.
pub proof fn grays_are_mixed_unchanged(weights: Weights, level: u8) {
  claim weights.mix(neutral(level)) == level
}

// Lifting takes a gray that's too dark to just the limit, and leaves print and all others alone.
pub proof fn only_dark_grays_are_lifted(conversion: Conversion, color: Color) {
  spec unlifted = Conversion { ..conversion, darkest: 0 }.gray(color)
  claim if unlifted < conversion.darkest and not conversion.cleaning.is_print(color) {
    conversion.gray(color) == conversion.darkest
  } else {
    conversion.gray(color) == unlifted
  }

  claim unlifted
    == lighten(conversion.weights.mix(conversion.cleaning.clean(color)), conversion.saving)
}

// Shading is never turned inside out.
pub proof fn shades_keep_their_order(conversion: Conversion, dark: Color, pale: Color) {
  require dark.red <= pale.red, dark.green <= pale.green, dark.blue <= pale.blue
  claim conversion.gray(dark) <= conversion.gray(pale)

  cleaning = conversion.cleaning
  cleaned_shades_keep_their_order(conversion, cleaning.clean(dark), cleaning.clean(pale))
}

proof fn cleaned_shades_keep_their_order(conversion: Conversion, dark: Color, pale: Color) {
  require dark.red <= pale.red, dark.green <= pale.green, dark.blue <= pale.blue
  claim conversion.gray_of_cleaned(dark) <= conversion.gray_of_cleaned(pale)

  lightening_keeps_order(
    conversion.weights.mix(dark),
    conversion.weights.mix(pale),
    conversion.saving,
  )
}

// A stronger conversion may raise a gray further, but no higher than it would the highest channel.
pub proof fn a_gray_stays_within_its_channels(
  conversion: Conversion,
  color: Color,
  stronger: Conversion,
) {
  require conversion.saving <= stronger.saving, conversion.darkest <= stronger.darkest
  claim color.lowest()
    <= conversion.gray_of_cleaned(color)
    <= stronger.gray_of_cleaned(neutral(color.highest()))

  // The color lies between two neutral ones, which every weighting mixes alike.
  cleaned_shades_keep_their_order(conversion, neutral(color.lowest()), color)
  cleaned_shades_keep_their_order(conversion, color, neutral(color.highest()))
  grays_are_mixed_unchanged(conversion.weights, color.lowest())
  grays_are_mixed_unchanged(conversion.weights, color.highest())
  grays_are_mixed_unchanged(stronger.weights, color.highest())
  prove lighten(color.highest(), conversion.saving) <= lighten(color.highest(), stronger.saving)
}

proof fn lightening_keeps_order(dark: u8, pale: u8, saving: Strength) {
  require dark <= pale
  claim lighten(dark, saving) <= lighten(pale, saving)

  if dark < pale {
    lightening_keeps_order(dark, pale - 1, saving)
    prove lighten(pale - 1, saving) <= lighten(pale, saving)
  }
}

pub proof fn copies_keep_their_order(copier: Copier, dark: u8, pale: u8) {
  require dark <= pale
  claim copier.copied(dark) <= copier.copied(pale)
}
