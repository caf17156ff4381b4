// The plain version: one pixel at a time, in Ints, with none of the program's arithmetic.
import sim
import ./conversion { Conversion, Copier, Weights }
import ./picture { Picture }
import ./sampling { Contrast }

pub fn gray(conversion: Conversion, red: Int, green: Int, blue: Int) -> Int {
  weights = conversion.weights
  mixed = (weights.red * red + weights.green * green + weights.blue * blue + 128) / 256
  mixed + 10 * conversion.saving * mixed * (255 - mixed).pow(2) / 8_388_608
}

pub fn grays(picture: Picture, conversion: Conversion) -> List<u8> {
  picture.rgb.chunks(3).map(pixel => u8(gray(conversion, pixel[0], pixel[1], pixel[2])))
}

pub fn copied(copier: Copier, level: Int) -> Int {
  level - 10 * copier.darkening * level * (255 - level) / 65_536
}

pub fn ink(picture: Picture, conversion: Conversion, copier: Copier) -> Int {
  grays(picture, conversion).sum(level => 255 - copied(copier, level))
}

// How many contrasts come out of the copier fewer than `gap` levels apart.
pub fn closer_than(gap: Int, contrasts: [Contrast], conversion: Conversion, copier: Copier) -> Int {
  contrasts.count(contrast => {
    (a, b) = (contrast.first, contrast.second)
    first = copied(copier, gray(conversion, a.red, a.green, a.blue))
    second = copied(copier, gray(conversion, b.red, b.green, b.blue))
    (first - second).abs() < gap
  })
}

pub fn any_conversion() -> Conversion {
  red = Sim.below(257)
  green = Sim.below(257 - red)
  Conversion { weights: Weights { red, green, blue: 256 - red - green }, saving: Sim.below(26) }
}
