import ./color { black, white }
import ./plain
import ./samples

test "pages of any width have the plain version's pixels" (width: u8, seed: u32) {
  picture = samples.noise(Int(width) + 1, 3, seed)
  conversion = plain.any_conversion()
  expect to_gray(picture, conversion).grays == plain.grays(picture, conversion)
}

test "paper stays white and print stays black" (is_print: [Bool; 70]) {
  picture = samples.painted(70, 1, (x, _) => if is_print[x] { black } else { white })
  expect to_gray(picture, plain.any_conversion()).grays
    == is_print.map(is_black => if is_black { u8(0) } else { 255 })
}
