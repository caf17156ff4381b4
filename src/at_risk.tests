import ./cleaning { uncleaned }
import ./color { black, white }
import ./plain
import ./samples { leaf, mango }

const usual_copier = Copier { darkening: 15 }

test "print on paper isn't at risk" {
  expect pick(
    [Contrast { first: black, second: white, x: 0, y: 0 }],
    uncleaned,
    each(0, 128),
    usual_copier,
  ).is_empty()
}

test "lifting puts two grays at risk that no weighting or saving would" {
  contrasts = [Contrast { first: neutral(10), second: neutral(125), x: 0, y: 0 }]
  expect pick(contrasts, uncleaned, 0, usual_copier).is_empty()
  expect pick(contrasts, uncleaned, 128, usual_copier).size == 1
}

test "a pair that repeats is counted under its first place" {
  contrasts = List.filled_by(300, x => Contrast { first: mango, second: leaf, x: u32(x), y: 0 })
  expect pick(contrasts, uncleaned, 0, usual_copier) == [
    Repeated { contrast: contrasts[0], count: 255 },
    Repeated { contrast: contrasts[255], count: 45 },
  ]
}

test "what's passed over is faint under no conversion" (first: Color, copier: Copier) {
  conversion = plain.any_conversion(plain.any_cleaning(), plain.any_darkest())
  for level in 0..256 by 15 {
    contrast = Contrast { first, second: neutral(u8(level)), x: 0, y: 0 }
    if pick([contrast], conversion.cleaning, conversion.darkest, copier).is_empty() {
      expect plain.closer_than(40, [contrast], conversion, copier) == 0
    }
  }
}
