import ./color { black, white }
import ./conversion { Copier }
import ./plain
import ./samples { leaf, mango, usual_settings }

test "print on paper isn't at risk" {
  contrasts = [Contrast { first: black, second: white, x: 0, y: 0 }]
  expect pick(contrasts, Settings { ..usual_settings, darkest: each(0, 128) }).is_empty()
}

test "lifting puts two grays at risk that no weighting or saving would" {
  contrasts = [Contrast { first: neutral(10), second: neutral(125), x: 0, y: 0 }]
  expect pick(contrasts, usual_settings).is_empty()
  expect pick(contrasts, Settings { ..usual_settings, darkest: 128 }).size == 1
}

test "a pair that repeats is counted under its first place" {
  contrasts = List.filled_by(300, x => Contrast { first: mango, second: leaf, x: u32(x), y: 0 })
  expect pick(contrasts, usual_settings) == [
    Repeated { contrast: contrasts[0], count: 255 },
    Repeated { contrast: contrasts[255], count: 45 },
  ]
}

test "what's passed over is faint under no conversion" (first: Color, copier: Copier) {
  settings = plain.any_settings(copier)
  conversion = plain.any_conversion(settings.cleaning, settings.darkest)
  for level in 0..256 by 15 {
    contrast = Contrast { first, second: neutral(u8(level)), x: 0, y: 0 }
    if pick([contrast], settings).is_empty() {
      expect plain.closer_than(40, [contrast], conversion, copier) == 0
    }
  }
}
