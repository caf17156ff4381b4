import ./color { black, white }
import ./conversion { ordinary }
import ./plain
import ./samples { square }

test "print covers its own area, on any copier" (conversion: Conversion, copier: Copier) {
  expect coverage(square(white, white), conversion, copier) == 0.0
  expect coverage(square(black, white), conversion, copier) == 0.25
}

test "coverage is the plain version's" (width: u8, seed: u32, copier: Copier) {
  page = samples.noise(Int(width) + 1, 1, seed)
  conversion = plain.any_conversion()
  expect coverage(page, conversion, copier)
    == F64(plain.ink(page, conversion, copier)) / F64(255 * page.width)
}

test "a page of several batches is counted whole" {
  page = samples.painted(300, 300, (_, _) => black)
  expect coverage(page, ordinary, Copier { darkening: 15 }) == 1.0
}
