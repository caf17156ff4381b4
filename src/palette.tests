import ./color { black }
import ./conversion { ordinary }
import ./plain
import ./samples

test "a book's ink is the plain version's, over every pixel" (
  seed: u32,
  left: Color,
  right: Color,
  edge: u8,
  copier: Copier,
) {
  flat = samples.painted(255, 1, (x, _) => if x < edge { left } else { right })
  book = [samples.noise(7, 9, seed), flat, flat]
  var palette = Palette()
  for page in book { palette.add_all(samples.palette_of(page)) }

  conversion = plain.any_conversion(plain.any_cleaning(), plain.any_darkest())
  expect palette.rows(conversion.cleaning).ink(conversion, copier)
    == book.sum(page => plain.ink(page, conversion, copier))
}

test "a count and a sum go on past what a lane holds" {
  count = each(65_535, 65_536, 5_000_000_000)
  var palette = Palette()
  palette.add(black, count)
  expect palette.rows(ordinary.cleaning).ink(ordinary, samples.usual_copier) == 255 * count
}
