import ./color { neutral }
import ./picture { Picture }
import ./plain
import ./samples { leaf, mango }

fn census_of(book: [Picture]) -> Census {
  var total = Census()
  for page in book {
    var census = Census()
    census.add_pixels(page.rgb)
    total.add_all(census)
  }

  total
}

fn row_of(colors: [Color]) -> Picture { samples.painted(colors.size, 1, (x, _) => colors[x]) }

test "with no pale or dark pixel, paper is white and print is black" {
  census =
    census_of([row_of([mango, leaf, Color { ..white, blue: 149 }, Color { ..black, red: 81 }])])
  expect (census.paper(), census.print()) == (white, black)
}

test "of two middle values, the lower is taken, even at the limits" {
  census =
    census_of([row_of([white, neutral(150), neutral(80)]), row_of([neutral(80), black, black])])
  expect (census.paper(), census.print()) == (neutral(150), black)
  expect census_of([row_of([neutral(80)])]).print() == neutral(80)
}

test "a book's paper and print are the plain version's" (seed: u16, width: u8) {
  book = [samples.noise(Int(width) + 1, 2, seed), samples.noise(9, 9, u32(seed) + 1)]
  census = census_of(book)
  expect census.paper() == (plain.middle_color(book, 150, 255) else white)
  expect census.print() == (plain.middle_color(book, 0, 80) else black)
}
