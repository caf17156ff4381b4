import ./color { Color, black, neutral, white }
import ./conversion { Weights }
import ./picture { Picture }
import ./plain
import ./samples { square, usual_copier }

fn rendered(page: Picture, conversion: Conversion, copier: Copier) -> (List<u8>, Ink) {
  var renderer = Renderer(page.sheet.width, conversion, copier), grays = List<u8>()
  for row in page.rgb.chunks(3 * page.sheet.width) {
    renderer.add_row(row)
    grays.extend(renderer.latest_grays())
  }

  (grays, renderer.ink)
}

fn coverage(page: Picture, conversion: Conversion, copier: Copier) -> F64 {
  toner.coverage(rendered(page, conversion, copier).1.chosen, page.sheet.width * page.sheet.height)
}

test "pages of any width have the plain version's pixels and ink" (
  width: u8,
  seed: u32,
  is_drawn: Bool,
  copier: Copier,
) {
  page = if is_drawn {
    samples.drawing(Int(width) + 1, 6, seed)
  } else {
    samples.noise(Int(width) + 1, 3, seed)
  }

  conversion = plain.any_conversion(plain.any_cleaning(), plain.any_darkest())
  (grays, ink) = rendered(page, conversion, copier)
  expect grays == plain.grays(page, conversion)
  expect ink.chosen == plain.ink(page, conversion, copier)
  expect ink.ordinary == plain.ink(page, ordinary, copier)
}

test "a change in any one byte of a row is noticed" {
  var page = samples.painted(70, 2, (_, _) => white)
  page.rgb[each(0..210)] = 0
  expect rendered(page, ordinary, usual_copier).0 == plain.grays(page, ordinary)
}

test "paper stays white and print stays black" (is_print: [Bool; 70]) {
  picture = samples.painted(70, 1, (x, _) => if is_print[x] { black } else { white })
  expect rendered(
    picture,
    plain.any_conversion(plain.any_cleaning(), plain.any_darkest()),
    usual_copier,
  ).0 == is_print.map(is_black => if is_black { u8(0) } else { 255 })
}

test "a color whose gray would be 0 is lifted, unless it's pure black" {
  darkest = each(1, 2, 128)
  colors = [
    black,
    Color { ..black, red: 1 },
    Color { ..black, green: 1 },
    Color { ..black, blue: 255 },
  ]
  conversion = Conversion {
    weights: each(Weights { red: 256, green: 0, blue: 0 }, Weights { red: 0, green: 256, blue: 0 }),
    saving: 0,
    darkest,
  }

  (grays, _) = rendered(samples.painted(4, 1, (x, _) => colors[x]), conversion, usual_copier)
  expect grays == [0, u8(darkest), u8(darkest), u8(darkest)]
}

test "print that cleans to black isn't lifted, and a color just above it is" {
  colors = [black, neutral(50), Color { ..neutral(50), blue: 51 }]
  conversion = Conversion {
    ..ordinary,
    cleaning: plain.cleaning_for(white, neutral(40), 10),
    darkest: 90,
  }

  (grays, _) = rendered(samples.painted(3, 1, (x, _) => colors[x]), conversion, usual_copier)
  expect grays == [0, 0, 90]
}

test "print covers its own area, on any copier" (conversion: Conversion, copier: Copier) {
  expect coverage(square(white, white), conversion, copier) == 0.0
  expect coverage(square(black, white), conversion, copier) == 0.25
}

test "a long row is counted whole" {
  (paint, expected) = each((black, 1.0), (white, 0.0))
  var page = samples.painted(45_000, 2, (_, _) => paint)
  expect coverage(page, ordinary, usual_copier) == expected
  page.rgb[..3].fill(255 - paint.red)
  expect rendered(page, ordinary, usual_copier).1.ordinary
    == plain.ink(page, ordinary, usual_copier)
}
