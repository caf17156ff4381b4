import io
import sim
import system { FakeDisk }
import ./choice { LosesTooMuch }
import ./color { Color, black, neutral, white }
import ./conversion { Weights }
import ./pages { PageError }
import ./picture { Picture }
import ./plain
import ./png
import ./samples { Offset, leaf, mango, square, usual_copier, usual_settings }
import ./png_files
import ./source { SourceError }

with Fs, Disk, FileInfo, FileControl = FakeDisk.new()

const true_copier = Copier { darkening: 0 }
const dark_copier = Copier { darkening: 25 }
const cream = Color { red: 0xf0, green: 0xeb, blue: 0xdc }
const soot = Color { red: 0x28, green: 0x23, blue: 0x28 }

fn saved(pictures: [Picture]) -> List<Page> {
  List.filled_by(pictures.size, i => {
    io.save("./{i}.in", png_files.of_picture(pictures[i]))
    pages.page_at("./{i}.in", "./{i}.png")
  })
}

fn surveyed(
  pictures: [Picture],
  draft_room: Int,
  saving: Strength = 15,
  settings: Settings = usual_settings,
) -> Survey {
  survey(saved(pictures), [], saving, settings, draft_room)
}

// With no saving, three weightings that are equally near keep these colors apart.
fn three_way_tie() -> Picture { square(Color { ..black, green: 200 }, neutral(145)) }

test "whatever was drafted, and in whatever order, each page gets the chosen conversion" {
  // The first pages lead to a guess that the later ones overturn.
  pictures = [square(black, white), square(black, white), square(mango, leaf), square(leaf, mango)]
  draft_room = each(0, 1, 1 << 20)
  cleaning = each(uncleaned, plain.cleaning_for(cream, soot, 10))
  darkest = each(0, 128)
  simulate(only: [], () => {
    var found = surveyed(pictures, draft_room, 15, Settings { ..usual_settings, cleaning, darkest })
    chosen = found.choose(15)
    expect found.trial.lost(chosen) == 0
      and chosen.cleaning == cleaning
      and chosen.darkest == darkest
    written = found.write_pages(chosen)
    for i, picture in pictures {
      expect png.decode(io.read("./{i}.png")).rgb
        == plain.grays(picture, chosen).flat_map(gray => [gray, gray, gray])
      expect written[i].coverage == F64(plain.ink(picture, chosen, usual_copier)) / (255.0 * 64.0)
    }
  })
}

test "a page that changes after it was drafted is refused" {
  var found = surveyed(List.filled(8, square(black, white)), 1 << 20)
  chosen = found.choose(15)
  expect found.pages[7].draft?.conversion == chosen

  io.save("7.in", png_files.of_picture(square(white, black)))
  expect found.write_pages(chosen) fails SourceError.changed(_)
  expect not io.exists("7.png")
}

test "a page that changes is refused when it's read again, to settle a tie or to be written" {
  var found = surveyed([three_way_tie(), square(white, black)], 0, saving: 0)
  chosen = found.choose(0)
  io.save("1.in", png_files.of_picture(square(mango, white)))
  expect found.choose(0) fails SourceError.changed(_)
  expect found.write_pages(chosen) fails SourceError.changed(_)
  expect not io.exists("1.png")
}

test "the census is of every page, in whatever order they're read" {
  pictures = List.filled_by(5, i => samples.noise(8, 8, u32(i)))
  book = saved(pictures)
  simulate(only: [], () => {
    (census, checksums) = take_census(book)
    expect census.paper() == plain.middle_color(pictures, 150, 255)
    expect census.print() == plain.middle_color(pictures, 0, 80)
    expect survey(book, checksums, 15, usual_settings, 0).pages.size == 5
  })
}

test "a page that changes after the census is refused" {
  book = saved([square(soot, cream), square(cream, soot)])
  (_, checksums) = take_census(book)
  io.save("1.in", png_files.of_picture(square(mango, white)))
  expect survey(book, checksums, 15, usual_settings, 0) fails SourceError.changed(_)
}

test "a color picture that takes a page's name after the start isn't replaced" {
  var found = surveyed(List.filled(8, square(black, white)), each(0, 1 << 20))
  chosen = found.choose(15)
  original = png_files.of_picture(square(mango, leaf))
  io.save("7.png", original)
  expect found.write_pages(chosen) fails PageError.in_the_way(_)
  expect io.read("7.png") == original
}

test "each draft is saved as the page that it was made from" {
  pictures = List.filled_by(12, i => square(neutral(u8(i)), white))
  simulate(only: [], () => {
    var found = surveyed(pictures, 1 << 20, saving: 0)
    chosen = found.choose(0)
    expect found.pages.count(sampled => sampled.draft?.conversion == chosen) >= 2
    _ = found.write_pages(chosen)
    for i, picture in pictures { expect png.decode(io.read("./{i}.png")) == picture }
  })
}

test "a failing disk or a power cut leaves the color pages alone, and no gray page in part" {
  pictures = [square(black, white), square(white, black)]
  var found = surveyed(pictures, each(0, 1 << 20))
  chosen = found.choose(15)
  older = "P5 1 1 255\na"
  for i in 0..2 { io.save("./{i}.png", older) }

  var has_succeeded = false
  simulate(() => {
    _ = found.write_pages(chosen) catch e {
      expect e is io.Error(_) | PageError(:unreadable_target(_))
      return
    }

    has_succeeded = true
  })

  Disk.restart(0)
  for i, picture in pictures {
    expect io.read("./{i}.in") == png_files.of_picture(picture)
    gray = io.read("./{i}.png")
    if has_succeeded or gray != older.bytes { expect png.decode(gray) == picture }
  }
}

test "a tie is settled by the whole book's toner, on the user's copier" {
  // More blue would lighten a dark page, and more red a pale one. A dark copier fills in dark
  // grays.
  (darkening, winner) = each(
    (0, Weights { red: 80, green: 128, blue: 48 }),
    (25, Weights { red: 96, green: 128, blue: 32 }),
  )
  (dark, pale) = (Color { ..black, blue: 255 }, Color { ..white, blue: 55 })
  book = [square(dark, dark), three_way_tie(), square(pale, pale)]
  expect surveyed(book, 0, 0, Settings { copier: Copier { darkening } }).choose(0).weights == winner
}

test "no page is read again for its toner if one weighting is nearest" {
  found = surveyed([square(mango, white)], 0)
  io.remove("0.in")
  expect found.choose(15) == Conversion { ..ordinary, saving: 15 }
}

test "a book is refused if cleaning loses more than ordinary brightness, even with no saving" {
  // Ordinary brightness loses the dark page's contrasts too.
  book = [square(neutral(215), white), square(neutral(33), black)]
  cleaning = plain.cleaning_for(neutral(230), black, 10)
  saving = each(0, 3)
  expect surveyed(book, 0, saving, Settings { copier: dark_copier, cleaning })
    .choose(saving) fails LosesTooMuch { lost: 32, allowed: 16, .. }
}

test "a cleaned book that only the saving keeps readable isn't refused" {
  book = [square(neutral(50), black)]
  cleaning = plain.cleaning_for(white, neutral(25), 0)
  found = surveyed(book, 0, 15, Settings { ..usual_settings, cleaning })
  expect found.choose(15).saving == 15
  expect found.choose(0) fails LosesTooMuch { lost: 16, allowed: 0, .. }
}

test "a book is refused if lifting merges grays that ordinary brightness keeps apart" {
  book = [square(neutral(10), neutral(125))]
  lifted = Settings { ..usual_settings, darkest: 128 }
  expect surveyed(book, 0, 3, lifted).choose(3) fails LosesTooMuch {
    lost: 16,
    allowed: 0,
    is_cleaned: false,
    is_lifted: true,
  }
}

test "ordinary brightness isn't lifted, even where that would keep a contrast" {
  lifted = Settings { copier: dark_copier, darkest: 128 }
  found = surveyed([square(neutral(33), black)], 0, 0, lifted)
  expect found.trial.allowed() == 16
  expect found.trial.lost(found.choose(0)) == 0
}

test "a tie is settled by the toner of the lifted grays" {
  // More blue would lighten the blue page, but not once it's lifted whatever the weights.
  (darkest, winner) = each(
    (0, Weights { red: 80, green: 128, blue: 48 }),
    (50, Weights { red: 96, green: 128, blue: 32 }),
  )
  (dark, pale) = (Color { ..black, blue: 255 }, Color { ..white, blue: 55 })
  book = [square(dark, dark), three_way_tie(), square(pale, pale)]
  expect surveyed(book, 0, 0, Settings { copier: true_copier, darkest }).choose(0).weights == winner
}

test "a contrast within the paper or the print is erased, and counts for nothing else" {
  cleaning = plain.cleaning_for(neutral(210), soot, 10)
  book = [square(soot, cream), square(neutral(200), white), square(neutral(33), black)]
  found = surveyed(book, 0, 15, Settings { copier: dark_copier, cleaning })
  expect found.pages.map(page => page.count) == [16, 0, 0]
  expect found.pages.map(page => page.erased?.count) == [none, 16, 16]
  expect found.pages[1].erased?.first == Contrast { first: white, second: neutral(200), x: 2, y: 2 }

  // Ordinary brightness loses the last page's contrasts, which mustn't excuse losing others.
  expect found.trial.allowed() == 0
}

test "a contrast isn't erased if one channel of one color is left between bottom and top" {
  cleaning = plain.cleaning_for(neutral(210), neutral(40), 10)
  (nearly, pure) =
    each((Color { ..neutral(200), blue: 199 }, white), (Color { ..neutral(50), red: 51 }, black))
  found = surveyed([square(nearly, pure)], 0, 15, Settings { ..usual_settings, cleaning })
  expect found.pages[0].erased is none
  expect found.choose(15) fails LosesTooMuch { lost: 16, allowed: 0, .. }
}

test "a book gets the plain version's choice" (
  bases: [u8; 3],
  offsets: [[[Offset; 3]; 2]; 3],
  is_gray: Bool,
  saving: Strength,
  copier: Copier,
) {
  book = List.filled_by(3, page => samples.painted(2, 1, (x, _) => {
    levels = offsets[page][x].map(offset => min(bases[page], 195) + offset)
    if is_gray {
      neutral(levels[0])
    } else {
      Color { red: levels[0], green: levels[1], blue: levels[2] }
    }
  }))

  cleaned = Settings { copier, cleaning: plain.any_cleaning() }
  lifted = Settings { copier, cleaning: plain.any_cleaning(), darkest: 1 + Sim.below(128) }
  for settings in [Settings { copier }, cleaned, lifted] {
    chosen = some(surveyed(book, 0, saving, settings).choose(saving)) catch LosesTooMuch(_) { none }
    expect chosen == plain.choose(book, saving, settings)
  }
}
