import ./color { Color, black, neutral, white }
import ./picture { Picture }
import ./plain
import ./samples { Offset, leaf, mango, square, usual_copier }

fn trial_of(page: Picture, saving: Strength = 15, copier: Copier = usual_copier) -> Trial {
  settings = Settings { copier }
  Trial([PageTrial(samples.contrasts(page), [saving], settings)], settings)
}

fn choose(page: Picture, saving: Strength, copier: Copier = usual_copier) -> Conversion {
  cheapest(
    nearest(trial_of(page, saving, copier).finalists(saving)),
    samples.palette_of(page).rows(uncleaned),
    copier,
  )
}

test "a mango stands out from its leaves, by the nearest weights, whichever area is larger" {
  (small, large) = each((mango, leaf), (leaf, mango))
  trial = trial_of(square(small, large))
  chosen = choose(square(small, large), 15)
  expect trial.lost(ordinary) == 16
  expect trial.lost(chosen) == 0
  expect chosen == Conversion { weights: Weights { red: 120, green: 112, blue: 24 }, saving: 15 }
  expect (chosen.gray(mango), chosen.gray(leaf)) == (165, 128)
}

test "a book with no color keeps the ordinary weights" {
  expect choose(square(each(black, white), white), 15) == Conversion { ..ordinary, saving: 15 }
}

test "where toner ties too, the least red wins, and then the least green" {
  // Trading red for green doesn't change a blue's gray, and nor does green for blue a red's.
  (paint, level, winner) = each(
    (Color { ..black, blue: 255 }, 20, Weights { red: 56, green: 144, blue: 56 }),
    (Color { ..black, red: 200 }, 80, Weights { red: 48, green: 152, blue: 56 }),
  )
  page = square(paint, neutral(u8(level)))
  expect nearest(trial_of(page).finalists(15)).size > 1
  expect choose(page, 15).weights == winner
}

test "the saving is weakened if it would merge two grays" {
  // A saving of 20 would print these as 199 and 215, and one of 15 prints them as 191 and 212.
  page = square(neutral(170), neutral(202))
  expect choose(page, 25, Copier { darkening: 0 }).saving == 15
}

test "by the plain count, the choice loses no more than ordinary brightness" (
  base: u8,
  offsets: [[Offset; 3]; 5],
  saving: Strength,
  copier: Copier,
) {
  low = min(base, 195)
  page = samples.painted(5, 1, (x, _) => {
    Color { red: low + offsets[x][0], green: low + offsets[x][1], blue: low + offsets[x][2] }
  })

  contrasts = samples.contrasts(page)
  chosen = choose(page, saving, copier)
  lost = plain.closer_than(20, contrasts, chosen, copier)
  expect lost <= plain.closer_than(20, contrasts, ordinary, copier)
  expect lost <= plain.closer_than(20, contrasts, Conversion { ..ordinary, saving }, copier)
}
