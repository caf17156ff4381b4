import ./color { black, white }
import ./conversion { ordinary }
import ./plain
import ./samples { leaf, mango, square, usual_copier, usual_settings }

test "shades of one pair are reported together, and before a rarer pair" {
  riper = Color { ..mango, red: 230 }
  plum = Color { red: 150, green: 60, blue: 200 }
  var merges = Merges()
  for page, picture in [
    square(plum, leaf),
    square(mango, leaf),
    square(black, white),
    square(leaf, riper),
  ] {
    picked = at_risk.pick(samples.contrasts(picture), usual_settings)
    merges.add_page(page, picked, ordinary, usual_copier)
  }

  found = merges.commonest(10)
  expect found.map(merge => merge.count) == [32, 16]
  expect found[0].pages.keys().sorted() == [1, 3]
  expect found[1].example == Contrast { first: leaf, second: plum, x: 2, y: 2 }
  expect merges.commonest(1).size == 1
}

test "each lost contrast is in exactly one pair" (seed: u32, copier: Copier) {
  contrasts = samples.contrasts(samples.noise(12, 12, seed))
  settings = plain.any_settings(copier)
  conversion = plain.any_conversion(settings.cleaning, settings.darkest)
  var merges = Merges()
  merges.add_page(0, at_risk.pick(contrasts, settings), conversion, copier)
  expect merges.commonest(contrasts.size).sum(merge => merge.count)
    == plain.closer_than(20, contrasts, conversion, copier)
}

test "a shorter list is the start of the whole one, which has the commonest first" (seed: u32) {
  contrasts = samples.contrasts(samples.noise(24, 24, seed))
  var merges = Merges()
  merges.add_page(0, at_risk.pick(contrasts, usual_settings), ordinary, usual_copier)
  whole = merges.commonest(contrasts.size)
  expect whole.map(merge => -merge.count).is_sorted()
  for limit in [0, 1, 2, 10, whole.size - 1] {
    expect merges.commonest(limit) == whole.first_items(limit)
  }
}
