import ./conversion { ordinary }
import ./plain
import ./samples { leaf, mango }
import ./sampling

test "counts what the plain version counts" (width: u8, seed: u32, copier: Copier) {
  contrasts = sampling.contrasts(samples.noise(Int(width) + 1, 1, seed))
  var rows = ContrastRows()
  for page in contrasts.chunks(45) { rows.extend(page) }

  conversion = plain.any_conversion()
  expect rows.size == contrasts.size
  expect rows.losses(conversion, copier) == Losses {
    lost: plain.closer_than(20, contrasts, conversion, copier),
    faint: plain.closer_than(40, contrasts, conversion, copier),
  }
}

test "a count goes on past what a lane holds" {
  var row = padding
  row.first.set(0, mango)
  row.second.set(0, leaf)
  rows = ContrastRows { rows: List.filled(65_537, row), size: 65_537 * lanes }
  expect rows.losses(ordinary, Copier { darkening: 15 }) == Losses { lost: 65_537, faint: 65_537 }
}
