import ./conversion { ordinary }
import ./plain
import ./samples { leaf, mango }

test "counts what the plain version counts" (width: u8, seed: u32, copier: Copier) {
  var contrasts = samples.contrasts(samples.noise(Int(width) + 1, 1, seed))
  contrasts.append(copy contrasts[..contrasts.size / 2])
  rows = ContrastRows.of(at_risk.pick(contrasts, copier))
  conversion = plain.any_conversion()
  expect rows.losses(conversion, copier) == Losses {
    lost: plain.closer_than(20, contrasts, conversion, copier),
    faint: plain.closer_than(40, contrasts, conversion, copier),
  }
}

test "a count goes on past what a lane holds" {
  var row = empty_row
  row.first.set(0, mango)
  row.second.set(0, leaf)
  row.counts[0] = 255
  rows = ContrastRows { rows: List.filled(600, row) }
  expect rows.losses(ordinary, Copier { darkening: 15 }) == Losses { lost: 153_000, faint: 153_000 }
}
