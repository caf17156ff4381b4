import ./contrast { Contrast }
import ./conversion { ordinary }
import ./plain
import ./samples { leaf, mango, usual_copier }

test "counts what the plain version counts" (width: u8, seed: u32, copier: Copier) {
  var contrasts = samples.contrasts(samples.noise(Int(width) + 1, 1, seed))
  contrasts.append(copy contrasts[..contrasts.size / 2])
  settings = plain.any_settings(copier)
  rows = ContrastRows.of(at_risk.pick(contrasts, settings), settings.cleaning)
  conversion = plain.any_conversion(settings.cleaning, settings.darkest)
  expect rows.losses(conversion, copier) == Losses {
    lost: plain.closer_than(20, contrasts, conversion, copier),
    faint: plain.closer_than(40, contrasts, conversion, copier),
  }
}

test "a count goes on past what a lane holds" {
  // Only the first of each row's lanes counts for anything.
  contrast = Contrast { first: mango, second: leaf, x: 0, y: 0 }
  rows = ContrastRows.of(
    List.filled_by(600 * lanes, i => Repeated {
      contrast,
      count: if i % lanes == 0 { 255 } else { 0 },
    }),
    ordinary.cleaning,
  )

  expect rows.losses(ordinary, usual_copier) == Losses { lost: 153_000, faint: 153_000 }
}
