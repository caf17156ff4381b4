// Tries many conversions on a book, and chooses one for all of its pages.
import parallel
import ./contrast_rows { ContrastRows, Losses }
import ./conversion { Conversion, Copier, Strength, Weights, ordinary }
import ./palette { PaletteRows }

const share_step = 8
const saving_step = 5

// Ordinary brightness comes first, so that it wins a complete tie.
pub const weightings: List<Weights> = [ordinary.weights] + evenly_spaced_weights()

fn evenly_spaced_weights() -> List<Weights> {
  var all = List<Weights>()
  for red in 0..=256 by share_step {
    for green in 0..=256 - red by share_step {
      all.push(Weights { red, green, blue: 256 - red - green })
    }
  }

  all
}

// What the candidates are tried on.
pub data Trial { contrasts: ContrastRows, palette: PaletteRows, copier: Copier }

data Score { weights: Weights, losses: Losses, ink: Int }

pub fn Trial.lost(self, conversion: Conversion) -> Int {
  @contrasts.losses(conversion, @copier).lost
}

// Saves as much of `wanted_saving` as it can without doing worse than ordinary brightness.
pub fn Trial.choose(self, wanted_saving: Strength) -> Conversion {
  claim @lost(result) <= @lost(ordinary)
  claim @lost(result) <= @lost(Conversion { ..ordinary, saving: wanted_saving })
  claim result.saving <= wanted_saving

  allowed = @lost(ordinary)
  var saving = wanted_saving
  while saving > 0 {
    invariant saving == wanted_saving
      or allowed < @lost(Conversion { ..ordinary, saving: wanted_saving })

    best = @best_with(saving)
    if @lost(best) <= allowed { return best }
    saving = max(saving - saving_step, 0)
  }

  @best_with(0)
}

// The fewest lost contrasts win, then the fewest faint ones, and then the least toner.
fn Trial.best_with(self, saving: Strength) -> Conversion {
  claim result.saving == saving
  claim every weights in weightings { @lost(result) <= @lost(Conversion { weights, saving }) }

  scores = parallel.map(weightings, weights => @score(Conversion { weights, saving }))
  best = scores.min_by(score => (score.losses.lost, score.losses.faint, score.ink))
    else panic("there are always weightings")
  Conversion { weights: best.weights, saving }
}

fn Trial.score(self, conversion: Conversion) -> Score {
  Score {
    weights: conversion.weights,
    losses: @contrasts.losses(conversion, @copier),
    ink: @palette.ink(conversion, @copier),
  }
}
