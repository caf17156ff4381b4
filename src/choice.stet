// Tries many conversions on a book, and chooses one for all of its pages.
import parallel
import ./contrast_rows { ContrastRows, Losses }
import ./conversion { Conversion, Copier, Strength, Weights, ordinary }
import ./palette { PaletteRows }

const share_step = 8
const saving_step = 5

// Ordinary brightness comes first, so that it wins a complete tie.
pub const weightings: List<Weights> = [ordinary.weights] + evenly_spaced_weights()

fn evenly_spaced_weights() -> List<Weights> {
  var all = List<Weights>()
  for red in 0..=256 by share_step {
    for green in 0..=256 - red by share_step {
      all.push(Weights { red, green, blue: 256 - red - green })
    }
  }

  all
}

// What the candidates are tried on.
pub data Trial { contrasts: ContrastRows, copier: Copier }

pub fn Trial.lost(self, conversion: Conversion) -> Int {
  @contrasts.losses(conversion, @copier).lost
}

// The conversions that keep contrasts best, which is usually just one. They save as much of
// `wanted_saving` as they can without doing worse than ordinary brightness.
pub fn Trial.finalists(self, wanted_saving: Strength) -> List<Conversion> {
  tested claim every found in result { @lost(found) <= @lost(ordinary) }
  tested claim every found in result {
    @lost(found) <= @lost(Conversion { ..ordinary, saving: wanted_saving })
  }

  tested claim every found in result { found.saving <= wanted_saving }

  allowed = @lost(ordinary)
  var saving = wanted_saving
  while saving > 0 {
    best = @best_with(saving)
    if @lost(best[0]) <= allowed { return best }
    saving = max(saving - saving_step, 0)
  }

  @best_with(0)
}

fn Trial.best_with(self, saving: Strength) -> List<Conversion> {
  tested claim every found in result { found.saving == saving }
  tested claim every found in result {
    every weights in weightings { @lost(found) <= @lost(Conversion { weights, saving }) }
  }

  leaders(
    parallel.map(weightings, weights => @contrasts.losses(Conversion { weights, saving }, @copier)),
    saving,
  )
}

// The fewest lost contrasts win, and then the fewest faint ones. `scores` goes with `weightings`.
fn leaders(scores: [Losses], saving: Strength) -> List<Conversion> {
  best = scores.min_by(score => (score.lost, score.faint)) else panic("there are always weightings")
  var found = List<Conversion>()
  for i, score in scores {
    if score == best { found.push(Conversion { weights: weightings[i], saving }) }
  }

  found
}

// Toner settles a tie.
pub fn cheapest(finalists: [Conversion], palette: PaletteRows, copier: Copier) -> Conversion {
  tested claim finalists.has(result)

  inks = parallel.map(finalists, conversion => palette.ink(conversion, copier))
  finalists[inks.find_min_by(ink => ink) else panic("there's always a finalist")]
}
