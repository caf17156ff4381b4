// Tries many conversions on a book, and chooses one for all of its pages.
import parallel
import ./at_risk { Repeated }
import ./contrast_rows { ContrastRows, Losses }
import ./conversion { Conversion, Copier, Strength, Weights, ordinary }
import ./palette { PaletteRows }

const share_step = 8
const saving_step = 5

// Ordinary brightness comes first, so that it wins a complete tie.
pub const weightings: List<Weights> = [ordinary.weights] + evenly_spaced_weights()

fn evenly_spaced_weights() -> List<Weights> {
  var all = List<Weights>()
  for red in 0..=256 by share_step {
    for green in 0..=256 - red by share_step {
      all.push(Weights { red, green, blue: 256 - red - green })
    }
  }

  all
}

// One page's contrasts. Every weighting is tried on them at once, with the saving that was asked
// for, since that's nearly always the one that's used.
pub type PageTrial {
  contrasts: ContrastRows,
  copier: Copier,
  saving: Strength,
  scores: List<Losses>,
}

pub fn PageTrial.new(contrasts: [Repeated], saving: Strength, copier: Copier) -> PageTrial {
  rows = ContrastRows.of(contrasts)
  scores = weightings.map(weights => rows.losses(Conversion { weights, saving }, copier))
  PageTrial { contrasts: rows, copier, saving, scores }
}

fn PageTrial.losses(self, conversion: Conversion) -> Losses {
  @contrasts.losses(conversion, @copier)
}

fn PageTrial.score(self, weighting: Size, saving: Strength) -> Losses {
  if saving == @saving { return @scores[weighting] }
  @losses(Conversion { weights: weightings[weighting], saving })
}

// What the candidates are tried on.
pub data Trial { pages: List<PageTrial> }

pub fn Trial.lost(self, conversion: Conversion) -> Int {
  @pages.sum(page => page.losses(conversion).lost)
}

fn Trial.score(self, weighting: Size, saving: Strength) -> Losses {
  var total = Losses {}
  for page in @pages { total = total.plus(page.score(weighting, saving)) }
  total
}

// The conversions that keep contrasts best, which is usually just one. They save as much of
// `wanted_saving` as they can without doing worse than ordinary brightness.
pub fn Trial.finalists(self, wanted_saving: Strength) -> List<Conversion> {
  tested claim every found in result { @lost(found) <= @lost(ordinary) }
  tested claim every found in result {
    @lost(found) <= @lost(Conversion { ..ordinary, saving: wanted_saving })
  }

  tested claim every found in result { found.saving <= wanted_saving }

  allowed = @lost(ordinary)
  var saving = wanted_saving
  while saving > 0 {
    best = @best_with(saving)
    if @lost(best[0]) <= allowed { return best }
    saving = max(saving - saving_step, 0)
  }

  @best_with(0)
}

fn Trial.best_with(self, saving: Strength) -> List<Conversion> {
  tested claim every found in result { found.saving == saving }
  tested claim every found in result {
    every weights in weightings { @lost(found) <= @lost(Conversion { weights, saving }) }
  }

  leaders(parallel.filled_by(weightings.size, weighting => @score(weighting, saving)), saving)
}

// The fewest lost contrasts win, and then the fewest faint ones. `scores` goes with `weightings`.
fn leaders(scores: [Losses], saving: Strength) -> List<Conversion> {
  best = scores.min_by(score => (score.lost, score.faint)) else panic("there are always weightings")
  var found = List<Conversion>()
  for i, score in scores {
    if score == best { found.push(Conversion { weights: weightings[i], saving }) }
  }

  found
}

// Toner settles a tie.
pub fn cheapest(finalists: [Conversion], palette: PaletteRows, copier: Copier) -> Conversion {
  tested claim finalists.has(result)

  inks = parallel.map(finalists, conversion => palette.ink(conversion, copier))
  finalists[inks.find_min_by(ink => ink) else panic("there's always a finalist")]
}
