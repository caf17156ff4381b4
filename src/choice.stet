// Tries many conversions on a book, and chooses one for all of its pages.
import parallel
import ./at_risk { Repeated }
import ./contrast_rows { ContrastRows, Losses }
import ./conversion { Conversion, Copier, Strength, Weights, ordinary }
import ./palette { PaletteRows }

const share_step = 8
const saving_step = 5

// Ordinary brightness comes first, so that it wins a complete tie.
pub const weightings: List<Weights> = [ordinary.weights] + evenly_spaced_weights()

fn evenly_spaced_weights() -> List<Weights> {
  var all = List<Weights>()
  for red in 0..=256 by share_step {
    for green in 0..=256 - red by share_step {
      all.push(Weights { red, green, blue: 256 - red - green })
    }
  }

  all
}

pub fn next_saving(saving: Strength) -> Strength { max(saving - saving_step, 0) }

// What each of the weightings loses at one saving. Ordinary brightness loses `allowed`.
pub data Scores { saving: Strength, losses: List<Losses>, allowed: Int }

pub fn Scores.blank(saving: Strength) -> Scores {
  Scores { saving, losses: List.filled(weightings.size, Losses {}), allowed: 0 }
}

pub fn Scores.add(edit self, other: Scores) {
  for i, edit losses in @losses { losses = losses.plus(other.losses[i]) }
  @allowed += other.allowed
}

// The fewest lost contrasts win, and then the fewest faint ones.
fn Scores.best(self) -> Losses {
  @losses.min_by(losses => (losses.lost, losses.faint)) else panic("there are always weightings")
}

pub fn Scores.leaders(self) -> List<Conversion> {
  best = @best()
  var found = List<Conversion>()
  for i, losses in @losses {
    if losses == best {
      found.push(Conversion { weights: weightings[i], saving: @saving })
    }
  }

  found
}

// With no saving, ordinary brightness is itself among the weightings.
pub fn Scores.will_do(self) -> Bool { @saving == 0 or @best().lost <= @allowed }

// One page's contrasts, with their scores at the savings that seemed likely to be needed.
pub type PageTrial {
  contrasts: ContrastRows,
  copier: Copier,
  pub readonly known: List<Scores> = [],
}

pub fn PageTrial.new(contrasts: [Repeated], savings: [Strength], copier: Copier) -> PageTrial {
  var trial = PageTrial { contrasts: ContrastRows.of(contrasts), copier }
  trial.known = savings.map(saving => trial.scores(saving))
  trial
}

fn PageTrial.losses(self, conversion: Conversion) -> Losses {
  @contrasts.losses(conversion, @copier)
}

fn PageTrial.scores(self, saving: Strength) -> Scores {
  if @known.first_where(scores => scores.saving == saving) is some(scores) { return scores }
  Scores {
    saving,
    losses: weightings.map(weights => @losses(Conversion { weights, saving })),
    allowed: @losses(ordinary).lost,
  }
}

// What the candidates are tried on.
pub data Trial { pages: List<PageTrial> }

pub fn Trial.lost(self, conversion: Conversion) -> Int {
  @pages.sum(page => page.losses(conversion).lost)
}

fn Trial.scores(self, saving: Strength) -> Scores {
  var total = Scores.blank(saving)
  for scores in parallel.map(@pages, page => page.scores(saving)) { total.add(scores) }
  total
}

// The conversions that keep contrasts best, which is usually just one. They save as much of
// `wanted_saving` as they can without doing worse than ordinary brightness.
pub fn Trial.finalists(self, wanted_saving: Strength) -> List<Conversion> {
  tested claim every found in result { @lost(found) <= @lost(ordinary) }
  tested claim every found in result {
    @lost(found) <= @lost(Conversion { ..ordinary, saving: wanted_saving })
  }

  tested claim every found in result { found.saving <= wanted_saving }
  tested claim every found in result {
    every weights in weightings { @lost(found) <= @lost(Conversion { ..found, weights }) }
  }

  var scores = @scores(wanted_saving)
  while not scores.will_do() { scores = @scores(next_saving(scores.saving)) }
  scores.leaders()
}

// Toner settles a tie.
pub fn cheapest(finalists: [Conversion], palette: PaletteRows, copier: Copier) -> Conversion {
  tested claim finalists.has(result)

  inks = parallel.map(finalists, conversion => palette.ink(conversion, copier))
  finalists[inks.find_min_by(ink => ink) else panic("there's always a finalist")]
}
