// Tries many conversions on a book, and chooses one for all of its pages.
import parallel
import ./at_risk { Repeated, stands_for }
import ./cleaning { uncleaned }
import ./contrast { Contrast }
import ./contrast_rows { ContrastRows, Losses }
import ./conversion { Conversion, Copier, Strength, Weights, ordinary }
import ./palette { PaletteRows }
import ./rules { Printing, faint_below, lost_below }
import ./settings { Settings }

const share_step = 8
const saving_step = 5

pub const weightings: List<Weights> = [ordinary.weights] + evenly_spaced_weights()

fn evenly_spaced_weights() -> List<Weights> {
  var all = List<Weights>()
  for red in 0..=256 by share_step {
    for green in 0..=256 - red by share_step {
      all.push(Weights { red, green, blue: 256 - red - green })
    }
  }

  all
}

pub fn next_saving(saving: Strength) -> Strength { max(saving - saving_step, 0) }

// What each of the weightings loses at one saving. Ordinary brightness loses `allowed`.
pub data Scores { saving: Strength, losses: List<Losses>, allowed: Int }
  where losses.size == weightings.size

pub fn Scores.blank(saving: Strength) -> Scores {
  Scores { saving, losses: List.filled(weightings.size, Losses {}), allowed: 0 }
}

pub fn Scores.add(edit self, other: Scores) {
  claim @saving == old @saving and @allowed == old @allowed + other.allowed
  claim every i, losses in @losses {
    losses.lost == (old @losses)[i].lost + other.losses[i].lost
      and losses.faint == (old @losses)[i].faint + other.losses[i].faint
  }

  @losses = List.filled_by(@losses.size, i => @losses[i].plus(other.losses[i]))
  @allowed += other.allowed
}

// The fewest lost contrasts win, and then the fewest faint ones.
fn Scores.best(self) -> Losses {
  claim @losses.has(result)
  claim every losses in @losses { (result.lost, result.faint) <= (losses.lost, losses.faint) }

  @losses.min_by(losses => (losses.lost, losses.faint)) else panic("there are always weightings")
}

pub fn Scores.leaders(self, settings: Settings) -> List<Conversion> {
  claim every found in result {
    any i, losses in @losses {
      found == settings.conversion(weightings[i], @saving) and losses == @best()
    }
  }

  claim every i, losses in @losses {
    if losses == @best() { result.has(settings.conversion(weightings[i], @saving)) }
  }

  best = @best()
  var leading = List<Conversion>()
  for i, losses in @losses {
    if losses == best { leading.push(settings.conversion(weightings[i], @saving)) }
  }

  leading
}

pub fn Scores.will_do(self) -> Bool { @best().lost <= @allowed }

// One page's contrasts, with their scores at the savings that seemed likely to be needed. Only
// those that are at risk after cleaning and lifting are kept. Ordinary brightness loses `allowed`,
// with neither.
pub type PageTrial {
  pub readonly sampled: ProofOnly<List<Contrast>>,
  pub readonly at_risk: List<Repeated>,
  contrasts: ContrastRows,
  allowed: Int,
  pub readonly settings: Settings,
  pub readonly known: List<Scores>,
}
  claim stands_for(@at_risk, @sampled, @settings)
  claim @contrasts.picked == @at_risk and @contrasts.cleaning == @settings.cleaning
  claim @allowed
    == Printing { conversion: ordinary, copier: @settings.copier }.closer_than(lost_below, @sampled)
  claim every scores in @known { are_true(scores, @contrasts, @allowed, @settings) }

spec fn are_true(
  scores: Scores,
  contrasts: ContrastRows,
  allowed: Int,
  settings: Settings,
) -> Bool {
  contrasts.cleaning == settings.cleaning
    and scores.allowed == allowed
    and every i, losses in scores.losses {
      losses == contrasts.losses(settings.conversion(weightings[i], scores.saving), settings.copier)
    }
}

fn score(contrasts: ContrastRows, allowed: Int, saving: Strength, settings: Settings) -> Scores {
  proved require contrasts.cleaning == settings.cleaning
  claim result.saving == saving and are_true(result, contrasts, allowed, settings)

  losses = weightings.map(
    weights => contrasts.losses(settings.conversion(weights, saving), settings.copier)
  )
  Scores { saving, losses, allowed }
}

pub fn PageTrial.new(sampled: [Contrast], savings: [Strength], settings: Settings) -> PageTrial {
  claim result.sampled == sampled and result.settings == settings

  picked = at_risk.pick(sampled, settings)
  contrasts = ContrastRows.of(picked, settings.cleaning)
  allowed = if settings.cleaning == uncleaned {
    contrasts.losses(ordinary, settings.copier).lost
  } else {
    ContrastRows.of(at_risk.pick(sampled, settings.for_ordinary()), uncleaned)
      .losses(ordinary, settings.copier).lost
  }

  known = savings.map(saving => score(contrasts, allowed, saving, settings))
  PageTrial { sampled: proof_only(sampled), at_risk: picked, contrasts, allowed, settings, known }
}

pub spec fn PageTrial.closer_than(self, limit: Int, conversion: Conversion) -> Int {
  Printing { conversion, copier: @settings.copier }.closer_than(limit, @sampled)
}

fn PageTrial.lost(self, conversion: Conversion) -> Int {
  require conversion.cleaning == @settings.cleaning, conversion.darkest <= @settings.darkest
  claim result == @closer_than(lost_below, conversion)

  @contrasts.losses(conversion, @settings.copier).lost
}

fn PageTrial.scores(self, saving: Strength) -> Scores {
  claim result.saving == saving and result.allowed == @closer_than(lost_below, ordinary)
  claim every i, losses in result.losses {
    tried = @settings.conversion(weightings[i], saving)
    losses.lost == @closer_than(lost_below, tried)
      and losses.faint == @closer_than(faint_below, tried)
  }

  if @known.first_where(scores => scores.saving == saving) is some(scores) { return scores }
  score(@contrasts, @allowed, saving, @settings)
}

// What the candidates are tried on.
pub type Trial { pub readonly pages: List<PageTrial>, pub readonly settings: Settings }
  claim every page in @pages { page.settings == @settings }

pub fn Trial.new(take pages: List<PageTrial>, settings: Settings) -> Trial {
  proved require every page in pages { page.settings == settings }

  Trial { pages, settings }
}

// Even with no saving, the best weighting loses `lost` contrasts of the cleaned or lifted book,
// which is more than the `allowed` that ordinary brightness loses of the original.
pub data LosesTooMuch { lost: Int, allowed: Int, is_cleaned: Bool, is_lifted: Bool }

// The plain count, over all that was sampled on every page.
pub spec fn Trial.exactly_lost(self, conversion: Conversion) -> Int {
  @pages.sum(page => page.closer_than(lost_below, conversion))
}

pub spec fn Trial.exactly_faint(self, conversion: Conversion) -> Int {
  @pages.sum(page => page.closer_than(faint_below, conversion))
}

// Lower is better.
pub spec fn Trial.rank(self, conversion: Conversion) -> (Int, Int) {
  (@exactly_lost(conversion), @exactly_faint(conversion))
}

// Whether the savings from `wanted` down to just above `saving` were all tried in vain.
pub spec fn Trial.forces(self, saving: Int, wanted: Int) -> Bool {
  0 <= saving <= wanted and (saving == 0 or (wanted - saving) % 5 == 0) and every higher: Strength {
    if saving < higher <= wanted and (wanted - higher) % 5 == 0 { @is_in_vain(higher) }
  }
}

// Whether every weighting loses more than ordinary brightness at this saving.
pub spec fn Trial.is_in_vain(self, saving: Strength) -> Bool {
  every weights in weightings {
    @exactly_lost(@settings.conversion(weights, saving)) > @exactly_lost(ordinary)
  }
}

pub fn Trial.lost(self, conversion: Conversion) -> Int {
  claim result == @exactly_lost(conversion)

  @pages.sum(page => page.lost(conversion))
}

// What ordinary brightness loses, with no cleaning.
pub fn Trial.allowed(self) -> Int {
  claim result == @exactly_lost(ordinary)

  @pages.sum(page => page.allowed)
}

fn Trial.scores(self, saving: Strength) -> Scores {
  claim result.saving == saving and result.allowed == @exactly_lost(ordinary)
  claim every i, losses in result.losses {
    (losses.lost, losses.faint) == @rank(@settings.conversion(weightings[i], saving))
  }

  var total = Scores.blank(saving)
  for done, scores in parallel.map(@pages, page => page.scores(saving)) {
    // Each weighting's total is its count over the pages so far.
    invariant every i, losses in total.losses {
      losses.lost == @pages[..done].sum(
        page => page.closer_than(lost_below, @settings.conversion(weightings[i], saving))
      )
    }

    total.add(scores)
  }

  total
}

// The conversions that keep contrasts best, which is usually just one. They save as much of
// `wanted_saving` as they can without doing worse than ordinary brightness.
pub fn Trial.finalists(self, wanted_saving: Strength) -> List<Conversion> {
  spec usual = @settings.conversion(ordinary.weights, wanted_saving)
  claim fails == (@forces(0, wanted_saving) and @is_in_vain(0))
  claim if @settings.cleaning == uncleaned and @settings.darkest == 0 { succeeds }
  claim if succeeds {
    result.size > 0 and every found in result {
      @exactly_lost(found) <= @exactly_lost(ordinary)
        and @exactly_lost(found) <= @exactly_lost(usual)
    }
  }

  claim if succeeds {
    every found in result {
      weightings.has(found.weights)
        and @settings.are_kept_by(found)
        and @forces(found.saving, wanted_saving)
    }
  }

  // No weighting does better, and each one that does as well is a finalist too.
  claim if succeeds {
    every found in result {
      every weights in weightings {
        other = Conversion { ..found, weights }
        @rank(found) <= @rank(other) and (@rank(found) != @rank(other) or result.has(other))
      }
    }
  }

  var saving = wanted_saving
  loop {
    invariant @forces(saving, wanted_saving)

    // The saving is only lowered if the ordinary weights lose too much with it.
    invariant saving == wanted_saving or @exactly_lost(ordinary) < @exactly_lost(usual)

    scores = @scores(saving)

    // The ordinary weights are among those tried, so the best does no worse than they do.
    prove scores.losses[0].lost == @exactly_lost(Conversion { ..usual, saving })
    if scores.will_do() { return scores.leaders(@settings) }
    if saving == 0 {
      fail LosesTooMuch {
        lost: scores.best().lost,
        allowed: scores.allowed,
        is_cleaned: @settings.cleaning != uncleaned,
        is_lifted: @settings.darkest > 0,
      }
    }

    saving = next_saving(saving)
  }
}

// Those that are nearest to ordinary brightness, so that no color is paler or darker without need.
pub fn nearest(tied: [Conversion]) -> List<Conversion> {
  claim result.size > 0 and every found in result { tied.has(found) }
  claim every found in result {
    every other in tied {
      found.weights.distance() <= other.weights.distance()
        and (found.weights.distance() < other.weights.distance() or result.has(other))
    }
  }

  least = tied.map(found => found.weights.distance()).min() else panic("there's always a finalist")
  tied.filter(found => found.weights.distance() == least)
}

// What settles a tie between conversions that are equally near. Lower is better.
pub spec fn cost(conversion: Conversion, palette: PaletteRows, copier: Copier) -> (Int, Int, Int) {
  weights = conversion.weights
  (palette.exact_ink(Printing { conversion, copier }), weights.red, weights.green)
}

pub fn cheapest(tied: [Conversion], palette: PaletteRows, copier: Copier) -> Conversion {
  claim tied.has(result)
  claim every other in tied {
    cost(result, palette, copier) <= cost(other, palette, copier)
  }

  costs = parallel.map(tied, conversion => {
    (palette.ink(conversion, copier), conversion.weights.red, conversion.weights.green)
  })

  tied[costs.find_min_by(key => key) else panic("there's always a finalist")]
}
