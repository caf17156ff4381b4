// The passes over a book. Each reads the pages afresh, a row at a time.
import cores
import ./census { Census }
import ./choice { PageTrial, Trial, weightings }
import ./cleaning { Cleaning, uncleaned }
import ./contrast { Contrast }
import ./conversion { Conversion, Copier, Strength, ordinary }
import ./forecast { Standings }
import ./gray_page { GrayPage, GrayPageMaker }
import ./merges { Merges }
import ./pages { Page }
import ./palette { Palette }
import ./rules { Printing, is_erased, lost_below }
import ./sampling { Sampler }
import ./settings { Settings }
import ./source { Reading, Source }
import ./writing { WrittenPage }

// The contrasts on a page that cleaning erased.
pub data Erased { count: Size, first: Contrast }

// `contrasts` are all the others that the sampler found on the page, and `count` is their number.
pub type SampledPage {
  pub readonly page: Page,
  pub readonly reading: Reading,
  pub readonly contrasts: ProofOnly<List<Contrast>>,
  pub readonly count: Size,
  pub readonly erased: Erased?,
  pub readonly draft: GrayPage? = none,
}
  claim @count == @contrasts.size

pub type Survey { pub readonly pages: List<SampledPage>, pub readonly trial: Trial }
  // Every page's contrasts reach the trial.
  claim @trial.pages.size == @pages.size
    and every i, tried in @trial.pages { tried.sampled == @pages[i].contrasts }

pub fn Survey.settings(self) -> Settings { @trial.settings }

// How many of the book's unerased contrasts come out of the copier merged, by the plain count.
pub spec fn Survey.lost(self, conversion: Conversion) -> Int {
  claim result == @trial.exactly_lost(conversion)

  printing = Printing { conversion, copier: @settings().copier }
  @pages.sum(page => printing.closer_than(lost_below, page.contrasts))
}

locked port Forecast = Standings { advice, add_page, keep, take_drafts }

spec fn are_of(pages: [SampledPage], book: [Page]) -> Bool {
  pages.size == book.size and every i, sampled in pages { sampled.page == book[i] }
}

// Counts every page's pale and dark pixels. Each page's checksum is returned too, for `survey`.
pub fn take_census(book: [Page]) -> (Census, List<u32>) {
  cores.fold(
    book,
    :in_order,
    (Census(), List<u32>()),
    page => page.source.read(none, _ => Census(), Census.add_pixels),
    (edit so_far, take read) => {
      so_far.0.add_all(read.0)
      so_far.1.push(read.1.checksum)
    },
  )
}

// `checksums` is empty unless the pages were read before. Keeps about `draft_room` bytes of drafts
// at most.
pub fn survey(
  book: [Page],
  checksums: [u32],
  saving: Strength,
  settings: Settings,
  draft_room: Int,
) -> Survey {
  claim if succeeds { result.settings() == settings and are_of(result.pages, book) }

  var pages = List<SampledPage>(), trials = List<PageTrial>()
  with Forecast = Standings(book.size, saving, settings, draft_room) {
    positions = List.filled_by(book.size, position => position)
    for done, (sampled, trial) in take cores.map(
      positions,
      at => sample(book[at], checksums.get(at), at, settings),
    ) {
      invariant are_of(pages, book[..done])

      pages.push(sampled)
      trials.push(trial)
    }

    for position, draft in take Forecast.take_drafts() { pages[position].draft = draft }
  }

  Survey { pages, trial: Trial(trials, settings) }
}

type FirstPass { sampler: Sampler, drafter: GrayPageMaker? }

fn FirstPass.add_row(edit self, rgb: [u8]) {
  @sampler.add_row(rgb)
  if edit @drafter is some(drafter) { drafter.add_row(rgb) }
}

fn sample(
  page: Page,
  earlier: u32?,
  position: Size,
  settings: Settings,
) -> (SampledPage, PageTrial) {
  claim if succeeds {
    result.0.page == page
      and result.1.sampled == result.0.contrasts
      and result.1.settings == settings
  }

  claim if succeeds {
    any Source.read<FirstPass>(source, _, _, _) returned read {
      source == page.source
        and any Sampler.finish(sampler) returned found {
          identical(sampler, read.0.sampler)
            and result.0.contrasts
              == found.filter(contrast => not is_erased(contrast, settings.cleaning))
        }
    }
  }

  advice = Forecast.advice()
  var (pass, reading) = page.source.read(
    earlier,
    sheet => FirstPass {
      sampler: Sampler(sheet),
      drafter: advice.draft_with.map(
        guess => GrayPageMaker(sheet, page.format, guess, settings.copier)
      ),
    },
    FirstPass.add_row,
  )

  if take pass.drafter is some(drafter) { Forecast.keep(position, drafter.finish()) }
  (found, erased) = erase(pass.sampler.finish(), settings.cleaning)
  trial = PageTrial(found, advice.savings, settings)
  Forecast.add_page(trial.known)
  (SampledPage { page, reading, contrasts: proof_only(found), count: found.size, erased }, trial)
}

// Returns the contrasts that are left, and what became of the others.
fn erase(take found: List<Contrast>, cleaning: Cleaning) -> (List<Contrast>, Erased?) {
  claim result.0 == found.filter(contrast => not is_erased(contrast, cleaning))
  claim result.0.size + (result.1?.count else 0) == found.size

  if cleaning == uncleaned { return (found, none) }

  left = found.filter(contrast => not cleaning.erases(contrast.first, contrast.second))
  if left.size == found.size { return (left, none) }

  first = found.first_where(contrast => cleaning.erases(contrast.first, contrast.second))
    else panic("one was left out")
  erased = Erased { count: found.size - left.size, first }
  (left, erased)
}

pub fn Survey.choose(self, saving: Strength) -> Conversion {
  claim if succeeds { @lost(result) <= @lost(ordinary) }
  claim if succeeds {
    @lost(result) <= @lost(Conversion { ..result, weights: ordinary.weights, saving })
  }

  claim if succeeds { @settings().are_kept_by(result) }

  // A book is only refused if it's cleaned or lifted, and no weighting will do at any saving down
  // to none.
  claim if fails choice.LosesTooMuch {
    (@settings().cleaning != uncleaned or @settings().darkest > 0)
      and @trial.forces(0, saving)
      and @trial.is_in_vain(0)
  }

  // The saving is only lowered, by 5 at a time, while every weighting would lose too much.
  claim if succeeds { @trial.forces(result.saving, saving) }

  // The fewest lost contrasts win, and then the fewest faint ones.
  claim if succeeds {
    weightings.has(result.weights) and every weights in weightings {
      @trial.rank(result) <= @trial.rank(Conversion { ..result, weights })
    }
  }

  // Colors only get unusual grays for the sake of contrasts, and no more unusual than those need.
  claim if succeeds and result.weights != ordinary.weights {
    @trial.rank(result) < @trial.rank(Conversion { ..result, weights: ordinary.weights })
  }

  claim if succeeds {
    every weights in weightings {
      if weights.distance() < result.weights.distance() {
        @trial.rank(result) < @trial.rank(Conversion { ..result, weights })
      }
    }
  }

  // Toner settles what's still tied, on the user's copier, and then red and green do.
  claim if succeeds {
    every weights in weightings {
      other = Conversion { ..result, weights }
      is_as_near = weights.distance() == result.weights.distance()
      if other != result and is_as_near and @trial.rank(other) == @trial.rank(result) {
        any Survey.palette(survey) returned palette {
          identical(survey, self) and wins_tie(result, other, palette, @settings().copier)
        }
      }
    }
  }

  tied = choice.nearest(@trial.finalists(saving))

  // Every weighting that does as well, and is as near, is still in the running.
  prove every found in tied {
    every weights in weightings {
      other = Conversion { ..found, weights }
      if weights.distance() == found.weights.distance()
          and @trial.rank(other) == @trial.rank(found) {
        tied.has(other)
      }
    }
  }

  if tied.size == 1 { return tied[0] }
  choice.cheapest(tied, @palette().rows(@settings().cleaning), @settings().copier)
}

spec fn wins_tie(chosen: Conversion, other: Conversion, palette: Palette, copier: Copier) -> Bool {
  (palette.ink(Printing { conversion: chosen, copier }), chosen.weights.red, chosen.weights.green)
    < (palette.ink(Printing { conversion: other, copier }), other.weights.red, other.weights.green)
}

fn Survey.palette(self) -> Palette {
  cores.fold(
    @pages,
    :any_order,
    Palette(),
    sampled => sampled.page.source.read(
      sampled.reading.checksum,
      _ => Palette(),
      Palette.add_pixels,
    ).0,
    (edit so_far, take palette) => so_far.add_all(palette),
  )
}

pub fn Survey.still_merged(self, chosen: Conversion) -> Merges {
  var found = Merges()
  for position, tried in @trial.pages {
    found.add_page(position, tried.at_risk, chosen, @settings().copier)
  }

  found
}

pub fn Survey.write_pages(edit self, chosen: Conversion) -> List<WrittenPage> {
  // Wrong drafts make room for the pages that replace them.
  for edit sampled in @pages {
    if sampled.draft?.conversion != chosen { sampled.draft = none }
  }

  writing.write_pages(@pages, chosen, @settings().copier)
}
