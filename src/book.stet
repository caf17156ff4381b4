// The passes over a book. Each reads the pages afresh, a row at a time.
import cores
import ./at_risk { Repeated }
import ./choice { PageTrial, Trial }
import ./conversion { Conversion, Copier, Strength, ordinary }
import ./forecast { Standings }
import ./gray_page { GrayPage, GrayPageMaker }
import ./merges { Merges }
import ./pages { Page, Reading }
import ./palette { Palette }
import ./sampling { Sampler }
import ./writing { WrittenPage }

// `count` includes the contrasts that aren't at risk.
pub data SampledPage {
  page: Page,
  reading: Reading,
  count: Size,
  at_risk: List<Repeated>,
  draft: GrayPage? = none,
}

pub data Survey { pages: List<SampledPage>, trial: Trial, copier: Copier }

locked port Forecast = Standings { advice, add_page, keep, take_drafts }

// Keeps about `draft_room` bytes of drafts at most.
pub fn survey(book: [Page], saving: Strength, copier: Copier, draft_room: Int) -> Survey {
  var found = Survey { pages: [], trial: Trial { pages: [] }, copier }
  with Forecast = Standings(book.size, saving, draft_room) {
    positions = List.filled_by(book.size, position => position)
    for (sampled, trial) in take cores.map(positions, at => sample(book[at], at, copier)) {
      found.pages.push(sampled)
      found.trial.pages.push(trial)
    }

    for position, draft in take Forecast.take_drafts() { found.pages[position].draft = draft }
  }

  found
}

type FirstPass { sampler: Sampler, drafter: GrayPageMaker? }

fn FirstPass.add_row(edit self, rgb: [u8]) {
  @sampler.add_row(rgb)
  if edit @drafter is some(drafter) { drafter.add_row(rgb) }
}

fn sample(page: Page, position: Size, copier: Copier) -> (SampledPage, PageTrial) {
  advice = Forecast.advice()
  var (pass, reading) = page.read(
    none,
    sheet => FirstPass {
      sampler: Sampler(sheet),
      drafter: advice.draft_with.map(guess => GrayPageMaker(sheet, page.format, guess, copier)),
    },
    FirstPass.add_row,
  )

  if edit pass.drafter is some(drafter) { Forecast.keep(position, drafter.finish()) }
  picked = at_risk.pick(pass.sampler.found, copier)
  trial = PageTrial(picked, advice.savings, copier)
  Forecast.add_page(trial.known)
  (SampledPage { page, reading, count: pass.sampler.found.size, at_risk: picked }, trial)
}

pub fn Survey.choose(self, saving: Strength) -> Conversion {
  claim if succeeds { @trial.exactly_lost(result) <= @trial.exactly_lost(ordinary) }
  claim if succeeds {
    @trial.exactly_lost(result) <= @trial.exactly_lost(Conversion { ..ordinary, saving })
  }

  claim if succeeds { result.saving <= saving }

  finalists = @trial.finalists(saving)
  if finalists.size == 1 { return finalists[0] }
  choice.cheapest(finalists, @palette().rows(), @copier)
}

fn Survey.palette(self) -> Palette {
  cores.fold(
    @pages,
    :any_order,
    Palette(),
    sampled => sampled.page.read(sampled.reading.checksum, _ => Palette(), Palette.add_pixels).0,
    (edit so_far, take palette) => so_far.add_all(palette),
  )
}

pub fn Survey.still_merged(self, chosen: Conversion) -> Merges {
  var found = Merges()
  for position, sampled in @pages { found.add_page(position, sampled.at_risk, chosen, @copier) }
  found
}

pub fn Survey.write_pages(edit self, chosen: Conversion) -> List<WrittenPage> {
  // Wrong drafts make room for the pages that replace them.
  for edit sampled in @pages {
    if sampled.draft?.conversion != chosen { sampled.draft = none }
  }

  writing.write_pages(@pages, chosen, @copier)
}
