// The passes over a book. Each reads the pages afresh, a row at a time.
import cores
import ./at_risk { Repeated }
import ./choice { PageTrial, Trial }
import ./conversion { Conversion, Copier, Strength, ordinary }
import ./merges { Merges }
import ./pages { Page }
import ./palette { Palette }
import ./gray_page { GrayPageMaker }
import ./sampling { Sampler }

// `count` includes the contrasts that aren't at risk.
pub data SampledPage { page: Page, checksum: u32, count: Size, at_risk: List<Repeated> }

pub data Survey { pages: List<SampledPage>, trial: Trial, copier: Copier }

pub data WrittenPage { name: Text, coverage: F64, ordinary_coverage: F64 }

pub fn survey(book: [Page], saving: Strength, copier: Copier) -> Survey {
  var found = Survey { pages: [], trial: Trial { pages: [] }, copier }
  for (sampled, trial) in take cores.map(book, page => sample(page, saving, copier)) {
    found.pages.push(sampled)
    found.trial.pages.push(trial)
  }

  found
}

fn sample(page: Page, saving: Strength, copier: Copier) -> (SampledPage, PageTrial) {
  (sampler, checksum) = page.read(none, sheet => Sampler(sheet), Sampler.add_row)
  contrasts = sampler.found
  picked = at_risk.pick(contrasts, copier)
  trial = PageTrial(picked, saving, copier)
  (SampledPage { page, checksum, count: contrasts.size, at_risk: picked }, trial)
}

pub fn Survey.choose(self, saving: Strength) -> Conversion {
  tested claim if succeeds { @trial.lost(result) <= @trial.lost(ordinary) }
  tested claim if succeeds {
    @trial.lost(result) <= @trial.lost(Conversion { ..ordinary, saving })
  }

  tested claim if succeeds { result.saving <= saving }

  finalists = @trial.finalists(saving)
  if finalists.size == 1 { return finalists[0] }
  choice.cheapest(finalists, @palette().rows(), @copier)
}

fn Survey.palette(self) -> Palette {
  cores.fold(
    @pages,
    :any_order,
    Palette(),
    sampled => sampled.page.read(sampled.checksum, _ => Palette(), Palette.add_pixels).0,
    (edit so_far, take palette) => so_far.add_all(palette),
  )
}

pub fn Survey.still_merged(self, chosen: Conversion) -> Merges {
  var found = Merges()
  for position, sampled in @pages { found.add_page(position, sampled.at_risk, chosen, @copier) }

  found
}

pub fn Survey.write_pages(self, chosen: Conversion) -> List<WrittenPage> {
  // The whole book gets one conversion.
  tested claim before GrayPageMaker.new(_, _, used, _) { used == chosen }

  cores.map(@pages, sampled => {
    var maker = sampled.page.read(
      sampled.checksum,
      sheet => GrayPageMaker(sheet, sampled.page.format, chosen, @copier),
      GrayPageMaker.add_row,
    ).0
    gray = maker.finish()
    sampled.page.save(gray.pieces)
    WrittenPage {
      name: sampled.page.name,
      coverage: gray.coverage,
      ordinary_coverage: gray.ordinary_coverage,
    }
  })
}
