// The passes over a book. Each reads the pages afresh, so only one page to a core is in memory.
import cores
import ./choice { Trial }
import ./contrast_rows { ContrastRows }
import ./conversion { Conversion, Copier, Strength, ordinary }
import ./merges { Merges }
import ./pages { Page }
import ./palette { Palette }
import ./render
import ./sampling { Contrast }
import ./toner

pub data SampledPage { page: Page, checksum: u32, contrasts: List<Contrast> }

pub data Survey { pages: List<SampledPage>, trial: Trial }

pub data WrittenPage { name: Text, coverage: F64, ordinary_coverage: F64 }

pub fn survey(book: [Page], copier: Copier) -> Survey {
  sampled_pages = cores.map(book, page => {
    (picture, checksum) = page.load()
    SampledPage { page, checksum, contrasts: sampling.contrasts(picture) }
  })

  var contrasts = ContrastRows()
  for sampled in sampled_pages { contrasts.extend(sampled.contrasts) }
  Survey { pages: sampled_pages, trial: Trial { contrasts, copier } }
}

pub fn Survey.choose(self, saving: Strength) -> Conversion {
  tested claim if succeeds { @trial.lost(result) <= @trial.lost(ordinary) }
  tested claim if succeeds {
    @trial.lost(result) <= @trial.lost(Conversion { ..ordinary, saving })
  }

  tested claim if succeeds { result.saving <= saving }

  finalists = @trial.finalists(saving)
  if finalists.size == 1 { return finalists[0] }
  choice.cheapest(finalists, @palette().rows(), @trial.copier)
}

fn Survey.palette(self) -> Palette {
  cores.fold(
    @pages,
    :any_order,
    Palette(),
    sampled => Palette.of(sampled.page.load_again(sampled.checksum)),
    (edit so_far, take palette) => so_far.add_all(palette),
  )
}

pub fn Survey.still_merged(self, chosen: Conversion) -> Merges {
  var found = Merges()
  for position, sampled in @pages {
    found.add_page(position, sampled.contrasts, chosen, @trial.copier)
  }

  found
}

pub fn Survey.write_pages(self, chosen: Conversion) -> List<WrittenPage> {
  // The whole book gets one conversion.
  claim before render.to_gray(_, used) { used == chosen }

  cores.map(@pages, sampled => {
    picture = sampled.page.load_again(sampled.checksum)
    sampled.page.save(render.to_gray(picture, chosen))
    WrittenPage {
      name: sampled.page.name,
      coverage: toner.coverage(picture, chosen, @trial.copier),
      ordinary_coverage: toner.coverage(picture, ordinary, @trial.copier),
    }
  })
}
