// The two passes over a book. Each reads the pages afresh, so only one page to a core is in memory.
import cores
import ./choice { Trial }
import ./contrast_rows { ContrastRows }
import ./conversion { Conversion, Copier, ordinary }
import ./merges { Merges }
import ./pages { Page }
import ./palette { Palette }
import ./render
import ./sampling { Contrast }
import ./toner

pub data SampledPage { page: Page, checksum: u32, contrasts: List<Contrast> }

pub data Survey { pages: List<SampledPage>, trial: Trial }

pub data WrittenPage { name: Text, coverage: F64, ordinary_coverage: F64 }

type Gathered { pages: List<SampledPage>, palette: Palette }

pub fn survey(book: [Page], copier: Copier) -> Survey {
  gathered = cores.fold(
    book,
    :in_order,
    Gathered { pages: [], palette: Palette() },
    page => sample(page),
    (edit so_far, take sampled) => {
      so_far.palette.add_all(sampled.1)
      so_far.pages.push(sampled.0)
    },
  )

  var contrasts = ContrastRows()
  for sampled in gathered.pages { contrasts.extend(sampled.contrasts) }
  trial = Trial { contrasts, palette: gathered.palette.rows(), copier }
  Survey { pages: gathered.pages, trial }
}

fn sample(page: Page) -> (SampledPage, Palette) {
  (picture, checksum) = page.load()
  (SampledPage { page, checksum, contrasts: sampling.contrasts(picture) }, Palette.of(picture))
}

pub fn Survey.still_merged(self, chosen: Conversion) -> Merges {
  var found = Merges()
  for position, sampled in @pages {
    found.add_page(position, sampled.contrasts, chosen, @trial.copier)
  }

  found
}

pub fn Survey.write_pages(self, chosen: Conversion) -> List<WrittenPage> {
  // The whole book gets one conversion.
  claim before render.to_gray(_, used) { used == chosen }

  cores.map(@pages, sampled => {
    picture = sampled.page.load_again(sampled.checksum)
    sampled.page.save(render.to_gray(picture, chosen))
    WrittenPage {
      name: sampled.page.name,
      coverage: toner.coverage(picture, chosen, @trial.copier),
      ordinary_coverage: toner.coverage(picture, ordinary, @trial.copier),
    }
  })
}
