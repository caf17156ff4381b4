// Writes the gray pages, from their drafts where those were right.
import cores
import ./book { SampledPage }
import ./conversion { Conversion, Copier }
import ./gray_page { GrayPage, GrayPageMaker }
import ./pages { Page }
import ./toner

pub data WrittenPage { name: Text, coverage: F64, ordinary_coverage: F64 }

// With two, one computes while the other waits for its file to be synced. But that isn't worth
// holding twice as many whole pictures.
fn threads_per_core(book: [SampledPage]) -> Int {
  if book.all(sampled => sampled.reading.is_streamed) { 2 } else { 1 }
}

pub fn write_pages(book: [SampledPage], chosen: Conversion, copier: Copier) -> List<WrittenPage> {
  // The whole book gets one conversion.
  claim before save(_, gray) { gray.conversion == chosen }

  threads = min(threads_per_core(book) * cores.count(), min(book.size, cores.most_threads))
  with Work = Progress { written: List.filled(book.size, none) } {
    cores.each(threads, _ => {
      while Work.start_page() is some(position) {
        Work.finish_page(position, write_page(book[position], chosen, copier))
      }
    })

    Work.results()
  }
}

locked port Work = Progress { start_page, finish_page, results }

type Progress { written: List<WrittenPage?>, started: Size = 0 }

fn Progress.start_page(edit self) -> Size? {
  if @started == @written.size { return none }
  @started += 1
  @started - 1
}

fn Progress.finish_page(edit self, position: Size, take page: WrittenPage) {
  @written[position] = page
}

fn Progress.results(self) -> List<WrittenPage> {
  @written.map(page => page else panic("every page was written"))
}

fn write_page(sampled: SampledPage, chosen: Conversion, copier: Copier) -> WrittenPage {
  page = sampled.page
  if sampled.draft is some(draft) and draft.conversion == chosen {
    page.source.check_unchanged(sampled.reading.checksum)
    return save(page, draft)
  }

  var maker = page.source.read(
    sampled.reading.checksum,
    sheet => GrayPageMaker(sheet, page.format, chosen, copier),
    GrayPageMaker.add_row,
  ).0
  save(page, maker.finish())
}

fn save(page: Page, gray: GrayPage) -> WrittenPage {
  claim before Page.save(saved, pieces) { saved == page and pieces == gray.pieces }
  claim if succeeds { Page.save returned _ }

  page.save(gray.pieces)
  pixels = gray.sheet.width * gray.sheet.height
  WrittenPage {
    name: page.source.name,
    coverage: toner.coverage(gray.ink.chosen, pixels),
    ordinary_coverage: toner.coverage(gray.ink.ordinary, pixels),
  }
}
