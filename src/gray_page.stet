// Makes a page's gray file in memory, from its color rows.
import ./conversion { Conversion, Copier }
import ./netpbm
import ./pages { Format }
import ./picture { Sheet }
import ./png_writer { PngWriter }
import ./render { Renderer }
import ./toner

// The file is `pieces`, end to end.
pub type GrayPage {
  pub readonly conversion: Conversion,
  pub readonly pieces: List<List<u8>>,
  pub readonly coverage: F64,
  pub readonly ordinary_coverage: F64,
}

pub fn GrayPage.size(self) -> Size { @pieces.sum(piece => piece.size) }

type Writer = png(PngWriter) | pgm(List<u8>)

pub type GrayPageMaker { sheet: Sheet, renderer: Renderer, writer: Writer }

pub fn GrayPageMaker.new(
  sheet: Sheet,
  format: Format,
  conversion: Conversion,
  copier: Copier,
) -> GrayPageMaker {
  writer: Writer = match format {
    :png => :png(PngWriter(sheet))
    :pgm => :pgm(netpbm.start_gray_file(sheet))
  }

  GrayPageMaker { sheet, renderer: Renderer(sheet.width, conversion, copier), writer }
}

pub fn GrayPageMaker.add_row(edit self, rgb: [u8]) {
  @renderer.add_row(rgb)
  match edit @writer {
    :png(writer) => writer.add_row(@renderer.latest_grays())
    :pgm(file) => file.extend(@renderer.latest_grays())
  }
}

pub fn GrayPageMaker.finish(take self) -> GrayPage {
  pieces: List<List<u8>> = match take @writer {
    :png(writer) => writer.finish()
    :pgm(file) => [file]
  }

  pixels = @sheet.width * @sheet.height
  GrayPage {
    conversion: @renderer.conversion,
    pieces,
    coverage: toner.coverage(@renderer.ink.chosen, pixels),
    ordinary_coverage: toner.coverage(@renderer.ink.ordinary, pixels),
  }
}
