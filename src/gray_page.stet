// Makes a page's gray file in memory, from its color rows.
import ./conversion { Conversion, Copier }
import ./netpbm
import ./pages { Format }
import ./picture { Sheet }
import ./png_rules { is_gray_png, joined }
import ./png_writer { PngWriter }
import ./render { Renderer }
import ./rules { are_grays_of }
import ./toner { Ink }

// The file is `pieces`, end to end. It was made from the rows of `colors`, which became `grays`.
pub type GrayPage {
  pub readonly sheet: Sheet,
  pub readonly format: Format,
  pub readonly colors: ProofOnly<List<List<u8>>>,
  grays: ProofOnly<List<List<u8>>>,
  pub readonly conversion: Conversion,
  pub readonly pieces: List<List<u8>>,
  pub readonly copier: Copier,
  pub readonly ink: Ink,
}
  // The gray page has the color page's size, and each pixel has its gray by the page's conversion.
  claim @grays.size == @sheet.height and every row in @grays { row.size == @sheet.width }
  claim are_grays_of(@grays, @colors, @conversion)
  claim @ink.is_of(@colors, @conversion, @copier)

  // The file holds just those grays.
  claim match @format {
    :png => is_gray_png(joined(@pieces), @sheet, @grays)
    :pgm => joined(@pieces) == netpbm.gray_header(@sheet) + joined(@grays)
  }

pub fn GrayPage.size(self) -> Size { @pieces.sum(piece => piece.size) }

type Writer = png(PngWriter) | pgm(List<u8>)

pub type GrayPageMaker {
  pub readonly sheet: Sheet,
  pub readonly colors: ProofOnly<List<List<u8>>> = proof_only([]),
  grays: ProofOnly<List<List<u8>>> = proof_only([]),
  rows_done: Size = 0,
  renderer: Renderer,
  writer: Writer,
}
  claim @renderer.width == @sheet.width
  claim @grays.size == @rows_done and every row in @grays { row.size == @sheet.width }
  claim are_grays_of(@grays, @colors, @renderer.conversion)
  claim @renderer.ink.is_of(@colors, @renderer.conversion, @renderer.copier)
  claim match @writer {
    :png(writer) => writer.sheet == @sheet and writer.grays == @grays
    :pgm(file) => file == netpbm.gray_header(@sheet) + joined(@grays)
  }

fn GrayPageMaker.format(self) -> Format {
  match @writer {
    :png(_) => :png
    :pgm(_) => :pgm
  }
}

// What stays the same from a maker's start to the page that it makes.
pub spec fn GrayPageMaker.job(self) -> (Sheet, Format, Conversion, Copier) {
  (@sheet, @format(), @renderer.conversion, @renderer.copier)
}

pub fn GrayPageMaker.new(
  sheet: Sheet,
  format: Format,
  conversion: Conversion,
  copier: Copier,
) -> GrayPageMaker {
  claim result.job() == (sheet, format, conversion, copier) and result.colors.is_empty()

  writer: Writer = match format {
    :png => :png(PngWriter(sheet))
    :pgm => :pgm(netpbm.start_gray_file(sheet))
  }

  GrayPageMaker { sheet, renderer: Renderer(sheet.width, conversion, copier), writer }
}

pub fn GrayPageMaker.add_row(edit self, rgb: [u8]) {
  claim @colors == old @colors + [rgb] and @job() == (old self).job()

  @renderer.add_row(rgb)
  match edit @writer {
    :png(writer) => writer.add_row(@renderer.latest_grays())
    :pgm(file) => file.extend(@renderer.latest_grays())
  }

  @colors = proof_only(@colors + [rgb])
  @grays = proof_only(@grays + [@renderer.latest_grays()])
  @rows_done += 1
}

pub fn GrayPageMaker.finish(take self) -> GrayPage {
  require @rows_done == @sheet.height
  claim result.colors == @colors
    and (result.sheet, result.format, result.conversion, result.copier) == @job()

  format = @format()
  pieces: List<List<u8>> = match take @writer {
    :png(writer) => writer.finish()
    :pgm(file) => [file]
  }

  GrayPage {
    sheet: @sheet,
    format,
    colors: @colors,
    grays: @grays,
    conversion: @renderer.conversion,
    pieces,
    copier: @renderer.copier,
    ink: @renderer.ink,
  }
}
