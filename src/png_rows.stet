// Turns a band of a PNG's filtered rows into RGB rows.
import ./png_pixels { Layout }

pub const band_rows = 64

// `latest` is the last row that was unfiltered, and `rgb` has its colors.
pub type Band { layout: Layout, row_size: Size, latest: List<u8>, spare: List<u8>, rgb: List<u8> }

pub fn Band.new(layout: Layout) -> Band {
  row_size = layout.bytes_for(layout.width)
  blank = List.filled(row_size, u8(0))
  Band { layout, row_size, latest: blank, spare: blank, rgb: List.filled(3 * layout.width, u8(0)) }
}

// `filtered` has whole rows, each after its filter's number.
pub fn Band.decode(edit self, edit filtered: List<u8>, visit: fn([u8])) {
  for row in filtered.chunks(1 + @row_size) {
    @spare.copy_from(row[1..])
    png_pixels.unfilter(row[0], edit @spare, @latest, @layout.bytes_for(1))
    swap(edit @spare, edit @latest)
    @layout.paint_whole_row(@latest, edit @rgb)
    visit(@rgb)
  }
}
