// Turns a band of a PNG's filtered rows into RGB rows.
import ./picture { Unreadable }
import ./png_pixels { Layout }
import ./wavefront { overrun }

pub const band_rows = wavefront.lanes

// With fewer rows, most of the wavefront's lanes would be wasted.
const min_wavefront_rows = band_rows / 4

// `latest` is the last row that was unfiltered, with room for an overrun, and `rgb` has its colors.
pub type Band {
  layout: Layout,
  pixel_size: Size,
  row_size: Size,
  latest: List<u8>,
  spare: List<u8>,
  rgb: List<u8>,
  unfiltered: List<u8> = [],
}

pub fn Band.new(layout: Layout) -> Band {
  (pixel_size, row_size) = (layout.bytes_for(1), layout.bytes_for(layout.width))
  blank = List.filled(row_size + pixel_size * overrun, u8(0))
  rgb = List.filled(3 * layout.width, u8(0))
  Band { layout, pixel_size, row_size, latest: blank, spare: blank, rgb }
}

// `filtered` has whole rows, each after its filter's number. It's left with junk at its end.
pub fn Band.decode(edit self, edit filtered: List<u8>, visit: fn([u8])) {
  stride = 1 + @row_size
  rows = filtered.size / stride
  if filtered.chunks(stride).any(row => row[0] > 4) { fail Unreadable.damaged }

  if @pixel_size is 3 | 4 and rows >= min_wavefront_rows {
    filtered.grow_to(band_rows * stride + @pixel_size * overrun, 0)
    return @decode_together(filtered, rows, visit)
  }

  for row in filtered.chunks(stride) {
    @spare[..@row_size].copy_from(row[1..])
    png_pixels.unfilter(row[0], edit @spare[..@row_size], @latest[..@row_size], @pixel_size)
    swap(edit @spare, edit @latest)
    visit_colors(@layout, @latest[..@row_size], edit @rgb, visit)
  }
}

fn Band.decode_together(edit self, filtered: [u8], rows: Size, visit: fn([u8])) {
  stride = @latest.size
  @unfiltered.grow_to(band_rows * stride, 0)
  if @pixel_size == 3 {
    wavefront.unfilter<3>(filtered, @latest, @row_size / 3, edit @unfiltered)
  } else {
    wavefront.unfilter<4>(filtered, @latest, @row_size / 4, edit @unfiltered)
  }

  for y in 0..rows {
    visit_colors(@layout, @unfiltered[y * stride..][..@row_size], edit @rgb, visit)
  }

  @latest.copy_from(@unfiltered.chunk(rows - 1, stride))
}

fn visit_colors(layout: Layout, row: [u8], edit rgb: [u8], visit: fn([u8])) {
  if layout.is_rgb_already() { return visit(row) }
  layout.paint_whole_row(row, edit rgb)
  visit(rgb)
}
