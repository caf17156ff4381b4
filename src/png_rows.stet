// Turns a band of a PNG's filtered rows into RGB rows.
import ./picture { Unreadable }
import ./png_pixels { Layout }
import ./rgba
import ./sparse_rows { slack }
import ./wavefront { overrun }

pub const band_rows = wavefront.lanes

// With fewer rows, most of the wavefront's lanes would be wasted.
const min_wavefront_rows = band_rows / 4

// `latest` is the last row that was unfiltered, and `rgb` has its colors. Each has room after it
// for an overrun, which is also enough for the other vector loops.
pub type Band {
  layout: Layout,
  pixel_size: Size,
  row_size: Size,
  latest: List<u8>,
  spare: List<u8>,
  rgb: List<u8>,
  is_painted: Bool = false,
  unfiltered: List<u8> = [],
}

pub fn Band.new(layout: Layout) -> Band {
  (pixel_size, row_size) = (layout.bytes_for(1), layout.bytes_for(layout.width))
  blank = List.filled(row_size + pixel_size * overrun, u8(0))
  rgb = List.filled(3 * (layout.width + overrun), u8(0))
  Band { layout, pixel_size, row_size, latest: blank, spare: blank, rgb }
}

// `filtered` has whole rows, each after its filter's number. It's left with junk at its end.
pub fn Band.decode(edit self, edit filtered: List<u8>, visit: fn([u8])) {
  stride = 1 + @row_size
  rows = filtered.size / stride
  if filtered.chunks(stride).any(row => row[0] > 4) { fail Unreadable.damaged }

  if @pixel_size is 3 | 4 and rows >= min_wavefront_rows and @is_dense(filtered) {
    filtered.grow_to(band_rows * stride + @pixel_size * overrun, 0)
    return @decode_together(filtered, rows, visit)
  }

  filtered.grow_by(slack, 0)
  for y in 0..rows {
    @decode_row(filtered[y * stride], filtered[y * stride + 1..][..@row_size + slack])
    visit_colors(@layout, @latest, @rgb, visit)
  }
}

// Whether the rows would take longer one by one than the wavefront's cycle or so for each pixel.
fn Band.is_dense(self, filtered: [u8]) -> Bool {
  var budget = band_rows * (@layout.width + overrun)
  for row in filtered.chunks(1 + @row_size) {
    budget -= sparse_rows.cost(row[0], row[1..])
    if budget < 0 { return true }
  }

  false
}

fn Band.decode_row(edit self, filter: u8, errors: [u8]) {
  (size, padded) = (@row_size, errors.size)
  if @is_painted and filter is 2 | 4 and sparse_rows.is_blank(errors[..size]) { return }

  match @pixel_size {
    3 => sparse_rows.unfilter<3>(filter, errors, @latest[..padded], edit @spare[..padded])
    4 => sparse_rows.unfilter<4>(filter, errors, @latest[..padded], edit @spare[..padded])
    else => {
      @spare[..size].copy_from(errors[..size])
      png_pixels.unfilter(filter, edit @spare[..size], @latest[..size], @pixel_size)
    }
  }

  swap(edit @spare, edit @latest)
  paint(@layout, @latest, edit @rgb)
  @is_painted = true
}

fn Band.decode_together(edit self, filtered: [u8], rows: Size, visit: fn([u8])) {
  stride = @latest.size
  @unfiltered.grow_to(band_rows * stride, 0)
  if @pixel_size == 3 {
    wavefront.unfilter<3>(filtered, @latest, @row_size / 3, edit @unfiltered)
  } else {
    wavefront.unfilter<4>(filtered, @latest, @row_size / 4, edit @unfiltered)
  }

  for row in @unfiltered[..rows * stride].chunks(stride) {
    paint(@layout, row, edit @rgb)
    visit_colors(@layout, row, @rgb, visit)
  }

  @latest.copy_from(@unfiltered.chunk(rows - 1, stride))
}

fn paint(layout: Layout, row: [u8], edit rgb: [u8]) {
  if layout.color_type is :rgb_alpha and layout.depth == 8 {
    rgba.on_paper(row, layout.width, edit rgb)
  } else if not layout.is_rgb_already() {
    layout.paint_whole_row(row, edit rgb)
  }
}

fn visit_colors(layout: Layout, row: [u8], rgb: [u8], visit: fn([u8])) {
  visit((if layout.is_rgb_already() { row } else { rgb })[..3 * layout.width])
}
