// Turns a band of a PNG's filtered rows into RGB rows.
import ./picture { Unreadable }
import ./png_pixels { Layout }
import ./png_rules { are_filtered, byte, is_undone, joined, shows_on_paper }
import ./rgba
import ./sparse_rows { slack }
import ./wavefront { overrun }

pub const band_rows = wavefront.lanes

// With fewer rows, most of the wavefront's lanes would be wasted.
const min_wavefront_rows = band_rows / 4

// The filtered lines so far, the rows that they stand for, and the colors that were passed on.
spec data Seen { lines: List<List<u8>>, rows: List<List<u8>>, colors: List<List<u8>> }

spec fn Seen.is_right(self, layout: Layout) -> Bool {
  are_filtered(@lines, @rows, layout.bytes_for(1))
    and @colors.size == @rows.size
    and every y, colors in @colors {
      is_painted(layout, @rows[y], colors) and (if layout.is_rgb_already() { colors == @rows[y] })
    }
}

// Whether `row` begins with the last row, which is all zeros before the first.
spec fn Seen.ends_with(self, row: [u8], size: Int) -> Bool {
  every at in 0..size { byte(row, at) == byte(@rows.last() else [], at) }
}

// `latest` is the last row that was unfiltered, and `rgb` has its colors. Each has room after it
// for an overrun, which is also enough for the other vector loops.
pub type Band {
  pub readonly layout: Layout,
  seen: ProofOnly<Seen> = proof_only(Seen { lines: [], rows: [], colors: [] }),
  pixel_size: Size,
  row_size: Size,
  latest: List<u8>,
  spare: List<u8>,
  rgb: List<u8>,
  is_painted: Bool = false,
  unfiltered: List<u8> = [],
}

spec fn Band.is_sized(self) -> Bool {
  @pixel_size == @layout.bytes_for(1)
    and @row_size == @layout.bytes_for(@layout.width)
    and @latest.size == @row_size + @pixel_size * overrun
    and @spare.size == @latest.size
}

// Whether all that it has passed on is right, and it can go on. A failure may leave it unsound.
pub spec fn Band.is_sound(self) -> Bool {
  @is_sized()
    and @seen.is_right(@layout)
    and @seen.ends_with(@latest, @row_size)
    and (if @is_painted { is_painted(@layout, @latest, @rgb) })
}

// Whether it has gone on from `before` through the first `count` lines of `filtered`.
spec fn Band.has_added(self, before: Seen, filtered: [u8], count: Int) -> Bool {
  end = count * (1 + @row_size)
  0 <= end <= filtered.size
    and @seen.lines.size == before.lines.size + count
    and joined(@seen.lines) == joined(before.lines) + filtered[..end]
}

spec fn has_lines(filtered: [u8], count: Int, stride: Int) -> Bool {
  count * stride <= filtered.size and every y in 0..count { byte(filtered, y * stride) <= 4 }
}

pub fn Band.new(layout: Layout) -> Band {
  claim result.is_sound() and result.layout == layout

  (pixel_size, row_size) = (layout.bytes_for(1), layout.bytes_for(layout.width))
  blank = List.filled(row_size + pixel_size * overrun, u8(0))
  rgb = List.filled(3 * (layout.width + overrun), u8(0))
  Band { layout, pixel_size, row_size, latest: blank, spare: blank, rgb }
}

// `filtered` has whole rows, each after its filter's number. It's left with junk at its end.
pub fn Band.decode(edit self, edit filtered: List<u8>, visit: fn([u8])) {
  require filtered.size / (1 + @row_size) <= band_rows
  proved require @is_sound()
  claim if succeeds {
    @is_sound() and @has_added(old @seen, old filtered, old filtered.size / (1 + @row_size))
  }

  stride = 1 + @row_size
  rows = filtered.size / stride
  for y in 0..rows {
    invariant has_lines(filtered, y, stride)

    if filtered[y * stride] > 4 { fail Unreadable.damaged }
  }

  if @pixel_size is 3 | 4 and rows >= min_wavefront_rows and @is_dense(filtered) {
    filtered.grow_to(band_rows * stride + @pixel_size * overrun, 0)
    return @decode_together(filtered, rows, visit)
  }

  filtered.grow_by(slack, 0)
  for y in 0..rows {
    invariant @is_sound() and @layout == old @layout and @has_added(old @seen, filtered, y)

    spec line = filtered[y * stride..(y + 1) * stride]
    spec above = @latest
    @decode_row(filtered[y * stride], filtered[y * stride + 1..][..@row_size + slack])
    @seen = visit_row(@layout, @latest, @rgb, @seen, proof_only(line), proof_only(above), visit)
  }
}

// Whether the rows would take longer one by one than the wavefront's cycle or so for each pixel.
fn Band.is_dense(self, filtered: [u8]) -> Bool {
  var budget = band_rows * (@layout.width + overrun)
  for row in filtered.chunks(1 + @row_size) {
    budget -= sparse_rows.cost(row[0], row[1..])
    if budget < 0 { return true }
  }

  false
}

fn Band.decode_row(edit self, filter: u8, errors: [u8]) {
  proved require @is_sound() and filter <= 4 and errors.size == @row_size + slack
  claim @layout == old @layout and @seen == old @seen
  claim if succeeds {
    @is_sized()
      and is_painted(@layout, @latest, @rgb)
      and is_undone(filter, errors, old @latest, @latest, @pixel_size, @row_size)
  }

  (size, padded) = (@row_size, errors.size)
  if @is_painted and filter is 2 | 4 and sparse_rows.is_blank(errors[..size]) { return }

  match @pixel_size {
    3 => sparse_rows.unfilter<3>(filter, errors, @latest[..padded], edit @spare[..padded])
    4 => sparse_rows.unfilter<4>(filter, errors, @latest[..padded], edit @spare[..padded])
    else => {
      @spare[..size].copy_from(errors[..size])
      png_pixels.unfilter(filter, edit @spare[..size], @latest[..size], @pixel_size)
    }
  }

  swap(edit @spare, edit @latest)
  paint(@layout, @latest, edit @rgb)
  @is_painted = true
}

fn Band.decode_together(edit self, filtered: [u8], rows: Size, visit: fn([u8])) {
  proved require @is_sound() and @pixel_size is 3 | 4 and 1 <= rows <= band_rows
  proved require has_lines(filtered, rows, 1 + @row_size)
  claim @layout == old @layout
  claim if succeeds { @is_sound() and @has_added(old @seen, filtered, rows) }

  stride = @latest.size
  @unfiltered.grow_to(band_rows * stride, 0)
  if @pixel_size == 3 {
    wavefront.unfilter<3>(filtered, @latest, @row_size / 3, edit @unfiltered)
  } else {
    wavefront.unfilter<4>(filtered, @latest, @row_size / 4, edit @unfiltered)
  }

  prove @row_size == @pixel_size * @layout.width
  prove every y in 0..rows {
    wavefront.has_row(filtered, @latest, @unfiltered, @pixel_size, @layout.width, y)
  }

  for y in 0..rows {
    invariant @seen.is_right(@layout)
      and @has_added(old @seen, filtered, y)
      and @rgb.size == old @rgb.size
    invariant @seen.ends_with(
      if y == 0 { @latest } else { @unfiltered[(y - 1) * stride..y * stride] },
      @row_size,
    )
    invariant y == 0 or is_painted(@layout, @unfiltered[(y - 1) * stride..y * stride], @rgb)

    row = @unfiltered.chunk(y, stride)
    paint(@layout, row, edit @rgb)
    spec line = filtered[y * (1 + @row_size)..(y + 1) * (1 + @row_size)]
    spec above = if y == 0 { @latest } else { @unfiltered[(y - 1) * stride..y * stride] }
    proof wavefront.a_row_is_undone(
      filtered, @latest, @unfiltered, @pixel_size, @layout.width, y, line, above, row,
    )
    @seen = visit_row(@layout, row, @rgb, @seen, proof_only(line), proof_only(above), visit)
  }

  @latest.copy_from(@unfiltered.chunk(rows - 1, stride))
}

// The plain reader's code paints any kind of row but 8-bit RGB and RGBA, and that's only tested.
spec fn is_painted(layout: Layout, row: [u8], rgb: [u8]) -> Bool {
  if layout.color_type is :rgb_alpha and layout.depth == 8 {
    shows_on_paper(row, rgb, layout.width)
  }
}

fn paint(layout: Layout, row: [u8], edit rgb: [u8]) {
  claim if succeeds { is_painted(layout, row, rgb) }

  if layout.color_type is :rgb_alpha and layout.depth == 8 {
    rgba.on_paper(row, layout.width, edit rgb)
  } else if not layout.is_rgb_already() {
    layout.paint_whole_row(row, edit rgb)
  }
}

// Every row is passed on here, and only here is one added to what has been seen.
fn visit_row(
  layout: Layout,
  row: [u8],
  rgb: [u8],
  seen: ProofOnly<Seen>,
  line: ProofOnly<List<u8>>,
  above: ProofOnly<List<u8>>,
  visit: fn([u8]),
) -> ProofOnly<Seen> {
  spec size = layout.bytes_for(layout.width)
  proved require seen.is_right(layout)
    and seen.ends_with(above, size)
    and row.size >= size
    and is_painted(layout, row, rgb)
  proved require line.size == 1 + size
    and line[0] <= 4
    and is_undone(line[0], line[1..], above, row, layout.bytes_for(1), size)
  claim result.is_right(layout)
    and result.ends_with(row, size)
    and result.lines == seen.lines + [line]

  colors = (if layout.is_rgb_already() { row } else { rgb })[..3 * layout.width]
  visit(colors)
  prove is_undone(
    line[0],
    line[1..],
    seen.rows.last() else [],
    row[..size],
    layout.bytes_for(1),
    size,
  )
  prove is_painted(layout, row[..size], colors)
  proof_only(
    Seen {
      lines: seen.lines + [line],
      rows: seen.rows + [row[..size]],
      colors: seen.colors + [colors],
    }
  )
}
