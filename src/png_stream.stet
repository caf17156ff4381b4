// Reads a PNG a band of rows at a time, so that its pixels never leave the processor's cache.
//
// It only takes a file that's in order, and isn't interlaced. Any failure just means that
// `png.decode` has to read the file instead, and say what's wrong with it if anything is.
import crc
import gzip
import ./exif
import ./file_reader { FileReader }
import ./picture { Sheet }
import ./png { Chunk }
import ./png_pixels { Layout }
import ./png_rows { Band, band_rows }

pub data Unusual {}

// The decompressor is quickest when it's given this much at once, or more.
const bytes_per_feed = 128 << 10

// `left` is how much of the latest chunk's body is still to be read.
type Chunks { input: FileReader, kind: Text = "", left: Size = 0, checksum: u32 = 0 }

fn Chunks.read_exactly(edit self, size: Size) -> List<u8> {
  var bytes = List<u8>()
  if not @input.pass_on(size, part => bytes.extend(part)) { fail Unusual {} }
  bytes
}

fn Chunks.start_next(edit self) {
  header = @read_exactly(8)
  @kind = header[4..].utf8() else fail Unusual {}
  @left = header.load_be32(0)
  @checksum = crc.crc32(0, header[4..])
}

// Passes on up to `limit` bytes of the body, and checks the chunk if that's the end of it.
fn Chunks.pass_on(edit self, limit: Size, receive: fn([u8])) {
  size = min(@left, limit)
  var checksum = @checksum
  is_there = @input.pass_on(size, part => {
    checksum = crc.crc32(checksum, part)
    receive(part)
  })

  (@left, @checksum) = (@left - size, checksum)
  if not is_there or (@left == 0 and @read_exactly(4).load_be32(0) != checksum) { fail Unusual {} }
}

fn Chunks.body(edit self) -> List<u8> {
  var bytes = List<u8>()
  @pass_on(@left, part => bytes.extend(part))
  bytes
}

fn Chunks.pass_over(edit self) {
  if @kind is "tRNS" | "pHYs" or not png.may_be_passed_over(@kind) { fail Unusual {} }
  @pass_on(@left, _ => {})
}

// `filtered` has the next band's rows as they come from the decompressor.
pub type PngStream {
  pub readonly sheet: Sheet,
  layout: Layout,
  chunks: Chunks,
  decompressor: gzip.Decompressor,
  has_ended: Bool = false,
  filtered: List<u8> = [],
}

// Also reads the first band, so that nobody makes room for a width that only a header claims.
pub fn PngStream.open(path: Path) -> PngStream {
  var chunks = Chunks { input: FileReader.open(path) }
  if not png.is_png(chunks.read_exactly(png.signature.size)) { fail Unusual {} }

  chunks.start_next()
  header = chunks.body()
  var layout = png.read_header(Chunk { kind: chunks.kind, body: header })
  if layout.is_interlaced { fail Unusual {} }

  var sheet = Sheet { width: layout.width, height: layout.height }
  loop {
    chunks.start_next()
    match chunks.kind {
      "PLTE" => layout.palette = chunks.body()
      "tRNS" => layout.transparency = chunks.body()
      "pHYs" => sheet.resolution = png.read_resolution(chunks.body())
      "eXIf" => {
        found = exif.read_orientation(chunks.body())
        sheet.orientation = sheet.orientation else found
      }
      "IDAT" => break
      else => chunks.pass_over()
    }
  }

  var stream = PngStream { sheet, layout, chunks, decompressor: gzip.Decompressor.new(:zlib) }
  stream.fill_band(0)
  stream
}

// Passes each row's RGB bytes to `visit`, and returns the file's checksum.
pub fn PngStream.read_rows(edit self, visit: fn([u8])) -> u32 {
  var band = Band(@layout)
  for y in 0..@sheet.height by band_rows {
    if y > 0 { @fill_band(y) }
    band.decode(edit @filtered, visit)
  }

  loop {
    if not @decompressor.read(1).is_empty() { fail Unusual {} }
    if @has_ended { break }
    @feed()
  }

  @decompressor.finish()
  @chunks.input.finish()
}

fn PngStream.fill_band(edit self, y: Size) {
  size = min(band_rows, @sheet.height - y) * (1 + @layout.bytes_for(@sheet.width))
  @filtered.clear()
  while @filtered.size < size {
    if @decompressor.read_into(edit @filtered, size - @filtered.size) > 0 { continue }
    if @has_ended { fail Unusual {} }
    @feed()
  }
}

fn PngStream.feed(edit self) {
  edit decompressor = @decompressor
  var fed = 0
  while fed < bytes_per_feed {
    if @chunks.kind == "IEND" {
      @chunks.pass_on(@chunks.left, _ => {})
      @has_ended = true
      return
    }

    if @chunks.kind == "IDAT" {
      fed += min(@chunks.left, bytes_per_feed)
      @chunks.pass_on(bytes_per_feed, part => decompressor.push(part))
    } else {
      @chunks.pass_over()
    }

    if @chunks.left == 0 { @chunks.start_next() }
  }
}
