// Reads binary PPM and PGM files, and writes PGM.
import ./picture { Picture, Sheet, Side, Unreadable }

// The value that stands for full brightness in a file.
type MaxValue = Int where 1 <= it <= 65_535

const digits = ascii_set("0123456789")
const line_ends = ascii_set("\r\n")

// The raster starts `size` bytes into the file.
data Header { is_color: Bool, width: Side, height: Side, max_value: MaxValue, size: Size }

fn read_header(file: [u8]) -> Header {
  is_color = file.starts_with("P6")
  if not is_color and not file.starts_with("P5") { fail Unreadable.unknown_format }

  var at: Size = 2
  width = Side.of(read_number(file, edit at)) else fail Unreadable.bad_header
  height = Side.of(read_number(file, edit at)) else fail Unreadable.bad_header
  max_value = MaxValue.of(read_number(file, edit at)) else fail Unreadable.bad_header
  separator = file.get(at) else fail Unreadable.cut_short
  if not separator.is_space() { fail Unreadable.bad_header }
  Header { is_color, width, height, max_value, size: at + 1 }
}

pub fn ends_in_header(start: [u8]) -> Bool {
  _ = read_header(start) catch reason { return reason is :cut_short }
  false
}

// Whether a file begins as a binary PGM. A text can start with P5 too, so one that ends inside its
// header has to look like what's left of a gray page.
pub fn says_gray(start: [u8]) -> Bool {
  if not start.starts_with("P5") or start.get(2) is some('0'..='9') { return false }

  _ = read_header(start) catch reason {
    return reason is :cut_short and start.starts_with("P5\n") and not start.has('#')
  }

  true
}

pub fn decode(file: [u8]) -> Picture {
  Header { is_color, width, height, max_value, size: header_size } = read_header(file)
  raster = file[header_size..]
  pixel_size = (if is_color { 3 } else { 1 }) * sample_size(max_value)
  if raster.size / pixel_size < width * height { fail Unreadable.cut_short }
  size = width * height * pixel_size
  if not raster[size..].trim().is_empty() { fail Unreadable.extra_data }

  levels = to_levels(raster[..size], max_value)
  rgb = if is_color { levels } else { List.filled_by(3 * levels.size, i => levels[i / 3]) }
  Picture { sheet: Sheet { width, height }, rgb }
}

// A streamed page's height is only its header's word, so a larger file grows as its rows come.
const max_reserved_bytes = 64 << 20

pub spec fn gray_header(sheet: Sheet) -> [u8] {
  "P5\n".bytes + signed_decimal(sheet.width) + " " + signed_decimal(sheet.height) + "\n255\n"
}

// A PGM file that only lacks its grays.
pub fn start_gray_file(sheet: Sheet) -> List<u8> {
  claim result == gray_header(sheet)

  var file = concat(["P5\n{sheet.width} {sheet.height}\n255\n"])
  file.reserve_exact(min(sheet.width * sheet.height, max_reserved_bytes))
  file
}

// Reads the header's next number, after any white space and comments.
fn read_number(file: [u8], edit at: Size) -> Int {
  loop {
    byte = file.get(at) else fail Unreadable.cut_short
    if byte == '#' {
      at += file[at..].find_in(line_ends) else fail Unreadable.cut_short
    } else if byte.is_space() {
      at += 1
    } else {
      break
    }
  }

  start = at
  at = file.skip(start, digits)
  file[start..at].to_int() else fail Unreadable.bad_header
}

fn sample_size(max_value: MaxValue) -> Int {
  if max_value > 255 { 2 } else { 1 }
}

// Scales each sample to a level from 0 to 255.
fn to_levels(raster: [u8], max_value: MaxValue) -> List<u8> {
  if max_value == 255 { return copy raster }

  size = sample_size(max_value)
  List.filled_by(raster.size / size, i => {
    sample = if size == 2 { Int(raster.load_be16(2 * i)) } else { Int(raster[i]) }
    if sample > max_value { fail Unreadable.damaged }
    u8((sample * 255 + max_value / 2) / max_value)
  })
}
