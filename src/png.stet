// Reads any PNG file, whole.
import crc
import gzip
import ./exif
import ./picture { Picture, Resolution, Sheet, Side, Unreadable }
import ./png_pixels { ColorType, Depth, Layout }

pub const signature: [u8; 8] = [0x89, 'P', 'N', 'G', '\r', '\n', 0x1a, '\n']

const color_type_at = 25

pub data Chunk { kind: Str, body: [u8] }

pub fn is_png(file: [u8]) -> Bool { file.starts_with(signature) }

// Whether a file's header says gray with no alpha. It may be cut short after that, but not damaged.
pub fn says_gray(start: [u8]) -> Bool {
  if not is_png(start) or start.get(color_type_at) != ColorType.gray.code { return false }
  if not start[signature.size..].starts_with("\0\0\0\rIHDR") { return false }

  var at: Size = signature.size
  _ = read_header(read_chunk(start, edit at)) catch reason { return reason is :cut_short }
  true
}

pub fn decode(file: [u8]) -> Picture {
  if not is_png(file) { fail Unreadable.unknown_format }

  var at: Size = signature.size
  var layout = read_header(read_chunk(file, edit at))
  var sheet = Sheet { width: layout.width, height: layout.height }
  var compressed = List<u8>(), has_pixels = false
  loop {
    decreases file.size - at

    chunk = read_chunk(file, edit at)
    match chunk.kind {
      "PLTE" => layout.palette = chunk.body
      "tRNS" => layout.transparency = chunk.body
      "pHYs" => sheet.resolution = read_resolution(chunk.body)
      "eXIf" => if not has_pixels {
        sheet.orientation = sheet.orientation else exif.read_orientation(chunk.body)
      }
      "IDAT" => {
        compressed.extend(chunk.body)
        has_pixels = true
      }
      "IEND" => break
      else => if not may_be_passed_over(chunk.kind) { fail Unreadable.damaged }
    }
  }

  size = layout.rows_size() else fail Unreadable.cut_short
  rows = gzip.decompress(compressed, size, :zlib) catch _ { fail Unreadable.damaged }
  if rows.size < size { fail Unreadable.cut_short }
  Picture { sheet, rgb: layout.to_rgb(rows) }
}

pub fn may_be_passed_over(kind: Str) -> Bool { kind[0] is 'a'..='z' }

fn read_chunk(file: [u8], edit at: Size) -> Chunk {
  claim if succeeds { old at < at <= file.size }

  size = file.be32(at) else fail Unreadable.cut_short
  end = at + 8 + size
  checksum = file.be32(end) else fail Unreadable.cut_short
  contents = file[at + 4..end]
  if crc.crc32(0, contents) != checksum { fail Unreadable.damaged }

  at = end + 4
  kind = contents[..4].utf8() else fail Unreadable.damaged
  Chunk { kind, body: contents[4..] }
}

pub fn read_header(chunk: Chunk) -> Layout {
  body = chunk.body
  if chunk.kind != "IHDR" or body.size != 13 { fail Unreadable.bad_header }

  width = Side.of(body.load_be32(0)) else fail Unreadable.bad_header
  height = Side.of(body.load_be32(4)) else fail Unreadable.bad_header
  depth = Depth.of(body[8]) else fail Unreadable.bad_header
  color_type =
    ColorType.all.first_where(kind => kind.code == body[9]) else fail Unreadable.bad_header
  if not (color_type.min_depth <= depth <= color_type.max_depth) { fail Unreadable.bad_header }

  // There's one method of compression and one of filtering, and interlacing is on or off.
  if body[10..] is not [0, 0, 0 | 1] { fail Unreadable.bad_header }
  Layout { width, height, color_type, depth, is_interlaced: body[12] == 1 }
}

pub fn read_resolution(body: [u8]) -> Resolution {
  var resolution: Resolution = [0; 9]
  if body.size != resolution.size { fail Unreadable.damaged }
  resolution.copy_from(body)
  resolution
}
