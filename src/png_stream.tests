import io
import random
import system { FakeDisk }
import ./picture { Picture }
import ./png_files { file_of }
import ./png_pixels { ColorType }
import ./png_writer { chunk }

with Fs, Disk, FileInfo, FileControl = FakeDisk.new()

fn streamed(file: [u8]) -> Picture {
  io.save("a.png", file)
  var stream = PngStream.open("a.png"), rgb = List<u8>()
  checksum = stream.read_rows(row => rgb.extend(row))
  expect checksum == crc.crc32(0, file)
  Picture { sheet: stream.sheet, rgb }
}

// A gray page of 2 by 2 pixels, with `chunks` between its header and its end.
fn file_with(chunks: [List<u8>]) -> List<u8> {
  header = chunk("IHDR", [0, 0, 0, 2, 0, 0, 0, 2, 8, 0, 0, 0, 0])
  concat([png.signature, header, chunks.flatten(), chunk("IEND", [])])
}

fn pixel_data() -> List<u8> { gzip.compress([0, 1, 2, 0, 3, 4], :zlib) }

test "every kind of file streams as it reads whole" (color_type: ColorType, height: u8, seed: u32) {
  var rng = random.new(seed)
  for depth in [1, 2, 4, 8, 16] {
    if not (color_type.min_depth <= depth <= color_type.max_depth) { continue }
    width = 1 + rng.below(3)
    stride = 1 + (width * color_type.channels * depth).ceil_div(8)
    rows = List.filled_by(stride * (Int(height) + 1), _ => u8(rng.below(5)))
    file = file_of(
      u32(width),
      u32(height) + 1,
      [u8(depth), color_type.code, 0],
      rows,
      palette: List.filled_by(768, i => u8.wrap(7 * i)),
      transparency: List.filled(rng.below(7), u8(0)),
    )
    expect streamed(file) == png.decode(file)
  }
}

test "the data may be cut into chunks anywhere, with others among them" {
  data = pixel_data()
  cut = each(0..=data.size)
  file = file_with([
    chunk("pHYs", [7; 9]),
    chunk("IDAT", data[..cut]),
    chunk("tEXt", "between"),
    chunk("IDAT", data[cut..]),
  ]) + [1, 2, 3]
  expect streamed(file) == png.decode(file)
}

test "the first orientation that's understood is kept, if it's before any of the pixels" {
  (data, junk) = (pixel_data(), chunk("eXIf", "junk"))
  (three, six) = (chunk("eXIf", png_files.exif_of(3)), chunk("eXIf", png_files.exif_of(6)))
  file = file_with([junk, six, three, junk, chunk("IDAT", data)])
  expect streamed(file).sheet.orientation == 6 and png.decode(file).sheet.orientation == 6

  late = file_with([chunk("IDAT", []), six, chunk("IDAT", data)])
  expect streamed(late).sheet.orientation is none and png.decode(late).sheet.orientation is none
}

test "a file that's longer than the buffers streams as it reads whole" {
  var rng = random.new(1)
  rows = List.filled_by(140 * 2001, i => if i % 2001 == 0 { u8(0) } else { u8(rng.below(256)) })
  file = file_of(250, 140, [16, 6, 0], rows)
  expect streamed(file) == png.decode(file)
}

test "a file that's out of order, or has too much or too little, isn't streamed" {
  data = pixel_data()
  whole = chunk("IDAT", data)
  chunks: List<List<u8>> = each(
    [],
    [whole, chunk("pHYs", [7; 9])],
    [whole, chunk("tRNS", [0, 1])],
    [whole, chunk("PLTE", [0, 1, 2])],
    [chunk("ABCD", []), whole],
    [whole, chunk("IDAT", [0])],
    [whole, whole],
    [chunk("IDAT", data + [0])],
    [chunk("IDAT", data[..data.size - 1])],
    [chunk("IDAT", concat([data[..data.size - 1], [0]]))],
    [chunk("IDAT", gzip.compress([0, 1, 2, 0, 3], :zlib))],
    [chunk("IDAT", gzip.compress([0, 1, 2, 0, 3, 4, 0], :zlib))],
    [chunk("IDAT", gzip.compress([0, 1, 2, 5, 3, 4], :zlib))],
  )
  expect streamed(file_with(chunks)) fails _
}

test "a size that only the header claims takes no memory" {
  expect streamed(file_of(0x7fff_ffff, 0x7fff_ffff, [16, 6, 0], [0, 0])) fails Unusual {}
}

test "any changed byte or missing end is noticed" {
  file = file_of(2, 1, [8, 2, 0], [0, 1, 2, 3, 4, 5, 6])
  for at in 0..file.size {
    var changed = copy file
    changed[at] ^= 0x20
    expect streamed(changed) fails _
    expect streamed(file[..at]) fails _
  }
}

// What can happen to a file before its chunks get their checksums, which then don't show it.
type Mishap =
  | split(u8, u8)
  | insert(u8, Kind, List<u8>)
  | remove(u8)
  | repeat(u8)
  | swap(u8, u8)
  | flip(u8, u8, u8)

table Kind     | text: Str {
  header       | "IHDR"
  palette      | "PLTE"
  transparency | "tRNS"
  resolution   | "pHYs"
  pixels       | "IDAT"
  end          | "IEND"
  comment      | "tEXt"
  exif         | "eXIf"
  unknown      | "ABCD"
}

type Mishaps = List<Mishap> where it.size <= 3

fn Mishap.befall(self, edit chunks: List<(Kind, List<u8>)>) {
  count = chunks.size
  match self {
    :split(i, at) => {
      edit body = chunks[i % count].1
      rest = body.split_off(at % (body.size + 1))
      chunks.insert(i % count + 1, (chunks[i % count].0, rest))
    }
    :insert(i, kind, body) => chunks.insert(i % count, (kind, body))
    :remove(i) => _ = chunks.remove(i % count)
    :repeat(i) => chunks.insert(i % count, chunks[i % count])
    :swap(i, j) => chunks.swap(i % count, j % count)
    :flip(i, at, bit) => {
      edit body = chunks[i % count].1
      if not body.is_empty() { body[at % body.size] ^= 1 << Int(bit % 8) }
    }
  }
}

test "whatever streams is also accepted whole, as the same picture" (mishaps: Mishaps) {
  var chunks: List<(Kind, List<u8>)> = [
    (:header, [0, 0, 0, 1, 0, 0, 0, 66, 8, 3, 0, 0, 0]),
    (:palette, [1, 2, 3, 4, 5, 6]),
    (:transparency, [99]),
    (:resolution, List.filled(9, u8(7))),
    (:exif, png_files.exif_of(6)),
    (:pixels, gzip.compress([u8(0), 0, 2, 1, 4, 0].repeat(22), :zlib)),
    (:end, []),
  ]
  for mishap in mishaps { mishap.befall(edit chunks) }

  file = concat([png.signature, chunks.flat_map(((kind, body)) => chunk(kind.text, body))])
  picture = streamed(file) catch _ {
    expect not mishaps.is_empty()
    return
  }

  expect png.decode(file) == picture
}
