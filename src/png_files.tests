// Builds PNG files for several modules' tests.
import gzip
import ./picture { Picture }
import ./png { signature }
import ./png_writer { chunk }

// `kind` is the depth, the color type and whether it's interlaced.
pub fn file_of(
  width: u32,
  height: u32,
  kind: [u8; 3],
  rows: [u8],
  palette: [u8] = [],
  transparency: [u8] = [],
) -> List<u8> {
  var file = concat([signature])
  file.append(chunk("IHDR", concat([
    width.be_bytes(),
    height.be_bytes(),
    [kind[0], kind[1], 0, 0, kind[2]],
  ])))
  if not palette.is_empty() { file.append(chunk("PLTE", palette)) }
  if not transparency.is_empty() { file.append(chunk("tRNS", transparency)) }
  file.append(chunk("tEXt", "ignored"))
  file.append(chunk("IDAT", gzip.compress(rows, :zlib)))
  file.append(chunk("IEND", []))
  file
}

pub fn of_picture(picture: Picture) -> List<u8> {
  rows = picture.rgb.chunks(3 * picture.sheet.width).map(row => concat([[0], row])).flatten()
  file_of(u32(picture.sheet.width), u32(picture.sheet.height), [8, 2, 0], rows)
}

// The file, with another chunk just before the first one of the kind `next`.
pub fn with_chunk(file: [u8], next: Str, added: [u8]) -> List<u8> {
  at = (file.find_bytes(next) else panic("the file has one")) - 4
  concat([file[..at], added, file[at..]])
}

// The body of each chunk of this kind, whether that's before the pixels or not.
pub fn bodies(file: [u8], kind: Str) -> List<List<u8>> {
  var found = List<List<u8>>(), at = signature.size
  while at < file.size {
    size = Int(file.load_be32(at))
    if file[at + 4..at + 8] == kind.bytes { found.push(file[at + 8..][..size]) }
    at += size + 12
  }

  found
}

// The least Exif that gives an orientation: a header, and a directory of one entry with no next.
pub fn exif_of(orientation: u8) -> List<u8> {
  concat([
    "MM",
    [0, 42, 0, 0, 0, 8, 0, 1, 1, 0x12, 0, 3, 0, 0, 0, 1, 0, orientation, 0, 0, 0, 0, 0, 0],
  ])
}

// Exif as a camera writes it. Its first directory is `gap` bytes after the header, and has some
// other entries, each with a tag and a number, on either side of the orientation.
pub data Exif { is_big_endian: Bool, gap: u8, before: Entries, orientation: Number, after: Entries }

type Number = u16 where it <= 10 or it == 0x600
type Entries = List<(u16, u16)> where it.size <= 3 and it.all(((tag, _)) => tag != 0x112)

pub fn Exif.bytes(self) -> List<u8> {
  entries = @before + [(0x112, @orientation)] + @after
  var fields: List<(Int, Int)> = [(42, 2), (8 + Int(@gap), 4)]
  fields.append(List.filled(@gap, (7, 1)) + [(entries.size, 2)])
  for (tag, number) in entries {
    fields.extend([(Int(tag), 2), (3, 2), (1, 4), (Int(number), 2), (0, 2)])
  }

  var bytes = concat([if @is_big_endian { "MM" } else { "II" }])
  for (number, size) in fields + [(0, 4)] {
    little = u32(number).le_bytes()[..size]
    bytes.extend(if @is_big_endian { little.reversed() } else { little })
  }

  bytes + "Made at home".bytes
}
