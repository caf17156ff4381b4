// Writes gray PNG files.
import crc
import gzip
import ./picture { GrayPicture }

const signature: [u8; 8] = [0x89, 'P', 'N', 'G', '\r', '\n', 0x1a, '\n']

pub fn encode(picture: GrayPicture) -> List<u8> {
  var file = concat([signature])

  // The last five bytes say: 8 bits, gray, the standard compression and filters, not interlaced.
  header = concat([u32(picture.width).be_bytes(), u32(picture.height).be_bytes(), [8, 0, 0, 0, 0]])
  add_chunk(edit file, "IHDR", header)
  if picture.resolution is some(resolution) { add_chunk(edit file, "pHYs", resolution) }
  for piece in gzip.compress(filtered_rows(picture), :zlib, :fast).chunks(1 << 20) {
    add_chunk(edit file, "IDAT", piece)
  }

  add_chunk(edit file, "IEND", [])
  file
}

// Stores each row by filter 1, as the differences from one pixel to the next.
fn filtered_rows(picture: GrayPicture) -> List<u8> {
  var rows = List<u8>()
  rows.reserve(picture.grays.size + picture.height)
  for row in picture.grays.chunks(picture.width) {
    rows.extend([1, row[0]])
    for x in 1..row.size { rows.push(row[x] -% row[x - 1]) }
  }

  rows
}

fn add_chunk(edit file: List<u8>, kind: Str, body: [u8]) {
  file.put_be32(u32(body.size))
  start = file.size
  file.extend(kind)
  file.extend(body)
  checksum = crc.crc32(0, file[start..])
  file.put_be32(checksum)
}
