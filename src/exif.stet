// Reads and writes the one thing in a PNG's Exif that says how its page is shown.
import ./picture { Orientation }

const orientation_tag = 0x112
const short_type = 3
const entry_size = 12

// Is none if the page is upright as it's stored, or the Exif can't be understood.
pub fn read_orientation(exif: [u8]) -> Orientation? {
  claim never panics

  is_big = exif.starts_with("MM")
  if not (is_big or exif.starts_with("II")) or short(exif, 2, is_big) != 42 { return none }

  // Only the first directory is about the page itself.
  directory = Int(try long(exif, 4, is_big))
  for entry in 0..Int(try short(exif, directory, is_big)) {
    at = directory + 2 + entry * entry_size
    if try short(exif, at, is_big) != orientation_tag { continue }
    if short(exif, at + 2, is_big) != short_type or long(exif, at + 4, is_big) != 1 { return none }
    return Orientation.of(try short(exif, at + 8, is_big))
  }

  none
}

fn short(exif: [u8], at: Int, is_big: Bool) -> u16? {
  if is_big { exif.be16(at) } else { exif.le16(at) }
}

fn long(exif: [u8], at: Int, is_big: Bool) -> u32? {
  if is_big { exif.be32(at) } else { exif.le32(at) }
}

// Exif that has nothing else: a header, a directory of one entry, and no next directory.
pub fn with_only(orientation: Orientation) -> List<u8> {
  claim read_orientation(result) == orientation

  entry: [u8; 12] = [0x01, 0x12, 0, short_type, 0, 0, 0, 1, 0, orientation, 0, 0]
  concat(["MM", [0, 42, 0, 0, 0, 8], [0, 1], entry, [0, 0, 0, 0]])
}
