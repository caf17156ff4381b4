import ./png_files { Exif, exif_of }

test "Exif that's cut short before the orientation is ignored" (exif: Exif) {
  bytes = exif.bytes()
  end = 8 + Int(exif.gap) + 2 + 12 * exif.before.size + 10
  for size in 0..=bytes.size {
    expect read_orientation(bytes[..size])
      == if size >= end { Orientation.of(exif.orientation) } else { none }
  }
}

test "Exif with a wrong header, a missing directory or an entry of another kind is ignored" {
  // These are the byte order, the 42, the directory's place and size, the tag, type and count.
  at = each(0, 1, 3, 4, 9, 11, 13, 17)
  var changed = exif_of(6)
  changed[at] ^= 1
  expect read_orientation(changed) is none
}
