fn file_of(header: Str, raster: [u8]) -> List<u8> { concat([header, raster]) }

test "reads a PPM whose header has comments, and whose first pixel looks like white space" {
  expect decode(file_of("P6 # a mango\n2 1\n#\r255\n", [10, 32, 9, 4, 5, 6]))
    == Picture { sheet: Sheet { width: 2, height: 1 }, rgb: [10, 32, 9, 4, 5, 6] }
}

test "other depths are scaled so that white and black stay exact" {
  expect decode(file_of("P6 1 1 15\n", [0, 5, 15])).rgb == [0, 85, 255]
  expect decode(file_of("P6 1 1 65535\n", [0, 0, 128, 128, 255, 255])).rgb == [0, 128, 255]
}

test "a gray page that's written reads back" (first: u8, rest: List<u8>) {
  grays = [first] + rest
  sheet = Sheet { width: 1, height: grays.size }
  expect decode(start_gray_file(sheet) + grays)
    == Picture { sheet, rgb: grays.flat_map(g => [g, g, g]) }
}

test "a file that isn't one whole picture is refused" {
  expect decode(each("", "P3 1 1 255 0 0 0", "%PDF")) fails :unknown_format
  expect decode(
    each("P6 0 1 255\n", "P6 1 -1 255\n", "P6 1 1 0\nabc", "P6 1 1 255abcd")
  ) fails :bad_header
  expect decode("P6 99999999999999999999 1 255\n") fails :bad_header
  expect decode(each("P6", "P6 #", "P6 1 1 255", "P6 1 1 255\nab")) fails :cut_short
  expect decode("P6 2147483647 2147483647 65535\nabc") fails :cut_short
  expect decode("P6 1 1 15\nabc") fails :damaged
  expect decode("P6 1 1 255\nabcP6 1 1 255\nabc") fails :extra_data
}

test "no damage makes it panic" (position: u8, new_byte: u8?) {
  var file = file_of("P6 #x\n2 1 300\n", [0, 1, 0, 2, 0, 3, 1, 4, 1, 5, 1, 6])
  at = Int(position) % file.size
  if new_byte is some(byte) { file[at] = byte } else { file.truncate(at) }
  _ = decode(file) catch _ {}
}
