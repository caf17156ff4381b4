import ./png_files { file_of }

test "whatever is transparent becomes white paper" {
  file = each(
    file_of(2, 1, [8, 6, 0], [0, 9, 9, 9, 0, 0, 0, 0, 255]),
    file_of(2, 1, [16, 4, 0], [0, 9, 9, 0, 0, 0, 0, 255, 255]),
    file_of(2, 1, [8, 2, 0], [0, 0, 0, 7, 0, 0, 0], transparency: [0, 0, 0, 0, 0, 7]),
    file_of(2, 1, [2, 0, 0], [0, 0b0100_0000], transparency: [0, 1]),
    file_of(2, 1, [1, 3, 0], [0, 0b0100_0000], palette: [9, 9, 9, 0, 0, 0], transparency: [0]),
  )
  expect decode(file).rgb == [255, 255, 255, 0, 0, 0]
}

test "each filter is undone" {
  file = file_of(2, 4, [8, 0, 0], [1, 10, 10, 2, 1, 250, 3, 5, 5, 4, 100, 1])
  expect decode(file).rgb.chunks(3).map(pixel => pixel[0]) == [10, 20, 11, 14, 10, 17, 110, 111]
}

test "an interlaced file is put back in order" {
  file = file_of(3, 2, [8, 0, 1], [0, 1, 0, 3, 0, 2, 0, 4, 5, 6])
  expect decode(file).rgb.chunks(3).map(pixel => pixel[0]) == [1, 2, 3, 4, 5, 6]
}

test "a file that contradicts itself is refused" {
  expect decode(file_of(0, 1, [8, 0, 0], [0])) fails :bad_header
  expect decode(file_of(1, 1, each([3, 0, 0], [4, 2, 0], [8, 5, 0], [8, 0, 2]), [
    0, 0,
  ])) fails :bad_header
  expect decode(file_of(1, 2, [8, 0, 0], [0, 0])) fails :cut_short
  expect decode(file_of(0x7fff_ffff, each(9, 0x7fff_ffff), [16, 6, 0], [0, 0])) fails :cut_short
  expect decode(file_of(1, 1, [8, 0, 0], [0, 0, 0])) fails :damaged
  expect decode(file_of(1, 1, [8, 0, 0], [5, 0])) fails :damaged
  expect decode(file_of(1, 1, [8, 3, 0], [0, 1], palette: [1, 2, 3])) fails :damaged
}

test "any changed byte or missing end is noticed" {
  file = file_of(2, 1, [8, 2, 0], [0, 1, 2, 3, 4, 5, 6])
  for at in 0..file.size {
    var changed = copy file
    changed[at] ^= 0x20
    expect decode(changed) fails _
    expect decode(file[..at]) fails _
  }
}

type Small = u8 where 1 <= it <= 10

test "every kind of file is read at any size" (
  width: Small,
  height: Small,
  color_type: ColorType,
  is_interlaced: Bool,
) {
  for depth in [1, 2, 4, 8, 16] {
    if not (color_type.min_depth <= depth <= color_type.max_depth) { continue }
    size = Layout { width, height, color_type, depth, is_interlaced }.rows_size()
      else panic("it's small")
    kind = [u8(depth), color_type.code, u8(is_interlaced)]
    file = file_of(width, height, kind, List.filled_by(size, i => u8(i % 5)), palette: [0; 768])
    expect decode(file).rgb.size == 3 * Int(width) * height
  }
}
