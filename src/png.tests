test "a written file has its size, its resolution and its filtered rows" {
  file = encode(GrayPicture { width: 2, height: 1, grays: [200, 10], resolution: [7; 9] })
  expect file[12..29] == concat(["IHDR", [0, 0, 0, 2, 0, 0, 0, 1, 8, 0, 0, 0, 0]])
  expect file[37..50] == concat(["pHYs", [7; 9]])
  expect gzip.decompress(file[62..file.size - 16], format: :zlib) == [1, 200, 66]
  expect file.ends_with(concat(["IEND", [0xae, 0x42, 0x60, 0x82]]))
}

test "a written file reads back" (rows: [[u8; 5]; 3], resolution: Resolution?) {
  grays = rows.flat_map(row => row)
  expect decode(encode(GrayPicture { width: 5, height: 3, grays, resolution }))
    == Picture { width: 5, height: 3, rgb: grays.flat_map(g => [g, g, g]), resolution }
}

// `kind` is the depth, the color type and whether it's interlaced.
fn file_of(
  width: u32,
  height: u32,
  kind: [u8; 3],
  rows: [u8],
  palette: [u8] = [],
  transparency: [u8] = [],
) -> List<u8> {
  var file = concat([signature])
  add_chunk(edit file, "IHDR", concat([
    width.be_bytes(),
    height.be_bytes(),
    [kind[0], kind[1], 0, 0, kind[2]],
  ]))
  if not palette.is_empty() { add_chunk(edit file, "PLTE", palette) }
  if not transparency.is_empty() { add_chunk(edit file, "tRNS", transparency) }
  add_chunk(edit file, "tEXt", "ignored")
  add_chunk(edit file, "IDAT", gzip.compress(rows, :zlib))
  add_chunk(edit file, "IEND", [])
  file
}

test "whatever is transparent becomes white paper" {
  file = each(
    file_of(2, 1, [8, 6, 0], [0, 9, 9, 9, 0, 0, 0, 0, 255]),
    file_of(2, 1, [16, 4, 0], [0, 9, 9, 0, 0, 0, 0, 255, 255]),
    file_of(2, 1, [8, 2, 0], [0, 0, 0, 7, 0, 0, 0], transparency: [0, 0, 0, 0, 0, 7]),
    file_of(2, 1, [2, 0, 0], [0, 0b0100_0000], transparency: [0, 1]),
    file_of(2, 1, [1, 3, 0], [0, 0b0100_0000], palette: [9, 9, 9, 0, 0, 0], transparency: [0]),
  )
  expect decode(file).rgb == [255, 255, 255, 0, 0, 0]
}

test "each filter is undone" {
  file = file_of(2, 4, [8, 0, 0], [1, 10, 10, 2, 1, 250, 3, 5, 5, 4, 100, 1])
  expect decode(file).rgb.chunks(3).map(pixel => pixel[0]) == [10, 20, 11, 14, 10, 17, 110, 111]
}

test "an interlaced file is put back in order" {
  file = file_of(3, 2, [8, 0, 1], [0, 1, 0, 3, 0, 2, 0, 4, 5, 6])
  expect decode(file).rgb.chunks(3).map(pixel => pixel[0]) == [1, 2, 3, 4, 5, 6]
}

test "a file that contradicts itself is refused" {
  expect decode(file_of(0, 1, [8, 0, 0], [0])) fails :bad_header
  expect decode(file_of(1, 1, each([3, 0, 0], [4, 2, 0], [8, 5, 0], [8, 0, 2]), [
    0, 0,
  ])) fails :bad_header
  expect decode(file_of(1, 2, [8, 0, 0], [0, 0])) fails :cut_short
  expect decode(file_of(0x7fff_ffff, each(9, 0x7fff_ffff), [16, 6, 0], [0, 0])) fails :cut_short
  expect decode(file_of(1, 1, [8, 0, 0], [0, 0, 0])) fails :damaged
  expect decode(file_of(1, 1, [8, 0, 0], [5, 0])) fails :damaged
  expect decode(file_of(1, 1, [8, 3, 0], [0, 1], palette: [1, 2, 3])) fails :damaged
}

test "any changed byte or missing end is noticed" {
  file = file_of(2, 1, [8, 2, 0], [0, 1, 2, 3, 4, 5, 6])
  for at in 0..file.size {
    var changed = copy file
    changed[at] ^= 0x20
    expect decode(changed) fails _
    expect decode(file[..at]) fails _
  }
}

type Small = u8 where 1 <= it <= 10

test "every kind of file is read at any size" (
  width: Small,
  height: Small,
  color_type: ColorType,
  is_interlaced: Bool,
) {
  for depth in [1, 2, 4, 8, 16] {
    if not (color_type.min_depth <= depth <= color_type.max_depth) { continue }
    size = Layout { width, height, color_type, depth, is_interlaced }.rows_size()
      else panic("it's small")
    kind = [u8(depth), color_type.code, u8(is_interlaced)]
    file = file_of(width, height, kind, List.filled_by(size, i => u8(i % 5)), palette: [0; 768])
    expect decode(file).rgb.size == 3 * Int(width) * height
  }
}
