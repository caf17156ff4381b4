import gzip
import random
import ./picture { Picture, Resolution }

fn file_of(grays: [u8], width: Int, resolution: Resolution? = none) -> List<u8> {
  var writer = PngWriter(Sheet { width, height: grays.size / width, resolution })
  for row in grays.chunks(width) { writer.add_row(row) }
  writer.finish().flatten()
}

test "a written file has its size, its resolution and its filtered rows" {
  file = file_of([200, 10, 10, 10], 2, [7; 9])
  expect file[12..29] == concat(["IHDR", [0, 0, 0, 2, 0, 0, 0, 2, 8, 0, 0, 0, 0]])
  expect file[37..50] == concat(["pHYs", [7; 9]])
  expect gzip.decompress(file[62..file.size - 16], format: :zlib) == [2, 200, 10, 2, 66, 0]
  expect file.ends_with(concat(["IEND", [0xae, 0x42, 0x60, 0x82]]))
}

test "a written file reads back" (rows: [[u8; 5]; 3], resolution: Resolution?) {
  grays = rows.flat_map(row => row)
  expect png.decode(file_of(grays, 5, resolution)) == Picture {
    sheet: Sheet { width: 5, height: 3, resolution },
    rgb: grays.flat_map(g => [g, g, g]),
  }
}

test "noisy rows among flat ones read back" (seed: u32, is_noisy: [Bool; 12]) {
  var rng = random.new(seed)
  grays = List.filled_by(12 * 200, i => if is_noisy[i / 200] { u8(rng.below(256)) } else { 255 })
  expect png.decode(file_of(grays, 200)).rgb == grays.flat_map(g => [g, g, g])
}

test "a page of several batches reads back" {
  grays = List.filled_by(600 * 500, i => u8(i % 600 / 100 * (i / 60_000)))
  expect png.decode(file_of(grays, 600)).rgb == grays.flat_map(g => [g, g, g])
}
