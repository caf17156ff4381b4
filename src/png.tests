test "a written file has its size, its resolution and its filtered rows" {
  file = encode(GrayPicture { width: 2, height: 1, grays: [200, 10], resolution: [7; 9] })
  expect file[12..29] == concat(["IHDR", [0, 0, 0, 2, 0, 0, 0, 1, 8, 0, 0, 0, 0]])
  expect file[37..50] == concat(["pHYs", [7; 9]])
  expect gzip.decompress(file[62..file.size - 16], format: :zlib) == [1, 200, 66]
  expect file.ends_with(concat(["IEND", [0xae, 0x42, 0x60, 0x82]]))
}
