import system { FakeDisk }

with Fs, Disk, FileInfo, FileControl = FakeDisk.new()

test "a page that changes between the two passes is refused" {
  page = Page { source: "a.ppm", target: "a.pgm", format: :pgm, name: "a.ppm" }
  io.save("a.ppm", "P6 1 1 255\nabc")
  (picture, checksum) = page.load()
  expect page.load_again(checksum) == picture

  io.save("a.ppm", "P6 1 1 255\nabd")
  expect page.load_again(checksum) fails PageError.changed("a.ppm")
}
