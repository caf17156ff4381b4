import system { FakeDisk }
import ./png_files { file_of }
import ./png_writer

with Fs, Disk, FileInfo, FileControl = FakeDisk.new()

pub fn named(path: Path, name: Str) -> Source { Source { path, name } }

fn pixels(earlier: u32? = none) -> (List<u8>, Reading) {
  named("a", "a").read(earlier, _ => List<u8>(), (edit rgb, row) => rgb.extend(row))
}

test "a page that changes between the two passes is refused" {
  (first, second) = each(
    (concat(["P6 1 1 255\nabc"]), concat(["P6 1 1 255\nabd"])),
    (file_of(1, 1, [8, 2, 0], "\0abc"), file_of(1, 1, [8, 2, 0], "\0abd")),
    (file_of(1, 1, [8, 2, 0], "\0abc"), file_of(1, 1, [8, 2, 0], "\0ab")),
  )
  io.save("a", first)
  (rgb, reading) = pixels()
  expect rgb == "abc".bytes
  expect reading.is_streamed == png.is_png(first)
  expect pixels(reading.checksum).0 == rgb

  io.save("a", second)
  expect pixels(reading.checksum) fails SourceError.changed("a")
}

test "a page that turns out not to suit the stream is started again" {
  file = file_of(1, 70, [8, 2, 0], "\0abc".repeat(70))
  end = file.size - 12
  io.save("a", concat([file[..end], png_writer.chunk("tRNS", "\0a\0b\0c"), file[end..]]))
  expect pixels().0 == List.filled(3 * 70, u8(255))
}

test "a failing disk never gives wrong pixels" {
  io.save("a", file_of(1, 70, [8, 2, 0], "\0abc".repeat(70)))
  simulate(() => {
    (rgb, _) = pixels() catch io.Error(_) { return }
    expect rgb == "abc".repeat(70).bytes
  })
}
