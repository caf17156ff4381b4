import system { FakeDisk }
import ./conversion { Copier, ordinary }
import ./gray_page { GrayPageMaker }
import ./pages { Format }
import ./picture { Sheet }
import ./png_files { file_of }

with Fs, Disk, FileInfo, FileControl = FakeDisk.new()

fn may_replace(contents: [u8]) -> Bool {
  Fs.files["a"] = copy contents
  is_free_or_gray("a")
}

test "a name that's free may be used" { expect is_free_or_gray("a") and is_free_or_gray("new/a") }

test "a gray page may be replaced wherever it was cut, once it has said that it's gray" {
  (format, telling_size) = each((Format.png, 26), (Format.pgm, 3))
  var maker =
    GrayPageMaker(Sheet { width: 12, height: 1 }, format, ordinary, Copier { darkening: 0 })
  maker.add_row(List.filled(36, u8('#')))
  file = maker.finish().pieces.flatten()
  for size in 0..=file.size { expect may_replace(file[..size]) == (size >= telling_size) }
}

test "a PNG may be replaced only if its header says gray with no alpha" {
  (depth, color_type, is_interlaced) = (each(1, 2, 4, 8, 16), each(0, 2, 3, 4, 6), each(0, 1))
  file = file_of(1, 1, [u8(depth), u8(color_type), u8(is_interlaced)], [0, 0, 0, 0])
  expect may_replace(file) == (color_type == 0)
  expect may_replace(file[..26]) == (color_type == 0)
}

test "a color PNG whose header was damaged isn't taken for a gray one" (at: u8, byte: u8) {
  var file = file_of(1, 1, [8, 2, 0], "\0abc")
  file[Int(at) % 33] = byte
  expect not may_replace(file)
  file[25] = 0
  expect not may_replace(file)
}

test "any binary PGM may be replaced" {
  expect may_replace(each("P5 1 1 255\na", "P5\r\n1\t1\r\n65535\nab", "P5# scan\n9 9 15\n"))
  expect may_replace("P5\n#{"long ".repeat(2000)}\n1 1 255\na")
}

test "no other Netpbm picture may be replaced, and no text, even one that starts like a PGM" {
  expect not may_replace(each("", "P6 1 1 255\naaa", "P6\n1", "P2 1 1 255\n0", "P4 8 1\na"))
  expect not may_replace(
    each("P5", "P5 is the room", "P5 2027\n", "P5\n# Order 40 copies\n", "P512 30 40 boxes")
  )
  expect not may_replace("P5\n{" ".repeat(5000)}Order 40 copies")
}

test "a file that can't be read may not be replaced" {
  expect may_replace("P5 1 1 255\na")
  file_details.chmod("a", 0o200)
  expect is_free_or_gray("a") fails CantRead { .. }
}

test "a folder, a pipe or a link may not be replaced" {
  Fs.files["gray"] = copy "P5 1 1 255\na".bytes
  io.make_folders("folder")
  file_details.make_pipe("pipe", 0o600)
  file_details.make_symlink("gray", "link")
  file_details.make_symlink("nowhere", "broken")
  expect not is_free_or_gray("./{each("folder", "pipe", "link", "broken")}")
}

test "a failing disk never lets a color picture through" {
  Fs.files["a"] = file_of(1, 1, [8, 2, 0], "\0abc")
  simulate(() => {
    is_allowed = is_free_or_gray("a") catch _ { return }
    expect not is_allowed
  })
}
