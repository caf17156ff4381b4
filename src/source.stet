// Reads a color page's file, a row at a time, as often as the book needs it.
import cli
import crc
import io
import ./file_reader { FileReader }
import ./netpbm
import ./picture { Picture, Sheet }
import ./png
import ./png_stream { PngStream }

// `name` is the path as the user wrote it.
pub type Source { pub readonly path: Path, pub readonly name: Text }

pub fn Source.new(file: cli.File) -> Source { Source { path: file.path(), name: file.text() } }

pub type SourceError =
  | not_a_file(name: Text)
  | changed(name: Text)
  | unreadable(name: Text, reason: picture.Unreadable)

pub fn SourceError.message(self) -> Text {
  match self {
    :not_a_file(name) => "{name} isn't an ordinary file"
    :changed(name) => "{name} changed after it was sampled"
    :unreadable(name, reason) => "can't read {name}: {reason.message}"
  }
}

// How a file was read. One that wasn't streamed had all of its pixels in memory at once.
pub data Reading { checksum: u32, is_streamed: Bool }

// Makes a value from the page's size by `start`, and has `add_row` add each row's RGB bytes to it.
// Given an `earlier` reading's checksum, it refuses a page that isn't the one that the conversion
// was chosen for.
pub fn Source.read<T: Owned>(
  self,
  earlier: u32?,
  start: fn(Sheet) -> T,
  add_row: fn(edit T, [u8]),
) -> (T, Reading) {
  @check_is_file()
  if take @stream(start, add_row) is some((made, checksum)) {
    @check(checksum, earlier)
    return (made, Reading { checksum, is_streamed: true })
  }

  file = io.read(@path)
  checksum = crc.crc32(0, file)
  @check(checksum, earlier)
  picture = @decode(file)
  var made = start(picture.sheet)
  for row in picture.rgb.chunks(3 * picture.sheet.width) { add_row(edit made, row) }
  (made, Reading { checksum, is_streamed: false })
}

// Is none if the file has to be read whole, which also reports any failure properly.
fn Source.stream<T: Owned>(self, start: fn(Sheet) -> T, add_row: fn(edit T, [u8])) -> (T, u32)? {
  {
    var stream = PngStream.open(@path), made = start(stream.sheet)
    checksum = stream.read_rows(row => add_row(edit made, row))
    some((made, checksum))
  } catch _ {
    none
  }
}

// Pages are read more than once, so a pipe or a device won't do.
fn Source.check_is_file(self) {
  stat = io.stat(@path) else fail io.error(@path, :missing)
  if stat.kind is not :file { fail SourceError.not_a_file(@name) }
}

pub fn Source.check_unchanged(self, earlier: u32) {
  @check_is_file()
  var reader = FileReader.open(@path)
  @check(reader.finish(), earlier)
}

fn Source.check(self, checksum: u32, earlier: u32?) {
  if earlier is some(expected) and checksum != expected { fail SourceError.changed(@name) }
}

fn Source.decode(self, file: [u8]) -> Picture {
  (if png.is_png(file) { png.decode(file) } else { netpbm.decode(file) }) catch reason {
    fail SourceError.unreadable(@name, reason)
  }
}
