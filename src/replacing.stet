// Which files a gray page may replace.
import file_details
import io
import ./netpbm
import ./png
import ./rules { was_seen_free_or_gray }

// This much of a file holds any header but a PGM's with very long comments.
const usual_header_room = 4096

// There's a file, but no telling what it holds.
pub data CantRead { cause: io.Error }

// A link is never replaced, and a save wouldn't follow it.
pub fn is_free_or_gray(path: Path) -> Bool {
  claim if succeeds and result { was_seen_free_or_gray(path) }

  found = file_details.metadata(path, follow: false) else return true
  if found.kind is not :file { return false }

  start = read_start(path) catch e { fail CantRead { cause: e } }
  png.says_gray(start) or netpbm.says_gray(start)
}

// Reads as far as the end of the header at least, or else the whole file.
fn read_start(path: Path) -> List<u8> {
  file = io.open(path)
  size = file.size()
  start = file.read_exact(0, min(size, usual_header_room)) else fail file.error(:changed)
  if not netpbm.ends_in_header(start) { return start }
  file.read_exact(0, size) else fail file.error(:changed)
}
