// Reads a file from start to end through a small buffer, and keeps a checksum of what it has read.
import crc
import io

const max_buffer_size = 128 << 10

// `buffer[start..end]` hasn't been handed out yet, and the file goes on at `offset`.
pub type FileReader {
  file: io.File,
  buffer: List<u8>,
  start: Size = 0,
  end: Size = 0,
  offset: Size = 0,
  checksum: u32 = 0,
} where start <= end <= buffer.size

pub fn FileReader.open(path: Path) -> FileReader {
  file = io.open(path)
  buffer = List.filled(min(file.size() + 1, max_buffer_size), u8(0))
  FileReader { file, buffer }
}

// Passes on the next `size` bytes in pieces, and returns whether the file had that many.
pub fn FileReader.pass_on(edit self, size: Size, receive: fn([u8])) -> Bool {
  var left = size
  while left > 0 {
    if @start == @end and not @refill() { return false }
    part = min(left, @end - @start)
    receive(@buffer[@start..@start + part])
    @start += part
    left -= part
  }

  true
}

// Reads what's left, and returns the whole file's checksum.
pub fn FileReader.finish(edit self) -> u32 {
  while @refill() {}
  @checksum
}

fn FileReader.refill(edit self) -> Bool {
  size = @file.read_at(@offset, edit @buffer)
  (@start, @end) = (0, size)
  @offset += size
  @checksum = crc.crc32(@checksum, @buffer[..size])
  size > 0
}
