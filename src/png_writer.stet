// Writes a gray PNG a row at a time.
import crc
import masks
import cpu/simd512
import ./deflate { Deflater }
import ./exif
import ./picture { Sheet }
import ./png
import ./filters
import ./png_rules { GrayPng, are_filtered, byte, gray_opening, is_gray_png, is_undone, joined }

// Rows are compressed once there are this many bytes of them.
const batch_bytes = 256 << 10

const up_filter = 2
const average_filter = 3

// The file is kept in pieces, so that no long list has to grow. `rows` has the filtered rows that
// are waiting, up to `waiting`. `grays` are all the rows so far, and `lines` are those rows
// filtered. `bodies` are those of the data chunks in `pieces`.
pub type PngWriter {
  pub readonly sheet: Sheet,
  pub readonly grays: ProofOnly<List<List<u8>>> = proof_only([]),
  lines: ProofOnly<List<List<u8>>> = proof_only([]),
  bodies: ProofOnly<List<List<u8>>> = proof_only([]),
  pieces: List<List<u8>>,
  deflater: Deflater,
  above: List<u8>,
  rows: List<u8> = [],
  waiting: Size = 0,
}
  claim @above.size == @sheet.width
    and every at in 0..@above.size { @above[at] == byte(@grays.last() else [], at) }
  claim are_filtered(@lines, @grays, 1)
  claim @waiting <= @rows.size and @deflater.input + @rows[..@waiting] == joined(@lines)
  claim joined(@pieces) == gray_opening(@sheet, @bodies) and joined(@bodies) == @deflater.drained()

pub fn PngWriter.new(sheet: Sheet) -> PngWriter {
  claim result.sheet == sheet and result.grays.is_empty()

  var start = concat([png.signature])

  // The last five bytes say: 8 bits, gray, the standard compression and filters, not interlaced.
  header = concat([u32(sheet.width).be_bytes(), u32(sheet.height).be_bytes(), [8, 0, 0, 0, 0]])
  prove header
    == big_endian_bytes(sheet.width, 4) + big_endian_bytes(sheet.height, 4) + [8, 0, 0, 0, 0]
  start.append(chunk("IHDR", header))
  if sheet.resolution is some(resolution) { start.append(chunk("pHYs", resolution)) }
  if sheet.orientation is some(turn) { start.append(chunk("eXIf", exif.with_only(turn))) }
  prove start == gray_opening(sheet, [])
  PngWriter { sheet, pieces: [start], deflater: Deflater(), above: List.filled(sheet.width, u8(0)) }
}

pub fn PngWriter.add_row(edit self, grays: [u8]) {
  require grays.size == @sheet.width
  claim @grays == old @grays + [grays] and @sheet == old @sheet

  end = @waiting + 1 + grays.size
  @rows.grow_to(end, 0)
  @rows[@waiting] = filter(grays, @above, edit @rows[@waiting + 1..end])
  spec line = @rows[@waiting..end]
  prove @rows[..end] == (old @rows)[..@waiting] + line
  @lines = proof_only(@lines + [line])
  @grays = proof_only(@grays + [grays])
  @above.copy_from(grays)
  @waiting = end
  if @waiting >= batch_bytes {
    @compress()
    @add_data_chunk()
  }
}

// Returns the whole file.
pub fn PngWriter.finish(take self) -> List<List<u8>> {
  claim is_gray_png(joined(result), (old self).sheet, (old self).grays)

  @compress()
  PngWriter { sheet, grays, lines, bodies, pieces, deflater, .. } = take self
  spec (drained, input) = (deflater.drained(), deflater.input)
  rest = deflater.finish()
  proof png_rules.one_more_chunk(sheet, bodies, rest)
  prove joined(bodies + [rest]) == drained + rest and joined(lines) == input
  file = pieces + [chunk("IDAT", rest), chunk("IEND", [])]
  prove joined(file) == gray_opening(sheet, bodies + [rest]) + png_rules.chunk("IEND", [])
  prove GrayPng { bodies: bodies + [rest], lines }.explains(joined(file), sheet, grays)
  file
}

fn PngWriter.compress(edit self) {
  claim @waiting == 0 and @sheet == old @sheet and @grays == old @grays

  @deflater.add(@rows[..@waiting])
  @waiting = 0
}

fn PngWriter.add_data_chunk(edit self) {
  ready = @deflater.ready()
  if ready.is_empty() { return }

  @pieces.push(chunk("IDAT", ready))
  proof png_rules.one_more_chunk(@sheet, @bodies, ready)
  @bodies = proof_only(@bodies + [ready])
  @deflater.drain()
}

// Writes how `row` differs from what a filter predicts, and returns that filter's number.
simd fn filter(row: [u8], above: [u8], edit errors: [u8]) -> u8 {
  require above.size == row.size, errors.size == row.size
  claim result <= 4 and is_undone(result, errors, above, row, 1, row.size)

  simd512.enable()
  if changes_in_runs(row, above) {
    for x in 0..row.size { errors[x] = row[x] -% above[x] }
    return up_filter
  }

  // Two neighbors' average has less noise than one of them.
  errors[0] = row[0] -% above[0] / 2
  for x in 1..row.size { errors[x] = row[x] -% filters.average(row[x - 1], above[x]) }
  average_filter
}

// Whether at least half of a sample of the pixels differ from the one above just as the next does.
inline fn changes_in_runs(row: [u8], above: [u8]) -> Bool {
  require above.size == row.size

  var balance = 0
  for at in 0..row.size - 64 by 256 {
    alike =
      masks.bitmask_x64(k => row[at + k] -% above[at + k] == row[at + k + 1] -% above[at + k + 1])
    balance += alike.count_ones() - 32
  }

  balance >= 0
}

pub fn chunk(kind: Str, body: [u8]) -> List<u8> {
  claim result == png_rules.chunk(kind, body)

  var bytes = List<u8>()
  bytes.reserve_exact(body.size + 12)
  bytes.put_be32(u32(body.size))
  bytes.extend(kind)
  bytes.extend(body)
  checksum = crc.crc32(0, bytes[4..])
  bytes.put_be32(checksum)
  bytes
}
