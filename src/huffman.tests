test "the example in RFC 1951" {
  expect canonical([3, 3, 3, 3, 3, 2, 4, 4]).map(code => value_of(code))
    == [0b010, 0b110, 0b001, 0b101, 0b011, 0b00, 0b0111, 0b1111]
}

test "commoner symbols get shorter codes" {
  expect codes_for([1, 8, 0, 2, 4], 15).map(code => size_of(code)) == [3, 1, 0, 3, 2]
}

test "a code has no gaps, and keeps to its limit however lopsided the counts are" (
  powers: [u8; 30],
  used: u32,
) {
  counts = List.filled_by(30, i => (used >> i & 1) << Int(powers[i] % 32))
  for limit in [5, 6, 12, 15] {
    sizes = codes_for(counts, limit).map(code => size_of(code))
    for i, size in sizes { expect size <= limit and (size > 0 or counts[i] == 0) }
    expect sizes.sum(size => if size == 0 { 0 } else { 1 << (limit - size) }) == 1 << limit
  }
}

test "bits are packed from the low end of each byte" {
  var writer = BitWriter(), written = List<u8>()
  writer.add([bits(0b101, 3), join(bits(1, 6), bits(3, 2))])
  written.extend(writer.ready())
  writer.drain()
  writer.add([bits(1 << 55, 56)])
  writer.fill_byte()
  written.extend(writer.ready())
  expect written == [0b1101, 0b110, 0, 0, 0, 0, 0, 0, 0b100]
}
