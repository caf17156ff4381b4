import random

fn written(write: fn(edit BitWriter)) -> List<u8> {
  var out = BitWriter()
  write(edit out)
  out.fill_byte()
  copy out.ready()
}

test "the vector loop writes each byte's code" (seed: u32, size: u8, rarity: u8) {
  var rng = random.new(seed)
  data = List.filled_by(11 * Int(size), _ => {
    u8(rng.below(if rng.below(Int(rarity) % 8 + 1) == 0 { 256 } else { 4 }))
  })

  counts = List.filled_by(256, byte => if byte < 4 { u32(5000) } else { 1 + u32(rng.below(9)) })
  codes = huffman.codes_for(counts, max_code_size)
  expect written((edit out) => write_bytes(edit out, data, codes))
    == written((edit out) => out.add(data.map(byte => codes[Int(byte)])))
}

test "noise is told from blank paper and from a pattern" {
  var rng = random.new(1)
  expect is_noisy(List.filled_by(9000, _ => u8(rng.below(5))))
  expect not is_noisy(List.filled(9000, u8(0)))
  expect not is_noisy(List.filled_by(9000, i => u8(i % 13)))
}
