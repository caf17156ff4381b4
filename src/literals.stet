// A scan's noise never repeats, so it's quicker and no larger to code each byte as a literal.
part proofs/literals

import ./deflate_rules { field }
import ./huffman { BitWriter, Bits, all_hold, bits, is_clean, size_of, spelled }

// A code and its size fit in 16 bits, and four codes fit in one Bits.
pub const max_code_size = 12

const probes = 256
const probe_slot_bits = 9

// Whether few of a sample of `data`'s words are alike.
pub fn is_noisy(data: [u8]) -> Bool {
  if data.size < 8 * probes { return false }

  var seen = [u64(0); 1 << probe_slot_bits], repeats = 0
  for i in 0..probes {
    word = data.load_le64(i * (data.size / probes))
    edit slot = seen[Int((word *% 0x9e37_79b9_7f4a_7c15) >> (64 - probe_slot_bits))]
    repeats += Int(slot == word)
    slot = word
  }

  3 * repeats < probes
}

// It's prime, so that the samples don't keep to a few of the page's columns.
const sample_step = 53

// Roughly how common each byte is. None has a count of 0, since the sample may have missed it.
pub fn sampled_counts(data: [u8]) -> [u32; 256] {
  claim every count in result { count > 0 }

  var counts = [u32(1); 256]
  for at in 0..data.size by sample_step { counts[Int(data[at])] += 1 }
  counts
}

const block_size = 64
const blocks_per_batch = 32
const batch_size = block_size * blocks_per_batch

// A byte for each byte, in four parts that a vector shuffle can read.
type Table = [[u8; 64]; 4]

pub spec fn code_of(byte: Int, codes: [Bits]) -> [Bool] { spelled(codes.get(byte) else 0) }

// The codes of the bytes, in a row.
pub spec fn coded_bytes(data: [u8], codes: [Bits]) -> [Bool] {
  data.flat_map(byte => code_of(byte, codes))
}

// Whether `value` has `size` bits, which are the codes of `count` bytes from `start`.
spec fn is_run(value: u64, size: Int, data: [u8], start: Int, count: Int, codes: [Bits]) -> Bool {
  0 <= start <= start + count <= data.size
    and 0 <= size <= min(max_code_size * count, 56)
    and value >> size == 0
    and field(value, size) == coded_bytes(data[start..start + count], codes)
}

// Whether the tables have the first `count` codes, each in 12 bits with its size above it.
spec fn tables_have(lows: Table, highs: Table, codes: [Bits], count: Int) -> Bool {
  count <= min(codes.size, 256) and every byte in 0..count {
    sized = u16(lows[byte / 64][byte % 64]) | u16(highs[byte / 64][byte % 64]) << 8
    sized & 0xfff == huffman.value_of(codes[byte])
      and sized >> 12 == size_of(codes[byte])
      and is_clean(codes[byte])
      and size_of(codes[byte]) <= max_code_size
  }
}

// Writes `codes[byte]` for each byte of `data`.
pub simd fn write_bytes(edit out: BitWriter, data: [u8], codes: [Bits]) {
  proved require every code in codes { is_clean(code) and size_of(code) <= max_code_size }
  claim out.written() == (old out).written() + coded_bytes(data, codes)
    and out.drained == old out.drained

  var lows: Table = [[0; 64]; 4], highs: Table = [[0; 64]; 4]
  for byte, code in codes[..256] {
    invariant tables_have(lows, highs, codes, byte)

    sized = u16(huffman.value_of(code)) | u16(size_of(code)) << max_code_size
    (lows[byte / 64][byte % 64], highs[byte / 64][byte % 64]) = (u8.wrap(sized), u8(sized >> 8))
  }

  whole_size = data.size / block_size * block_size
  var coded = [u64(0); 16 * blocks_per_batch]
  var start: Size = 0
  while start < whole_size {
    invariant start <= whole_size and start % block_size == 0
    invariant out.written() == (old out).written() + coded_bytes(data[..start], codes)

    batch = data[start..min(start + batch_size, whole_size)]
    var count: Size = 0
    for i in 0..batch.size / block_size {
      invariant count <= 16 * i
        and all_hold(coded[..count], coded_bytes(batch[..i * block_size], codes))

      spec (before, earlier) = (coded[..count], count)
      count += code_block(
        batch.chunk(i, block_size),
        lows,
        highs,
        edit coded[count..count + 16],
        proof_only(codes),
      )
      prove coded[..count] == before + coded[earlier..count]
      prove batch[..(i + 1) * block_size] == batch[..i * block_size] + batch.chunk(i, block_size)
    }

    prove data[..start + batch.size] == data[..start] + batch
    out.add(coded[..count])
    start += batch.size
  }

  rest = data[whole_size..].map(byte => codes[Int(byte)])
  proof flat_map_same(rest, code => spelled(code), data[whole_size..], byte => code_of(byte, codes))
  out.add(rest)
}

// Joins the block's codes in eights, or in fours if some eight are too long, and returns how many
// Bits that made.
inline fn code_block(
  block: [u8],
  lows: Table,
  highs: Table,
  edit coded: [Bits],
  codes: ProofOnly<List<Bits>>,
) -> Int {
  require block.size == block_size, coded.size == 16
  proved require tables_have(lows, highs, codes, 256)
  claim 0 <= result <= 16 and all_hold(coded[..result], coded_bytes(block, codes))

  var bytes = [u8(0); block_size], singles = [u16(0); block_size]
  for k in 0..block_size { bytes[k] = block[k] }
  (low, high) = (look_up(lows, bytes), look_up(highs, bytes))
  for k in 0..block_size { singles[k] = u16(low[k]) | u16(high[k]) << 8 }
  prove every k in 0..block_size {
    is_run(singles[k] & 0xfff, singles[k] >> 12, block, k, 1, codes)
  }

  var twos = [u32(0); 32], two_sizes = [u32(0); 32]
  for k in 0..32 {
    invariant every j in 0..k { is_run(twos[j], two_sizes[j], block, 2 * j, 2, codes) }

    both = u32(singles[2 * k]) | u32(singles[2 * k + 1]) << 16
    first_size = both >> 12 & 15
    twos[k] = (both & 0xfff) | (both >> 16 & 0xfff) <<% Int(first_size)
    two_sizes[k] = first_size +% (both >> 28)
    spec (a, b) = (singles[2 * k], singles[2 * k + 1])
    proof runs_join(a & 0xfff, a >> 12, b & 0xfff, b >> 12, block, 2 * k, 1, codes)
    prove twos[k] == u64(a & 0xfff) | u64(b & 0xfff) <<% Int(a >> 12)
      and two_sizes[k] == (a >> 12) + (b >> 12) by bits
  }

  var fours = [u64(0); 16], four_sizes = [u64(0); 16]
  for k in 0..16 {
    invariant every j in 0..k {
      is_run(fours[j], Int(four_sizes[j] & 63), block, 4 * j, 4, codes) and four_sizes[j] <= 48
    }

    both = u64(twos[2 * k]) | u64(twos[2 * k + 1]) << 32
    sizes = u64(two_sizes[2 * k]) | u64(two_sizes[2 * k + 1]) << 32
    fours[k] = (both & 0xffff_ffff) | (both >> 32) <<% Int(sizes & 63)
    four_sizes[k] = (sizes & 63) +% (sizes >> 32)
    spec (a, b, a_size, b_size) =
      (twos[2 * k], twos[2 * k + 1], two_sizes[2 * k], two_sizes[2 * k + 1])
    proof runs_join(a, a_size, b, b_size, block, 4 * k, 2, codes)
    prove both & 0xffff_ffff == a
      and both >> 32 == b
      and sizes & 63 == a_size
      and sizes >> 32 == b_size
  }

  var eight_sizes = [u64(0); 8]
  for k in 0..8 { eight_sizes[k] = four_sizes[2 * k] +% four_sizes[2 * k + 1] }
  var too_long: u8 = 0
  for k in 0..8 {
    invariant every j in 0..k { too_long != 0 or eight_sizes[j] <= huffman.max_bits_size }

    too_long |= if eight_sizes[k] > huffman.max_bits_size { u8(1) << k } else { 0 }
  }

  if too_long != 0 {
    for k in 0..16 {
      proof huffman.a_field_is_held(fours[k], four_sizes[k])
      coded[k] = bits(fours[k], four_sizes[k])
    }

    proof runs_make_a_block(coded, block, 4, codes)
    return 16
  }

  for k in 0..8 {
    proof runs_join(
      fours[2 * k],
      Int(four_sizes[2 * k]),
      fours[2 * k + 1],
      Int(four_sizes[2 * k + 1]),
      block,
      8 * k,
      4,
      codes,
    )
    eight = fours[2 * k] | fours[2 * k + 1] <<% Int(four_sizes[2 * k] & 63)
    proof huffman.a_field_is_held(eight, eight_sizes[k])
    coded[k] = bits(eight, eight_sizes[k])
  }

  proof runs_make_a_block(coded[..8], block, 8, codes)
  8
}

spec fn holds_run(run: Bits, data: [u8], start: Int, count: Int, codes: [Bits]) -> Bool {
  0 <= start <= start + count <= data.size
    and huffman.holds(run, coded_bytes(data[start..start + count], codes))
}

inline fn look_up(table: Table, bytes: [u8; block_size]) -> [u8; block_size] {
  claim every k, byte in bytes { result[k] == table[byte / 64][byte % 64] }

  var found = [u8(0); block_size]
  for k in 0..block_size {
    at = Int(bytes[k] & 63)
    low = if bytes[k] & 64 == 0 { table[0][at] } else { table[1][at] }
    high = if bytes[k] & 64 == 0 { table[2][at] } else { table[3][at] }
    found[k] = if bytes[k] < 128 { low } else { high }
  }

  found
}
