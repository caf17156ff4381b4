// A scan's grain never repeats, so it's quicker and no larger to code each byte by itself.
import ./huffman { BitWriter, Bits, bits }

// A code and its size fit in 16 bits, and four codes fit in one Bits.
pub const max_code_size = 12

const probes = 256
const probe_slot_bits = 9

// Whether few of a sample of `data`'s words are alike.
pub fn is_grainy(data: [u8]) -> Bool {
  if data.size < 8 * probes { return false }

  var seen = [u64(0); 1 << probe_slot_bits], repeats = 0
  for i in 0..probes {
    word = data.load_le64(i * (data.size / probes))
    edit slot = seen[Int((word *% 0x9e37_79b9_7f4a_7c15) >> (64 - probe_slot_bits))]
    repeats += Int(slot == word)
    slot = word
  }

  3 * repeats < probes
}

// It's prime, so that the samples don't keep to a few of the page's columns.
const sample_step = 53

// Roughly how common each byte is. None has a count of 0, since the sample may have missed it.
pub fn sampled_counts(data: [u8]) -> [u32; 256] {
  var counts = [u32(1); 256]
  for at in 0..data.size by sample_step { counts[Int(data[at])] += 1 }
  counts
}

const block_size = 64
const blocks_per_batch = 32

// A byte for each byte, in four parts that a vector shuffle can read.
type Table = [[u8; 64]; 4]

// Writes `codes[byte]` for each byte of `data`.
pub simd fn write_bytes(edit out: BitWriter, data: [u8], codes: [Bits]) {
  var lows: Table = [[0; 64]; 4], highs: Table = [[0; 64]; 4]
  for byte, code in codes[..256] {
    sized = u16(huffman.value_of(code)) | u16(huffman.size_of(code)) << max_code_size
    (lows[byte / 64][byte % 64], highs[byte / 64][byte % 64]) = (u8.wrap(sized), u8(sized >> 8))
  }

  whole_size = data.size / block_size * block_size
  var coded = [u64(0); 16 * blocks_per_batch]
  for batch in data[..whole_size].chunks(block_size * blocks_per_batch) {
    var count: Size = 0
    for i in 0..batch.size / block_size {
      count += code_block(batch.chunk(i, block_size), lows, highs, edit coded[count..count + 16])
    }

    out.add(coded[..count])
  }

  out.add(data[whole_size..].map(byte => codes[Int(byte)]))
}

// Joins the block's codes in eights, or in fours if some eight are too long, and returns how many
// Bits that made.
inline fn code_block(block: [u8], lows: Table, highs: Table, edit coded: [Bits]) -> Int {
  require block.size == block_size, coded.size == 16

  var bytes = [u8(0); block_size], singles = [u16(0); block_size]
  for k in 0..block_size { bytes[k] = block[k] }
  (low, high) = (look_up(lows, bytes), look_up(highs, bytes))
  for k in 0..block_size { singles[k] = u16(low[k]) | u16(high[k]) << 8 }

  var twos = [u32(0); 32], two_sizes = [u32(0); 32]
  for k in 0..32 {
    both = u32(singles[2 * k]) | u32(singles[2 * k + 1]) << 16
    first_size = both >> 12 & 15
    twos[k] = (both & 0xfff) | (both >> 16 & 0xfff) <<% Int(first_size)
    two_sizes[k] = first_size +% (both >> 28)
  }

  var fours = [u64(0); 16], four_sizes = [u64(0); 16]
  for k in 0..16 {
    both = u64(twos[2 * k]) | u64(twos[2 * k + 1]) << 32
    sizes = u64(two_sizes[2 * k]) | u64(two_sizes[2 * k + 1]) << 32
    fours[k] = (both & 0xffff_ffff) | (both >> 32) <<% Int(sizes & 63)
    four_sizes[k] = (sizes & 63) +% (sizes >> 32)
  }

  var eight_sizes = [u64(0); 8]
  for k in 0..8 { eight_sizes[k] = four_sizes[2 * k] +% four_sizes[2 * k + 1] }
  var too_long: u8 = 0
  for k in 0..8 {
    too_long |= if eight_sizes[k] > huffman.max_bits_size { u8(1) << k } else { 0 }
  }

  if too_long != 0 {
    for k in 0..16 { coded[k] = bits(fours[k], four_sizes[k]) }
    return 16
  }

  for k in 0..8 {
    eight = fours[2 * k] | fours[2 * k + 1] <<% Int(four_sizes[2 * k] & 63)
    coded[k] = bits(eight, eight_sizes[k])
  }

  8
}

inline fn look_up(table: Table, bytes: [u8; block_size]) -> [u8; block_size] {
  var found = [u8(0); block_size]
  for k in 0..block_size {
    at = Int(bytes[k] & 63)
    low = if bytes[k] & 64 == 0 { table[0][at] } else { table[1][at] }
    high = if bytes[k] & 64 == 0 { table[2][at] } else { table[3][at] }
    found[k] = if bytes[k] < 128 { low } else { high }
  }

  found
}
