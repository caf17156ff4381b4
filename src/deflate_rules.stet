// What the claims mean by compressed data, as RFC 1951 gives it. None of this is compiled.

// A byte, or a copy of `length` bytes from `distance` back.
pub spec type Step = literal(u8) | repeat(length: Int, distance: Int)

pub spec fn Step.size(self) -> Int {
  match self {
    :literal(_) => 1
    :repeat(length, _) => length
  }
}

// Whether the step makes the bytes of `data` from `at` on, out of the earlier ones.
pub spec fn Step.makes(self, data: [u8], at: Int) -> Bool {
  0 <= at and at + @size() <= data.size and match self {
    :literal(byte) => data[at] == byte
    :repeat(length, distance) => 3 <= length <= 258
      and 1 <= distance <= min(at, 32_768)
      and every i in at..at + length { data[i] == data[i - distance] }
  }
}

// Whether a reader that follows the steps gets the first `end` bytes of `data`.
pub spec fn spell(steps: [Step], data: [u8], end: Int) -> Bool {
  last = steps.last() else return end == 0
  last.makes(data, end - last.size()) and spell(steps[..steps.size - 1], data, end - last.size())
}

pub proof fn more_data_changes_nothing(steps: [Step], data: [u8], end: Int, more: [u8]) {
  require spell(steps, data, end)
  claim spell(steps, data + more, end)

  if steps.last() is some(last) {
    more_data_changes_nothing(steps[..steps.size - 1], data, end - last.size(), more)
  }
}

pub proof fn spellings_join(first: [Step], data: [u8], second: [Step], more: [u8], end: Int) {
  require spell(first, data, data.size), spell(second, more, end)
  claim spell(first + second, data + more, data.size + end)

  if second.last() is some(last) {
    spellings_join(first, data, second[..second.size - 1], more, end - last.size())
  } else {
    more_data_changes_nothing(first, data, data.size, more)
  }
}

// The tables of section 3.2.5.
pub const length_bases: [Int; 29] = [
  3, 4, 5, 6, 7, 8, 9, 10, 11, 13, 15, 17, 19, 23, 27, 31, 35, 43, 51, 59, 67, 83, 99, 115, 131,
  163, 195, 227, 258,
]

pub const length_extras: [Int; 29] = [
  0, 0, 0, 0, 0, 0, 0, 0, 1, 1, 1, 1, 2, 2, 2, 2, 3, 3, 3, 3, 4, 4, 4, 4, 5, 5, 5, 5, 0,
]

pub const distance_bases: [Int; 30] = [
  1, 2, 3, 4, 5, 7, 9, 13, 17, 25, 33, 49, 65, 97, 129, 193, 257, 385, 513, 769, 1025, 1537, 2049,
  3073, 4097, 6145, 8193, 12_289, 16_385, 24_577,
]

pub const distance_extras: [Int; 30] = [
  0, 0, 0, 0, 1, 1, 2, 2, 3, 3, 4, 4, 5, 5, 6, 6, 7, 7, 8, 8, 9, 9, 10, 10, 11, 11, 12, 12, 13, 13,
]

// A number as a field of `count` bits, lowest first.
pub spec fn field(value: u64, count: Int) -> [Bool] {
  claim result.size == max(count, 0) and every k, bit in result { bit == has_bit(value, k) }

  range_list(0, count).map(k => has_bit(value, k))
}

// Each byte's lowest bit comes first.
pub spec fn bits_in(bytes: [u8]) -> [Bool] {
  claim result.size == 8 * bytes.size
    and every at, bit in result { bit == has_bit(bytes[at / 8], at % 8) }

  range_list(0, 8 * bytes.size).map(at => has_bit(bytes[at / 8], at % 8))
}

pub proof fn bytes_join(first: [u8], second: [u8]) {
  claim bits_in(first + second) == bits_in(first) + bits_in(second)
}

// The first code that has `size` bits, where `sizes` has each symbol's size, or 0 (section 3.2.2).
pub spec fn first_code(sizes: [Int], size: Int) -> Int {
  claim result >= 0

  if size <= 1 { 0 } else { 2 * (first_code(sizes, size - 1) + sizes.count_of(size - 1)) }
}

// Whether the codes just use up all the strings of bits. Then none is the start of another.
pub spec fn is_complete(sizes: [Int]) -> Bool {
  (every size in sizes { 0 <= size <= 15 }) and first_code(sizes, 16) == 1 << 16
}

pub spec fn has_code(sizes: [Int], symbol: Int) -> Bool {
  0 <= symbol < sizes.size and sizes[symbol] > 0
}

// A symbol's code, which is sent from its highest bit.
pub spec fn code(sizes: [Int], symbol: Int) -> [Bool] {
  if not has_code(sizes, symbol) { return [] }
  size = sizes[symbol]
  field(u64.wrap(first_code(sizes, size) + sizes[..symbol].count_of(size)), size).reversed()
}

// The position of the range that `number` is in.
pub spec fn range_of(number: Int, bases: [Int]) -> Int {
  claim 0 <= result < max(bases.size, 1)

  last = bases.size - 1
  if last <= 0 { 0 } else if bases[last] <= number { last } else { range_of(number, bases[..last]) }
}

// A block with codes of its own, whose sizes it gives.
pub spec data Block { sizes: List<Int>, distance_sizes: List<Int>, steps: List<Step> }

pub spec fn Step.has_codes(self, sizes: [Int], distance_sizes: [Int]) -> Bool {
  match self {
    :literal(byte) => has_code(sizes, byte)
    :repeat(length, distance) => has_code(sizes, 257 + range_of(length, length_bases))
      and has_code(distance_sizes, range_of(distance, distance_bases))
  }
}

pub spec fn Step.bits(self, sizes: [Int], distance_sizes: [Int]) -> [Bool] {
  match self {
    :literal(byte) => code(sizes, byte)
    :repeat(length, distance) => {
      (i, j) = (range_of(length, length_bases), range_of(distance, distance_bases))
      code(sizes, 257 + i)
        + field(u64.wrap(length - length_bases[i]), length_extras[i])
        + code(distance_sizes, j)
        + field(u64.wrap(distance - distance_bases[j]), distance_extras[j])
    }
  }
}

pub spec fn Block.is_valid(self) -> Bool {
  257 <= @sizes.size <= 286
    and 1 <= @distance_sizes.size <= 30
    and is_complete(@sizes)
    and is_complete(@distance_sizes)
    and has_code(@sizes, 256)
    and every step in @steps { step.has_codes(@sizes, @distance_sizes) }
}

// A header of section 3.2.7. It gives the sizes 16 to 18 no code, and the others one of four bits,
// which makes each of those its own code.
pub spec fn header(sizes: [Int], distance_sizes: [Int], is_last: Bool) -> [Bool] {
  field(u64(is_last), 1)
    + field(2, 2)
    + field(u64.wrap(sizes.size - 257), 5)
    + field(u64.wrap(distance_sizes.size - 1), 5)
    + field(15, 4)
    + range_list(0, 19).flat_map(i => field(if i < 3 { 0 } else { 4 }, 3))
    + (sizes + distance_sizes).flat_map(size => field(u64.wrap(size), 4).reversed())
}

pub spec fn Block.bits(self, is_last: Bool) -> [Bool] {
  header(@sizes, @distance_sizes, is_last)
    + @steps.flat_map(step => step.bits(@sizes, @distance_sizes))
    + code(@sizes, 256)
}

pub spec fn steps_in(blocks: [Block]) -> [Step] { blocks.flat_map(block => block.steps) }

// How a zlib stream begins (RFC 1950), if more is to follow these blocks.
pub spec fn opening(blocks: [Block]) -> [Bool] {
  field(0x78, 8) + field(1, 8) + blocks.flat_map(block => block.bits(false))
}

// Nothing is claimed of the checksum, which comes from a library.
pub spec data Zlib { blocks: List<Block>, last: Block, checksum: u32 }

// Whether `stream` is made of these parts, and they stand for `data`.
pub spec fn Zlib.explains(self, stream: [u8], data: [u8]) -> Bool {
  body = opening(@blocks) + @last.bits(true)
  bits_in(stream) == body + field(0, (8 - body.size % 8) % 8) + field(@checksum, 32)
    and (every block in @blocks { block.is_valid() })
    and @last.is_valid()
    and spell(steps_in(@blocks) + @last.steps, data, data.size)
}

pub spec fn compresses(stream: [u8], data: [u8]) -> Bool {
  opaque

  any parts: Zlib { parts.explains(stream, data) }
}
