// Lemmas about fields of bits.
part of huffman

pub proof fn a_field_is_held(value: u64, size: u64) {
  require size <= max_bits_size, value >> Int(size) == 0
  claim size_of(bits(value, size)) == size and holds(bits(value, size), field(value, Int(size)))

  prove value_of(bits(value, size)) == value and size_of(bits(value, size)) == size by bits
}

// Shifting one field past another and merging them puts their bits in a row.
pub proof fn fields_join(first: u64, first_size: Int, second: u64, second_size: Int) {
  require 0 <= first_size, 0 <= second_size, first_size + second_size < 64
  require first >> first_size == 0, second >> second_size == 0

  spec both = first | second <<% first_size
  claim both >> (first_size + second_size) == 0
  claim field(both, first_size + second_size)
    == field(first, first_size) + field(second, second_size)

  prove every k in 0..64 {
    has_bit(both, k)
      == if k < first_size { has_bit(first, k) } else { has_bit(second, k - first_size) }
  }
}

proof fn parts_add_up(a: u64, b: u64, a_size: u64, b_size: u64) {
  require a & b == 0, (a | b) >> max_bits_size == 0, a_size <= 56, b_size <= 56
  claim bits(a, a_size) +% b +% (b_size <<% max_bits_size) == bits(a | b, a_size +% b_size) by bits
}

proof fn joining_adds(first: Bits, second: Bits, sum: Bits) {
  require can_join(first, second)
  require sum
    == first +% (value_of(second) <<% (size_of(first) & 63)) +% (second ^ value_of(second))

  spec size = size_of(first) + size_of(second)
  claim size_of(sum) == size and holds(sum, spelled(first) + spelled(second))

  moved = value_of(second) <<% size_of(first)
  fields_join(value_of(first), size_of(first), value_of(second), size_of(second))
  a_field_is_held(value_of(first) | moved, u64(size))
  prove first == bits(value_of(first), u64(size_of(first))) by bits
  parts_add_up(value_of(first), moved, u64(size_of(first)), u64(size_of(second)))
  prove second ^ value_of(second) == u64(size_of(second)) <<% max_bits_size by bits
}

proof fn whole_bytes_come_off(word: u64, count: Int, stored: [u8]) {
  require 0 <= count < 64, word >> count == 0, stored.size == count / 8
  require every i, byte in stored { byte == u8.wrap(word >> (8 * i)) }

  spec rest = word >> (count & 56)
  claim rest >> (count & 7) == 0
  claim bits_in(stored) + field(rest, count & 7) == field(word, count)
}

pub proof fn whole_bytes_are_ready(out: BitWriter) {
  require out.written().size % 8 == 0
  claim out.written() == bits_in(out.drained + out.ready())
}
