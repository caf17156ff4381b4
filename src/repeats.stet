// Finds what repeats in filtered rows. A drawing's are long runs of one byte, with short edges
// between them that often recur in the next row or the next letter.
import masks
import cpu/simd512

pub const min_length = 3
const max_length = 258
const max_distance = 32_768

// One of DEFLATE's symbols for a length or a distance, which `extra_size` more bits add to.
pub data RangeCode { base: Int, extra_size: Int }

pub const length_codes = range_codes(28, min_length, 4) + [RangeCode { base: 258, extra_size: 0 }]
pub const distance_codes = range_codes(30, 1, 2)

fn range_codes(count: Int, first: Int, per_size: Int) -> List<RangeCode> {
  var base = first
  List.filled_by(count, i => {
    code = RangeCode { base, extra_size: max(i / per_size - 1, 0) }
    base += 1 << code.extra_size
    code
  })
}

// A byte, or a repeat of earlier ones. From the lowest bit, it has the three parts below.
pub type Token { parts: u32 }

// The byte, or from 256 on the repeat's length.
pub inline fn Token.head(self) -> Int { @parts & 511 }

// A position in `distance_codes`, or past their end for a byte.
pub inline fn Token.distance_symbol(self) -> Int { @parts >> 9 & 31 }

pub inline fn Token.distance_extra(self) -> u64 { @parts >> 14 }

inline fn Token.of_byte(byte: u8) -> Token { Token { parts: u32(byte) | 31 << 9 } }

type Length = Int where min_length <= it <= max_length
type Distance = Int where 1 <= it <= max_distance

inline fn Token.of_repeat(length: Length, distance: Distance) -> Token {
  beyond = distance - 1
  extra_size = (beyond | 2).bit_width() - 2
  symbol = 2 * extra_size + (beyond >> extra_size)
  extra = beyond & ((1 << extra_size) - 1)
  Token { parts: u32.wrap((256 + length - min_length) | symbol << 9 | extra << 14) }
}

const slot_bits = 12

// Has the low bits of where each group of four bytes was last seen. It's only a guess, so what's
// left from earlier data does no harm.
pub type RepeatFinder { seen: [u16; 1 << slot_bits] }

pub fn RepeatFinder.new() -> RepeatFinder { RepeatFinder { seen: [0; 1 << slot_bits] } }

// A search reads this far ahead, so the last bytes are left to `tokenize_runs`.
const margin = 320

pub simd fn RepeatFinder.tokenize(edit self, data: [u8], edit tokens: List<Token>) {
  simd512.enable()
  if data.is_empty() { return }

  tokens.push(Token.of_byte(data[0]))
  var at: Size = 1
  while at + margin <= data.size {
    ahead = data.load_le32(at)
    var distance = 1
    if ahead != data.load_le32(at - 1) {
      edit seen = @seen[Int((ahead *% 0x9e37_79b1) >> (32 - slot_bits))]
      distance = u16.wrap(at) -% seen
      seen = u16.wrap(at)
      if not (1 <= distance <= min(at, max_distance)) or data.load_le32(at - distance) != ahead {
        tokens.push(Token.of_byte(u8.wrap(ahead)))
        at += 1
        continue
      }
    }

    length = shared_length(data[at - distance..][..margin], data[at..][..margin])
    tokens.push(Token.of_repeat(length, distance))
    at += length
  }

  tokenize_runs(data, at, edit tokens)
}

inline fn shared_length(earlier: [u8], later: [u8]) -> Int {
  require earlier.size == margin, later.size == margin

  for start in 0..margin by 64 {
    differences = masks.bitmask_x64(k => earlier[start + k] != later[start + k])
    if differences != 0 {
      return min(start + masks.first_set_bit(differences), max_length)
    }
  }

  max_length
}

fn tokenize_runs(data: [u8], start: Size, edit tokens: List<Token>) {
  var at = start
  while at < data.size {
    ahead = data[at..].first_items(max_length)
    length = ahead.find_where(byte => byte != data[at - 1]) else ahead.size
    if length >= min_length {
      tokens.push(Token.of_repeat(length, 1))
      at += length
    } else {
      tokens.push(Token.of_byte(data[at]))
      at += 1
    }
  }
}
