// Finds what repeats in filtered rows. A drawing's are long runs of one byte, with short edges
// between them that often recur in the next row or the next letter.
import masks
import cpu/simd512
import ./deflate_rules { Step, distance_bases, distance_extras, spell }

pub const min_length = 3
const max_length = 258
const max_distance = 32_768

// One of DEFLATE's symbols for a length or a distance, which `extra_size` more bits add to.
pub data RangeCode { base: Int, extra_size: Int }

pub const length_codes = range_codes(28, min_length, 4) + [RangeCode { base: 258, extra_size: 0 }]
pub const distance_codes = range_codes(30, 1, 2)

fn range_codes(count: Int, first: Int, per_size: Int) -> List<RangeCode> {
  var base = first
  List.filled_by(count, i => {
    code = RangeCode { base, extra_size: max(i / per_size - 1, 0) }
    base += 1 << code.extra_size
    code
  })
}

// A byte, or a repeat of earlier ones. From the lowest bit, it has the three parts below.
pub type Token { parts: u32 }
  claim if @parts & 511 < 256 {
    @parts >> 9 == 31
  } else {
    @parts >> 9 & 31 < 30 and @parts >> 14 < 1 << distance_extras[@parts >> 9 & 31]
  }

// What a reader takes it for.
pub spec fn Token.step(self) -> Step {
  if @head() < 256 { return :literal(u8(@head())) }
  :repeat(@head() - 253, distance_bases[@distance_symbol()] + Int(@distance_extra()))
}

pub spec fn steps(tokens: [Token]) -> [Step] { tokens.map(token => token.step()) }

// Whether `tokens` are `earlier` and then some that make the first `end` bytes of `data`.
pub spec fn go_on(earlier: [Token], tokens: [Token], data: [u8], end: Int) -> Bool {
  earlier.is_prefix_of(tokens) and spell(steps(tokens[earlier.size..]), data, end)
}

proof fn one_more(earlier: [Token], tokens: [Token], data: [u8], at: Int, token: Token) {
  require go_on(earlier, tokens, data, at), token.step().makes(data, at)
  claim go_on(earlier, tokens + [token], data, at + token.step().size())
}

// The byte, or from 256 on the repeat's length.
pub inline fn Token.head(self) -> Int { @parts & 511 }

// A position in `distance_codes`, or past their end for a byte.
pub inline fn Token.distance_symbol(self) -> Int { @parts >> 9 & 31 }

pub inline fn Token.distance_extra(self) -> u64 { @parts >> 14 }

inline fn Token.of_byte(byte: u8) -> Token {
  claim result.step() == :literal(byte)

  Token { parts: u32(byte) | 31 << 9 }
}

type Length = Int where min_length <= it <= max_length
type Distance = Int where 1 <= it <= max_distance

inline fn Token.of_repeat(length: Length, distance: Distance) -> Token {
  claim result.step() == :repeat(length, distance)

  beyond = distance - 1
  extra_size = (beyond | 2).bit_width() - 2
  symbol = 2 * extra_size + (beyond >> extra_size)
  extra = beyond & ((1 << extra_size) - 1)
  prove 0 <= extra_size <= 13
  prove 0 <= symbol < 30
      and distance_extras[symbol] == extra_size
      and distance_bases[symbol] + extra == distance
      and 0 <= extra < 1 << extra_size by {
    cases extra_size
  }

  Token { parts: u32.wrap((256 + length - min_length) | symbol << 9 | extra << 14) }
}

const slot_bits = 12

// Has the low bits of where each group of four bytes was last seen. It's only a guess, so what's
// left from earlier data does no harm.
pub type RepeatFinder { seen: [u16; 1 << slot_bits] }

pub fn RepeatFinder.new() -> RepeatFinder { RepeatFinder { seen: [0; 1 << slot_bits] } }

// A search reads this far ahead, so the last bytes are left to `tokenize_runs`.
const margin = 320

pub simd fn RepeatFinder.tokenize(edit self, data: [u8], edit tokens: List<Token>) {
  claim go_on(old tokens, tokens, data, data.size)

  simd512.enable()
  if data.is_empty() { return }

  tokens.push(Token.of_byte(data[0]))
  var at: Size = 1
  while at + margin <= data.size {
    invariant 1 <= at <= data.size and go_on(old tokens, tokens, data, at)

    ahead = data.load_le32(at)
    var distance = 1
    if ahead != data.load_le32(at - 1) {
      edit seen = @seen[Int((ahead *% 0x9e37_79b1) >> (32 - slot_bits))]
      distance = u16.wrap(at) -% seen
      seen = u16.wrap(at)
      if not (1 <= distance <= min(at, max_distance)) or data.load_le32(at - distance) != ahead {
        tokens.push(Token.of_byte(u8.wrap(ahead)))
        at += 1
        continue
      }
    }

    length = shared_length(data[at - distance..][..margin], data[at..][..margin])
    proof if length >= min_length {
      one_more(old tokens, tokens, data, at, Token.of_repeat(length, distance))
    }

    tokens.push(Token.of_repeat(length, distance))
    at += length
  }

  tokenize_runs(data, at, edit tokens, proof_only(old tokens))
}

inline fn shared_length(earlier: [u8], later: [u8]) -> Int {
  require earlier.size == margin, later.size == margin
  claim 0 <= result <= max_length and every i in 0..result { earlier[i] == later[i] }

  for start in 0..margin by 64 {
    differences = masks.bitmask_x64(k => earlier[start + k] != later[start + k])
    if differences != 0 {
      return min(start + masks.first_set_bit(differences), max_length)
    }
  }

  max_length
}

fn tokenize_runs(
  data: [u8],
  start: Size,
  edit tokens: List<Token>,
  earlier: ProofOnly<List<Token>>,
) {
  proved require 1 <= start <= data.size and go_on(earlier, tokens, data, start)
  claim go_on(earlier, tokens, data, data.size)

  var at = start
  while at < data.size {
    ahead = data[at..].first_items(max_length)
    length = ahead.find_where(byte => byte != data[at - 1]) else ahead.size
    if length >= min_length {
      proof one_more(earlier, tokens, data, at, Token.of_repeat(length, 1))
      tokens.push(Token.of_repeat(length, 1))
      at += length
    } else {
      proof one_more(earlier, tokens, data, at, Token.of_byte(data[at]))
      tokens.push(Token.of_byte(data[at]))
      at += 1
    }
  }
}
