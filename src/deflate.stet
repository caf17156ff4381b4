// Compresses a gray page's filtered rows as a zlib stream (RFC 1950 and 1951). It knows what such
// rows look like, which makes it several times as fast on them as a general compressor.
import gzip
import ./grain
import ./huffman { BitWriter, Bits, bits, join }
import ./repeats { RepeatFinder, Token, distance_codes, length_codes }

const end_of_block = 256
const first_length_symbol = 257
const symbol_count = 286

// A block's codes take about 160 bytes, which is little beside this many tokens.
const tokens_per_block = 24_000

// `input` is all that it has been given.
pub type Deflater {
  pub readonly input: ProofOnly<List<u8>> = proof_only([]),
  out: BitWriter,
  checksum: u32 = 1,
  finder: RepeatFinder,
  tokens: List<Token> = [],
}

pub fn Deflater.new() -> Deflater {
  var out = BitWriter()
  out.add([bits(0x78, 8), bits(0x01, 8)])
  Deflater { out, finder: RepeatFinder() }
}

// A repeat is only found within one call's `data`, so pass many rows at once.
pub fn Deflater.add(edit self, data: [u8]) {
  @input = proof_only(@input + data)
  @checksum = gzip.adler32_update(@checksum, data)
  if grain.is_grainy(data) { return @write_grain(data) }

  @finder.tokenize(data, edit @tokens)
  if @tokens.size >= tokens_per_block { @write_tokens(is_last: false) }
}

pub fn Deflater.finish(edit self) {
  @write_tokens(is_last: true)
  @out.fill_byte()
  @out.add([bits(@checksum.swap_bytes(), 32)])
}

// Hands over the part of the stream that's ready.
pub fn Deflater.drain(edit self, receive: fn([u8])) { @out.drain(receive) }

fn Deflater.write_grain(edit self, data: [u8]) {
  if not @tokens.is_empty() { @write_tokens(is_last: false) }

  // The last count is the end of the block's.
  codes = huffman.codes_for(grain.sampled_counts(data).list() + [1], grain.max_code_size)
  @write_header(codes, huffman.codes_for([0, 0], 1), is_last: false)
  grain.write_bytes(edit @out, data, codes)
  @out.add([codes[end_of_block]])
}

fn Deflater.write_tokens(edit self, is_last: Bool) {
  var head_counts = [u32(0); 512], distance_counts = [u32(0); 32]
  for token in @tokens {
    head_counts[token.head()] += 1
    distance_counts[token.distance_symbol()] += 1
  }

  var counts = [u32(0); symbol_count]
  for head, count in head_counts { counts[heads[head].symbol] += count }
  counts[end_of_block] = 1
  codes = huffman.codes_for(counts, huffman.max_code_size)
  distances = huffman.codes_for(distance_counts[..distance_codes.size], huffman.max_code_size)

  @write_header(codes, distances, is_last)
  write_coded(edit @out, @tokens, codes, distances)
  @out.add([codes[end_of_block]])
  @tokens.clear()
}

// What each token's head is written as: a symbol, and for a repeat the rest of its length.
data Head { symbol: Size, extra: Bits }

const heads: List<Head> = List.filled_by(512, head => {
  if head < 256 { return Head { symbol: head, extra: bits(0, 0) } }
  length = head - 256 + repeats.min_length
  at = length_codes.find_last_where(code => code.base <= length) else panic("the first is 3")
  code = length_codes[at]
  Head {
    symbol: first_length_symbol + at,
    extra: bits(u64(length - code.base), u64(code.extra_size)),
  }
})

const batch_size = 256

simd fn write_coded(edit out: BitWriter, tokens: [Token], codes: [Bits], distances: [Bits]) {
  var by_head = [u64(0); 512], by_distance = [u64(0); 32], extra_sizes = [u64(0); 32]
  for i, head in heads { by_head[i] = join(codes[head.symbol], head.extra) }
  for i, code in distance_codes {
    (by_distance[i], extra_sizes[i]) = (distances[i], u64(code.extra_size))
  }

  var coded = [u64(0); batch_size]
  for batch in tokens.chunks(batch_size) {
    for i, token in batch {
      symbol = token.distance_symbol()
      distance = join(by_distance[symbol], bits(token.distance_extra(), extra_sizes[symbol]))
      coded[i] = join(by_head[token.head()], distance)
    }

    out.add(coded[..batch.size])
  }
}

// The order in which a header gives the codes for the sizes of codes.
const size_order: [Int; 19] = [16, 17, 18, 0, 8, 7, 9, 6, 10, 5, 11, 4, 12, 3, 13, 2, 14, 1, 15]

// Starts a block with codes of its own. Their sizes are simply given in four bits each.
fn Deflater.write_header(edit self, codes: [Bits], distances: [Bits], is_last: Bool) {
  var header: List<Bits> = [
    bits(u64(is_last), 1),
    bits(2, 2),
    bits(u64(codes.size - first_length_symbol), 5),
    bits(u64(distances.size - 1), 5),
    bits(size_order.size - 4, 4),
  ]
  for size in size_order {
    header.push(bits(if size < 16 { 4 } else { 0 }, 3))
  }

  for code in codes.list() + distances.list() {
    header.push(bits(u64(huffman.size_of(code)).reverse_bits() >> 60, 4))
  }

  @out.add(header)
}
