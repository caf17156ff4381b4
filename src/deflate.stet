// Compresses a gray page's filtered rows as a zlib stream (RFC 1950 and 1951). It knows what such
// rows look like, which makes it several times as fast on them as a general compressor.
part proofs/deflate

import gzip
import ./deflate_rules {
  Block, Step, Zlib, code, compresses, distance_bases, distance_extras, field, has_code, header,
  length_bases, length_extras, opening, range_of, spell, steps_in,
}
import ./literals
import ./huffman {
  BitWriter, Bits, all_hold, are_canonical, bits, holds, join, size_of, sizes_of, spelled,
}
import ./repeats { RepeatFinder, Token, distance_codes, length_codes, steps }

const end_of_block = 256
const first_length_symbol = 257
const symbol_count = 286

// A block's codes take about 160 bytes, which is little beside this many tokens.
const tokens_per_block = 24_000

// `input` is all that it has been given, and `blocks` are those that it has written.
pub type Deflater {
  pub readonly input: ProofOnly<List<u8>> = proof_only([]),
  blocks: ProofOnly<List<Block>> = proof_only([]),
  out: BitWriter,
  checksum: u32 = 1,
  finder: RepeatFinder,
  tokens: List<Token> = [],
}
  claim @out.written() == opening(@blocks) and every block in @blocks { block.is_valid() }
  claim spell(steps_in(@blocks) + steps(@tokens), @input, @input.size)

// The part of the stream that has been drained.
pub spec fn Deflater.drained(self) -> [u8] { @out.drained }

pub fn Deflater.new() -> Deflater {
  claim result.input.is_empty() and result.drained().is_empty()

  var out = BitWriter()
  out.add_field(0x78, 8)
  out.add_field(0x01, 8)
  Deflater { out, finder: RepeatFinder() }
}

// A repeat is only found within one call's `data`, so pass many rows at once.
pub fn Deflater.add(edit self, data: [u8]) {
  claim @input == old @input + data and @drained() == (old self).drained()

  @checksum = gzip.adler32_update(@checksum, data)
  if literals.is_noisy(data) { return @add_literals(data) }

  spec earlier = @tokens
  @finder.tokenize(data, edit @tokens)
  spec added = steps(@tokens[earlier.size..])
  prove steps(@tokens) == steps(earlier) + added
  proof deflate_rules.spellings_join(
    steps_in(@blocks) + steps(earlier),
    @input,
    added,
    data,
    data.size,
  )
  @input = proof_only(@input + data)
  if @tokens.size >= tokens_per_block { @flush_tokens() }
}

// Returns the rest of the stream.
pub fn Deflater.finish(take self) -> List<u8> {
  claim compresses(@drained() + result, @input)

  var Deflater { input, blocks, out, checksum, tokens, .. } = take self
  last = write_tokens(edit out, tokens, is_last: true)
  out.fill_byte()
  out.add_field(checksum.swap_bytes(), 32)
  proof huffman.whole_bytes_are_ready(out)
  prove Zlib { blocks, last, checksum: checksum.swap_bytes() }.explains(
    out.drained + out.ready(),
    input,
  )
  copy out.ready()
}

// The next part of the stream, which `drain` drops.
pub fn Deflater.ready(self) -> [u8] { @out.ready() }

pub fn Deflater.drain(edit self) {
  claim @drained() == (old self).drained() + (old self).ready() and @input == old @input

  @out.drain()
}

fn Deflater.flush_tokens(edit self) {
  claim @tokens.is_empty() and @input == old @input and @drained() == (old self).drained()

  block = write_tokens(edit @out, @tokens, is_last: false)
  @blocks = proof_only(@blocks + [block])
  @tokens.clear()
}

fn Deflater.add_literals(edit self, data: [u8]) {
  claim @input == old @input + data and @drained() == (old self).drained()

  if not @tokens.is_empty() { @flush_tokens() }

  block = write_literals(edit @out, data)
  proof deflate_rules.spellings_join(steps_in(@blocks), @input, block.steps, data, data.size)
  @blocks = proof_only(@blocks + [block])
  @input = proof_only(@input + data)
}

spec fn has_written(before: BitWriter, after: BitWriter, added: [Bool]) -> Bool {
  after.written() == before.written() + added and after.drained == before.drained
}

fn write_literals(edit out: BitWriter, data: [u8]) -> ProofOnly<Block> {
  claim result.is_valid() and spell(result.steps, data, data.size)
  claim has_written(old out, out, result.bits(false))

  // The last count is the end of the block's.
  codes = huffman.codes_for(literals.sampled_counts(data).list() + [1], literals.max_code_size)
  distances = huffman.codes_for([0, 0], 1)
  write_header(edit out, codes, distances, is_last: false)
  literals.write_bytes(edit out, data, codes)
  out.add([codes[end_of_block]])

  spec block = Block {
    sizes: sizes_of(codes),
    distance_sizes: sizes_of(distances),
    steps: data.map(byte => Step.literal(byte)),
  }

  prove every end in 0..=data.size { spell(block.steps[..end], data, end) }
  proof flat_map_same(
    data,
    byte => literals.code_of(byte, codes),
    block.steps,
    step => step.bits(block.sizes, block.distance_sizes),
  )
  proof_only(block)
}

fn write_tokens(edit out: BitWriter, tokens: [Token], is_last: Bool) -> ProofOnly<Block> {
  claim result.is_valid() and result.steps == steps(tokens)
  claim has_written(old out, out, result.bits(is_last))

  var head_counts = [u32(0); 512], distance_counts = [u32(0); 32]
  for done, token in tokens {
    invariant every seen in tokens[..done] {
      head_counts[seen.head()] > 0 and distance_counts[seen.distance_symbol()] > 0
    }

    head_counts[token.head()] += 1
    distance_counts[token.distance_symbol()] += 1
  }

  var counts = [u32(0); symbol_count]
  for head, count in head_counts {
    invariant every earlier in 0..head { counts[symbol_of(earlier)] >= head_counts[earlier] }

    proof heads_follow_the_standard(head)
    counts[heads[head].symbol] += count
  }

  counts[end_of_block] = 1
  codes = huffman.codes_for(counts, huffman.max_code_size)
  distances = huffman.codes_for(distance_counts[..distance_codes.size], huffman.max_code_size)

  write_header(edit out, codes, distances, is_last)
  write_coded(edit out, tokens, codes, distances)
  out.add([codes[end_of_block]])

  spec block = Block {
    sizes: sizes_of(codes),
    distance_sizes: sizes_of(distances),
    steps: steps(tokens),
  }

  prove every token in tokens { token.step().has_codes(block.sizes, block.distance_sizes) } by {
    a_token_is_in_its_range(token)
  }

  proof_only(block)
}

// What each token's head is written as: a symbol, and for a repeat the rest of its length.
data Head { symbol: Size, extra: Bits }

const heads: List<Head> = List.filled_by(512, head => {
  if head < 256 { return Head { symbol: head, extra: bits(0, 0) } }
  length = head - 256 + repeats.min_length
  at = length_codes.find_last_where(code => code.base <= length) else panic("the first is 3")
  code = length_codes[at]
  Head {
    symbol: first_length_symbol + at,
    extra: bits(u64(length - code.base), u64(code.extra_size)),
  }
})

spec fn symbol_of(head: Int) -> Int {
  claim 0 <= result < symbol_count

  if head < 256 { max(head, 0) } else { 257 + range_of(head - 253, length_bases) }
}

spec fn extra_of(head: Int) -> [Bool] {
  i = range_of(head - 253, length_bases)
  if head < 256 {
    []
  } else {
    field(u64.wrap(head - 253 - length_bases[i]), length_extras[i])
  }
}

const batch_size = 256

simd fn write_coded(edit out: BitWriter, tokens: [Token], codes: [Bits], distances: [Bits]) {
  proved require are_canonical(codes) and codes.size == symbol_count
  proved require are_canonical(distances) and distances.size == 30
  spec sizes = sizes_of(codes)
  spec distance_sizes = sizes_of(distances)
  claim has_written(old out, out, steps(tokens).flat_map(step => step.bits(sizes, distance_sizes)))

  var by_head = [u64(0); 512], by_distance = [u64(0); 32], extra_sizes = [u64(0); 32]
  for i, head in heads {
    invariant every j in 0..i {
      holds(by_head[j], code(sizes, symbol_of(j)) + extra_of(j)) and size_of(by_head[j]) <= 20
    }

    proof heads_follow_the_standard(i)
    by_head[i] = join(codes[head.symbol], head.extra)
  }

  for i, range in distance_codes {
    invariant every j in 0..32 {
      if j < i {
        by_distance[j] == distances[j] and extra_sizes[j] == distance_extras[j]
      } else {
        by_distance[j] == 0 and extra_sizes[j] == 0
      }
    }

    (by_distance[i], extra_sizes[i]) = (distances[i], u64(range.extra_size))
  }

  var coded = [u64(0); batch_size]
  for start in 0..tokens.size by batch_size {
    invariant has_written(
      old out,
      out,
      steps(tokens[..min(start, tokens.size)]).flat_map(step => step.bits(sizes, distance_sizes)),
    )

    batch = tokens[start..min(start + batch_size, tokens.size)]
    for i, token in batch {
      invariant every j in 0..i { holds(coded[j], batch[j].step().bits(sizes, distance_sizes)) }

      symbol = token.distance_symbol()
      proof a_token_is_in_its_range(token)
      proof huffman.a_field_is_held(token.distance_extra(), extra_sizes[symbol])
      distance = join(by_distance[symbol], bits(token.distance_extra(), extra_sizes[symbol]))
      coded[i] = join(by_head[token.head()], distance)
    }

    proof flat_map_same(
      coded[..batch.size],
      held => spelled(held),
      steps(batch),
      step => step.bits(sizes, distance_sizes),
    )
    prove steps(tokens[..start + batch.size]) == steps(tokens[..start]) + steps(batch)
    out.add(coded[..batch.size])
  }
}

// The order in which a header gives the codes for the sizes of codes.
const size_order: [Int; 19] = [16, 17, 18, 0, 8, 7, 9, 6, 10, 5, 11, 4, 12, 3, 13, 2, 14, 1, 15]

// Starts a block with codes of its own. Their sizes are simply given in four bits each.
fn write_header(edit out: BitWriter, codes: [Bits], distances: [Bits], is_last: Bool) {
  proved require 257 <= codes.size <= 286 and 1 <= distances.size <= 30
  claim has_written(old out, out, header(sizes_of(codes), sizes_of(distances), is_last))

  out.add_field(u64(is_last), 1)
  out.add_field(2, 2)
  out.add_field(u64(codes.size - first_length_symbol), 5)
  out.add_field(u64(distances.size - 1), 5)
  out.add_field(size_order.size - 4, 4)

  spec before = out
  for done, size in size_order {
    invariant has_written(
      before,
      out,
      range_list(0, done).flat_map(i => field(if i < 3 { 0 } else { 4 }, 3)),
    )

    out.add_field(if size < 16 { 4 } else { 0 }, 3)
  }

  sizes =
    (codes.list() + distances.list()).map(held => huffman.highest_first(u64(size_of(held)), 4))
  proof flat_map_same(
    sizes,
    held => spelled(held),
    sizes_of(codes) + sizes_of(distances),
    size => field(u64.wrap(size), 4).reversed(),
  )
  out.add(sizes)
}
