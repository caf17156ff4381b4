// Builds Huffman codes in DEFLATE's form, and packs them into bytes.
part proofs/huffman

import ./deflate_rules { bits_in, bytes_join, code, field, first_code, is_complete }

pub const max_code_size = 15

// Up to 56 bits, with the first lowest. The top byte has their number.
pub type Bits = u64

pub const max_bits_size = 56

pub inline fn bits(value: u64, size: u64) -> Bits { value | size <<% max_bits_size }
pub inline fn value_of(bits: Bits) -> u64 { bits & ((1 << max_bits_size) - 1) }
pub inline fn size_of(bits: Bits) -> Int { Int(bits >> max_bits_size) }

// Whether it has no more bits than it says.
pub spec fn is_clean(bits: Bits) -> Bool {
  size_of(bits) <= max_bits_size and value_of(bits) >> size_of(bits) == 0
}

pub spec fn spelled(bits: Bits) -> [Bool] { field(value_of(bits), size_of(bits)) }
pub spec fn all_spelled(all: [Bits]) -> [Bool] { all.flat_map(bits => spelled(bits)) }

// Whether `bits` stands for just `wanted`.
pub spec fn holds(bits: Bits, wanted: [Bool]) -> Bool { is_clean(bits) and spelled(bits) == wanted }

pub spec fn all_hold(all: [Bits], wanted: [Bool]) -> Bool {
  (every bits in all { is_clean(bits) }) and all_spelled(all) == wanted
}

pub inline fn join(first: Bits, second: Bits) -> Bits {
  claim if can_join(first, second) {
    size_of(result) == size_of(first) + size_of(second)
      and holds(result, spelled(first) + spelled(second))
  } by {
    joining_adds(first, second, result)
  }

  first +% (value_of(second) <<% (size_of(first) & 63)) +% (second ^ value_of(second))
}

spec fn can_join(first: Bits, second: Bits) -> Bool {
  is_clean(first) and is_clean(second) and size_of(first) + size_of(second) <= max_bits_size
}

pub spec fn sizes_of(codes: [Bits]) -> [Int] { codes.map(bits => size_of(bits)) }

// Whether these are the codes that a reader works out from their sizes.
pub spec fn are_canonical(codes: [Bits]) -> Bool {
  is_complete(sizes_of(codes))
    and every symbol, bits in codes { holds(bits, code(sizes_of(codes), symbol)) }
}

// Gives a code of at most `limit` bits to each symbol that has a count. Two symbols get one even if
// they aren't used, since some readers refuse a code with gaps.
pub fn codes_for(counts: [u32], limit: Int) -> List<Bits> {
  require 1 <= limit <= max_code_size, 2 <= counts.size <= 1 << limit
  claim result.size == counts.size and are_canonical(result)
  claim every symbol, bits in result {
    size_of(bits) <= limit and (counts[symbol] == 0 or size_of(bits) > 0)
  }

  // The sizes are checked here and in `canonical`, so how they're found needs no proof.
  sizes = sizes_for(counts, limit)
  for symbol, count in counts {
    if not (min(Int(count), 1) <= sizes[symbol] <= limit) { panic("a symbol has no usable code") }
  }

  canonical(sizes)
}

fn sizes_for(counts: [u32], limit: Int) -> List<Int> {
  var used = List<Int>()
  for symbol, count in counts {
    if count > 0 { used.push(symbol) }
  }

  for spare in 0..2 {
    if used.size < 2 { used.push_unique(spare) }
  }

  used.sort_by_int(symbol => Int(counts[symbol]))

  var sizes = List.filled(counts.size, 0), done = 0
  for size, how_many in reverse codes_of_each_size(used.map(symbol => Int(counts[symbol])), limit) {
    for symbol in used[done..done + how_many] { sizes[symbol] = size }
    done += how_many
  }

  sizes
}

// `weights` are in rising order.
fn codes_of_each_size(weights: [Int], limit: Int) -> List<Int> {
  var how_many = List.filled(limit + 1, 0), room = 1 << limit
  for depth in leaf_depths(weights) {
    how_many[min(depth, limit)] += 1
    room -= 1 << (limit - min(depth, limit))
  }

  // Each code that was cut short and has no room moves in beside a shorter one.
  for _ in room..0 {
    size = how_many[..limit].find_last_where(count => count > 0) else panic("they all fit")
    how_many[limit] -= 1
    how_many[size] -= 1
    how_many[size + 1] += 2
  }

  how_many
}

// Huffman's method. The joined nodes come out in rising order too, so it needs no heap.
fn leaf_depths(leaves: [Int]) -> List<Int> {
  var weights = copy leaves, parents = List.filled(2 * leaves.size - 1, 0)
  var leaf = 0, joined = leaves.size
  while weights.size < parents.size {
    var sum = 0
    for _ in 0..2 {
      is_leaf = leaf < leaves.size and (joined == weights.size or weights[leaf] <= weights[joined])
      edit lightest = if is_leaf { leaf } else { joined }
      sum += weights[lightest]
      parents[lightest] = weights.size
      lightest += 1
    }

    weights.push(sum)
  }

  var depths = List.filled(parents.size, 0)
  for node in reverse 0..parents.size - 1 { depths[node] = depths[parents[node]] + 1 }
  depths.truncate(leaves.size)
  depths
}

// The codes that a reader works out from their sizes (RFC 1951, 3.2.2).
fn canonical(sizes: [Int]) -> List<Bits> {
  proved require every size in sizes { 0 <= size <= max_code_size }
  claim sizes_of(result) == sizes and are_canonical(result)

  var next = [0; max_code_size + 2]
  for size in sizes {
    if size > 0 { next[size + 1] += 1 }
  }

  for size in 1..next.size {
    invariant every n in 0..next.size {
      next[n] == if n < size or n < 2 { first_code(sizes, n) } else { sizes.count_of(n - 1) }
    }

    next[size] = 2 * (next[size - 1] + next[size])
  }

  if next[max_code_size + 1] != 2 << max_code_size { panic("the codes overlap or leave a gap") }

  var codes = List.filled(sizes.size, bits(0, 0))
  for symbol, size in sizes {
    invariant every n in 1..next.size {
      next[n] == first_code(sizes, n) + sizes[..symbol].count_of(n)
    }

    invariant every i, bits in codes {
      if i < symbol { size_of(bits) == sizes[i] and holds(bits, code(sizes, i)) } else { bits == 0 }
    }

    if size == 0 { continue }
    codes[symbol] = highest_first(u64(next[size]), size)
    next[size] += 1
  }

  codes
}

pub fn highest_first(value: u64, size: Int) -> Bits {
  require 1 <= size <= max_code_size
  claim size_of(result) == size and holds(result, field(value, size).reversed())

  turned = value.reverse_bits() >> (64 - size)
  prove every k in 0..16 {
    k >= size or has_bit(turned, k) == has_bit(value, size - 1 - k)
  } by bits

  proof a_field_is_held(turned, u64(size))
  bits(turned, u64(size))
}

// `bytes` is kept longer than `size`, so that there's room to store a whole word.
pub type BitWriter {
  pub readonly drained: ProofOnly<List<u8>> = proof_only([]),
  bytes: List<u8> = [],
  size: Size = 0,
  pending: u64 = 0,
  pending_size: UnderAByte = 0,
}
  claim @size <= @bytes.size and @pending >> @pending_size == 0

// The whole bytes that haven't been drained.
pub fn BitWriter.ready(self) -> [u8] { @bytes[..@size] }

// Every bit that has been added.
pub spec fn BitWriter.written(self) -> [Bool] {
  bits_in(@drained) + bits_in(@ready()) + field(@pending, @pending_size)
}

type UnderAByte = Int where 0 <= it < 8

pub fn BitWriter.new() -> BitWriter {
  claim result.written().is_empty() and result.drained.is_empty()

  BitWriter {}
}

pub simd fn BitWriter.add(edit self, all: [Bits]) {
  proved require every next in all { is_clean(next) }
  claim @written() == (old self).written() + all_spelled(all) and @drained == old @drained

  spec before = bits_in(@ready()) + field(@pending, @pending_size)
  @bytes.grow_to(@size + 8 * all.size, 0)
  edit bytes = @bytes[..]
  var at = @size, pending = @pending, pending_size: UnderAByte = @pending_size
  for done, next in all {
    invariant at <= bytes.size and pending >> pending_size == 0
    invariant bits_in(bytes[..at]) + field(pending, pending_size)
      == before + all_spelled(all[..done])

    proof fields_join(pending, pending_size, value_of(next), size_of(next))
    pending |= value_of(next) <<% pending_size
    total = pending_size + size_of(next)
    spec kept = bytes[..at]
    bytes.store_le64(at, pending)
    prove bytes[..at + total / 8] == kept + bytes[at..at + total / 8]
    proof bytes_join(kept, bytes[at..at + total / 8])
    proof whole_bytes_come_off(pending, total, bytes[at..at + total / 8])
    at += total >> 3
    pending >>= total & 56
    pending_size = total & 7
  }

  (@size, @pending, @pending_size) = (at, pending, pending_size)
}

pub fn BitWriter.add_field(edit self, value: u64, size: u64) {
  proved require size <= max_bits_size and value >> Int(size) == 0
  claim @written() == (old self).written() + field(value, Int(size)) and @drained == old @drained

  proof a_field_is_held(value, size)
  @add([bits(value, size)])
}

pub fn BitWriter.fill_byte(edit self) {
  spec before = (old self).written()
  claim @written() == before + field(0, (8 - before.size % 8) % 8) and @drained == old @drained

  @add_field(0, u64(8 - @pending_size) % 8)
}

// Drops the bytes that are ready.
pub fn BitWriter.drain(edit self) {
  claim @drained == old @drained + (old self).ready() and @written() == (old self).written()

  @drained = proof_only(@drained + @ready())
  @size = 0
}
