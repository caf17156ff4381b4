// Builds Huffman codes in DEFLATE's form, and packs them into bytes.

pub const max_code_size = 15

// Up to 56 bits, with the first lowest. The top byte has their number.
pub type Bits = u64

pub const max_bits_size = 56

pub inline fn bits(value: u64, size: u64) -> Bits { value | size <<% max_bits_size }
pub inline fn value_of(bits: Bits) -> u64 { bits & ((1 << max_bits_size) - 1) }
pub inline fn size_of(bits: Bits) -> Int { Int(bits >> max_bits_size) }

// The two together can't have more than 56 bits.
pub inline fn join(first: Bits, second: Bits) -> Bits {
  first +% (value_of(second) <<% (size_of(first) & 63)) +% (second ^ value_of(second))
}

// Gives a code of at most `limit` bits to each symbol that has a count. Two symbols get one even if
// they aren't used, since some readers refuse a code with gaps.
pub fn codes_for(counts: [u32], limit: Int) -> List<Bits> {
  require 1 <= limit <= max_code_size, 2 <= counts.size <= 1 << limit

  var used = List<Int>()
  for symbol, count in counts {
    if count > 0 { used.push(symbol) }
  }

  for spare in 0..2 {
    if used.size < 2 { used.push_unique(spare) }
  }

  used.sort_by_int(symbol => Int(counts[symbol]))

  var sizes = List.filled(counts.size, 0), done = 0
  for size, how_many in reverse codes_of_each_size(used.map(symbol => Int(counts[symbol])), limit) {
    for symbol in used[done..done + how_many] { sizes[symbol] = size }
    done += how_many
  }

  canonical(sizes)
}

// `weights` are in rising order.
fn codes_of_each_size(weights: [Int], limit: Int) -> List<Int> {
  var how_many = List.filled(limit + 1, 0), room = 1 << limit
  for depth in leaf_depths(weights) {
    how_many[min(depth, limit)] += 1
    room -= 1 << (limit - min(depth, limit))
  }

  // Each code that was cut short and has no room moves in beside a shorter one.
  for _ in room..0 {
    size = how_many[..limit].find_last_where(count => count > 0) else panic("they all fit")
    how_many[limit] -= 1
    how_many[size] -= 1
    how_many[size + 1] += 2
  }

  how_many
}

// Huffman's method. The joined nodes come out in rising order too, so it needs no heap.
fn leaf_depths(leaves: [Int]) -> List<Int> {
  var weights = copy leaves, parents = List.filled(2 * leaves.size - 1, 0)
  var leaf = 0, joined = leaves.size
  while weights.size < parents.size {
    var sum = 0
    for _ in 0..2 {
      is_leaf = leaf < leaves.size and (joined == weights.size or weights[leaf] <= weights[joined])
      edit lightest = if is_leaf { leaf } else { joined }
      sum += weights[lightest]
      parents[lightest] = weights.size
      lightest += 1
    }

    weights.push(sum)
  }

  var depths = List.filled(parents.size, 0)
  for node in reverse 0..parents.size - 1 { depths[node] = depths[parents[node]] + 1 }
  depths.truncate(leaves.size)
  depths
}

// The codes that a reader works out from their sizes (RFC 1951, 3.2.2).
fn canonical(sizes: [Int]) -> List<Bits> {
  var next = [0; max_code_size + 2]
  for size in sizes {
    if size > 0 { next[size + 1] += 1 }
  }

  for size in 1..next.size { next[size] = 2 * (next[size - 1] + next[size]) }

  sizes.map(size => {
    if size == 0 { return bits(0, 0) }
    next[size] += 1
    bits(u64(next[size] - 1).reverse_bits() >> (64 - size), u64(size))
  })
}

// `bytes` is kept longer than `size`, so that there's room to store a whole word.
pub type BitWriter {
  bytes: List<u8> = [],
  size: Size = 0,
  pending: u64 = 0,
  pending_size: UnderAByte = 0,
}

type UnderAByte = Int where 0 <= it < 8

pub fn BitWriter.new() -> BitWriter { BitWriter {} }

pub simd fn BitWriter.add(edit self, all: [Bits]) {
  @bytes.grow_to(@size + 8 * all.size, 0)
  edit bytes = @bytes[..]
  var at = @size, pending = @pending, pending_size: UnderAByte = @pending_size
  for next in all {
    pending |= value_of(next) <<% pending_size
    total = pending_size + size_of(next)
    bytes.store_le64(at, pending)
    at += total >> 3
    pending >>= total & 56
    pending_size = total & 7
  }

  (@size, @pending, @pending_size) = (at, pending, pending_size)
}

pub fn BitWriter.fill_byte(edit self) { @add([bits(0, u64(8 - @pending_size) % 8)]) }

// Hands over the whole bytes that were written since the last call.
pub fn BitWriter.drain(edit self, receive: fn([u8])) {
  receive(@bytes[..@size])
  @size = 0
}
