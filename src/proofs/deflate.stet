// Lemmas about the tables of lengths and distances.
part of deflate

proof fn heads_follow_the_standard(head: Int) {
  require 0 <= head < 512
  claim heads[head].symbol == symbol_of(head)
  claim holds(heads[head].extra, extra_of(head)) and size_of(heads[head].extra) <= 5

  (extra, i) = (heads[head].extra, range_of(head - 253, length_bases))
  prove huffman.is_clean(extra)
    and size_of(extra) == (if head < 256 { 0 } else { length_extras[i] })
  prove head < 256 or huffman.value_of(extra) == head - 253 - length_bases[i]
}

proof fn a_token_is_in_its_range(token: Token) {
  claim if token.step() is :repeat(_, distance) {
    range_of(distance, distance_bases) == token.distance_symbol()
  }
}
