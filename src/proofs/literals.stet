// Lemmas about runs of codes.
part of literals

// Joins the two runs of `count` bytes that begin at `start`.
proof fn runs_join(
  first: u64,
  first_size: Int,
  second: u64,
  second_size: Int,
  data: [u8],
  start: Int,
  count: Int,
  codes: [Bits],
) {
  require is_run(first, first_size, data, start, count, codes)
  require is_run(second, second_size, data, start + count, count, codes)
  require first_size + second_size <= 56
  claim is_run(
    first | second <<% first_size,
    first_size + second_size,
    data,
    start,
    2 * count,
    codes,
  )

  huffman.fields_join(first, first_size, second, second_size)
  prove data[start..start + 2 * count]
    == data[start..start + count] + data[start + count..start + 2 * count]
}

proof fn runs_make_a_block(runs: [Bits], data: [u8], count: Int, codes: [Bits]) {
  require count is 4 | 8, count * runs.size <= data.size
  require every j, run in runs { holds_run(run, data, count * j, count, codes) }
  claim all_hold(runs, coded_bytes(data[..count * runs.size], codes))

  last = runs.size - 1
  if last >= 0 {
    runs_make_a_block(runs[..last], data, count, codes)
    prove data[..count * runs.size]
      == data[..count * last] + data[count * last..count * last + count]
  }
}
