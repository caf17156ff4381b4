// What the claims mean by compressed data, as RFC 1951 gives it. None of this is compiled.

// A byte, or a copy of `length` bytes from `distance` back.
pub spec type Step = literal(u8) | repeat(length: Int, distance: Int)

pub spec fn Step.size(self) -> Int {
  match self {
    :literal(_) => 1
    :repeat(length, _) => length
  }
}

// Whether the step makes the bytes of `data` from `at` on, out of the earlier ones.
pub spec fn Step.makes(self, data: [u8], at: Int) -> Bool {
  0 <= at and at + @size() <= data.size and match self {
    :literal(byte) => data[at] == byte
    :repeat(length, distance) => 3 <= length <= 258
      and 1 <= distance <= min(at, 32_768)
      and every i in at..at + length { data[i] == data[i - distance] }
  }
}

// Whether a reader that follows the steps gets the first `end` bytes of `data`.
pub spec fn spell(steps: [Step], data: [u8], end: Int) -> Bool {
  last = steps.last() else return end == 0
  last.makes(data, end - last.size()) and spell(steps[..steps.size - 1], data, end - last.size())
}

pub proof fn more_data_changes_nothing(steps: [Step], data: [u8], end: Int, more: [u8]) {
  require spell(steps, data, end)
  claim spell(steps, data + more, end)

  if steps.last() is some(last) {
    more_data_changes_nothing(steps[..steps.size - 1], data, end - last.size(), more)
  }
}

pub proof fn spellings_join(first: [Step], data: [u8], second: [Step], more: [u8], end: Int) {
  require spell(first, data, data.size), spell(second, more, end)
  claim spell(first + second, data + more, data.size + end)

  if second.last() is some(last) {
    spellings_join(first, data, second[..second.size - 1], more, end - last.size())
    prove last.makes(data + more, data.size + end - last.size())
  } else {
    more_data_changes_nothing(first, data, data.size, more)
  }
}

// The tables of section 3.2.5.
pub const distance_bases: [Int; 30] = [
  1, 2, 3, 4, 5, 7, 9, 13, 17, 25, 33, 49, 65, 97, 129, 193, 257, 385, 513, 769, 1025, 1537, 2049,
  3073, 4097, 6145, 8193, 12_289, 16_385, 24_577,
]

pub const distance_extras: [Int; 30] = [
  0, 0, 0, 0, 1, 1, 2, 2, 3, 3, 4, 4, 5, 5, 6, 6, 7, 7, 8, 8, 9, 9, 10, 10, 11, 11, 12, 12, 13, 13,
]
