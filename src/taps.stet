// Combines several stretches of a list of bytes into one, 64 bytes at a time. Each stretch begins
// at one of the `starts`, and is as long as `out`. Starts that are a pixel or a row apart make a
// filter that slides across a picture, or down it.
import cpu/simd512

pub const lanes = 64

// Working on this many vectors at once shares the cost of finding and checking each stretch.
const wide = 3

// Where a stretch starts, and its share of a mix, in 256ths.
pub data Tap { start: Size, weight: u16 }

pub type Taps = List<Tap> where it.sum(tap => Int(tap.weight)) == 256

pub fn spaced(first: Size, count: Size, step: Size) -> List<Size> {
  List.filled_by(count, i => Size(first + i * step))
}

// The weighted average, rounded to the nearest.
pub simd fn mix(bytes: [u8], taps: Taps, edit out: [u8]) {
  require out.size % lanes == 0

  simd512.enable()
  whole = out.size - out.size % (wide * lanes)
  for at in 0..whole by wide * lanes { mix_block<wide>(bytes[at..], taps, edit out[at..]) }
  for at in whole..out.size by lanes { mix_block<1>(bytes[at..], taps, edit out[at..]) }
}

inline fn mix_block<n>(bytes: [u8], taps: Taps, edit out: [u8]) {
  require n * lanes <= out.size

  // With weights that add up to 256, nothing wraps.
  var sums = [[u16(128); lanes]; n]
  for tap in taps {
    part = bytes[tap.start..][..n * lanes]
    for v in 0..n {
      for k in 0..lanes {
        sums[v][k] = sums[v][k] +% tap.weight *% u16(part[v * lanes + k])
      }
    }
  }

  for v in 0..n {
    for k in 0..lanes { out[v * lanes + k] = u8(sums[v][k] >> 8) }
  }
}

pub simd fn highest(bytes: [u8], starts: [Size], edit out: [u8]) {
  simd512.enable()
  from_extremes(bytes, starts, edit out, (_, high) => high)
}

pub simd fn lowest(bytes: [u8], starts: [Size], edit out: [u8]) {
  simd512.enable()
  from_extremes(bytes, starts, edit out, (low, _) => low)
}

// The highest less the lowest.
pub simd fn range(bytes: [u8], starts: [Size], edit out: [u8]) {
  simd512.enable()
  from_extremes(bytes, starts, edit out, (low, high) => high -% low)
}

inline fn from_extremes(bytes: [u8], starts: [Size], edit out: [u8], pick: fn(u8, u8) -> u8) {
  require out.size % lanes == 0, starts.size > 0

  whole = out.size - out.size % (wide * lanes)
  for at in 0..whole by wide * lanes {
    extremes_block<wide>(bytes[at..], starts, edit out[at..], pick)
  }

  for at in whole..out.size by lanes {
    extremes_block<1>(bytes[at..], starts, edit out[at..], pick)
  }
}

inline fn extremes_block<n>(bytes: [u8], starts: [Size], edit out: [u8], pick: fn(u8, u8) -> u8) {
  require n * lanes <= out.size

  var low = [[u8(255); lanes]; n], high = [[u8(0); lanes]; n]
  for start in starts {
    part = bytes[start..][..n * lanes]
    for v in 0..n {
      for k in 0..lanes {
        low[v][k] = min(low[v][k], part[v * lanes + k])
        high[v][k] = max(high[v][k], part[v * lanes + k])
      }
    }
  }

  for v in 0..n {
    for k in 0..lanes { out[v * lanes + k] = pick(low[v][k], high[v][k]) }
  }
}

// The sum, which has to fit in a byte.
pub simd fn sum(bytes: [u8], starts: [Size], edit out: [u8]) {
  out.fill(0)
  for start in starts {
    part = bytes[start..][..out.size]
    for i in 0..out.size { out[i] += part[i] }
  }
}
