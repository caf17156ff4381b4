// Picks out the sampled contrasts that some conversion might merge, or leave faint. Print on paper
// is clear under all of them, and flat colors meet in the same way thousands of times, so few are
// left to try the candidates on.
import ./color { Color, neutral }
import ./contrast_rows { clear_gap }
import ./conversion { Conversion, Copier, max_strength, ordinary }
import ./sampling { Contrast }

// `count` contrasts between the same two colors, of which `contrast` was the first.
pub data Repeated { contrast: Contrast, count: u8 }

// How many pairs of colors are remembered. One that's forgotten or full just gets a second entry.
const slot_bits = 10

pub fn pick(contrasts: [Contrast], copier: Copier) -> List<Repeated> {
  extremes = Extremes(copier)
  var found = List<Repeated>(), positions = [Size(0); 1 << slot_bits]
  for contrast in contrasts {
    if extremes.keep_clear(contrast.first, contrast.second) { continue }

    edit position = positions[slot(contrast)]
    if edit found.get(position) is some(earlier) and earlier.has_room_for(contrast) {
      earlier.count += 1
    } else {
      position = found.size
      found.push(Repeated { contrast, count: 1 })
    }
  }

  found.shrink_to_fit()
  found
}

fn slot(contrast: Contrast) -> Int {
  key = u64(contrast.first.packed()) << 32 | u64(contrast.second.packed())
  Int((key *% 0x9e37_79b9_7f4a_7c15) >> (64 - slot_bits))
}

fn Repeated.has_room_for(self, other: Contrast) -> Bool {
  @contrast.first == other.first and @contrast.second == other.second and @count < u8.max_value()
}

// The darkest and the palest that each mixed gray can come out of the copier, at any saving.
type Extremes { darkest: [u8; 256], palest: [u8; 256] }

fn Extremes.new(copier: Copier) -> Extremes {
  lightest = Conversion { ..ordinary, saving: max_strength }
  var extremes = Extremes { darkest: [0; 256], palest: [0; 256] }
  for level in 0..256 {
    extremes.darkest[level] = copier.copied(u8(level))
    extremes.palest[level] = copier.copied(lightest.gray(neutral(u8(level))))
  }

  extremes
}

fn Extremes.keep_clear(self, a: Color, b: Color) -> Bool {
  max(@least_gap(a, b), @least_gap(b, a)) >= clear_gap
}

// Any mix of a color's channels lies between the lowest and the highest of them.
fn Extremes.least_gap(self, dark: Color, pale: Color) -> Int {
  Int(@darkest[min(pale.red, min(pale.green, pale.blue))])
    - @palest[max(dark.red, max(dark.green, dark.blue))]
}
