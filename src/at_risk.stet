// Picks out the sampled contrasts that some conversion might merge, or leave faint. Print on paper
// is clear under all of them, and flat colors meet in the same way thousands of times, so few are
// left to try the candidates on.
import ./color { Color, neutral }
import ./contrast { Contrast }
import ./contrast_rows { clear_gap }
import ./conversion {
  Conversion, a_gray_stays_within_its_channels, copies_keep_their_order, max_strength, ordinary,
}
import ./rules { Printing, faint_below }
import ./settings { Settings }

// `count` contrasts between the same two colors, of which `contrast` was the first.
pub data Repeated { contrast: Contrast, count: u8 }

// How many pairs of colors are remembered. One that's forgotten or full just gets a second entry.
const slot_bits = 10

// How many contrasts the entries stand for, of those that are printed under `limit` levels apart.
pub spec fn weight(picked: [Repeated], printing: Printing, limit: Int) -> Int {
  picked.sum(repeated => repeated.weight(printing, limit))
}

pub spec fn Repeated.weight(self, printing: Printing, limit: Int) -> Int {
  if printing.gap(@contrast.first, @contrast.second) < limit { @count } else { 0 }
}

// Whatever the weights and the saving, counting the entries is as good as counting all of the
// contrasts.
pub spec fn stands_for(picked: [Repeated], contrasts: [Contrast], settings: Settings) -> Bool {
  every conversion: Conversion {
    printing = Printing { conversion, copier: settings.copier }
    every limit in 0..=faint_below {
      if settings.cover(conversion) {
        weight(picked, printing, limit) == printing.closer_than(limit, contrasts)
      }
    }
  }
}

// The entries keep their scanned colors.
pub fn pick(contrasts: [Contrast], settings: Settings) -> List<Repeated> {
  claim stands_for(result, contrasts, settings)

  extremes = Extremes(settings)
  var found = List<Repeated>(), positions = [Size(0); 1 << slot_bits]
  for done, contrast in contrasts {
    invariant stands_for(found, contrasts[..done], settings)

    if extremes.keep_clear(contrast) { continue }

    edit position = positions[slot(contrast)]
    if edit found.get(position) is some(earlier) and earlier.has_room_for(contrast) {
      earlier.count += 1
    } else {
      position = found.size
      found.push(Repeated { contrast, count: 1 })
    }
  }

  found.shrink_to_fit()
  found
}

fn slot(contrast: Contrast) -> Int {
  key = u64(contrast.first.packed()) << 32 | u64(contrast.second.packed())
  Int((key *% 0x9e37_79b9_7f4a_7c15) >> (64 - slot_bits))
}

fn Repeated.has_room_for(self, other: Contrast) -> Bool {
  @contrast.first == other.first and @contrast.second == other.second and @count < u8.max_value()
}

// The lowest and the highest level at which each weighted gray can come out of the copier, by any
// conversion that the settings cover.
type Extremes { settings: Settings, lowest_copy: [u8; 256], highest_copy: [u8; 256] }
  claim every level in 0..256 {
    @lowest_copy[level] == @settings.copier.copied(u8(level))
      and @highest_copy[level]
        == @settings.copier.copied(lightest(@settings).gray_of_cleaned(neutral(u8(level))))
  }

fn lightest(settings: Settings) -> Conversion {
  settings.conversion(ordinary.weights, max_strength)
}

fn Extremes.new(settings: Settings) -> Extremes {
  claim result.settings == settings

  var lowest_copy = [u8(0); 256], highest_copy = [u8(0); 256]
  for level in 0..256 {
    lowest_copy[level] = settings.copier.copied(u8(level))
    highest_copy[level] =
      settings.copier.copied(lightest(settings).gray_of_cleaned(neutral(u8(level))))
  }

  Extremes { settings, lowest_copy, highest_copy }
}

fn Extremes.keep_clear(self, contrast: Contrast) -> Bool {
  claim every conversion: Conversion {
    printing = Printing { conversion, copier: @settings.copier }
    if result and @settings.cover(conversion) {
      printing.gap(contrast.first, contrast.second) >= faint_below
    }
  } by {
    // Each color's copy lies between the extremes for its cleaned channels.
    bounds_hold(self, conversion, @settings.cleaning.clean(contrast.first))
    bounds_hold(self, conversion, @settings.cleaning.clean(contrast.second))
  }

  (a, b) = (@settings.cleaning.clean(contrast.first), @settings.cleaning.clean(contrast.second))
  max(@least_gap(a, b), @least_gap(b, a)) >= clear_gap
}

fn Extremes.least_gap(self, dark: Color, pale: Color) -> Int {
  Int(@lowest_copy[pale.lowest()]) - @highest_copy[dark.highest()]
}

// Any mix of a color's channels lies between the lowest and the highest of them.
proof fn bounds_hold(extremes: Extremes, conversion: Conversion, color: Color) {
  require conversion.darkest <= extremes.settings.darkest

  spec copier = extremes.settings.copier
  claim extremes.lowest_copy[color.lowest()]
    <= copier.copied(conversion.gray_of_cleaned(color))
    <= extremes.highest_copy[color.highest()]

  gray = conversion.gray_of_cleaned(color)
  strongest = lightest(extremes.settings)
  a_gray_stays_within_its_channels(conversion, color, strongest)
  copies_keep_their_order(copier, color.lowest(), gray)
  copies_keep_their_order(copier, gray, strongest.gray_of_cleaned(neutral(color.highest())))
}
