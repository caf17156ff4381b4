// Blurs an overview's colors, so that what's left of dots and noise doesn't look like a border.
import ./overview { Overview }
import ./taps { Tap, Taps }

// Each cell's color is mixed with those of the eight around it.
pub fn colors(view: Overview) -> List<u8> {
  size = 4 * view.cells.stride()
  (down, across) = (three_taps(size), three_taps(4))
  var smoothed = List.filled(view.colors.size, u8(0)), mixed = List.filled(size + 8, u8(0))
  for at in size..smoothed.size - size by size {
    taps.mix(view.colors[at - size..], down, edit mixed[4..][..size])
    taps.mix(mixed, across, edit smoothed[at..][..size])
  }

  smoothed
}

fn three_taps(step: Size) -> Taps {
  [
    Tap { start: 0, weight: 64 },
    Tap { start: step, weight: 128 },
    Tap { start: 2 * step, weight: 64 },
  ]
}
