// Finds a scan's paper and print for `auto`, as the middle of all the pixels that could be either.
import ./color { Color, black, white }
import ./picture { color_at }
import ./scan_colors { Paper, Print, can_be_paper, can_be_print }

// How many pixels have each value of one channel.
type Counts = [Size; 256]

type Shades { red: Counts = [0; 256], green: Counts = [0; 256], blue: Counts = [0; 256] }

inline fn Shades.add(edit self, color: Color) {
  @red[color.red] += 1
  @green[color.green] += 1
  @blue[color.blue] += 1
}

fn Shades.add_all(edit self, other: Shades) {
  for value in 0..256 {
    @red[value] += other.red[value]
    @green[value] += other.green[value]
    @blue[value] += other.blue[value]
  }
}

fn Shades.middle(self) -> Color? {
  Color { red: try middle(@red), green: try middle(@green), blue: try middle(@blue) }
}

// The middle value, or the lower of two middle ones.
fn middle(counts: Counts) -> u8? {
  claim (result is none) == (counts.sum() == 0)

  // Fewer than half of the pixels are below it, and at most half are above it.
  claim if result is some(value) {
    2 * counts[..value].sum() < counts.sum() <= 2 * counts[..value + 1].sum()
  }

  total = counts.sum()
  if total == 0 { return none }

  var value = 0, below = 0
  while 2 * (below + counts[value]) < total {
    below += counts[value]
    value += 1
  }

  u8(value)
}

pub type Census { pale: Shades = Shades {}, dark: Shades = Shades {} }

pub fn Census.new() -> Census { Census {} }

pub fn Census.add_pixels(edit self, rgb: [u8]) {
  for i in 0..rgb.size / 3 {
    color = color_at(rgb, i)
    if can_be_paper(color) { @pale.add(color) } else if can_be_print(color) { @dark.add(color) }
  }
}

pub fn Census.add_all(edit self, other: Census) {
  @pale.add_all(other.pale)
  @dark.add_all(other.dark)
}

pub fn Census.paper(self) -> Paper { @pale.middle() else white }
pub fn Census.print(self) -> Print { @dark.middle() else black }
