// The plain version: one pixel at a time, in Ints, with none of the program's arithmetic.
import sim
import ./cleaning { Cleaning, Span, uncleaned }
import ./color { Color }
import ./contrast { Contrast }
import ./conversion { Conversion, Copier, Darkest, Weights }
import ./picture { Picture }
import ./plain_areas
import ./plain_cells { are_distinct, squared_distance }
import ./samples { pixel }
import ./settings { Settings }

pub fn cleaning_for(paper: Color, print: Color, grain: u8) -> Cleaning {
  Cleaning {
    red: Span { bottom: print.red + grain, top: paper.red - grain },
    green: Span { bottom: print.green + grain, top: paper.green - grain },
    blue: Span { bottom: print.blue + grain, top: paper.blue - grain },
  }
}

// Each channel's middle value, over the pixels whose channels all lie from `low` to `high`.
pub fn middle_color(book: [Picture], low: Int, high: Int) -> Color? {
  var channels: [List<u8>; 3] = [[], [], []]
  for page in book {
    for rgb in page.rgb.chunks(3) {
      if rgb.all(value => low <= value <= high) {
        for i, value in rgb { channels[i].push(value) }
      }
    }
  }

  if channels[0].is_empty() { return none }
  middles = channels.map(values => values.sorted()[(values.size - 1) / 2])
  Color { red: middles[0], green: middles[1], blue: middles[2] }
}

pub fn cleaned(span: Span, value: Int) -> Int {
  (bottom, top) = (Int(span.bottom), Int(span.top))
  if value >= top { return 255 }
  if value <= bottom { return 0 }
  (2 * 255 * (value - bottom) + top - bottom) / (2 * (top - bottom))
}

pub fn gray(conversion: Conversion, red: Int, green: Int, blue: Int) -> Int {
  (weights, spans) = (conversion.weights, conversion.cleaning)
  levels = [cleaned(spans.red, red), cleaned(spans.green, green), cleaned(spans.blue, blue)]
  mixed =
    (weights.red * levels[0] + weights.green * levels[1] + weights.blue * levels[2] + 128) / 256
  saved = mixed + 10 * conversion.saving * mixed * (255 - mixed).pow(2) / 8_388_608
  if saved < conversion.darkest and levels != [0, 0, 0] { conversion.darkest } else { saved }
}

pub fn grays(picture: Picture, conversion: Conversion) -> List<u8> {
  picture.rgb.chunks(3).map(rgb => u8(gray(conversion, rgb[0], rgb[1], rgb[2])))
}

pub fn copied(copier: Copier, level: Int) -> Int {
  level - 10 * copier.darkening * level * (255 - level) / 65_536
}

pub fn ink(picture: Picture, conversion: Conversion, copier: Copier) -> Int {
  grays(picture, conversion).sum(level => 255 - copied(copier, level))
}

// How many contrasts come out of the copier fewer than `gap` levels apart.
pub fn closer_than(gap: Int, contrasts: [Contrast], conversion: Conversion, copier: Copier) -> Int {
  contrasts.count(contrast => {
    (a, b) = (contrast.first, contrast.second)
    first = copied(copier, gray(conversion, a.red, a.green, a.blue))
    second = copied(copier, gray(conversion, b.red, b.green, b.blue))
    (first - second).abs() < gap
  })
}

fn is_erased(contrast: Contrast, spans: Cleaning) -> Bool {
  levels = [contrast.first, contrast.second].flat_map(color => [
    cleaned(spans.red, color.red),
    cleaned(spans.green, color.green),
    cleaned(spans.blue, color.blue),
  ])

  levels.all(level => level == 255) or levels.all(level => level == 0)
}

fn distance(weights: Weights) -> Int {
  (weights.red - 77).abs() + (weights.green - 150).abs() + (weights.blue - 29).abs()
}

// The choice as NOTES.md gives it, with every weighting tried on every page. It's none if the book
// is refused.
pub fn choose(book: [Picture], wanted_saving: Int, settings: Settings) -> Conversion? {
  Settings { copier, cleaning, darkest } = settings
  sampled =
    book.flat_map(page => contrasts(page)).filter(contrast => not is_erased(contrast, cleaning))
  brightness = Conversion { weights: Weights { red: 77, green: 150, blue: 29 }, saving: 0 }
  var saving = wanted_saving
  loop {
    var candidates: List<Conversion> = [Conversion { ..brightness, saving, cleaning, darkest }]
    for red in 0..=256 by 8 {
      for green in 0..=256 - red by 8 {
        candidates.push(Conversion {
          weights: Weights { red, green, blue: 256 - red - green },
          saving,
          cleaning,
          darkest,
        })
      }
    }

    best = candidates.min_by(
      tried => (
        closer_than(20, sampled, tried, copier),
        closer_than(40, sampled, tried, copier),
        distance(tried.weights),
        book.sum(page => ink(page, tried, copier)),
        (tried.weights.red, tried.weights.green),
      )
    ) else panic("there are candidates")
    if closer_than(20, sampled, best, copier) <= closer_than(20, sampled, brightness, copier) {
      return best
    }

    if saving == 0 { return none }
    saving = max(saving - 5, 0)
  }
}

fn any_span() -> Span {
  Span { bottom: u8(Sim.below(111)), top: u8(120 + Sim.below(136)) }
}

// None, or any that a command line can ask for.
pub fn any_cleaning() -> Cleaning {
  if Sim.below(2) == 0 { return uncleaned }
  Cleaning { red: any_span(), green: any_span(), blue: any_span() }
}

pub fn any_darkest() -> Darkest {
  if Sim.below(2) == 0 { 0 } else { 1 + Sim.below(128) }
}

pub fn any_settings(copier: Copier) -> Settings {
  Settings { copier, cleaning: any_cleaning(), darkest: any_darkest() }
}

pub fn any_conversion(cleaning: Cleaning = uncleaned, darkest: Darkest = 0) -> Conversion {
  red = Sim.below(257)
  green = Sim.below(257 - red)
  Conversion {
    weights: Weights { red, green, blue: 256 - red - green },
    saving: Sim.below(26),
    cleaning,
    darkest,
  }
}

// Walks a grid, and compares each point with the one before it in its row and in its column. The
// borders between areas stand for the points that they explain.
pub fn contrasts(picture: Picture, grid_side: Int = 300) -> List<Contrast> {
  side = (picture.sheet.width * picture.sheet.height).isqrt()
  step = max(1, side / grid_side)
  areas = plain_areas.find(picture, side * 300 / grid_side, step)
  var found = List<Contrast>()
  var last_in_columns: List<(Int, Int)?> = List.filled(picture.sheet.width.ceil_div(step), none)
  for row in 0..picture.sheet.height.ceil_div(step) {
    var last_in_row: (Int, Int)? = none
    for column, edit last_in_column in last_in_columns {
      x = staggered(column, 2 * row + row / step, step, picture.sheet.width)
      y = staggered(row, column, step, picture.sheet.height)
      if is_on_mixed_pixel(picture, x, y, reach: step.ceil_div(3)) { continue }

      for neighbor in [last_in_row, last_in_column] {
        from = neighbor else continue
        (first, second) = (pixel(picture, from.0, from.1), pixel(picture, x, y))
        if areas is some(known) and known.overrule(from, (x, y), first, second) { continue }
        if are_distinct(first, second) {
          found.push(Contrast { first, second, x: u32(x), y: u32(y) })
        }
      }

      last_in_row = (x, y)
      last_in_column = (x, y)
    }
  }

  if areas is some(known) { found.extend(known.borders) }
  found
}

fn staggered(square: Int, turn: Int, step: Int, size: Int) -> Int {
  start = square * step
  start + turn % min(step, size - start)
}

fn is_on_mixed_pixel(picture: Picture, x: Int, y: Int, reach: Int) -> Bool {
  here = pixel(picture, x, y)
  left = pixel(picture, max(x - reach, 0), y)
  right = pixel(picture, min(x + reach, picture.sheet.width - 1), y)
  above = pixel(picture, x, max(y - reach, 0))
  below = pixel(picture, x, min(y + reach, picture.sheet.height - 1))
  is_between(left, here, right) or is_between(above, here, below)
}

fn is_between(start: Color, middle: Color, end: Color) -> Bool {
  whole = squared_distance(start, end)
  [start, end].all(side => 64 <= squared_distance(side, middle) < whole)
}
