// The plain version of areas.stet, with sets of cells and none of the program's maps or limits.
import ./color { Color }
import ./contrast { Contrast }
import ./picture { Picture }
import ./plain_cells { Cell, are_distinct, average, color_by, levels }

// A cell's column and row, or a pixel's x and y.
type Place = (Int, Int)

// `scale` is the pixels in 250 mm.
pub type Found {
  scale: Int,
  side: Int,
  columns: Int,
  rows: Int,
  cells: List<Cell>,
  near_sharp: Set<Place> = Set(),
  explained: Set<Place> = Set(),
  pub borders: List<Contrast> = [],
}

pub fn find(picture: Picture, scale: Int, grid_step: Int) -> Found? {
  side = max(scale.ceil_div(500), 1)
  (columns, rows) = (picture.sheet.width / side - 1, picture.sheet.height / side - 1)
  if scale < 150 or columns < 1 or rows < 1 { return none }

  cells =
    List.filled_by(columns * rows, i => plain_cells.cell(picture, side, i % columns, i / columns))
  var found = Found { scale, side, columns, rows, cells }
  places = List.filled_by(cells.size, i => (i % columns, i / columns))
  if side > 1 { found.explained = found.dots(places) }
  sharp = places.filter(place => found.is_sharp(place) and not found.explained.has(place))
  found.near_sharp = widened(sharp, 1)
  for row in 0..rows {
    for way in [(1, 0), (0, 1)] {
      for column in 0..columns { found.try_border((column, row), way, grid_step) }
    }
  }

  found
}

fn around(place: Place, radius: Int) -> List<Place> {
  side = 2 * radius + 1
  List.filled_by(side * side, i => (place.0 - radius + i % side, place.1 - radius + i / side))
}

fn widened(places: [Place], radius: Int) -> Set<Place> {
  Set.of(places.flat_map(place => around(place, radius)))
}

fn Found.is_on_page(self, place: Place) -> Bool { 0 <= place.0 < @columns and 0 <= place.1 < @rows }

fn Found.cell(self, place: Place) -> Cell {
  nearest = @cells[place.1.clamp(0, @rows - 1) * @columns + place.0.clamp(0, @columns - 1)]
  if @is_on_page(place) { nearest } else { Cell { ..nearest, roughest: 0, calmest: 0 } }
}

fn Found.is_sharp(self, place: Place) -> Bool {
  ground = around(place, 1).map(other => @cell(other).calmest).min() else panic("there are nine")
  @cell(place).roughest >= 32 + min(ground, 24)
}

fn Found.dots(self, places: [Place]) -> Set<Place> {
  var found = places.filter(
    place => around(place, 3).count(other => {
      cell = @cell(other)
      cell.roughest >= 24 and cell.calmest >= cell.roughest / 3
    }) >= 40
  )

  for _ in 0..10 {
    found = widened(found, 1).keys().filter(place => @cell(place).roughest >= 24)
  }

  widened(found, 2)
}

fn Found.color(self, place: Place) -> Color {
  color_by(channel => average([64, 128, 64], x => {
    average([64, 128, 64], y => levels(@cell((place.0 + x - 2, place.1 + y - 2)).color)[channel])
  }))
}

fn moved(place: Place, way: Place, count: Int) -> Place {
  (place.0 + count * way.0, place.1 + count * way.1)
}

type Change = [Int; 3]

fn change(from: Color, to: Color) -> Change {
  (a, b) = (levels(from), levels(to))
  [b[0] - a[0], b[1] - a[1], b[2] - a[2]]
}

// In ninths of a gray level squared.
fn dot(a: Change, b: Change) -> Int { 2 * a[0] * b[0] + 4 * a[1] * b[1] + 3 * a[2] * b[2] }
fn square(a: Change) -> Int { dot(a, a) }

fn Found.slope(self, place: Place, way: Place) -> Change {
  change(@color(moved(place, way, -1)), @color(moved(place, way, 1)))
}

fn is_tail(here: Change, peak: Change) -> Bool {
  6 * dot(here, peak) < square(peak) or 4 * dot(here, peak).pow(2) < 225 * square(peak)
}

fn turns(here: Change, peak: Change) -> Bool {
  square(here) >= 576 and 2 * max(dot(here, peak), 0).pow(2) < square(here) * square(peak)
}

// How many cells the change goes on for, from its peak.
fn Found.reach(self, peak: Place, way: Place) -> Int? {
  slope = @slope(peak, way)
  var count = 1
  loop {
    place = moved(peak, way, count)
    if not @is_on_page(place) { return count }
    if @near_sharp.has(place) { return none }

    here = @slope(place, way)
    if is_tail(here, slope) or turns(here, slope) { break }
    if square(here) > square(slope) or (square(here) == square(slope) and way.0 + way.1 < 0) {
      return none
    }

    count += 1
  }

  colors = List.filled_by(4, i => @color(moved(peak, way, count - 1 + i)))
  if turns(change(colors[0], colors[1]), slope) { return count - 1 }
  for more in 0..2 {
    step = change(colors[more + 1], colors[more + 2])
    creeps = dot(step, slope) > 0 and is_tail(step, slope) and not turns(step, slope)
    if not creeps or @near_sharp.has(moved(peak, way, count + more + 1)) { return count + more }
  }

  count + 2
}

fn Found.try_border(edit self, peak: Place, way: Place, grid_step: Int) {
  steepness = square(@slope(peak, way))
  if steepness < 81 or @near_sharp.has(peak) { return }
  if square(@slope(moved(peak, way, -1), way)) >= steepness { return }
  if square(@slope(moved(peak, way, 1), way)) > steepness { return }

  before = @reach(peak, (-way.0, -way.1)) else return
  after = @reach(peak, way) else return
  (start, end) = (moved(peak, way, -before), moved(peak, way, after))
  (first, second) = (@color(start), @color(end))
  if before + after > (7 * @scale).ceil_div(250 * @side) + 8 or not are_distinct(first, second) {
    return
  }

  if [start, end].any(place => 4 * square(@slope(place, (way.1, way.0))) > steepness) { return }

  for count in -before..=after { @explained.add(moved(peak, way, count)) }
  line = if way.0 == 1 { peak.1 } else { peak.0 }
  if line * @side % grid_step < @side {
    (x, y) = (min(end.0 + 1, @columns) * @side, min(end.1 + 1, @rows) * @side)
    @borders.push(Contrast { first, second, x: u32(x), y: u32(y) })
  }
}

fn Found.nearest(self, pixel: Place) -> Place {
  ((pixel.0 + @side / 2) / @side - 1, (pixel.1 + @side / 2) / @side - 1)
}

// Whether two of the grid's points, with these colors, aren't to be compared.
pub fn Found.overrule(self, from: Place, to: Place, first: Color, second: Color) -> Bool {
  [from, to].any(pixel => @explained.has(@nearest(pixel))) or @parts(from, to, first, second)
}

fn Found.parts(self, from: Place, to: Place, first: Color, second: Color) -> Bool {
  (across, down) = (to.0 - from.0, to.1 - from.1)
  if 250 * 250 * (across * across + down * down) <= @scale * @scale { return false }

  (whole, count) = (change(first, second), max(across.abs(), down.abs()) / @side + 1)
  List.filled_by(count - 1, i => i + 1).any(i => {
    between = @cell(@nearest((from.0 + across * i / count, from.1 + down * i / count))).color
    part = change(first, between)
    if dot(part, whole) <= 0 { return 9 * square(part) > square(whole) }
    if dot(part, whole) >= square(whole) {
      return 9 * square(change(second, between)) > square(whole)
    }

    9 * (square(part) * square(whole) - dot(part, whole).pow(2)) > square(whole).pow(2)
  })
}
