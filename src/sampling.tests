import random
import ./color { neutral }
import ./plain
import ./samples { contrasts, leaf, mango, painted, square }
import ./scenes { Blend, Cutting, Dots, mixed, sampled }

test "each side of an object is sampled" {
  found = contrasts(square(mango, leaf))
  expect found.size == 16
  expect found.has(Contrast { first: leaf, second: mango, x: 2, y: 3 })
  expect found.has(Contrast { first: mango, second: leaf, x: 3, y: 6 })
}

test "a flat page, a single pixel and gentle shading have no contrasts" {
  expect contrasts(square(leaf, leaf)).is_empty()
  expect contrasts(painted(1, 1, (_, _) => mango)).is_empty()
  expect contrasts(painted(50, 2, (x, _) => neutral(u8(5 * x)))).is_empty()
}

test "an edge with mixed pixels is one contrast, between the colors on either side of them" {
  line = [
    mango,
    mango,
    Color { red: 160, green: 80, blue: 43 },
    Color { red: 100, green: 110, blue: 47 },
    leaf,
  ]
  expect contrasts(painted(5, 1, (x, _) => line[x]))
    == [Contrast { first: mango, second: leaf, x: 4, y: 0 }]
  expect contrasts(painted(1, 5, (_, y) => line[y]))
    == [Contrast { first: mango, second: leaf, x: 0, y: 4 }]
}

test "a thin line isn't taken for a mixed pixel" {
  expect contrasts(painted(5, 1, (x, _) => if x == 2 { mango } else { leaf })).size == 2
}

test "an edge between the grid points of a large page is found in each of the grid's rows" {
  found = contrasts(painted(600, 600, (x, _) => if x < 302 { mango } else { leaf }))
  expect found == List.filled_by(300, row => Contrast {
    first: mango,
    second: leaf,
    x: u32(302 + row / 2 % 2),
    y: u32(2 * row + 1),
  })
}

test "a ruled line that's thinner than the grid's step is found" {
  is_level = each(true, false)
  page =
    painted(601, 601, (x, y) => if (if is_level { y } else { x }) == 301 { mango } else { leaf })
  expect contrasts(page).size >= 300
}

test "a slanting line across a page of A4 is found" {
  orange = Color { red: 255, green: 200, blue: 0 }
  page = painted(2480, 3508, (x, y) => {
    if 300 <= y < 2300 and 2502 <= x + y < 2508 { orange } else { color.white }
  })

  expect contrasts(page).size >= 100
}

type Step = Int where 2 <= it <= 9

table Direction | x_factor: Int | y_factor: Int {
  level         | 0             | 1
  upright       | 1             | 0
  rising        | 1             | 1
  falling       | 1             | -1
}

test "a level, upright or diagonal hairline is found wherever it lies" (
  step: Step,
  direction: Direction,
  shift: u8,
) {
  side = 5 * step * step
  across = (direction.x_factor + direction.y_factor) * side / 2 + shift % (step * step)
  page = painted(side, side, (x, y) => {
    if direction.x_factor * x + direction.y_factor * y == across { mango } else { leaf }
  })

  expect not contrasts(page, grid_side: side / step).is_empty()
}

type Small = u8 where 1 <= it <= 40

test "any grid finds what the plain version finds, in the same order" (
  width: Small,
  height: Small,
  grid_side: Small,
  seed: u32,
) {
  // Pale noise is often too faint for an edge, or close to being distinct.
  var pale = samples.noise(width, height, seed)
  for edit level in pale.rgb { level = 255 - level / u8(2 + seed % 16) }

  for page in [samples.noise(width, height, seed), samples.drawing(width, height, seed), pale] {
    expect contrasts(page, grid_side) == plain.contrasts(page, grid_side)
  }
}

// How far apart two areas' colors are. Most are only just distinct, or not far from it.
table Gap | levels: Int {
  least   | 32
  small   | 40
  middle  | 60
  large   | 120
}

test "two areas that blend over 5 mm or less are neighbors, in any direction" (
  cutting: Cutting,
  blend: Blend,
  ground: Color,
  toward: Color,
  gap: Gap,
) {
  object = scenes.just_apart(ground, toward, gap.levels)
  found = sampled(cutting.painted(beyond => mixed(ground, object, blend.share(beyond))))
  expect found.count(contrast => scenes.joins(contrast, ground, object, 8)) >= 5
}

test "a sky that fades across the page is no contrast" (cutting: Cutting, from: Color, to: Color) {
  expect sampled(cutting.painted(beyond => mixed(from, to, 0.5 + beyond / 210.0))).is_empty()
}

test "areas of dots are sampled as their average colors, and their dots are no contrasts" (
  drawn: Cutting,
  dots: Dots,
  blend: Blend,
  vivid: Color,
  toward: Color,
  gap: Gap,
) {
  cutting = Cutting { ..drawn, step: max(drawn.step, dots.least_step()) }
  ground = scenes.muted(vivid)
  object = scenes.just_apart(ground, scenes.muted(toward), gap.levels + 4)
  if not [ground, object].all(area => dots.are_fine(area, cutting)) { return }

  page = cutting.painted(beyond => mixed(ground, object, blend.share(beyond)))
  found = sampled(dots.print(page, cutting))
  right = found.count(contrast => scenes.joins(contrast, ground, object, 8))

  // The others are where the blend runs off the page, before it has reached the other color.
  expect right >= 5 and 4 * right >= 3 * found.size
  expect sampled(dots.print(cutting.painted(_ => ground), cutting)).is_empty()
}

test "strokes with 1 mm of plain ground between them are print, and not dots" (
  drawn: Cutting,
  is_hairline: Bool,
) {
  // The grid can miss a hairline that isn't level, upright or diagonal.
  angle = if is_hairline { drawn.angle / 32 * 32 } else { drawn.angle }
  cutting = Cutting { ..drawn, step: max(drawn.step, 5), angle }
  width = if is_hairline { 1.0 / cutting.pixels_per_millimeter() } else { 0.4 }
  found = sampled(cutting.painted(beyond => {
    pitches = beyond / (1.0 + width)
    if (pitches - pitches.floor()) * (1.0 + width) < width { mango } else { leaf }
  }))

  expect not found.is_empty() and found.all(contrast => scenes.joins(contrast, mango, leaf, 0))
}

test "level or upright strokes every millimeter at 300 dpi are print, wherever they lie" {
  (is_level, shift) = (each(true, false), each(0..6))
  page = painted(300, 300, (x, y) => {
    if ((if is_level { y } else { x }) + shift) % 12 < 4 { mango } else { leaf }
  })

  found = sampled(page)
  expect found.size >= 300 and found.all(contrast => scenes.joins(contrast, mango, leaf, 0))
}

test "a hairline on a scan's slightly noisy paper is found" (drawn: Cutting, seed: u32) {
  cutting = Cutting { ..drawn, angle: drawn.angle / 32 * 32 }
  (paper, pencil) = (neutral(220), neutral(170))
  var rng = random.new(seed)
  var page = cutting.painted(beyond => {
    if 0.0 <= beyond * cutting.pixels_per_millimeter() < 1.0 { pencil } else { paper }
  })

  on_clean_paper = sampled(page).size
  for edit level in page.rgb { level = level - 3 + u8(rng.below(7)) }
  expect sampled(page).count(contrast => scenes.joins(contrast, paper, pencil, 3)) == on_clean_paper
}

test "colors with 1 mm of outline or paper between them aren't neighbors" (
  drawn: Cutting,
  dots: Dots?,
  is_paper: Bool,
  blur: u8,
) {
  cutting = Cutting { ..drawn, step: max(drawn.step, dots?.least_step() else 2) }
  outline = if is_paper { color.white } else { color.black }
  page = cutting.painted(beyond => {
    mixed(
      if beyond < 0.0 { leaf } else { mango },
      outline,
      0.5 + (0.5 - beyond.abs()) * 1000.0 / F64(1 + Int(blur)),
    )
  })

  found = sampled(if dots is some(kind) { kind.print(page, cutting) } else { page })
  expect not found.any(contrast => scenes.joins(contrast, leaf, mango, 32))
}

test "colors with a thinner outline between them still are neighbors" {
  page =
    painted(300, 300, (x, _) => if x < 150 { leaf } else if x < 156 { color.black } else { mango })
  expect sampled(page).any(contrast => scenes.joins(contrast, leaf, mango, 0))
}

test "soft edges are found as the plain version finds them" (
  drawn: Cutting,
  blend: Blend,
  colors: [Color; 3],
  dots: Dots?,
) {
  // A stripe of 3 mm is soft on one side, and its other side is sharp or has a line of 1 mm.
  cutting = Cutting { ..drawn, step: 1 + drawn.step / 2 }
  var page = cutting.painted(beyond => {
    if 3.0 < beyond < 4.0 {
      colors[2]
    } else if beyond > 3.0 {
      colors[0]
    } else {
      mixed(colors[0], colors[1], blend.share(beyond))
    }
  })

  if dots is some(kind) { page = kind.print(page, cutting) }
  expect sampled(page) == plain.contrasts(page, scenes.grid_side)
}

test "a scan's blurred outline of 1 mm parts a mango from a leaf, at any slant" {
  // Its edges are blurred over 3 pixels of its 12.
  found = sampled(Cutting { step: 10, angle: u8(4 * each(16..32)), shift: 128 }.painted(beyond => {
    mixed(if beyond < 0.0 { leaf } else { mango }, color.black, 0.5 + 4.0 * (0.5 - beyond.abs()))
  }))

  expect found.count(contrast => scenes.joins(contrast, leaf, mango, 32)) == 0
}
