// Pictures and settings that several modules' tests share.
import random
import ./color { Color }
import ./contrast { Contrast }
import ./conversion { Copier }
import ./palette { Palette }
import ./picture { Picture, Sheet, color_at }
import ./sampling { Sampler }
import ./settings { Settings }

// Ordinary brightness gives these two nearly the same gray.
pub const mango = Color { red: 220, green: 50, blue: 40 }
pub const leaf = Color { red: 40, green: 140, blue: 50 }

// What a command line with no options gives.
pub const usual_copier = Copier { darkening: 15 }
pub const usual_settings = Settings { copier: usual_copier }

// How far a channel is above its page's base. Neighbors that are only just distinct are the ones
// that a curve can merge.
pub type Offset = u8 where it <= 60

pub fn painted(width: Int, height: Int, paint: fn(Int, Int) -> Color) -> Picture {
  var rgb = List<u8>()
  for y in 0..height {
    for x in 0..width {
      color = paint(x, y)
      rgb.extend([color.red, color.green, color.blue])
    }
  }

  Picture { sheet: Sheet { width, height }, rgb }
}

pub fn pixel(picture: Picture, x: Int, y: Int) -> Color {
  require 0 <= x < picture.sheet.width, 0 <= y < picture.sheet.height

  color_at(picture.rgb, y * picture.sheet.width + x)
}

// A square of 4 by 4 pixels, in the middle of a page of 8 by 8.
pub fn square(inside: Color, outside: Color) -> Picture {
  painted(8, 8, (x, y) => if 2 <= x < 6 and 2 <= y < 6 { inside } else { outside })
}

pub fn noise(width: Int, height: Int, seed: u32) -> Picture {
  var rng = random.new(seed)
  rgb = List.filled_by(3 * width * height, _ => u8(rng.below(256)))
  Picture { sheet: Sheet { width, height }, rgb }
}

pub fn ppm(picture: Picture) -> List<u8> {
  concat(["P6\n{picture.sheet.width} {picture.sheet.height}\n255\n", picture.rgb])
}

// A few flat rectangles on white paper.
pub fn drawing(width: Int, height: Int, seed: u32) -> Picture {
  var rng = random.new(seed), page = painted(width, height, (_, _) => color.white)
  for _ in 0..6 {
    (left, top) = (rng.below(width), rng.below(height))
    (right, bottom) = (left + rng.below(width - left), top + rng.below(height - top))
    paint = List.filled_by(3, _ => u8(rng.below(6) * 51))
    for y in top..=bottom {
      for x in left..=right { page.rgb.chunk(y * width + x, 3).copy_from(paint) }
    }
  }

  page
}

// What the program's own sampler finds.
pub fn contrasts(picture: Picture, grid_side: Int = sampling.usual_grid_side) -> List<Contrast> {
  var sampler = Sampler(picture.sheet, grid_side)
  for row in picture.rgb.chunks(3 * picture.sheet.width) { sampler.add_row(row) }
  sampler.finish()
}

pub fn palette_of(picture: Picture) -> Palette {
  var palette = Palette()
  palette.add_pixels(picture.rgb)
  palette
}
