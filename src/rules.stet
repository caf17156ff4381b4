// What the claims mean by gray pages, contrasts, ink and a file that may be replaced. It goes one
// item at a time, has limits of its own, and shares only the plain formulas in conversion.stet and
// cleaning.stet with the program.
import file_details
import io
import ./cleaning { Cleaning, uncleaned }
import ./color { Color, black, white }
import ./contrast { Contrast }
import ./conversion { Conversion, Copier }

// NOTES.md calls a contrast lost or faint if its copies are fewer levels apart than these.
pub const lost_below = 20
pub const faint_below = 40

// A conversion and a copier, which together decide what a reader sees.
pub data Printing { conversion: Conversion, copier: Copier }

pub spec fn Printing.level(self, color: Color) -> Int { @copier.copied(@conversion.gray(color)) }

// The same, of a color that has already had the conversion's cleaning.
pub spec fn Printing.level_of_cleaned(self, cleaned: Color) -> Int {
  claim 0 <= result <= 255

  @copier.copied(@conversion.gray_of_cleaned(cleaned))
}

pub spec fn Printing.gap(self, first: Color, second: Color) -> Int {
  (@level(first) - @level(second)).abs()
}

pub spec fn Printing.closer_than(self, limit: Int, contrasts: [Contrast]) -> Int {
  contrasts.count(contrast => @gap(contrast.first, contrast.second) < limit)
}

// Whether the book is cleaned, and both of the colors clean to pure white, or both to pure black.
pub spec fn is_erased(contrast: Contrast, cleaning: Cleaning) -> Bool {
  (first, second) = (cleaning.clean(contrast.first), cleaning.clean(contrast.second))
  cleaning != uncleaned and first == second and (first == white or first == black)
}

// The color of the pixel whose RGB bytes start at `at`.
pub spec fn pixel_at(rgb: [u8], at: Int) -> Color {
  Color { red: rgb.get(at) else 0, green: rgb.get(at + 1) else 0, blue: rgb.get(at + 2) else 0 }
}

// A black pixel takes 255, and paper takes none.
pub spec fn Printing.ink(self, color: Color) -> Int {
  claim 0 <= result <= 255

  255 - @level(color)
}

// The ink of the first `count` pixels.
pub spec fn Printing.ink_up_to(self, rgb: [u8], count: Int) -> Int {
  range_list(0, count).sum(i => @ink(pixel_at(rgb, 3 * i)))
}

pub spec fn Printing.total_ink(self, rgb: [u8]) -> Int { @ink_up_to(rgb, rgb.size / 3) }

// Whether each pixel of each row of `colors` has its plain gray in the same place in `grays`.
pub spec fn are_grays_of(grays: [List<u8>], colors: [List<u8>], conversion: Conversion) -> Bool {
  grays.size == colors.size and every y, row in grays {
    3 * row.size == colors[y].size
      and every x, gray in row { gray == conversion.gray(pixel_at(colors[y], 3 * x)) }
  }
}

// Whether nothing had this name, or else an ordinary file did whose first bytes said gray.
pub spec fn was_seen_free_or_gray(path: Path) -> Bool {
  any file_details.metadata(asked, follows_link) returned found {
    asked == path
      and not follows_link
      and (if found is some(there) {
        there.kind is :file and any io.File.read_exact(file, at, _) returned some(start) {
          file.name == path.display() and at == 0 and says_gray(start)
        }
      })
  }
}

// A binary PGM's magic number, or a PNG's header with the color type for gray with no alpha.
pub spec fn says_gray(start: [u8]) -> Bool {
  start.starts_with("P5")
    or (start.size > 25
      and start[..8] == [0x89, 0x50, 0x4e, 0x47, 0x0d, 0x0a, 0x1a, 0x0a]
      and start[12..16] == "IHDR".bytes
      and start[25] == 0)
}
