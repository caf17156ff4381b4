// What the claims mean by a count of contrasts. It goes one contrast at a time, has limits of its
// own, and shares only the plain formulas in conversion.stet with the program.
import ./color { Color }
import ./conversion { Conversion, Copier }
import ./sampling { Contrast }

// NOTES.md calls a contrast lost or faint if its copies are fewer levels apart than these.
pub const lost_below = 20
pub const faint_below = 40

// A conversion and a copier, which together decide what a reader sees.
pub data Printing { conversion: Conversion, copier: Copier }

pub spec fn Printing.level(self, color: Color) -> Int { @copier.copied(@conversion.gray(color)) }

pub spec fn Printing.gap(self, first: Color, second: Color) -> Int {
  (@level(first) - @level(second)).abs()
}

pub spec fn Printing.closer_than(self, limit: Int, contrasts: [Contrast]) -> Int {
  contrasts.count(contrast => @gap(contrast.first, contrast.second) < limit)
}
