// Estimates the toner that a copy of a page takes.

// The darkness of a copy, summed over its pixels, by the chosen conversion and by ordinary
// brightness. A black pixel adds 255.
pub data Ink { chosen: Int = 0, ordinary: Int = 0 }

pub fn Ink.plus(self, other: Ink) -> Ink {
  Ink { chosen: @chosen + other.chosen, ordinary: @ordinary + other.ordinary }
}

// The share of the copy that toner covers, from 0 for bare paper to 1 for solid black.
pub fn coverage(ink: Int, pixels: Int) -> F64 { F64(ink) / F64(255 * pixels) }

// Cartridges are rated in pages that are 5% covered.
pub fn rated_pages(total_coverage: F64) -> F64 { total_coverage / 0.05 }
