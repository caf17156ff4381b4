// Estimates the toner that a copy of a page takes.
import ./conversion { Conversion, Copier }
import ./rules { Printing }

// The darkness of a copy, summed over its pixels, by the chosen conversion and by ordinary
// brightness. A black pixel adds 255.
pub data Ink { chosen: Int = 0, ordinary: Int = 0 }

// Whether these are the plain totals over rows of RGB bytes.
pub spec fn Ink.is_of(self, rows: [List<u8>], chosen: Conversion, copier: Copier) -> Bool {
  @chosen == rows.sum(row => Printing { conversion: chosen, copier }.total_ink(row))
    and @ordinary
      == rows.sum(row => Printing { conversion: conversion.ordinary, copier }.total_ink(row))
}

pub fn Ink.plus(self, other: Ink) -> Ink {
  Ink { chosen: @chosen + other.chosen, ordinary: @ordinary + other.ordinary }
}

// The share of the copy that toner covers, from 0 for bare paper to 1 for solid black.
pub fn coverage(ink: Int, pixels: Int) -> F64 { F64(ink) / F64(255 * pixels) }

// Cartridges are rated in pages that are 5% covered.
pub fn rated_pages(total_coverage: F64) -> F64 { total_coverage / 0.05 }
