// Estimates the toner that a copy of a page takes.
import ./conversion { Conversion, Copier }
import ./lane { LaneConversion, LaneCopier }
import ./picture { Picture }

// A batch's ink is added up in 32 bits.
const pixels_per_batch = 1 << 16

// The share of the copy that toner covers, from 0 for bare paper to 1 for solid black.
pub fn coverage(picture: Picture, conversion: Conversion, copier: Copier) -> F64 {
  var ink = 0
  for batch in picture.rgb.chunks(3 * pixels_per_batch) {
    ink += batch_ink(batch, LaneConversion(conversion), LaneCopier(copier))
  }

  F64(ink) / F64(255 * picture.width * picture.height)
}

simd fn batch_ink(rgb: [u8], conversion: LaneConversion, copier: LaneCopier) -> u32 {
  require rgb.size <= 3 * pixels_per_batch

  var ink: u32 = 0
  for i in 0..rgb.size / 3 {
    gray = conversion.gray(rgb[3 * i], rgb[3 * i + 1], rgb[3 * i + 2])
    ink = ink +% u32(255 -% copier.copied(gray))
  }

  ink
}

// Cartridges are rated in pages that are 5% covered.
pub fn rated_pages(total_coverage: F64) -> F64 { total_coverage / 0.05 }
