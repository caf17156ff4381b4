// Converts a page a row at a time, and adds up its ink on the way.
import masks
import cpu/simd512
import ./conversion { Conversion, Copier, ordinary }
import ./lane { LaneConversion, LaneCopier }
import ./picture { Side, color_at }
import ./toner { Ink }

// Most of a drawing's row is like the one above it, so only the blocks that differ are converted.
const block_pixels = 64
const block_bytes = 3 * block_pixels

// The lists hold the latest row, with white paper after it to fill the last block. The inks are
// how dark each pixel is on the copy.
pub type Renderer {
  pub readonly conversion: Conversion,
  copier: Copier,
  pub readonly width: Side,
  rgb: List<u8>,
  grays: List<u8>,
  inks: List<u8>,
  ordinary_inks: List<u8>,
  row_ink: Ink = Ink {},
  pub readonly ink: Ink = Ink {},
}
  where grays.size == width.round_up(block_pixels)
    and rgb.size == 3 * grays.size
    and inks.size == grays.size
    and ordinary_inks.size == grays.size

pub fn Renderer.new(width: Side, conversion: Conversion, copier: Copier) -> Renderer {
  size = width.round_up(block_pixels)
  Renderer {
    conversion,
    copier,
    width,
    rgb: List.filled(3 * size, u8(255)),
    grays: List.filled(size, u8(255)),
    inks: List.filled(size, u8(0)),
    ordinary_inks: List.filled(size, u8(0)),
  }
}

pub fn Renderer.latest_grays(self) -> [u8] { @grays[..@width] }

pub simd fn Renderer.add_row(edit self, row: [u8]) {
  require row.size == 3 * @width

  // A pixel's gray is the plain version's, so it depends on nothing but the pixel's color.
  tested claim every i, gray in @latest_grays() { gray == @conversion.gray(color_at(row, i)) }

  simd512.enable()
  (conversion, copier) = (LaneConversion(@conversion), LaneCopier(@copier))
  var has_changed = false
  for i in 0..@grays.size / block_pixels {
    if not catch_up(edit @rgb.chunk(i, block_bytes), row.chunk_up_to(i, block_bytes)) { continue }
    convert_block(
      @rgb.chunk(i, block_bytes),
      conversion,
      copier,
      edit @grays.chunk(i, block_pixels),
      edit @inks.chunk(i, block_pixels),
      edit @ordinary_inks.chunk(i, block_pixels),
    )
    has_changed = true
  }

  if has_changed {
    @row_ink = Ink { chosen: total(@inks), ordinary: total(@ordinary_inks) }
  }

  @ink = @ink.plus(@row_ink)
}

// Copies `latest` to the start of `block`, and returns whether that changed anything.
inline fn catch_up(edit block: [u8], latest: [u8]) -> Bool {
  require block.size == block_bytes, latest.size <= block_bytes

  if latest.size < block_bytes {
    if block[..latest.size] == latest { return false }
    block[..latest.size].copy_from(latest)
    return true
  }

  var changes = [u8(0); 64]
  for start in 0..block_bytes by 64 {
    for k in 0..64 { changes[k] |= block[start + k] ^ latest[start + k] }
  }

  if masks.bitmask_x64(k => changes[k] != 0) == 0 { return false }
  for k in 0..block_bytes { block[k] = latest[k] }
  true
}

inline fn convert_block(
  rgb: [u8],
  conversion: LaneConversion,
  copier: LaneCopier,
  edit grays: [u8],
  edit inks: [u8],
  edit ordinary_inks: [u8],
) {
  require rgb.size == block_bytes, grays.size == block_pixels
  require inks.size == block_pixels, ordinary_inks.size == block_pixels

  usual = LaneConversion(ordinary)
  for k in 0..block_pixels {
    (red, green, blue) = (rgb[3 * k], rgb[3 * k + 1], rgb[3 * k + 2])
    gray = conversion.gray(red, green, blue)
    grays[k] = u8.wrap(gray)
    inks[k] = u8.wrap(255 -% copier.copied(gray))
    ordinary_inks[k] = u8.wrap(255 -% copier.copied(usual.mix(red, green, blue)))
  }
}

inline fn total(inks: [u8]) -> Int {
  var sum = 0
  for ink in inks { sum += ink }
  sum
}
