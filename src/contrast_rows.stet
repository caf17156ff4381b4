// Counts the sampled contrasts that a conversion would lose on the copier, 32 at a time.
import ./conversion { Conversion, Copier }
import ./lane { ColorRow, LaneConversion, LaneCopier, lanes }
import ./sampling { Contrast }

// Two grays on a copy merge if they're fewer levels apart than `visible_gap`, and they're easy to
// tell apart from `clear_gap` on.
pub const visible_gap = 20
const clear_gap = 40

// The `faint` contrasts include the `lost` ones.
pub data Losses { lost: Int = 0, faint: Int = 0 }

data PairRow { first: ColorRow, second: ColorRow }

// Black beside white is never faint, so it can fill the last row.
const padding = PairRow { first: ColorRow.filled(0), second: ColorRow.filled(255) }

// A lane counts in 16 bits.
const rows_per_batch = 65_535

pub type ContrastRows { rows: List<PairRow> = [], pub readonly size: Size = 0 }

pub fn ContrastRows.new() -> ContrastRows { ContrastRows {} }

pub fn ContrastRows.extend(edit self, contrasts: [Contrast]) {
  for contrast in contrasts {
    if @size % lanes == 0 { @rows.push(padding) }
    edit row = @rows[@size / lanes]
    row.first.set(@size % lanes, contrast.first)
    row.second.set(@size % lanes, contrast.second)
    @size += 1
  }
}

pub fn ContrastRows.losses(self, conversion: Conversion, copier: Copier) -> Losses {
  var losses = Losses {}
  for batch in @rows.chunks(rows_per_batch) {
    add_losses(edit losses, batch, LaneConversion(conversion), LaneCopier(copier))
  }

  losses
}

simd fn add_losses(
  edit losses: Losses,
  rows: [PairRow],
  conversion: LaneConversion,
  copier: LaneCopier,
) {
  require rows.size <= rows_per_batch

  var lost = [u16(0); lanes], faint = [u16(0); lanes]
  for row in rows {
    for k in 0..lanes {
      first = copier.copied(row.first.gray(k, conversion))
      second = copier.copied(row.second.gray(k, conversion))
      gap = max(first, second) - min(first, second)
      lost[k] = lost[k] +% u16(gap < visible_gap)
      faint[k] = faint[k] +% u16(gap < clear_gap)
    }
  }

  losses.lost += lost.sum(count => Int(count))
  losses.faint += faint.sum(count => Int(count))
}
