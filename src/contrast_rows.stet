// Counts the sampled contrasts that a conversion would lose on the copier, 32 at a time.
import ./at_risk { Repeated }
import ./conversion { Conversion, Copier }
import ./lane { ColorRow, LaneConversion, LaneCopier, lanes }

// Two grays on a copy merge if they're fewer levels apart than `visible_gap`, and they're easy to
// tell apart from `clear_gap` on.
pub const visible_gap = 20
pub const clear_gap = 40

// The `faint` contrasts include the `lost` ones.
pub data Losses { lost: Int = 0, faint: Int = 0 }

pub fn Losses.plus(self, other: Losses) -> Losses {
  Losses { lost: @lost + other.lost, faint: @faint + other.faint }
}

data PairRow { first: ColorRow, second: ColorRow, counts: [u8; lanes] }

const empty_row = PairRow {
  first: ColorRow.filled(0),
  second: ColorRow.filled(0),
  counts: [0; lanes],
}

// A lane counts in 16 bits, and one row adds at most 255.
const rows_per_batch = 257
const max_batch_count = 65_535 * lanes

pub type ContrastRows { rows: List<PairRow> }

pub fn ContrastRows.of(contrasts: [Repeated]) -> ContrastRows {
  var rows = List.filled(contrasts.size.ceil_div(lanes), empty_row)
  for i, repeated in contrasts {
    edit row = rows[i / lanes]
    row.first.set(i % lanes, repeated.contrast.first)
    row.second.set(i % lanes, repeated.contrast.second)
    row.counts[i % lanes] = repeated.count
  }

  ContrastRows { rows }
}

pub fn ContrastRows.losses(self, conversion: Conversion, copier: Copier) -> Losses {
  claim never panics
  claim terminates

  var losses = Losses {}
  for i in 0..@rows.size.ceil_div(rows_per_batch) {
    batch = @rows.chunk_up_to(i, rows_per_batch)
    losses = losses.plus(batch_losses(batch, LaneConversion(conversion), LaneCopier(copier)))
  }

  losses
}

simd fn batch_losses(rows: [PairRow], conversion: LaneConversion, copier: LaneCopier) -> Losses {
  require rows.size <= rows_per_batch
  claim never panics
  claim terminates
  claim 0 <= result.lost <= max_batch_count and 0 <= result.faint <= max_batch_count

  var lost = [u16(0); lanes], faint = [u16(0); lanes]
  for row in rows {
    for k in 0..lanes {
      first = copier.copied(row.first.gray(k, conversion))
      second = copier.copied(row.second.gray(k, conversion))
      gap = max(first, second) - min(first, second)
      count = u16(row.counts[k])
      lost[k] = lost[k] +% (if gap < visible_gap { count } else { 0 })
      faint[k] = faint[k] +% (if gap < clear_gap { count } else { 0 })
    }
  }

  Losses { lost: lost.sum(sum => Int(sum)), faint: faint.sum(sum => Int(sum)) }
}
