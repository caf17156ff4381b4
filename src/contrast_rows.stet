// Counts the sampled contrasts that a conversion would lose on the copier, 32 at a time.
import ./at_risk { Repeated }
import ./cleaning { Cleaning }
import ./conversion { Conversion, Copier }
import ./lane { ColorRow, LaneConversion, LaneCopier, lanes }
import ./rules { Printing, faint_below, lost_below }

// Two grays on a copy merge if they're fewer levels apart than `visible_gap`, and they're easy to
// tell apart from `clear_gap` on.
pub const visible_gap = 20
pub const clear_gap = 40

// The `faint` contrasts include the `lost` ones.
pub data Losses { lost: Int = 0, faint: Int = 0 }

pub fn Losses.plus(self, other: Losses) -> Losses {
  Losses { lost: @lost + other.lost, faint: @faint + other.faint }
}

data PairRow { first: ColorRow, second: ColorRow, counts: [u8; lanes] }

const empty_row = PairRow {
  first: ColorRow.filled(0),
  second: ColorRow.filled(0),
  counts: [0; lanes],
}

// A lane counts in 16 bits, and one row adds at most 255.
const rows_per_batch = 257
const max_batch_count = 65_535 * lanes

spec fn PairRow.lane_weight(self, k: Int, printing: Printing, limit: Int) -> Int {
  claim 0 <= result <= 255

  if not (0 <= k < lanes) { return 0 }
  gap = printing.level_of_cleaned(@first.at(k)) - printing.level_of_cleaned(@second.at(k))
  if gap.abs() < limit { @counts[k] } else { 0 }
}

spec fn PairRow.weight(self, printing: Printing, limit: Int) -> Int {
  range_list(0, lanes).sum(k => @lane_weight(k, printing, limit))
}

spec fn weight(rows: [PairRow], printing: Printing, limit: Int) -> Int {
  rows.sum(row => row.weight(printing, limit))
}

// The lanes hold `picked` cleaned and in order, and any after those count for nothing.
spec fn holds(rows: [PairRow], picked: [Repeated], cleaning: Cleaning) -> Bool {
  every r, row in rows {
    every k in 0..lanes {
      if picked.get(r * lanes + k) is some(repeated) {
        row.first.at(k) == cleaning.clean(repeated.contrast.first)
          and row.second.at(k) == cleaning.clean(repeated.contrast.second)
          and row.counts[k] == repeated.count
      } else {
        row.counts[k] == 0
      }
    }
  }
}

pub type ContrastRows {
  rows: List<PairRow>,
  pub readonly picked: ProofOnly<List<Repeated>>,
  pub readonly cleaning: Cleaning,
}
  claim @rows.size == @picked.size.ceil_div(lanes) and holds(@rows, @picked, @cleaning)

pub fn ContrastRows.of(contrasts: [Repeated], cleaning: Cleaning) -> ContrastRows {
  claim result.picked == contrasts and result.cleaning == cleaning

  var rows = List.filled(contrasts.size.ceil_div(lanes), empty_row)
  for i, repeated in contrasts {
    invariant holds(rows, contrasts[..i], cleaning)

    edit row = rows[i / lanes]
    row.first.set(i % lanes, cleaning.clean(repeated.contrast.first))
    row.second.set(i % lanes, cleaning.clean(repeated.contrast.second))
    row.counts[i % lanes] = repeated.count
  }

  ContrastRows { rows, picked: proof_only(contrasts), cleaning }
}

pub fn ContrastRows.losses(self, conversion: Conversion, copier: Copier) -> Losses {
  proved require conversion.cleaning == @cleaning
  claim never panics
  claim terminates
  spec printing = Printing { conversion, copier }
  claim result.lost == at_risk.weight(@picked, printing, lost_below)
  claim result.faint == at_risk.weight(@picked, printing, faint_below)

  var losses = Losses {}
  for i in 0..@rows.size.ceil_div(rows_per_batch) {
    spec done = @rows[..min(i * rows_per_batch, @rows.size)]

    invariant losses.lost == weight(done, printing, lost_below)
    invariant losses.faint == weight(done, printing, faint_below)

    batch = @rows.chunk_up_to(i, rows_per_batch)
    losses = losses.plus(batch_losses(batch, conversion, copier))
  }

  proof rows_weigh_the_same(self, @rows.size, printing, lost_below)
  proof rows_weigh_the_same(self, @rows.size, printing, faint_below)
  losses
}

proof fn rows_weigh_the_same(all: ContrastRows, count: Int, printing: Printing, limit: Int) {
  require 0 <= count <= all.rows.size, printing.conversion.cleaning == all.cleaning
  claim weight(all.rows[..count], printing, limit)
    == at_risk.weight(all.picked[..min(count * lanes, all.picked.size)], printing, limit)

  if count > 0 {
    rows_weigh_the_same(all, count - 1, printing, limit)
    start = (count - 1) * lanes
    row = all.rows[count - 1]
    prove every n in 0..=lanes {
      at_risk.weight(all.picked[..start], printing, limit)
          + range_list(0, n).sum(k => row.lane_weight(k, printing, limit))
        == at_risk.weight(all.picked[..min(start + n, all.picked.size)], printing, limit)
    }
  }
}

simd fn batch_losses(rows: [PairRow], conversion: Conversion, copier: Copier) -> Losses {
  require rows.size <= rows_per_batch
  claim never panics
  claim terminates
  claim 0 <= result.lost <= max_batch_count and 0 <= result.faint <= max_batch_count
  spec printing = Printing { conversion, copier }
  claim result.lost == weight(rows, printing, lost_below)
  claim result.faint == weight(rows, printing, faint_below)

  if conversion.darkest > 0 { return count_losses(rows, conversion, copier) }

  // With a constant 0, this copy of the loop is compiled without the lifting.
  count_losses(rows, Conversion { ..conversion, darkest: 0 }, copier)
}

inline fn count_losses(rows: [PairRow], conversion: Conversion, copier: Copier) -> Losses {
  require rows.size <= rows_per_batch

  spec printing = Printing { conversion, copier }
  (lane_conversion, lane_copier) = (LaneConversion(conversion), LaneCopier(copier))
  var lost = [u16(0); lanes], faint = [u16(0); lanes]
  for done, row in rows {
    invariant every k in 0..lanes { lost[k] <= 255 * done and faint[k] <= 255 * done }
    invariant lost.sum(sum => Int(sum)) == weight(rows[..done], printing, lost_below)
    invariant faint.sum(sum => Int(sum)) == weight(rows[..done], printing, faint_below)

    spec (lost_before, faint_before) = (lost, faint)
    for k in 0..lanes {
      invariant every j in 0..lanes {
        lost[j]
          == lost_before[j] + (if j < k { row.lane_weight(j, printing, lost_below) } else { 0 })
      }

      invariant every j in 0..lanes {
        faint[j]
          == faint_before[j] + (if j < k { row.lane_weight(j, printing, faint_below) } else { 0 })
      }

      first = row.first.copied(k, lane_conversion, lane_copier)
      second = row.second.copied(k, lane_conversion, lane_copier)
      proof lane.a_lane_is_printed_plainly(row.first, k, printing)
      proof lane.a_lane_is_printed_plainly(row.second, k, printing)
      gap = max(first, second) - min(first, second)
      count = u16(row.counts[k])
      lost[k] = lost[k] +% (if gap < visible_gap { count } else { 0 })
      faint[k] = faint[k] +% (if gap < clear_gap { count } else { 0 })
    }

    // What each lane gained adds up to the row's weight.
    proof lane.sums_add_up(
      lost_before,
      lost,
      sum => Int(sum),
      k => row.lane_weight(k, printing, lost_below),
    )
  }

  Losses { lost: lost.sum(sum => Int(sum)), faint: faint.sum(sum => Int(sum)) }
}
