// The vector version of the tally. It works in 32-bit lanes, a block of marks at a time.
import ./penalty { Deviation, Grace, Passings, Rules, Tally, Tariff, gap_margin, plain_tally }

// A block's points fit in a u32, even if every mark costs the largest cap.
const block_marks = 1024

// A Tally of one block. It has the sizes of the worst deviations, but not their places.
data Block {
  early_points: u32,
  late_points: u32,
  gap_points: u32,
  gap_marks: u32,
  worst_early: i32,
  worst_late: i32,
}

inline fn lane_points(tariff: Tariff, off: i32, grace: Grace) -> u32 {
  require off <= 2_100_000_000

  seconds = u32(max(off, grace) - grace) / 1000
  min(seconds * u32(tariff.rate), u32(tariff.cap))
}

// Every `if` in this loop only chooses between values, which keeps it vectorized.
simd fn tally_block(rules: Rules, passings: Passings, from: Size, to: Size) -> Block {
  require from <= to <= passings.due.size, to - from <= block_marks

  var early_sum: u32 = 0, late_sum: u32 = 0, gap_sum: u32 = 0, gap_marks: u32 = 0
  var worst_early: i32 = 0, worst_late: i32 = 0
  for mark in from..to {
    early = passings.due[mark] - passings.left[mark]
    late = passings.reached[mark] - passings.due[mark]
    early_points = lane_points(rules.early, early, rules.grace)
    late_points = lane_points(rules.late, late, rules.grace)
    is_wide = passings.reached[mark] - passings.left[mark] > rules.grace + gap_margin
    is_gap = passings.is_scoring[mark] & is_wide
    is_timed = passings.is_scoring[mark] & (not is_wide)

    early_sum += if is_timed & (early_points > late_points) { early_points } else { 0 }
    late_sum += if is_timed & (early_points <= late_points) { late_points } else { 0 }
    gap_sum += if is_gap { max(early_points, late_points) } else { 0 }
    gap_marks += if is_gap { 1 } else { 0 }
    worst_early = max(worst_early, if is_timed { early } else { 0 })
    worst_late = max(worst_late, if is_timed { late } else { 0 })
  }

  Block {
    early_points: early_sum,
    late_points: late_sum,
    gap_points: gap_sum,
    gap_marks,
    worst_early,
    worst_late,
  }
}

// Turns the start of the block that holds a deviation into its mark.
simd fn locate(rules: Rules, passings: Passings, in_block: Deviation, is_early: Bool) -> Deviation {
  var first: u32 = block_marks
  from = in_block.mark
  for mark in from..min(from + block_marks, passings.due.size) {
    early = passings.due[mark] - passings.left[mark]
    late = passings.reached[mark] - passings.due[mark]
    off = if is_early { early } else { late }
    is_wide = passings.reached[mark] - passings.left[mark] > rules.grace + gap_margin
    is_match = passings.is_scoring[mark] & (not is_wide) & (off == in_block.ms)
    first = min(first, if is_match { u32(mark - from) } else { block_marks })
  }

  Deviation { mark: from + first, ms: in_block.ms }
}

pub fn tally(rules: Rules, passings: Passings) -> Tally {
  tested claim same as plain_tally

  // Until the loop ends, a worst deviation's mark is the first of its block.
  var sum = Tally {}
  for from in 0..passings.due.size by block_marks {
    block = tally_block(rules, passings, from, min(from + block_marks, passings.due.size))
    sum.early_points += block.early_points
    sum.late_points += block.late_points
    sum.gap_points += block.gap_points
    sum.gap_marks += block.gap_marks
    if block.worst_early > (sum.worst_early?.ms else 0) {
      sum.worst_early = Deviation { mark: from, ms: block.worst_early }
    }

    if block.worst_late > (sum.worst_late?.ms else 0) {
      sum.worst_late = Deviation { mark: from, ms: block.worst_late }
    }
  }

  if sum.worst_early is some(worst) {
    sum.worst_early = locate(rules, passings, worst, is_early: true)
  }

  if sum.worst_late is some(worst) {
    sum.worst_late = locate(rules, passings, worst, is_early: false)
  }

  sum
}
