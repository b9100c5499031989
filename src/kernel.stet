// The vector version of the tally. It works in 32-bit lanes, a block of marks at a time.
import ./penalty { Deviation, Grace, Passings, Rules, Tally, Tariff, gap_margin, plain_tally }
import ./stage { Start, first_start }
import ./tally_spec { Passing, Side, charge, column_sum, deviation, has_sums, is_tally, is_worst }
import ./units { Arrival, Time, endless, never_reached }

// A block's points fit in a u32, even if every mark costs the largest cap.
const tally_block_marks = 1024

// A Tally of one block. It has the sizes of the worst deviations, but not their places.
data Block {
  early_points: u32,
  late_points: u32,
  gap_points: u32,
  gap_marks: u32,
  worst_early: i32,
  worst_late: i32,
}

// The block's sums are those of the marks in `from..to`.
spec fn adds_up(
  rules: Rules,
  passings: [Passing],
  from: Int,
  to: Int,
  early: Int,
  late: Int,
  gap: Int,
  gap_marks: Int,
) -> Bool {
  early
      == column_sum(rules, passings, :early_points, to)
        - column_sum(rules, passings, :early_points, from)
    and late
      == column_sum(rules, passings, :late_points, to)
        - column_sum(rules, passings, :late_points, from)
    and gap
      == column_sum(rules, passings, :gap_points, to)
        - column_sum(rules, passings, :gap_points, from)
    and gap_marks
      == column_sum(rules, passings, :gap_marks, to) - column_sum(rules, passings, :gap_marks, from)
}

// `ms` is the largest deviation in `from..to`, or 0 if that's larger.
spec fn is_peak(
  rules: Rules,
  passings: [Passing],
  side: Side,
  from: Int,
  to: Int,
  ms: Int,
) -> Bool {
  ms >= 0
    and (every i in from..to { deviation(rules, passings, side, i) <= ms })
    and (ms == 0 or any i in from..to { deviation(rules, passings, side, i) == ms })
}

// `worst` has the largest deviation in the first `marks` marks, and the first block that it's in.
spec fn is_worst_block(
  rules: Rules,
  passings: [Passing],
  side: Side,
  marks: Int,
  worst: Deviation?,
) -> Bool {
  found = worst else return every i in 0..marks { deviation(rules, passings, side, i) <= 0 }
  found.ms > 0
    and (any i in found.mark..min(found.mark + tally_block_marks, marks) {
      deviation(rules, passings, side, i) == found.ms
    })
    and (every i in 0..marks { deviation(rules, passings, side, i) <= found.ms })
    and (every i in 0..found.mark { deviation(rules, passings, side, i) < found.ms })
}

// A stage's start, in a form that needs no branches.
data LaneStart { times: Start, is_started: Bool, is_in_gap: Bool }

inline fn LaneStart.of(rules: Rules, start: Start?) -> LaneStart {
  LaneStart {
    times: start else first_start,
    is_started: start is not none,
    is_in_gap: rules.is_start_in_gap(start),
  }
}

inline fn LaneStart.early(self, due: Time, left: Time) -> i32 {
  if @is_started { @times.latest + due - left } else { endless }
}

inline fn LaneStart.late(self, due: Time, reached: Arrival) -> i32 {
  if @is_started & (reached != never_reached) { reached - due - @times.earliest } else { endless }
}

inline fn LaneStart.is_wide(self, left: Time, reached: Arrival, grace: Grace) -> Bool {
  @is_in_gap | (reached - left > grace + gap_margin)
}

inline fn lane_points(tariff: Tariff, off: i32, grace: Grace) -> u32 {
  require off <= endless
  claim result == charge(tariff, off - grace)

  seconds = u32(max(off, grace) - grace) / 1000
  min(seconds * u32(tariff.rate), u32(tariff.cap))
}

// Every `if` in this loop only chooses between values, which keeps it vectorized.
simd fn tally_block(rules: Rules, passings: Passings, from: Size, to: Size) -> Block {
  require from <= to <= passings.due.size, to - from <= tally_block_marks
  claim adds_up(
    rules,
    passings.rows(),
    from,
    to,
    result.early_points,
    result.late_points,
    result.gap_points,
    result.gap_marks,
  )
  claim is_peak(rules, passings.rows(), :early, from, to, result.worst_early)
  claim is_peak(rules, passings.rows(), :late, from, to, result.worst_late)

  start = LaneStart.of(rules, passings.start)
  var early_sum: u32 = 0, late_sum: u32 = 0, gap_sum: u32 = 0, gap_marks: u32 = 0
  var worst_early: i32 = 0, worst_late: i32 = 0
  for mark in from..to {
    early = start.early(passings.due[mark], passings.left[mark])
    late = start.late(passings.due[mark], passings.reached[mark])
    early_points = lane_points(rules.early, early, rules.grace)
    late_points = lane_points(rules.late, late, rules.grace)
    is_wide = start.is_wide(passings.left[mark], passings.reached[mark], rules.grace)
    is_gap = passings.is_scoring[mark] & is_wide
    is_timed = passings.is_scoring[mark] & (not is_wide)

    early_sum += if is_timed & (early_points > late_points) { early_points } else { 0 }
    late_sum += if is_timed & (early_points <= late_points) { late_points } else { 0 }
    gap_sum += if is_gap { max(early_points, late_points) } else { 0 }
    gap_marks += if is_gap { 1 } else { 0 }
    worst_early = max(worst_early, if is_timed { early } else { 0 })
    worst_late = max(worst_late, if is_timed { late } else { 0 })
  }

  Block {
    early_points: early_sum,
    late_points: late_sum,
    gap_points: gap_sum,
    gap_marks,
    worst_early,
    worst_late,
  }
}

// Turns the start of the block that holds a deviation into its mark.
simd fn locate(rules: Rules, passings: Passings, in_block: Deviation, side: Side) -> Deviation {
  proved require is_worst_block(rules, passings.rows(), side, passings.due.size, in_block)
  claim is_worst(rules, passings.rows(), side, passings.due.size, result)

  start = LaneStart.of(rules, passings.start)
  var first: u32 = tally_block_marks
  from = in_block.mark
  for mark in from..min(from + tally_block_marks, passings.due.size) {
    invariant every i in from..min(from + first, mark) {
      deviation(rules, passings.rows(), side, i) != in_block.ms
    }

    invariant first == tally_block_marks
      or (from + first < mark
        and deviation(rules, passings.rows(), side, from + first) == in_block.ms)

    early = start.early(passings.due[mark], passings.left[mark])
    late = start.late(passings.due[mark], passings.reached[mark])
    off = if side == :early { early } else { late }
    is_wide = start.is_wide(passings.left[mark], passings.reached[mark], rules.grace)
    is_match = passings.is_scoring[mark] & (not is_wide) & (off == in_block.ms)
    first = min(first, if is_match { u32(mark - from) } else { tally_block_marks })
  }

  Deviation { mark: from + first, ms: in_block.ms }
}

pub fn tally(rules: Rules, passings: Passings) -> Tally {
  claim same as plain_tally
  claim is_tally(rules, passings.rows(), passings.due.size, result)

  // Until the loop ends, a worst deviation's mark is the first of its block.
  var sum = Tally {}, from: Size = 0
  while from < passings.due.size {
    invariant from <= passings.due.size and has_sums(rules, passings.rows(), from, sum)
    invariant is_worst_block(rules, passings.rows(), :early, from, sum.worst_early)
    invariant is_worst_block(rules, passings.rows(), :late, from, sum.worst_late)

    to = min(from + tally_block_marks, passings.due.size)
    block = tally_block(rules, passings, from, to)

    // These sums can't overflow unless the plain version's do.
    proof tally_spec.sums_only_grow(rules, passings.rows(), to, passings.due.size)
    prove has_sums(rules, passings.rows(), passings.due.size, plain_tally(rules, passings))
    sum.early_points += block.early_points
    sum.late_points += block.late_points
    sum.gap_points += block.gap_points
    sum.gap_marks += block.gap_marks
    if block.worst_early > (sum.worst_early?.ms else 0) {
      sum.worst_early = Deviation { mark: from, ms: block.worst_early }
    }

    if block.worst_late > (sum.worst_late?.ms else 0) {
      sum.worst_late = Deviation { mark: from, ms: block.worst_late }
    }

    from = to
  }

  if sum.worst_early is some(worst) { sum.worst_early = locate(rules, passings, worst, :early) }

  if sum.worst_late is some(worst) { sum.worst_late = locate(rules, passings, worst, :late) }

  sum
}
