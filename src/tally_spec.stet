// What a tally must be. The plain version and the vector one are both proved to give this.
import ./penalty { Deviation, Rules, Tally, Tariff }
import ./stage { Start }
import ./units { endless, never_reached }

pub type Side = early | late
pub type Column = early_points | late_points | gap_points | gap_marks

// One car at one mark. See `Passings`, which has the same in columns.
pub spec data Passing { start: Start?, is_scoring: Bool, due: Int, left: Int, reached: Int }

// The most milliseconds by which the car can have been early, or late, at a mark.
spec fn off(passings: [Passing], side: Side, mark: Int) -> Int {
  if not (0 <= mark < passings.size) { return 0 }
  Passing { due, left, reached, .. } = passings[mark]
  start = passings[mark].start else return endless
  match side {
    :early => start.latest + due - left
    :late => if reached == never_reached { endless } else { reached - (start.earliest + due) }
  }
}

spec fn scores(passings: [Passing], mark: Int) -> Bool {
  0 <= mark < passings.size and passings[mark].is_scoring
}

spec fn is_gap(rules: Rules, passings: [Passing], mark: Int) -> Bool {
  if not (0 <= mark < passings.size) { return false }
  start = passings[mark].start else return true
  start.latest - start.earliest > rules.grace + 2000
    or passings[mark].reached - passings[mark].left > rules.grace + 2000
}

pub spec fn charge(tariff: Tariff, beyond_grace: Int) -> Int {
  min(max(beyond_grace, 0) / 1000 * tariff.rate, tariff.cap)
}

// What one mark adds to a column.
pub spec fn entry(rules: Rules, passings: [Passing], column: Column, mark: Int) -> Int {
  if not scores(passings, mark) { return 0 }
  early = charge(rules.early, off(passings, :early, mark) - rules.grace)
  late = charge(rules.late, off(passings, :late, mark) - rules.grace)
  in_gap = is_gap(rules, passings, mark)
  match column {
    :early_points => if not in_gap and early > late { early } else { 0 }
    :late_points => if not in_gap and early <= late { late } else { 0 }
    :gap_points => if in_gap { max(early, late) } else { 0 }
    :gap_marks => if in_gap { 1 } else { 0 }
  }
}

// What one mark adds to the total.
pub spec fn points_at(rules: Rules, passings: [Passing], mark: Int) -> Int {
  entry(rules, passings, :early_points, mark)
    + entry(rules, passings, :late_points, mark)
    + entry(rules, passings, :gap_points, mark)
}

// A column's sum over the first `marks` marks.
pub spec fn column_sum(rules: Rules, passings: [Passing], column: Column, marks: Int) -> Int {
  if marks <= 0 { return 0 }
  column_sum(rules, passings, column, marks - 1) + entry(rules, passings, column, marks - 1)
}

// The points for the first `marks` marks.
pub spec fn total_to(rules: Rules, passings: [Passing], marks: Int) -> Int {
  column_sum(rules, passings, :early_points, marks)
    + column_sum(rules, passings, :late_points, marks)
    + column_sum(rules, passings, :gap_points, marks)
}

// No mark takes points off.
pub proof fn sums_only_grow(rules: Rules, passings: [Passing], fewer: Int, more: Int) {
  require 0 <= fewer <= more
  claim every column: Column {
    column_sum(rules, passings, column, fewer) <= column_sum(rules, passings, column, more)
  }

  if fewer < more { sums_only_grow(rules, passings, fewer, more - 1) }
}

pub spec fn has_sums(rules: Rules, passings: [Passing], marks: Int, tally: Tally) -> Bool {
  tally.early_points == column_sum(rules, passings, :early_points, marks)
    and tally.late_points == column_sum(rules, passings, :late_points, marks)
    and tally.gap_points == column_sum(rules, passings, :gap_points, marks)
    and tally.gap_marks == column_sum(rules, passings, :gap_marks, marks)
}

// Only a mark that scores and isn't in a gap can have a deviation.
pub spec fn deviation(rules: Rules, passings: [Passing], side: Side, mark: Int) -> Int {
  is_timed = scores(passings, mark) and not is_gap(rules, passings, mark)
  if is_timed { off(passings, side, mark) } else { 0 }
}

// `worst` is the first of the largest deviations in the first `marks` marks.
pub spec fn is_worst(
  rules: Rules,
  passings: [Passing],
  side: Side,
  marks: Int,
  worst: Deviation?,
) -> Bool {
  found = worst else return every i in 0..marks { deviation(rules, passings, side, i) <= 0 }
  found.mark < marks
    and 0 < found.ms == deviation(rules, passings, side, found.mark)
    and (every i in 0..marks { deviation(rules, passings, side, i) <= found.ms })
    and (every i in 0..found.mark { deviation(rules, passings, side, i) < found.ms })
}

pub spec fn is_tally(rules: Rules, passings: [Passing], marks: Int, tally: Tally) -> Bool {
  has_sums(rules, passings, marks, tally)
    and is_worst(rules, passings, :early, marks, tally.worst_early)
    and is_worst(rules, passings, :late, marks, tally.worst_late)
}
