// Adds up a car's day, some marks at a time.
import ./advice/lateness { Lateness }
import ./kernel
import ./penalty { Deviation, Passings, Rules, Tally }
import ./route { Route }
import ./score_spec { are_stage_sums, stage_sum }
import ./tally_spec { Column, Passing, column_sum, is_tally, total_to }

pub type Totals {
  pub readonly route: read Route,
  pub readonly marks: Size = 0,
  pub readonly tally: Tally = Tally {},
  pub readonly stage_points: List<Int>,
  pub readonly lateness: Lateness,
  pub readonly done: ProofOnly<List<Passing>> = proof_only([]),
}
  claim @done.size == @marks <= @route.due.size and is_tally(@route.rules, @done, @marks, @tally)
  claim are_stage_sums(@route, @done, @marks, @stage_points)
  claim every method { identical(@route, old @route) }

pub fn Totals.new(route: Route) -> Totals {
  Totals {
    route,
    stage_points: List.filled(route.stages.size, 0),
    lateness: Lateness.new(route.mark_count()),
  }
}

// Adds the next marks, which all belong to the stage with this index.
pub fn Totals.add(edit self, stage: Size, passings: Passings) {
  require @marks + passings.due.size <= @route.mark_count()
  proved require every i in @marks..@marks + passings.due.size { @route.stage_of(i) == stage }
  claim @done == old @done + passings.rows()

  batch = kernel.tally(@route.rules, passings)
  proof tallies_join(@route.rules, @done, @tally, passings.rows(), batch)
  proof stage_sums_join(@route, @done, passings.rows(), stage, @marks + passings.due.size)
  @tally = joined(@tally, batch, @marks)
  @stage_points[stage] += batch.total()
  @done = proof_only(@done + passings.rows())
  @lateness.add(@route.rules, passings)
  @marks += passings.due.size
}

// `later` is the tally of the marks from `from` on, which it counts from 0.
fn joined(earlier: Tally, later: Tally, from: Size) -> Tally {
  Tally {
    early_points: earlier.early_points + later.early_points,
    late_points: earlier.late_points + later.late_points,
    gap_points: earlier.gap_points + later.gap_points,
    gap_marks: earlier.gap_marks + later.gap_marks,
    worst_early: worse(earlier.worst_early, later.worst_early, from),
    worst_late: worse(earlier.worst_late, later.worst_late, from),
  }
}

fn worse(earlier: Deviation?, later: Deviation?, from: Size) -> Deviation? {
  if later is some(found) and found.ms > (earlier?.ms else 0) {
    return Deviation { mark: from + found.mark, ms: found.ms }
  }

  earlier
}

proof fn tallies_join(
  rules: Rules,
  first: [Passing],
  earlier: Tally,
  rest: [Passing],
  later: Tally,
) {
  require first.size <= 1 << 48
  require is_tally(rules, first, first.size, earlier), is_tally(rules, rest, rest.size, later)
  claim if joined(earlier, later, first.size) returns whole {
    is_tally(rules, first + rest, first.size + rest.size, whole)
  }

  sums_join(rules, first, rest, first.size + rest.size)
}

proof fn sums_join(rules: Rules, first: [Passing], rest: [Passing], marks: Int) {
  require 0 <= marks <= first.size + rest.size
  claim every column: Column {
    column_sum(rules, first + rest, column, marks)
      == column_sum(rules, first, column, min(marks, first.size))
        + column_sum(rules, rest, column, marks - first.size)
  }

  if marks > 0 { sums_join(rules, first, rest, marks - 1) }
}

proof fn stage_sums_join(route: Route, first: [Passing], rest: [Passing], stage: Int, marks: Int) {
  require 0 <= marks <= first.size + rest.size
  require every i in first.size..marks { route.stage_of(i) == stage }
  claim every other: Int {
    stage_sum(route, first + rest, other, marks)
      == stage_sum(route, first, other, min(marks, first.size))
        + if other == stage { total_to(route.rules, rest, marks - first.size) } else { 0 }
  }

  if marks > 0 { stage_sums_join(route, first, rest, stage, marks - 1) }
}
