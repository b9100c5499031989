// Takes a car's times at each mark in turn, and tallies them a batch at a time.
import ./delays { Delays }
import ./kernel
import ./lateness { Lateness, block_marks }
import ./penalty { Deviation, Passings, Rules, Tally }
import ./route { Route }
import ./score_spec { Times, passing_at, passings_of }
import ./tally_spec { Column, Passing, column_sum, is_tally }
import ./units { Arrival, Time }

// Marks are tallied this many at a time, while their times are still in the cache.
const batch_marks = 16 * block_marks

// The most marks that `add_several` takes.
pub const several = 256
const room = batch_marks + several

pub type MarkSheet {
  pub readonly route: read Route,
  pub readonly delays: read Delays,

  // The times at the marks that aren't yet tallied. The last can still be left later.
  waiting: Size = 0,
  left: [Time; room] = [0; room],
  reached: [Arrival; room] = [0; room],
  due: [Time; room] = [0; room],  // Scratch space for `tally_waiting`.
  tallied: Size = 0,
  tally: Tally = Tally {},
  pub readonly lateness: Lateness,

  // Every mark so far, and those of them that are tallied.
  pub readonly times: ProofOnly<List<Times>> = proof_only([]),
  done: ProofOnly<List<Passing>> = proof_only([]),
}
  claim @times.size == @tallied + @waiting and @waiting <= room
  claim @done.size == @tallied <= @route.due.size
  claim every i in @tallied..@times.size {
    @times[i].left == @left[i - @tallied] and @times[i].reached == @reached[i - @tallied]
  }

  claim every i in 0..@tallied { @done[i] == passing_at(@route, @delays, i, @times[i]) }
  claim is_tally(@route.rules, @done, @tallied, @tally)
  claim every method {
    identical(@route, old @route) and identical(@delays, old @delays)
  }

pub fn MarkSheet.new(route: Route, delays: Delays) -> MarkSheet {
  MarkSheet { route, delays, lateness: Lateness.new(route.mark_count()) }
}

pub fn MarkSheet.size(self) -> Size { @tallied + @waiting }

pub inline fn MarkSheet.add(edit self, left: Time, reached: Arrival) {
  claim @times == old @times + [Times { left, reached }]

  if @waiting >= batch_marks { @tally_waiting(batch_marks) }
  (@left[@waiting], @reached[@waiting]) = (left, reached)
  @waiting += 1
  @times = proof_only(@times + [Times { left, reached }])
}

// Adds `count` marks. `write` gets room for the times at `several`, and fills in at least these.
pub inline fn MarkSheet.add_several(
  edit self,
  count: Size,
  write: fn(edit [Time], edit [Arrival]),
) {
  require count <= several

  if @waiting >= batch_marks { @tally_waiting(batch_marks) }
  at = @waiting
  write(edit @left[at..at + several], edit @reached[at..at + several])
  @waiting += count
  @times = proof_only(
    @times + range_list(at, at + count).map(i => Times { left: @left[i], reached: @reached[i] })
  )
}

pub inline fn MarkSheet.leave_last_at(edit self, left: Time) {
  claim @times.size == old @times.size > 0
  claim @times
    == (old @times).with_item_at(@times.size - 1, Times { ..(old @times)[@times.size - 1], left })

  @left[@waiting - 1] = left
  spec last = @times.size - 1
  @times = proof_only(@times.with_item_at(last, Times { ..@times[last], left }))
}

// Every mark must be on the sheet by now.
pub fn MarkSheet.final_tally(edit self) -> Tally {
  claim @times == old @times and @times.size <= @route.due.size
  claim is_tally(@route.rules, passings_of(@route, @delays, @times), @times.size, result)

  @tally_waiting(@waiting)
  @tally
}

fn MarkSheet.tally_waiting(edit self, count: Size) {
  claim @times == old @times and @waiting == old @waiting - count

  (from, to) = (@tallied, @tallied + count)
  @delays.write_due_times(@route, from, edit @due[..count])
  passings = Passings {
    is_scoring: @route.is_scoring[from..to],
    due: @due[..count],
    left: @left[..count],
    reached: @reached[..count],
  }

  batch = kernel.tally(@route.rules, passings)
  proof tallies_join(@route.rules, @done, @tally, passings.rows(), batch)
  @tally = joined(@tally, batch, from)
  @done = proof_only(@done + passings.rows())
  @lateness.add(@route.rules, passings)
  @tallied += count
  @waiting -= count
  @left.copy_items(count, 0, @waiting)
  @reached.copy_items(count, 0, @waiting)
}

// `later` is the tally of the marks from `from` on, which it counts from 0.
fn joined(earlier: Tally, later: Tally, from: Size) -> Tally {
  Tally {
    early_points: earlier.early_points + later.early_points,
    late_points: earlier.late_points + later.late_points,
    gap_points: earlier.gap_points + later.gap_points,
    gap_marks: earlier.gap_marks + later.gap_marks,
    worst_early: worse(earlier.worst_early, later.worst_early, from),
    worst_late: worse(earlier.worst_late, later.worst_late, from),
  }
}

fn worse(earlier: Deviation?, later: Deviation?, from: Size) -> Deviation? {
  if later is some(found) and found.ms > (earlier?.ms else 0) {
    return Deviation { mark: from + found.mark, ms: found.ms }
  }

  earlier
}

proof fn tallies_join(
  rules: Rules,
  first: [Passing],
  earlier: Tally,
  rest: [Passing],
  later: Tally,
) {
  require first.size <= 1 << 48
  require is_tally(rules, first, first.size, earlier), is_tally(rules, rest, rest.size, later)
  claim if joined(earlier, later, first.size) returns whole {
    is_tally(rules, first + rest, first.size + rest.size, whole)
  }

  sums_join(rules, first, rest, first.size + rest.size)
}

proof fn sums_join(rules: Rules, first: [Passing], rest: [Passing], marks: Int) {
  require 0 <= marks <= first.size + rest.size
  claim every column: Column {
    column_sum(rules, first + rest, column, marks)
      == column_sum(rules, first, column, min(marks, first.size))
        + column_sum(rules, rest, column, marks - first.size)
  }

  if marks > 0 { sums_join(rules, first, rest, marks - 1) }
}
