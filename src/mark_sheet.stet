// Takes a car's times at each mark in turn, and tallies them a batch at a time.
import ./advice/lateness { packed_block_marks }
import ./delays { Delays }
import ./penalty { Passings }
import ./route { Route }
import ./score_spec { Times, passing_at }
import ./stage { Start, first_start }
import ./tally_spec
import ./totals { Totals }
import ./units { Arrival, Time }

// Marks are tallied this many at a time, while their times are still in the cache.
const batch_marks = 16 * packed_block_marks

// The most marks that `add_several` takes.
pub const several = 256
const room = batch_marks + several

pub type MarkSheet {
  pub readonly route: read Route,
  pub readonly delays: read Delays,

  // The starts of the stages so far. Each is added before the marks that are past its overshoot.
  pub readonly starts: List<Start?> = [first_start],

  // The times at the marks that aren't yet tallied. The last can still be left later.
  waiting: Size = 0,
  left: [Time; room] = [0; room],
  reached: [Arrival; room] = [0; room],
  due: [Time; room] = [0; room],  // Scratch space for `tally_waiting`.
  pub readonly totals: Totals,

  // Every mark so far.
  pub readonly times: ProofOnly<List<Times>> = proof_only([]),
}
  claim @times.size == @totals.marks + @waiting and @waiting <= room
  claim identical(@totals.route, @route) and @totals.marks <= @route.due.size
  claim every i in @totals.marks..@times.size {
    @times[i].left == @left[i - @totals.marks] and @times[i].reached == @reached[i - @totals.marks]
  }

  claim are_passings(@route, @delays, @starts, @times, @totals.done)
  claim every method {
    identical(@route, old @route) and identical(@delays, old @delays)
  }

// `done` has the first few marks, with these starts and times.
spec fn are_passings(
  route: Route,
  delays: Delays,
  starts: [Start?],
  times: [Times],
  done: [tally_spec.Passing],
) -> Bool {
  done.size <= min(times.size, route.due.size) and every i in 0..done.size {
    route.stage_of(i) < starts.size
      and done[i] == passing_at(route, delays, i, starts[route.stage_of(i)], times[i])
  }
}

pub fn MarkSheet.new(route: Route, delays: Delays) -> MarkSheet {
  MarkSheet { route, delays, totals: Totals.new(route) }
}

pub fn MarkSheet.size(self) -> Size { @totals.marks + @waiting }

pub fn MarkSheet.add_start(edit self, start: Start?) { @starts.push(start) }

pub inline fn MarkSheet.add(edit self, left: Time, reached: Arrival) {
  claim @times == old @times + [Times { left, reached }]

  if @waiting >= batch_marks { @tally_waiting(@batch_size()) }
  (@left[@waiting], @reached[@waiting]) = (left, reached)
  @waiting += 1
  @times = proof_only(@times + [Times { left, reached }])
}

// Adds `count` marks. `write` gets room for the times at `several`, and fills in at least these.
pub inline fn MarkSheet.add_several(
  edit self,
  count: Size,
  write: fn(edit [Time], edit [Arrival]),
) {
  require count <= several

  if @waiting >= batch_marks { @tally_waiting(@batch_size()) }
  at = @waiting
  write(edit @left[at..at + several], edit @reached[at..at + several])
  @waiting += count
  @times = proof_only(
    @times + range_list(at, at + count).map(i => Times { left: @left[i], reached: @reached[i] })
  )
}

pub inline fn MarkSheet.leave_last_at(edit self, left: Time) {
  claim @times.size == old @times.size > 0
  claim @times
    == (old @times).with_item_at(@times.size - 1, Times { ..(old @times)[@times.size - 1], left })

  @left[@waiting - 1] = left
  spec last = @times.size - 1
  @times = proof_only(@times.with_item_at(last, Times { ..@times[last], left }))
}

// Every mark must be on the sheet by now.
pub fn MarkSheet.tally_the_rest(edit self) {
  claim @times == old @times and @starts == old @starts and @totals.marks == @times.size

  @tally_waiting(@waiting)
}

// An overshoot has at most 100 marks, which are held back until their stage's start is known.
fn MarkSheet.batch_size(self) -> Size {
  min(batch_marks, @route.marks_before_stage(@starts.size) - @totals.marks)
}

fn MarkSheet.tally_waiting(edit self, count: Size) {
  require count <= @waiting, @totals.marks + count <= @route.mark_count()
  claim @times == old @times and @starts == old @starts and @waiting == old @waiting - count

  // Each stage's marks are tallied apart, from its own start.
  first = @totals.marks
  var from: Size = 0
  while from < count {
    invariant from <= count and @totals.marks == first + from and identical(@totals.route, @route)

    stage = @route.stage_index(first + from)
    to = min(count, @route.marks_before_stage(stage + 1) - first)
    @delays.write_due_times(@route, stage, first + from, edit @due[from..to])
    @totals.add(stage, Passings {
      start: @starts[stage],
      is_scoring: @route.is_scoring[first + from..first + to],
      due: @due[from..to],
      left: @left[from..to],
      reached: @reached[from..to],
    })

    from = to
  }

  @waiting -= count
  @left.copy_items(count, 0, @waiting)
  @reached.copy_items(count, 0, @waiting)
}
