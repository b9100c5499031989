// Scores a car as its readings come, without keeping them. `scoring.score` is the plain version.
import ./car_log { Reading }
import ./delays { Delays }
import ./diagnosis { diagnose }
import ./kernel
import ./lateness { Lateness, block_marks }
import ./penalty { Deviation, Passings, Tally }
import ./route { Route }
import ./scoring { Scorecard }
import ./units { Arrival, Distance, Time, max_distance, never_reached }

// Marks are tallied this many at a time, while their times are still in the cache.
const batch_marks = 16 * block_marks

// The most marks that `pass_several` takes.
pub const several = 256
const room = batch_marks + several

pub type Tracker {
  pub readonly route: read Route,
  delays: read Delays,

  // Before the first reading, the car is at the start.
  pub readonly last: Reading = Reading { time: 0, distance: 0 },

  // The places of the last mark that the car has reached and of the next, or places that it can't
  // be at if there are none.
  last_mark: Int = -1,
  pub readonly next_mark: Int,

  // The times at the marks that are reached, but not yet tallied. The last can still be left later.
  waiting: Size = 0,
  left: [Time; room] = [0; room],
  reached: [Arrival; room] = [0; room],
  due: [Time; room] = [0; room],  // Scratch space for `tally_waiting`.
  tallied: Size = 0,
  tally: Tally = Tally {},
  lateness: Lateness,
}

pub fn Tracker.new(route: Route, delays: Delays) -> Tracker {
  Tracker { route, delays, next_mark: route.mark(0), lateness: Lateness.new(route.mark_count()) }
}

pub inline fn Tracker.add(edit self, reading: Reading, line: Int) {
  reading.check_follows(@last, line)
  @add_in_order(reading)
}

// Adds a reading that's known to follow the last.
pub inline fn Tracker.add_in_order(edit self, reading: Reading) {
  if reading.distance >= @next_mark {
    @pass_marks(reading)
  } else if reading.distance == @last_mark {
    @left[@waiting - 1] = reading.time
  }

  @last = reading
}

pub fn Tracker.is_on_mark(self) -> Bool { @last.distance == @last_mark }

// Where the car leaves the mark that it's on, or reaches the next. Of the readings that are short
// of this, only the last affects the score.
pub fn Tracker.next_change(self) -> Int {
  if @is_on_mark() { @last_mark + 1 } else { @next_mark }
}

fn Tracker.pass_marks(edit self, reading: Reading) {
  while @next_mark <= reading.distance {
    @pass_mark(if @next_mark == reading.distance { reading.time } else { @last.time }, reading.time)
  }
}

inline fn Tracker.pass_mark(edit self, left: Time, reached: Arrival) {
  if @waiting >= batch_marks { @tally_waiting(batch_marks) }
  (@left[@waiting], @reached[@waiting]) = (left, reached)
  @note_marks_reached(1)
}

// Passes `count` marks. `write` gets room for the times at `several`, and fills in at least these.
// The car must have left the mark before them, and the next reading must be short of the mark
// after.
pub inline fn Tracker.pass_several(edit self, count: Size, write: fn(edit [Time], edit [Arrival])) {
  require 1 <= count <= several

  if @waiting >= batch_marks { @tally_waiting(batch_marks) }
  at = @waiting
  write(edit @left[at..at + several], edit @reached[at..at + several])
  @note_marks_reached(count)
}

inline fn Tracker.note_marks_reached(edit self, count: Size) {
  @waiting += count
  @last_mark = @route.mark(@marks_reached() - 1)
  @next_mark = if @last_mark == @route.schedule.finish {
    max_distance + 1
  } else {
    @route.mark(@marks_reached())
  }
}

fn Tracker.marks_reached(self) -> Size { @tallied + @waiting }

fn Tracker.tally_waiting(edit self, count: Size) {
  (from, to) = (@tallied, @tallied + count)
  @delays.write_due_times(@route, from, edit @due[..count])
  passings = Passings {
    is_scoring: @route.is_scoring[from..to],
    due: @due[..count],
    left: @left[..count],
    reached: @reached[..count],
  }

  @tally = joined(@tally, kernel.tally(@route.rules, passings), from)
  @lateness.add(@route.rules, passings)
  @tallied += count
  @waiting -= count
  @left.copy_items(count, 0, @waiting)
  @reached.copy_items(count, 0, @waiting)
}

// `later` is the tally of the marks from `from` on, which it counts from 0.
fn joined(earlier: Tally, later: Tally, from: Size) -> Tally {
  Tally {
    early_points: earlier.early_points + later.early_points,
    late_points: earlier.late_points + later.late_points,
    gap_points: earlier.gap_points + later.gap_points,
    gap_marks: earlier.gap_marks + later.gap_marks,
    worst_early: worse(earlier.worst_early, later.worst_early, from),
    worst_late: worse(earlier.worst_late, later.worst_late, from),
  }
}

fn worse(earlier: Deviation?, later: Deviation?, from: Size) -> Deviation? {
  if later is some(found) and found.ms > (earlier?.ms else 0) {
    return Deviation { mark: from + found.mark, ms: found.ms }
  }

  earlier
}

// The log has ended, so the marks that remain were never reached.
pub fn Tracker.finish(edit self, car: Str) -> Scorecard {
  while @marks_reached() < @route.mark_count() { @pass_mark(@last.time, never_reached) }
  @tally_waiting(@waiting)
  Scorecard {
    car,
    tally: @tally,
    credited_ms: @delays.credit_at(@route.schedule.finish),
    diagnosis: diagnose(@route, @lateness),
  }
}
