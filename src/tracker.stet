// Scores a car as its readings come, without keeping them. `scoring.score` is the plain version.
import ./advice/diagnosis { diagnose }
import ./car_log { Reading, is_left, is_reached }
import ./delays { Delays }
import ./departure { Departure, departure_carries_on }
import ./mark_sheet { MarkSheet, several }
import ./route { Route }
import ./score_spec {
  Times, are_starts, left_time, passed_waits_stand, passings_of, reached_places_stand, reached_time,
  start_of, starts_stand, times_at,
}
import ./scoring { Scorecard }
import ./stage { Stage }
import ./units { Arrival, Time, max_distance, never_reached }

// Before the first reading, the car is at the start.
const at_start = Reading { time: 0, distance: 0 }

pub type Tracker {
  pub readonly last: Reading = at_start,

  // The places of the last mark that the car has reached and of the next, or places that it can't
  // be at if there are none.
  pub readonly last_mark: Int = -1,
  pub readonly next_mark: Int,

  // The next place from which the car may start a stage. That's where it is if it's in an
  // overshoot, or else the next restart's line, or a place that it can't get past if there's none.
  pub readonly start_place: Int,
  departure: Departure = Departure.new(0, 0),  // This is only read in an overshoot.
  pub readonly sheet: MarkSheet,
  pub readonly readings: ProofOnly<List<Reading>> = proof_only([]),
}
  claim every method { @is_for(old @sheet.route, old @sheet.delays) }

pub spec fn Tracker.is_for(self, route: Route, delays: Delays) -> Bool {
  identical(@sheet.route, route) and identical(@sheet.delays, delays)
}

// The sheet has just the marks that the car has reached and the stages that it has started, with
// the times that its readings give.
pub spec fn Tracker.is_up_to_date(self) -> Bool {
  @agrees_with(@readings)
    and ends_with(@readings, @last)
    and @last_mark <= @last.distance < @next_mark
    and @last.distance <= @start_place
}

pub spec fn ends_with(readings: [Reading], last: Reading) -> Bool {
  last == (readings.last() else at_start) and every reading in readings { last.follows(reading) }
}

pub spec fn Tracker.agrees_with(self, readings: [Reading]) -> Bool {
  @knows_its_marks() and @knows_its_starts(readings) and every i in 0..@sheet.times.size {
    is_left(readings, @sheet.route.place_of(i), @sheet.times[i].left)
      and is_reached(readings, @sheet.route.place_of(i), @sheet.times[i].reached)
  }
}

spec fn Tracker.knows_its_marks(self) -> Bool {
  (route, reached) = (@sheet.route, @sheet.times.size)
  reached <= route.due.size
    and @last_mark == (if reached == 0 { -1 } else { route.place_of(reached - 1) })
    and @next_mark
      == if reached == route.due.size { max_distance + 1 } else { route.place_of(reached) }
}

spec fn Tracker.knows_its_starts(self, readings: [Reading]) -> Bool {
  are_starts(@sheet.route, readings, @sheet.starts)
    and not @sheet.starts.has(none)
    and @sheet.starts.size > 0
    and @knows_its_departure(readings)
}

spec fn Tracker.knows_its_departure(self, readings: [Reading]) -> Bool {
  stage = @next_stage() else return @start_place == max_distance
  @start_place == stage.from
    or (stage.from < @start_place <= stage.overshoot_end()
      and @departure.is_for(readings, stage.from, @start_place))
}

spec fn Tracker.next_stage(self) -> Stage? { @sheet.route.stages.get(@sheet.starts.size) }

pub fn Tracker.new(route: Route, delays: Delays) -> Tracker {
  claim result.is_up_to_date() and result.readings == [] and result.is_for(route, delays)

  Tracker {
    next_mark: route.mark(0),
    start_place: route.restart_after(0) else max_distance,
    sheet: MarkSheet.new(route, delays),
  }
}

pub inline fn Tracker.add(edit self, reading: Reading, line: Int) {
  proved require @is_up_to_date()
  claim succeeds == reading.follows(old @last)
  claim @is_up_to_date()
    and @readings == if succeeds { old @readings + [reading] } else { old @readings }

  reading.check_follows(@last, line)
  @add_in_order(reading)
}

pub inline fn Tracker.add_in_order(edit self, reading: Reading) {
  proved require @is_up_to_date(), reading.follows(@last)
  claim @is_up_to_date() and @readings == old @readings + [reading]

  proof known_starts_stand(self, @readings + [reading])
  if reading.distance > @start_place { @pass_restarts(reading) }
  if reading.distance >= @next_mark {
    @pass_marks(reading)
  } else if reading.distance == @last_mark {
    @sheet.leave_last_at(reading.time)
  }

  @last = reading
  @readings = proof_only(@readings + [reading])
}

// Goes on to the last of `readings` without reading the others. Either those can't affect the
// score, or their times are already on the sheet.
pub inline fn Tracker.skip_to(edit self, last: Reading, readings: ProofOnly<List<Reading>>) {
  proved require ends_with(readings, last), @last_mark <= last.distance < @next_mark
  proved require last.distance <= @start_place
  proved require @agrees_with(readings) or (@is_behind(readings) and last.distance < @next_change())
  claim @is_up_to_date() and @readings == readings

  proof {
    if @is_behind(readings) { known_starts_stand(self, readings) }
  }

  if last.distance == @last_mark { @sheet.leave_last_at(last.time) }
  @last = last
  @readings = readings
}

// It's up to date with the first of these readings, and the rest follow them.
pub spec fn Tracker.is_behind(self, readings: [Reading]) -> Bool {
  @is_up_to_date()
    and @readings.is_prefix_of(readings)
    and every i in @readings.size..readings.size { readings[i].follows(@last) }
}

// Readings that are past a mark don't change its times.
pub proof fn passed_marks_stand(tracker: Tracker, readings: [Reading]) {
  require tracker.is_behind(readings)
  require every i in tracker.readings.size..readings.size {
    readings[i].distance > tracker.last_mark
  }

  claim tracker.agrees_with(readings)

  known_starts_stand(tracker, readings)
}

pub fn Tracker.is_on_mark(self) -> Bool { @last.distance == @last_mark }

// Where the car leaves the mark that it's on, reaches the next or gets past `start_place`. Of the
// readings that are short of this, only the last affects the score.
pub fn Tracker.next_change(self) -> Int {
  min(if @is_on_mark() { @last_mark + 1 } else { @next_mark }, @start_place + 1)
}

// Later readings change nothing that's known about the car's starts.
proof fn known_starts_stand(tracker: Tracker, readings: [Reading]) {
  require tracker.is_behind(readings)
  claim tracker.knows_its_starts(readings)

  starts_stand(tracker.sheet.route, tracker.readings, readings, tracker.sheet.starts)
  if tracker.next_stage() is some(stage) and stage.from < tracker.start_place {
    reached_places_stand(tracker.readings, readings, tracker.start_place)
    passed_waits_stand(tracker.readings, readings, stage.from, tracker.start_place - 1)
  }
}

fn Tracker.pass_restarts(edit self, reading: Reading) {
  proved require ends_with(@readings, @last), reading.follows(@last)
  proved require @knows_its_starts(@readings + [reading]), @last.distance <= @start_place
  claim @knows_its_starts(@readings + [reading]) and reading.distance <= @start_place
  claim @last == old @last and @readings == old @readings and @sheet.times == old @sheet.times
  claim @last_mark == old @last_mark and @next_mark == old @next_mark

  while @start_place < reading.distance {
    invariant @knows_its_starts(@readings + [reading]) and @last.distance <= @start_place

    stage = @sheet.route.stages[@sheet.starts.size]
    spec log = @readings + [reading]
    prove left_time(log, @start_place) == @last.time
    prove reached_time(log, @start_place + 1) == reading.time
    if @start_place == stage.from {
      @departure = Departure.new(@last.time, reading.time)
    } else {
      @departure.move_on(@last.time, reading.time)
    }

    spec furthest = min(reading.distance, stage.overshoot_end() + 1)
    proof departure_carries_on(@departure, log, stage.from, @start_place + 1, furthest)
    if reading.distance <= stage.overshoot_end() {
      @start_place = reading.distance
      return
    }

    start = stage.start_between(@departure.earliest, @departure.latest)
    prove start_of(log, stage) == start
    @sheet.add_start(start)
    @start_place = @sheet.route.restart_after(@sheet.starts.size - 1) else max_distance
  }
}

// The sheet is `before`, and then marks that the car passed on its way from `@last` to `distance`,
// where it was at `time`.
spec fn Tracker.has_passed(self, before: [Times], distance: Int, time: Int) -> Bool {
  @knows_its_marks()
    and @last_mark <= distance
    and before.is_prefix_of(@sheet.times)
    and every i in before.size..@sheet.times.size {
      @sheet.times[i].reached == time
        and @sheet.times[i].left
          == if @sheet.route.place_of(i) == distance { time } else { @last.time }
    }
}

fn Tracker.pass_marks(edit self, reading: Reading) {
  spec is_sound = (old self).knows_its_marks() and old @last_mark <= reading.distance
  claim @last == old @last and @readings == old @readings and reading.distance < @next_mark
  claim if is_sound {
    @has_passed(old @sheet.times, reading.distance, reading.time)
  }

  while @next_mark <= reading.distance {
    @pass_mark(if @next_mark == reading.distance { reading.time } else { @last.time }, reading.time)
  }
}

inline fn Tracker.pass_mark(edit self, left: Time, reached: Arrival) {
  claim @sheet.times == old @sheet.times + [Times { left, reached }]
  claim @last == old @last and @readings == old @readings
  claim if @sheet.times.size <= @sheet.route.due.size { @knows_its_marks() }

  @sheet.add(left, reached)
  @find_marks()
}

// It's `before` with `count` more marks on its sheet.
pub spec fn Tracker.has_more_marks(self, before: Tracker, count: Int) -> Bool {
  @is_for(before.sheet.route, before.sheet.delays)
    and @last == before.last
    and @readings == before.readings
    and @start_place == before.start_place
    and @departure == before.departure
    and @sheet.starts == before.sheet.starts
    and @sheet.times.size == before.sheet.times.size + count
    and before.sheet.times.is_prefix_of(@sheet.times)
    and if @sheet.times.size <= @sheet.route.due.size { @knows_its_marks() }
}

// Passes `count` marks, whose times are written as for `MarkSheet.add_several`. The car must have
// left the mark before them, and the next reading must be short of the mark after.
pub inline fn Tracker.pass_several(edit self, count: Size, write: fn(edit [Time], edit [Arrival])) {
  require 1 <= count <= several

  @sheet.add_several(count, write)
  @find_marks()
}

inline fn Tracker.find_marks(edit self) {
  @last_mark = @sheet.route.mark(@sheet.size() - 1)
  @next_mark = if @last_mark == @sheet.route.schedule.finish {
    max_distance + 1
  } else {
    @sheet.route.mark(@sheet.size())
  }
}

// The log has ended, so the stages that remain were never started, and the marks never reached.
pub fn Tracker.finish(edit self, car: Str) -> Scorecard {
  spec is_sound = (old self).is_up_to_date()
  claim if is_sound {
    result.is_for(@sheet.route, car, @sheet.delays, old @readings)
  }

  while @sheet.starts.size < @sheet.route.stages.size {
    invariant if is_sound { are_starts(@sheet.route, @readings, @sheet.starts) }

    @sheet.add_start(none)
  }

  while @sheet.size() < @sheet.route.mark_count() {
    invariant if is_sound {
      @has_passed(old @sheet.times, max_distance + 1, never_reached)
    }

    @pass_mark(@last.time, never_reached)
  }

  prove if is_sound {
    every i in 0..@sheet.route.due.size {
      @sheet.times[i] == times_at(@readings, @sheet.route.place_of(i))
    }
  }

  @sheet.tally_the_rest()
  prove if is_sound {
    @sheet.totals.done == passings_of(@sheet.route, @sheet.delays, @readings)
  }

  Scorecard {
    car,
    tally: @sheet.totals.tally,
    starts: @sheet.starts,
    stage_points: @sheet.totals.stage_points,
    credited_ms: @sheet.delays.credit_at(@sheet.route.schedule.finish),
    diagnosis: diagnose(@sheet.route, @sheet.totals.lateness),
  }
}
