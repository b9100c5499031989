// A car's log of time and distance, and what it shows about when the car passed each mark.
import ./input { invalid }
import ./score_spec {
  earliest_start, latest_start, left_time, reached_time, start_of, unlogged_places_add_nothing,
}
import ./stage { Stage, Start, first_start, shortest_wait }
import ./units { Arrival, Distance, Time, never_reached }

pub data Reading { time: Time, distance: Distance }

pub spec fn Reading.follows(self, earlier: Reading) -> Bool {
  earlier.time <= @time and earlier.distance <= @distance
}

pub inline fn Reading.check_follows(self, last: Reading, line: Int) {
  if @time < last.time { fail invalid(line, "the time goes backward") }
  if @distance < last.distance { fail invalid(line, "the distance goes backward") }
}

pub type CarLog { pub readonly readings: List<Reading> = [] }
  claim every j in 0..@readings.size {
    every i in 0..j {
      @readings[i].time <= @readings[j].time and @readings[i].distance <= @readings[j].distance
    }
  }

pub fn CarLog.new() -> CarLog { CarLog {} }

pub fn CarLog.add(edit self, reading: Reading, line: Int) {
  if @readings.last() is some(last) { reading.check_follows(last, line) }
  @readings.push(reading)
}

// A car's times at each mark. A mark that lies between two readings was left no sooner than the
// first, and reached no later than the second.
pub data Alignment { left: List<Time>, reached: List<Arrival> }

// `time` is the latest at which the car is known not to have been past the mark. That's the start,
// if no reading shows it.
pub spec fn is_left(readings: [Reading], mark: Int, time: Int) -> Bool {
  (every reading in readings {
    if reading.distance <= mark { reading.time <= time }
  })
    and (time == 0 or any reading in readings { reading.distance <= mark and reading.time == time })
}

// `time` is the earliest at which the car is known to have got to the mark.
pub spec fn is_reached(readings: [Reading], mark: Int, time: Int) -> Bool {
  (every reading in readings {
    if reading.distance >= mark { reading.time >= time }
  })
    and (time == never_reached
      or any reading in readings { reading.distance >= mark and reading.time == time })
}

pub fn CarLog.align(self, marks: [Distance]) -> Alignment {
  proved require every j in 0..marks.size {
    every i in 0..j { marks[i] <= marks[j] }
  }

  claim result.left.size == marks.size and result.reached.size == marks.size
  claim every i in 0..marks.size { is_left(@readings, marks[i], result.left[i]) }
  claim every i in 0..marks.size { is_reached(@readings, marks[i], result.reached[i]) }

  var left = List<Time>(), reached = List<Arrival>()

  // These count the readings that are short of the mark, and those that aren't past it.
  var short: Size = 0, not_past: Size = 0
  for at, mark in marks {
    invariant short == 0 or (at > 0 and @readings[short - 1].distance < marks[at - 1])
    invariant not_past == 0 or (at > 0 and @readings[not_past - 1].distance <= marks[at - 1])

    while short < @readings.size and @readings[short].distance < mark { short += 1 }
    not_past = max(not_past, short)
    while not_past < @readings.size and @readings[not_past].distance <= mark { not_past += 1 }

    left.push(if not_past == 0 { 0 } else { @readings[not_past - 1].time })
    reached.push(if short == @readings.size { never_reached } else { @readings[short].time })
  }

  Alignment { left, reached }
}

// Returns none if the log never gets past the stage's restart and its overshoot.
pub fn CarLog.start(self, stage: Stage) -> Start? {
  claim result == start_of(@readings, stage)

  if stage.from == 0 { return first_start }
  var earliest = @left(stage.from), latest = @reached(stage.from + 1)
  var at = stage.from
  for i, reading in @readings {
    invariant every done in 0..i { not (at < @readings[done].distance <= stage.overshoot_end()) }
    invariant earliest == earliest_start(@readings, stage.from, at)
    invariant latest == latest_start(@readings, stage.from, at)

    if not (at < reading.distance <= stage.overshoot_end()) { continue }
    proof unlogged_places_add_nothing(@readings, stage.from, at, reading.distance - 1)
    at = reading.distance
    if @left(at) - @reached(at) >= shortest_wait { earliest = @left(at) }
    if @reached(at + 1) - @left(at - 1) >= shortest_wait { latest = @reached(at + 1) }
  }

  proof unlogged_places_add_nothing(@readings, stage.from, at, stage.overshoot_end())
  stage.start_between(earliest, try Time.of(latest))
}

fn CarLog.left(self, place: Int) -> Time {
  claim result == left_time(@readings, place)

  not_past = @readings.partition_point(reading => reading.distance <= place)
  if not_past == 0 { 0 } else { @readings[not_past - 1].time }
}

fn CarLog.reached(self, place: Int) -> Arrival {
  claim result == reached_time(@readings, place)

  short = @readings.partition_point(reading => reading.distance < place)
  if short == @readings.size { never_reached } else { @readings[short].time }
}
