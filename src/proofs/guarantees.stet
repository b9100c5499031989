// The steps behind the promises to a crew.
part of guarantees

// `wide` allows every time that `narrow` does.
spec fn is_as_wide(wide: Passing, narrow: Passing) -> Bool {
  wide.left <= narrow.left
    and narrow.reached <= wide.reached <= never_reached
    and is_start_as_wide(wide.start, narrow.start)
}

spec fn is_start_as_wide(wide: Start?, narrow: Start?) -> Bool {
  outer = wide else return true
  narrow is some(inner) and outer.earliest <= inner.earliest and inner.latest <= outer.latest
}

proof fn times_widen(full: [Reading], gappy: [Reading], place: Int) {
  require every reading in gappy { full.has(reading) }
  claim left_time(gappy, place) <= left_time(full, place)
  claim reached_time(full, place) <= reached_time(gappy, place) <= never_reached
}

proof fn start_widens(full: [Reading], gappy: [Reading], stage: Stage) {
  require every reading in gappy { full.has(reading) }
  claim is_start_as_wide(start_of(gappy, stage), start_of(full, stage))

  waits_widen(full, gappy, stage.from, stage.from + stage.overshoot)
}

// With fewer readings, fewer waits are shown and more could be hidden.
proof fn waits_widen(full: [Reading], gappy: [Reading], line: Int, end: Int) {
  require every reading in gappy { full.has(reading) }
  decreases end - line

  claim earliest_start(gappy, line, end) <= earliest_start(full, line, end) <= left_time(full, end)
  claim latest_start(full, line, end)
    <= latest_start(gappy, line, end)
    <= reached_time(gappy, end + 1)

  times_widen(full, gappy, end - 1)
  times_widen(full, gappy, end)
  times_widen(full, gappy, end + 1)
  if line < end { waits_widen(full, gappy, line, end - 1) }
}

proof fn a_wider_mark_costs_more(rules: Rules, narrow: [Passing], wide: [Passing], mark: Int) {
  require 0 <= mark < narrow.size == wide.size
  require wide[mark].due == narrow[mark].due, wide[mark].is_scoring == narrow[mark].is_scoring
  require if narrow[mark].is_scoring { is_as_wide(wide[mark], narrow[mark]) }
  claim points_at(rules, wide, mark) >= points_at(rules, narrow, mark)
}

proof fn wider_costs_more(rules: Rules, narrow: [Passing], wide: [Passing], marks: Int) {
  require 0 <= marks <= narrow.size == wide.size
  require every i in 0..marks {
    wide[i].due == narrow[i].due and wide[i].is_scoring == narrow[i].is_scoring
  }

  require every i in 0..marks {
    if narrow[i].is_scoring { is_as_wide(wide[i], narrow[i]) }
  }

  claim total_to(rules, wide, marks) >= total_to(rules, narrow, marks)

  if marks > 0 {
    wider_costs_more(rules, narrow, wide, marks - 1)
    a_wider_mark_costs_more(rules, narrow, wide, marks - 1)
  }
}

proof fn on_time_is_free(rules: Rules, passings: [Passing], marks: Int) {
  require every passing in passings {
    passing.start is some(start)
      and passing.reached < never_reached
      and passing.reached <= start.earliest + passing.due
      and start.latest + passing.due <= passing.left
  }

  claim total_to(rules, passings, marks) == 0

  if marks > 0 { on_time_is_free(rules, passings, marks - 1) }
}

proof fn stage_sums_add_up(route: Route, passings: [Passing], marks: Int, points: [Int]) {
  require are_stage_sums(route, passings, marks, points)
  claim points.sum() == total_to(route.rules, passings, marks)

  if marks > 0 {
    stage = route.stage_of(marks - 1)
    before = points[stage] - points_at(route.rules, passings, marks - 1)
    stage_sums_add_up(route, passings, marks - 1, points.with_item_at(stage, before))
  }
}

proof fn credit_is_the_stages_own(delays: Delays, stage: Stage, end: Int, place: Int) {
  require stage.from < place <= end
  claim delays.approved_in(stage, place)
    == delays_in(delays, stage, end)
      .filter(delay => delay.is_approved and delay.at <= place)
      .sum(delay => delay.ms)
}

spec fn is_start_later(first: Start?, second: Start?, ms: Int) -> Bool {
  sooner = first else return second is none
  second is some(start)
    and start.earliest == sooner.earliest + ms
    and start.latest == sooner.latest + ms
}

proof fn rounding_keeps_whole_intervals(time: Int, interval: Interval, intervals: Size) {
  require time >= 0
  claim nearest_multiple(time + intervals * interval, interval)
    == nearest_multiple(time, interval) + intervals * interval
}

proof fn a_start_moves_with_its_readings(
  one: [Reading],
  other: [Reading],
  stage: Stage,
  intervals: Size,
) {
  spec later = intervals * stage.interval
  spec end = stage.from + stage.overshoot

  require stage.from > 0 or intervals == 0
  require every place in stage.from..=end { leaves_later(one, other, place, later) }

  claim is_start_later(start_of(one, stage), start_of(other, stage), later)
  claim 0 <= later <= max_time

  waits_move_with_their_readings(one, other, stage.from, end, later)
  rounding_keeps_whole_intervals(earliest_start(one, stage.from, end), stage.interval, intervals)
  rounding_keeps_whole_intervals(latest_start(one, stage.from, end), stage.interval, intervals)
}

proof fn waits_move_with_their_readings(
  one: [Reading],
  other: [Reading],
  line: Int,
  end: Int,
  ms: Int,
) {
  require line <= end, every place in line..=end { leaves_later(one, other, place, ms) }
  decreases end - line

  claim earliest_start(other, line, end) == earliest_start(one, line, end) + ms
  claim latest_start(other, line, end) == put_back(latest_start(one, line, end), ms)

  if line < end {
    waits_move_with_their_readings(one, other, line, end - 1, ms)
  }
}

proof fn a_later_mark_costs_the_same(
  rules: Rules,
  first: [Passing],
  second: [Passing],
  mark: Int,
  ms: Int,
) {
  require 0 <= mark < first.size == second.size, 0 <= ms <= max_time

  spec one = first[mark]
  spec other = second[mark]

  require one.due == other.due, one.is_scoring == other.is_scoring
  require other.left <= max_time, one.reached <= max_time or one.reached == never_reached
  require is_start_later(one.start, other.start, ms)
  require other.left == one.left + ms, other.reached == put_back(one.reached, ms)

  claim points_at(rules, first, mark) == points_at(rules, second, mark)
}

proof fn driving_on_adds_nothing(log: CarLog, line: Int, place: Int, end: Int) {
  require line <= place <= end
  require every further in place + 1..=end { not may_wait_at(log.readings, further) }
  decreases end - place

  claim earliest_start(log.readings, line, end) == earliest_start(log.readings, line, place)
  claim latest_start(log.readings, line, end) == latest_start(log.readings, line, place)

  if place < end { driving_on_adds_nothing(log, line, place, end - 1) }
}

proof fn no_start_is_before_a_wait(log: [Reading], line: Int, place: Int, end: Int) {
  require line < place <= end, waits_at(log, place)
  decreases end - place
  claim earliest_start(log, line, end) >= left_time(log, place)

  if place < end { no_start_is_before_a_wait(log, line, place, end - 1) }
}
