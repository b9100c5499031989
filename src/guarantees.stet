// The promises to a crew. They hold of any tally that `is_score`. Nothing here is built.
import ./car_log { Reading }
import ./delays { Delays }
import ./log_spec { a_cut_adds_no_reading, is_log, readings_in }
import ./penalty { Rules, Tally }
import ./route { Route }
import ./score_spec { is_score, left_time, passings_of, reached_time, start_of }
import ./stage { Stage, Start }
import ./tally_spec { Passing, points_at, total_to }
import ./units { never_reached }

// So two versions of the scoring that both give a score give the same one.
pub proof fn a_log_has_one_score(
  route: Route,
  delays: Delays,
  log: [Reading],
  one: Tally,
  other: Tally,
) {
  require is_score(route, delays, log, one), is_score(route, delays, log, other)
  claim one == other
}

// `gappy` is `full` with any of its readings missing.
pub proof fn a_gap_never_helps(
  route: Route,
  delays: Delays,
  full: [Reading],
  full_tally: Tally,
  gappy: [Reading],
  gappy_tally: Tally,
) {
  require is_score(route, delays, full, full_tally), is_score(route, delays, gappy, gappy_tally)
  require every reading in gappy { full.has(reading) }
  claim gappy_tally.points() >= full_tally.points()

  (narrow, wide) = (passings_of(route, delays, full), passings_of(route, delays, gappy))

  // With fewer readings, the times around each mark and restart can only be further apart.
  prove every i in 0..route.due.size { is_as_wide(wide[i], narrow[i]) } by {
    times_widen(full, gappy, route.place_of(i))
    start_widens(full, gappy, route.stages[route.stage_of(i)])
  }

  wider_costs_more(route.rules, narrow, wide, route.due.size)
}

// A log that's cut off after any byte is either refused, or scores no better than the whole.
pub proof fn a_cut_never_helps(
  route: Route,
  delays: Delays,
  full: [u8],
  full_tally: Tally,
  cut: [u8],
  cut_tally: Tally,
) {
  require cut.is_prefix_of(full), is_log(full), is_log(cut)
  require is_score(route, delays, readings_in(full), full_tally)
  require is_score(route, delays, readings_in(cut), cut_tally)
  claim cut_tally.points() >= full_tally.points()

  a_cut_adds_no_reading(full, cut)
  a_gap_never_helps(route, delays, readings_in(full), full_tally, readings_in(cut), cut_tally)
}

// Two cars that differ only at marks inside neutral zones get the same points. A start counts
// even if its restart is in a zone.
pub proof fn neutral_marks_never_score(
  route: Route,
  delays: Delays,
  one: [Reading],
  one_tally: Tally,
  other: [Reading],
  other_tally: Tally,
) {
  require is_score(route, delays, one, one_tally), is_score(route, delays, other, other_tally)
  require every i in 0..route.due.size {
    mark = route.place_of(i)
    (any zone in route.zones { zone.from <= mark <= zone.to })
      or (left_time(one, mark) == left_time(other, mark)
        and reached_time(one, mark) == reached_time(other, mark))
  }

  require every stage in route.stages { start_of(one, stage) == start_of(other, stage) }
  claim one_tally.points() == other_tally.points()

  (first, second) = (passings_of(route, delays, one), passings_of(route, delays, other))
  wider_costs_more(route.rules, first, second, route.due.size)
  wider_costs_more(route.rules, second, first, route.due.size)
}

// A car isn't charged for an approved delay: if that's all that it lost, it pays nothing. Its two
// starts in each stage have to be equal.
pub proof fn a_punctual_car_pays_nothing(
  route: Route,
  delays: Delays,
  log: [Reading],
  tally: Tally,
) {
  require is_score(route, delays, log, tally)
  require every i in 0..route.due.size {
    start_of(log, route.stages[route.stage_of(i)]) is some(start)
      and start.earliest == start.latest
      and any reading in log {
        reading.distance == route.place_of(i)
          and reading.time == start.earliest + delays.due_at(route, i)
      }
  }

  claim tally.points() == 0

  on_time_is_free(route.rules, passings_of(route, delays, log), route.due.size)
}

// Each mark adds from nothing up to the larger cap, and a neutral one adds nothing.
pub proof fn a_mark_is_capped(rules: Rules, passings: [Passing], mark: Size) {
  require mark < passings.size
  claim 0
    <= total_to(rules, passings, mark + 1) - total_to(rules, passings, mark)
    <= if passings[mark].is_scoring { max(rules.early.cap, rules.late.cap) } else { 0 }
}

// `wide` allows every time that `narrow` does.
spec fn is_as_wide(wide: Passing, narrow: Passing) -> Bool {
  wide.left <= narrow.left
    and narrow.reached <= wide.reached <= never_reached
    and is_start_as_wide(wide.start, narrow.start)
}

spec fn is_start_as_wide(wide: Start?, narrow: Start?) -> Bool {
  outer = wide else return true
  narrow is some(inner) and outer.earliest <= inner.earliest and inner.latest <= outer.latest
}

proof fn times_widen(full: [Reading], gappy: [Reading], place: Int) {
  require every reading in gappy { full.has(reading) }
  claim left_time(gappy, place) <= left_time(full, place)
  claim reached_time(full, place) <= reached_time(gappy, place) <= never_reached
}

proof fn start_widens(full: [Reading], gappy: [Reading], stage: Stage) {
  require every reading in gappy { full.has(reading) }
  claim is_start_as_wide(start_of(gappy, stage), start_of(full, stage))

  times_widen(full, gappy, stage.from)
  times_widen(full, gappy, stage.from + 1)
}

proof fn wider_costs_more(rules: Rules, narrow: [Passing], wide: [Passing], marks: Int) {
  require 0 <= marks <= narrow.size == wide.size
  require every i in 0..marks {
    wide[i].due == narrow[i].due and wide[i].is_scoring == narrow[i].is_scoring
  }

  require every i in 0..marks {
    if narrow[i].is_scoring { is_as_wide(wide[i], narrow[i]) }
  }

  claim total_to(rules, wide, marks) >= total_to(rules, narrow, marks)

  if marks > 0 {
    wider_costs_more(rules, narrow, wide, marks - 1)
    prove points_at(rules, wide, marks - 1) >= points_at(rules, narrow, marks - 1)
  }
}

proof fn on_time_is_free(rules: Rules, passings: [Passing], marks: Int) {
  require every passing in passings {
    passing.start is some(start)
      and passing.reached < never_reached
      and passing.reached <= start.earliest + passing.due
      and start.latest + passing.due <= passing.left
  }

  claim total_to(rules, passings, marks) == 0

  if marks > 0 { on_time_is_free(rules, passings, marks - 1) }
}
