// The promises to a crew, proved of `scoring.score` as a whole. Nothing here is built.
import ./car_log { CarLog }
import ./delays { Delays }
import ./penalty { Passings, Rules }
import ./route { Route }
import ./scoring { score }
import ./tally_spec { column_sum, entry }

// `gappy` is `full` with any of its readings missing.
pub proof fn a_gap_never_helps(
  route: Route,
  car: Str,
  delays: Delays,
  full: CarLog,
  gappy: CarLog,
) {
  require every reading in gappy.readings { full.readings.has(reading) }
  claim if score(route, car, gappy, delays) returns gappy_card {
    if score(route, car, full, delays) returns full_card {
      gappy_card.tally.total() >= full_card.tally.total()
    }
  }

  due = delays.due_times(route)
  (narrow, wide) = (full.align(route.marks()), gappy.align(route.marks()))

  // With fewer readings, the times around each mark can only be further apart.
  prove every i in 0..route.mark_count() {
    wide.left[i] <= narrow.left[i] and wide.reached[i] >= narrow.reached[i]
  }

  wider_costs_more(
    route.rules,
    Passings { is_scoring: route.is_scoring, due, left: narrow.left, reached: narrow.reached },
    Passings { is_scoring: route.is_scoring, due, left: wide.left, reached: wide.reached },
    route.mark_count(),
  )
}

// Two cars that differ only at marks inside neutral zones get the same points.
pub proof fn neutral_marks_never_score(
  route: Route,
  car: Str,
  delays: Delays,
  one: CarLog,
  other: CarLog,
) {
  require every i, mark in route.marks() {
    (any zone in route.zones { zone.from <= mark <= zone.to })
      or (one.align(route.marks()).left[i] == other.align(route.marks()).left[i]
        and one.align(route.marks()).reached[i] == other.align(route.marks()).reached[i])
  }

  claim if score(route, car, one, delays) returns one_card {
    if score(route, car, other, delays) returns other_card {
      one_card.tally.total() == other_card.tally.total()
    }
  }

  due = delays.due_times(route)
  (a, b) = (one.align(route.marks()), other.align(route.marks()))
  first = Passings { is_scoring: route.is_scoring, due, left: a.left, reached: a.reached }
  second = Passings { is_scoring: route.is_scoring, due, left: b.left, reached: b.reached }
  wider_costs_more(route.rules, first, second, route.mark_count())
  wider_costs_more(route.rules, second, first, route.mark_count())
}

// Each mark adds from nothing up to the larger cap, and a neutral one adds nothing.
pub proof fn a_mark_is_capped(rules: Rules, passings: Passings, mark: Size) {
  require mark < passings.due.size
  claim 0
    <= total_to(rules, passings, mark + 1) - total_to(rules, passings, mark)
    <= if passings.is_scoring[mark] { max(rules.early.cap, rules.late.cap) } else { 0 }
}

// The points for the first `marks` marks.
spec fn total_to(rules: Rules, passings: Passings, marks: Int) -> Int {
  column_sum(rules, passings, :early_points, marks)
    + column_sum(rules, passings, :late_points, marks)
    + column_sum(rules, passings, :gap_points, marks)
}

proof fn wider_costs_more(rules: Rules, narrow: Passings, wide: Passings, marks: Int) {
  require 0 <= marks <= narrow.due.size,
    wide.due == narrow.due,
    wide.is_scoring == narrow.is_scoring
  require every i in 0..marks {
    if narrow.is_scoring[i] {
      wide.left[i] <= narrow.left[i] and wide.reached[i] >= narrow.reached[i]
    }
  }

  claim total_to(rules, wide, marks) >= total_to(rules, narrow, marks)

  if marks > 0 { wider_costs_more(rules, narrow, wide, marks - 1) }
}
