import ./units { max_time }

const club = Rules { early: Tariff { rate: 2, cap: 60 }, late: Tariff { rate: 1, cap: 40 } }

// Scores one mark that's due 100 s after the start.
fn one_mark(
  left: Time,
  reached: Arrival,
  rules: Rules = club,
  start: Start? = first_start,
) -> Tally {
  plain_tally(rules, Passings {
    start,
    is_scoring: [true],
    due: [100_000],
    left: [left],
    reached: [reached],
  })
}

test "only whole seconds count" {
  expect one_mark(100_000, 100_000) == Tally {}
  expect one_mark(99_001, 100_999).total() == 0
  expect one_mark(101_000, 101_000).late_points == 1
  expect one_mark(97_001, 97_001).early_points == 4
}

test "early and late have their own caps" {
  expect one_mark(0, 0).early_points == 60
  expect one_mark(500_000, 500_000).late_points == 40
}

test "the grace is free" {
  rules = Rules { ..club, grace: 2500 }
  expect one_mark(103_499, 103_499, rules).total() == 0
  expect one_mark(103_500, 103_500, rules).total() == 1
  expect one_mark(96_500, 96_500, rules).total() == 2
}

test "a car that stands on the mark when it's due is on time" {
  expect one_mark(left: 130_000, reached: 80_000) == Tally {}
}

test "a gap costs the worse of its two ends, and isn't a worst deviation" {
  expect one_mark(99_000, 101_000).gap_marks == 0
  expect one_mark(99_000, 101_001) == Tally { gap_points: 2, gap_marks: 1 }
  expect one_mark(95_000, 130_000) == Tally { gap_points: 30, gap_marks: 1 }
}

test "earliness is measured from the latest start, and lateness from the earliest" {
  expect one_mark(151_000, 151_000, start: Start { earliest: 50_000, latest: 52_000 }) == Tally {
    early_points: 2,
    worst_early: Deviation { mark: 0, ms: 1000 },
    worst_late: Deviation { mark: 0, ms: 1000 },
  }
}

test "starts that are over 2 s and the grace apart put a mark in a gap" {
  start = Start { earliest: 50_000, latest: 52_001 }
  expect one_mark(155_000, 155_000, start: start) == Tally { gap_points: 5, gap_marks: 1 }
  expect one_mark(155_000, 155_000, Rules { ..club, grace: 1 }, start).gap_marks == 0
}

test "in a stage that's not started, a mark costs the larger cap that has a rate" {
  (early_rate, late_rate, points) = each((2, 1, 60), (0, 1, 40), (0, 0, 0))
  rules = Rules {
    early: Tariff { rate: Rate(early_rate), cap: 60 },
    late: Tariff { rate: Rate(late_rate), cap: 40 },
  }

  expect one_mark(max_time, never_reached, rules, none)
    == Tally { gap_points: points, gap_marks: 1 }
}

test "a mark that's never reached costs the late cap under the mildest rules" {
  mild = Tariff { rate: 1, cap: 1_000_000 }
  passings = Passings {
    start: each(first_start, Start { earliest: max_time, latest: max_time }),
    is_scoring: [true],
    due: [max_time],
    left: [max_time],
    reached: [never_reached],
  }

  early = each(mild, Tariff { rate: 0, cap: 0 })
  expect plain_tally(Rules { early, late: mild, grace: 3_600_000 }, passings).total() == mild.cap
}

test "the worst deviation is the first of the largest, among the marks that score" {
  passings = Passings {
    is_scoring: [true, false, true, true, true],
    due: [10_000, 20_000, 30_000, 40_000, 200_000],
    left: [7000, 120_000, 125_000, 135_000, 197_000],
    reached: [7000, 120_000, 125_000, 135_000, 197_000],
  }

  expect plain_tally(club, passings) == Tally {
    early_points: 12,
    late_points: 80,
    worst_early: Deviation { mark: 0, ms: 3000 },
    worst_late: Deviation { mark: 2, ms: 95_000 },
  }
}
