import random
import ./units { max_time }

data Row { is_scoring: Bool, due: Time, left: Time, reached: Arrival }

fn checked_tally(rules: Rules, rows: [Row], start: Start? = first_start) -> Tally {
  is_scoring = rows.map(row => row.is_scoring)
  due = rows.map(row => row.due)
  left = rows.map(row => row.left)
  reached = rows.map(row => row.reached)
  passings = Passings { start, is_scoring, due, left, reached }
  result = tally(rules, passings)
  expect result == plain_tally(rules, passings)
  result
}

const club = Rules { early: Tariff { rate: 2, cap: 60 }, late: Tariff { rate: 1, cap: 40 } }

test "matches the plain version on any numbers" (rules: Rules, rows: List<Row>, start: Start?) {
  _ = checked_tally(rules, rows)
  _ = checked_tally(rules, rows, start)
}

// Times are within a millisecond of a whole second, so that ties and thresholds come up often.
test "matches the plain version around the ends of vectors and blocks" {
  size = each(
    0,
    1,
    15,
    16,
    17,
    33,
    tally_block_marks - 1,
    tally_block_marks,
    tally_block_marks + 1,
    3000,
  )
  var rng = random.new(size)
  rows = List.filled_by(size, _ => {
    left = Time(50_000 + 1000 * rng.below(100) + rng.below(3) - 1)
    reached = Arrival(left + 1000 * (rng.below(6) - 1) + rng.below(3) - 1)
    Row { is_scoring: rng.below(8) > 0, due: 100_000, left, reached }
  })

  start = Start { earliest: 0, latest: each(0, 2000, 2001) }
  _ = checked_tally(Rules { ..club, grace: each(0, 1000) }, rows, start)
}

test "the first of two equal deviations is found in any block" {
  first = each(0, tally_block_marks - 1, tally_block_marks, 2 * tally_block_marks + 5)
  time: Time = each(4000, 16_000)
  var rows = List.filled(2100, Row { is_scoring: true, due: 10_000, left: 10_000, reached: 10_000 })
  for mark in [first, 2099] { rows[mark] = Row { ..rows[mark], left: time, reached: time } }
  result = checked_tally(club, rows)
  expect (result.worst_early else result.worst_late) == Deviation { mark: first, ms: 6000 }
}

test "the largest penalties add up past 32 bits" {
  harshest = Tariff { rate: 1000, cap: 1_000_000 }
  row = each(
    Row { is_scoring: true, due: 0, left: 0, reached: never_reached },
    Row { is_scoring: true, due: 0, left: max_time, reached: max_time },
    Row { is_scoring: true, due: max_time, left: 0, reached: 0 },
  )

  result = checked_tally(Rules { early: harshest, late: harshest }, List.filled(5000, row))
  expect result.total() == 5_000_000_000
}
