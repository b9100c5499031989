import ../penalty { Tariff }
import ../stage { Start }
import ../units { Arrival, Time, max_time }

test "deviations are unpacked as they were, however far apart they are" {
  apart = each(0, 65_534, 65_535, 65_536, max_time)
  size = each(1, packed_block_marks, 2 * packed_block_marks + 5)
  due = List.filled_by(size, i => Time(if i % 7 == 6 { apart } else { 0 }))
  left =
    List.filled_by(size, i => Time(if i % 7 == 3 and i > packed_block_marks { apart } else { 0 }))
  is_scoring = List.filled_by(size, i => i % 5 != 4)
  tariff = Tariff { rate: 1, cap: 1 }
  var lateness = Lateness.new(size)
  reached = left.map(time => Arrival(time))
  lateness.add(Rules { early: tariff, late: tariff }, Passings { is_scoring, due, left, reached })

  expect lateness.whole_spread.timed == is_scoring.count(scores => scores)
  for mark in 0..lateness.blocks.size * packed_block_marks {
    off = if mark < size and is_scoring[mark] { left[mark] - due[mark] } else { untimed }
    expect lateness.unpack(mark / packed_block_marks)[mark % packed_block_marks] == off
  }
}

test "a stage may end anywhere in a block, and is timed from the middle of its start" {
  size = each(1, 50, packed_block_marks, packed_block_marks + 1)
  stages: List<(Start?, i32)> = [
    (first_start, 8000),
    (Start { earliest: 2000, latest: 4000 }, 5000),
    (Start { earliest: 2000, latest: 4001 }, untimed),
    (Start { earliest: 8500, latest: 8500 }, -500),
    (none, untimed),
  ]

  tariff = Tariff { rate: 1, cap: 1 }
  (is_scoring, due) = (List.filled(size, true), List.filled(size, Time(1000)))
  (left, reached) = (List.filled(size, Time(9000)), List.filled(size, Arrival(9000)))
  var lateness = Lateness.new(size * stages.size)
  for (start, _) in stages {
    passings = Passings { start, is_scoring, due, left, reached }
    lateness.add(Rules { early: tariff, late: tariff }, passings)
  }

  for mark in 0..size * stages.size {
    expect lateness.unpack(mark / packed_block_marks)[mark % packed_block_marks]
      == stages[mark / size].1
  }
}
