// Follows a car from a restart's line through its overshoot, to find when it set off.
import ./car_log { Reading }
import ./score_spec {
  earliest_start, latest_start, left_time, reached_time, unlogged_places_add_nothing,
}
import ./stage { shortest_wait }
import ./units { Time }

pub data Departure {
  // The car's start before rounding, unless it waits where it is now or further on.
  earliest: Time,
  latest: Time,

  // The times of its last reading short of where it is now, and of its first there.
  approached: Time,
  arrived: Time,
}

// It's right for a car with this log, which has got from `line` as far as `at`.
pub spec fn Departure.is_for(self, readings: [Reading], line: Int, at: Int) -> Bool {
  opaque

  @earliest == earliest_start(readings, line, at - 1)
    and @latest == latest_start(readings, line, at - 1)
    and @approached == left_time(readings, at - 1)
    and @arrived == reached_time(readings, at)
}

// It's still right further on, if there's no reading on the way.
pub proof fn departure_carries_on(
  departure: Departure,
  readings: [Reading],
  line: Int,
  at: Int,
  to: Int,
) {
  require line < at <= to,
    departure.is_for(readings, line, at),
    departure.approached <= departure.arrived
  require every reading in readings { reading.distance < at or reading.distance >= to }
  claim departure.is_for(readings, line, to)

  unlogged_places_add_nothing(readings, line, at - 1, to - 1)
}

// The car crossed the line between readings at these two times.
pub fn Departure.new(before: Time, after: Time) -> Departure {
  Departure { earliest: before, latest: after, approached: before, arrived: after }
}

// The car left the place where it was between readings at these two times.
pub fn Departure.move_on(edit self, before: Time, after: Time) {
  if before - @arrived >= shortest_wait { @earliest = before }
  if after - @approached >= shortest_wait { @latest = after }
  (@approached, @arrived) = (before, after)
}
