// Follows a car from a restart's line through its overshoot, to find when it set off.
import ./stage { shortest_wait }
import ./units { Time }

pub data Departure {
  // The car's start before rounding, unless it waits where it is now or further on.
  earliest: Time,
  latest: Time,

  // The times of its last reading short of where it is now, and of its first there.
  approached: Time,
  arrived: Time,
}

// The car crossed the line between readings at these two times.
pub fn Departure.new(before: Time, after: Time) -> Departure {
  Departure { earliest: before, latest: after, approached: before, arrived: after }
}

// The car left the place where it was between readings at these two times.
pub fn Departure.move_on(edit self, before: Time, after: Time) {
  if before - @arrived >= shortest_wait { @earliest = before }
  if after - @approached >= shortest_wait { @latest = after }
  (@approached, @arrived) = (before, after)
}
