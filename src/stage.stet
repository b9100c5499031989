// A stage is a part of the day that has its own clock.
import ./units { Distance, Time, max_time, mm_per_meter }

const longest_interval = 3_600_000

// Cars leave on a multiple of this many milliseconds.
pub type Interval = Int where 1 <= it <= longest_interval

// Times are whole milliseconds, so this interval rounds nothing.
pub const any_time: Interval = 1

pub type RestartPlace = Distance where it > 0

// One `restart` line of a route.
pub data Restart { at: RestartPlace, interval: Interval }

// A car may wait up to this many millimeters past a restart's line.
pub type Overshoot = i32 where 0 <= it <= 100 * mm_per_meter

// A car waits if it stands at one distance for this many milliseconds.
pub const shortest_wait = 5000

// They're in order, and each one's overshoot ends short of the next and of the finish.
pub spec fn are_restarts(restarts: [Restart], overshoot: Overshoot, finish: Int) -> Bool {
  every j in 0..restarts.size {
    restarts[j].at + overshoot < finish
      and every i in 0..j { restarts[i].at + overshoot < restarts[j].at }
  }
}

// `scheduled` is when the set speeds bring a car to `from`, on a day with no stops.
pub data Stage { from: Distance, interval: Interval, scheduled: Time, overshoot: Overshoot = 0 }

// The last place at which a car may wait for its start.
pub fn Stage.overshoot_end(self) -> Int { @from + @overshoot }

pub const first_stage = Stage { from: 0, interval: any_time, scheduled: 0 }

// A Time, rounded to an Interval.
pub type StartTime = i32 where 0 <= it <= max_time + longest_interval / 2

// When a car left the start of a stage, as far as its log shows.
pub data Start { earliest: StartTime, latest: StartTime }

pub const first_start = Start { earliest: 0, latest: 0 }

// The car set off between readings at these two times.
pub fn Stage.start_between(self, before: Time, after: Time) -> Start {
  claim result.earliest == nearest_multiple(before, @interval)
  claim result.latest == nearest_multiple(after, @interval)

  Start { earliest: @rounded(before), latest: @rounded(after) }
}

fn Stage.rounded(self, time: Time) -> StartTime {
  claim result == nearest_multiple(time, @interval)

  StartTime((time + @interval / 2) / @interval * @interval)
}

// Of two that are equally near, it's the later.
pub spec fn nearest_multiple(time: Int, interval: Interval) -> Int {
  claim if time >= 0 { 0 <= result <= time + interval / 2 }

  below = time - time % interval
  if time - below < below + interval - time { below } else { below + interval }
}

test "a start is rounded to the nearest multiple, half up" {
  (interval, before, after, earliest, latest) = each(
    (any_time, 1_692_101, 1_693_102, 1_692_101, 1_693_102),
    (60_000, 269_999, 270_000, 240_000, 300_000),
    (1001, 500, 501, 0, 1001),
    (longest_interval, 0, max_time, 0, 1_000_800_000),
  )

  stage = Stage { from: 1, interval: Interval(interval), scheduled: 0 }
  start = stage.start_between(Time(before), Time(after))
  expect start.earliest == earliest and start.latest == latest
}
