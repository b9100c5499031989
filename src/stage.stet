// A stage is a part of the day that has its own clock.
import ./units { Distance, Time, max_time }

const longest_interval = 3_600_000

// Cars leave on a multiple of this many milliseconds.
pub type Interval = Int where 1 <= it <= longest_interval

// Times are whole milliseconds, so this interval rounds nothing.
pub const any_time: Interval = 1

// One `restart` line of a route.
pub data Restart { at: Distance, interval: Interval }

// `scheduled` is when the set speeds bring a car to `from`, on a day with no stops.
pub data Stage { from: Distance, interval: Interval, scheduled: Time }

pub const first_stage = Stage { from: 0, interval: any_time, scheduled: 0 }

// A Time, rounded to an Interval.
pub type StartTime = i32 where 0 <= it <= max_time + longest_interval / 2

// When a car left the start of a stage, as far as its log shows.
pub data Start { earliest: StartTime, latest: StartTime }

pub const first_start = Start { earliest: 0, latest: 0 }
