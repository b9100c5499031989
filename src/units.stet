// The scorer's measures. All are whole numbers, so that a score never depends on float rounding.

// About 11 days. This keeps the difference of two times within a 32-bit vector lane.
pub const max_time = 1_000_000_000

// The arrival time at a mark that a log never reaches. It's late enough to earn any cap.
pub const never_reached = 2_100_000_000

// Milliseconds since the car's own start.
pub type Time = i32 where 0 <= it <= max_time

// A Time, or `never_reached`.
pub type Arrival = i32 where 0 <= it <= never_reached
