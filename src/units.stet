// The scorer's measures. All are whole numbers, so that a score never depends on float rounding.

// About 11 days. This keeps the difference of two times within a 32-bit vector lane.
pub const max_time = 1_000_000_000

// The arrival time at a mark that a log never reaches.
pub const never_reached = 2_100_000_000

// Being this many milliseconds early or late costs as much as anything can.
pub const endless = 2_100_000_000

// Milliseconds since the car's own start to the day.
pub type Time = i32 where 0 <= it <= max_time

// A Time, or `never_reached`.
pub type Arrival = i32 where 0 <= it <= never_reached

pub const microns_per_mm = 1000
pub const mm_per_meter = 1000
pub const mm_per_km = 1_000_000
pub const max_distance = 100_000 * mm_per_km

// Millimeters along the route.
pub type Distance = Int where 0 <= it <= max_distance

// Rounds to meters, and leaves off trailing zeros.
pub fn km_text(distance: Distance) -> Text { thousandths_text((distance + 500) / 1000) }

pub fn seconds_text(ms: Size) -> Text { thousandths_text(ms) }

fn thousandths_text(n: Size) -> Text {
  if n % 1000 == 0 { return "{n / 1000}" }
  fraction = (n % 1000).zero_pad(3)
  "{n / 1000}.{fraction.trim_suffix("0").trim_suffix("0")}"
}

expect km_text(12_500_000) == "12.5"
expect km_text(9_999_500) == "10"
expect seconds_text(10_050) == "10.05"
expect seconds_text(7) == "0.007"
