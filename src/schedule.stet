// When a car that holds the set speeds gets to each place on the route.
import ./units { Distance, max_distance, max_time }

// Meters an hour.
pub type Speed = Int where 1 <= it <= 1_000_000

// Start times are in nanoseconds, so that rounding doesn't build up over many sections.
type Nanoseconds = Int where 0 <= it <= max_time * 1_000_000
data Section { from: Distance, start: Nanoseconds, speed: Speed }

pub type Schedule {
  sections: List<Section> = [],
  pub readonly finish: Distance = 0,
  finish_time: Nanoseconds = 0,
}

pub fn Schedule.new() -> Schedule { Schedule {} }

// Adds a section from the current finish to `to`. Returns false if the route would take too long.
pub fn Schedule.extend(edit self, speed: Speed, to: Distance) -> Bool {
  require to > @finish

  section = Section { from: @finish, start: @finish_time, speed }
  @finish_time = Nanoseconds.of(section.nanoseconds_to(to)) else return false
  @sections.push(section)
  @finish = to
  true
}

fn Section.nanoseconds_to(self, distance: Distance) -> i128 {
  @start + i128(distance - @from) * 3_600_000_000 / @speed
}

fn Schedule.section_at(self, distance: Distance) -> Section {
  after = @sections.partition_point(section => section.from < distance)
  @sections[max(after - 1, 0)]
}

// The scheduled time in milliseconds, to the nearest one. Past the finish, the last speed goes on.
pub fn Schedule.time_at(self, distance: Distance) -> Int {
  require @finish > 0

  Int((@section_at(distance).nanoseconds_to(distance) + 500_000) / 1_000_000)
}

test "each section starts when the one before it ends" {
  var schedule = Schedule.new()
  expect schedule.extend(36_000, 1_000_000) and schedule.extend(72_000, 3_000_000)
  expect [0, 500_000, 1_000_000, 2_000_000, 4_000_000].map(mm => schedule.time_at(mm))
    == [0, 50_000, 100_000, 150_000, 250_000]
}

test "rounding doesn't build up over many sections" {
  var schedule = Schedule.new()
  for km in 1..=7000 { expect schedule.extend(49_000, km * 1_000_000) }
  expect schedule.time_at(schedule.finish) == 514_285_714
}

test "a route can't take longer than a Time" {
  var schedule = Schedule.new()
  expect not schedule.extend(1, max_distance)
  expect schedule.extend(36_000, 10_000_000_000) and not schedule.extend(36_000, 10_000_000_001)
}
