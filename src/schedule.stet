// When a car that holds the set speeds gets to each place on the route.
import ./units { Distance, max_distance, max_time }

// Meters an hour.
pub type Speed = Int where 1 <= it <= 1_000_000

// Start times are in nanoseconds, so that rounding doesn't build up over many sections.
type Nanoseconds = Int where 0 <= it <= max_time * 1_000_000

// A millimeter takes this many milliseconds at a meter an hour.
const slowest_pace = 3600

// The time at a distance is `(offset + slowest_pace * distance) / speed` milliseconds. The offset
// takes in the section's start and the rounding, so that a time costs one 64-bit division.
type Section { from: Distance, speed: Speed, offset: Offset }
type Offset = Int where -(1 << 50) <= it <= 1 << 50

pub type Schedule {
  sections: List<Section> = [],
  pub readonly finish: Distance = 0,
  finish_time: Nanoseconds = 0,
  pub readonly legs: ProofOnly<List<Leg>> = proof_only([]),
}
  // The legs run from the start to the finish, end to end.
  claim (@finish == 0) == (@legs.size == 0)
  claim @legs.size == 0 or (@legs[0].from == 0 and @legs[@legs.size - 1].to == @finish)
  claim every i in 1..@legs.size { @legs[i].from == @legs[i - 1].to }
  claim every leg in @legs { leg.from < leg.to <= @finish }
  claim every j in 0..@legs.size {
    every i in 0..j { @legs[i].to <= @legs[j].from }
  }
  claim @sections.size == @legs.size and @finish_time == nanoseconds_for(@legs)
  claim every i in 0..@legs.size { @sections[i].is_for(@legs[i], nanoseconds_for(@legs[..i])) }

// One `speed` line of a route.
pub data Leg { from: Distance, to: Distance, speed: Speed }

spec fn Leg.nanoseconds_to(self, distance: Int) -> Int {
  (distance - @from) * 3_600_000_000 / @speed
}

spec fn nanoseconds_for(legs: [Leg]) -> Int { legs.sum(leg => leg.nanoseconds_to(leg.to)) }

// `ms` is the time for the earlier legs and for the part of its own up to `distance`, each at its
// set speed, to the nearest millisecond.
pub spec fn is_scheduled_time(legs: [Leg], distance: Int, ms: Int) -> Bool {
  any i in 0..legs.size {
    legs[i].from < distance <= legs[i].to
      and ms
        == (nanoseconds_for(legs[..i]) + legs[i].nanoseconds_to(distance) + 500_000) / 1_000_000
  }
}

spec fn Section.is_for(self, leg: Leg, start: Int) -> Bool {
  @from == leg.from
    and @speed == leg.speed
    and start >= 0
    and @offset == (start + 500_000) * @speed / 1_000_000 - 3600 * @from
}

pub fn Schedule.new() -> Schedule {
  claim result.legs == []

  Schedule {}
}

// Adds a section from the current finish to `to`. Returns false if the route would take too long.
pub fn Schedule.extend(edit self, speed: Speed, to: Distance) -> Bool {
  require to > @finish
  claim @legs == if result { old @legs + [Leg { from: old @finish, to, speed }] } else { old @legs }

  start = i128(@finish_time)
  end = start + i128(to - @finish) * slowest_pace * 1_000_000 / speed
  @finish_time = Nanoseconds.of(end) else return false
  offset = Int((start + 500_000) * speed / 1_000_000) - slowest_pace * @finish
  @sections.push(Section { from: @finish, speed, offset })
  @legs = proof_only(@legs + [Leg { from: @finish, to, speed }])
  @finish = to
  true
}

fn Section.time_at(self, distance: Distance) -> Int { (@offset + slowest_pace * distance) / @speed }

fn Schedule.section_index(self, distance: Distance) -> Size {
  max(@sections.partition_point(section => section.from < distance) - 1, 0)
}

fn Schedule.section_at(self, distance: Distance) -> Section { @sections[@section_index(distance)] }

// The scheduled time in milliseconds, to the nearest one. Past the finish, the last speed goes on.
pub fn Schedule.time_at(self, distance: Distance) -> Int {
  require @finish > 0

  @section_at(distance).time_at(distance)
}

// The same as `time_at`, but quicker if `section` is the index of the one that `distance` is in.
// It's left as that, for the next call.
pub inline fn Schedule.time_near(self, distance: Distance, edit section: Size) -> Int {
  claim if 0 < distance <= @finish { is_scheduled_time(@legs, distance, result) }

  is_past = section + 1 < @sections.size and @sections[section + 1].from < distance
  if is_past or distance <= @sections[section].from { section = @section_index(distance) }
  spec leg = @legs[section]
  prove if 0 < distance <= @finish { leg.from < distance <= leg.to }
  proof one_division_is_enough(
    nanoseconds_for(@legs[..section]) + 500_000,
    max(distance - leg.from, 0),
    leg.speed,
  )
  @sections[section].time_at(distance)
}

proof fn one_division_is_enough(start: Int, length: Int, speed: Int) {
  require start >= 0, length >= 0, speed > 0
  claim (start * speed / 1_000_000 + 3600 * length) / speed
    == (start + length * 3_600_000_000 / speed) / 1_000_000
}

// The milliseconds that a millimeter takes between two places, rounded up. Returns none if a new
// section starts between them.
pub fn Schedule.steady_pace(self, from: Distance, to: Distance) -> Int? {
  section = @section_at(to)
  if section.from < from or section.from == 0 { slowest_pace.ceil_div(section.speed) } else { none }
}

test "each section starts when the one before it ends" {
  var schedule = Schedule.new()
  expect schedule.extend(36_000, 1_000_000) and schedule.extend(72_000, 3_000_000)
  expect [0, 500_000, 1_000_000, 2_000_000, 4_000_000].map(mm => schedule.time_at(mm))
    == [0, 50_000, 100_000, 150_000, 250_000]
}

test "rounding doesn't build up over many sections" {
  var schedule = Schedule.new()
  for km in 1..=7000 { expect schedule.extend(49_000, km * 1_000_000) }
  expect schedule.time_at(schedule.finish) == 514_285_714
}

test "a route can't take longer than a Time" {
  var schedule = Schedule.new()
  expect not schedule.extend(1, max_distance)
  expect schedule.extend(36_000, 10_000_000_000) and not schedule.extend(36_000, 10_000_000_001)
}

// Works the time out in nanoseconds, from each section's speed and length.
fn plain_time_at(sections: [(Speed, Int)], distance: Distance) -> Int {
  var nanoseconds = i128(0), rest = distance
  for i, (speed, length) in sections {
    driven = if i == sections.size - 1 { rest } else { min(rest, length) }
    nanoseconds += i128(driven) * 3_600_000_000 / speed
    rest -= driven
  }

  Int((nanoseconds + 500_000) / 1_000_000)
}

test "times are those that nanoseconds give" (drawn: List<(Speed, u32)>, far: Distance, near: u32) {
  var schedule = Schedule.new(), sections = List<(Speed, Int)>()
  for (speed, size) in drawn {
    to = Distance.of(schedule.finish + size + 1) else break
    if schedule.extend(speed, to) { sections.push((speed, Int(size) + 1)) }
  }

  if sections.is_empty() { return }
  var section: Size = 0
  for distance in [0, far, far % schedule.finish, Int(near), schedule.finish] {
    expect schedule.time_at(distance) == plain_time_at(sections, distance)
    expect schedule.time_near(distance, edit section) == plain_time_at(sections, distance)
  }
}
