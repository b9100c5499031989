// One car's documented delays, and the schedule that they leave it with.
import ./input { invalid }
import ./route { Route }
import ./stage { Stage }
import ./units { Distance, Time }

// The ticket is what identifies a delay, since both a marshal and the crew may have filed it.
pub data Delay { ticket: Text, at: Distance, ms: Time, is_approved: Bool }

pub type Delays { pub readonly filed: List<Delay> = [] }
  // No ticket is on file twice.
  claim every j in 0..@filed.size {
    every i in 0..j { @filed[i].ticket != @filed[j].ticket }
  }

pub fn Delays.new() -> Delays {
  claim result.filed.is_empty()

  Delays {}
}

// Filing the same delay again changes nothing. Whatever may or may not be a repeat is refused.
pub fn Delays.file(edit self, take delay: Delay, line: Int) {
  claim if (old @filed).has(old delay) { succeeds and @filed == old @filed }
  claim if succeeds and not (old @filed).has(old delay) { @filed == old @filed + [old delay] }

  if @filed.has(delay) { return }
  if @filed.any(other => other.ticket == delay.ticket) {
    fail invalid(line, "an earlier line has this ticket and car, with other details")
  }

  if delay.is_approved and @filed.any(other => other.is_approved and other.at == delay.at) {
    fail invalid(line, "this car already has an approved delay at this place, on another ticket")
  }

  @filed.push(delay)
}

// A hold-up in an overshoot looks like a wait and moves the car's start, so it mustn't be credited.
pub spec fn Delays.avoid_overshoots(self, route: Route) -> Bool {
  every delay in @filed { delay.avoids_overshoots(route) }
}

pub spec fn Delay.avoids_overshoots(self, route: Route) -> Bool {
  not @is_approved
    or every stage in route.stages { @at <= stage.from or @at > stage.from + stage.overshoot }
}

pub spec fn Delays.approved_up_to(self, place: Int) -> Int {
  @filed.filter(delay => delay.is_approved and delay.at <= place).sum(delay => delay.ms)
}

// The milliseconds that the car has been allowed in all stages, by the time it gets to `distance`.
pub fn Delays.credit_at(self, distance: Distance) -> Int {
  claim result == @approved_up_to(distance)

  @filed.sum(delay => if delay.is_approved and delay.at <= distance { Int(delay.ms) } else { 0 })
}

// A delay at a restart belongs to the stage that ends there, and one at km 0 to the first.
pub spec fn Delays.approved_in(self, stage: Stage, place: Int) -> Int {
  @approved_up_to(place) - if stage.from == 0 { 0 } else { @approved_up_to(stage.from) }
}

// The part of `credit_at` that's from this stage.
fn Delays.credit_in(self, stage: Stage, distance: Distance) -> Int {
  claim result == @approved_in(stage, distance)

  @credit_at(distance) - if stage.from == 0 { 0 } else { @credit_at(stage.from) }
}

// How long after its start in a mark's stage the car is due at the mark.
pub spec fn Delays.due_at(self, route: Route, mark: Int) -> Int {
  require 0 <= mark < route.due.size

  stage = route.stages[route.stage_of(mark)]
  route.due[mark] - stage.scheduled + @approved_in(stage, route.place_of(mark))
}

// When the car is due at each mark, by its stage's clock. Each of these must fit in a Time.
pub fn Delays.due_times(self, route: Route) -> List<Time> {
  claim result.size == route.mark_count()
  claim every i in 0..route.mark_count() { result[i] == @due_at(route, i) }

  List.filled_by(route.mark_count(), i => {
    stage = route.stages[route.stage_index(i)]
    Time(route.due[i] - stage.scheduled + @credit_in(stage, route.mark(i)))
  })
}

// Writes the due times at the marks from `from` on. `due_times` is the plain version.
pub simd fn Delays.write_due_times(self, route: Route, stage: Size, from: Size, edit due: [Time]) {
  require from + due.size <= route.mark_count()
  proved require every i in from..from + due.size { route.stage_of(i) == stage }
  claim every i in 0..due.size { due[i] == @due_at(route, from + i) }

  to = from + due.size
  var start = from
  while start < to {
    invariant from <= start
      and every i in 0..min(start, to) - from { due[i] == @due_at(route, from + i) }

    // The credit is the same up to the next approved delay.
    place = route.mark(start)
    var change = route.schedule.finish + 1
    for seen, delay in @filed {
      invariant change > place
      invariant every other in @filed[..seen] {
        if other.is_approved and other.at > place { other.at >= change }
      }

      if delay.is_approved and delay.at > place { change = min(change, delay.at) }
    }

    end = min(to, route.marks_before(change))
    shift = Time(@credit_in(route.stages[stage], place)) - route.stages[stage].scheduled
    prove every i in start..end { @approved_up_to(route.place_of(i)) == @approved_up_to(place) }
    prove every i in start..end { @due_at(route, i) == route.due[i] + shift }
    for i, time in route.due[start..end] { due[start - from + i] = Time(time + shift) }
    start = end
  }
}
