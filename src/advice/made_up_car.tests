// Turns a made-up car's times at the marks into what advice is given. The car has no delays, and
// its clock runs on through every restart.
import ../penalty { Passings }
import ../route { Route }
import ../units { Arrival, Time }
import ./lateness { Lateness }

pub fn passings_with(route: Route, left: [Time], reached: [Arrival]) -> Passings {
  Passings { is_scoring: route.is_scoring, due: route.due, left, reached }
}

pub fn lateness_with(route: Route, left: [Time], reached: [Arrival]) -> Lateness {
  var lateness = Lateness.new(route.mark_count())
  lateness.add(route.rules, passings_with(route, left, reached))
  lateness
}
