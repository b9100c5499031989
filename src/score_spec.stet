// What a car's score must be, given its route, its delays and its log. Nothing here is built.
import ./car_log { Reading, is_left, is_reached }
import ./delays { Delays }
import ./penalty { Tally }
import ./route { Route, is_outside }
import ./tally_spec { Passing, is_tally }
import ./units { never_reached }

pub spec fn is_score(route: Route, delays: Delays, readings: [Reading], tally: Tally) -> Bool {
  is_tally(route.rules, passings_of(route, delays, readings), route.due.size, tally)
}

pub spec fn passings_of(route: Route, delays: Delays, readings: [Reading]) -> [Passing] {
  range_list(0, route.due.size).map(mark => Passing {
    is_scoring: is_outside(route.zones, route.place_of(mark)),
    due: route.due[mark] + delays.approved_up_to(route.place_of(mark)),
    left: left_time(readings, route.place_of(mark)),
    reached: reached_time(readings, route.place_of(mark)),
  })
}

pub spec fn left_time(readings: [Reading], place: Int) -> Int {
  claim is_left(readings, place, result)

  last = readings.last() else return 0
  others = left_time(readings[..readings.size - 1], place)
  if last.distance <= place { max(others, last.time) } else { others }
}

pub spec fn reached_time(readings: [Reading], place: Int) -> Int {
  claim is_reached(readings, place, result)

  last = readings.last() else return never_reached
  others = reached_time(readings[..readings.size - 1], place)
  if last.distance >= place { min(others, last.time) } else { others }
}
