// A route's marks, with the time that's due at each and whether it scores.
import ./penalty { Rules }
import ./schedule { Schedule }
import ./units { Distance, Time }

// A neutral zone includes both of its ends.
pub data Zone { from: Distance, to: Distance }

// At least a meter, which is as finely as a mark's place is printed.
pub type Spacing = Distance where it >= 1000

pub type Route {
  pub readonly rules: Rules,
  pub readonly schedule: Schedule,
  pub readonly zones: List<Zone>,
  pub readonly marks: List<Distance>,
  pub readonly due: List<Time>,
  pub readonly is_scoring: List<Bool>,
}
  claim @due.size == @marks.size and @is_scoring.size == @marks.size
  claim every j in 0..@marks.size {
    every i in 0..j { @marks[i] <= @marks[j] }
  }

  // A mark scores unless it's inside a neutral zone.
  claim every i in 0..@marks.size {
    @is_scoring[i] == every zone in @zones { @marks[i] < zone.from or @marks[i] > zone.to }
  }

// There's a mark at each multiple of `spacing`, and one at the finish.
pub fn Route.new(
  rules: Rules,
  take schedule: Schedule,
  spacing: Spacing,
  take zones: List<Zone>,
) -> Route {
  require schedule.finish > 0
  claim result.zones == old zones

  finish = schedule.finish
  marks = List.filled_by(finish.ceil_div(spacing), i => Distance(min((i + 1) * spacing, finish)))
  due = marks.map(mark => Time(schedule.time_at(mark)))
  is_scoring = marks.map(mark => not zones.any(zone => zone.from <= mark <= zone.to))
  Route { rules, schedule, zones, marks, due, is_scoring }
}

// How many marks are short of `distance`.
pub fn Route.marks_before(self, distance: Distance) -> Size {
  @marks.partition_point(mark => mark < distance)
}
