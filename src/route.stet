// A route's stages and marks, with the time that's due at each mark and whether it scores.
import ./penalty { Rules }
import ./schedule { Schedule, is_scheduled_time }
import ./stage { Overshoot, Restart, Stage, are_restarts, first_stage }
import ./units { Distance, Time, max_distance, microns_per_mm, mm_per_meter }

// A neutral zone includes both of its ends.
pub data Zone { from: Distance, to: Distance }

// It's kept more finely than a Distance, or its rounding would add up along the route.
pub data Spacing { microns: SpacingMicrons }

// At least a meter, which is as finely as a mark's place is printed.
pub type SpacingMicrons = Int
  where mm_per_meter * microns_per_mm <= it < (max_distance + 1) * microns_per_mm

// In millimeters, rounded half up like any other distance.
pub spec fn Spacing.times(self, count: Int) -> Int { (count * @microns + 500) / 1000 }

// How many of its rounded multiples are at or short of `distance`.
fn Spacing.multiples_up_to(self, distance: Distance) -> Size {
  (distance * microns_per_mm + microns_per_mm / 2 - 1) / @microns
}

pub fn Spacing.is_whole_mm(self) -> Bool { @microns % microns_per_mm == 0 }

// This is only how far apart the marks are if `is_whole_mm`.
pub fn Spacing.whole_mm(self) -> Distance { @microns / microns_per_mm }

// There's a mark at the finish, and at each multiple of `spacing` that's a meter or more before it.
pub type Route {
  pub readonly rules: Rules,
  pub readonly schedule: Schedule,
  pub readonly zones: List<Zone>,
  pub readonly stages: List<Stage>,
  pub readonly spacing: Spacing,
  pub readonly due: List<Time>,
  pub readonly is_scoring: List<Bool>,
}
  where schedule.finish > 0
    and due.size == count_marks(spacing, schedule.finish)
    and is_scoring.size == due.size
  // A mark is due when the set speeds bring a car there.
  claim every i in 0..@due.size { is_scheduled_time(@schedule.legs, @place_of(i), @due[i]) }

  // A mark scores unless it's inside a neutral zone.
  claim every i in 0..@due.size { @is_scoring[i] == is_outside(@zones, @place_of(i)) }
  claim @stages.size > 0 and are_stages(@schedule, @stages)

// The first stage is from the start, and the others follow in order. Each one's overshoot ends
// short of the next and of the finish.
spec fn are_stages(schedule: Schedule, stages: [Stage]) -> Bool {
  opaque

  stages.first() == first_stage
    and (every j in 0..stages.size {
      every i in 0..j { stages[i].overshoot_end() < stages[j].from }
    })
    and every i in 1..stages.size {
      stages[i].overshoot_end() < schedule.finish
        and is_scheduled_time(schedule.legs, stages[i].from, stages[i].scheduled)
    }
}

// Where a mark has to be: at a multiple of the spacing, or for the last, at the finish.
pub spec fn Route.place_of(self, mark: Int) -> Int {
  claim if mark >= 0 { 0 < result <= @schedule.finish }
  claim (result == @schedule.finish) == (mark >= @due.size - 1)

  if mark < @due.size - 1 { @spacing.times(mark + 1) } else { @schedule.finish }
}

pub proof fn marks_are_in_order(route: Route, earlier: Int, later: Int) {
  about route.place_of(earlier), route.place_of(later)
  claim if 0 <= earlier < later < route.due.size { route.place_of(earlier) < route.place_of(later) }
}

// So no place is charged twice, and the finish is always a mark.
pub proof fn marks_are_a_meter_apart(route: Route) {
  claim every j in 0..route.due.size {
    every i in 0..j { route.place_of(j) - route.place_of(i) >= 1000 }
  }

  claim route.due.size > 0 and route.place_of(route.due.size - 1) == route.schedule.finish
}

// Each multiple of the spacing that's a meter or more before the finish is a mark, and no other is.
pub proof fn no_mark_is_missing_or_extra(route: Route, multiple: Int) {
  require multiple >= 1
  claim (route.spacing.times(multiple) <= route.schedule.finish - 1000)
    == (multiple < route.due.size)
}

pub spec fn is_outside(zones: [Zone], mark: Int) -> Bool {
  every zone in zones { mark < zone.from or mark > zone.to }
}

// The multiples of the spacing are marks up to here. One after that would charge the finish twice.
pub fn spaced_up_to(finish: Distance) -> Int { finish - mm_per_meter }

fn place(mark: Size, spacing: Spacing, finish: Distance) -> Distance {
  multiple = ((mark + 1) * spacing.microns + microns_per_mm / 2) / microns_per_mm
  if multiple <= spaced_up_to(finish) { multiple } else { finish }
}

fn count_marks(spacing: Spacing, finish: Distance) -> Size {
  spacing.multiples_up_to(max(spaced_up_to(finish), 0)) + 1
}

fn marks_short_of(distance: Int, spacing: Spacing, finish: Distance) -> Size {
  if distance > finish { return count_marks(spacing, finish) }
  spacing.multiples_up_to(max(min(distance - 1, spaced_up_to(finish)), 0))
}

pub fn Route.new(
  rules: Rules,
  take schedule: Schedule,
  spacing: Spacing,
  take zones: List<Zone>,
  restarts: [Restart],
  overshoot: Overshoot = 0,
) -> Route {
  require schedule.finish > 0
  proved require are_restarts(restarts, overshoot, schedule.finish)

  // So the `where` on a Route's sizes never fails. It's kept because optimized tests go by it.
  claim never panics
  claim result.rules == rules and result.spacing == spacing and result.zones == old zones
  claim identical(result.schedule, old schedule)
  claim result.stages.size == restarts.size + 1
  claim every i, restart in restarts {
    stage = result.stages[i + 1]
    stage.from == restart.at and stage.interval == restart.interval and stage.overshoot == overshoot
  }

  finish = schedule.finish
  count = count_marks(spacing, finish)
  due = scheduled_times(schedule, spacing, count)
  var is_scoring = List.filled(count, true)
  for zone in zones {
    from = marks_short_of(zone.from, spacing, finish)
    to = marks_short_of(zone.to + 1, spacing, finish)
    if from < to { is_scoring[from..to].fill(false) }
  }

  stages = [first_stage] + restarts.map(restart => stage_from(schedule, restart, overshoot))
  Route { rules, schedule, zones, stages, spacing, due, is_scoring }
}

fn stage_from(schedule: Schedule, restart: Restart, overshoot: Overshoot) -> Stage {
  proved require restart.at <= schedule.finish
  claim never panics

  var section: Size = 0
  scheduled = Time(schedule.time_near(restart.at, edit section))
  Stage { from: restart.at, interval: restart.interval, scheduled, overshoot }
}

fn scheduled_times(schedule: Schedule, spacing: Spacing, count: Size) -> List<Time> {
  require schedule.finish > 0
  claim result.size == count
  claim every i in 0..count {
    is_scheduled_time(schedule.legs, place(i, spacing, schedule.finish), result[i])
  }

  var section: Size = 0
  List.filled_by(
    count,
    i => Time(schedule.time_near(place(i, spacing, schedule.finish), edit section)),
  )
}

pub fn Route.mark_count(self) -> Size { @due.size }

// Where the mark with this index is.
pub fn Route.mark(self, index: Size) -> Distance {
  claim result == @place_of(index)

  place(index, @spacing, @schedule.finish)
}

// Only the plain version lists the marks.
pub fn Route.marks(self) -> List<Distance> {
  claim result.size == @due.size
  claim every i in 0..result.size { result[i] == @place_of(i) }
  claim every j in 0..result.size {
    every i in 0..j { result[i] <= result[j] }
  }

  List.filled_by(@due.size, i => @mark(i))
}

// How many marks are short of `distance`.
pub fn Route.marks_before(self, distance: Int) -> Size {
  claim result <= @due.size
  claim every i in 0..@due.size { (i < result) == (@place_of(i) < distance) }

  marks_short_of(distance, @spacing, @schedule.finish)
}

// A mark belongs to the last stage that begins short of it.
pub spec fn Route.stage_of(self, mark: Int) -> Int {
  opaque

  claim 0 <= result < @stages.size
  claim if mark >= 0 {
    every i in 0..@stages.size { (i <= result) == (@stages[i].from < @place_of(mark)) }
  }

  @stages.find_last_where(stage => stage.from < @place_of(mark)) else 0
}

// The index of the stage that the mark with this index belongs to.
pub fn Route.stage_index(self, mark: Size) -> Size {
  claim result == @stage_of(mark)

  at = @mark(mark)
  @stages.partition_point(stage => stage.from < at) - 1
}

// How many marks belong to the stages before the one with this index.
pub fn Route.marks_before_stage(self, stage: Size) -> Size {
  claim result <= @due.size
  claim every i in 0..@due.size { (i < result) == (@stage_of(i) < stage) }

  if stage < @stages.size { @marks_before(@stages[stage].from + 1) } else { @due.size }
}

// Where the restart is that ends the stage with this index. The last stage has none.
pub fn Route.restart_after(self, stage: Size) -> Distance? { @stages.get(stage + 1)?.from }

// Where the restart is whose overshoot has this place, if there's one.
pub fn Route.overshot_restart(self, at: Distance) -> Distance? {
  claim (result is none)
    == every stage in @stages { not (stage.from < at <= stage.overshoot_end()) }

  stage = try @stages.get(@stages.partition_point(other => other.from < at) - 1)
  if at <= stage.overshoot_end() { stage.from } else { none }
}
