# Notes

## Rules that must always hold
1. My penalty is a whole number, and exactly what the plain version of the scoring gives.
2. No mark costs me more than the cap, and none takes points off.
3. A mark inside a neutral zone never costs me points.
4. My approved delay is credited once, however often it was filed, and to nobody else. So if standings are
   printed, no line of the delays file was swallowed by another, and no approved delay is in an overshoot.
5. Nobody gets a better score by losing or deleting part of a log, even around a restart. So a log that could
   hide a wait in the overshoot leaves my start in doubt. If the readings on either side of a place there are
   5 s or more apart, my latest start is the first reading past the last such place. If my log ends in the
   overshoot, the stage is not started.
6. If I wait within the overshoot, I get the same start as a car that waits on the line and leaves with me,
   unless one of our logs could hide a later wait there (rule 5).
7. My stages' points add up to my total, and my points in a stage depend only on my start, my driving and my
   delays in that stage. No lost time or credit follows me past a restart.
8. No two marks are less than a meter apart, and the finish is always one of them.
9. A zone's end, delay or restart that's written at a multiple of a spacing of up to nine places is on that
   mark, however far along the route.
10. Nobody with more points is placed ahead of me, or level with me.
11. If bad logs stop a run, it names every one of them, and no good one.

## Other rules
**Numbers and marks**
- Times are rounded to milliseconds, distances to millimeters and speeds to 0.001 km/h, half up, before they're
  checked. The marks' spacing is rounded to nine places of a km instead, and each multiple to the millimeter.
- A multiple that's then less than a meter short of the finish isn't counted, scored or used for advice. One that's
  exactly a meter short is a mark. The finish is neutral only if it's itself in a zone.
- The clock runs in a neutral zone. The set speed still applies there, and time that's lost inside a zone
  counts at the marks after it, up to the next restart.
- A neutral zone may run past the finish, but one that starts after it is refused.

**Logs**
- The header `seconds,km` is optional. A log's time or its distance may stand still.
- Times between two readings aren't interpolated, or a crew could delete a bad minute and be scored as if
  it had driven smoothly.
- A car that stands on a mark at the time that it's due is on time there.
- Every car is taken to be at the start at time 0. A mark that its log never reaches costs the late cap,
  or more if the car could have been early enough. A car with an empty log is placed like any other.
- Two logs with the same car name are refused.
- A change to a log while it's read is noticed by the file's size and time, so one that keeps both is missed.
- A log isn't kept in memory, unless it comes through a pipe, changes while it's read, or has a mistake.

**Delays**
- The file needs the columns `ticket`, `car`, `km`, `seconds` and `decision`, which is `approved` or `rejected`.
  A header alone means no delays, but an empty file is refused, as it may be a failed export.
- Each row, the header too, is one line. A quoted cell may have commas and doubled quotes. One that runs over a line
  break, even a lone CR, is refused in any column, by the line where its row begins. So is a bare `"` as a ditto mark.
- A row that repeats a ticket for the same car is counted once. `T1` and `t1` are the same ticket.
- A delay is refused if its car has no log, if it's after the finish, if its ticket is on file for that
  car with other details, or if it and another ticket are both approved for that car at the same place.
- A delay moves the marks at or after its km, to the millimeter, up to the end of its stage. So a crew that also
  makes the time up is scored as early.

**Restarts**
- A restart is after km 0 and before the finish, and adds no mark. A mark at its km belongs to the stage that ends
  there. It may be in a neutral zone, and a car's start there still counts.
- A restart's `every` may have a fraction, like any other time. Restarts are at one place only if they're at
  the same millimeter, and then the later line is refused.
- Stage 1 always starts at 0. In the others, a car's earliest start is the time of its last reading that isn't past
  the restart, and its latest is that of the next. With `every`, both are rounded to the nearest multiple, half up,
  even if that's before the car arrived.
- Earliness is measured from the latest start, and lateness from the earliest. If the two are more than 2 s plus
  the grace apart, the whole stage is shown under Gaps.
- A side whose rate is 0 costs nothing, even in a stage that's not started.

**Overshoots**
- An overshoot mustn't reach from a restart to the next one, or to the finish. With no restart, it does nothing.
- A wait is two readings at the same millimeter, 5 s or more apart. After the last wait in an overshoot, a car's
  earliest start is its last reading there, and its latest is the next. `every` rounds both. Unless rule 5 applies,
  a car that drives through, stands for less time or waits further on starts from the line.
- Wherever a car waits, its due times count from the restart's km, and marks and delays keep their stages.

**The report**
- Cars that share a place are listed by name, and the next place is skipped.
- Worst deviations leave out neutral marks and marks in gaps. Of two equal deviations, the first is shown. Each is
  the worst that the log allows, so a punctual car shows up to its logger's interval.
- "Approved delays" totals the day, even a delay that has no mark after it in its stage.

**Refusals**
- A problem with the route, the cars' names or the delays stops the run before the logs are read.
- Only the first mistake in a log or a list of delays is named. A restart that's at or after the finish, or an
  overshoot that reaches the next restart or the finish, is only named once the route's other lines are accepted.
- Each log that's refused or can't be read gets one line on standard error, in the order of the command line. The
  exit code is then 2 if any of them couldn't be read.

**Advice**
- It names the odometer, and nothing else, whenever one steady error of up to 20% accounts for all of six or more
  timed marks to within 3 s plus the grace, and drifts by four times that between two in one stage.
- A steady error is looked for in millionths, for a crew that changes speed by landmarks and for one that goes by
  its odometer. A mark that only a wait accounts for doesn't count toward the drift, since a wait could hide any.
- Making up time after a mistake is part of that mistake. An odometer is only said to read high if the car
  was late somewhere, and low if it was early. So a bad one can go unnoticed behind a larger mistake.
- Advice is one estimate for the day, and takes each stage to start midway between its two starts. A bad
  odometer's drift begins again at each restart, so it's only named if it grows, within a stage, past what
  advice overlooks. A stretch that's off schedule ends with its stage.
- If a low odometer brings a car to a restart or the finish early, advice doesn't call its wait on that mark a
  mistake. At the finish, the log has to show it standing there.
- Advice may call it a mistake that a car passed a mark early on its way to a wait in the overshoot. With only a few
  marks in a stage, that can also shift an odometer's percentage a little.
