# Notes

## Rules that must always hold
1. My penalty is a whole number, and exactly what the plain version of the scoring gives.
2. No mark costs me more than the cap, and none takes points off.
3. A mark inside a neutral zone never costs me points.
4. My approved delay is credited once, however often it was filed, and to nobody else. So if standings are
   printed, no line of the delays file was swallowed by another, and no approved delay is in an overshoot.
5. Nobody gets a better score by losing or deleting part of a log, even around a restart. So a log that could
   hide a wait in the overshoot leaves my start in doubt. If the readings on either side of a place there are
   5 s or more apart, my latest start is the first reading past the last such place. If my log ends in the
   overshoot, the stage is not started.
6. If I wait within the overshoot, I get the same start as a car that waits on the line and leaves with me,
   unless one of our logs could hide a later wait there (rule 5).
7. My stages' points add up to my total, and my points in a stage depend only on my start, my driving and my
   delays in that stage. No lost time or credit follows me past a restart.
8. No two marks are less than a meter apart, and the finish is always one of them.
9. A zone's end, delay or restart that's written at a multiple of a spacing of up to nine places is on that
   mark, however far along the route.
10. Nobody with more points is placed ahead of me, or level with me.
11. If bad logs stop a run, it names every one of them, and no good one.

## Other rules
- Times are rounded to milliseconds, distances to millimeters and speeds to 0.001 km/h, half up.
  The marks' spacing is rounded to nine places of a km, half up, before it's checked against a meter.
- So that the scoring fits in 32-bit lanes, a time or a schedule with its delays is at most 1,000,000 s,
  a rate 1,000 points a second, a cap 1,000,000 points and the grace 3,600 s. A distance is at most
  100,000 km, a speed is from 0.001 to 1,000 km/h, and the marks' spacing is at least a meter.
  The limits on time are for the whole day, however many stages it has.
- A log whose time or distance goes backward is refused, even for a GPS wobble or a car that backed out of
  a wrong turning. Its time or its distance may stand still.
- A log whose last reading has no line ending is refused, even if it's whole. A line that was cut off looks
  the same, and accepting `100,1.0` for `100,1.05` would break rule 5.
- Times between two readings aren't interpolated, or a crew could delete a bad minute and be scored as if
  it had driven smoothly.
- A car that stands on a mark at the time that it's due is on time there.
- Every car is taken to be at the start at time 0. A mark that its log never reaches costs the late cap,
  or more if the car could have been early enough. A car with an empty log is placed like any other.
- Two logs with the same car name are refused.
- Each row of the delays file, the header too, is one line. A cell that runs over a line break, even a lone
  CR, is refused in any column, by the line where its row begins. Only the file's first mistake is named.
- A delay is refused if its car has no log, if it's after the finish, if its ticket is on file for that
  car with other details, or if it and another ticket are both approved for that car at the same place.
- Two approved tickets at different places are two delays, however close. If they're for one hold-up, it's
  for the stewards to reject one.
- A delay moves only the marks at or after its km, to the millimeter.
- A delay's credit lasts to the end of its stage, so a crew that also makes the time up is scored as early.
  "Approved delays" totals the day, even a delay that has no mark after it in its stage.
- A restart's `every` may have a fraction, like any other time. Restarts are at one place only if they're at
  the same millimeter, and then the later line is refused.
- A restart that's at or after the finish is only named once the route's other lines are accepted.
- Waiting short of a scoring mark is lateness there, even if the mark is on a restart's line.
- A wait is two readings at the same millimeter, 5 s or more apart. A car that creeps isn't waiting.
- An overshoot is rounded to the millimeter before it's checked. On a route with no restart it does nothing.
  One that reaches the next restart or the finish is only named once the route's other lines are accepted.
- A mark between a restart's line and a car's wait is passed early, and advice may call that a mistake.
  With only a few marks in a stage, it can also shift an odometer's percentage a little.
- Each stage's start is taken from the log alone, even if `every` rounds it to before the car arrived.
- A side whose rate is 0 costs nothing, even in a stage that's not started.
- The clock runs in a neutral zone. The set speed still applies there, and time that's lost inside a zone
  counts at the marks after it, up to the next restart.
- A multiple of the spacing that's less than a meter short of the finish isn't counted, scored or used for
  advice. One that's exactly a meter short is a mark. The finish is neutral only if it's itself in a zone.
- A neutral zone may run past the finish, but one that starts after it is refused.
- Cars that share a place are listed by name, and the next place is skipped.
- Worst deviations and advice leave out neutral marks and marks in gaps. Of two equal deviations, the
  first is shown. Each is the worst that the log allows, so a punctual car shows up to its logger's interval.
- Advice needs six timed marks, and overlooks errors of up to 3 s plus the grace. It looks for odometer
  errors of up to about 20%, and says so if the pace was too uneven to resemble either cause.
- A steady error is looked for in millionths, for a crew that changes speed by landmarks and for one that goes by
  its odometer. A mark that only a wait accounts for doesn't count toward the drift, since a wait could hide any.
- Making up time after a mistake is part of that mistake. An odometer is only said to read high if the car
  was late somewhere, and low if it was early. So a bad one can go unnoticed behind a larger mistake.
- Advice is one estimate for the day, and takes each stage to start midway between its two starts. A bad
  odometer's drift begins again at each restart, so it's only named if it grows, within a stage, past what
  advice overlooks. A stretch that's off schedule ends with its stage.
- If a low odometer brings a car to a restart or the finish early, advice doesn't call its wait on that mark a
  mistake. At the finish, the log has to show it standing there.
