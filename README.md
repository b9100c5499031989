# Regularity Rally Scorer

`rally` scores vintage cars on how closely they held a route's set speeds. It prints the standings, and
tells each crew whether its errors look like a miscalibrated odometer or like isolated mistakes.

    stet build -o tmp/rally
    tmp/rally example/route.txt example/logs/*.csv --delays example/delays.csv

That prints this, and a note for each of the other crews:

    14 km, 28 marks (3 neutral)

    Place  Car         Total  Early  Late  Gaps
        1  3-alvis         5      4     1     0
        2  7-riley        49      0    49     0
        3  21-mg         143     22     1   120
        4  12-bentley    163      0   163     0

    7-riley
      Looks like isolated mistakes: off schedule at km 3.5 to 5.
      Most early: 0.5 s at km 5.5.
      Most late: 23.1 s at km 3.5.

It exits with 1 for a mistake in a file, 2 for a wrong command line or a file that can't be read, and 3
if its output was lost. One bad file stops the whole run, so the standings are never partial.

Each log that's refused or can't be read gets one line on standard error, with its first mistake, in the
order of the command line. The exit code is then 2 if any of them couldn't be read. A problem with the
route, the cars' names or the delays stops the run before the logs are read.

## The files
**The route** has one instruction on each line, and `#` starts a comment.

| Line | Meaning |
|-|-|
| `speed 48 to 5` | Hold 48 km/h up to km 5. Give these in order. The last ends at the finish. |
| `marks every 0.5` | Score each half km, and the finish. |
| `early 2 cap 60` | 2 points for each whole second early, and at most 60 at one mark. |
| `late 1 cap 60` | The same for being late. |
| `neutral 6 to 7` | Optional, any number. Marks from km 6 to km 7, inclusive, don't score. |
| `restart at 8` | Optional, any number, in any order. A new stage begins at km 8, with a fresh clock. |
| `restart at 8 every 60` | The same, where cars leave on a multiple of 60 seconds. That's from 1 to 3,600. |
| `overshoot 0.01` | Optional. A car may wait up to 0.01 km past any restart's line. That's from 0 to 0.1. |
| `grace 1.5` | Optional. The first 1.5 seconds early or late are free. |

The spacing is read to nine places, so a tenth of a mile is `marks every 0.1609344`. Each multiple is rounded to
the millimeter, like any other distance. One that's then less than a meter short of the finish isn't a mark.

**A log** has a line such as `37.5,0.5` for each reading: seconds since the car's own start, and km
along the route. It may begin with the header `seconds,km`. The distance should be the true one, from
the club's logger and not the crew's odometer. `logs/7-riley.csv` is the log of the car `7-riley`.
The last reading needs a line ending like the others, or the log is refused as one that may be cut off.

**The delays** are one CSV file, with the columns `ticket`, `car`, `km`, `seconds` and `decision`, which is
`approved` or `rejected`. An approved delay moves that car's schedule back from that km to the end
of its stage. A line that repeats a ticket for the same car is counted once. `T1` and `t1` are the same
ticket. Each row is one line. A quoted cell may have commas and doubled quotes, but one that runs over a
line break is refused, and so is a bare `"` as a ditto mark. A header alone means no delays, but an empty file
is refused, as it may be a failed export.

Unlike a log, a route or a delays file that's cut short may be accepted. A lone CR doesn't end a route's comment.

## Scoring
A mark is charged for the worst time that the log allows: as early as the last reading that isn't past
it, or as late as the first that isn't short of it, whichever costs more. That's why a gap can't help.
So log at least once a second, or exactly at the marks, or set a `grace` as long as the logger's interval.
Times aren't interpolated, so even a punctual car that logs once a second can pay at a rare mark, about one
in 1,000, where rounding to milliseconds makes it a whole second. `grace 1` prevents that.

A coarse logger seems to stand on each mark, and scores better. So all cars need the same precision, a meter or
finer.

Where those two readings are more than 2 seconds plus the grace apart, the mark's points are shown under
Gaps. Fewest points wins, and equal totals share a place.

## Restarts
A restart splits the day into stages, so that one mistake doesn't decide it. On this route, a car that loses
40 seconds in the first km only pays for that at two marks:

    speed 36 to 4
    marks every 1
    early 2 cap 60
    late 1 cap 60
    restart at 2 every 60

Its note ends with a line for each stage:

      Stage 1 from km 0 at 0 s: 80 points.
      Stage 2 from km 2 at 300 s: 0 points.

A restart is after km 0 and before the finish, and may be in a neutral zone. It adds no mark. A mark or a
delay at its km belongs to the stage that ends there, so that delay earns nothing in the new stage.

The log's clock runs on all day. A car's earliest start is the time of its last reading that isn't past the
restart, and its latest is that of the next. With `every`, both are rounded to the nearest multiple, half up.
Earliness is measured from the latest start, and lateness from the earliest. If the two are more than
2 seconds plus the grace apart, the whole stage is shown under Gaps. If the log never gets past the restart,
the stage is not started, and each of its scoring marks costs the most that a mark can. So there are limits:
- **A car must wait at or short of the line,** unless the route has an `overshoot`. Without one, a single
  reading past the line starts the stage.
- **Waiting short of a scoring mark is lateness there,** even if the mark is on the line. So put a neutral
  zone over any marks where cars queue.
- **It needs a reading just after leaving,** and one just before. A logger that sleeps while the car stands
  leaves the whole wait in doubt.
- **Without `every`, the logger's interval counts twice:** once at the start, and once at the mark.

### Waiting just past the line
Add `overshoot 0.01` to that route, and a car may wait up to 10 meters past the line. This one stops 3 meters
past it, and still starts at 300 s:

    200,2
    201,2.003
    300,2.003
    301,2.013

A car waits if it stands at one distance for 5 seconds or more. Its earliest start is then its last reading
there, and its latest is the next. `every` rounds both. If it waits more than once in the overshoot, the last
wait counts. A car that drives through, stands for less time or waits further on starts from the line.
Stage 1 always starts at 0. An overshoot mustn't reach from a restart to the next one, or to the finish.
- **A log that could hide a wait leaves the start in doubt,** or a crew could gain by deleting its wait. If
  the readings on either side of a place in the overshoot are 5 seconds or more apart, the latest start is
  the first reading past the last such place. So logging only at the marks isn't enough: log at least every
  2 seconds. Even with a reading each second, a stop that's logged as 3 or 4 seconds could have been a wait.
- **A log that ends in the overshoot doesn't start the stage,** whether or not it shows a wait.
- **Due times still count from the restart's km,** and marks and delays keep their stages. So a mark between
  the line and the wait is passed early, unless a neutral zone covers it.
- **An approved delay in the overshoot is refused,** whatever the logs show, as they can't tell a hold-up from
  a wait. Reject it if the car's start already allows for it, or else file it beyond the overshoot. One that's
  filed beyond it is credited, even if that hold-up moved the start.
- **The logged distance has to stand still,** to the millimeter. A car that creeps isn't waiting.

## Advice
Advice needs six timed marks, which are those that score and aren't in a gap. It names the odometer, and nothing
else, whenever one steady error of up to 20% accounts for all of them to within 3 seconds plus the grace, and
drifts by four times that between two in one stage. If a low odometer brings a car to a restart's mark or the
finish early, its wait there isn't called a mistake.

It can be wrong with only a few marks, or with a smaller drift. It may blame the odometer if an approved delay is
made up, and it understates errors over 20%.

## What's proved, and what's tested
`src/log_spec.stet` says what a log's text means, and `src/score_spec.stet` and `src/tally_spec.stet` what
its score must be. The fast code that the program runs and the plain version are both proved to give that.

Proved, for every log and list of delays, and for every route once its lines have been read:
- A car's points in each column and each stage, its starts, its worst deviations and its credit are those
  that the rules give for the text of its log, and so exactly the plain version's. A log is refused if it
  has a mistake, and only then. Both assume that the file doesn't change while it's read.
- If bad logs stop a run, no good log is refused, and no bad one is passed. Printing their names is only
  tested.
- The marks are at the finish, and at each multiple of the spacing, to the nearest millimeter, that's a meter or
  more before it. No two are less than a meter apart. Each is due when the set speeds bring a car there from its
  start in that stage, plus that car's approved delays so far in the stage.
- A car's stages' points add up to its total.
- Nothing follows a car past a restart. Two cars get the same points in a stage if they have the same delays in
  it, and their logs give the same times at its restart, all through its overshoot and at its marks. One may
  drive the whole stage later than the other, though with `every`, only by a multiple of that interval.
- A car that waits in the overshoot starts when it leaves its last wait there, just like one that waits on the
  line and leaves with it. That needs logs which couldn't hide a later wait in the overshoot.
- Whatever its gaps, a log that shows a wait in the overshoot never starts the stage before that wait ends,
  apart from the rounding by `every`.
- With no overshoot, or with a log that leaves no time for a wait in it, a car starts from the line.
- A stage after the first is started if the log gets past its restart and any overshoot, and only then.
- A mark adds from 0 points up to the larger cap.
- A mark inside a neutral zone never scores. Time that's lost in the zone still counts at the marks after it,
  and so does a car's start at a restart there.
- Removing any whole readings from a log never lowers its total, or its points in any stage. A log that's
  cut off at any point is either refused, or scores no better. A line whose digits were edited can't be told
  from a true one.
- A car that's logged on every mark at the moment it's due pays nothing, if its two starts in each stage
  are equal.
- If the delays file is accepted, it has a header, and each other line that isn't empty is on file as a delay.
  Its car, its decision, its km to the millimeter and its seconds are those in that line's cells. Splitting
  a line into cells and finding their columns are only tested.
- A car is scored with the delays on the lines that name it, and no others. No ticket counts twice for it.
  If standings are printed, no approved delay is in an overshoot. That's the part of "a delay is credited once"
  that's proved. One hold-up can still count twice: if it's filed under two tickets at different places, or if it
  moved the car's start and is filed beyond the overshoot.
- The standings have one row for each car, fewest points first, with its own name and points under the
  right headings. Its place is one more than the number of cars with fewer points. This proof stops at
  the table's cells, which a library lays out.

Only tested:
- Reading the command line and the route file, which routes and lists of delays are refused, naming a car
  after its log, and reading a ticket, so that `T1` and `t1` are one.
- That a zone's end, a delay or a restart that's written at a multiple of the spacing is on that mark.
- The name, the line number and the reason that are given for each bad log, and their order.
- The report's first line, the order of cars that share a place, and the notes to the crews. The whole
  report but its advice is compared with a slow, separate model, on made-up rallies.
- The advice, which is an estimate and never affects a score. It's tried on made-up crews with a known
  mistake, odometer error, wobble or wait.
- A log that changes while it's read is scored as it was or as it is, and not as a mix. A change is noticed
  by the file's size and time, so one that keeps both is missed.
- The exit codes, with reads and writes that fail.
- That a run finishes. The proofs cover those that do. Overflows and indexes that aren't proved safe are
  checked at run time.

## Speed
`bench/club_day.sh DIR` writes a large club's long day: 200 cars that each log ten times a second for ten
hours (1.2 GB), with 50,000 marks. On four cores with AVX-512, and the files in the system's cache, that's
scored in 0.07 s and 4.6 MB. Just reading the files takes 0.05 s. With AVX2 it takes 0.08 s.
Twenty restarts add up to a tenth to that, and the longest overshoot about 2% more.

It's quickest when a logger writes a fixed number of places and no spaces. Such lines are checked as text,
64 bytes at a time, and only the times beside each mark are read as numbers. That takes about twice as
long if the marks are 25 m or a mile apart, say, and not a round number. Logs whose lines keep changing in
shape are read a line at a time, which takes 6 to 11 times as long.

A log isn't kept in memory, unless it comes through a pipe, changes while it's read, or has a mistake.
