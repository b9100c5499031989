# Regularity Rally Scorer

In a regularity rally, crews win by keeping to set average speeds. `rally` is a command that scores such a day for
a vintage car club. It reads the route, each car's log and the delays that the stewards ruled on. It prints the
standings, and tells each crew whether its errors look like a miscalibrated odometer or like isolated mistakes.

## Scoring a rally
The folder example/ has a rally of four cars. Its **route**, example/route.txt, sets the speeds, the marks at which
cars are timed, and the penalties:

    # The Mill Lane Run
    speed 48 to 5
    speed 36 to 8      # through the village
    speed 54 to 14

    marks every 0.5
    neutral 6 to 7     # the high street

    early 2 cap 60
    late 1 cap 60

Each car has a **log** that's named after it. A line is one reading, which gives the seconds since the car's own
start and the km along the route. The log of the car `7-riley` is example/logs/7-riley.csv, which begins like this:

    seconds,km
    0.0,0
    37.1,0.5
    75.2,1
    112.5,1.5
    150.3,2
    187.9,2.5
    225.6,3
    285.6,3.5
    315.0,4

The **list of delays** is optional. This one is example/delays.csv:

    ticket,car,km,seconds,decision,reason
    T1,3-alvis,9.2,75,approved,level crossing (from the marshal)
    T1,3-alvis,9.2,75,approved,level crossing (from the crew)
    T2,7-riley,3.1,25,rejected,missed a turning

Build the program, and give it those files:

    stet build -o tmp/rally
    tmp/rally example/route.txt example/logs/*.csv --delays example/delays.csv

It prints the standings, and a note to each crew:

    14 km, 28 marks (3 neutral)

    Place  Car         Total  Early  Late  Gaps
        1  3-alvis         5      4     1     0
        2  7-riley        49      0    49     0
        3  21-mg         143     22     1   120
        4  12-bentley    163      0   163     0

    3-alvis
      Close to the schedule at every timed mark.
      Most early: 1.1 s at km 2.
      Most late: 1 s at km 3.
      Approved delays: 75 s credited.

    7-riley
      Looks like isolated mistakes: off schedule at km 3.5 to 5.
      Most early: 0.5 s at km 5.5.
      Most late: 23.1 s at km 3.5.

    21-mg
      Close to the schedule at every timed mark.
      Most early: 2 s at km 7.5.
      Most late: 1.433 s at km 10.5.
      Gaps in the log: 2 marks, charged for the worst that could have happened there.

    12-bentley
      Looks like a miscalibrated odometer, reading about 1.40% high.
      Most late: 13.2 s at km 14.

One bad file stops the whole run, so the standings are never partial. The program exits with 1 for a mistake in a
file, 2 for a wrong command line or a file that can't be read, and 3 if its output was lost.

## How a mark is scored
A car is due at each mark when the set speeds would bring it there. It pays for each whole second that it's early
or late, up to a cap. The Riley above was due at km 3.5 after 262.5 seconds, and got there after 285.6, so that mark
cost it 23 points. A mark in a neutral zone costs nothing. The fewest points win, and equal totals share a place.

If a log has no reading on a mark, the car is charged for the worst time that the log allows. It may have been as
early as the last reading that isn't past the mark, or as late as the first that isn't short of it, and it pays for
whichever costs more. So a gap in a log can't help. If those two readings are more than 2 seconds plus the route's
grace apart, the mark's points are shown under Gaps.

An approved delay moves a car's schedule back from that km on. The Alvis's 75 seconds were filed twice on one
ticket, so they're credited once. The Riley's delay was rejected, and earns nothing.

## Writing a route
A route has one instruction on each line, and `#` starts a comment. The first four of these are required.

| Line | Meaning |
|-|-|
| `speed 48 to 5` | Hold 48 km/h up to km 5. Give these in order. The last ends at the finish. |
| `marks every 0.5` | Score each half km, and the finish. A tenth of a mile is `0.1609344`. |
| `early 2 cap 60` | Each whole second early costs 2 points, up to 60 at one mark. |
| `late 1 cap 60` | Each whole second late costs 1 point, up to 60 at one mark. |
| `grace 1.5` | The first 1.5 seconds early or late are free. |
| `neutral 6 to 7` | Marks from km 6 to km 7, inclusive, don't score. There may be any number of these. |
| `restart at 8` | A new stage begins at km 8. There may be any number of these, in any order. |
| `restart at 8 every 60` | Cars leave this restart on a multiple of 60 seconds. That can be 1 to 3,600. |
| `overshoot 0.01` | A car may wait up to 0.01 km past any restart's line. That can be 0 to 0.1. |

**A restart** splits the day into stages, so that one mistake doesn't decide it. Each stage is timed from the car's
own start in it, and neither lost time nor a delay's credit carries over. The log's clock runs on all day, and the
start is read from where the log crosses the restart's line. A crew's note gives its start and points in each stage.

**An overshoot** allows for cars that stop just past the line. If a car stands there for 5 seconds or more, its
stage starts when it leaves.

## The advice
Advice is an estimate, and never affects a score. It needs six timed marks, which are those that score and aren't in
a gap, and it overlooks errors of up to 3 seconds plus the grace. An error that grows steadily with the distance
looks like the odometer, and a stretch that's off schedule looks like a mistake. A crew may be told of both, or
that its pace was too uneven to resemble either.

## Limits to know before the day
**Loggers**
- The logged distance should be the true one, from the club's logger and not the crew's odometer.
- All cars need the same precision, a meter or finer. A coarse logger seems to stand on each mark, and scores better.
- Log at least once a second, or exactly at the marks, or set a `grace` as long as the logger's interval. Even a
  punctual car that logs once a second can pay at about one mark in 1,000, by rounding. `grace 1` prevents that.
- A log is refused if its time or its distance goes backward, even for a GPS wobble or a car that backed out of a
  wrong turning.

**Restarts**
- A car must wait at or short of the line, unless the route has an `overshoot`. Without one, a single reading past
  the line starts the stage.
- Put a neutral zone over any marks where cars queue or wait. Waiting short of a scoring mark is lateness there,
  even if the mark is on the line, and a mark between the line and a wait in the overshoot is passed early.
- A log needs a reading just before the car leaves, and one just after. A logger that sleeps while the car stands
  leaves the start in doubt, and the car is charged for the worst that it could have been.
- Without `every`, the logger's interval counts twice: once at the start, and once at the mark.
- With an `overshoot`, log at least every 2 seconds, and not only at the marks. A log that could hide a wait there
  leaves the start in doubt. Even with a reading each second, a stop that's logged as 3 or 4 seconds could be one.
- A wait in the overshoot only counts if the logged distance stands still, to the millimeter.
- If a log ends before it's past a restart and any overshoot, that stage is not started, and each of its scoring
  marks costs the most that a mark can.

**Delays**
- An approved delay in an overshoot is refused, as a log can't tell a hold-up from a wait. Reject it if the car's
  start already allows for it, or else file it beyond the overshoot.
- A delay at a restart's km belongs to the stage that ends there, so it earns nothing in the new one.
- The stewards must see that one hold-up doesn't count twice. It does if it's approved on two tickets at different
  places, however close, or if it moved the car's start and is filed beyond the overshoot.

**Files**
- A log's last reading needs a line ending like the others, or the log is refused as one that may be cut off. But a
  route or a list of delays that's cut short may be accepted, and a lone CR doesn't end a route's comment.
- A day can have up to 100,000 km and 1,000,000 seconds, with its delays, and marks as little as a meter apart.
  A speed is from 0.001 to 1,000 km/h. A second can cost up to 1,000 points and a mark up to 1,000,000, and the
  grace is at most 3,600 seconds.

**Advice**
- It can be wrong with only a few marks, or with a small drift. It may blame the odometer if an approved delay is
  made up, and it understates errors of over 20%.

## What's proved, and what's only tested
These are proved for every log and list of delays, and for every route once its lines have been read:
- A car's points, starts, worst deviations and credit are those that the rules give for the text of its log, and so
  exactly those of the plain version, which has no vector code. A log is refused if it has a mistake, and only then.
  Both assume that the file doesn't change while it's read.
- The marks are at the finish, and at each multiple of the spacing, to the millimeter, that's a meter or more before
  it. Each is due when the set speeds bring a car there from its stage's start, plus its approved delays since then.
- A mark adds from 0 points up to the larger cap, and one in a neutral zone adds none. A car that's logged on every
  mark at the moment it's due pays nothing, if its log gives one exact start in each stage.
- Removing whole readings from a log never lowers its points, in total or in any stage. A log that's cut off is
  either refused or scores no better. A line whose digits were edited can't be told from a true one.
- A car's stages add up to its total. Two cars with the same delays and logged times in a stage get the same points
  there, whatever came before. One may drive it all later, though with `every`, only by a multiple of that interval.
- A car that waits in an overshoot gets the same start as one that waits on the line and leaves with it, unless
  either log could hide a later wait there.
- If a list of delays is accepted, none of its rows is lost. A car is scored with the delays that name it and no
  others, no ticket counts twice for it, and none that's approved is in an overshoot.
- The standings have one row for each car, with its own points, fewest first. Its place is one more than the number
  of cars with fewer points.

These are only tested:
- Tests cover reading the command line, the route and the cells and tickets of the delays, which routes and lists of
  delays are refused, and naming a car after its log. They also check that a zone's end, a delay or a restart that's
  written at a multiple of the spacing is on that mark.
- The report's first line and layout, the order of cars that share a place and the notes to the crews are tested.
  What it says, apart from the advice, is compared with a slow, separate model on made-up rallies.
- The advice is tried on made-up crews with a known mistake, odometer error, wobble or wait.
- The error messages, their order and the exit codes are tested, also with reads and writes that fail.
- A test checks that a log which changes while it's read is scored as it was or as it is, and not as a mix.
- It isn't proved that a run finishes. Overflows and indexes that aren't proved safe are checked at run time.

The rules that the proofs go by are in src/log_spec.stet, src/score_spec.stet and src/tally_spec.stet, and what
follows from them is in src/guarantees.stet. NOTES.md has the finer points in words.

## Speed
`bench/club_day.sh DIR` writes a large club's long day: 200 cars that each log ten times a second for ten hours
(1.2 GB), with 50,000 marks. On four cores with AVX-512, and the files in the system's cache, that's scored in
0.07 s and 4.6 MB. Logs are read most quickly if they have a fixed number of places and no spaces. Those whose
lines keep changing in shape take 6 to 11 times as long. Marks that are 25 m or a mile apart, say, take about twice
as long as ones that are a round number apart.
