# Regularity Rally Scorer

`rally` scores vintage cars on how closely they held a route's set speeds. It prints the standings, and
tells each crew whether its errors look like a miscalibrated odometer or like isolated mistakes.

    stet build -o tmp/rally
    tmp/rally example/route.txt example/logs/*.csv --delays example/delays.csv

That prints this, and a note for each of the other crews:

    14 km, 28 marks (3 neutral)

    Place  Car         Total  Early  Late  Gaps
        1  3-alvis         5      4     1     0
        2  7-riley        49      0    49     0
        3  21-mg         143     22     1   120
        4  12-bentley    163      0   163     0

    7-riley
      Looks like isolated mistakes: off schedule at km 3.5 to 5.
      Most early: 0.5 s at km 5.5.
      Most late: 23.1 s at km 3.5.

It exits with 1 for a mistake in a file, 2 for a wrong command line or a file that can't be read, and 3
if its output was lost. One bad file stops the whole run, so the standings are never partial.

## The files
**The route** has one instruction on each line, and `#` starts a comment.

| Line | Meaning |
|-|-|
| `speed 48 to 5` | Hold 48 km/h up to km 5. Give these in order. The last ends at the finish. |
| `marks every 0.5` | Score each half km, and the finish. |
| `early 2 cap 60` | 2 points for each whole second early, and at most 60 at one mark. |
| `late 1 cap 60` | The same for being late. |
| `neutral 6 to 7` | Optional, any number. Marks from km 6 to km 7, inclusive, don't score. |
| `grace 1.5` | Optional. The first 1.5 seconds early or late are free. |

**A log** has a line such as `37.5,0.5` for each reading: seconds since the car's own start, and km
along the route. It may begin with the header `seconds,km`. The distance should be the true one, from
the club's logger and not the crew's odometer. `logs/7-riley.csv` is the log of the car `7-riley`.

**The delays** are CSV, with the columns `ticket`, `car`, `km`, `seconds` and `decision`, which is
`approved` or `rejected`. An approved delay moves that car's schedule back from that km on. A line that
repeats a ticket for the same car is counted once.

## Scoring
A mark is charged for the worst time that the log allows: as early as the last reading that isn't past
it, or as late as the first that isn't short of it, whichever costs more. That's why a gap can't help.
So log at least once a second, or exactly at the marks, or set a `grace` as long as the logger's interval.

Where those two readings are more than 2 seconds plus the grace apart, the mark's points are shown under
Gaps. Fewest points wins, and equal totals share a place.

## What's proved, and what's tested
There are two versions of the scoring. The plain one, `scoring.score`, reads a whole log and then scores
it. The program runs a fast one, `log_reader.score`, which scores a log as it reads it. **That the two
give the same scorecard, or refuse the same line, is only tested,** on generated and damaged logs.

Proved of the plain version, for every route, log and list of delays once it has been read:
- A mark adds from 0 points up to the larger cap.
- A car's times at marks inside a neutral zone have no effect on its total.
- Removing any readings from a log never lowers its total.
- A car's due times move by exactly its approved delays so far. That a delay goes to the right car, and
  that those due times are the ones scored, is only tested.

Proved of code that the program runs:
- Given the times at some marks, the vector tally gives exactly the plain tally's points and worst
  deviations. The program tallies a batch of marks at a time. Finding their times and due times, and
  adding up the batches, is only tested.
- A car never has a ticket on file twice, and filing the same delay again changes nothing.
- Given the totals, one car's place is ahead of another's exactly when it has fewer points.

Also only tested: reading the files; placing the marks and working out their scheduled times; the printed
report; and the advice to crews, which is an estimate and never affects a score. Whole scores are also
compared with a slow, separate model, and the advice with a plain version. The proofs cover runs that
finish: overflows and indexes that aren't proved safe are checked at run time.

## Speed
`bench/club_day.sh DIR` writes a large club's long day: 200 cars that each log ten times a second for ten
hours (1.2 GB), with 50,000 marks. On four cores with AVX-512, and the files in the system's cache, that's
scored in 0.07 s and 4.6 MB. Just reading the files takes 0.05 s. With AVX2 it takes 0.08 s.

It's quickest when a logger writes a fixed number of places and no spaces. Such lines are checked as text,
64 bytes at a time, and only the times beside each mark are read as numbers. That takes about twice as
long if the marks are 25 m or a mile apart, say, and not a round number. Logs whose lines keep changing in
shape are read a line at a time, which takes 6 to 11 times as long.

A log isn't kept in memory, unless it comes through a pipe, changes while it's read, or has a mistake.
