# Reviews

## 2027-01-08, at b4ae52a
Tried on the built program:
- 10,000 random rallies of three cars, with restarts, overshoots, delays, zones, gaps and many shapes of log,
  against a separate model of README.md's rules. Every column, place, start and worst deviation agreed.
- The advice, on about 8,000 made-up crews with a known mistake, odometer error or wobble.
- The edges of `overshoot` and `restart`, odd names and line endings, pipes, links, files that are cut short,
  a log that's replaced during a run, and a full disk.
- 100 million marks, 20,000 cars, 20,000 delays, 50,000 speeds and 2,000 stages. None panicked or took 3 s.

The cases below use this route, unless they give another:

    speed 36 to 4
    marks every 1
    early 2 cap 60
    late 1 cap 60
    restart at 2 every 60
    overshoot 0.01

### Bug 1: an approved delay in an overshoot is credited twice
A car leaves the line at 300 s, is held for 60 s five meters on, and then drives perfectly. Run
`rally route.txt mg.csv --delays delays.csv` with:

    mg.csv        delays.csv
    100,1         ticket,car,km,seconds,decision
    200,2         T1,mg,2.005,60,approved
    300,2
    301,2.005
    361,2.005
    362,2.015
    460,3
    560,4

**Right:** 0 points. It lost 60 s and was allowed 60 s. SPEC.md and rule 4 of NOTES.md say that a delay is
credited once. It does get 0 without the `overshoot` line, or if the delay is *rejected*.

**Seen:** 120 points, with `Most early: 60 s at km 3`, `Approved delays: 60 s credited` and
`Stage 2 from km 2 at 360 s`. A crew that loses another minute of its own (ending `520,3` and `620,4`) gets 0,
and should get 120. Nothing warns of either. The ticket's "delays keep their stages" can be read to give
this, but the ticket doesn't mention a delay that is itself the wait.

### Bug 2: a good crew with a bad odometer is told that it's not the odometer
This crew's odometer reads 3% low, and it keeps within 2 s of it, swinging once in five minutes:

    printf 'speed 60 to 40\nmarks every 0.1\nearly 2 cap 60\nlate 1 cap 60\n' > route.txt
    awk 'BEGIN { for (t = 0; t <= 2500; t++)
      printf "%d,%.4f\n", t, (t + 2 * sin(t / 48)) / 60 / 0.97 }' > mg.csv

**Right:** an odometer that reads about 3% low. There are 400 marks, and the car gains 71 s against a wobble
of 2 s. So neither limit that README.md gave applies ("only a few marks, or a drift as small as the crew's
wobble"). The same wobble with a true odometer is "Close to the schedule at every timed mark".

**Seen:** `Looks like an uneven pace, not an odometer error or isolated mistakes.`

It isn't rare. With odometers 1% to 3% out, on routes of 10 to 80 km, the odometer went unnamed for 269 of 720
crews that wobble by 2 s, 17 of 720 that wobble by 1 s, and none of 720 that don't. Most were on the shorter
routes. Some were told "isolated mistakes: off schedule at km 2 to 20", on a route of 20 km.

### For the owner to decide
1. **The open question in NOTES.md can cost a crew a whole stage.** The riley of the ticket's first case
   (`100,1` `200,2` `300,2` `301,2.011` `400,3` `503,4`) waits on the line and scores 3. Widen the overshoot to
   0.02 and it scores 120, starting "at 300 to 420 s", though the ticket starts it from the line. So README.md's
   advice to log "exactly at the marks" isn't safe with an overshoot. Likewise, a punctual car that logs every
   3 s, with `grace 3`, no `every` and 200 marks in the stage, goes from 402 points to 4,002 with `overshoot 0.1`.
2. **A logged distance that creeps loses the wait.** A car that stands 3 m past the line from 201 s to 300 s,
   while its logger gains a millimeter each second, starts at 180 s and pays 120. README.md gives this limit.
3. **A route or a delays file that's cut off in its last number is accepted,** though a log is refused.
   `late 1 cap 60` cut to `late 1 cap 6` turns 120 points into 12. If `seconds` is the delays' last column, a
   cut from `60` to `6` credits 6 s.
4. **A lone CR after a route's comment hides the next instruction,** though the delays file refuses one.
   With `# town`, a CR and `neutral 3 to 4`, the zone is dropped without a warning, and its marks score.

## 2027-01-08, a second look, at 1cc43cd
The code is the same, so all of the above is still open. Tried on the built program:
- Routes measured in miles, with zones, delays and restarts that are on a mark, and loggers with few places.
- 20,000 random rallies that reach the limits of time, distance, rate, cap and grace. None panicked, and each log
  gave the same report with spaces in its lines as without.
- The advice, on 3,000 crews with several stops, or with a bad odometer and a gap, a delay, a late start, a
  retirement or a stop on the finish.
- The ticket's second "must hold", on the bench's day with and without restarts. With no overshoot or one of 0,
  the output and the time are those of ca9ddcb. Without AVX-512, the day with restarts gives the same output.
- CRs, byte-order marks and repeats in the delays, a pipe that stalls for 70 s, one core, and few file handles.

Each route below also has `early 2 cap 60` and `late 1 cap 60`.

### Bug 3: on a route in miles, a neutral zone, a delay or a restart misses the mark that it's on
Marks are a tenth of a mile apart, and the zone is from the second to the finish. The car stands for 60 s just
after the first:

    speed 36 to 0.804672
    marks every 0.1609344
    neutral 0.3218688 to 0.804672

    awk 'BEGIN { for (t = 0; t <= 150; t++)
      printf "%d,%.2f\n", t, (t < 20 ? t : t < 80 ? 20 : t - 60) / 100 }' > mg.csv

**Right:** 4 neutral marks and 0 points. 0.3218688 is exactly twice the spacing, README.md says that a zone
includes its ends, and SPEC.md that its marks never score. With 0.16, 0.32 and 0.8, it does get 0.

**Seen:** `5 marks (3 neutral)`, 60 points and `Most late: 60.813 s at km 0.322`, with no warning. Likewise:
- **A delay.** Without the zone, and with `T1,mg,0.3218688,60,approved`, that car should get 0. It pays 60 at
  that mark, though its note says `60 s credited`.
- **A restart.** Take `speed 36 to 3.218688`, `marks every 0.3218688` and `restart at 1.609344`, which is the
  fifth mark. This car is 40 s late there, so it should pay 40 in stage 1. It pays 0:

      awk 'BEGIN { for (t = 0; t <= 4000; t++)
        printf "%.1f,%.3f\n", t / 10, (t < 1400 ? t : t < 1800 ? 1400 : t - 400) / 1000 }' > mg.csv

README.md says that the spacing is rounded, but only warns of an extra mark at the finish, after 2,500 marks.
Note that case 3 of examples.jsonl logs a car at the rounded places (0.321868, 0.482802).

### Bug 4: a crew with a low odometer that stops on the finish is told of a mistake that it didn't make
On `speed 60 to 40` and `marks every 1`, this crew follows its odometer perfectly, and its log then stays at km 40:

    awk 'BEGIN { for (t = 0; t <= 2500; t++)
      printf "%d,%.4f\n", t, (t < 2328 ? t / 60 / 0.97 : 40) }' > mg.csv

**Right:** only the odometer, as when the log is ended on arrival. The same wait on a restart's mark isn't called
a mistake (NOTES.md's last rule), and km 40 is the one mark where this car is scored as exactly on time.

**Seen:** the odometer, and then `Also isolated mistakes: off schedule at km 40.` All 150 such crews were told so.
Scores aren't affected.

### For the owner to decide
5. **A logger with fewer places earns a better score.** On `speed 36 to 20` and `marks every 0.5`, a car that's
   8 s early all day pays 640 if it's logged each second to the meter. With the same readings cut to 0.1 km, it
   seems to stand on each mark, pays 0 and is "Close to the schedule". Nothing warns of a coarse log.
6. **Logging "exactly at the marks" fails in miles,** unless the logger copies the rounding of bug 3. A perfect
   car that's logged at each true tenth of a mile, for 50 miles at 36 km/h, pays 15,936 under Gaps.
7. **A hold-up on a restart's line is shown as credited, but isn't.** With `speed 36 to 4`, `marks every 1` and
   `restart at 2 every 60`, a car is held there from its slot at 240 s until 260 s, and then drives perfectly.
   With 20 s approved at km 2, it pays 40, and its note says `20 s credited`. That follows the rules as they stand.
8. **Making up an approved delay can be blamed on the odometer.** On bug 4's route with `marks every 0.5`, a crew
   with a true one is held for 60 s at km 2.25, and makes that up at 3% over the set speed. If the delay is
   approved, it's told of "a miscalibrated odometer, reading about 2.77% low". If not, of "isolated mistakes".
9. **An odometer that's beyond the search is given a wrong figure.** Ones that read 25% or 38% low, steadily,
   are both "about 21.00% low. The pace was also uneven."
10. **A delays file of 0 bytes is accepted,** so a failed export drops every credit without a warning.
