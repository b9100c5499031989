# Reviews

## 2027-01-08, at b4ae52a
Tried on the built program:
- 10,000 random rallies of three cars, with restarts, overshoots, delays, zones, gaps and many shapes of log,
  against a separate model of README.md's rules. Every column, place, start and worst deviation agreed.
- The advice, on about 8,000 made-up crews with a known mistake, odometer error or wobble.
- The edges of `overshoot` and `restart`, odd names and line endings, pipes, links, files that are cut short,
  a log that's replaced during a run, and a full disk.
- 100 million marks, 20,000 cars, 20,000 delays, 50,000 speeds and 2,000 stages. None panicked or took 3 s.

The cases below use this route, unless they give another:

    speed 36 to 4
    marks every 1
    early 2 cap 60
    late 1 cap 60
    restart at 2 every 60
    overshoot 0.01

### Bug 1: an approved delay in an overshoot is credited twice
A car leaves the line at 300 s, is held for 60 s five meters on, and then drives perfectly. Run
`rally route.txt mg.csv --delays delays.csv` with:

    mg.csv        delays.csv
    100,1         ticket,car,km,seconds,decision
    200,2         T1,mg,2.005,60,approved
    300,2
    301,2.005
    361,2.005
    362,2.015
    460,3
    560,4

**Right:** 0 points. It lost 60 s and was allowed 60 s. SPEC.md and rule 4 of NOTES.md say that a delay is
credited once. It does get 0 without the `overshoot` line, or if the delay is *rejected*.

**Seen:** 120 points, with `Most early: 60 s at km 3`, `Approved delays: 60 s credited` and
`Stage 2 from km 2 at 360 s`. A crew that loses another minute of its own (ending `520,3` and `620,4`) gets 0,
and should get 120. Nothing warns of either. The ticket's "delays keep their stages" can be read to give
this, but the ticket doesn't mention a delay that is itself the wait.

### Bug 2: a good crew with a bad odometer is told that it's not the odometer
This crew's odometer reads 3% low, and it keeps within 2 s of it, swinging once in five minutes:

    printf 'speed 60 to 40\nmarks every 0.1\nearly 2 cap 60\nlate 1 cap 60\n' > route.txt
    awk 'BEGIN { for (t = 0; t <= 2500; t++)
      printf "%d,%.4f\n", t, (t + 2 * sin(t / 48)) / 60 / 0.97 }' > mg.csv

**Right:** an odometer that reads about 3% low. There are 400 marks, and the car gains 71 s against a wobble
of 2 s. So neither limit that README.md gave applies ("only a few marks, or a drift as small as the crew's
wobble"). The same wobble with a true odometer is "Close to the schedule at every timed mark".

**Seen:** `Looks like an uneven pace, not an odometer error or isolated mistakes.`

It isn't rare. With odometers 1% to 3% out, on routes of 10 to 80 km, the odometer went unnamed for 269 of 720
crews that wobble by 2 s, 17 of 720 that wobble by 1 s, and none of 720 that don't. Most were on the shorter
routes. Some were told "isolated mistakes: off schedule at km 2 to 20", on a route of 20 km.

### For the owner to decide
1. **The open question in NOTES.md can cost a crew a whole stage.** The riley of the ticket's first case
   (`100,1` `200,2` `300,2` `301,2.011` `400,3` `503,4`) waits on the line and scores 3. Widen the overshoot to
   0.02 and it scores 120, starting "at 300 to 420 s", though the ticket starts it from the line. So README.md's
   advice to log "exactly at the marks" isn't safe with an overshoot. Likewise, a punctual car that logs every
   3 s, with `grace 3`, no `every` and 200 marks in the stage, goes from 402 points to 4,002 with `overshoot 0.1`.
2. **A logged distance that creeps loses the wait.** A car that stands 3 m past the line from 201 s to 300 s,
   while its logger gains a millimeter each second, starts at 180 s and pays 120. README.md gives this limit.
3. **A route or a delays file that's cut off in its last number is accepted,** though a log is refused.
   `late 1 cap 60` cut to `late 1 cap 6` turns 120 points into 12. If `seconds` is the delays' last column, a
   cut from `60` to `6` credits 6 s.
4. **A lone CR after a route's comment hides the next instruction,** though the delays file refuses one.
   With `# town`, a CR and `neutral 3 to 4`, the zone is dropped without a warning, and its marks score.
