# Notes

## Open questions
SPEC.md is a brief, so these were decided here. The owner may want them otherwise.

- **Should times between two readings be interpolated?** They aren't. Interpolation would let a crew
  delete a bad minute and be scored as if it had driven smoothly. A mark is charged for the worst time
  that the readings on either side of it allow. A punctual car that logs once a second pays nothing for
  that, but a slower logger costs points unless the route's `grace` covers its interval.
- **Does a delay's credit last to the finish?** It does. The car's schedule moves back from the place
  of the delay, so a crew that also makes the time up is scored as early.
- **Does the clock stop in a neutral zone?** It doesn't. The set speed still applies there, and time
  that is lost inside a zone counts at the marks after it.

## Rules that must always hold
1. My penalty is a whole number, and exactly what the plain version of the scoring gives.
2. No mark costs me more than the cap, and none takes points off.
3. Nothing that I do at a mark inside a neutral zone is held against me.
4. My approved delay is credited once, however often it was filed, and to nobody else.
5. Nobody gets a better score by losing or deleting part of a log.
6. Nobody with more points is placed ahead of me, or level with me.
