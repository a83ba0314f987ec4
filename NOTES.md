# Notes

## Rules that always hold
1. A change lands only after a passing build of exactly the resulting set of changes. For one that
   has come back, that's a build which started after its return.
2. No build contains a rejected change while it's away.
3. Each change that has arrived is landed, rejected or waiting, and only one of those. However often
   it comes back, it's in the queue at most once, and lands at most once.
4. Running builds never outnumber machines. A build that's rerunning a stage is one running build.
5. A faulty change never lands, and never comes back. Its rejection counts as right even if a flake
   failed its build first.
6. Nobody is blamed for another's fault: a change is rejected only when a build of just the landed
   changes and itself has failed.
7. The same input gives the same forecast. Every strategy gets the same arrivals and faults, whatever
   the settings for reruns and coming back.
8. No stage of a build is rerun beyond the limit, or at all if its `can_rerun` is false.
9. The serial rows are the same with either `resubmit_from`.
10. Each run or rerun of a stage with no spread takes exactly its `minutes`, as written, for up to a
    million minutes with up to six decimals. Every run takes at least a microsecond.

## Other rules

### Builds
- A run that fails still takes its whole time. If it was the stage's last, later stages are skipped.
- A flake only makes a build fail, and never pass. Changes that are good apart are good together.
- A build takes no longer for containing more changes. Starting or canceling one takes no time.
- When an odd batch is halved, the first half is the smaller. Both halves are always built.

### The order of events
- Changes are decided in the order that they joined the queue. A build that finishes early frees its
  machine, and its result waits for those below it.
- At one instant, new changes arrive first. Then builds finish from the bottom up, and changes are
  decided. Then those whose wait is over come back, in the order of their rejection, even if they've
  only just been rejected. Last, new builds and batches start.
- A return or a finish at the very end of the last day counts.
- A change that comes back while its old batch is still being split waits for a later batch.

### The report
- Idle machines aren't counted as waste. Nor is a build that's unsettled at the end, though it counts
  toward `builds` and `hours`.
- Hours are each rounded to a tenth, so the parts of `wasted` may add up to 0.1 more or less.
- A percentile is the smallest time to land that covers at least that share of the landed changes.
- A limit that's repeated in `reruns` repeats its rows.

### The scenario
- `null` is a bad value for any field.
- A scenario is refused if its highest rate, kept up for all the days, would make over a billion
  changes, which wouldn't fit in memory. Returns don't count as changes.
- So that times fit the clock, a forecast or a period lasts at most a million days, and a stage a
  billion minutes.
