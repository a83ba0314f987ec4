# Notes

## Open questions
- **What is a wasted machine hour?** Here it's build time that neither landed a change nor rejected
  a faulty one. Idle machines aren't counted as waste.
- **Does a failed change get another try?** Here it doesn't, so one flake rejects a good change that
  was tested by itself. A team that reruns failed tests should give the flake chance after reruns.
  It matters: with one rerun of a failed stage, the example's serial row would wrongly reject about
  8 changes in place of 164. The reruns' own time would still be left out.
- **May one build use several machines?** Here a build holds one machine, and runs its stages in
  turn. So serial testing gains nothing from a second machine.
- **Are speculative builds discarded at the rejection, or sooner?** Here they go as soon as a build
  below them fails, which may be sooner, since they could never land after that.
- **Should speculation have a limit on its depth?** Here every free machine starts a build, however
  unlikely it is to land. With the example's stages, 60 changes an hour and 1,000 machines, 90 days
  have 137 million canceled builds. With a backlog and unlimited machines, even a few days can take
  many minutes to forecast. A limit would cut both the waste and the wait.
- **May a batch start while the last is undecided?** Here it may not, so batches gain little from
  more machines. The example's rows for 4 and for 64 are the same.
- **Should the limit on changes follow the computer's memory?** Here it's a billion, which need about
  90 GB, so a smaller scenario can still run out of memory. It also goes by the highest rate, so it
  can refuse a rare burst over very many days, though that would fit.

## Rules that always hold
1. A change lands only after a passing build of exactly the resulting set of changes.
2. Once a change is rejected, no build that contains it is kept.
3. Each change that has arrived is landed, rejected or waiting, and only one of those.
4. Running builds never outnumber machines.
5. A faulty change never lands.
6. Nobody is blamed for another's fault: a change is rejected only when a build of just the landed
   changes and itself has failed.
7. Every strategy gets the same changes, and the same input gives the same forecast.

## Other rules
- Changes are decided in the order that they arrived. A build that finishes early frees its machine,
  and its result waits for those below it.
- A stage that fails still takes its whole time, and the later stages are skipped.
- A flake only makes a build fail, and never pass. Changes that are good apart are good together.
- A build takes no longer for containing more changes. Starting or canceling one takes no time.
- When an odd batch is halved, the first half is the smaller. Both halves are always built.
- At one instant, changes arrive first, then builds finish from the bottom up, and then new ones
  start. A build that finishes at the very end of the last day counts.
- A build that's unsettled at the end counts toward `builds` and `hours`, but not toward `wasted`.
- A faulty change counts as rightly rejected even if a flake failed its build first.
- Hours are each rounded to a tenth, so the parts of `wasted` may add up to 0.1 more or less.
- A percentile is the smallest time to land that covers at least that share of the landed changes.
- A scenario is refused if its highest rate, kept up for all the days, would make over a billion
  changes, which wouldn't fit in memory. So that times fit the clock, a run or a period lasts at
  most a million days, and a stage a billion minutes.
