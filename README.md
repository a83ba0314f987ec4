# Merge Queue Forecast

This command is for a release team whose changes wait hours to land, and which has to decide how its
merge queue should test them, and how many build machines to pay for.

You describe how often changes arrive, the stages of a build, and how often those find a real fault
or flake, which is to fail for no reason. The command invents changes to match, and plays the same
ones through serial, batched and speculative testing. It shows how long they take to land, how many
good ones are rejected, and how many machine hours are wasted.

## Running a forecast
From the project's top folder, build the command and give it the example scenario:

    stet build
    tmp/main examples/team.json

It prints this report:

```
3,546 changes in 90 days, 208 with a real fault

Time to land
strategy      machines     p50     p90     p99     max  oldest still waiting
serial               1   4h35m   9h07m  12h36m  15h53m                     -
batches of 8         2  47m40s   1h48m   3h16m   5h04m                     -
batches of 8         4  47m29s   1h46m   3h01m   4h36m                     -
speculative          2  56m51s   2h11m   3h14m   4h20m                     -
speculative          4  31m27s  44m40s   1h11m   1h37m                     -

Changes
strategy      machines  landed  rightly rejected  wrongly rejected  waiting
serial               1   3,174               208               164        0
batches of 8         2   3,290               208                48        0
batches of 8         4   3,291               208                47        0
speculative          2   3,180               208               158        0
speculative          4   3,178               208               160        0

Builds and machine hours
strategy      machines  builds  canceled    hours  wasted  = canceled  + split  + flaked
serial               1   3,546         0  1722.8h   75.0h        0.0h     0.0h     75.0h
batches of 8         2   2,508       162  1100.8h  165.1h       41.6h   101.5h     22.0h
batches of 8         4   2,572       232  1114.7h  180.0h       58.8h    99.8h     21.4h
speculative          2   3,781       235  1777.2h  126.1h       54.1h     0.0h     71.9h
speculative          4   4,030       484  1823.0h  173.2h      100.2h     0.0h     73.0h
```

For this team, speculating on four machines cuts the median time to land (p50) from 4h35m to about
half an hour. It costs about 100 more machine hours than serial testing over the 90 days. Batches
are slower than that, but reject the fewest good changes.

You can set the days to simulate with `--days` (90 by default), the most changes in a batch with
`--batch-size` (8), and the random seed with `--seed` (1). A forecast is one random sample, so try
more days or other seeds before you trust a small difference:

    tmp/main examples/team.json --days 365 --batch-size 4 --seed 2

The command exits with 2 for a bad scenario or option, and with 3 if its report couldn't be written.

## The scenario
A scenario is a JSON file. To write your own, start from [examples/team.json](examples/team.json).
Pass `-` as the file's name to read it from standard input. An unknown field is an error, and chances
go from 0 to 1. The table gives a field's default in parentheses.

| Field | Meaning |
|-|-|
| `arrivals` | Periods that follow one another and then repeat, such as a day's or a week's |
| `arrivals[].hours` | The period's length in whole hours (24) |
| `arrivals[].per_hour` | The average number of changes an hour, which arrive at random |
| `stages` | What a build runs, in turn, on one machine. Each may have a `name` |
| `stages[].minutes` | The stage's average time |
| `stages[].spread_minutes` | A run takes up to this much less or more, evenly spread (0) |
| `stages[].fault_chance` | The chance that a change has a real fault which this stage catches (0) |
| `stages[].flake_chance` | The chance that a run of this stage fails for no reason (0) |
| `stages[].can_rerun` | With `false`, this stage is never rerun (`true`) |
| `machines` | The machine counts to compare |
| `reruns` | The limits on reruns to compare, each from 0 to 10, such as `[0, 1, 2]` (no reruns) |
| `resubmit_minutes` | The whole minutes, from 1 to a billion, until a wrongly rejected change comes back (never) |
| `resubmit_from` | What those minutes run from, `"rejection"` or `"failure"`. It needs `resubmit_minutes` (`"rejection"`) |

The clock counts microseconds. Each run or rerun of a stage with no spread takes exactly its
`minutes`, as written, for any time up to a million minutes with up to six decimals. So stages of 8.3
and 1.7 minutes end at the same instant as one of 10, and 8.300001 is longer than 8.3. Other runs'
times may be off by a microsecond, or by more only if the stage's `minutes` are above a million.
Every run takes at least a microsecond.

## The strategies
- **Serial** builds the oldest change, lands or rejects it, and goes on. It uses one machine.
- **Batched** builds whatever is waiting together, up to the batch size. A batch that fails is
  halved until each part passes or is a single change. Spare machines build later parts on top of
  earlier ones. The next batch begins when all of this one is decided.
- **Speculative** builds each change on top of those ahead of it, as soon as a machine is free. When
  a build fails, those stacked on it are discarded at once, and start again without its change.

## Reruns and coming back
With `reruns`, each strategy and machine count has a row for each limit. A stage that fails runs
again at once on the same machine, with a new time and a new chance to flake, until it passes or has
been rerun that many times. Each stage of each build has the full limit, and a real fault uses it
all. A build hasn't failed until a stage's last run has.

With `resubmit_minutes`, a wrongly rejected change joins the back of the queue that long after each
rejection, and its builds have fresh times and flakes. A faulty change never comes back.

A change is only rejected once those ahead of it are decided, which may be well after its build
failed. With `"resubmit_from": "failure"`, the wait runs from that failure. So with 120 minutes, a
change whose build fails at 9:10, and which is rejected at 10:30, comes back at 11:10 and not 12:30.
If the wait is over first, it comes back as it's rejected. The failure of a batch that's then split,
or of a build that's later discarded, starts no wait. The serial rows are the same either way.

## The report
- **Time to land** runs from first arrival to landing, and covers only the changes that landed. If
  many are still waiting at the end, the queue isn't keeping up, and the times grow with `--days`.
  **Oldest still waiting** runs from first arrival too.
- **Wrongly rejected** changes were good, lost to a flake, and aren't back by the end. Each change is
  counted once, by where it stands then.
- **Resubmissions**, shown with `resubmit_minutes`, is how many times changes came back.
- **Wasted** hours neither landed a change nor rejected a faulty one. They went to builds that were
  *canceled* because one below them failed, even if they had already finished, to batches that
  failed and were *split*, and to builds that *flaked* and rejected a good change. A build's
  reruns are wasted if the build is.
- **Rerunning**, shown with `reruns`, is the part of `hours` that went to second and later runs of
  stages, whatever came of the build. A canceled or unfinished build counts what it had spent.

## Time and memory
A forecast's time follows the number of changes and builds, and nothing is printed until it's done.
Ten million of the example's changes take about 4 seconds and 1 GB for three rows, and 75 MB for each
other row. Two kinds of scenario can cost far more than their number of changes suggests:

- **Returns take memory, and there's no limit on their number.** Each takes 16 bytes while its row is
  played. With a stage of 0.001 minutes that always flakes and a `resubmit_minutes` of 1, some 4,300
  changes come back 115 million times, and take 1.7 GB.
- **Speculating on a backlog can be slow.** Speculation has no limit on its depth, so one failure may
  cancel a build on every other machine. With the example's stages, 60 changes an hour and 100,000
  machines, 30 days cancel some 800 million builds and take most of a minute. More days can take
  minutes or longer.

## What's proved, and what's only tested
In short, it's proved that the queue keeps its rules, and that the counts of changes add up. When
things happen is only tested, and so are the report's figures. To check both, run
`stet prove --thorough` and then `stet test --thorough --scripts`.

### Proved
**The queue,** which all the strategies use, keeps these rules:
- A change lands only after a passing build of exactly the resulting set of changes.
- No build in the queue contains a rejected change while it's away. So once back, it can only land
  by a new build.
- Each change that has arrived is just one of landed, rejected and waiting. However often it comes
  back, it's in the queue at most once, and lands at most once.
- Running builds never outnumber machines.
- A faulty change never lands, whatever the reruns, and never comes back.
- The rightly rejected changes are all faulty, and the wrongly rejected are all good.
- A change is rejected only after a failed build of just the landed changes and itself.
- A good change is rejected only if its own build flaked, and never for another change's fault.

**A whole forecast** keeps these:
- Every row is played on the same changes, and is given the strategy, machine count and limit on
  reruns that it names.
- The landed, rejected and waiting add up to all the changes.
- The number rightly rejected is at most the number of faulty changes, and falls short of it by no
  more than the number waiting.
- If no stage can flake, no change is wrongly rejected, and none comes back.
- No change comes back in a forecast that has no wait to resubmit.
- There are as many times to land as landed changes.

**The runs of a stage** keep these:
- A build records no more reruns of a stage than its limit, and none of a stage that can't be rerun.
- With no spread, the time that's drawn for a run is exactly the stage's minutes, for up to a million
  with up to six decimals.
- The time that's drawn for a run is at least a microsecond.
- Putting up to two million drawn minutes on the clock changes them by at most a microsecond.

The compiler also keeps the program from using the real clock, or any randomness that isn't seeded.

### Where the proofs stop
- The queue's rules rely on each new build having a free machine, and adding only waiting changes.
  That's checked whenever a build starts, and the program would stop if it weren't so.
- The rules about all the changes, or all the faulty ones, assume that they arrive by the last day's
  end.
- The proofs don't say whether or when a waiting change is decided, or a wrongly rejected one comes
  back.
- They don't rule out a crash, or a forecast that never ends.

### Only tested
Everything else is only tested, in these ways:

| What | How |
|-|-|
| That a row follows its strategy, machine count and limit on reruns. This covers the order of events, the machines in use, the splitting of batches, the times and the machine hours | Against a slow model and cases worked by hand, and serial waits against queueing theory |
| That a build's time and result come from just its runs, the stage at which it fails, and drawing a time within a spread | Against the slow model, cases worked by hand and expected counts |
| That wrongly rejected changes come back, after the wait that `resubmit_minutes` and `resubmit_from` set | Against the slow model and cases worked by hand |
| That times with decimals stay exact from the scenario's text to a build's end, and that events which they put at one instant keep their order | On generated times with one to six decimals, and against the slow model, which works from their digits |
| That the serial rows are the same with either `resubmit_from` | By playing generated changes both ways |
| That invented changes arrive by the last day's end | On generated seeds and periods |
| The rates of arrivals, faults and flakes, and that flakes are independent between changes, attempts, reruns and seeds | Against expected counts and spreads, on fixed seeds, both alone and in whole forecasts |
| The percentiles, and how the figure in each column is printed | Against the definition, and reports worked by hand |
| Reading the scenario and options, with their defaults and limits | By examples. One runs the command for the report above, and compares the two |
| That the same input gives the same forecast | By running it twice, on up to a million changes |
| That its time follows the number of changes and builds | By timing it with up to 50,000 machines, batches of up to a million, and millions of returns |
