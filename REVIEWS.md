# Reviews

## 2027-01-08, at b6eebb2
One bug was found, and has since been fixed. This review looked where the one below didn't.

### Bug: some stage times with decimals add canceled builds that shouldn't exist
Run this with `tmp/main - --days 1 --seed 29`. It has two changes, and every build fails after 10
minutes.

    {"arrivals": [{"hours": 1, "per_hour": 2}, {"hours": 23, "per_hour": 0}],
     "stages": [{"minutes": 8.3}, {"minutes": 1.7, "flake_chance": 1}],
     "machines": [2], "resubmit_minutes": 10}

- **The right answer** for the speculative row is 142 builds, with 1 canceled. After the first
  failure, each change comes back at the instant that the other's build fails. NOTES.md says that at
  one instant builds finish, then changes come back, and then builds start, so no more are canceled.
  The program does print that for stages of 8 and 2 minutes, or 8.4 and 1.6, which make the same
  10-minute builds.
- **The program printed** 281 builds, with 140 canceled.

It happens to ordinary scenarios too, with the default options:

| Scenario | Row | Canceled | Should be | As it prints with |
|-|-|-|-|-|
| A | speculative | 2,249 | 1,838 | stages of 8 and 2 minutes |
| B | speculative | 932 | 479 | stages of 83 and 166, `per_hour` 0.8, `hours` 240 and `--days 900` |
| B | batches of 8 | 2,192 | 1,581 | the same, which is B on a clock that's ten times slower |

    A: {"arrivals": [{"per_hour": 4}], "machines": [8], "resubmit_minutes": 10,
        "stages": [{"minutes": 8.3}, {"minutes": 1.7, "flake_chance": 0.2}]}
    B: {"arrivals": [{"per_hour": 8}], "machines": [2], "reruns": [2],
        "stages": [{"minutes": 8.3, "fault_chance": 0.1}, {"minutes": 16.6}]}

It isn't sampling noise: A's count was 11% to 28% too high on each of 100 seeds. `builds` is too
high as well. Other figures may shift a little, but A's wasted hours were right on average. It was
seen with 1.1, 8.3 and 16.6 minutes, and needs events that should fall at one instant. It wasn't
seen with whole minutes, or once A's second stage had a spread.

### What was tried
- **A clock that's ten times slower,** which should change no count. It changed some in 60 of 800
  scenarios with tenths of a minute, all by the bug above, and in none of 400 with whole minutes.
- **Rows that have to agree,** on 500 scenarios: batches of 1, one machine and serial; a row alone
  and among others; and a limit of 0 against stages that can't be rerun. They all did.
- **2,000 seeds,** consecutive, negative and 2^32 apart. The example's arrivals, faults, and serial
  and speculative wrong rejections had the expected means and spreads, and neighbors were unrelated.
- **Options and streams:** odd numbers, repeated and misspelled options, negative zero, Windows line
  ends, UTF-16, a slow pipe, and closed input or output. Each gave a forecast or a clear refusal.
  Signals stop a long run, and the 15 given cases pass.
- **Wide scenarios:** 1,419 rows for a year took 4 seconds, and 8,760 periods for ten years took
  under one. Time also grows with the stages: 1,000 of them, on a backlog with 200 machines, took 32
  seconds for 25 million builds.

There's nothing new for the owner to decide. The three points below still stand.

## 2027-01-08, at d589efa
No bug was found.

### What was tried
- **A separate model,** which plays each run of each stage as its own event, agreed with every figure
  in the tables of 2,000 random scenarios. They mixed batches, reruns, both values of
  `resubmit_from`, stages that always flake, and waits that end before, at and after the rejection.
- **Older builds.** On 1,697 scenarios, the report without `resubmit_from`, or with `"rejection"`, is
  exactly that of e6490be, and `"failure"` leaves the serial figures alone. On 2,000 without reruns
  or returns, it's exactly that of 88d06a6.
- **Odd input:** wrong types and spellings, `null`, repeated names, escapes, a byte order mark, a
  scenario that's cut short, doubled or nested, a link, a folder, the report piped back in, and a
  full disk. Each gave a forecast or a clear refusal.
- **The limits:** a million days, 400 stages of a billion minutes, the shortest stage, and the
  largest machine count, batch size and seed. Ten million changes took 4 seconds and 1 GB.

### For the owner to decide
README.md or NOTES.md already names each of these.
1. **A short wait from the failure is often over before the rejection,** so the open question in
   NOTES.md isn't a rare case. Take 2 changes an hour, a 10-minute stage with a `flake_chance` of
   0.3, a 90-minute stage, 16 machines, and 30 minutes from `"failure"`. By the model's count, 1,587
   of the speculative row's 1,894 returns come later than 30 minutes, at their rejection. So a wait
   of 1 minute gives nearly the same times (a p90 of 3h20m against 3h22m), and the report doesn't
   say why. With 120 minutes, none is late.
2. **Returns take memory, and have no limit.** With 2 changes an hour, one stage of 0.001 minutes that
   always flakes, and a `resubmit_minutes` of 1, just 4,306 changes came back 115 million times and
   took 1.7 GB. It takes a stage far shorter than a real one, so a slip in typing is the likely way.
3. **Speculating on a backlog is slow, and prints nothing meanwhile.** The example's stages, with 60
   changes an hour and 100,000 machines, took 35 seconds for `--days 30`, as 825 million builds were
   canceled. This follows from the unlimited depth, which the owner has already chosen.
