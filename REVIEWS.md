# Reviews

## 2027-01-08, at d589efa
No bug was found.

### What was tried
- **A separate model,** which plays each run of each stage as its own event, agreed with every figure
  in the tables of 2,000 random scenarios. They mixed batches, reruns, both values of
  `resubmit_from`, stages that always flake, and waits that end before, at and after the rejection.
- **Older builds.** On 1,697 scenarios, the report without `resubmit_from`, or with `"rejection"`, is
  exactly that of e6490be, and `"failure"` leaves the serial figures alone. On 2,000 without reruns
  or returns, it's exactly that of 88d06a6.
- **Odd input:** wrong types and spellings, `null`, repeated names, escapes, a byte order mark, a
  scenario that's cut short, doubled or nested, a link, a folder, the report piped back in, and a
  full disk. Each gave a forecast or a clear refusal.
- **The limits:** a million days, 400 stages of a billion minutes, the shortest stage, and the
  largest machine count, batch size and seed. Ten million changes took 4 seconds and 1 GB.

### For the owner to decide
README.md or NOTES.md already names each of these.
1. **A short wait from the failure is often over before the rejection,** so the open question in
   NOTES.md isn't a rare case. Take 2 changes an hour, a 10-minute stage with a `flake_chance` of
   0.3, a 90-minute stage, 16 machines, and 30 minutes from `"failure"`. By the model's count, 1,587
   of the speculative row's 1,894 returns come later than 30 minutes, at their rejection. So a wait
   of 1 minute gives nearly the same times (a p90 of 3h20m against 3h22m), and the report doesn't
   say why. With 120 minutes, none is late.
2. **Returns take memory, and have no limit.** With 2 changes an hour, one stage of 0.001 minutes that
   always flakes, and a `resubmit_minutes` of 1, just 4,306 changes came back 115 million times and
   took 1.7 GB. It takes a stage far shorter than a real one, so a slip in typing is the likely way.
3. **Speculating on a backlog is slow, and prints nothing meanwhile.** The example's stages, with 60
   changes an hour and 100,000 machines, took 35 seconds for `--days 30`, as 825 million builds were
   canceled. This follows from the unlimited depth, which the owner has already chosen.
