import ./pipeline { Fault }
import ./usage { Fate }

// A whole build takes 10 minutes, and one that fails its first stage takes 4.
const two_stages: List<Stage> = [Stage { minutes: 4.0 }, Stage { minutes: 6.0 }]

const always_flaky: List<Stage> = [Stage { minutes: 30.0, flake_chance: 1.0 }]

const flaky_then_slow: List<Stage> = [
  Stage { minutes: 10.0, flake_chance: 0.5 },
  Stage { minutes: 90.0 },
]

fn world_of(
  changes: [Change],
  stages: [Stage] = two_stages,
  resubmit_wait: ResubmitWait? = none,
  ends: Duration = 24h,
) -> World {
  World { changes, stages, ends, resubmit_wait }
}

fn from_rejection(length: Duration) -> ResubmitWait { ResubmitWait { length, from: :rejection } }
fn from_failure(length: Duration) -> ResubmitWait { ResubmitWait { length, from: :failure } }

fn good(arrived: Duration) -> Change { Change { arrived } }
fn faulty(arrived: Duration, fault: Fault = 0) -> Change { Change { arrived, fault } }

// A good change for the stages `flaky_then_slow`. That many of the builds that end with it flake,
// and the next passes with no rerun.
fn flaking(arrived: Duration, times: Size, rerun_limit: RerunLimit = 0) -> Change {
  var luck: u64 = 0
  loop {
    courses = List.filled_by(times + 1, attempt => {
      pipeline.draw_course(flaky_then_slow, none, luck, attempt, rerun_limit)
    })

    if courses.find_where(course => course.passes()) == times and courses[times].reruns.is_empty() {
      return Change { arrived, luck }
    }

    luck += 1
  }
}

fn builds_and_minutes(spent: Usage, fate: Fate) -> (Int, F64) {
  (spent.builds(fate), (spent.hours(fate) * 60.0).round())
}

test "serial testing builds one change at a time, however many machines there are" {
  world = world_of([good(0m), faulty(1m), good(2m), good(60m)])
  forecast = play(world, :serial, each(1, 5))
  expect forecast.times_to_land == [10m, 22m, 10m]
  expect forecast.rightly_rejected == 1 and forecast.wrongly_rejected == 0
}

test "speculative builds overlap as far as the machines allow" {
  world = world_of([good(0m), good(1m), good(2m)])
  expect play(world, :speculative, 2).times_to_land == [10m, 10m, 18m]
  expect play(world, :speculative, 3).times_to_land == [10m, 10m, 10m]
}

test "a build starts again as soon as one below it fails" {
  // The second change fails at 5m, though it isn't rejected until the first lands at 10m.
  forecast = play(world_of([good(0m), faulty(1m), good(2m)]), :speculative, 3)
  expect forecast.times_to_land == [10m, 13m]
  expect forecast.rightly_rejected == 1 and forecast.wrongly_rejected == 0
}

test "a flake rejects a good change" {
  world = world_of([good(0m), faulty(0m)], [Stage { minutes: 1.0, flake_chance: 1.0 }])
  forecast = play(world, each(Strategy.serial, :speculative), 2)
  expect forecast.landed == 0 and forecast.rightly_rejected == 1 and forecast.wrongly_rejected == 1
}

test "changes that are undecided at the end are waiting" {
  forecast = play(world_of([good(0m), good(1m), good(2m), faulty(3m)], ends: 20m), :serial, 1)
  expect forecast.landed == 2 and forecast.waiting == 2 and forecast.oldest_wait == 18m
}

test "a batch takes what's waiting, up to its size, and doesn't wait to fill" {
  world = world_of([good(0m), good(1m), good(2m), good(3m)])
  expect play(world, :batched(2), each(1, 5)).times_to_land == [10m, 19m, 18m, 27m]
}

test "a failed batch is halved until its fault is alone" {
  // ABCD fails at 4m and AB at 8m. A lands at 18m, B is rejected at 22m, and CD lands at 32m.
  // Only then does E get its turn.
  world = world_of([good(0m), faulty(0m), good(0m), good(0m), good(1m)])
  forecast = play(world, :batched(8), 1)
  expect forecast.times_to_land == [18m, 32m, 32m, 41m]
  expect forecast.rightly_rejected == 1 and forecast.wrongly_rejected == 0
}

test "spare machines build the parts of a split batch side by side" {
  // A, B and CD all start at 8m. B fails at 12m, and CD starts again without it.
  world = world_of([good(0m), faulty(0m), good(0m), good(0m)])
  expect play(world, :batched(8), 3).times_to_land == [18m, 22m, 22m]
}

test "finding a fault isn't waste, but the build that it cancels is" {
  spent = play(world_of([faulty(0m), good(1m)]), :speculative, 2).usage
  expect builds_and_minutes(spent, :caught) == (1, 4.0)
  expect builds_and_minutes(spent, :canceled) == (1, 3.0)
  expect builds_and_minutes(spent, :landed) == (1, 10.0)
  expect spent.total_builds() == 3 and spent.wasted_hours() == 0.05
}

test "a failed batch and a wrong rejection are waste" {
  spent = play(world_of([good(0m), good(0m)], always_flaky), :batched(2), 1).usage
  expect builds_and_minutes(spent, :split) == (1, 30.0)
  expect builds_and_minutes(spent, :flaked) == (2, 60.0)
  expect spent.wasted_hours() == 1.5
}

test "a build that's running at the end is charged for its time so far" {
  spent = play(world_of([good(0m)], ends: 6m), :serial, 1).usage
  expect builds_and_minutes(spent, :unsettled) == (1, 6.0)
  expect spent.total_hours() == 0.1 and spent.wasted_hours() == 0.0
}

test "nothing is discarded until a stage's last run fails" {
  // The first build fails at 4m, 8m and 12m. The second has its fault, and has rerun for 7m by
  // then.
  forecast = play(world_of([faulty(0m), good(1m)]), :speculative, 2, rerun_limit: 2)
  expect forecast.times_to_land == [21m]
  expect builds_and_minutes(forecast.usage, :caught) == (1, 12.0)
  expect builds_and_minutes(forecast.usage, :canceled) == (1, 11.0)
  expect forecast.usage.rerunning_hours() == 0.25
}

test "a build that's running at the end is charged for its reruns so far" {
  (ends, minutes) = each((3m, 0.0), (4m, 0.0), (7m, 3.0), (10m, 6.0))
  spent = play(world_of([faulty(0m)], ends: ends), :serial, 1, rerun_limit: 2).usage
  expect spent.rerunning_hours() == minutes / 60.0
}

test "a change comes back with fresh luck until it lands, and is timed from its first arrival" {
  stages = [Stage { minutes: 30.0, flake_chance: 0.99 }]
  forecast = play(world_of([good(9h)], stages, from_rejection(1h), ends: 9999h), :serial, 1)
  expect forecast.resubmissions > 0 and forecast.wrongly_rejected == 0
  expect forecast.times_to_land == [30m + forecast.resubmissions * 90m]
}

test "a faulty change never comes back, even if a flake failed its build" {
  stages: List<Stage> = [Stage { minutes: 1.0, flake_chance: 1.0 }, Stage { minutes: 1.0 }]
  forecast = play(world_of([faulty(0m, fault: 1)], stages, from_rejection(1m)), :serial, 1)
  expect forecast.rightly_rejected == 1 and forecast.resubmissions == 0
}

test "a return at the very end counts" {
  world = world_of([good(0m)], always_flaky, from_rejection(1h), ends: 90m)
  back = play(world, :serial, 1)
  expect (back.wrongly_rejected, back.waiting, back.resubmissions) == (0, 1, 1)
  away = play(World { ..world, ends: 90m - 1us }, :serial, 1)
  expect (away.wrongly_rejected, away.waiting, away.resubmissions) == (1, 0, 0)
  expect back.oldest_wait == 90m and away.oldest_wait is none
}

test "a new change goes ahead of one that returns at the same instant" {
  world = world_of([good(0m), faulty(90m)], always_flaky, from_rejection(1h), ends: 2h)
  forecast = play(world, :serial, 1)
  expect forecast.rightly_rejected == 1 and forecast.waiting == 1
}

test "the oldest waiting change may be at the back of the line" {
  world = world_of([good(0m), good(80m)], always_flaky, from_rejection(1h), ends: 100m)
  forecast = play(world, :serial, 1)
  expect forecast.waiting == 2 and forecast.oldest_wait == 100m
}

test "the wait runs from the failure or from the rejection" {
  // The second change's build fails at 9:10, and it's rejected at 10:30.
  (wait, back) = each((from_failure(2h), 11h + 10m), (from_rejection(2h), 12h + 30m))
  world = world_of([flaking(8h + 50m, times: 0), flaking(9h, times: 1)], flaky_then_slow, wait)
  expect play(world, :speculative, 2).times_to_land == [100m, back + 100m - 9h]
}

test "a change whose wait is already over comes back as it's rejected, and no sooner" {
  // The second change's build fails at 10m, and it's rejected at 100m.
  (delay, back) = each((1m, 100m), (89m, 100m), (90m, 100m), (91m, 101m))
  changes = [flaking(0m, times: 0), flaking(0m, times: 1)]
  world = world_of(changes, flaky_then_slow, from_failure(delay))
  expect play(world, :speculative, 3).times_to_land == [100m, back + 100m]
  expect play(World { ..world, ends: back }, :speculative, 3).resubmissions == 1
  expect play(World { ..world, ends: back - 1us }, :speculative, 3).resubmissions == 0
}

test "the wait runs from the failure of the stage's last run" {
  // The second change's runs fail at 10m, 20m and 30m.
  changes = [flaking(0m, times: 0), flaking(0m, times: 1, rerun_limit: 2)]
  world = world_of(changes, flaky_then_slow, from_failure(2h))
  expect play(world, :speculative, 2, rerun_limit: 2).times_to_land == [100m, 30m + 2h + 100m]
}

test "a failed build that's later discarded starts no wait" {
  // The second change's build fails at 10m, and is discarded at 100m. Its next fails at 110m.
  changes = [Change { ..flaking(0m, times: 0), fault: 1 }, flaking(0m, times: 2)]
  forecast = play(world_of(changes, flaky_then_slow, from_failure(2h)), :speculative, 2)
  expect forecast.times_to_land == [110m + 2h + 100m] and forecast.resubmissions == 1
}

test "a failed batch starts no wait" {
  // AB fails at 10m. B fails on top of A at 20m, and is rejected when A lands at 110m.
  changes = [flaking(0m, times: 0), flaking(0m, times: 2)]
  world = world_of(changes, flaky_then_slow, from_failure(2h))
  expect play(world, :batched(2), 2).times_to_land == [110m, 20m + 2h + 100m]
}

test "a change that comes back as it's rejected is in time for a batch that starts then" {
  // B is rejected at 110m, just as C arrives.
  changes = [flaking(0m, times: 0), flaking(0m, times: 2), flaking(110m, times: 0)]
  world = world_of(changes, flaky_then_slow, from_failure(each(1m, 90m)))
  expect play(world, :batched(2), 2).times_to_land == [110m, 100m, 210m]
}
