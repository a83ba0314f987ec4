import ./pipeline { Fault }
import ./returns { ResubmitFrom }
import ./usage { Fate }

// A whole build takes 10 minutes, and one that fails its first stage takes 4.
const two_stages: List<Stage> = [Stage { minutes: 4.0 }, Stage { minutes: 6.0 }]

fn world_of(changes: [(Duration, Fault?)], ends: Duration = 24h) -> World {
  World {
    changes: changes.map(((arrived, fault)) => Change { arrived, fault }),
    stages: two_stages,
    ends,
  }
}

test "serial testing builds one change at a time, however many machines there are" {
  world = world_of([(0m, none), (1m, 0), (2m, none), (60m, none)])
  forecast = play(world, :serial, each(1, 5))
  expect forecast.times_to_land == [10m, 22m, 10m]
  expect forecast.rightly_rejected == 1 and forecast.wrongly_rejected == 0
}

test "speculative builds overlap as far as the machines allow" {
  world = world_of([(0m, none), (1m, none), (2m, none)])
  expect play(world, :speculative, 2).times_to_land == [10m, 10m, 18m]
  expect play(world, :speculative, 3).times_to_land == [10m, 10m, 10m]
}

test "a build starts again as soon as one below it fails" {
  // The second change fails at 5m, though it isn't rejected until the first lands at 10m.
  forecast = play(world_of([(0m, none), (1m, 0), (2m, none)]), :speculative, 3)
  expect forecast.times_to_land == [10m, 13m]
  expect forecast.rightly_rejected == 1 and forecast.wrongly_rejected == 0
}

test "a flake rejects a good change" {
  world = World {
    ..world_of([(0m, none), (0m, 0)]),
    stages: [Stage { minutes: 1.0, flake_chance: 1.0 }],
  }

  forecast = play(world, each(Strategy.serial, :speculative), 2)
  expect forecast.landed == 0 and forecast.rightly_rejected == 1 and forecast.wrongly_rejected == 1
}

test "changes that are undecided at the end are waiting" {
  forecast = play(world_of([(0m, none), (1m, none), (2m, none), (3m, 0)], 20m), :serial, 1)
  expect forecast.landed == 2 and forecast.waiting == 2 and forecast.oldest_wait == 18m
}

test "a batch takes what's waiting, up to its size, and doesn't wait to fill" {
  world = world_of([(0m, none), (1m, none), (2m, none), (3m, none)])
  expect play(world, :batched(2), each(1, 5)).times_to_land == [10m, 19m, 18m, 27m]
}

test "a failed batch is halved until its fault is alone" {
  // ABCD fails at 4m and AB at 8m. A lands at 18m, B is rejected at 22m, and CD lands at 32m.
  // Only then does E get its turn.
  world = world_of([(0m, none), (0m, 0), (0m, none), (0m, none), (1m, none)])
  forecast = play(world, :batched(8), 1)
  expect forecast.times_to_land == [18m, 32m, 32m, 41m]
  expect forecast.rightly_rejected == 1 and forecast.wrongly_rejected == 0
}

test "spare machines build the parts of a split batch side by side" {
  // A, B and CD all start at 8m. B fails at 12m, and CD starts again without it.
  world = world_of([(0m, none), (0m, 0), (0m, none), (0m, none)])
  expect play(world, :batched(8), 3).times_to_land == [18m, 22m, 22m]
}

fn builds_and_minutes(spent: Usage, fate: Fate) -> (Int, F64) {
  (spent.builds(fate), (spent.hours(fate) * 60.0).round())
}

test "finding a fault isn't waste, but the build that it cancels is" {
  spent = play(world_of([(0m, 0), (1m, none)]), :speculative, 2).usage
  expect builds_and_minutes(spent, :caught) == (1, 4.0)
  expect builds_and_minutes(spent, :canceled) == (1, 3.0)
  expect builds_and_minutes(spent, :landed) == (1, 10.0)
  expect spent.total_builds() == 3 and spent.wasted_hours() == 0.05
}

test "a failed batch and a wrong rejection are waste" {
  stages: List<Stage> = [Stage { minutes: 30.0, flake_chance: 1.0 }]
  spent = play(World { ..world_of([(0m, none), (0m, none)]), stages }, :batched(2), 1).usage
  expect builds_and_minutes(spent, :split) == (1, 30.0)
  expect builds_and_minutes(spent, :flaked) == (2, 60.0)
  expect spent.wasted_hours() == 1.5
}

test "a build that's running at the end is charged for its time so far" {
  spent = play(world_of([(0m, none)], 6m), :serial, 1).usage
  expect builds_and_minutes(spent, :unsettled) == (1, 6.0)
  expect spent.total_hours() == 0.1 and spent.wasted_hours() == 0.0
}

test "nothing is discarded until a stage's last run fails" {
  // The first build fails at 4m, 8m and 12m. The second has its fault, and has rerun for 7m by
  // then.
  forecast = play(world_of([(0m, 0), (1m, none)]), :speculative, 2, rerun_limit: 2)
  expect forecast.times_to_land == [21m]
  expect builds_and_minutes(forecast.usage, :caught) == (1, 12.0)
  expect builds_and_minutes(forecast.usage, :canceled) == (1, 11.0)
  expect forecast.usage.rerunning_hours() == 0.25
}

test "a build that's running at the end is charged for its reruns so far" {
  (ends, minutes) = each((3m, 0.0), (4m, 0.0), (7m, 3.0), (10m, 6.0))
  spent = play(world_of([(0m, 0)], ends), :serial, 1, rerun_limit: 2).usage
  expect spent.rerunning_hours() == minutes / 60.0
}

// Every build takes 30 minutes, and a good change is back an hour after its rejection.
fn world_with_returns(changes: [(Duration, Fault?)], flake_chance: F64, ends: Duration) -> World {
  World {
    ..world_of(changes, ends),
    stages: [Stage { minutes: 30.0, flake_chance }],
    resubmit_wait: ResubmitWait { length: 1h, from: :rejection },
  }
}

test "a change comes back with fresh luck until it lands, and is timed from its first arrival" {
  forecast = play(world_with_returns([(9h, none)], 0.99, 9999h), :serial, 1)
  expect forecast.resubmissions > 0 and forecast.wrongly_rejected == 0
  expect forecast.times_to_land == [30m + forecast.resubmissions * 90m]
}

test "a faulty change never comes back, even if a flake failed its build" {
  stages: List<Stage> = [Stage { minutes: 1.0, flake_chance: 1.0 }, Stage { minutes: 1.0 }]
  resubmit_wait = ResubmitWait { length: 1m, from: :rejection }
  forecast = play(World { ..world_of([(0m, 1)]), stages, resubmit_wait }, :serial, 1)
  expect forecast.rightly_rejected == 1 and forecast.resubmissions == 0
}

test "a return at the very end counts" {
  back = play(world_with_returns([(0m, none)], 1.0, 90m), :serial, 1)
  expect (back.wrongly_rejected, back.waiting, back.resubmissions) == (0, 1, 1)
  away = play(world_with_returns([(0m, none)], 1.0, 90m - 1us), :serial, 1)
  expect (away.wrongly_rejected, away.waiting, away.resubmissions) == (1, 0, 0)
  expect back.oldest_wait == 90m and away.oldest_wait is none
}

test "a new change goes ahead of one that returns at the same instant" {
  forecast = play(world_with_returns([(0m, none), (90m, 0)], 1.0, 2h), :serial, 1)
  expect forecast.rightly_rejected == 1 and forecast.waiting == 1
}

test "the oldest waiting change may be at the back of the line" {
  forecast = play(world_with_returns([(0m, none), (80m, none)], 1.0, 100m), :serial, 1)
  expect forecast.waiting == 2 and forecast.oldest_wait == 100m
}

const flaky_then_slow: List<Stage> = [
  Stage { minutes: 10.0, flake_chance: 0.5 },
  Stage { minutes: 90.0 },
]

// That many of the builds that end with this change flake, and the next passes with no rerun.
fn good_change(arrived: Duration, flakes: Size, rerun_limit: RerunLimit = 0) -> Change {
  var luck: u64 = 0
  loop {
    courses = List.filled_by(flakes + 1, attempt => {
      pipeline.draw_course(flaky_then_slow, none, luck, attempt, rerun_limit)
    })

    if courses.find_where(course => course.passes()) == flakes
        and courses[flakes].reruns.is_empty() {
      return Change { arrived, luck }
    }

    luck += 1
  }
}

fn world_waiting_from_failure(take changes: List<Change>, delay: Duration) -> World {
  World {
    changes,
    stages: flaky_then_slow,
    ends: 24h,
    resubmit_wait: ResubmitWait { length: delay, from: :failure },
  }
}

test "the wait runs from the failure or from the rejection" {
  // The second change's build fails at 9:10, and it's rejected at 10:30.
  (from, back) = each((ResubmitFrom.failure, 11h + 10m), (ResubmitFrom.rejection, 12h + 30m))
  world =
    world_waiting_from_failure([good_change(8h + 50m, flakes: 0), good_change(9h, flakes: 1)], 2h)
  resubmit_wait = ResubmitWait { length: 2h, from }
  expect play(World { ..world, resubmit_wait }, :speculative, 2).times_to_land
    == [100m, back + 100m - 9h]
}

test "a change whose wait is already over comes back as it's rejected, and no sooner" {
  // The second change's build fails at 10m, and it's rejected at 100m.
  (delay, back) = each((1m, 100m), (89m, 100m), (90m, 100m), (91m, 101m))
  world =
    world_waiting_from_failure([good_change(0m, flakes: 0), good_change(0m, flakes: 1)], delay)
  expect play(world, :speculative, 3).times_to_land == [100m, back + 100m]
  expect play(World { ..world, ends: back }, :speculative, 3).resubmissions == 1
  expect play(World { ..world, ends: back - 1us }, :speculative, 3).resubmissions == 0
}

test "the wait runs from the failure of the stage's last run" {
  // The second change's runs fail at 10m, 20m and 30m.
  world = world_waiting_from_failure(
    [good_change(0m, flakes: 0), good_change(0m, flakes: 1, rerun_limit: 2)],
    2h,
  )
  expect play(world, :speculative, 2, rerun_limit: 2).times_to_land == [100m, 30m + 2h + 100m]
}

test "a failed build that's later discarded starts no wait" {
  // The second change's build fails at 10m, and is discarded at 100m. Its next fails at 110m.
  faulty = Change { ..good_change(0m, flakes: 0), fault: 1 }
  forecast =
    play(world_waiting_from_failure([faulty, good_change(0m, flakes: 2)], 2h), :speculative, 2)
  expect forecast.times_to_land == [110m + 2h + 100m] and forecast.resubmissions == 1
}

test "a failed batch starts no wait" {
  // AB fails at 10m. B fails on top of A at 20m, and is rejected when A lands at 110m.
  world = world_waiting_from_failure([good_change(0m, flakes: 0), good_change(0m, flakes: 2)], 2h)
  expect play(world, :batched(2), 2).times_to_land == [110m, 20m + 2h + 100m]
}

test "a change that comes back as it's rejected is in time for a batch that starts then" {
  // B is rejected at 110m, just as C arrives.
  changes: List<Change> = [
    good_change(0m, flakes: 0),
    good_change(0m, flakes: 2),
    good_change(110m, flakes: 0),
  ]
  expect play(world_waiting_from_failure(changes, each(1m, 90m)), :batched(2), 2).times_to_land
    == [110m, 100m, 210m]
}
