import ./merge_queue { Build }
import ./pipeline { Course, Stage }
import ./usage { Fate, Usage }
import ./workload { Change }

expect duration_text(0s) == "0m00s"
expect duration_text(65.5s) == "1m06s"
expect duration_text(3599.5s) == "1h00m"
expect duration_text(100h + 4m + 29s) == "100h04m"
expect duration_text(100h + 4m + 30s) == "100h05m"

test "a percentile is the smallest time that covers that share" (
  minutes: List<u8>,
  percent: Percent,
) {
  times = minutes.map(count => Int(count) * 1m).sorted()
  expect percentile(times, percent)
    == times.first_where(limit => times.count(time => time <= limit) * 100 >= percent * times.size)
}

test "a whole report" {
  world = World {
    changes: [
      Change { arrived: 0h, fault: 0 },
      Change { arrived: 0h },
      Change { arrived: 30m },
      Change { arrived: 23h + 30m },
    ],
    stages: [Stage { minutes: 60.0 }],
    ends: 24h,
  }

  rows = [Strategy.serial, :batched(4), :speculative].map(chosen => Row {
    strategy: chosen,
    machines: 3,
    forecast: simulation.play(world, chosen, 3),
  })

  expect render(world, rows) == """
    4 changes in 1 day, 1 with a real fault

    Time to land
    strategy      machines    p50    p90    p99    max  oldest still waiting
    serial               3  2h00m  2h30m  2h30m  2h30m                30m00s
    batches of 4         3  3h00m  3h30m  3h30m  3h30m                30m00s
    speculative          3  1h30m  2h00m  2h00m  2h00m                30m00s

    Changes
    strategy      machines  landed  rightly rejected  wrongly rejected  waiting
    serial               3       2                 1                 0        1
    batches of 4         3       2                 1                 0        1
    speculative          3       2                 1                 0        1

    Builds and machine hours
    strategy      machines  builds  canceled  hours  wasted  = canceled  + split  + flaked
    serial               3       4         0   3.5h    0.0h        0.0h     0.0h      0.0h
    batches of 4         3       6         1   5.5h    2.0h        1.0h     1.0h      0.0h
    speculative          3       6         2   5.0h    1.5h        1.5h     0.0h      0.0h

    """
}

// No two of its figures are the same, so one can't stand in for another.
fn distinct_forecast() -> Forecast {
  var spent = Usage()
  for (fate, builds, duration) in [
    (Fate.landed, 1000, 30m),
    (Fate.caught, 20, 6m),
    (Fate.flaked, 3, 66m),
    (Fate.split, 7, 1h),
    (Fate.canceled, 1100, 3m),
    (Fate.unsettled, 1, 12m),
  ] {
    course = Course { duration, outcome: :passed }
    build = Build {
      base: proof_only([]),
      base_fault: none,
      added: proof_only([0]),
      first: 0,
      end: 1,
      fault: none,
      started: 0s,
      course,
    }

    for _ in 0..builds { spent.charge(fate, build, now: duration) }
  }

  Forecast {
    // These are the minutes from 1 to 1,000, out of order.
    times_to_land: List.filled_by(1000, index => (index * 7 % 1000 + 1) * 1m),
    landed: 1000,
    rightly_rejected: 20,
    wrongly_rejected: 3,
    waiting: 45,
    oldest_wait: 90s,
    usage: spent,
  }
}

test "each figure is under its own heading" {
  world = World { changes: [], stages: [], ends: 24h }
  row = Row { strategy: :batched(5), machines: 12, forecast: distinct_forecast() }
  expect render(world, [row]) == """
    0 changes in 1 day, 0 with a real fault

    Time to land
    strategy      machines    p50     p90     p99     max  oldest still waiting
    batches of 5        12  8h20m  15h00m  16h30m  16h40m                 1m30s

    Changes
    strategy      machines  landed  rightly rejected  wrongly rejected  waiting
    batches of 5        12   1,000                20                 3       45

    Builds and machine hours
    strategy      machines  builds  canceled   hours  wasted  = canceled  + split  + flaked
    batches of 5        12   2,131     1,100  567.5h   65.3h       55.0h     7.0h      3.3h

    """
}

test "the summary counts the faults of every stage" {
  faults: List<Size?> = [0, none, 1, 2, none]
  changes = faults.map(fault => Change { arrived: 0s, fault })
  expect summary(World { changes, stages: [], ends: 48h })
    == "5 changes in 2 days, 3 with a real fault\n"
}
