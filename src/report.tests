import ./pipeline { Stage }
import ./workload { Change }

expect duration_text(0s) == "0m00s"
expect duration_text(65.5s) == "1m06s"
expect duration_text(3599.5s) == "1h00m"
expect duration_text(100h + 4m + 29s) == "100h04m"

test "a percentile is the smallest time that covers that share" (
  minutes: List<u8>,
  percent: Percent,
) {
  times = minutes.map(count => Int(count) * 1m).sorted()
  expect percentile(times, percent)
    == times.first_where(limit => times.count(time => time <= limit) * 100 >= percent * times.size)
}

test "a whole report" {
  world = World {
    changes: [
      Change { arrived: 0h, fault: 0 },
      Change { arrived: 0h },
      Change { arrived: 30m },
      Change { arrived: 23h + 30m },
    ],
    stages: [Stage { minutes: 60.0 }],
    ends: 24h,
  }

  rows = [Strategy.serial, :batched(4), :speculative].map(chosen => Row {
    strategy: chosen,
    machines: 3,
    forecast: simulation.play(world, chosen, 3),
  })

  expect render(world, rows) == """
    4 changes in 1 day, 1 with a real fault

    Time to land
    strategy      machines    p50    p90    p99    max  oldest still waiting
    serial               3  2h00m  2h30m  2h30m  2h30m                30m00s
    batches of 4         3  3h00m  3h30m  3h30m  3h30m                30m00s
    speculative          3  1h30m  2h00m  2h00m  2h00m                30m00s

    Changes
    strategy      machines  landed  rightly rejected  wrongly rejected  waiting
    serial               3       2                 1                 0        1
    batches of 4         3       2                 1                 0        1
    speculative          3       2                 1                 0        1

    Builds and machine hours
    strategy      machines  builds  canceled  hours  wasted  = canceled  + split  + flaked
    serial               3       4         0   3.5h    0.0h        0.0h     0.0h      0.0h
    batches of 4         3       6         1   5.5h    2.0h        1.0h     1.0h      0.0h
    speculative          3       6         2   5.0h    1.5h        1.5h     0.0h      0.0h

    """
}
