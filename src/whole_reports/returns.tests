// Whole reports for scenarios in which wrongly rejected changes come back.
import server/scenarios
import ../draft { Draft }
import ../main { expect_report }

test "changes come back without reruns" with scenarios {
  draft = Draft {
    arrivals: `[{"hours": 1, "per_hour": 4}, {"hours": 23, "per_hour": 0}]`,
    stages: `[{"minutes": 60, "flake_chance": 1}]`,
    machines: "[2]",
    resubmit_minutes: "600",
  }

  expect_report("- --days 1 --batch-size 8 --seed 1", draft, """
    4 changes in 1 day, 0 with a real fault

    Time to land
    strategy      machines  p50  p90  p99  max  oldest still waiting
    serial               1    -    -    -    -                23h31m
    batches of 8         2    -    -    -    -                     -
    speculative          2    -    -    -    -                23h31m

    Changes
    strategy      machines  landed  rightly rejected  wrongly rejected  waiting  resubmissions
    serial               1       0                 0                 3        1              6
    batches of 8         2       0                 0                 4        0              5
    speculative          2       0                 0                 3        1              6

    Builds and machine hours
    strategy      machines  builds  canceled  hours  wasted  = canceled  + split  + flaked
    serial               1      10         0   9.7h    9.0h        0.0h     0.0h      9.0h
    batches of 8         2      13         2  13.0h   13.0h        2.0h     2.0h      9.0h
    speculative          2      13         3  12.5h   11.8h        2.8h     0.0h      9.0h

    """)
}

const flaky_then_slow = `[{"minutes": 10, "flake_chance": 0.3}, {"minutes": 90}]`

// Two changes arrive, and the second flakes once. Only speculation builds it while the first is
// undecided, so only there does its time to land depend on what starts the wait.
fn expect_one_return(resubmit_from: Str?, speculative_time: Str) {
  draft = Draft {
    arrivals: `[{"hours": 1, "per_hour": 2}, {"hours": 23, "per_hour": 0}]`,
    stages: flaky_then_slow,
    machines: "[2]",
    resubmit_minutes: "120",
    resubmit_from,
  }

  expect_report("- --days 1 --batch-size 8 --seed 29", draft, """
    2 changes in 1 day, 0 with a real fault

    Time to land
    strategy      machines    p50    p90    p99    max  oldest still waiting
    serial               1  1h40m  5h26m  5h26m  5h26m                     -
    batches of 8         2  1h40m  5h26m  5h26m  5h26m                     -
    speculative          2  1h40m  {speculative_time}  {speculative_time}  {speculative_time}                     -

    Changes
    strategy      machines  landed  rightly rejected  wrongly rejected  waiting  resubmissions
    serial               1       2                 0                 0        0              1
    batches of 8         2       2                 0                 0        0              1
    speculative          2       2                 0                 0        0              1

    Builds and machine hours
    strategy      machines  builds  canceled  hours  wasted  = canceled  + split  + flaked
    serial               1       3         0   3.5h    0.2h        0.0h     0.0h      0.2h
    batches of 8         2       3         0   3.5h    0.2h        0.0h     0.0h      0.2h
    speculative          2       3         0   3.5h    0.2h        0.0h     0.0h      0.2h

    """)
}

test "a wait from the failure brings a speculative change back sooner" with scenarios {
  expect_one_return(resubmit_from: `"failure"`, speculative_time: "3h50m")
}

test "a wait from the rejection is the default" with scenarios {
  expect_one_return(resubmit_from: `"rejection"`, speculative_time: "5h16m")
  expect_one_return(resubmit_from: none, speculative_time: "5h16m")
}

test "a change whose wait is over is in time for the builds that start at its rejection"
    with scenarios {
  draft = Draft {
    arrivals: `[{"per_hour": 2}]`,
    stages: flaky_then_slow,
    machines: "[16]",
    resubmit_minutes: "1",
    resubmit_from: `"failure"`,
  }

  expect_report("- --days 2 --batch-size 8 --seed 1", draft, """
    82 changes in 2 days, 0 with a real fault

    Time to land
    strategy      machines     p50     p90     p99     max  oldest still waiting
    serial               1  15h57m  27h19m  40h00m  40h00m                37h36m
    batches of 8        16   2h38m   3h30m   5h08m   5h08m                 1h53m
    speculative         16   1h40m   3h14m   9h05m   9h05m                 1h53m

    Changes
    strategy      machines  landed  rightly rejected  wrongly rejected  waiting  resubmissions
    serial               1      27                 0                 0       55              9
    batches of 8        16      77                 0                 0        5              7
    speculative         16      77                 0                 0        5             34

    Builds and machine hours
    strategy      machines  builds  canceled   hours  wasted  = canceled  + split  + flaked
    serial               1      37         0   47.4h    1.5h        0.0h     0.0h      1.5h
    batches of 8        16      48         4   52.9h    3.0h        0.7h     1.2h      1.2h
    speculative         16     128        12  140.0h    7.0h        1.4h     0.0h      5.7h

    """)
}

test "a discarded build's failure starts no wait" with scenarios {
  draft = Draft {
    arrivals: `[{"hours": 1, "per_hour": 3}, {"hours": 23, "per_hour": 0}]`,
    stages: `[{"minutes": 10, "flake_chance": 0.3}, {"minutes": 90, "flake_chance": 0.3}]`,
    machines: "[3]",
    resubmit_minutes: "120",
    resubmit_from: `"failure"`,
  }

  expect_report("- --days 1 --batch-size 8 --seed 80", draft, """
    2 changes in 1 day, 0 with a real fault

    Time to land
    strategy      machines    p50     p90     p99     max  oldest still waiting
    serial               1  5h20m  10h07m  10h07m  10h07m                     -
    batches of 8         3  5h20m  10h07m  10h07m  10h07m                     -
    speculative          3  5h20m   6h27m   6h27m   6h27m                     -

    Changes
    strategy      machines  landed  rightly rejected  wrongly rejected  waiting  resubmissions
    serial               1       2                 0                 0        0              3
    batches of 8         3       2                 0                 0        0              3
    speculative          3       2                 0                 0        0              2

    Builds and machine hours
    strategy      machines  builds  canceled  hours  wasted  = canceled  + split  + flaked
    serial               1       5         0   6.8h    3.5h        0.0h     0.0h      3.5h
    batches of 8         3       5         0   6.8h    3.5h        0.0h     0.0h      3.5h
    speculative          3       5         1   6.8h    3.5h        0.2h     0.0h      3.3h

    """)
}

test "a wait from the failure works with faults and reruns" with scenarios {
  draft = Draft {
    arrivals: `[{"per_hour": 1.5}]`,
    stages: `
      [
        {"minutes": 6, "fault_chance": 0.1, "flake_chance": 0.45},
        {"minutes": 36, "fault_chance": 0.15, "flake_chance": 0.2}
      ]
      `,
    machines: "[5]",
    reruns: "[0, 1]",
    resubmit_minutes: "120",
    resubmit_from: `"failure"`,
  }

  expect_report("- --days 1 --batch-size 4 --seed 1", draft, """
    33 changes in 1 day, 7 with a real fault

    Time to land
    strategy      machines  reruns    p50     p90     p99     max  oldest still waiting
    serial               1       0  3h44m   8h09m  15h36m  15h36m                21h00m
    serial               1       1  4h20m   7h55m   9h32m   9h32m                 8h03m
    batches of 4         5       0  3h27m   6h57m  18h05m  18h05m                 7h46m
    batches of 4         5       1  4h28m   6h07m   7h01m   7h01m                 5h39m
    speculative          5       0  1h21m  10h03m  19h07m  19h07m                 7h15m
    speculative          5       1  1h51m   4h57m   5h10m   5h10m                     -

    Changes
    strategy      machines  reruns  landed  rightly rejected  wrongly rejected  waiting  resubmissions
    serial               1       0      16                 6                 1       10             25
    serial               1       1      17                 6                 0       10              4
    batches of 4         5       0      21                 6                 2        4             18
    batches of 4         5       1      21                 6                 0        6              1
    speculative          5       0      20                 7                 3        3             33
    speculative          5       1      24                 7                 2        0              4

    Builds and machine hours
    strategy      machines  reruns  builds  canceled  hours  wasted  = canceled  + split  + flaked  rerunning
    serial               1       0      49         0  21.6h    8.0h        0.0h     0.0h      8.0h       0.0h
    serial               1       1      28         0  23.2h    1.9h        0.0h     0.0h      1.9h       7.2h
    batches of 4         5       0      81        19  26.3h   13.5h        2.5h     6.0h      5.0h       0.0h
    batches of 4         5       1      37         7  29.5h   10.9h        4.7h     4.9h      1.3h      10.8h
    speculative          5       0     121        55  34.9h   17.7h        8.1h     0.0h      9.6h       0.0h
    speculative          5       1      60        23  45.8h   16.0h       12.6h     0.0h      3.4h      12.9h

    """)
}

test "a wait from the failure applies to a month of batches and speculation" with scenarios {
  draft = Draft {
    arrivals: `[{"hours": 9, "per_hour": 4}, {"hours": 15, "per_hour": 0.25}]`,
    stages: `
      [
        {"minutes": 10, "spread_minutes": 2, "fault_chance": 0.02, "flake_chance": 0.1},
        {"minutes": 90, "spread_minutes": 10, "fault_chance": 0.02, "flake_chance": 0.02}
      ]
      `,
    machines: "[8]",
    resubmit_minutes: "120",
    resubmit_from: `"failure"`,
  }

  expect_report("- --days 30 --batch-size 8 --seed 1", draft, """
    1,195 changes in 30 days, 46 with a real fault

    Time to land
    strategy      machines      p50      p90      p99      max  oldest still waiting
    serial               1  213h47m  399h31m  550h29m  609h51m               659h42m
    batches of 8         8    3h32m   10h32m   18h53m   25h19m                     -
    speculative          8    1h54m    4h31m    8h33m   11h44m                     -

    Changes
    strategy      machines  landed  rightly rejected  wrongly rejected  waiting  resubmissions
    serial               1     408                18                 0      769             68
    batches of 8         8   1,149                46                 0        0             20
    speculative          8   1,149                46                 0        0            169

    Builds and machine hours
    strategy      machines  builds  canceled    hours  wasted  = canceled  + split  + flaked
    serial               1     495         0   719.7h   24.4h        0.0h     0.0h     24.4h
    batches of 8         8     696       147   789.6h  182.0h       82.0h    92.3h      7.8h
    speculative          8   1,923       559  2259.1h  304.8h      243.3h     0.0h     61.6h

    """)
}
