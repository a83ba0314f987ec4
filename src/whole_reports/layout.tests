// Whole reports that show which rows and columns are printed, and in what order.
import server/scenarios
import ../draft { Draft }
import ../main { expect_report }

const unit_and_system = `
  [
    {"name": "unit", "minutes": 7.5, "spread_minutes": 2,
      "fault_chance": 0.03, "flake_chance": 0.02},
    {"name": "system", "minutes": 25, "spread_minutes": 6,
      "fault_chance": 0.03, "flake_chance": 0.06}
  ]
  `

test "machine counts keep their order, in a week's plan that's read from a folder" with scenarios {
  draft = Draft {
    arrivals: `[{"hours": 120, "per_hour": 1.5}, {"hours": 48, "per_hour": 0}]`,
    stages: unit_and_system,
    machines: "[6, 2]",
  }

  expect_report("plans/week.json", draft, """
    2,330 changes in 90 days, 140 with a real fault

    Time to land
    strategy      machines     p50     p90    p99    max  oldest still waiting
    serial               1   1h05m   2h43m  4h40m  5h25m                     -
    batches of 8         6  40m51s   1h07m  1h58m  2h56m                     -
    batches of 8         2  40m51s   1h07m  1h58m  2h56m                     -
    speculative          6  33m14s  38m36s  1h02m  1h17m                     -
    speculative          2  34m27s  51m46s  1h17m  1h49m                     -

    Changes
    strategy      machines  landed  rightly rejected  wrongly rejected  waiting
    serial               1   2,017               140               173        0
    batches of 8         6   2,078               140               112        0
    batches of 8         2   2,078               140               112        0
    speculative          6   2,021               140               169        0
    speculative          2   2,014               140               176        0

    Builds and machine hours
    strategy      machines  builds  canceled    hours  wasted  = canceled  + split  + flaked
    serial               1   2,330         0  1210.6h   69.1h        0.0h     0.0h     69.1h
    batches of 8         6   2,049        36  1040.2h   85.6h        9.1h    32.6h     44.0h
    batches of 8         2   2,046        33  1039.9h   85.3h        8.8h    32.5h     44.0h
    speculative          6   2,494       164  1249.7h  105.4h       37.9h     0.0h     67.5h
    speculative          2   2,457       127  1242.2h  101.3h       30.3h     0.0h     71.0h

    """)
}

test "a repeated limit repeats its rows, and a seed may be negative" with scenarios {
  draft = Draft {
    arrivals: `[{"per_hour": 2}]`,
    stages: unit_and_system,
    machines: "[3]",
    reruns: "[10, 0, 10]",
  }

  expect_report("- --days 2 --batch-size 3 --seed=-7", draft, """
    100 changes in 2 days, 2 with a real fault

    Time to land
    strategy      machines  reruns     p50     p90     p99     max  oldest still waiting
    serial               1      10   8h15m   9h38m  10h53m  10h53m                10h05m
    serial               1       0   3h00m   5h21m   6h26m   6h26m                 5h58m
    serial               1      10   8h15m   9h38m  10h53m  10h53m                10h05m
    batches of 3         3      10  52m12s   5h58m   7h41m   7h41m                38m12s
    batches of 3         3       0  46m56s   1h04m   1h22m   1h22m                     -
    batches of 3         3      10  52m12s   5h58m   7h41m   7h41m                38m12s
    speculative          3      10  33m56s   4h00m   5h42m   5h42m                38m12s
    speculative          3       0  32m55s  42m48s   1h03m   1h03m                     -
    speculative          3      10  33m56s   4h00m   5h42m   5h42m                38m12s

    Changes
    strategy      machines  reruns  landed  rightly rejected  wrongly rejected  waiting
    serial               1      10      73                 2                 0       25
    serial               1       0      83                 2                 1       14
    serial               1      10      73                 2                 0       25
    batches of 3         3      10      97                 2                 0        1
    batches of 3         3       0      96                 2                 2        0
    batches of 3         3      10      97                 2                 0        1
    speculative          3      10      97                 2                 0        1
    speculative          3       0      94                 2                 4        0
    speculative          3      10      97                 2                 0        1

    Builds and machine hours
    strategy      machines  reruns  builds  canceled  hours  wasted  = canceled  + split  + flaked  rerunning
    serial               1      10      76         0  46.2h    0.0h        0.0h     0.0h      0.0h       5.9h
    serial               1       0      87         0  45.9h    0.6h        0.0h     0.0h      0.6h       0.0h
    serial               1      10      76         0  46.2h    0.0h        0.0h     0.0h      0.0h       5.9h
    batches of 3         3      10      62         1  40.9h    2.7h        1.3h     1.4h      0.0h       8.6h
    batches of 3         3       0      71         1  37.0h    1.0h        0.1h     0.1h      0.8h       0.0h
    batches of 3         3      10      62         1  40.9h    2.7h        1.3h     1.4h      0.0h       8.6h
    speculative          3      10     104         4  69.8h   10.2h       10.2h     0.0h      0.0h      15.2h
    speculative          3       0     102         2  52.9h    1.9h        0.6h     0.0h      1.4h       0.0h
    speculative          3      10     104         4  69.8h   10.2h       10.2h     0.0h      0.0h      15.2h

    """)
}

test "with one machine and batches of one, the strategies have the same figures" with scenarios {
  draft = Draft {
    arrivals: `[{"per_hour": 2}]`,
    stages: unit_and_system,
    machines: "[1]",
    resubmit_minutes: "45",
    resubmit_from: `"failure"`,
  }

  expect_report("- --days 3 --batch-size 1 --seed 5", draft, """
    140 changes in 3 days, 13 with a real fault

    Time to land
    strategy      machines    p50    p90     p99     max  oldest still waiting
    serial               1  3h13m  5h46m  13h42m  15h46m                 5h40m
    batches of 1         1  3h13m  5h46m  13h42m  15h46m                 5h40m
    speculative          1  3h13m  5h46m  13h42m  15h46m                 5h40m

    Changes
    strategy      machines  landed  rightly rejected  wrongly rejected  waiting  resubmissions
    serial               1     111                11                 0       18             13
    batches of 1         1     111                11                 0       18             13
    speculative          1     111                11                 0       18             13

    Builds and machine hours
    strategy      machines  builds  canceled  hours  wasted  = canceled  + split  + flaked
    serial               1     136         0  68.6h    4.9h        0.0h     0.0h      4.9h
    batches of 1         1     136         0  68.6h    4.9h        0.0h     0.0h      4.9h
    speculative          1     136         0  68.6h    4.9h        0.0h     0.0h      4.9h

    """)
}

test "the columns for reruns and returns are shown even with no changes" with scenarios {
  draft = Draft {
    arrivals: `[{"per_hour": 0}]`,
    stages: `[{"minutes": 10}]`,
    machines: "[1000]",
    reruns: "[1]",
    resubmit_minutes: "30",
  }

  expect_report("- --days 1000", draft, """
    0 changes in 1,000 days, 0 with a real fault

    Time to land
    strategy      machines  reruns  p50  p90  p99  max  oldest still waiting
    serial               1       1    -    -    -    -                     -
    batches of 8     1,000       1    -    -    -    -                     -
    speculative      1,000       1    -    -    -    -                     -

    Changes
    strategy      machines  reruns  landed  rightly rejected  wrongly rejected  waiting  resubmissions
    serial               1       1       0                 0                 0        0              0
    batches of 8     1,000       1       0                 0                 0        0              0
    speculative      1,000       1       0                 0                 0        0              0

    Builds and machine hours
    strategy      machines  reruns  builds  canceled  hours  wasted  = canceled  + split  + flaked  rerunning
    serial               1       1       0         0   0.0h    0.0h        0.0h     0.0h      0.0h       0.0h
    batches of 8     1,000       1       0         0   0.0h    0.0h        0.0h     0.0h      0.0h       0.0h
    speculative      1,000       1       0         0   0.0h    0.0h        0.0h     0.0h      0.0h       0.0h

    """)
}

test "a lone change whose build outlasts the day is shown as waiting" with scenarios {
  draft = Draft { arrivals: `[{"per_hour": 0.05}]`, stages: `[{"minutes": 2000}]`, machines: "[2]" }

  expect_report("- --days 1 --seed 2", draft, """
    1 change in 1 day, 0 with a real fault

    Time to land
    strategy      machines  p50  p90  p99  max  oldest still waiting
    serial               1    -    -    -    -                21h51m
    batches of 8         2    -    -    -    -                21h51m
    speculative          2    -    -    -    -                21h51m

    Changes
    strategy      machines  landed  rightly rejected  wrongly rejected  waiting
    serial               1       0                 0                 0        1
    batches of 8         2       0                 0                 0        1
    speculative          2       0                 0                 0        1

    Builds and machine hours
    strategy      machines  builds  canceled  hours  wasted  = canceled  + split  + flaked
    serial               1       1         0  21.8h    0.0h        0.0h     0.0h      0.0h
    batches of 8         2       1         0  21.8h    0.0h        0.0h     0.0h      0.0h
    speculative          2       1         0  21.8h    0.0h        0.0h     0.0h      0.0h

    """)
}
