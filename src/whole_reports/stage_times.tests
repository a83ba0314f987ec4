// Whole reports that depend on exactly how a stage's minutes are put on the clock.
import server/scenarios
import ../draft { Draft }
import ../main { expect_report }

// Two changes fail every build. If a build takes exactly 10 minutes, each comes back just as the
// other's fails. If it takes any longer, speculation stacks each on a build that's about to fail.
fn expect_two_changes_failing(first_stage_minutes: Str, builds: Str, canceled: Str) {
  draft = Draft {
    arrivals: `[{"hours": 1, "per_hour": 2}, {"hours": 23, "per_hour": 0}]`,
    stages: `[{"minutes": ` + first_stage_minutes + `}, {"minutes": 1.7, "flake_chance": 1}]`,
    machines: "[2]",
    resubmit_minutes: "10",
  }

  expect_report("- --days 1 --batch-size 8 --seed 29", draft, """
    2 changes in 1 day, 0 with a real fault

    Time to land
    strategy      machines  p50  p90  p99  max  oldest still waiting
    serial               1    -    -    -    -                23h23m
    batches of 8         2    -    -    -    -                23h23m
    speculative          2    -    -    -    -                23h23m

    Changes
    strategy      machines  landed  rightly rejected  wrongly rejected  waiting  resubmissions
    serial               1       0                 0                 1        1            139
    batches of 8         2       0                 0                 1        1            139
    speculative          2       0                 0                 1        1            139

    Builds and machine hours
    strategy      machines  builds  canceled  hours  wasted  = canceled  + split  + flaked
    serial               1     141         0  23.4h   23.3h        0.0h     0.0h     23.3h
    batches of 8         2     141         0  23.4h   23.3h        0.0h     0.0h     23.3h
    speculative          2{builds.pad_start(8)}{canceled.pad_start(10)}  23.5h   23.4h        0.1h     0.0h     23.3h

    """)
}

test "stages of 8.3 and 1.7 minutes cancel no more than 10-minute builds do" with scenarios {
  expect_two_changes_failing(first_stage_minutes: "8.3", builds: "142", canceled: "1")
}

test "a millionth of a minute puts events at different instants" with scenarios {
  expect_two_changes_failing(first_stage_minutes: "8.300001", builds: "281", canceled: "140")
}

// With stages that add up to 10 minutes, returns and finishes often fall at one instant.
const ten_minute_wait = Draft {
  arrivals: `[{"per_hour": 4}]`,
  machines: "[8]",
  resubmit_minutes: "10",
}

test "stage times with decimals add no canceled builds to an ordinary forecast" with scenarios {
  draft = Draft {
    ..ten_minute_wait,
    stages: `[{"minutes": 8.3}, {"minutes": 1.7, "flake_chance": 0.2}]`,
  }

  expect_report("- --days 90 --batch-size 8 --seed 1", draft, """
    8,732 changes in 90 days, 0 with a real fault

    Time to land
    strategy      machines     p50     p90     p99     max  oldest still waiting
    serial               1  34m31s   1h47m   4h01m  13h55m                     -
    batches of 8         8  14m27s  31m20s  57m14s   1h59m                     -
    speculative          8  10m00s  30m00s   1h01m   1h55m                     -

    Changes
    strategy      machines  landed  rightly rejected  wrongly rejected  waiting  resubmissions
    serial               1   8,732                 0                 0        0          2,156
    batches of 8         8   8,732                 0                 0        0          1,360
    speculative          8   8,732                 0                 0        0          2,185

    Builds and machine hours
    strategy      machines  builds  canceled    hours  wasted  = canceled  + split  + flaked
    serial               1  10,888         0  1814.7h  359.3h        0.0h     0.0h    359.3h
    batches of 8         8   8,623        53  1437.2h  289.3h        8.8h    53.8h    226.7h
    speculative          8  12,755     1,838  1992.4h  537.1h      172.9h     0.0h    364.2h

    """)
}

test "stage times with decimals that a float puts too low keep in step too" with scenarios {
  draft = Draft {
    ..ten_minute_wait,
    stages: `[{"minutes": 8.2}, {"minutes": 1.8, "flake_chance": 0.2}]`,
  }

  expect_report("- --days 7 --batch-size 8 --seed 1", draft, """
    679 changes in 7 days, 0 with a real fault

    Time to land
    strategy      machines     p50     p90    p99    max  oldest still waiting
    serial               1  38m44s   2h11m  4h01m  8h30m                32m16s
    batches of 8         8  14m37s  33m31s  1h02m  1h14m                     -
    speculative          8  10m00s  30m00s  1h10m  1h34m                28m19s

    Changes
    strategy      machines  landed  rightly rejected  wrongly rejected  waiting  resubmissions
    serial               1     677                 0                 0        2            174
    batches of 8         8     679                 0                 0        0            113
    speculative          8     678                 0                 0        1            180

    Builds and machine hours
    strategy      machines  builds  canceled   hours  wasted  = canceled  + split  + flaked
    serial               1     852         0  142.0h   29.0h        0.0h     0.0h     29.0h
    batches of 8         8     676         4  112.7h   23.5h        0.7h     4.0h     18.8h
    speculative          8   1,007       148  157.2h   44.2h       14.2h     0.0h     30.0h

    """)
}

test "stage times with decimals keep in step with a wait from the failure" with scenarios {
  draft = Draft {
    ..ten_minute_wait,
    stages: `[{"minutes": 1.1}, {"minutes": 8.9, "flake_chance": 0.3}]`,
    machines: "[4]",
    resubmit_from: `"failure"`,
  }

  expect_report("- --days 7 --batch-size 4 --seed 3", draft, """
    655 changes in 7 days, 0 with a real fault

    Time to land
    strategy      machines     p50     p90    p99     max  oldest still waiting
    serial               1  54m34s   2h40m  6h21m  11h03m                 1m49s
    batches of 4         4  16m08s  39m31s  1h19m   1h43m                 1m49s
    speculative          4  10m00s  40m00s  1h20m   2h30m                26m41s

    Changes
    strategy      machines  landed  rightly rejected  wrongly rejected  waiting  resubmissions
    serial               1     653                 0                 1        1            255
    batches of 4         4     653                 0                 1        1            148
    speculative          4     653                 0                 0        2            257

    Builds and machine hours
    strategy      machines  builds  canceled   hours  wasted  = canceled  + split  + flaked
    serial               1     910         0  151.5h   42.7h        0.0h     0.0h     42.7h
    batches of 4         4     715        11  119.0h   34.5h        1.8h     7.8h     24.8h
    speculative          4   1,162       250  177.5h   68.6h       25.7h     0.0h     42.8h

    """)
}

test "stage times with decimals add no canceled batches when they're rerun" with scenarios {
  draft = Draft {
    arrivals: `[{"per_hour": 8}]`,
    stages: `[{"minutes": 8.3, "fault_chance": 0.1}, {"minutes": 16.6}]`,
    machines: "[2]",
    reruns: "[2]",
  }

  expect_report("- --days 10 --batch-size 8 --seed 1", draft, """
    1,920 changes in 10 days, 172 with a real fault

    Time to land
    strategy      machines  reruns     p50      p90      p99      max  oldest still waiting
    serial               1       2  83h08m  150h55m  167h29m  168h50m               169h06m
    batches of 8         2       2  28h55m   69h56m   74h08m   74h34m                74h09m
    speculative          2       2  49h48m   93h49m  102h24m  103h46m               103h56m

    Changes
    strategy      machines  reruns  landed  rightly rejected  wrongly rejected  waiting
    serial               1       2     536                41                 0    1,343
    batches of 8         2       2   1,198               117                 0      605
    speculative          2       2   1,003                97                 0      820

    Builds and machine hours
    strategy      machines  reruns  builds  canceled   hours  wasted  = canceled  + split  + flaked  rerunning
    serial               1       2     578         0  239.8h    0.0h        0.0h     0.0h      0.0h      11.3h
    batches of 8         2       2     927       165  384.7h  189.7h       68.5h   121.2h      0.0h     158.8h
    speculative          2       2   1,157        55  479.6h   22.5h       22.5h     0.0h      0.0h      41.9h

    """)
}

test "a stage that's shorter than a microsecond still gives a forecast" with scenarios {
  draft = Draft {
    arrivals: `[{"per_hour": 4}]`,
    stages: `[{"minutes": 1e-09, "flake_chance": 0.5}]`,
    machines: "[2]",
    resubmit_minutes: "1",
  }

  expect_report("- --days 1 --batch-size 8 --seed 1", draft, """
    83 changes in 1 day, 0 with a real fault

    Time to land
    strategy      machines    p50    p90    p99    max  oldest still waiting
    serial               1  0m00s  3m00s  8m00s  8m00s                     -
    batches of 8         2  0m00s  3m00s  8m00s  8m00s                     -
    speculative          2  0m00s  3m00s  8m00s  8m00s                     -

    Changes
    strategy      machines  landed  rightly rejected  wrongly rejected  waiting  resubmissions
    serial               1      83                 0                 0        0             80
    batches of 8         2      83                 0                 0        0             80
    speculative          2      83                 0                 0        0             80

    Builds and machine hours
    strategy      machines  builds  canceled  hours  wasted  = canceled  + split  + flaked
    serial               1     163         0   0.0h    0.0h        0.0h     0.0h      0.0h
    batches of 8         2     163         0   0.0h    0.0h        0.0h     0.0h      0.0h
    speculative          2     163         0   0.0h    0.0h        0.0h     0.0h      0.0h

    """)
}
