// Whole reports for scenarios that rerun their stages.
import json
import server/scenarios
import ../draft { Draft }
import ../main { example, expect_report }

test "each limit on reruns has a row, and a stage can opt out" with scenarios {
  draft = Draft {
    arrivals: `[{"hours": 1, "per_hour": 4}, {"hours": 23, "per_hour": 0}]`,
    stages: `
      [
        {"minutes": 6, "fault_chance": 0.3, "can_rerun": false},
        {"minutes": 30, "fault_chance": 0.4}
      ]
      `,
    machines: "[4]",
    reruns: "[0, 2]",
  }

  expect_report("- --days 1 --batch-size 8 --seed 414", draft, """
    4 changes in 1 day, 2 with a real fault

    Time to land
    strategy      machines  reruns     p50     p90     p99     max  oldest still waiting
    serial               1       0  52m59s   1h11m   1h11m   1h11m                     -
    serial               1       2   1h53m   2h11m   2h11m   2h11m                     -
    batches of 8         4       0  58m59s   1h11m   1h11m   1h11m                     -
    batches of 8         4       2   1h59m   2h17m   2h17m   2h17m                     -
    speculative          4       0  36m00s  52m59s  52m59s  52m59s                     -
    speculative          4       2   1h35m   1h53m   1h53m   1h53m                     -

    Changes
    strategy      machines  reruns  landed  rightly rejected  wrongly rejected  waiting
    serial               1       0       2                 2                 0        0
    serial               1       2       2                 2                 0        0
    batches of 8         4       0       2                 2                 0        0
    batches of 8         4       2       2                 2                 0        0
    speculative          4       0       2                 2                 0        0
    speculative          4       2       2                 2                 0        0

    Builds and machine hours
    strategy      machines  reruns  builds  canceled  hours  wasted  = canceled  + split  + flaked  rerunning
    serial               1       0       4         0   1.9h    0.0h        0.0h     0.0h      0.0h       0.0h
    serial               1       2       4         0   2.9h    0.0h        0.0h     0.0h      0.0h       1.0h
    batches of 8         4       0       5         0   2.0h    0.1h        0.0h     0.1h      0.0h       0.0h
    batches of 8         4       2       7         1   3.2h    0.3h        0.1h     0.2h      0.0h       1.0h
    speculative          4       0       6         2   2.2h    0.3h        0.3h     0.0h      0.0h       0.0h
    speculative          4       2       8         4   5.3h    2.4h        2.4h     0.0h      0.0h       2.0h

    """)
}

test "limits keep their order, and unfinished builds count their reruns so far" with scenarios {
  draft = Draft {
    arrivals: `[{"hours": 20, "per_hour": 0}, {"hours": 4, "per_hour": 5}]`,
    stages: `[{"minutes": 12, "fault_chance": 0.25}, {"minutes": 24, "fault_chance": 0.25}]`,
    machines: "[2, 6]",
    reruns: "[3, 1]",
  }

  expect_report("- --days 1 --batch-size 4 --seed 2", draft, """
    14 changes in 1 day, 7 with a real fault

    Time to land
    strategy      machines  reruns    p50    p90    p99    max  oldest still waiting
    serial               1       3      -      -      -      -                 3h24m
    serial               1       1  2h12m  2h44m  2h44m  2h44m                 2h55m
    batches of 4         2       3      -      -      -      -                 3h41m
    batches of 4         2       1  1h56m  2h14m  2h14m  2h14m                 2h52m
    batches of 4         6       3      -      -      -      -                 3h41m
    batches of 4         6       1  1h56m  2h14m  2h14m  2h14m                 2h52m
    speculative          2       3      -      -      -      -                 3h24m
    speculative          2       1  1h50m  2h08m  2h08m  2h08m                 2h40m
    speculative          6       3      -      -      -      -                 3h24m
    speculative          6       1  1h30m  1h50m  1h50m  1h50m                 1h48m

    Changes
    strategy      machines  reruns  landed  rightly rejected  wrongly rejected  waiting
    serial               1       3       0                 3                 0       11
    serial               1       1       3                 3                 0        8
    batches of 4         2       3       0                 2                 0       12
    batches of 4         2       1       4                 3                 0        7
    batches of 4         6       3       0                 2                 0       12
    batches of 4         6       1       4                 3                 0        7
    speculative          2       3       0                 3                 0       11
    speculative          2       1       4                 4                 0        6
    speculative          6       3       0                 3                 0       11
    speculative          6       1       6                 6                 0        2

    Builds and machine hours
    strategy      machines  reruns  builds  canceled  hours  wasted  = canceled  + split  + flaked  rerunning
    serial               1       3       4         0   4.0h    0.0h        0.0h     0.0h      0.0h       2.4h
    serial               1       1       7         0   4.0h    0.0h        0.0h     0.0h      0.0h       0.8h
    batches of 4         2       3       5         1   4.8h    1.6h        0.8h     0.8h      0.0h       3.4h
    batches of 4         2       1      11         2   5.2h    2.0h        0.8h     1.2h      0.0h       2.2h
    batches of 4         6       3       5         1   4.8h    1.6h        0.8h     0.8h      0.0h       3.4h
    batches of 4         6       1      12         2   5.5h    2.0h        0.8h     1.2h      0.0h       2.3h
    speculative          2       3       9         4   7.7h    3.1h        3.1h     0.0h      0.0h       4.3h
    speculative          2       1      15         5   7.7h    1.9h        1.9h     0.0h      0.0h       1.6h
    speculative          6       3      28        19  20.8h   13.9h       13.9h     0.0h      0.0h      11.7h
    speculative          6       1      33        19  16.0h    8.4h        8.4h     0.0h      0.0h       4.3h

    """)
}

test "reruns and returns work together" with scenarios {
  draft = Draft {
    arrivals: `[{"per_hour": 0.5}]`,
    stages: `
      [
        {"minutes": 12, "fault_chance": 0.3, "can_rerun": false},
        {"minutes": 36, "flake_chance": 1}
      ]
      `,
    machines: "[3]",
    reruns: "[0, 1]",
    resubmit_minutes: "120",
  }

  expect_report("- --days 1 --batch-size 4 --seed 3", draft, """
    11 changes in 1 day, 4 with a real fault

    Time to land
    strategy      machines  reruns  p50  p90  p99  max  oldest still waiting
    serial               1       0    -    -    -    -                16h29m
    serial               1       1    -    -    -    -                21h39m
    batches of 4         3       0    -    -    -    -                21h39m
    batches of 4         3       1    -    -    -    -                21h39m
    speculative          3       0    -    -    -    -                16h29m
    speculative          3       1    -    -    -    -                21h39m

    Changes
    strategy      machines  reruns  landed  rightly rejected  wrongly rejected  waiting  resubmissions
    serial               1       0       0                 3                 3        5             20
    serial               1       1       0                 3                 2        6             12
    batches of 4         3       0       0                 3                 2        6             14
    batches of 4         3       1       0                 3                 0        8              9
    speculative          3       0       0                 3                 3        5             20
    speculative          3       1       0                 3                 2        6             12

    Builds and machine hours
    strategy      machines  reruns  builds  canceled  hours  wasted  = canceled  + split  + flaked  rerunning
    serial               1       0      27         0  19.3h   18.4h        0.0h     0.0h     18.4h       0.0h
    serial               1       1      18         0  20.7h   19.6h        0.0h     0.0h     19.6h       8.4h
    batches of 4         3       0      38        10  26.1h   24.8h        6.8h     5.2h     12.8h       0.0h
    batches of 4         3       1      28         6  28.1h   23.6h        4.8h     6.2h     12.6h      11.1h
    speculative          3       0      71        42  46.5h   45.1h       26.7h     0.0h     18.4h       0.0h
    speculative          3       1      51        31  52.4h   50.3h       30.7h     0.0h     19.6h      19.4h

    """)
}

test "with no reruns and nothing back in time, the example keeps its figures" with scenarios {
  team = json.parse(example)
  draft = Draft {
    arrivals: team.at("arrivals").json(),
    stages: team.at("stages").json(),
    machines: "[4]",
    reruns: "[0]",
    resubmit_minutes: "1000000000",
  }

  expect_report("- --days 90 --batch-size 8 --seed 1", draft, """
    3,546 changes in 90 days, 208 with a real fault

    Time to land
    strategy      machines  reruns     p50     p90     p99     max  oldest still waiting
    serial               1       0   4h35m   9h07m  12h36m  15h53m                     -
    batches of 8         4       0  47m29s   1h46m   3h01m   4h36m                     -
    speculative          4       0  31m27s  44m40s   1h11m   1h37m                     -

    Changes
    strategy      machines  reruns  landed  rightly rejected  wrongly rejected  waiting  resubmissions
    serial               1       0   3,174               208               164        0              0
    batches of 8         4       0   3,291               208                47        0              0
    speculative          4       0   3,178               208               160        0              0

    Builds and machine hours
    strategy      machines  reruns  builds  canceled    hours  wasted  = canceled  + split  + flaked  rerunning
    serial               1       0   3,546         0  1722.8h   75.0h        0.0h     0.0h     75.0h       0.0h
    batches of 8         4       0   2,572       232  1114.7h  180.0h       58.8h    99.8h     21.4h       0.0h
    speculative          4       0   4,030       484  1823.0h  173.2h      100.2h     0.0h     73.0h       0.0h

    """)
}
