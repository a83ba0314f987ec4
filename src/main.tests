// These tests run the real main on a simulated machine.
import server/scenarios { CommandResult, run_command, start_command }
import ./draft { Draft }

const team = `{"arrivals": [{"per_hour": 2}], "machines": [3], `
  + `"stages": [{"minutes": 20, "flake_chance": 0.1}]}`

fn with_tool(scene: fn()) {
  scenarios.run(main, autostart: false, files: [("team.json", team)], scene)
}

// The command's first word says where it reads the scenario, which is a file or "-".
pub fn expect_report(command: Str, draft: Draft, expected: Str) {
  (source, _) = command.cut(' ')
  with_tool(() => {
    if source != "-" { scenarios.write_file(source, draft.json()) }
    outcome = run_command(command, input: if source == "-" { draft.json() } else { "" })
    expect outcome == CommandResult { exit_code: 0, stdout: expected }
  })
}

fn expect_refusal_naming(word: Str, draft: Draft) {
  with_tool(() => {
    outcome = run_command("-", input: draft.json())
    expect outcome.exit_code == 2 and outcome.stdout == "" and outcome.stderr.contains(word)
  })
}

fn refusal(message: Str) -> CommandResult {
  CommandResult { exit_code: 2, stderr: "merge-forecast: {message}\n" }
}

test "the same input gives the same forecast, and another seed gives another" with scenarios {
  with_tool(() => {
    first = run_command("team.json --days 3")
    expect first.exit_code == 0 and first.stderr == ""
    expect run_command("- --days 3", input: team) == first
    expect run_command("team.json --days 3 --seed 2").stdout != first.stdout
  })
}

const readme: Str = embed "../README.md"
const example: Str = embed "../examples/team.json"

test "the example prints the README's report, with the README's defaults" with scenarios {
  with_tool(() => {
    output = run_command(each("-", "- --days 90 --batch-size 8 --seed 1"), input: example).stdout
    expect output == readme.split_text("```\n")[1]
  })
}

test "options set the days and the batch size" with scenarios {
  with_tool(() => {
    output = run_command("team.json --days 2 --batch-size 5").stdout
    expect output.contains(" in 2 days") and output.contains("batches of 5")
  })
}

test "with no arrivals, there are no percentiles" with scenarios {
  with_tool(() => {
    lines = run_command("-", input: team.replace(": 2}", ": 0}")).stdout
      .lines()
      .map(line => line.words().list().join(" "))
    expect lines[0] == "0 changes in 90 days, 0 with a real fault"
    expect lines[4] == "serial 1 - - - - -"
  })
}

test "bad input is refused, with its reason" with scenarios {
  with_tool(() => {
    expect run_command("x") == refusal(`"x": no such file or folder`)
    expect run_command("missing.json") == refusal(`"missing.json": no such file or folder`)
    expect run_command("-", input: team.replace("0.1", "10"))
      == refusal(`"stages[0].flake_chance": must be a chance from 0 to 1`)
    expect run_command("-", input: "").exit_code == 2
    expect run_command("team.json --days 0").exit_code == 2
    expect run_command("team.json --batch-size 0").exit_code == 2
  })
}

test "a bad optional field is refused by name" with scenarios {
  (name, value) = each(("reruns", "[1, 11]"), ("reruns", "[]"), ("resubmit_minutes", "0"))
  input = `{"arrivals": [{"per_hour": 1}], "stages": [{"minutes": 10}], "machines": [2], `
    + "\"{name}\": {value}}"
  with_tool(() => {
    outcome = run_command("-", input: input)
    expect outcome.exit_code == 2 and outcome.stdout == "" and outcome.stderr.contains(name)
  })
}

test "resubmit_from is refused by name if it's bad, or without resubmit_minutes" with scenarios {
  fields = each(
    `"resubmit_minutes": 60, "resubmit_from": "arrival"`,
    `"resubmit_from": "failure"`,
    `"resubmit_from": "rejection"`,
  )
  input =
    `{"arrivals": [{"per_hour": 1}], "stages": [{"minutes": 10}], "machines": [2], ` + "{fields}}"
  with_tool(() => {
    outcome = run_command("-", input: input)
    expect outcome.exit_code == 2 and outcome.stdout == ""
    expect outcome.stderr.contains("resubmit_from")
  })
}

test "a misspelled field is refused by name" with scenarios {
  expect_refusal_naming("flaky_chance", Draft { stages: `[{"minutes": 10, "flaky_chance": 0.1}]` })
}

test "a rate that would make over a billion changes is refused" with scenarios {
  expect_refusal_naming("billion", Draft { arrivals: `[{"per_hour": 500000}]` })
}

test "a damaged scenario gives a forecast or a refusal" (position: u16, new_byte: u8?)
    with scenarios {
  var damaged = copy team.bytes
  index = Int(position) % damaged.size
  if new_byte is some(byte) { damaged[index] = byte } else { damaged.truncate(index) }
  with_tool(() => {
    scenarios.write_file("damaged.json", damaged)
    outcome = run_command("damaged.json --days 1")
    expect outcome.exit_code == if outcome.stdout.is_empty() { 2 } else { 0 }
  })
}

test "lost output is reported" with scenarios {
  with_tool(() => {
    process = start_command("team.json --days 1")
    process.close_output()
    expect process.wait_for_exit(1m) == 3
  })
}

fn expect_output(command: Str, input: Str, expected: Str) {
  with_tool(() => {
    expect run_command(command, input: input) == CommandResult { exit_code: 0, stdout: expected }
  })
}

test "each limit on reruns has a row, and a stage can opt out" with scenarios {
  input = """
    \{
      "arrivals": [\{"hours": 1, "per_hour": 4}, \{"hours": 23, "per_hour": 0}],
      "stages": [
        \{"minutes": 6, "fault_chance": 0.3, "can_rerun": false},
        \{"minutes": 30, "fault_chance": 0.4}
      ],
      "machines": [4],
      "reruns": [0, 2]
    }
    """

  expect_output("- --days 1 --batch-size 8 --seed 414", input, """
    4 changes in 1 day, 2 with a real fault

    Time to land
    strategy      machines  reruns     p50     p90     p99     max  oldest still waiting
    serial               1       0  52m59s   1h11m   1h11m   1h11m                     -
    serial               1       2   1h53m   2h11m   2h11m   2h11m                     -
    batches of 8         4       0  58m59s   1h11m   1h11m   1h11m                     -
    batches of 8         4       2   1h59m   2h17m   2h17m   2h17m                     -
    speculative          4       0  36m00s  52m59s  52m59s  52m59s                     -
    speculative          4       2   1h35m   1h53m   1h53m   1h53m                     -

    Changes
    strategy      machines  reruns  landed  rightly rejected  wrongly rejected  waiting
    serial               1       0       2                 2                 0        0
    serial               1       2       2                 2                 0        0
    batches of 8         4       0       2                 2                 0        0
    batches of 8         4       2       2                 2                 0        0
    speculative          4       0       2                 2                 0        0
    speculative          4       2       2                 2                 0        0

    Builds and machine hours
    strategy      machines  reruns  builds  canceled  hours  wasted  = canceled  + split  + flaked  rerunning
    serial               1       0       4         0   1.9h    0.0h        0.0h     0.0h      0.0h       0.0h
    serial               1       2       4         0   2.9h    0.0h        0.0h     0.0h      0.0h       1.0h
    batches of 8         4       0       5         0   2.0h    0.1h        0.0h     0.1h      0.0h       0.0h
    batches of 8         4       2       7         1   3.2h    0.3h        0.1h     0.2h      0.0h       1.0h
    speculative          4       0       6         2   2.2h    0.3h        0.3h     0.0h      0.0h       0.0h
    speculative          4       2       8         4   5.3h    2.4h        2.4h     0.0h      0.0h       2.0h

    """)
}

test "limits keep their order, and unfinished builds count their reruns so far" with scenarios {
  input = """
    \{
      "arrivals": [\{"hours": 20, "per_hour": 0}, \{"hours": 4, "per_hour": 5}],
      "stages": [\{"minutes": 12, "fault_chance": 0.25}, \{"minutes": 24, "fault_chance": 0.25}],
      "machines": [2, 6],
      "reruns": [3, 1]
    }
    """

  expect_output("- --days 1 --batch-size 4 --seed 2", input, """
    14 changes in 1 day, 7 with a real fault

    Time to land
    strategy      machines  reruns    p50    p90    p99    max  oldest still waiting
    serial               1       3      -      -      -      -                 3h24m
    serial               1       1  2h12m  2h44m  2h44m  2h44m                 2h55m
    batches of 4         2       3      -      -      -      -                 3h41m
    batches of 4         2       1  1h56m  2h14m  2h14m  2h14m                 2h52m
    batches of 4         6       3      -      -      -      -                 3h41m
    batches of 4         6       1  1h56m  2h14m  2h14m  2h14m                 2h52m
    speculative          2       3      -      -      -      -                 3h24m
    speculative          2       1  1h50m  2h08m  2h08m  2h08m                 2h40m
    speculative          6       3      -      -      -      -                 3h24m
    speculative          6       1  1h30m  1h50m  1h50m  1h50m                 1h48m

    Changes
    strategy      machines  reruns  landed  rightly rejected  wrongly rejected  waiting
    serial               1       3       0                 3                 0       11
    serial               1       1       3                 3                 0        8
    batches of 4         2       3       0                 2                 0       12
    batches of 4         2       1       4                 3                 0        7
    batches of 4         6       3       0                 2                 0       12
    batches of 4         6       1       4                 3                 0        7
    speculative          2       3       0                 3                 0       11
    speculative          2       1       4                 4                 0        6
    speculative          6       3       0                 3                 0       11
    speculative          6       1       6                 6                 0        2

    Builds and machine hours
    strategy      machines  reruns  builds  canceled  hours  wasted  = canceled  + split  + flaked  rerunning
    serial               1       3       4         0   4.0h    0.0h        0.0h     0.0h      0.0h       2.4h
    serial               1       1       7         0   4.0h    0.0h        0.0h     0.0h      0.0h       0.8h
    batches of 4         2       3       5         1   4.8h    1.6h        0.8h     0.8h      0.0h       3.4h
    batches of 4         2       1      11         2   5.2h    2.0h        0.8h     1.2h      0.0h       2.2h
    batches of 4         6       3       5         1   4.8h    1.6h        0.8h     0.8h      0.0h       3.4h
    batches of 4         6       1      12         2   5.5h    2.0h        0.8h     1.2h      0.0h       2.3h
    speculative          2       3       9         4   7.7h    3.1h        3.1h     0.0h      0.0h       4.3h
    speculative          2       1      15         5   7.7h    1.9h        1.9h     0.0h      0.0h       1.6h
    speculative          6       3      28        19  20.8h   13.9h       13.9h     0.0h      0.0h      11.7h
    speculative          6       1      33        19  16.0h    8.4h        8.4h     0.0h      0.0h       4.3h

    """)
}

test "changes come back without reruns" with scenarios {
  input = """
    \{
      "arrivals": [\{"hours": 1, "per_hour": 4}, \{"hours": 23, "per_hour": 0}],
      "stages": [\{"minutes": 60, "flake_chance": 1}],
      "machines": [2],
      "resubmit_minutes": 600
    }
    """

  expect_output("- --days 1 --batch-size 8 --seed 1", input, """
    4 changes in 1 day, 0 with a real fault

    Time to land
    strategy      machines  p50  p90  p99  max  oldest still waiting
    serial               1    -    -    -    -                23h31m
    batches of 8         2    -    -    -    -                     -
    speculative          2    -    -    -    -                23h31m

    Changes
    strategy      machines  landed  rightly rejected  wrongly rejected  waiting  resubmissions
    serial               1       0                 0                 3        1              6
    batches of 8         2       0                 0                 4        0              5
    speculative          2       0                 0                 3        1              6

    Builds and machine hours
    strategy      machines  builds  canceled  hours  wasted  = canceled  + split  + flaked
    serial               1      10         0   9.7h    9.0h        0.0h     0.0h      9.0h
    batches of 8         2      13         2  13.0h   13.0h        2.0h     2.0h      9.0h
    speculative          2      13         3  12.5h   11.8h        2.8h     0.0h      9.0h

    """)
}

test "reruns and returns work together" with scenarios {
  input = """
    \{
      "arrivals": [\{"per_hour": 0.5}],
      "stages": [
        \{"minutes": 12, "fault_chance": 0.3, "can_rerun": false},
        \{"minutes": 36, "flake_chance": 1}
      ],
      "machines": [3],
      "reruns": [0, 1],
      "resubmit_minutes": 120
    }
    """

  expect_output("- --days 1 --batch-size 4 --seed 3", input, """
    11 changes in 1 day, 4 with a real fault

    Time to land
    strategy      machines  reruns  p50  p90  p99  max  oldest still waiting
    serial               1       0    -    -    -    -                16h29m
    serial               1       1    -    -    -    -                21h39m
    batches of 4         3       0    -    -    -    -                21h39m
    batches of 4         3       1    -    -    -    -                21h39m
    speculative          3       0    -    -    -    -                16h29m
    speculative          3       1    -    -    -    -                21h39m

    Changes
    strategy      machines  reruns  landed  rightly rejected  wrongly rejected  waiting  resubmissions
    serial               1       0       0                 3                 3        5             20
    serial               1       1       0                 3                 2        6             12
    batches of 4         3       0       0                 3                 2        6             14
    batches of 4         3       1       0                 3                 0        8              9
    speculative          3       0       0                 3                 3        5             20
    speculative          3       1       0                 3                 2        6             12

    Builds and machine hours
    strategy      machines  reruns  builds  canceled  hours  wasted  = canceled  + split  + flaked  rerunning
    serial               1       0      27         0  19.3h   18.4h        0.0h     0.0h     18.4h       0.0h
    serial               1       1      18         0  20.7h   19.6h        0.0h     0.0h     19.6h       8.4h
    batches of 4         3       0      38        10  26.1h   24.8h        6.8h     5.2h     12.8h       0.0h
    batches of 4         3       1      28         6  28.1h   23.6h        4.8h     6.2h     12.6h      11.1h
    speculative          3       0      71        42  46.5h   45.1h       26.7h     0.0h     18.4h       0.0h
    speculative          3       1      51        31  52.4h   50.3h       30.7h     0.0h     19.6h      19.4h

    """)
}

test "with no reruns and nothing back in time, the example keeps its figures" with scenarios {
  input = """
    \{
      "arrivals": [\{"hours": 9, "per_hour": 4}, \{"hours": 15, "per_hour": 0.25}],
      "stages": [
        \{"name": "compile", "minutes": 5, "spread_minutes": 1, "fault_chance": 0.01},
        \{"name": "unit", "minutes": 8, "spread_minutes": 2, "fault_chance": 0.02, "flake_chance": 0.01},
        \{"name": "system", "minutes": 17, "spread_minutes": 5, "fault_chance": 0.02, "flake_chance": 0.04}
      ],
      "machines": [4],
      "reruns": [0],
      "resubmit_minutes": 1000000000
    }
    """

  expect_output("- --days 90 --batch-size 8 --seed 1", input, """
    3,546 changes in 90 days, 208 with a real fault

    Time to land
    strategy      machines  reruns     p50     p90     p99     max  oldest still waiting
    serial               1       0   4h35m   9h07m  12h36m  15h53m                     -
    batches of 8         4       0  47m29s   1h46m   3h01m   4h36m                     -
    speculative          4       0  31m27s  44m40s   1h11m   1h37m                     -

    Changes
    strategy      machines  reruns  landed  rightly rejected  wrongly rejected  waiting  resubmissions
    serial               1       0   3,174               208               164        0              0
    batches of 8         4       0   3,291               208                47        0              0
    speculative          4       0   3,178               208               160        0              0

    Builds and machine hours
    strategy      machines  reruns  builds  canceled    hours  wasted  = canceled  + split  + flaked  rerunning
    serial               1       0   3,546         0  1722.8h   75.0h        0.0h     0.0h     75.0h       0.0h
    batches of 8         4       0   2,572       232  1114.7h  180.0h       58.8h    99.8h     21.4h       0.0h
    speculative          4       0   4,030       484  1823.0h  173.2h      100.2h     0.0h     73.0h       0.0h

    """)
}

test "a wait from the failure brings a speculative change back sooner" with scenarios {
  input = """
    \{
      "arrivals": [\{"hours": 1, "per_hour": 2}, \{"hours": 23, "per_hour": 0}],
      "stages": [\{"minutes": 10, "flake_chance": 0.3}, \{"minutes": 90}],
      "machines": [2],
      "resubmit_minutes": 120,
      "resubmit_from": "failure"
    }
    """

  expect_output("- --days 1 --batch-size 8 --seed 29", input, """
    2 changes in 1 day, 0 with a real fault

    Time to land
    strategy      machines    p50    p90    p99    max  oldest still waiting
    serial               1  1h40m  5h26m  5h26m  5h26m                     -
    batches of 8         2  1h40m  5h26m  5h26m  5h26m                     -
    speculative          2  1h40m  3h50m  3h50m  3h50m                     -

    Changes
    strategy      machines  landed  rightly rejected  wrongly rejected  waiting  resubmissions
    serial               1       2                 0                 0        0              1
    batches of 8         2       2                 0                 0        0              1
    speculative          2       2                 0                 0        0              1

    Builds and machine hours
    strategy      machines  builds  canceled  hours  wasted  = canceled  + split  + flaked
    serial               1       3         0   3.5h    0.2h        0.0h     0.0h      0.2h
    batches of 8         2       3         0   3.5h    0.2h        0.0h     0.0h      0.2h
    speculative          2       3         0   3.5h    0.2h        0.0h     0.0h      0.2h

    """)
}

test "a wait from the rejection is the default" with scenarios {
  field = each("", `, "resubmit_from": "rejection"`)
  input = """
    \{
      "arrivals": [\{"hours": 1, "per_hour": 2}, \{"hours": 23, "per_hour": 0}],
      "stages": [\{"minutes": 10, "flake_chance": 0.3}, \{"minutes": 90}],
      "machines": [2],
      "resubmit_minutes": 120{field}
    }
    """

  expect_output("- --days 1 --batch-size 8 --seed 29", input, """
    2 changes in 1 day, 0 with a real fault

    Time to land
    strategy      machines    p50    p90    p99    max  oldest still waiting
    serial               1  1h40m  5h26m  5h26m  5h26m                     -
    batches of 8         2  1h40m  5h26m  5h26m  5h26m                     -
    speculative          2  1h40m  5h16m  5h16m  5h16m                     -

    Changes
    strategy      machines  landed  rightly rejected  wrongly rejected  waiting  resubmissions
    serial               1       2                 0                 0        0              1
    batches of 8         2       2                 0                 0        0              1
    speculative          2       2                 0                 0        0              1

    Builds and machine hours
    strategy      machines  builds  canceled  hours  wasted  = canceled  + split  + flaked
    serial               1       3         0   3.5h    0.2h        0.0h     0.0h      0.2h
    batches of 8         2       3         0   3.5h    0.2h        0.0h     0.0h      0.2h
    speculative          2       3         0   3.5h    0.2h        0.0h     0.0h      0.2h

    """)
}

test "a discarded build's failure starts no wait" with scenarios {
  input = """
    \{
      "arrivals": [\{"hours": 1, "per_hour": 3}, \{"hours": 23, "per_hour": 0}],
      "stages": [\{"minutes": 10, "flake_chance": 0.3}, \{"minutes": 90, "flake_chance": 0.3}],
      "machines": [3],
      "resubmit_minutes": 120,
      "resubmit_from": "failure"
    }
    """

  expect_output("- --days 1 --batch-size 8 --seed 80", input, """
    2 changes in 1 day, 0 with a real fault

    Time to land
    strategy      machines    p50     p90     p99     max  oldest still waiting
    serial               1  5h20m  10h07m  10h07m  10h07m                     -
    batches of 8         3  5h20m  10h07m  10h07m  10h07m                     -
    speculative          3  5h20m   6h27m   6h27m   6h27m                     -

    Changes
    strategy      machines  landed  rightly rejected  wrongly rejected  waiting  resubmissions
    serial               1       2                 0                 0        0              3
    batches of 8         3       2                 0                 0        0              3
    speculative          3       2                 0                 0        0              2

    Builds and machine hours
    strategy      machines  builds  canceled  hours  wasted  = canceled  + split  + flaked
    serial               1       5         0   6.8h    3.5h        0.0h     0.0h      3.5h
    batches of 8         3       5         0   6.8h    3.5h        0.0h     0.0h      3.5h
    speculative          3       5         1   6.8h    3.5h        0.2h     0.0h      3.3h

    """)
}

test "a wait from the failure works with faults and reruns" with scenarios {
  input = """
    \{
      "arrivals": [\{"per_hour": 1.5}],
      "stages": [
        \{"minutes": 6, "fault_chance": 0.1, "flake_chance": 0.45},
        \{"minutes": 36, "fault_chance": 0.15, "flake_chance": 0.2}
      ],
      "machines": [5],
      "reruns": [0, 1],
      "resubmit_minutes": 120,
      "resubmit_from": "failure"
    }
    """

  expect_output("- --days 1 --batch-size 4 --seed 1", input, """
    33 changes in 1 day, 7 with a real fault

    Time to land
    strategy      machines  reruns    p50     p90     p99     max  oldest still waiting
    serial               1       0  3h44m   8h09m  15h36m  15h36m                21h00m
    serial               1       1  4h20m   7h55m   9h32m   9h32m                 8h03m
    batches of 4         5       0  3h27m   6h57m  18h05m  18h05m                 7h46m
    batches of 4         5       1  4h28m   6h07m   7h01m   7h01m                 5h39m
    speculative          5       0  1h21m  10h03m  19h07m  19h07m                 7h15m
    speculative          5       1  1h51m   4h57m   5h10m   5h10m                     -

    Changes
    strategy      machines  reruns  landed  rightly rejected  wrongly rejected  waiting  resubmissions
    serial               1       0      16                 6                 1       10             25
    serial               1       1      17                 6                 0       10              4
    batches of 4         5       0      21                 6                 2        4             18
    batches of 4         5       1      21                 6                 0        6              1
    speculative          5       0      20                 7                 3        3             33
    speculative          5       1      24                 7                 2        0              4

    Builds and machine hours
    strategy      machines  reruns  builds  canceled  hours  wasted  = canceled  + split  + flaked  rerunning
    serial               1       0      49         0  21.6h    8.0h        0.0h     0.0h      8.0h       0.0h
    serial               1       1      28         0  23.2h    1.9h        0.0h     0.0h      1.9h       7.2h
    batches of 4         5       0      81        19  26.3h   13.5h        2.5h     6.0h      5.0h       0.0h
    batches of 4         5       1      37         7  29.5h   10.9h        4.7h     4.9h      1.3h      10.8h
    speculative          5       0     121        55  34.9h   17.7h        8.1h     0.0h      9.6h       0.0h
    speculative          5       1      60        23  45.8h   16.0h       12.6h     0.0h      3.4h      12.9h

    """)
}

test "a wait from the failure applies to a month of batches and speculation" with scenarios {
  input = """
    \{
      "arrivals": [\{"hours": 9, "per_hour": 4}, \{"hours": 15, "per_hour": 0.25}],
      "stages": [
        \{"minutes": 10, "spread_minutes": 2, "fault_chance": 0.02, "flake_chance": 0.1},
        \{"minutes": 90, "spread_minutes": 10, "fault_chance": 0.02, "flake_chance": 0.02}
      ],
      "machines": [8],
      "resubmit_minutes": 120,
      "resubmit_from": "failure"
    }
    """

  expect_output("- --days 30 --batch-size 8 --seed 1", input, """
    1,195 changes in 30 days, 46 with a real fault

    Time to land
    strategy      machines      p50      p90      p99      max  oldest still waiting
    serial               1  213h47m  399h31m  550h29m  609h51m               659h42m
    batches of 8         8    3h32m   10h32m   18h53m   25h19m                     -
    speculative          8    1h54m    4h31m    8h33m   11h44m                     -

    Changes
    strategy      machines  landed  rightly rejected  wrongly rejected  waiting  resubmissions
    serial               1     408                18                 0      769             68
    batches of 8         8   1,149                46                 0        0             20
    speculative          8   1,149                46                 0        0            169

    Builds and machine hours
    strategy      machines  builds  canceled    hours  wasted  = canceled  + split  + flaked
    serial               1     495         0   719.7h   24.4h        0.0h     0.0h     24.4h
    batches of 8         8     696       147   789.6h  182.0h       82.0h    92.3h      7.8h
    speculative          8   1,923       559  2259.1h  304.8h      243.3h     0.0h     61.6h

    """)
}

test "stages of 8.3 and 1.7 minutes cancel no more than 10-minute builds do" with scenarios {
  input = """
    \{
      "arrivals": [\{"hours": 1, "per_hour": 2}, \{"hours": 23, "per_hour": 0}],
      "stages": [\{"minutes": 8.3}, \{"minutes": 1.7, "flake_chance": 1}],
      "machines": [2],
      "resubmit_minutes": 10
    }
    """

  expect_output("- --days 1 --batch-size 8 --seed 29", input, """
    2 changes in 1 day, 0 with a real fault

    Time to land
    strategy      machines  p50  p90  p99  max  oldest still waiting
    serial               1    -    -    -    -                23h23m
    batches of 8         2    -    -    -    -                23h23m
    speculative          2    -    -    -    -                23h23m

    Changes
    strategy      machines  landed  rightly rejected  wrongly rejected  waiting  resubmissions
    serial               1       0                 0                 1        1            139
    batches of 8         2       0                 0                 1        1            139
    speculative          2       0                 0                 1        1            139

    Builds and machine hours
    strategy      machines  builds  canceled  hours  wasted  = canceled  + split  + flaked
    serial               1     141         0  23.4h   23.3h        0.0h     0.0h     23.3h
    batches of 8         2     141         0  23.4h   23.3h        0.0h     0.0h     23.3h
    speculative          2     142         1  23.5h   23.4h        0.1h     0.0h     23.3h

    """)
}

test "stage times with decimals add no canceled builds to an ordinary forecast" with scenarios {
  input = """
    \{
      "arrivals": [\{"per_hour": 4}],
      "stages": [\{"minutes": 8.3}, \{"minutes": 1.7, "flake_chance": 0.2}],
      "machines": [8],
      "resubmit_minutes": 10
    }
    """

  expect_output("- --days 90 --batch-size 8 --seed 1", input, """
    8,732 changes in 90 days, 0 with a real fault

    Time to land
    strategy      machines     p50     p90     p99     max  oldest still waiting
    serial               1  34m31s   1h47m   4h01m  13h55m                     -
    batches of 8         8  14m27s  31m20s  57m14s   1h59m                     -
    speculative          8  10m00s  30m00s   1h01m   1h55m                     -

    Changes
    strategy      machines  landed  rightly rejected  wrongly rejected  waiting  resubmissions
    serial               1   8,732                 0                 0        0          2,156
    batches of 8         8   8,732                 0                 0        0          1,360
    speculative          8   8,732                 0                 0        0          2,185

    Builds and machine hours
    strategy      machines  builds  canceled    hours  wasted  = canceled  + split  + flaked
    serial               1  10,888         0  1814.7h  359.3h        0.0h     0.0h    359.3h
    batches of 8         8   8,623        53  1437.2h  289.3h        8.8h    53.8h    226.7h
    speculative          8  12,755     1,838  1992.4h  537.1h      172.9h     0.0h    364.2h

    """)
}

test "stage times with decimals add no canceled batches when they're rerun" with scenarios {
  input = """
    \{
      "arrivals": [\{"per_hour": 8}],
      "stages": [\{"minutes": 8.3, "fault_chance": 0.1}, \{"minutes": 16.6}],
      "machines": [2],
      "reruns": [2]
    }
    """

  expect_output("- --days 10 --batch-size 8 --seed 1", input, """
    1,920 changes in 10 days, 172 with a real fault

    Time to land
    strategy      machines  reruns     p50      p90      p99      max  oldest still waiting
    serial               1       2  83h08m  150h55m  167h29m  168h50m               169h06m
    batches of 8         2       2  28h55m   69h56m   74h08m   74h34m                74h09m
    speculative          2       2  49h48m   93h49m  102h24m  103h46m               103h56m

    Changes
    strategy      machines  reruns  landed  rightly rejected  wrongly rejected  waiting
    serial               1       2     536                41                 0    1,343
    batches of 8         2       2   1,198               117                 0      605
    speculative          2       2   1,003                97                 0      820

    Builds and machine hours
    strategy      machines  reruns  builds  canceled   hours  wasted  = canceled  + split  + flaked  rerunning
    serial               1       2     578         0  239.8h    0.0h        0.0h     0.0h      0.0h      11.3h
    batches of 8         2       2     927       165  384.7h  189.7h       68.5h   121.2h      0.0h     158.8h
    speculative          2       2   1,157        55  479.6h   22.5h       22.5h     0.0h      0.0h      41.9h

    """)
}

test "stage times with decimals keep in step with a wait from the failure" with scenarios {
  input = """
    \{
      "arrivals": [\{"per_hour": 4}],
      "stages": [\{"minutes": 1.1}, \{"minutes": 8.9, "flake_chance": 0.3}],
      "machines": [4],
      "resubmit_minutes": 10,
      "resubmit_from": "failure"
    }
    """

  expect_output("- --days 7 --batch-size 4 --seed 3", input, """
    655 changes in 7 days, 0 with a real fault

    Time to land
    strategy      machines     p50     p90    p99     max  oldest still waiting
    serial               1  54m34s   2h40m  6h21m  11h03m                 1m49s
    batches of 4         4  16m08s  39m31s  1h19m   1h43m                 1m49s
    speculative          4  10m00s  40m00s  1h20m   2h30m                26m41s

    Changes
    strategy      machines  landed  rightly rejected  wrongly rejected  waiting  resubmissions
    serial               1     653                 0                 1        1            255
    batches of 4         4     653                 0                 1        1            148
    speculative          4     653                 0                 0        2            257

    Builds and machine hours
    strategy      machines  builds  canceled   hours  wasted  = canceled  + split  + flaked
    serial               1     910         0  151.5h   42.7h        0.0h     0.0h     42.7h
    batches of 4         4     715        11  119.0h   34.5h        1.8h     7.8h     24.8h
    speculative          4   1,162       250  177.5h   68.6h       25.7h     0.0h     42.8h

    """)
}

test "stage times with decimals that a float puts too low keep in step too" with scenarios {
  input = """
    \{
      "arrivals": [\{"per_hour": 4}],
      "stages": [\{"minutes": 8.2}, \{"minutes": 1.8, "flake_chance": 0.2}],
      "machines": [8],
      "resubmit_minutes": 10
    }
    """

  expect_output("- --days 7 --batch-size 8 --seed 1", input, """
    679 changes in 7 days, 0 with a real fault

    Time to land
    strategy      machines     p50     p90    p99    max  oldest still waiting
    serial               1  38m44s   2h11m  4h01m  8h30m                32m16s
    batches of 8         8  14m37s  33m31s  1h02m  1h14m                     -
    speculative          8  10m00s  30m00s  1h10m  1h34m                28m19s

    Changes
    strategy      machines  landed  rightly rejected  wrongly rejected  waiting  resubmissions
    serial               1     677                 0                 0        2            174
    batches of 8         8     679                 0                 0        0            113
    speculative          8     678                 0                 0        1            180

    Builds and machine hours
    strategy      machines  builds  canceled   hours  wasted  = canceled  + split  + flaked
    serial               1     852         0  142.0h   29.0h        0.0h     0.0h     29.0h
    batches of 8         8     676         4  112.7h   23.5h        0.7h     4.0h     18.8h
    speculative          8   1,007       148  157.2h   44.2h       14.2h     0.0h     30.0h

    """)
}

test "a millionth of a minute puts events at different instants" with scenarios {
  input = """
    \{
      "arrivals": [\{"hours": 1, "per_hour": 2}, \{"hours": 23, "per_hour": 0}],
      "stages": [\{"minutes": 8.300001}, \{"minutes": 1.7, "flake_chance": 1}],
      "machines": [2],
      "resubmit_minutes": 10
    }
    """

  expect_output("- --days 1 --batch-size 8 --seed 29", input, """
    2 changes in 1 day, 0 with a real fault

    Time to land
    strategy      machines  p50  p90  p99  max  oldest still waiting
    serial               1    -    -    -    -                23h23m
    batches of 8         2    -    -    -    -                23h23m
    speculative          2    -    -    -    -                23h23m

    Changes
    strategy      machines  landed  rightly rejected  wrongly rejected  waiting  resubmissions
    serial               1       0                 0                 1        1            139
    batches of 8         2       0                 0                 1        1            139
    speculative          2       0                 0                 1        1            139

    Builds and machine hours
    strategy      machines  builds  canceled  hours  wasted  = canceled  + split  + flaked
    serial               1     141         0  23.4h   23.3h        0.0h     0.0h     23.3h
    batches of 8         2     141         0  23.4h   23.3h        0.0h     0.0h     23.3h
    speculative          2     281       140  23.5h   23.4h        0.1h     0.0h     23.3h

    """)
}

test "a stage that's shorter than a microsecond still gives a forecast" with scenarios {
  input = """
    \{
      "arrivals": [\{"per_hour": 4}],
      "stages": [\{"minutes": 1e-09, "flake_chance": 0.5}],
      "machines": [2],
      "resubmit_minutes": 1
    }
    """

  expect_output("- --days 1 --batch-size 8 --seed 1", input, """
    83 changes in 1 day, 0 with a real fault

    Time to land
    strategy      machines    p50    p90    p99    max  oldest still waiting
    serial               1  0m00s  3m00s  8m00s  8m00s                     -
    batches of 8         2  0m00s  3m00s  8m00s  8m00s                     -
    speculative          2  0m00s  3m00s  8m00s  8m00s                     -

    Changes
    strategy      machines  landed  rightly rejected  wrongly rejected  waiting  resubmissions
    serial               1      83                 0                 0        0             80
    batches of 8         2      83                 0                 0        0             80
    speculative          2      83                 0                 0        0             80

    Builds and machine hours
    strategy      machines  builds  canceled  hours  wasted  = canceled  + split  + flaked
    serial               1     163         0   0.0h    0.0h        0.0h     0.0h      0.0h
    batches of 8         2     163         0   0.0h    0.0h        0.0h     0.0h      0.0h
    speculative          2     163         0   0.0h    0.0h        0.0h     0.0h      0.0h

    """)
}

test "a change whose wait is over is in time for the builds that start at its rejection"
    with scenarios {
  input = """
    \{
      "arrivals": [\{"per_hour": 2}],
      "stages": [\{"minutes": 10, "flake_chance": 0.3}, \{"minutes": 90}],
      "machines": [16],
      "resubmit_minutes": 1,
      "resubmit_from": "failure"
    }
    """

  expect_output("- --days 2 --batch-size 8 --seed 1", input, """
    82 changes in 2 days, 0 with a real fault

    Time to land
    strategy      machines     p50     p90     p99     max  oldest still waiting
    serial               1  15h57m  27h19m  40h00m  40h00m                37h36m
    batches of 8        16   2h38m   3h30m   5h08m   5h08m                 1h53m
    speculative         16   1h40m   3h14m   9h05m   9h05m                 1h53m

    Changes
    strategy      machines  landed  rightly rejected  wrongly rejected  waiting  resubmissions
    serial               1      27                 0                 0       55              9
    batches of 8        16      77                 0                 0        5              7
    speculative         16      77                 0                 0        5             34

    Builds and machine hours
    strategy      machines  builds  canceled   hours  wasted  = canceled  + split  + flaked
    serial               1      37         0   47.4h    1.5h        0.0h     0.0h      1.5h
    batches of 8        16      48         4   52.9h    3.0h        0.7h     1.2h      1.2h
    speculative         16     128        12  140.0h    7.0h        1.4h     0.0h      5.7h

    """)
}
