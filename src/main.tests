// These tests run the real main on a simulated machine.
import server/scenarios { CommandResult, run_command, start_command }

const team = `{"arrivals": [{"per_hour": 2}], "machines": [3], `
  + `"stages": [{"minutes": 20, "flake_chance": 0.1}]}`

fn with_tool(scene: fn()) {
  scenarios.run(main, autostart: false, files: [("team.json", team)], scene)
}

fn refusal(message: Str) -> CommandResult {
  CommandResult { exit_code: 2, stderr: "merge-forecast: {message}\n" }
}

test "the same input gives the same forecast, and another seed gives another" with scenarios {
  with_tool(() => {
    first = run_command("team.json --days 3")
    expect first.exit_code == 0 and first.stderr == ""
    expect run_command("- --days 3", input: team) == first
    expect run_command("team.json --days 3 --seed 2").stdout != first.stdout
  })
}

const readme: Str = embed "../README.md"
const example: Str = embed "../examples/team.json"

test "the example prints the README's report, with the README's defaults" with scenarios {
  with_tool(() => {
    output = run_command(each("-", "- --days 90 --batch-size 8 --seed 1"), input: example).stdout
    expect output == readme.split_text("```\n")[1]
  })
}

test "options set the days and the batch size" with scenarios {
  with_tool(() => {
    output = run_command("team.json --days 2 --batch-size 5").stdout
    expect output.contains(" in 2 days") and output.contains("batches of 5")
  })
}

test "with no arrivals, there are no percentiles" with scenarios {
  with_tool(() => {
    lines = run_command("-", input: team.replace(": 2}", ": 0}")).stdout
      .lines()
      .map(line => line.words().list().join(" "))
    expect lines[0] == "0 changes in 90 days, 0 with a real fault"
    expect lines[4] == "serial 1 - - - - -"
  })
}

test "bad input is refused, with its reason" with scenarios {
  with_tool(() => {
    expect run_command("x") == refusal(`"x": no such file or folder`)
    expect run_command("-", input: team.replace("0.1", "10"))
      == refusal(`"stages[0].flake_chance": must be a chance from 0 to 1`)
    expect run_command("-", input: "").exit_code == 2
    expect run_command("team.json --days 0").exit_code == 2
    expect run_command("team.json --batch-size 0").exit_code == 2
  })
}

test "a bad optional field is refused by name" with scenarios {
  (name, value) = each(("reruns", "[1, 11]"), ("reruns", "[]"))
  input = `{"arrivals": [{"per_hour": 1}], "stages": [{"minutes": 10}], "machines": [2], `
    + "\"{name}\": {value}}"
  with_tool(() => {
    outcome = run_command("-", input: input)
    expect outcome.exit_code == 2 and outcome.stdout == "" and outcome.stderr.contains(name)
  })
}

test "a damaged scenario gives a forecast or a refusal" (position: u16, new_byte: u8?)
    with scenarios {
  var damaged = copy team.bytes
  index = Int(position) % damaged.size
  if new_byte is some(byte) { damaged[index] = byte } else { damaged.truncate(index) }
  with_tool(() => {
    scenarios.write_file("damaged.json", damaged)
    outcome = run_command("damaged.json --days 1")
    expect outcome.exit_code == if outcome.stdout.is_empty() { 2 } else { 0 }
  })
}

test "lost output is reported" with scenarios {
  with_tool(() => {
    process = start_command("team.json --days 1")
    process.close_output()
    expect process.wait_for_exit(1m) == 3
  })
}

fn expect_report(command: Str, input: Str, expected: Str) {
  with_tool(() => {
    expect run_command(command, input: input) == CommandResult { exit_code: 0, stdout: expected }
  })
}

test "each limit on reruns has a row, and a stage can opt out" with scenarios {
  input = """
    \{
      "arrivals": [\{"hours": 1, "per_hour": 4}, \{"hours": 23, "per_hour": 0}],
      "stages": [
        \{"minutes": 6, "fault_chance": 0.3, "can_rerun": false},
        \{"minutes": 30, "fault_chance": 0.4}
      ],
      "machines": [4],
      "reruns": [0, 2]
    }
    """

  expect_report("- --days 1 --batch-size 8 --seed 414", input, """
    4 changes in 1 day, 2 with a real fault

    Time to land
    strategy      machines  reruns     p50     p90     p99     max  oldest still waiting
    serial               1       0  52m59s   1h11m   1h11m   1h11m                     -
    serial               1       2   1h53m   2h11m   2h11m   2h11m                     -
    batches of 8         4       0  58m59s   1h11m   1h11m   1h11m                     -
    batches of 8         4       2   1h59m   2h17m   2h17m   2h17m                     -
    speculative          4       0  36m00s  52m59s  52m59s  52m59s                     -
    speculative          4       2   1h35m   1h53m   1h53m   1h53m                     -

    Changes
    strategy      machines  reruns  landed  rightly rejected  wrongly rejected  waiting
    serial               1       0       2                 2                 0        0
    serial               1       2       2                 2                 0        0
    batches of 8         4       0       2                 2                 0        0
    batches of 8         4       2       2                 2                 0        0
    speculative          4       0       2                 2                 0        0
    speculative          4       2       2                 2                 0        0

    Builds and machine hours
    strategy      machines  reruns  builds  canceled  hours  wasted  = canceled  + split  + flaked  rerunning
    serial               1       0       4         0   1.9h    0.0h        0.0h     0.0h      0.0h       0.0h
    serial               1       2       4         0   2.9h    0.0h        0.0h     0.0h      0.0h       1.0h
    batches of 8         4       0       5         0   2.0h    0.1h        0.0h     0.1h      0.0h       0.0h
    batches of 8         4       2       7         1   3.2h    0.3h        0.1h     0.2h      0.0h       1.0h
    speculative          4       0       6         2   2.2h    0.3h        0.3h     0.0h      0.0h       0.0h
    speculative          4       2       8         4   5.3h    2.4h        2.4h     0.0h      0.0h       2.0h

    """)
}

test "limits keep their order, and unfinished builds count their reruns so far" with scenarios {
  input = """
    \{
      "arrivals": [\{"hours": 20, "per_hour": 0}, \{"hours": 4, "per_hour": 5}],
      "stages": [\{"minutes": 12, "fault_chance": 0.25}, \{"minutes": 24, "fault_chance": 0.25}],
      "machines": [2, 6],
      "reruns": [3, 1]
    }
    """

  expect_report("- --days 1 --batch-size 4 --seed 2", input, """
    14 changes in 1 day, 7 with a real fault

    Time to land
    strategy      machines  reruns    p50    p90    p99    max  oldest still waiting
    serial               1       3      -      -      -      -                 3h24m
    serial               1       1  2h12m  2h44m  2h44m  2h44m                 2h55m
    batches of 4         2       3      -      -      -      -                 3h41m
    batches of 4         2       1  1h56m  2h14m  2h14m  2h14m                 2h52m
    batches of 4         6       3      -      -      -      -                 3h41m
    batches of 4         6       1  1h56m  2h14m  2h14m  2h14m                 2h52m
    speculative          2       3      -      -      -      -                 3h24m
    speculative          2       1  1h50m  2h08m  2h08m  2h08m                 2h40m
    speculative          6       3      -      -      -      -                 3h24m
    speculative          6       1  1h30m  1h50m  1h50m  1h50m                 1h48m

    Changes
    strategy      machines  reruns  landed  rightly rejected  wrongly rejected  waiting
    serial               1       3       0                 3                 0       11
    serial               1       1       3                 3                 0        8
    batches of 4         2       3       0                 2                 0       12
    batches of 4         2       1       4                 3                 0        7
    batches of 4         6       3       0                 2                 0       12
    batches of 4         6       1       4                 3                 0        7
    speculative          2       3       0                 3                 0       11
    speculative          2       1       4                 4                 0        6
    speculative          6       3       0                 3                 0       11
    speculative          6       1       6                 6                 0        2

    Builds and machine hours
    strategy      machines  reruns  builds  canceled  hours  wasted  = canceled  + split  + flaked  rerunning
    serial               1       3       4         0   4.0h    0.0h        0.0h     0.0h      0.0h       2.4h
    serial               1       1       7         0   4.0h    0.0h        0.0h     0.0h      0.0h       0.8h
    batches of 4         2       3       5         1   4.8h    1.6h        0.8h     0.8h      0.0h       3.4h
    batches of 4         2       1      11         2   5.2h    2.0h        0.8h     1.2h      0.0h       2.2h
    batches of 4         6       3       5         1   4.8h    1.6h        0.8h     0.8h      0.0h       3.4h
    batches of 4         6       1      12         2   5.5h    2.0h        0.8h     1.2h      0.0h       2.3h
    speculative          2       3       9         4   7.7h    3.1h        3.1h     0.0h      0.0h       4.3h
    speculative          2       1      15         5   7.7h    1.9h        1.9h     0.0h      0.0h       1.6h
    speculative          6       3      28        19  20.8h   13.9h       13.9h     0.0h      0.0h      11.7h
    speculative          6       1      33        19  16.0h    8.4h        8.4h     0.0h      0.0h       4.3h

    """)
}
