// Tests the command itself, by running the real main on a simulated machine. The figures that it
// prints for each kind of scenario are tested in whole_reports/.
import server/scenarios { CommandResult, run_command, start_command }
import ./draft { Draft }

const readme: Str = embed "../README.md"
pub const example: Str = embed "../examples/team.json"

const team = `{"arrivals": [{"per_hour": 2}], "machines": [3], `
  + `"stages": [{"minutes": 20, "flake_chance": 0.1}]}`

fn with_tool(scene: fn()) {
  scenarios.run(main, autostart: false, files: [("team.json", team)], scene)
}

// The command's first word says where it reads the scenario, which is a file or "-".
pub fn expect_report(command: Str, draft: Draft, expected: Str) {
  (source, _) = command.cut(' ')
  with_tool(() => {
    if source != "-" { scenarios.write_file(source, draft.json()) }
    outcome = run_command(command, input: if source == "-" { draft.json() } else { "" })
    expect outcome == CommandResult { exit_code: 0, stdout: expected }
  })
}

fn expect_refusal_naming(word: Str, draft: Draft) {
  with_tool(() => {
    outcome = run_command("-", input: draft.json())
    expect outcome.exit_code == 2 and outcome.stdout == "" and outcome.stderr.contains(word)
  })
}

fn refusal(message: Str) -> CommandResult {
  CommandResult { exit_code: 2, stderr: "merge-forecast: {message}\n" }
}

test "the same input gives the same forecast, and another seed gives another" with scenarios {
  with_tool(() => {
    first = run_command("team.json --days 3")
    expect first.exit_code == 0 and first.stderr == ""
    expect run_command("- --days 3", input: team) == first
    expect run_command("team.json --days 3 --seed 2").stdout != first.stdout
  })
}

test "the example prints the README's report, with the README's defaults" with scenarios {
  with_tool(() => {
    output = run_command(each("-", "- --days 90 --batch-size 8 --seed 1"), input: example).stdout
    expect output == readme.split_text("```\n")[1]
  })
}

test "options set the days and the batch size" with scenarios {
  with_tool(() => {
    output = run_command("team.json --days 2 --batch-size 5").stdout
    expect output.contains(" in 2 days") and output.contains("batches of 5")
  })
}

test "with no arrivals, there are no percentiles" with scenarios {
  with_tool(() => {
    lines = run_command("-", input: team.replace(`"per_hour": 2`, `"per_hour": 0`)).stdout
      .lines()
      .map(line => line.words().list().join(" "))
    expect lines[0] == "0 changes in 90 days, 0 with a real fault"
    expect lines[4] == "serial 1 - - - - -"
  })
}

test "bad input is refused, with its reason" with scenarios {
  with_tool(() => {
    expect run_command("x") == refusal(`"x": no such file or folder`)
    expect run_command("missing.json") == refusal(`"missing.json": no such file or folder`)
    expect run_command("-", input: team.replace(`"flake_chance": 0.1`, `"flake_chance": 10`))
      == refusal(`"stages[0].flake_chance": must be a chance from 0 to 1`)
    expect run_command("-", input: "").exit_code == 2
    expect run_command("team.json --days 0").exit_code == 2
    expect run_command("team.json --batch-size 0").exit_code == 2
  })
}

test "a bad optional field is refused by name" with scenarios {
  expect_refusal_naming("reruns", Draft { reruns: each("[1, 11]", "[]") })
  expect_refusal_naming("resubmit_minutes", Draft { resubmit_minutes: "0" })
}

test "resubmit_from is refused by name if it's bad, or without resubmit_minutes" with scenarios {
  draft = each(
    Draft { resubmit_minutes: "60", resubmit_from: `"arrival"` },
    Draft { resubmit_from: `"failure"` },
    Draft { resubmit_from: `"rejection"` },
  )
  expect_refusal_naming("resubmit_from", draft)
}

test "a misspelled field is refused by name" with scenarios {
  expect_refusal_naming("flaky_chance", Draft { stages: `[{"minutes": 10, "flaky_chance": 0.1}]` })
}

test "a rate that would make over a billion changes is refused" with scenarios {
  expect_refusal_naming("billion", Draft { arrivals: `[{"per_hour": 500000}]` })
}

test "a damaged scenario gives a forecast or a refusal" (position: u16, new_byte: u8?)
    with scenarios {
  var damaged = copy team.bytes
  index = Int(position) % damaged.size
  if new_byte is some(byte) { damaged[index] = byte } else { damaged.truncate(index) }
  with_tool(() => {
    scenarios.write_file("damaged.json", damaged)
    outcome = run_command("damaged.json --days 1")
    expect outcome.exit_code == if outcome.stdout.is_empty() { 2 } else { 0 }
  })
}

test "lost output is reported" with scenarios {
  with_tool(() => {
    process = start_command("team.json --days 1")
    process.close_output()
    expect process.wait_for_exit(1m) == 3
  })
}
