const steady: List<Stage> = [
  Stage { minutes: 2.0 },
  Stage { minutes: 10.0 },
  Stage { minutes: 0.5 },
]

fn many_runs(stages: [Stage]) -> List<Run> {
  List.filled_by(10_000, index => run(stages, none, 1, index))
}

test "a build stops at the stage that catches its fault" (luck: u64) {
  expect run(steady, none, luck) == Run { duration: 750s, outcome: :passed }
  expect run(steady, 0, luck) == Run { duration: 2m, outcome: :found_fault }
  expect run(steady, 1, luck) == Run { duration: 12m, outcome: :found_fault }
  expect run(steady, 2, luck) == Run { duration: 750s, outcome: :found_fault }
}

test "a flake stops a build before a later stage finds its fault" (luck: u64) {
  stages = [Stage { minutes: 2.0, flake_chance: 1.0 }, Stage { minutes: 10.0 }]
  expect run(stages, 1, luck) == Run { duration: 2m, outcome: :flaked }
}

test "each stage flakes at its own rate" {
  runs = many_runs([
    Stage { minutes: 1.0, flake_chance: 0.1 },
    Stage { minutes: 1.0, flake_chance: 0.5 },
  ])

  // The margins are four standard deviations.
  expect (runs.count(each => each.duration == 1m) - 1000).abs() < 120
  expect (runs.count(each => each.passes()) - 4500).abs() < 200
}

test "durations fill the spread evenly" {
  durations = many_runs([Stage { minutes: 10.0, spread_minutes: 4.0 }]).map(each => each.duration)
  expect durations.all(duration => 6m <= duration <= 14m)
  for from in [6m, 8m, 10m, 12m] {
    expect (durations.count(duration => from <= duration < from + 2m) - 2500).abs() < 175
  }
}

test "the shortest stage still takes time" {
  expect run([Stage { minutes: 1e-300 }], none, 1).duration == 1us
}
