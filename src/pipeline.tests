const steady: List<Stage> = [
  Stage { minutes: 2.0 },
  Stage { minutes: 10.0 },
  Stage { minutes: 0.5 },
]

fn many_courses(stages: [Stage], rerun_limit: RerunLimit = 0) -> List<Course> {
  List.filled_by(10_000, index => draw_course(stages, none, 1, index, rerun_limit))
}

test "a build stops at the stage that catches its fault" (luck: u64) {
  expect draw_course(steady, none, luck) == Course { duration: 750s, outcome: :passed }
  expect draw_course(steady, 0, luck) == Course { duration: 2m, outcome: :found_fault }
  expect draw_course(steady, 1, luck) == Course { duration: 12m, outcome: :found_fault }
  expect draw_course(steady, 2, luck) == Course { duration: 750s, outcome: :found_fault }
}

test "a flake stops a build before a later stage finds its fault" (luck: u64) {
  stages = [Stage { minutes: 2.0, flake_chance: 1.0 }, Stage { minutes: 10.0 }]
  expect draw_course(stages, 1, luck) == Course { duration: 2m, outcome: :flaked }
}

test "each stage flakes at its own rate" {
  courses = many_courses([
    Stage { minutes: 1.0, flake_chance: 0.1 },
    Stage { minutes: 1.0, flake_chance: 0.5 },
  ])

  // The margins are four standard deviations.
  expect (courses.count(each => each.duration == 1m) - 1000).abs() < 120
  expect (courses.count(each => each.passes()) - 4500).abs() < 200
}

test "durations fill the spread evenly" {
  durations =
    many_courses([Stage { minutes: 10.0, spread_minutes: 4.0 }]).map(each => each.duration)
  expect durations.all(duration => 6m <= duration <= 14m)
  for from in [6m, 8m, 10m, 12m] {
    expect (durations.count(duration => from <= duration < from + 2m) - 2500).abs() < 175
  }
}

test "the shortest stage still takes time" {
  expect draw_course([Stage { minutes: 1e-300 }], none, 1).duration == 1us
}

test "a real fault uses all of its stage's reruns" (luck: u64, rerun_limit: RerunLimit) {
  expect draw_course(steady, 1, luck, 0, rerun_limit) == Course {
    duration: 12m + rerun_limit * 10m,
    outcome: :found_fault,
    reruns: List.filled_by(rerun_limit, turn => Rerun {
      stage: 1,
      starts: 12m + turn * 10m,
      ends: 22m + turn * 10m,
    }),
  }
}

test "a build that passes without reruns is the same with them" (luck: u64, limit: RerunLimit) {
  stages = List.filled(3, Stage { minutes: 5.0, spread_minutes: 4.0, flake_chance: 0.1 })
  plain = draw_course(stages, none, luck)
  if plain.passes() { expect draw_course(stages, none, luck, 0, limit) == plain }
}

test "a stage that can't be rerun fails at its first run" (luck: u64, limit: RerunLimit) {
  stages = [Stage { minutes: 2.0, flake_chance: 1.0, can_rerun: false }]
  expect draw_course(stages, none, luck, 0, limit) == Course { duration: 2m, outcome: :flaked }
  expect draw_course(stages, 0, luck, 0, limit) == Course { duration: 2m, outcome: :found_fault }
}

test "each stage has the full limit, and each run its own flake" {
  courses = many_courses(List.filled(2, Stage { minutes: 1.0, flake_chance: 0.5 }), 2)
  expect courses.map(each => each.reruns.size).max() == 4

  // A stage passes 7 times in 8. The margin is four standard deviations.
  expect (courses.count(each => each.passes()) - 7656).abs() < 170
}

test "each run of a stage has its own time" {
  stages = [Stage { minutes: 10.0, spread_minutes: 4.0 }]
  reruns = draw_course(stages, 0, 1, 0, 10).reruns
  times = reruns.map(rerun => rerun.ends - rerun.starts) + [reruns[0].starts]
  expect times.all(time => 6m <= time <= 14m)
  expect Set.of(times.map(time => time.micros())).size == 11
}
