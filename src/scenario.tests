import random
import ./draft { Draft }
import ./workload { Period }

const smallest: Text = Draft {}.json()

// Where the scenario is refused, or none if it's accepted.
fn refused_at(draft: Draft) -> Text? {
  _ = parse(draft.json()) catch e { return e.path }
  none
}

test "there's at least one period, and each has a rate and a length" {
  expect refused_at(Draft { arrivals: `[{"per_hour": 0}]` }) is none
  expect refused_at(Draft { arrivals: `[{"per_hour": -1}]` }) == "arrivals[0].per_hour"
  expect refused_at(Draft { arrivals: `[{"per_hour": "Infinity"}]` }) == "arrivals[0].per_hour"
  expect refused_at(Draft { arrivals: `[{"per_hour": 2, "hours": 0}]` }) == "arrivals[0].hours"
  expect refused_at(Draft { arrivals: "[]" }) == "arrivals"
}

// Its one stage takes 9 minutes, and has this other field.
fn stage_with(field: Str) -> Draft { Draft { stages: `[{"minutes": 9, ` + field + `}]` } }

test "there's at least one stage, and each of its fields is checked" {
  expect refused_at(Draft { stages: "[]" }) == "stages"
  expect refused_at(Draft { stages: `[{"minutes": 0}]` }) == "stages[0].minutes"
  expect refused_at(stage_with(`"spread_minutes": 9`)) == "stages[0]"
  expect refused_at(stage_with(`"spread_minutes": -1`)) == "stages[0]"
  expect refused_at(stage_with(`"fault_chance": 5`)) == "stages[0].fault_chance"
  expect refused_at(stage_with(`"flake_chance": -0.1`)) == "stages[0].flake_chance"
  expect refused_at(stage_with(`"flaky_chance": 0.1`)) == "stages[0].flaky_chance"
  expect refused_at(stage_with(`"can_rerun": ` + each("0", `"no"`, "null")))
    == "stages[0].can_rerun"
}

test "there's at least one machine count, and none is 0" {
  expect refused_at(Draft { machines: "[3, 0]" }) == "machines[1]"
  expect refused_at(Draft { machines: "[]" }) == "machines"
}

test "reruns lists whole numbers from 0 to 10" {
  expect refused_at(Draft { reruns: "[10, 0, 0]" }) is none
  expect refused_at(Draft { reruns: each("[]", "2", "null") }) == "reruns"
  expect refused_at(Draft { reruns: each("[-1]", "[11]", "[1.5]", `["1"]`) }) == "reruns[0]"
}

test "resubmit_minutes is a whole number from 1 to a billion" {
  expect refused_at(Draft { resubmit_minutes: each("1", "1000000000") }) is none
  bad = each("0", "1000000001", "1.5", `"1"`, "null")
  expect refused_at(Draft { resubmit_minutes: bad }) == "resubmit_minutes"
}

test "resubmit_from is one of two words" {
  good = each(`"rejection"`, `"failure"`)
  expect refused_at(Draft { resubmit_minutes: "60", resubmit_from: good }) is none
  bad = each(
    `"Failure"`,
    `""`,
    "null",
    "1",
    "true",
    `["failure"]`,
    `{"failure": null}`,
    `{"failure": []}`,
  )
  expect refused_at(Draft { resubmit_minutes: "60", resubmit_from: bad }) == "resubmit_from"
}

expect parse(Draft { arrivals: `[{"per_hour": 1e300}]` }.json())
  .invent_world(1, 1) fails TooManyChanges {}

// The first period fills both days, so the second counts toward the limit but makes no changes.
fn world_with_peak(per_hour: Int) -> World {
  arrivals: Schedule = [Period { hours: 48, per_hour: 0.0 }, Period { per_hour: F64(per_hour) }]
  Scenario { ..parse(smallest), arrivals }.invent_world(2, 1)
}

expect world_with_peak(1_000_000_000 / 48) succeeds
expect world_with_peak(1_000_000_000 / 48 + 1) fails TooManyChanges {}

test "what's left out has the README's default" {
  team = parse(smallest)
  expect team.arrivals == [Period { hours: 24, per_hour: 2.0 }]
  expect team.stages
    == [Stage { minutes: 9.0, spread_minutes: 0.0, fault_chance: 0.0, flake_chance: 0.0 }]
  expect team.stages[0].can_rerun and team.reruns is none and team.resubmit_minutes is none
  expect team.invent_world(1, 1).resubmit_wait is none
  expect Scenario { ..team, resubmit_minutes: 60 }.invent_world(1, 1).resubmit_wait
    == ResubmitWait { length: 1h, from: :rejection }
}

// Reads a stage with these minutes, and has a fault fail it three times.
fn expect_each_run_takes(minutes: Str, time: Duration) {
  stages = parse(Draft { stages: `[{"minutes": ` + minutes + `}]` }.json()).stages
  course = pipeline.draw_course(stages, fault: 0, luck: 1, rerun_limit: 2)
  expect (minutes, course.duration) == (minutes, 3 * time)
  expect course.reruns.map(rerun => (rerun.starts, rerun.ends))
    == [(time, 2 * time), (2 * time, 3 * time)]
}

test "a stage with no spread takes exactly the minutes that were written" (seed: Int) {
  var rng = random.new(seed)
  for whole_digits in 0..=6 {
    for decimals in 1..=6 {
      scale = 10.pow(decimals)
      digits = 1 + rng.below(10.pow(whole_digits) * scale)
      time = digits * (1m / scale)
      expect_each_run_takes("{digits / scale}.{(digits % scale).zero_pad(decimals)}", time)
      expect_each_run_takes("{digits}e-{decimals}", time)
    }
  }
}

test "the ends of the range of exact times are exact" {
  expect_each_run_takes("0.000001", 60us)
  expect_each_run_takes("999999.999999", 1_000_000m - 60us)
  expect_each_run_takes("1000000.000000", 1_000_000m)
}

test "whole minutes are exact up to the longest stage" (seed: Int) {
  var rng = random.new(seed)
  minutes = each(1 + rng.below(1_000_000_000), 999_999_999, 1_000_000_000)
  expect_each_run_takes("{minutes}", minutes * 1m)
}

test "reruns and returns leave the invented changes alone" (seed: Int) {
  plain = Draft { stages: `[{"minutes": 9, "fault_chance": 0.3}]` }
  edited = Draft {
    stages: `[{"minutes": 9, "fault_chance": 0.3, "can_rerun": false}]`,
    reruns: "[2]",
    resubmit_minutes: "60",
    resubmit_from: each(none, `"failure"`),
  }

  expect parse(edited.json()).invent_world(2, seed).changes
    == parse(plain.json()).invent_world(2, seed).changes
}

test "each strategy is played on each machine count, with all the changes" (seed: Int) {
  team = parse(smallest)
  world = team.invent_world(2, seed)
  rows = compare(world, team.machines, 4)
  expect rows.map(row => row.strategy)
    == [:serial, :batched(4), :batched(4), :speculative, :speculative]
  expect rows.map(row => row.machines) == [1, 3, 5, 3, 5]
  expect rows.all(row => row.forecast.landed + row.forecast.waiting == world.changes.size)
}

test "a build that's too long for the clock is still running at the end" {
  stages = List.filled(400, Stage { minutes: 1e9 })
  team = Scenario { arrivals: [Period { per_hour: 1e-5 }], stages, machines: [3] }
  world = team.invent_world(1_000_000, 1)
  waited = world.ends - world.changes[0].arrived
  for row in compare(world, team.machines, 4) {
    expect row.forecast.waiting == world.changes.size and row.forecast.oldest_wait == waited
  }
}

test "the most machines and the largest batches act as just enough would" (seed: Int) {
  draft = Draft { stages: `[{"minutes": 90, "fault_chance": 0.1, "flake_chance": 0.1}]` }
  team = parse(draft.json())
  world = team.invent_world(1, seed)
  enough = max(world.changes.size, 1)
  expect compare(world, [Int.max_value()], Int.max_value()).map(row => row.forecast)
    == compare(world, [enough], enough).map(row => row.forecast)
}

test "each row has the forecast for its own strategy and machines" {
  // Five changes arrive together, and a build takes 10 minutes.
  world = World {
    changes: List.filled(5, workload.Change { arrived: 0s }),
    stages: [Stage { minutes: 10.0 }],
    ends: 1h,
  }

  expect compare(world, [2, 3], 4).map(row => row.forecast.times_to_land) == [
    [10m, 20m, 30m, 40m, 50m],
    [10m, 10m, 10m, 10m, 20m],
    [10m, 10m, 10m, 10m, 20m],
    [10m, 10m, 20m, 20m, 30m],
    [10m, 10m, 10m, 20m, 20m],
  ]
}
