// Checks that whole forecasts, made from a scenario's text, follow the chances that it gives. The
// seeds are fixed, and each margin is four standard deviations.
import ./draft { Draft }
import ./report { Row }
import ./scenario
import ./strategy { BatchSize }

// Serial, batched and speculative, in that order, with four machines.
fn rows_for(draft: Draft, days: Int, seed: Int, batch_size: BatchSize = 4) -> List<Row> {
  team = scenario.parse(Draft { ..draft, machines: "[4]" }.json())
  scenario.compare(team.invent_world(days, seed), team.machines, batch_size, team.reruns)
}

// How many standard deviations a count is from what that many independent trials would give.
fn deviations(count: Int, trials: Int, chance: F64) -> F64 {
  (F64(count) - F64(trials) * chance) / (F64(trials) * chance * (1.0 - chance)).sqrt()
}

const two_stages =
  `[{"minutes": 4, "spread_minutes": 3, "fault_chance": 0.05, "flake_chance": 0.1},`
    + `{"minutes": 6, "spread_minutes": 3, "fault_chance": 0.1, "flake_chance": 0.2}]`

test "changes are rejected at the scenario's rates of faults and flakes" {
  draft = Draft { arrivals: `[{"per_hour": 4}]`, stages: two_stages }
  for row in rows_for(draft, days: 200, seed: each(1, 2, 3)) {
    forecast = row.forecast
    good = forecast.landed + forecast.wrongly_rejected
    decided = good + forecast.rightly_rejected
    expect decided > 18_000
    expect deviations(forecast.rightly_rejected, decided, 1.0 - 0.95 * 0.9).abs() < 4.0

    // Outside a batch, just one build decides each change.
    if row.strategy is not :batched(_) {
      expect deviations(forecast.wrongly_rejected, good, 1.0 - 0.9 * 0.8).abs() < 4.0
    }
  }
}

const coin_toss = `[{"minutes": 10, "flake_chance": 0.5}]`

test "a good change in a full batch of four is lost only to three flakes in a row" {
  // Changes come much faster than they're built, so the batches are full.
  draft = Draft { arrivals: `[{"per_hour": 40}]`, stages: coin_toss }
  forecast = rows_for(draft, days: 200, seed: each(1, 2, 3))[1].forecast
  batches = F64(forecast.landed + forecast.wrongly_rejected) / 4.0
  expect batches > 9000.0

  // A batch's changes share builds. The number that it loses has a mean of 4/8, and a variance of
  // 3/4.
  expect (F64(forecast.wrongly_rejected) - batches / 2.0).abs() < 4.0 * (batches * 0.75).sqrt()
}

// If changes shared their flakes, forecasts would differ by more than this. If seeds did, they'd
// differ by less.
test "wrong rejections vary from seed to seed as independent flakes would" {
  draft = Draft { arrivals: `[{"per_hour": 2}]`, stages: coin_toss }
  squares = List.filled_by(400, seed => {
    forecast = rows_for(draft, days: 2, seed: seed)[0].forecast
    deviations(forecast.wrongly_rejected, forecast.landed + forecast.wrongly_rejected, 0.5).powi(2)
  })

  // Each square has a mean of 1, and a variance of about 2.
  expect (squares.sum() - 400.0).abs() < 4.0 * 800.0.sqrt()
}

test "a good change comes back as often as all its stage's runs flake" {
  draft = Draft {
    arrivals: `[{"per_hour": 2}]`,
    stages: coin_toss,
    reruns: "[0, 1, 3]",
    resubmit_minutes: "30",
  }

  for row in rows_for(draft, days: 200, seed: each(1, 2, 3), batch_size: 1) {
    forecast = row.forecast
    rejections = forecast.resubmissions + forecast.wrongly_rejected
    chance = 0.5.powi(1 + (row.rerun_limit else 0))
    expect forecast.landed > 9000
    expect deviations(rejections, rejections + forecast.landed, chance).abs() < 4.0
  }
}
