// Checks the simulation against what has to be true of a forecast, with no model to compare it to.
import ./pipeline { RerunLimit, Stage }
import ./returns { ResubmitFrom, ResubmitWait }
import ./simulation { World }
import ./small_worlds { Few, small_world }
import ./strategy { Strategy }
import ./workload

test "without flakes, no good change is rejected" (
  seed: Int,
  pace: Few,
  has_spread: Bool,
  chosen: Strategy,
  machines: Few,
) {
  world = small_world(seed, pace, false, has_spread)
  expect simulation.play(world, chosen, machines).wrongly_rejected == 0
}

test "batches of one, and speculation on one machine, are serial testing" (seed: Int, pace: Few) {
  world = small_world(seed, pace, true, true)
  serial = simulation.play(world, :serial, 1)
  expect simulation.play(world, :batched(1), 4) == serial
  expect simulation.play(world, :speculative, 1) == serial
}

test "serial testing is the same whichever moment starts the wait" (
  seed: Int,
  pace: Few,
  has_spread: Bool,
  rerun_limit: RerunLimit,
  away: Few,
) {
  world = small_world(seed, pace, true, has_spread)
  forecasts = [ResubmitFrom.failure, :rejection].map(from => {
    resubmit_wait = ResubmitWait { length: away * 1m, from }
    simulation.play(World { ..world, resubmit_wait }, :serial, 1, rerun_limit)
  })

  expect forecasts[0] == forecasts[1]
}

test "serial testing waits as long as queueing theory says" {
  stages: List<Stage> = [Stage { minutes: 10.0 }]
  changes = workload.invent([workload.Period { per_hour: 3.0 }], stages, 1000, 1)
  times = simulation.play(World { changes, stages, ends: 1000 * 24h }, :serial, 1).times_to_land

  // An M/D/1 queue that's busy half the time adds half a build's time, on average.
  mean_minutes = times.sum(time => time.float_seconds()) / 60.0 / F64(times.size)
  expect (mean_minutes - 15.0).abs() < 0.3
}
