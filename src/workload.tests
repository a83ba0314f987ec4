const office: Schedule = [Period { hours: 8, per_hour: 10.0 }, Period { hours: 16, per_hour: 0.0 }]
const steady: Schedule = [Period { per_hour: 5.0 }]

const two_stages: List<Stage> = [
  Stage { minutes: 1.0, fault_chance: 0.1 },
  Stage { minutes: 1.0, fault_chance: 0.5 },
]

// A count of random events is within four standard deviations of what's expected.
fn is_about(count: Int, expected: Int) -> Bool { (count - expected).abs() < 4 * expected.isqrt() }

test "changes arrive at each period's rate" {
  changes = invent(office, [], 100, 1)
  expect is_about(changes.size, 8000)
  expect changes.all(change => change.arrived / 1h % 24 < 8)
}

test "periods take turns, and the last is cut off when the days are over" {
  schedule: Schedule = [
    Period { hours: 2, per_hour: 1000.0 },
    Period { hours: 1, per_hour: 4000.0 },
    Period { hours: 4, per_hour: 2000.0 },
  ]
  cycle = [1000, 1000, 4000, 2000, 2000, 2000, 2000]

  changes = invent(schedule, [], 2, 1)
  expect changes.all(change => change.arrived < 48h)
  for hour in 0..48 {
    expect is_about(changes.count(change => change.arrived / 1h == hour), cycle[hour % 7])
  }
}

test "arrivals come in bursts and lulls" {
  changes = invent(steady, [], 100, 1)
  gaps = List.filled_by(changes.size - 1, id => changes[id + 1].arrived - changes[id].arrived)

  // Of 12,000 gaps, one in e is longer than the mean.
  expect is_about(gaps.count(gap => gap > 12m), 4415)
}

test "a fault belongs to the first stage that catches it" {
  changes = invent(steady, two_stages, 100, 1)
  expect is_about(changes.count(change => change.fault == 0), 1200)
  expect is_about(changes.count(change => change.fault == 1), 5400)
}

test "arrivals are in order, and stop when the days are over" (seed: Int, hours: Hours) {
  times = invent([Period { hours, per_hour: 2.0 }], [], 2, seed).map(change => change.arrived)
  expect times.is_sorted() and times.all(time => 0s <= time <= 48h)
}

test "the seed decides the changes" {
  expect invent(office, two_stages, 2, 7) == invent(office, two_stages, 2, 7)
  expect invent(office, two_stages, 2, 7) != invent(office, two_stages, 2, 8)
}

test "no two changes have the same luck or arrival time, even under neighboring seeds" {
  changes = [0, 1, 2].flat_map(seed => invent(steady, two_stages, 100, seed))
  expect Set.of(changes.map(change => change.luck)).size == changes.size
  expect Set.of(changes.map(change => change.arrived.micros())).size == changes.size
}

test "other stages leave the arrival times alone" {
  expect invent(office, two_stages, 2, 7).map(change => change.arrived)
    == invent(office, [], 2, 7).map(change => change.arrived)
}
