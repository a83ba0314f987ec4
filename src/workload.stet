// Invents the changes that every strategy is given.
import json { Json }
import random
import ./pipeline { Fault, Stage }

// The upper limits keep every time well inside a Duration.
pub type Days = Int where 1 <= it <= 1_000_000
pub type Hours = Int where 1 <= it <= 24_000_000

pub type Rate = F64 where 0.0 <= it, "can't be negative"

// A span of time in which changes arrive at random, at a steady average rate.
pub data Period is Json { hours: Hours = 24, per_hour: Rate }

// The periods follow one another, and then repeat.
pub type Schedule = List<Period> where it.size > 0, "needs at least one period"

// Here and everywhere else, a time is a Duration since the simulation began.
pub data Change {
  arrived: Duration,
  fault: Fault? = none,
  luck: u64 = 0,  // seeds the flakes and durations of the builds that end with this change
}

// Returns the changes in the order that they arrive.
pub fn invent(schedule: Schedule, stages: [Stage], days: Days, seed: Int) -> List<Change> {
  // With separate generators, an edit to the stages leaves the arrival times alone.
  var arrival_rng = random.stream(seed, 0)
  times = arrival_times(schedule, days, edit arrival_rng)

  List.filled_by(times.size, id => {
    var rng = random.stream(seed, id + 1)
    luck = rng.next()
    Change { arrived: times[id], fault: draw_fault(stages, edit rng), luck }
  })
}

fn draw_fault(stages: [Stage], edit rng: random.Rng) -> Fault? {
  for position, stage in stages {
    if rng.chance(stage.fault_chance) { return position }
  }

  none
}

// A Poisson process has no memory, so it can start afresh in each period.
fn arrival_times(schedule: Schedule, days: Days, edit rng: random.Rng) -> List<Duration> {
  last_hour = days * 24
  var times = List<Duration>(), hour = 0, turn = 0
  while hour < last_hour {
    period = schedule[turn % schedule.size]
    hours = min(period.hours, last_hour - hour)
    var offset = hours_to_next(period.per_hour, edit rng)
    while offset < F64(hours) {
      since = Duration.from_float_seconds(offset * 3600.0) else panic("a period fits a Duration")
      times.push(hour * 1h + since)
      offset += hours_to_next(period.per_hour, edit rng)
    }

    hour += hours
    turn += 1
  }

  times
}

fn hours_to_next(per_hour: Rate, edit rng: random.Rng) -> F64 {
  if per_hour == 0.0 { F64.infinity() } else { -(1.0 - rng.float()).ln() / per_hour }
}
