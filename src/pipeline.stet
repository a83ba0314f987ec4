// The stages of a build, and its course through them. A run is always one run of one stage.
import json { Json }
import random

pub type Chance = F64 where 0.0 <= it <= 1.0, "must be a chance from 0 to 1"

// The upper limit keeps a stage's time well inside a Duration.
pub type Minutes = F64 where 0.0 < it <= 1e9, "must be above 0, and at most a billion"

pub data Stage is Json {
  name: Text = "",  // This is only a label for whoever reads the scenario.
  minutes: Minutes,
  spread_minutes: F64 = 0.0,   // A run takes up to this much less, or more.
  fault_chance: Chance = 0.0,  // that a change has a real fault which this stage catches
  flake_chance: Chance = 0.0,  // that one run of this stage fails for no reason
  can_rerun: Bool = true,
} where 0.0 <= spread_minutes < minutes, "spread_minutes must be at least 0, and below minutes"

// A real fault, given as the position of the first stage that catches it.
pub type Fault = Size

pub type Outcome = passed | found_fault | flaked

// How many times each stage of a build may run again after it fails.
pub type RerunLimit = Int where 0 <= it <= 10

// A second or later run of the stage at this position. Its times are from the start of the build.
pub data Rerun { stage: Size, starts: Duration, ends: Duration }

// How a whole build goes, from its first stage's first run to its end.
pub data Course { duration: Duration, outcome: Outcome, reruns: List<Rerun> = [] }

pub fn Course.passes(self) -> Bool { @outcome is :passed }

// The time that has gone on reruns, this long after the build started.
pub fn Course.time_rerunning(self, elapsed: Duration) -> Duration {
  var total = 0s
  for rerun in @reruns {
    if rerun.starts < elapsed { total += min(rerun.ends, elapsed) - rerun.starts }
  }

  total
}

// Whether a build with this fault could go this way. Any build can flake.
pub spec fn Course.is_possible_with(self, fault: Fault?) -> Bool {
  match @outcome {
    :passed => fault is none
    :found_fault => fault is not none
    :flaked => true
  }
}

pub spec fn can_flake(stages: [Stage]) -> Bool {
  any stage in stages { stage.flake_chance > 0.0 }
}

// No stage is rerun beyond its limit.
pub spec fn are_within_limit(reruns: [Rerun], stages: [Stage], limit: Int) -> Bool {
  every position, stage in stages {
    reruns.count(rerun => rerun.stage == position) <= if stage.can_rerun { limit } else { 0 }
  }
}

// A build takes the stages in turn, and stops at the end of the first one whose last run fails.
// `luck` and `attempt` decide the flakes and durations, which are new for each attempt.
pub fn draw_course(
  stages: [Stage],
  fault: Fault?,
  luck: u64,
  attempt: Int = 0,
  rerun_limit: RerunLimit = 0,
) -> Course {
  claim result.is_possible_with(fault)
  claim if result.outcome is :flaked { can_flake(stages) }
  claim are_within_limit(result.reruns, stages, rerun_limit)

  var rng = random.stream(luck, attempt), duration = 0s, reruns = List<Rerun>()
  for position, stage in stages {
    invariant every rerun in reruns { rerun.stage < position }

    var reruns_left: Int = if stage.can_rerun { rerun_limit } else { 0 }
    duration += stage.draw_duration(edit rng)
    while stage.draw_failure(fault == position, edit rng) is some(outcome) {
      invariant are_within_limit(reruns, stages, rerun_limit)
      invariant reruns_left >= 0
      invariant reruns.count(rerun => rerun.stage == position) + reruns_left
        == if stage.can_rerun { rerun_limit } else { 0 }

      if reruns_left == 0 { return Course { duration, outcome, reruns } }

      starts = duration
      duration += stage.draw_duration(edit rng)
      reruns.push(Rerun { stage: position, starts, ends: duration })
      reruns_left -= 1
    }
  }

  if fault is not none { panic("a fault belongs to one of the stages") }
  Course { duration, outcome: :passed, reruns }
}

// How one run of this stage fails, or none if it passes.
fn Stage.draw_failure(self, has_fault: Bool, edit rng: random.Rng) -> Outcome? {
  if has_fault { :found_fault } else if rng.chance(@flake_chance) { :flaked } else { none }
}

// If the minutes have up to six decimals, and are at most a million, this is exactly their time.
spec fn is_as_written(time: Duration, minutes: F64) -> Bool {
  every millionths in 1..=1_000_000_000_000 {
    if minutes == F64(millionths) / 1e6 { time == millionths * 60us }
  }
}

fn Stage.draw_duration(self, edit rng: random.Rng) -> Duration {
  claim if @spread_minutes == 0.0 { is_as_written(result, @minutes) }

  duration_of(@minutes + @spread_minutes * (2.0 * rng.float() - 1.0))
}

// A float may be just above or below the decimal that was written, so this takes the nearest tick.
fn duration_of(minutes: F64) -> Duration {
  claim is_as_written(result, minutes)

  // The timetable relies on this, to tell a discarded build from the one that replaces it.
  claim result >= 1us

  // With its spread, a run of a stage of a million minutes may take nearly two million.
  claim if 0.0 <= minutes <= 2e6 { (F64(result.micros()) - minutes * 60e6).abs() <= 1.0 }

  micros = (minutes * 60e6).round().to_int() else panic("a stage's minutes are in range")
  max(micros, 1) * 1us
}
