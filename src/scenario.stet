// What a team supplies, and the comparison that's made from it.
import json { Json }
import ./merge_queue { Machines }
import ./pipeline { RerunLimit, Stage }
import ./report { Row }
import ./returns { ResubmitFrom, ResubmitWait }
import ./simulation { World }
import ./strategy { BatchSize, Strategy }
import ./workload { Days, Schedule }

pub type Stages = List<Stage> where it.size > 0, "needs at least one stage"
pub type MachineCounts = List<Machines> where it.size > 0, "needs at least one count"
pub type RerunLimits = List<RerunLimit> where it.size > 0, "needs at least one limit"
pub type ResubmitMinutes = Int where 1 <= it <= 1_000_000_000

pub data Scenario {
  arrivals: Schedule,
  stages: Stages,
  machines: MachineCounts,
  reruns: RerunLimits? = none,
  resubmit_minutes: ResubmitMinutes? = none,
  resubmit_from: ResubmitFrom? = none,
}
  where resubmit_from is none or resubmit_minutes is not none,
    "resubmit_from needs resubmit_minutes"

Scenario is Json { null_is_none = false }

// This many changes would need about 100 GB, so a mistyped rate is refused before it fills memory.
const max_changes = 1e9

pub data TooManyChanges {}

TooManyChanges is Shown {
  fn text(self) -> LogLine {
    "the highest rate would make over a billion changes in that many days"
  }
}

// A misspelled name is an error, since skipping it would quietly set a chance to 0.
pub fn parse(source: [u8]) -> Scenario {
  json.decode_strict<Scenario>(source, accepts_non_finite: false)
}

pub fn Scenario.invent_world(self, days: Days, seed: Int) -> World {
  if @arrivals.any(period => period.per_hour * F64(days * 24) > max_changes) {
    fail TooManyChanges {}
  }

  World {
    changes: workload.invent(@arrivals, @stages, days, seed),
    stages: @stages,
    ends: days * 24h,
    resubmit_wait: @resubmit_wait(),
  }
}

fn Scenario.resubmit_wait(self) -> ResubmitWait? {
  minutes = try @resubmit_minutes
  ResubmitWait { length: minutes * 1m, from: @resubmit_from else :rejection }
}

// Serial testing can only use one machine, so it's played once.
pub fn compare(
  world: World,
  machine_counts: [Machines],
  batch_size: BatchSize,
  rerun_limits: RerunLimits? = none,
) -> List<Row> {
  claim result.size == (1 + 2 * machine_counts.size) * (rerun_limits?.size else 1)

  // Every strategy gets the same changes.
  claim every row in result {
    row.forecast == simulation.play(world, row.strategy, row.machines, row.rerun_limit else 0)
  }

  var rows = play_rows(world, :serial, 1, rerun_limits)
  for turn, chosen in [Strategy.batched(batch_size), :speculative] {
    for done, machines in machine_counts {
      invariant rows.size == (1 + turn * machine_counts.size + done) * (rerun_limits?.size else 1)

      rows.append(play_rows(world, chosen, machines, rerun_limits))
    }
  }

  rows
}

fn play_rows(
  world: World,
  strategy: Strategy,
  machines: Machines,
  rerun_limits: RerunLimits?,
) -> List<Row> {
  limits = rerun_limits
    else return [Row { strategy, machines, forecast: simulation.play(world, strategy, machines) }]

  limits.map(rerun_limit => Row {
    strategy,
    machines,
    rerun_limit,
    forecast: simulation.play(world, strategy, machines, rerun_limit),
  })
}
