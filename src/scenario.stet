// What a team supplies, and the comparison that's made from it.
import json { Json }
import ./merge_queue { Machines }
import ./pipeline { Stage }
import ./report { Row }
import ./simulation { World }
import ./strategy { BatchSize, Strategy }
import ./workload { Days, Schedule }

pub type Stages = List<Stage> where it.size > 0, "needs at least one stage"
pub type MachineCounts = List<Machines> where it.size > 0, "needs at least one count"

pub data Scenario is Json { arrivals: Schedule, stages: Stages, machines: MachineCounts }

// This many changes would need about 100 GB, so a mistyped rate is refused before it fills memory.
const max_changes = 1e9

pub data TooManyChanges {}

TooManyChanges is Shown {
  fn text(self) -> LogLine {
    "the highest rate would make over a billion changes in that many days"
  }
}

// A misspelled name is an error, since skipping it would quietly set a chance to 0.
pub fn parse(source: [u8]) -> Scenario {
  json.decode_strict<Scenario>(source, accepts_non_finite: false)
}

pub fn Scenario.invent_world(self, days: Days, seed: Int) -> World {
  if @arrivals.any(period => period.per_hour * F64(days * 24) > max_changes) {
    fail TooManyChanges {}
  }

  World {
    changes: workload.invent(@arrivals, @stages, days, seed),
    stages: @stages,
    ends: days * 24h,
  }
}

// Serial testing can only use one machine, so it's played once.
pub fn compare(world: World, machine_counts: [Machines], batch_size: BatchSize) -> List<Row> {
  claim result.size == 1 + 2 * machine_counts.size

  // Every strategy gets the same changes.
  claim every row in result {
    row.forecast == simulation.play(world, row.strategy, row.machines)
  }

  var rows: List<Row> = [play_row(world, :serial, 1)]
  for turn, chosen in [Strategy.batched(batch_size), :speculative] {
    invariant rows.size == 1 + turn * machine_counts.size

    for machines in machine_counts { rows.push(play_row(world, chosen, machines)) }
  }

  rows
}

fn play_row(world: World, strategy: Strategy, machines: Machines) -> Row {
  Row { strategy, machines, forecast: simulation.play(world, strategy, machines) }
}
