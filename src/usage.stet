// Where the machines' time went.
import ./merge_queue { Build }

// What came of a build. It was wasted if it neither landed a change nor rejected a faulty one.
pub table Fate | is_wasted: Bool {
  landed       | false
  caught       | false  // It rejected a faulty change.
  flaked       | true   // It rejected a good change.
  split        | true   // It was a batch that failed.
  canceled     | true   // It was discarded, running or finished, since a build below it failed.
  unsettled    | false  // The simulation ended first.
}

pub fn fate_of_settled(build: Build) -> Fate {
  if build.state is :passed { return :landed }
  if build.is_failed_batch() { return :split }
  if build.fault is none { :flaked } else { :caught }
}

// The time of many machines can add up to more than a Duration holds.
type Total { builds: Int = 0, micros: i128 = 0 }

pub type Usage { by_fate: List<Total>, rerunning_micros: i128 = 0 }

pub fn Usage.new() -> Usage { Usage { by_fate: List.filled(Fate.all.size, Total {}) } }

// A build that's still running is charged only for the time up to now.
pub fn Usage.charge(edit self, fate: Fate, build: Build, now: Duration) {
  time = if build.state is :running { now - build.started } else { build.course.duration }
  edit total = @by_fate[Int(fate)]
  total.builds += 1
  total.micros += time.micros()
  @rerunning_micros += build.course.time_rerunning(time).micros()
}

pub fn Usage.builds(self, fate: Fate) -> Int { @by_fate[Int(fate)].builds }
pub fn Usage.hours(self, fate: Fate) -> F64 { F64(@by_fate[Int(fate)].micros) / 3600e6 }

pub fn Usage.total_builds(self) -> Int { Fate.all.sum(fate => @builds(fate)) }
pub fn Usage.total_hours(self) -> F64 { Fate.all.sum(fate => @hours(fate)) }

// These are part of the total, whatever came of their builds.
pub fn Usage.rerunning_hours(self) -> F64 { F64(@rerunning_micros) / 3600e6 }

pub fn Usage.wasted_hours(self) -> F64 {
  Fate.all.filter(fate => fate.is_wasted).sum(fate => @hours(fate))
}
