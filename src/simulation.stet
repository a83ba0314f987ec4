// Plays changes through a queue, by jumping from each arrival, return or finish to the next.
import ./faults { count_faulty }
import ./merge_queue { Machines, Queue }
import ./pipeline { RerunLimit, Stage, can_flake }
import ./returns { ResubmitWait, Returns }
import ./strategy { Planner, Strategy }
import ./timetable { Timetable }
import ./usage { Usage, fate_of_settled }
import ./workload { Change }

// All that's the same for every strategy. The changes are in their order of arrival.
pub data World {
  changes: List<Change>,
  stages: List<Stage>,
  ends: Duration,
  resubmit_wait: ResubmitWait? = none,  // With none, a wrongly rejected change never comes back.
}

pub data Forecast {
  times_to_land: List<Duration>,  // one for each landed change
  landed: Int,
  rightly_rejected: Int,
  wrongly_rejected: Int,  // that aren't back yet
  waiting: Int,
  resubmissions: Int = 0,
  oldest_wait: Duration?,  // of the changes that are still waiting
  usage: Usage,
}

spec fn Forecast.decided(self) -> Int { @landed + @rightly_rejected + @wrongly_rejected }

type Simulation {
  queue: Queue,
  planner: Planner,
  rerun_limit: RerunLimit,
  returns: Returns,
  timetable: Timetable = Timetable(),
  now: Duration = 0s,
  attempts: List<Int> = [],  // for each change, how many builds have had it as their last
  times_to_land: List<Duration> = [],
  usage: Usage = Usage(),
}
  claim @times_to_land.size == @queue.landed.size

  // The returns pair off with the wrongly rejected changes, unless those never come back.
  claim @returns.times.size == if @returns.wait is none { 0 } else { @queue.wrongly_rejected.size }

pub fn play(
  world: World,
  strategy: Strategy,
  machines: Machines,
  rerun_limit: RerunLimit = 0,
) -> Forecast {
  // No change is lost, or counted twice.
  claim if world.changes.all(change => change.arrived <= world.ends) {
    result.decided() + result.waiting == world.changes.size
  }

  // Just the faulty changes are rightly rejected, and all of them unless they're waiting.
  claim result.rightly_rejected <= count_faulty(world.changes)
  claim if world.changes.all(change => change.arrived <= world.ends) {
    count_faulty(world.changes) <= result.rightly_rejected + result.waiting
  }

  // If none came back, the decided changes are the first to have arrived.
  claim result.decided() <= world.changes.size
  claim if result.resubmissions == 0 {
    result.rightly_rejected == count_faulty(world.changes[..result.decided()])
  }

  // Nothing comes back unless the scenario says so.
  claim if world.resubmit_wait is none { result.resubmissions == 0 }

  // The percentiles cover as many changes as landed.
  claim result.times_to_land.size == result.landed

  // Without flakes, no good change is rejected.
  claim if not can_flake(world.stages) {
    result.wrongly_rejected == 0 and result.resubmissions == 0
  }

  var simulation = Simulation {
    queue: Queue(machines),
    planner: Planner(strategy),
    rerun_limit,
    returns: Returns(world.resubmit_wait),
  }

  while simulation.next_event(world) is some(time) and time <= world.ends {
    invariant simulation.queue.changes.is_prefix_of(world.changes)
    invariant if not can_flake(world.stages) { simulation.queue.is_free_of_flakes() }
    invariant if world.resubmit_wait is none {
      simulation.returns.wait is none and simulation.queue.resubmissions() == 0
    }

    simulation.now = time
    simulation.admit_arrivals(world)
    simulation.finish_builds()
    simulation.settle_builds()
    simulation.admit_returns()
    simulation.start_builds(world)
  }

  simulation.now = world.ends
  for build in simulation.queue.builds { simulation.usage.charge(:unsettled, build, world.ends) }
  simulation.forecast()
}

fn Simulation.next_event(self, world: World) -> Duration? {
  // The next arrival is never passed over.
  claim if world.changes.get(@queue.changes.size) is some(change) {
    result is some(time) and time <= change.arrived
  }

  arrival = world.changes.get(@queue.changes.size)?.arrived
  sooner(arrival, sooner(@returns.next_due(), @timetable.next_finish()))
}

fn sooner(time: Duration?, other: Duration?) -> Duration? {
  known = time else return other
  min(known, other else known)
}

fn Simulation.admit_arrivals(edit self, world: World) {
  claim if (old @queue.changes).is_prefix_of(world.changes) {
    @queue.changes.is_prefix_of(world.changes)
  }

  claim if (old @queue).is_free_of_flakes() { @queue.is_free_of_flakes() }

  while world.changes.get(@queue.changes.size) is some(change) and change.arrived <= @now {
    @queue.arrive(change)
    @attempts.push(0)
  }
}

// This goes from the bottom up, and a failure cuts the stack short as it goes.
fn Simulation.finish_builds(edit self) {
  claim if (old @queue).is_free_of_flakes() { @queue.is_free_of_flakes() }

  while @timetable.take_due(@queue, @now) is some(position) {
    for discarded in @queue.finish(position) { @usage.charge(:canceled, discarded, @now) }
    @timetable.drop_discarded(@queue)
  }
}

fn Simulation.settle_builds(edit self) {
  claim if (old @queue).is_free_of_flakes() { @queue.is_free_of_flakes() }

  while @queue.settle() is some(build) {
    invariant if (old @queue).is_free_of_flakes() { @queue.is_free_of_flakes() }

    fate = fate_of_settled(build)
    @planner.observe(build)
    @usage.charge(fate, build, @now)
    if fate is :flaked { @returns.schedule(failed: build.finishes(), rejected: @now) }
    record_landings(edit @times_to_land, @queue, @now)
  }
}

// Adds a time to land for each change that has just landed.
fn record_landings(edit times: List<Duration>, queue: Queue, now: Duration) {
  claim times.size == queue.landed.size

  for id in queue.landed[times.size..] { times.push(now - queue.changes[id].arrived) }
}

// A change's wait may be over before it's rejected, so this has to follow the settling of builds.
fn Simulation.admit_returns(edit self) {
  claim if (old @queue).is_free_of_flakes() { @queue.is_free_of_flakes() }
  claim if @returns.wait is none { @queue.resubmissions() == (old @queue).resubmissions() }

  while @returns.take_due(@now) { @queue.resubmit() }
}

fn Simulation.start_builds(edit self, world: World) {
  claim if not can_flake(world.stages) and (old @queue).is_free_of_flakes() {
    @queue.is_free_of_flakes()
  }

  while @planner.next_end(@queue) is some(end) {
    // Luck goes with the change, so that strategies meet the same flakes where they can. Its
    // attempts go on counting when it comes back, or it would meet the same flake again.
    last = @queue.line[end - 1]
    luck = @queue.changes[last].luck
    fault = @queue.next_fault(end)
    course = pipeline.draw_course(world.stages, fault, luck, @attempts[last], @rerun_limit)
    @attempts[last] += 1
    @queue.start(end, @now, course)
    @timetable.add_newest(@queue)
  }
}

fn Simulation.forecast(self) -> Forecast {
  // The forecast counts every change once.
  claim result.landed + result.rightly_rejected + result.wrongly_rejected + result.waiting
    == @queue.changes.size

  // The lowest id arrived first, though it may since have gone to the back of the line.
  oldest = @queue.waiting().min()
  Forecast {
    times_to_land: @times_to_land,
    landed: @queue.landed.size,
    rightly_rejected: @queue.rightly_rejected.size,
    wrongly_rejected: @queue.wrongly_rejected.size,
    waiting: @queue.waiting().size,
    resubmissions: @queue.resubmissions(),
    oldest_wait: oldest.map(id => @now - @queue.changes[id].arrived),
    usage: @usage,
  }
}
