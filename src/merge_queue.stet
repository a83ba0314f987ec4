// The merge queue, whose rules hold whichever strategy drives it.
//
// A change's id is its place in the order of arrival, and changes are decided in that order. Builds
// form a stack. Each adds the next few waiting changes to a base, which is the landed changes and
// those of every build below it that hasn't failed. Only the bottom build can decide anything, and
// by then its base is just what has landed.
import ./pipeline { Fault, Run }
import ./workload { Change }

pub type Machines = Int where it >= 1
pub type State = running | passed | failed

pub data Build {
  base: ProofOnly<List<Int>>,
  base_fault: Fault?,  // the earliest fault in the base
  first: Size,         // It adds the changes first..end.
  end: Size,
  fault: Fault?,  // the earliest fault in the base or in the added changes
  started: Duration,
  run: Run,
  state: State = :running,
}

pub fn Build.is_failed_batch(self) -> Bool { @state is :failed and @end - @first > 1 }
pub fn Build.finishes(self) -> Duration { @started + @run.duration }

// Every change that the build tests.
pub spec fn Build.contents(self) -> [Int] { @base + range_list(@first, @end) }

spec fn Build.base_for_next(self) -> [Int] {
  if @state is :failed { @base } else { @contents() }
}

spec fn Build.is_stacked_on(self, below: Build) -> Bool {
  @first == below.end and @base == below.base_for_next() and not below.is_failed_batch()
}

pub type Queue {
  pub readonly machines: Machines,
  pub readonly changes: List<Change> = [],  // all that have arrived
  pub readonly landed: List<Int> = [],
  pub readonly rejected: List<Int> = [],
  pub readonly first_waiting: Size = 0,
  pub readonly builds: Deque<Build> = Deque(),  // bottom first
  pub readonly settled_builds: Int = 0,         // how many have left from the bottom
  pub readonly busy_machines: Size = 0,

  // A change's stretch is it and those just before it that have no earlier fault than it has.
  stretch_starts: List<Size> = [],
}
  // Running builds never outnumber machines.
  claim @builds.count(build => build.state is :running) == @busy_machines <= @machines

  // Each change is landed, rejected or waiting, and only one of those.
  claim @landed.size + @rejected.size == @first_waiting <= @changes.size
  claim every id in 0..@first_waiting { @landed.has(id) != @rejected.has(id) }
  claim every id in @landed { 0 <= id < @first_waiting }
  claim every id in @rejected { 0 <= id < @first_waiting }

  // Each build adds some waiting changes, and begins where the one below it ends.
  claim every build in @builds { @first_waiting <= build.first < build.end <= @changes.size }
  claim if @builds.size > 0 {
    @builds[0].first == @first_waiting and @builds[0].base == @landed
  }
  claim every at in 1..@builds.size { @builds[at].is_stacked_on(@builds[at - 1]) }

  // No build contains a rejected change.
  claim every build in @builds {
    every id in build.contents() { not @rejected.has(id) }
  }

  // A build's fault is the earliest of those in its contents, so it has no other change's.
  claim every build in @builds { is_earliest_fault(build.fault, @changes, build.contents()) }
  claim every build in @builds { is_earliest_fault(build.base_fault, @changes, build.base) }
  claim every build in @builds { build.run.is_possible_with(build.fault) }

  // Each change's stretch is recorded.
  claim @stretch_starts.size == @changes.size
  claim every id in 0..@changes.size { is_stretch(@changes, @stretch_starts[id], id) }

  // A build ends as its run says, and can't pass if it adds a faulty change. So none of those
  // lands.
  claim every build in @builds {
    build.state is :running or (build.state is :passed) == build.run.passes()
  }
  claim every build in @builds {
    if build.run.passes() { are_good(@changes, build.first, build.end) }
  }
  claim every id in @landed { @changes[id].fault is none }
  claim @rejected.count(id => @changes[id].fault is not none)
    == count_faulty(@changes[..@first_waiting])

  claim every method { (old @changes).is_prefix_of(@changes) }
  claim every method { lands_only_what_passed(old self, self) }
  claim every method { rejects_only_what_failed_alone(old self, self) }
  claim every method { loses_good_changes_only_to_flakes(old self, self) }

pub spec fn are_good(changes: [Change], first: Int, end: Int) -> Bool {
  every id in 0..changes.size {
    if first <= id < end { changes[id].fault is none }
  }
}

pub spec fn count_faulty(changes: [Change]) -> Int {
  changes.count(change => change.fault is not none)
}

// No change among `ids` has an earlier fault, and unless it's none, one of them has this one.
pub spec fn is_earliest_fault(fault: Fault?, changes: [Change], ids: [Int]) -> Bool {
  (every id in ids {
    0 <= id < changes.size and is_no_later(fault, changes[id].fault)
  }) and (fault is none or any id in ids { changes[id].fault == fault })
}

// A stretch goes back as far as it can, to just after an earlier fault.
spec fn is_stretch(changes: [Change], start: Int, id: Int) -> Bool {
  0 <= start <= id < changes.size
    and have_none_earlier(changes, start, id, changes[id].fault)
    and (start == 0 or not is_no_later(changes[id].fault, changes[start - 1].fault))
}

spec fn have_none_earlier(changes: [Change], first: Int, end: Int, fault: Fault?) -> Bool {
  every id in 0..changes.size {
    if first <= id < end { is_no_later(fault, changes[id].fault) }
  }
}

spec fn is_no_later(fault: Fault?, other: Fault?) -> Bool {
  other is not some(stage) or (fault is some(earliest) and earliest <= stage)
}

// Changes land only after a passing build of exactly the resulting set.
spec fn lands_only_what_passed(before: Queue, after: Queue) -> Bool {
  after.landed == before.landed
    or (before.builds.first() is some(build)
      and build.state is :passed
      and build.contents() == after.landed)
}

// A change is rejected only after a failing build of just the landed changes and itself.
spec fn rejects_only_what_failed_alone(before: Queue, after: Queue) -> Bool {
  id = before.first_waiting
  after.rejected == before.rejected
    or (after.rejected == before.rejected + [id]
      and before.builds.first() is some(build)
      and build.state is :failed
      and build.contents() == before.landed + [id])
}

// Nobody is blamed for another's fault.
spec fn loses_good_changes_only_to_flakes(before: Queue, after: Queue) -> Bool {
  every id in after.rejected {
    before.rejected.has(id)
      or after.changes[id].fault is not none
      or (before.builds.first() is some(build) and build.run.outcome is :flaked)
  }
}

// No build in the queue flakes, and no good change has been rejected.
pub spec fn Queue.is_free_of_flakes(self) -> Bool {
  (every build in @builds { build.run.outcome is not :flaked })
    and every id in @rejected { @changes[id].fault is not none }
}

pub fn Queue.new(machines: Machines) -> Queue { Queue { machines } }

pub fn Queue.arrive(edit self, change: Change) {
  claim @changes == old @changes + [change]

  var start = @changes.size
  while start > 0 and not is_earlier(@changes[start - 1].fault, change.fault) {
    invariant have_none_earlier(@changes, start, @changes.size, change.fault)

    start = @stretch_starts[start - 1]
  }

  @changes.push(change)
  @stretch_starts.push(start)
}

// Any fault is earlier than none.
fn is_earlier(fault: Fault?, other: Fault?) -> Bool {
  stage = fault else return false
  other_stage = other else return true
  stage < other_stage
}

// The oldest waiting change that no build has added.
pub fn Queue.first_unbuilt(self) -> Size { @builds.last()?.end else @first_waiting }

// A failed batch is going to be split, so anything stacked on it would be thrown away.
pub fn Queue.can_start(self) -> Bool {
  is_blocked = @builds.last() is some(top) and top.is_failed_batch()
  @busy_machines < @machines and @first_unbuilt() < @changes.size and not is_blocked
}

// What the next build would be stacked on.
pub spec fn Queue.next_base(self) -> [Int] {
  if @builds.last() is some(top) { top.base_for_next() } else { @landed }
}

// The earliest fault that the next build would contain, if it added the changes up to `end`.
pub fn Queue.next_fault(self, end: Size) -> Fault? {
  require end <= @changes.size
  claim if result is none { are_good(@changes, @first_unbuilt(), end) }
  claim is_earliest_fault(result, @changes, @next_base() + range_list(@first_unbuilt(), end))

  in_base = @next_base_fault()
  added = @fault_among(@first_unbuilt(), end)
  if is_earlier(added, in_base) { added } else { in_base }
}

// A large part of a batch may start many times, so this goes back a stretch at a time. Each has an
// earlier fault than the last, so there's at most one for each stage, and one with no fault.
fn Queue.fault_among(self, first: Size, end: Size) -> Fault? {
  require end <= @changes.size
  claim if result is none { are_good(@changes, first, end) }
  claim is_earliest_fault(result, @changes, range_list(first, end))

  var earliest: Fault? = none, start = end
  while start > first {
    invariant start <= end and have_none_earlier(@changes, start, end, earliest)
    invariant start == 0 or is_no_later(@changes[start - 1].fault, earliest)

    // The fault is that of one of the changes that were asked about.
    prove range_list(first, end)[start - 1 - first] == start - 1
    earliest = @changes[start - 1].fault
    start = @stretch_starts[start - 1]
  }

  earliest
}

// With no builds, the next base is the landed changes, which have no fault.
fn Queue.next_base_fault(self) -> Fault? {
  claim is_earliest_fault(result, @changes, @next_base())

  top = try @builds.last()
  if top.state is :failed { top.base_fault } else { top.fault }
}

// Stacks a build that adds the unbuilt changes up to `end`. `run` is how it's going to go.
pub fn Queue.start(edit self, end: Size, now: Duration, take run: Run) {
  require @can_start(), @first_unbuilt() < end <= @changes.size
  proved require run.is_possible_with(@next_fault(end))

  fault = @next_fault(end)
  @builds.push_back(Build {
    base: proof_only(@next_base()),
    base_fault: @next_base_fault(),
    first: @first_unbuilt(),
    end,
    fault,
    started: now,
    run,
  })

  @busy_machines += 1
}

// Ends a running build. If it failed, every build above it contains its changes and can never
// land, so those are discarded and returned, top first.
pub fn Queue.finish(edit self, position: Size) -> List<Build> {
  require position < @builds.size, @builds[position].state is :running

  @busy_machines -= 1
  if @builds[position].run.passes() {
    @builds[position].state = :passed
    return []
  }

  @builds[position].state = :failed
  discarded = split_off(edit @builds, position + 1)
  @busy_machines -= discarded.count(build => build.state is :running)
  discarded
}

// Removes and returns the builds from `position` up, top first.
fn split_off(edit builds: Deque<Build>, position: Size) -> List<Build> {
  require position <= builds.size
  claim identical(builds.items(), (old builds.items())[..position])
  claim identical(result, (old builds.items())[position..].reversed())

  var removed = List<Build>()
  removed.reserve(builds.size - position)
  while builds.size > position and builds.pop_back() is some(build) { removed.push(build) }

  removed
}

// If the bottom build has finished, acts on its result and returns it. A failed batch doesn't say
// which change is to blame, so its changes go on waiting.
pub fn Queue.settle(edit self) -> Build? {
  // A finished bottom build is always acted on.
  claim (result is not none) == (old @builds.size > 0 and old @builds[0].state is not :running)
  claim if result is some(build) and build.state is :passed { @landed == build.contents() }
  claim if result is some(build) and build.state is :failed and build.end == build.first + 1 {
    @rejected.has(build.first)
  }

  if @builds.first()?.state == :running { return none }

  build = try @builds.pop_front()
  @settled_builds += 1
  if build.state is :passed {
    for id in build.first..build.end { @landed.push(id) }
    @first_waiting = build.end
  } else if not build.is_failed_batch() {
    proof keeps_out(@builds.items(), build.first, @builds.size)
    @rejected.push(build.first)
    @first_waiting = build.end
  }

  build
}

// A change that's below a stack, and isn't in its base, is in none of its builds.
proof fn keeps_out(builds: [Build], id: Int, count: Int) {
  require 0 <= count <= builds.size
  require every build in builds { id < build.first }
  require if builds.size > 0 { not builds[0].base.has(id) }
  require every at in 1..builds.size { builds[at].is_stacked_on(builds[at - 1]) }
  claim every at in 0..count { not builds[at].contents().has(id) }

  if count > 0 { keeps_out(builds, id, count - 1) }
}
