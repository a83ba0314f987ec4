// The merge queue, whose rules hold whichever strategy drives it.
//
// A change's id counts those that arrived before it. Each time that it joins the queue it gets the
// next place in line, and changes are decided in the order of their places. Builds form a stack.
// Each adds the next few waiting changes to a base, which is the landed changes and those of every
// build below it that hasn't failed. Only the bottom build can decide anything, and by then its
// base is just what has landed.
import ./faults {
  are_good, count_faulty, count_faulty_among, fault_of, is_earlier, is_earliest_fault,
}
import ./pipeline { Fault, Course }
import ./stretches { Stretches }
import ./workload { Change }

pub type Machines = Int where it >= 1
pub type State = running | passed | failed

pub data Build {
  base: ProofOnly<List<Int>>,
  base_fault: Fault?,  // the earliest fault in the base
  added: ProofOnly<List<Int>>,
  first: Size,  // It adds the changes in the places first..end.
  end: Size,
  fault: Fault?,  // the earliest fault in the base or in the added changes
  started: Duration,
  course: Course,
  state: State = :running,
}

pub fn Build.is_failed_batch(self) -> Bool { @state is :failed and @end - @first > 1 }
pub fn Build.finishes(self) -> Duration { @started + @course.duration }

// Every change that the build tests.
pub spec fn Build.contents(self) -> [Int] { @base + @added }

spec fn Build.base_for_next(self) -> [Int] {
  if @state is :failed { @base } else { @contents() }
}

spec fn Build.is_stacked_on(self, below: Build) -> Bool {
  @first == below.end and @base == below.base_for_next() and not below.is_failed_batch()
}

pub type Queue {
  pub readonly machines: Machines,
  pub readonly changes: List<Change> = [],  // all that have arrived
  pub readonly line: List<Int> = [],        // the change in each place, decided or not
  pub readonly landed: List<Int> = [],
  pub readonly rightly_rejected: List<Int> = [],

  // These are in the order of their rejection, which pairs them off with `Returns.times`.
  pub readonly wrongly_rejected: Deque<Int> = Deque(),

  pub readonly first_waiting: Size = 0,         // the first place that isn't decided
  pub readonly builds: Deque<Build> = Deque(),  // bottom first
  pub readonly settled_builds: Int = 0,         // how many have left from the bottom
  pub readonly busy_machines: Size = 0,
  stretches: Stretches = Stretches(),  // to find the line's faults quickly
}
  // Running builds never outnumber machines.
  claim @builds.count(build => build.state is :running) == @busy_machines <= @machines

  // Each change is landed, rejected or waiting. It's only one of those, and only once.
  claim @first_waiting <= @line.size
  claim every id in @line { 0 <= id < @changes.size }
  claim @landed.size + @rejected().size + @waiting().size == @changes.size
  claim every id: Int {
    @landed.count_of(id) + @rejected().count_of(id) + @waiting().count_of(id)
      == Int(0 <= id < @changes.size)
  }

  // Each build adds some waiting changes, and begins where the one below it ends.
  claim every build in @builds { @first_waiting <= build.first < build.end <= @line.size }
  claim every build in @builds { build.added == @line[build.first..build.end] }
  claim if @builds.size > 0 {
    @builds[0].first == @first_waiting and @builds[0].base == @landed
  }
  claim every at in 1..@builds.size { @builds[at].is_stacked_on(@builds[at - 1]) }

  // No build contains a rejected change.
  claim every build in @builds {
    every id in build.contents() { not @rejected().has(id) }
  }

  // A build's fault is the earliest of those in its contents, so it has no other change's.
  claim every build in @builds { is_earliest_fault(build.fault, @changes, build.contents()) }
  claim every build in @builds { is_earliest_fault(build.base_fault, @changes, build.base) }
  claim every build in @builds { build.course.is_possible_with(build.fault) }

  // The stretches keep up with the line.
  claim @stretches.describe(@changes, @line)

  // A build ends as its course says, and can't pass if it adds a faulty change. So none of those
  // lands.
  claim every build in @builds {
    build.state is :running or (build.state is :passed) == build.course.passes()
  }
  claim every build in @builds {
    if build.course.passes() { are_good(@changes, build.added) }
  }
  claim are_good(@changes, @landed)

  // Just the faulty changes are rightly rejected.
  claim are_good(@changes, @wrongly_rejected.items())
  claim every id in @rightly_rejected { fault_of(@changes, id) is not none }
  claim @rightly_rejected.size + count_faulty_among(@changes, @waiting()) == count_faulty(@changes)

  // Until one comes back, changes are decided in the order that they arrived.
  claim @changes.size <= @line.size
  claim if @resubmissions() == 0 {
    every place, id in @line { id == place }
  }
  claim if @resubmissions() == 0 {
    @rightly_rejected.size == count_faulty(@changes[..@first_waiting])
  }

  // Neither a landing nor the rejection of a faulty change is ever undone.
  claim every method { (old @landed).is_prefix_of(@landed) }
  claim every method { (old @rightly_rejected).is_prefix_of(@rightly_rejected) }

  claim every method { (old @changes).is_prefix_of(@changes) }
  claim every method { lands_only_what_passed(old self, self) }
  claim every method { rejects_only_what_failed_alone(old self, self) }
  claim every method { loses_good_changes_only_to_flakes(old self, self) }

// Changes land only after a passing build of exactly the resulting set.
spec fn lands_only_what_passed(before: Queue, after: Queue) -> Bool {
  after.landed == before.landed
    or (before.builds.first() is some(build)
      and build.state is :passed
      and build.contents() == after.landed)
}

// A change is rejected only after a failing build of just the landed changes and itself.
spec fn rejects_only_what_failed_alone(before: Queue, after: Queue) -> Bool {
  every id in after.rejected() {
    before.rejected().has(id)
      or (before.line.get(before.first_waiting) == id
        and before.builds.first() is some(build)
        and build.state is :failed
        and build.contents() == before.landed + [id])
  }
}

// Nobody is blamed for another's fault.
spec fn loses_good_changes_only_to_flakes(before: Queue, after: Queue) -> Bool {
  every id in after.rejected() {
    before.rejected().has(id)
      or fault_of(after.changes, id) is not none
      or (before.builds.first() is some(build) and build.course.outcome is :flaked)
  }
}

pub spec fn Queue.rejected(self) -> [Int] { @rightly_rejected + @wrongly_rejected.items() }

// No build in the queue flakes, and no good change has ever been rejected.
pub spec fn Queue.is_free_of_flakes(self) -> Bool {
  (every build in @builds { build.course.outcome is not :flaked })
    and @wrongly_rejected.size == 0
    and @resubmissions() == 0
}

pub fn Queue.new(machines: Machines) -> Queue { Queue { machines } }

pub fn Queue.waiting(self) -> [Int] { @line[@first_waiting..] }

pub fn Queue.arrive(edit self, change: Change) {
  claim @changes == old @changes + [change]

  @stretches.add(@changes, @line, change.fault)
  @line.push(@changes.size)
  @changes.push(change)
}

// Brings back the wrongly rejected change that has been away longest.
pub fn Queue.resubmit(edit self) {
  require @wrongly_rejected.size > 0
  claim @waiting() == (old self).waiting() + [old @wrongly_rejected[0]]

  // It's in none of the builds so far, so it can only land by a new one.
  claim every build in @builds { not build.contents().has(old @wrongly_rejected[0]) }

  id = @wrongly_rejected[0]
  @stretches.add(@changes, @line, @changes[id].fault)
  @line.push(id)
  @wrongly_rejected.pop_front()
}

pub fn Queue.resubmissions(self) -> Int { @line.size - @changes.size }

// The place of the first waiting change that no build has added.
pub fn Queue.first_unbuilt(self) -> Size { @builds.last()?.end else @first_waiting }

// A failed batch is going to be split, so anything stacked on it would be thrown away.
pub fn Queue.can_start(self) -> Bool {
  is_blocked = @builds.last() is some(top) and top.is_failed_batch()
  @busy_machines < @machines and @first_unbuilt() < @line.size and not is_blocked
}

// What the next build would be stacked on.
pub spec fn Queue.next_base(self) -> [Int] {
  if @builds.last() is some(top) { top.base_for_next() } else { @landed }
}

// The earliest fault that the next build would contain, if it added the changes up to `end`.
// It's inline because it's called for every build, and the calls would slow a forecast by 2% to 5%.
pub inline fn Queue.next_fault(self, end: Size) -> Fault? {
  require @first_unbuilt() <= end <= @line.size
  claim is_earliest_fault(result, @changes, @next_base() + @line[@first_unbuilt()..end])

  in_base = @next_base_fault()
  added = @stretches.earliest_fault(@changes, @line, @first_unbuilt(), end)
  if is_earlier(added, in_base) { added } else { in_base }
}

// With no builds, the next base is the landed changes, which have no fault.
fn Queue.next_base_fault(self) -> Fault? {
  claim is_earliest_fault(result, @changes, @next_base())

  top = try @builds.last()
  if top.state is :failed { top.base_fault } else { top.fault }
}

// Stacks a build that adds the unbuilt changes up to `end`. `course` is how it's going to go.
pub fn Queue.start(edit self, end: Size, now: Duration, take course: Course) {
  require @can_start(), @first_unbuilt() < end <= @line.size
  proved require course.is_possible_with(@next_fault(end))

  proof are_not_rejected(self, @first_unbuilt(), end)
  fault = @next_fault(end)
  @builds.push_back(Build {
    base: proof_only(@next_base()),
    base_fault: @next_base_fault(),
    added: proof_only(@line[@first_unbuilt()..end]),
    first: @first_unbuilt(),
    end,
    fault,
    started: now,
    course,
  })

  @busy_machines += 1
}

// Ends a running build. If it failed, every build above it contains its changes and can never
// land, so those are discarded and returned, top first.
pub fn Queue.finish(edit self, position: Size) -> List<Build> {
  require position < @builds.size, @builds[position].state is :running

  @busy_machines -= 1
  if @builds[position].course.passes() {
    @builds[position].state = :passed
    return []
  }

  @builds[position].state = :failed
  prove @builds.count(build => build.state is :running) == @busy_machines
  discarded = split_off(edit @builds, position + 1)
  prove @builds.count(build => build.state is :running)
      + discarded.count(build => build.state is :running)
    == @busy_machines
  @busy_machines -= discarded.count(build => build.state is :running)
  discarded
}

// Removes and returns the builds from `position` up, top first.
fn split_off(edit builds: Deque<Build>, position: Size) -> List<Build> {
  require position <= builds.size
  claim identical(builds.items(), (old builds.items())[..position])
  claim identical(result, (old builds.items())[position..].reversed())
  claim result.count(build => build.state is :running)
      + builds.count(build => build.state is :running)
    == old builds.count(build => build.state is :running)

  var removed = List<Build>()
  removed.reserve(builds.size - position)
  while builds.size > position and builds.pop_back() is some(build) { removed.push(build) }

  removed
}

// If the bottom build has finished, acts on its result and returns it. A failed batch doesn't say
// which change is to blame, so its changes go on waiting.
pub fn Queue.settle(edit self) -> Build? {
  // A finished bottom build is always acted on.
  claim (result is not none) == (old @builds.size > 0 and old @builds[0].state is not :running)
  claim if result is some(build) and build.state is :passed { @landed == build.contents() }
  claim if result is some(build) and build.state is :failed and build.end == build.first + 1 {
    @rejected().has(@line[build.first])
  }

  if @builds.first()?.state == :running { return none }

  proof front_waits_once(self)
  build = try @builds.pop_front()
  @settled_builds += 1
  if build.state is :passed {
    for id in @line[build.first..build.end] { @landed.push(id) }
    @first_waiting = build.end
  } else if not build.is_failed_batch() {
    id = @line[build.first]
    proof keeps_out(@builds.items(), id, @builds.size)
    if @changes[id].fault is none {
      @wrongly_rejected.push_back(id)
    } else {
      @rightly_rejected.push(id)
    }

    @first_waiting = build.end
  }

  build
}

// A change that a stack neither adds nor has in its base is in none of its builds.
proof fn keeps_out(builds: [Build], id: Int, count: Int) {
  require 0 <= count <= builds.size
  require every build in builds { not build.added.has(id) }
  require if builds.size > 0 { not builds[0].base.has(id) }
  require every at in 1..builds.size { builds[at].is_stacked_on(builds[at - 1]) }
  claim every at in 0..count { not builds[at].contents().has(id) }

  if count > 0 { keeps_out(builds, id, count - 1) }
}

// No change in the places first..end is rejected.
proof fn are_not_rejected(queue: Queue, first: Int, end: Int) {
  require queue.first_waiting <= first <= end <= queue.line.size
  claim every id in queue.line[first..end] { not queue.rejected().has(id) }

  // Each is counted once among the waiting, which leaves no count for the rejected.
  prove every place in first..end { queue.rejected().count_of(queue.line[place]) == 0 }
}

// The first waiting change has no other place further back.
proof fn front_waits_once(queue: Queue) {
  claim every place in queue.first_waiting + 1..queue.line.size {
    queue.line[place] != queue.line[queue.first_waiting]
  }

  if queue.first_waiting < queue.line.size {
    id = queue.line[queue.first_waiting]
    behind = queue.line[queue.first_waiting + 1..]
    prove behind.count_of(id) == 0
  }
}
