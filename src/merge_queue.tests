const passing = Course { duration: 10m, outcome: :passed }
const failing = Course { duration: 10m, outcome: :flaked }

fn queue_of(faults: [Fault?], machines: Machines) -> Queue {
  var queue = Queue(machines)
  for fault in faults { queue.arrive(Change { arrived: 0s, fault }) }
  queue
}

// One running build for each of as many good changes.
fn stack_of(courses: [Course]) -> Queue {
  var queue = queue_of(List<Fault?>.filled(courses.size, none), courses.size)
  for id, course in courses { queue.start(id + 1, 0s, course) }
  queue
}

fn Queue.all_rejected(self) -> List<Int> { @rightly_rejected + @wrongly_rejected.into_list() }

fn Queue.settle_all(edit self) {
  while @settle() is not none {}
}

test "a passing batch lands all its changes" {
  var queue = queue_of([none, none, none], 1)
  queue.start(2, 0s, passing)
  expect not queue.can_start() and queue.settle() is none
  expect queue.finish(0).is_empty()
  queue.settle_all()
  expect queue.landed == [0, 1] and queue.first_waiting == 2 and queue.can_start()
}

test "a failed batch rejects nobody, and nothing is stacked on it" {
  var queue = queue_of([none, 0, none], 2)
  queue.start(2, 0s, failing)
  _ = queue.finish(0)
  expect not queue.can_start()
  queue.settle_all()
  expect queue.landed == [] and queue.all_rejected() == [] and queue.first_unbuilt() == 0
}

test "a build that passes early waits for those below it" {
  var queue = stack_of([passing, passing])
  _ = queue.finish(1)
  expect queue.settle() is none and queue.busy_machines == 1
  _ = queue.finish(0)
  queue.settle_all()
  expect queue.landed == [0, 1]
}

test "a rejected change's builds are discarded, even one that passed" {
  var queue = stack_of([failing, passing, passing])
  _ = queue.finish(1)
  expect queue.finish(0).map(build => build.state) == [:running, :passed]
  queue.settle_all()
  expect queue.landed == [] and queue.all_rejected() == [0]
  expect queue.builds.is_empty() and queue.busy_machines == 0
}

test "a change that failed on top of a rejected one isn't blamed" {
  var queue = stack_of([failing, failing])
  _ = queue.finish(1)
  expect queue.settle() is none
  _ = queue.finish(0)
  queue.settle_all()
  expect queue.all_rejected() == [0] and queue.first_unbuilt() == 1
}

test "a build has the faults below it, except those of a change that has failed" {
  var queue = queue_of([2, 1, none, 0], 3)
  queue.start(1, 0s, failing)
  queue.start(2, 0s, failing)
  expect queue.next_fault(3) == 1 and queue.next_fault(4) == 0
  _ = queue.finish(1)
  expect queue.next_fault(3) == 2
}

test "good changes come back in the order of their rejection, behind those that are waiting" {
  var queue = queue_of([0, none, none, 1], 1)
  for end in 1..=3 {
    queue.start(end, 0s, failing)
    _ = queue.finish(0)
    queue.settle_all()
  }

  queue.resubmit()
  expect queue.waiting() == [3, 1] and queue.all_rejected() == [0, 2]
  expect queue.next_fault(5) == 1 and queue.resubmissions() == 1
}
