// When a queue's running builds finish, so that finding the next doesn't mean looking at them all.
import ./merge_queue { Queue }

// A build's number is its position plus the settled builds, so it stays the same as the stack
// sinks.
type Entry { finishes: Duration, number: Int, started: Duration }

// Builds that finish together do so from the bottom up.
fn is_sooner(a: Entry, b: Entry) -> Bool { (a.finishes, a.number) < (b.finishes, b.number) }

// A build that has replaced a discarded one started later than it did.
fn Entry.is_discarded(self, queue: Queue) -> Bool {
  queue.builds.get(@number - queue.settled_builds)?.started != @started
}

// A discarded build's entry may linger, but never as the soonest.
pub type Timetable { entries: Heap<Entry> }

pub fn Timetable.new() -> Timetable { Timetable { entries: Heap() } }

pub fn Timetable.next_finish(self) -> Duration? { @entries.peek()?.finishes }

// Takes note of the build that the queue has just started.
pub fn Timetable.add_newest(edit self, queue: Queue) {
  position = queue.builds.size - 1
  build = queue.builds[position]
  number = queue.settled_builds + position
  @entries.push(Entry { finishes: build.finishes(), number, started: build.started }, is_sooner)
}

// Removes the next build if it finishes by `now`, and returns its position in the queue.
pub fn Timetable.take_due(edit self, queue: Queue, now: Duration) -> Size? {
  if try @next_finish() > now { return none }

  entry = try @entries.pop(is_sooner)
  entry.number - queue.settled_builds
}

// This has to follow each build's finish.
pub fn Timetable.drop_discarded(edit self, queue: Queue) {
  // A sweep is only worth its time once most of the entries would go.
  if @entries.size > 2 * queue.busy_machines {
    @entries.retain(entry => not entry.is_discarded(queue), is_sooner)
  }

  while @entries.peek() is some(entry) and entry.is_discarded(queue) { @entries.pop(is_sooner) }
}
