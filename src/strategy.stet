// The ways of testing, which differ only in the build that they ask for next.
import ./merge_queue { Build, Queue }

pub type BatchSize = Int where it >= 1

pub type Strategy =
  | serial              // one change at a time
  | batched(BatchSize)  // one batch at a time, which is halved if it fails
  | speculative         // each change on top of those ahead, without waiting for their results

pub type Planner {
  strategy: Strategy,
  part_ends: List<Size> = [],  // where each undecided part of a split batch ends, nearest last
}

pub fn Planner.new(strategy: Strategy) -> Planner { Planner { strategy } }

// Where the next build should end, or none if no build should start yet.
pub fn Planner.next_end(self, queue: Queue) -> Size? {
  // Whenever changes are waiting and nothing is being built, a build starts.
  claim if queue.builds.is_empty() and queue.first_waiting < queue.line.size { result is not none }

  if not queue.can_start() { return none }

  first = queue.first_unbuilt()
  if @part_ends.last_where(end => end > first) is some(part_end) { return part_end }

  is_idle = queue.builds.is_empty()
  match @strategy {
    :serial if is_idle => first + 1
    :batched(size) if is_idle => first + min(size, queue.line.size - first)
    :serial | :batched(_) => none
    :speculative => first + 1
  }
}

// Takes note of a build that the queue has settled.
pub fn Planner.observe(edit self, settled: Build) {
  @part_ends.retain(end => end > settled.end)
  if settled.is_failed_batch() {
    @part_ends.push(settled.end)
    @part_ends.push((settled.first + settled.end) / 2)
  }
}
