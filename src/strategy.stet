// The ways of testing, which differ only in the build that they ask for next.
import ./merge_queue { Build, Queue }

pub type Strategy =
  | serial       // one change at a time
  | speculative  // each change on top of those ahead of it, without waiting for their results

// Where the next build should end, or none if no build should start yet.
pub fn Strategy.next_end(self, queue: Queue) -> Size? {
  if not queue.can_start() { return none }

  match self {
    :serial => if queue.builds.is_empty() { queue.first_unbuilt() + 1 } else { none }
    :speculative => queue.first_unbuilt() + 1
  }
}
