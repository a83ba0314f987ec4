// When wrongly rejected changes come back.

// What starts a change's wait to come back.
pub type ResubmitFrom =
  | rejection
  | failure  // of the build that got it rejected

pub data ResubmitWait { length: Duration, from: ResubmitFrom }

fn ResubmitWait.ends(self, failed: Duration, rejected: Duration) -> Duration {
  match @from {
    :rejection => rejected + @length
    :failure => failed + @length
  }
}

// If there's a wait, `times` says when each change in `Queue.wrongly_rejected` is due back, in the
// same order. Otherwise it stays empty.
//
// That order is also soonest first, even if waits run from failures. A failure discards every build
// above it, so the next build to reject a change can't have started before that failure.
pub type Returns { pub readonly wait: ResubmitWait?, pub readonly times: Deque<Duration> = Deque() }

pub fn Returns.new(wait: ResubmitWait?) -> Returns { Returns { wait } }

pub fn Returns.next_due(self) -> Duration? { @times.first() }

// Takes note of the change that the queue has just wrongly rejected.
pub fn Returns.schedule(edit self, failed: Duration, rejected: Duration) {
  if @wait is some(wait) { @times.push_back(wait.ends(failed, rejected)) }
}

// Removes the next return if it's due by `now`, and says whether it did.
pub fn Returns.take_due(edit self, now: Duration) -> Bool {
  is_due = @next_due() is some(time) and time <= now
  if is_due { @times.pop_front() }
  is_due
}
