// The time limit on a stop, and how the second after it is shared out.
import tasks

// How long each kind of work may go on once the time has run out.
pub table Work   | overtime: Duration {
  starting_fills | 0s
  writing        | 300ms
}

// It has no end until a stop begins, or ever without `--grace`.
pub type Timer { end: MonotonicTime? = none }

fn Timer.start(edit self, end: MonotonicTime) { @end = end }

fn Timer.end_of(self, work: Work) -> MonotonicTime? { (try @end) + work.overtime }

pub shared port Countdown = Timer { start, end_of }

default Countdown = Timer {}

// Waits for the task to be canceled, and counts the limit from then.
pub fn start_at_cancel(limit: Duration?) {
  length = limit else return
  while tasks.sleep(forever) is :woke {}
  Countdown.start(Clock.monotonic() + length)
}

pub fn is_over(work: Work) -> Bool {
  Countdown.end_of(work) is some(end) and Clock.monotonic() >= end
}
