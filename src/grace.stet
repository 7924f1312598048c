// The time limit on a stop, and how the second after it is shared out. Every wait in that second
// comes from the table here.
import tasks

const stop_began = tasks.Notify.new()

// Each kind of work may go on until `overtime` after the time has run out. These all count from
// that same instant, so they don't add up, and the last 0.2 s is left for the exit.
//
// Work that begins too late for that still gets `least`, so that a disk or a reader that keeps up
// loses nothing when the worker itself is running late. Those do add up, and so does the time for a
// log that has shown that it's being read, which log.stet allows.
pub table Work      | overtime: Duration | least: Duration {
  starting_fills    | 0s                 | 0s
  // A folder that takes longer to list needs the rest of the second to count.
  listing           | 200ms              | 200ms
  // Events, and fills that have begun.
  writing           | 300ms              | 0s
  // NOT SAVED reports then go to the log, which needs the rest to show whether it's being read.
  printing_losses   | 300ms              | 150ms
  // Putting a written file in place, the ledger and the index.
  finishing         | 500ms              | 0s
  // Looking at the folder, to account for what's left.
  reading           | 600ms              | 0s
  // The same, for each event that wasn't saved.
  reading_for_event | 600ms              | 100ms
  printing          | 700ms              | 50ms
  logging           | 800ms              | 150ms
}

// It has no end until a stop begins, or ever without `--grace`.
pub type Timer { end: MonotonicTime? = none }

fn Timer.start(edit self, end: MonotonicTime) {
  @end = end
  stop_began.wake_all()
}

fn Timer.end_of(self, work: Work) -> MonotonicTime? { (try @end) + work.overtime }

pub shared port Countdown = Timer { start, end_of }

default Countdown = Timer {}

// Waits for the task to be canceled, and counts the limit from then.
pub fn start_at_cancel(limit: Duration?) {
  length = limit else return
  while tasks.sleep(forever) is :woke {}
  Countdown.start(Clock.monotonic() + length)
}

fn is_counting() -> Bool { Countdown.end_of(:starting_fills) is not none }

pub fn time_left(work: Work) -> Duration {
  max((Countdown.end_of(work) else return forever) - Clock.monotonic(), work.least)
}

pub fn is_over(work: Work) -> Bool { time_left(work) == 0s }

// Runs `f` in spite of a stop, and only cancels it when there's no more time for the work.
pub fn allow<R, E>(work: Work, f: fn() -> R fails E) -> R fails E {
  tasks.uncanceled(forever, () => tasks.cancel_when(f, () => {
    if not stop_began.wait_until(forever, is_counting) { return }
    left = time_left(work)
    if left > 0s { _ = tasks.sleep(left) }
  }))
}

// Cancels `f` as soon as a stop with a time limit begins, if it's in the way then.
pub fn give_way<R, E>(is_in_the_way: concurrent nonblocking fn() -> Bool, f: fn() -> R fails E) -> R
    fails E {
  tasks.cancel_when(f, () => {
    _ = stop_began.wait_until(forever, () => is_counting() and is_in_the_way())
  })
}
