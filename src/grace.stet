// The time limit on a stop, and how the second after it is shared out.
import tasks

const stop_began = tasks.Notify.new()

// How long each kind of work may go on once the time has run out.
pub table Work   | overtime: Duration {
  starting_fills | 0s
  writing        | 300ms
  finishing      | 500ms
  reading        | 600ms
  printing       | 700ms
  logging        | 800ms
}

// It has no end until a stop begins, or ever without `--grace`.
pub type Timer { end: MonotonicTime? = none }

fn Timer.start(edit self, end: MonotonicTime) {
  @end = end
  stop_began.wake_all()
}

fn Timer.end_of(self, work: Work) -> MonotonicTime? { (try @end) + work.overtime }

pub shared port Countdown = Timer { start, end_of }

default Countdown = Timer {}

// Waits for the task to be canceled, and counts the limit from then.
pub fn start_at_cancel(limit: Duration?) {
  length = limit else return
  while tasks.sleep(forever) is :woke {}
  Countdown.start(Clock.monotonic() + length)
}

fn is_counting() -> Bool { Countdown.end_of(:starting_fills) is not none }

pub fn time_left(work: Work) -> Duration {
  max((Countdown.end_of(work) else return forever) - Clock.monotonic(), 0s)
}

pub fn is_over(work: Work) -> Bool { time_left(work) == 0s }

// Runs `f` in spite of a stop, and only cancels it when there's no more time for the work.
pub fn allow<R, E>(work: Work, f: fn() -> R fails E) -> R fails E {
  tasks.uncanceled(forever, () => tasks.cancel_when(f, () => {
    if not stop_began.wait_until(forever, is_counting) { return }
    left = time_left(work)
    if left > 0s { _ = tasks.sleep(left) }
  }))
}

// Cancels `f` as soon as a stop with a time limit begins, if it's in the way then.
pub fn give_way<R, E>(is_in_the_way: concurrent nonblocking fn() -> Bool, f: fn() -> R fails E) -> R
    fails E {
  tasks.cancel_when(f, () => {
    _ = stop_began.wait_until(forever, () => is_counting() and is_in_the_way())
  })
}
