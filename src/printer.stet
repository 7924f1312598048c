// Prints the reports in a task of its own, so that a stop with a time limit can get on with saving
// while a reader keeps them waiting.
import exec { Exec }
import io
import net { Net }
import system { Stdout }
import tasks
import ./grace
import ./log

const print_timeout = 5s

// The runtime gives the rest of a write that has begun this long, even after a cancel.
const torn_write_timeout = 2s

// If output was lost, the runtime says so as the program ends, and waits up to this long for room.
const last_message_timeout = 5s

// A reader that keeps up loses nothing, even if the worker itself is running late.
const shortest_wait = 50ms

// Once the time has run out, a stop's last reports wait this long for standard output. The log
// needs the rest, to show whether it's being read.
const last_print_wait = 150ms
const shortest_log_wait = 150ms

// The runtime enlarges a pipe for a write that's longer than this.
const pipe_size = 65_536
const page_size = 4096

const lost_output_code: u8 = 101

const queue_changed = tasks.Notify.new()

// A report stays in the queue until it has been printed or dropped.
pub type Reports { queue: Deque<Text> = Deque(), is_closed: Bool = false }

fn Reports.push(edit self, take reports: Text) {
  @queue.push_back(reports)
  queue_changed.wake_all()
}

fn Reports.drop_first(edit self) {
  _ = @queue.pop_front()
  queue_changed.wake_all()
}

fn Reports.close(edit self) {
  @is_closed = true
  queue_changed.wake_all()
}

fn Reports.first(self) -> Text? { @queue.first() }

fn Reports.is_empty(self) -> Bool { @queue.is_empty() }

fn Reports.is_idle(self) -> Bool { @queue.is_empty() and not @is_closed }

pub shared port Unprinted = Reports { push, drop_first, close, first, is_empty, is_idle }

default Unprinted = Reports {}

// Prints what `work` gives to `print`, and returns its exit code.
pub fn run(work: fn() -> u8) -> u8 {
  (code, _) = tasks.all(() => end(work()), () => tasks.uncanceled(forever, print_queue))
  code
}

// A write that has begun can't be canceled in time, so an unread report ends the program here.
fn end(code: u8) -> u8 {
  is_read = flush()
  if not is_read { Log.line("couldn't print a report: nobody read it in time") }
  if time_left() < last_message_timeout { log.close_stderr() }
  if not is_read {
    tasks.quit(if code == 0 { lost_output_code } else { code })
  }

  Unprinted.close()
  code
}

fn print_queue() {
  while queue_changed.wait_until(forever, () => not Unprinted.is_idle()) {
    _ = write(Unprinted.first() else return)
    Unprinted.drop_first()
  }
}

// Waits until the reports have been printed or dropped, except during a stop with a time limit.
pub fn print(reports: Str) {
  if reports.is_empty() { return }
  Unprinted.push(reports)
  tasks.uncanceled(
    forever,
    () => grace.give_way(
      () => true,
      () => {
        _ = queue_changed.wait_until(forever, () => Unprinted.is_empty())
      },
    ),
  )
}

// Waits for the reports so far. Returns false if the stop's time runs out first.
pub fn flush() -> Bool { flush_within(time_left()) }

fn flush_within(limit: Duration) -> Bool {
  tasks.uncanceled(forever, () => queue_changed.wait_until(limit, () => Unprinted.is_empty()))
}

// Prints a stop's last reports, after the others. Returns false if they weren't all printed.
pub fn print_last(reports: Str) -> Bool {
  claim if result { was_printed(reports) }

  limit = min(time_left(), max(grace.time_left(:writing), last_print_wait))
  began = Clock.monotonic()
  if not flush_within(limit) { return false }
  left = max(limit - (Clock.monotonic() - began), shortest_wait)
  if left > print_timeout + torn_write_timeout { return write(reports) }
  cut = head_size(reports)
  tasks.uncanceled(left, () => {
    Stdout.write_unbuffered(reports.bytes[..cut], 0) is :done
      and Stdout.write_unbuffered(reports.bytes[cut..], 0) is :done
  })
}

pub spec fn was_printed(reports: Str) -> Bool {
  cut = head_size(reports)
  was_written(reports.bytes[..cut]) and was_written(reports.bytes[cut..])
}

spec fn was_written(bytes: [u8]) -> Bool {
  io.write_stdout(bytes) returned _ or Stdout.write_unbuffered(bytes, _) returned :done
}

// A long write begins with one page by itself, which waits for the reader if the pipe is full.
// Otherwise the pipe would be enlarged, and reports that nobody reads would pass for printed.
fn head_size(reports: Str) -> Int {
  if reports.size > pipe_size { page_size } else { 0 }
}

// Logs a stop's last reports in full, however late that makes it, unless nobody is reading the log.
pub fn log_last(reports: Str) {
  claim log.write_whole(reports, _) called

  // A report that's still being printed could split these, on a shared pipe or by logging its
  // failure.
  if not Unprinted.is_empty() and Exec.standard_stream(:output) is :ok(stream) {
    Net.close(stream)
    _ = flush_within(shortest_wait)
  }

  log.write_whole(reports, max(grace.time_left(:logging), shortest_log_wait))
}

fn time_left() -> Duration { max(grace.time_left(:printing), shortest_wait) }

// A reader that has gone or stalled mustn't keep later events from being saved. Returns false if
// the reports weren't all printed.
fn write(reports: Str) -> Bool {
  cut = head_size(reports)
  tasks.uncanceled(print_timeout, () => {
    io.write_stdout(reports.bytes[..cut])
    io.write_stdout(reports.bytes[cut..])
  }) catch e {
    Log.line("couldn't print a report: {e}")
    return false
  }

  true
}
