// Prints the reports in a task of its own, so that a stop with a time limit can get on with saving
// while a reader keeps them waiting.
import exec { Exec }
import io
import net { Net }
import system { Stdout }
import tasks
import ./grace { Work }
import ./log

// How long a report waits for its reader, unless a stop has less time than that.
const print_timeout = 5s

// The runtime gives the rest of a write that has begun this long, even after a cancel.
const torn_write_timeout = 2s

// If output was lost, the runtime says so as the program ends, and waits up to this long for room.
const last_message_timeout = 5s

// The runtime enlarges a pipe for a write that's longer than this.
const pipe_size = 65_536
const page_size = 4096

const lost_output_code: u8 = 101

const queue_changed = tasks.Notify.new()

// A report stays in the queue until it has been printed or dropped.
pub type Reports { queue: Deque<Text> = Deque(), is_closed: Bool = false }

fn Reports.push(edit self, take reports: Text) {
  @queue.push_back(reports)
  queue_changed.wake_all()
}

fn Reports.drop_first(edit self) {
  _ = @queue.pop_front()
  queue_changed.wake_all()
}

fn Reports.close(edit self) {
  @is_closed = true
  queue_changed.wake_all()
}

fn Reports.first(self) -> Text? { @queue.first() }

fn Reports.is_empty(self) -> Bool { @queue.is_empty() }

fn Reports.is_idle(self) -> Bool { @queue.is_empty() and not @is_closed }

pub shared port Unprinted = Reports { push, drop_first, close, first, is_empty, is_idle }

default Unprinted = Reports {}

// Prints what `work` gives to `print`, and returns its exit code.
pub fn run(work: fn() -> u8) -> u8 {
  (code, _) = tasks.all(() => end(work()), () => tasks.uncanceled(forever, print_queue))
  code
}

// A write that has begun can't be canceled in time, so an unread report ends the program here.
fn end(code: u8) -> u8 {
  is_read = flush()
  if not is_read { Log.line("couldn't print a report: nobody read it in time") }
  if grace.time_left(:printing) < last_message_timeout { log.close_stderr() }
  if not is_read {
    tasks.quit(if code == 0 { lost_output_code } else { code })
  }

  Unprinted.close()
  code
}

fn print_queue() {
  while queue_changed.wait_until(forever, () => not Unprinted.is_idle()) {
    _ = write(Unprinted.first() else return)
    Unprinted.drop_first()
  }
}

// Waits until the reports have been printed or dropped, except during a stop with a time limit.
pub fn print(reports: Str) {
  if reports.is_empty() { return }
  Unprinted.push(reports)
  tasks.uncanceled(
    forever,
    () => grace.give_way(
      () => true,
      () => {
        _ = queue_changed.wait_until(forever, () => Unprinted.is_empty())
      },
    ),
  )
}

// Waits for the reports so far. Returns false if the stop's time runs out first.
pub fn flush() -> Bool { flush_within(grace.time_left(:printing)) }

fn flush_within(limit: Duration) -> Bool {
  tasks.uncanceled(forever, () => queue_changed.wait_until(limit, () => Unprinted.is_empty()))
}

// For a stop's last reports, which are the only record of what they say. If they can't all be
// printed in time, they're logged in full, however late that makes it, unless nobody is reading the
// log.
pub fn print_or_log(reports: Str) {
  claim was_printed(reports) or log.write_whole(reports, _) called

  if print_in_time(reports) { return }

  // A report that's still being printed could split these, on a shared pipe or by logging its
  // failure.
  if not Unprinted.is_empty() and Exec.standard_stream(:output) is :ok(stream) {
    Net.close(stream)
    _ = flush_within(Work.printing.least)
  }

  log.write_whole(reports, grace.time_left(:logging))
}

// Prints these after the other reports. Returns false if they weren't all printed.
fn print_in_time(reports: Str) -> Bool {
  claim if result { was_printed(reports) }

  limit = min(grace.time_left(:printing), grace.time_left(:printing_losses))
  began = Clock.monotonic()
  if not flush_within(limit) { return false }
  left = max(limit - (Clock.monotonic() - began), Work.printing.least)
  if left > print_timeout + torn_write_timeout { return write(reports) }
  write_in_parts(reports, left, part => Stdout.write_unbuffered(part, 0) is :done)
}

spec fn was_printed(reports: Str) -> Bool {
  cut = head_size(reports)
  was_written(reports.bytes[..cut]) and was_written(reports.bytes[cut..])
}

spec fn was_written(bytes: [u8]) -> Bool {
  io.write_stdout(bytes) returned _ or Stdout.write_unbuffered(bytes, _) returned :done
}

// A reader that has gone or stalled mustn't keep later events from being saved. Returns false if
// the reports weren't all printed.
fn write(reports: Str) -> Bool {
  write_in_parts(reports, print_timeout, part => {
    io.write_stdout(part)
    true
  }) catch e {
    Log.line("couldn't print a report: {e}")
    false
  }
}

// A long write begins with one page by itself, which waits for the reader if the pipe is full.
// Otherwise the pipe would be enlarged, and reports that nobody reads would pass for printed.
fn write_in_parts<E>(reports: Str, limit: Duration, write_part: fn([u8]) -> Bool fails E) -> Bool
    fails E {
  cut = head_size(reports)
  tasks.uncanceled(
    limit,
    () => write_part(reports.bytes[..cut]) and write_part(reports.bytes[cut..]),
  )
}

fn head_size(reports: Str) -> Int {
  if reports.size > pipe_size { page_size } else { 0 }
}
