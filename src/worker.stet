// The tasks: one for each logger, so that none waits for another, and one that saves events.
import backoff
import io
import tasks
import ./archive
import ./collector { Collector }
import ./config { Link, Options }
import ./event { Event }
import ./protocol
import ./report
import ./timeline { Margins }

// The pauses between tries stay short, because a logger goes on overwriting while it's out of
// reach.
const first_retry_delay = 100ms
const longest_retry_delay = 2s

const print_timeout = 5s

const trigger_heard = tasks.Notify.new()

shared port State = Collector { next_request, has_backlog, receive, close_finished, close_all }

// Collects events until the task is canceled, and then saves the open ones as they stand.
pub fn run(links: [Link], folder: Path, options: Options) {
  margins = Margins { before: options.before, after: options.after }
  with State = Collector.new(links.map(link => link.logger), margins, options.patience) {
    _ = tasks.all(
      () => save_events(folder, options.poll),
      () => tasks.each_index(links.size, at => follow(at, links[at], options)),
    )

    save(folder, State.close_all())
  }
}

// Each try asks afresh what's most urgent, since a trigger may have come in the meantime.
fn follow(at: Int, link: Link, options: Options) {
  name = link.logger.name
  var failures = 0
  while not tasks.is_canceled() {
    request = State.next_request(at)
    reply = protocol.ask(link.client, link.logger.period, request, options.batch) catch e {
      if tasks.is_canceled() { return }
      if failures == 0 {
        Log.line("{name} failed, and will be tried again: {e.message}")
      }

      failures += 1
      _ = tasks.sleep(backoff.delay_after(failures, first_retry_delay, longest_retry_delay))
      continue
    }

    if failures > 0 { Log.line("{name} is answering again") }
    failures = 0
    State.receive(at, reply, Clock.monotonic())
    if not reply.trips.is_empty() { trigger_heard.wake_all() }
    _ = trigger_heard.wait_until(options.poll, () => State.has_backlog(at))
  }
}

fn save_events(folder: Path, poll: Duration) {
  while tasks.sleep(poll) is :woke { save(folder, State.close_finished(Clock.monotonic())) }
}

// A stop doesn't interrupt this, because the events are no longer anywhere else.
fn save(folder: Path, events: [Event]) {
  var reports = ""
  for each in events {
    reports.add(report.saved(tasks.uncanceled(forever, () => archive.store(folder, each))))
  }

  print(reports)
}

// The files say all that the reports do, so a reader that has gone or stalled doesn't stop the
// work.
fn print(reports: Str) {
  if reports.is_empty() { return }
  tasks.uncanceled(print_timeout, () => io.write_stdout(reports)) catch e {
    Log.line("couldn't print a report: {e}")
  }
}
