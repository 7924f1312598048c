// The task that asks one logger for its trips and samples. Each logger has its own, so that none
// waits for another.
import system
import tasks
import ./config { Link, Options }
import ./protocol
import ./state { State, samples_wanted }
import ./timeline { Span }

// Runs until the task is canceled. Each try asks afresh what's most urgent, since a trigger may
// have come in the meantime.
pub fn follow(at: Int, link: Link, options: Options) {
  // Each request is the collector's latest for this logger, and each reply is filed under it.
  claim before protocol.ask(client, period, request, _) {
    identical(client, link.client)
      and period == link.logger.period
      and last State.next_request(at, _) returned request
  }

  claim before State.receive(logger, reply, _) { logger == at and last protocol.ask returned reply }
  claim after protocol.ask(_, _, _, _) returned reply { State.receive(at, reply) called }

  // No failure goes uncounted, or the logger's trips might never be asked for.
  claim before State.next_request(_, _) {
    protocol.ask.calls.size == State.receive.calls.size + State.note_failure.calls.size
  }

  claim before State.note_try(logger, _) { logger == at }
  claim before State.note_failure(logger, _, _, _) { logger == at }

  name = link.logger.name
  var is_failing = false
  while not tasks.is_canceled() {
    asked_at = Clock.monotonic()
    request = State.next_request(at, asked_at)
    reply = protocol.ask(link.client, link.logger.period, request, options.batch) catch e {
      if tasks.is_canceled() { return }
      match State.note_failure(at, request.wanted, Clock.monotonic() - asked_at, options.batch) {
        :outage(pause) => {
          if not is_failing {
            Log.line("{name} failed, and will be tried again: {e.message}")
          }

          is_failing = true
          State.note_try(at, asked_at)
          _ = tasks.sleep(pause)
        }
        :excused(pause) => _ = tasks.sleep(pause)
        :hurried | :round_over(none) => {}
        :round_over(some(Span { start, end })) => {
          Log.line("{name} keeps failing to send {start} to {end - 1}: {e.message}")
        }
      }

      continue
    }

    State.receive(at, reply, Clock.monotonic())
    is_caught_up = State.is_caught_up(at)
    if is_caught_up { State.note_try(at, asked_at) }

    // A logger that only answers when it's asked for no samples hasn't recovered.
    if is_failing and (is_caught_up or not reply.track.samples.is_empty()) {
      Log.line("{name} is answering again")
      is_failing = false
    }

    if not reply.trips.is_empty() {
      log_long_events()
      samples_wanted.wake_all()
    }

    _ = samples_wanted.wait_until(
      options.poll,
      () => State.has_samples_ready(at, Clock.monotonic()),
    )
  }
}

// A stuck gauge keeps an event open, and growing, with nothing else to show for it.
fn log_long_events() {
  for long in State.new_long_events() {
    busiest = system.unquoted_line(long.busiest)
    Log.line("long event: open since {timeline.moment(long.since)}, most triggers from {busiest}")
  }
}
