// The worker's state, and its decisions: what to ask each logger for, and when an event is over.
// Nothing here waits or reads the clock.
part filling

import ./agenda { Agenda, OpenEvent }
import ./backlog { Backlog }
import ./event { Event, Fill, Logger, Name, Outline, Recording, Trigger }
import ./protocol { Reply, Request }
import ./retries { Failure, Retries, Setback }
import ./spans { Spans }
import ./timeline { Bound, Margins, Span, Time, Window }
import ./track { Sample, Track }

const longest_unlogged_window = 10m
const no_samples = Span { start: 0, end: 0 }

// `busiest` is the logger with the most triggers in it.
pub data LongEvent { since: Time, busiest: Name }

// What the worker has from one logger.
type Source {
  logger: Logger,
  // The samples of all the open events.
  track: Track = Track.new(),
  backlog: Backlog = Backlog {},
  retries: Retries = Retries.new(),
  // What the logger had when it last answered.
  memory: Span = Span { start: 0, end: 0 },
  // Every trip before this sample has been heard of.
  trips_from: Bound = 0,
  // When it last sent a sample that was wanted.
  delivered_at: MonotonicTime = MonotonicTime.distant_past(),
  // When it was last sent a request that failed, or after which it had nothing more to send.
  tried_at: MonotonicTime = MonotonicTime.distant_past(),
}

// A logger is named by its position in the list that `new` was given.
pub type Collector {
  margins: Margins,
  patience: Duration,
  sources: List<Source>,
  agenda: Agenda,
  // The windows of the events that were closed with samples unfetched.
  given_up: List<Window> = [],
  // The windows that the long events had when they were logged.
  logged: List<Window> = [],
  // The files that are in the loggers' backlogs, in order of time.
  unfilled: List<Unfilled> = [],
}
  // No logger is listed twice.
  claim every i in 0..@sources.size {
    every j in 0..i { @sources[j].logger != @sources[i].logger }
  }

  // Each sample that's held belongs to an open event.
  claim every source in @sources {
    every sample in source.track.samples { @agenda.has_time(sample.number * source.logger.period) }
  }

  // Only a reply changes what's known of a logger, so "overwritten" rests on the logger's word.
  claim every method except [receive] {
    @margins == old @margins
      and @patience == old @patience
      and @sources.size == (old @sources).size
      and every i, source in @sources {
        identical(source, Source {
          ..(old @sources)[i],
          track: source.track,
          backlog: source.backlog,
          retries: source.retries,
          tried_at: source.tried_at,
        })
      }
  }

// `patience` is how long an event waits for a logger that has stopped sending its samples.
pub fn Collector.new(loggers: [Logger], margins: Margins, patience: Duration) -> Collector {
  proved require every i in 0..loggers.size {
    every j in 0..i { loggers[j] != loggers[i] }
  }

  claim result.agenda.events.is_empty() and result.sources.size == loggers.size

  // Until a logger answers, nothing counts as overwritten and all of its trips are asked for.
  claim every i, source in result.sources {
    source.logger == loggers[i] and source.memory.start == 0 and source.trips_from == 0
  }

  sources = loggers.map(logger => Source { logger })
  Collector { margins, patience, sources, agenda: Agenda.new() }
}

// The tasks reach this through a port, so a proof can't follow their positions here.
fn Collector.check_position(self, logger: Int) {
  claim 0 <= logger < @sources.size

  if not (0 <= logger < @sources.size) { panic("each task was given a listed logger's position") }
}

// The sample is in the window, isn't held, and isn't known to be overwritten.
spec fn Source.wants(self, number: Int, window: Window) -> Bool {
  window.has(number * @logger.period) and not @track.has(number) and number >= @memory.start
}

// A file has the sample as unfetched, and it has neither arrived nor been overwritten since.
spec fn Source.lacks(self, number: Int) -> Bool {
  @backlog.lacks(number) and number >= @memory.start
}

// An open event or a file needs the sample.
spec fn Source.is_wanted(self, number: Int, agenda: Agenda) -> Bool {
  @lacks(number) or any open in agenda.events { @wants(number, open.window) }
}

// Returns the oldest run of samples that the window still needs and the logger may still send.
fn Source.oldest_run_for_window(self, window: Window) -> Span? {
  claim if result is some(run) {
    run.start < run.end and every number in run.start..run.end { @wants(number, window) }
  }

  claim every number: Int {
    if @wants(number, window) { result is some(run) and run.start <= number }
  }

  numbers = window.numbers(@logger.period)
  if @memory.start >= numbers.end { return none }
  @track.first_missing(Span { ..numbers, start: max(numbers.start, @memory.start) })
}

pub fn Collector.next_request(self, logger: Int, now: MonotonicTime) -> Request {
  claim 0 <= logger < @sources.size
  claim @sources[logger].may_be_asked_for(result.wanted, @agenda)
  claim result.trips_from == @sources[logger].trips_from

  @check_position(logger)
  source = @sources[logger]
  Request { wanted: source.next_wanted(@agenda, now), trips_from: source.trips_from }
}

spec fn Source.may_be_asked_for(self, asked: Span, agenda: Agenda) -> Bool {
  // Nothing is asked for that isn't wanted.
  (every number in asked.start..asked.end { @is_wanted(number, agenda) })
    and if @retries.is_in_doubt {
      asked.start == asked.end
    } else {
      // A ring overwrites its oldest sample first, so no wanted sample is older than those asked
      // for, unless one or the other is stuck.
      every number: Int {
        if @is_wanted(number, agenda) and not @retries.stuck.has(number) {
          asked.start < asked.end and (asked.start <= number or @retries.stuck.has(asked.start))
        }
      }
    }
}

fn Source.next_wanted(self, agenda: Agenda, now: MonotonicTime) -> Span {
  claim @may_be_asked_for(result, agenda)

  if @retries.is_in_doubt { return no_samples }
  in_order = @next_in_order(agenda)
  due = @retries.due(now, is_idle: not @has_taken(in_order)) else return in_order
  @retries.stuck.part_to_try(@oldest_run_for_events_or_files(due, agenda) else return in_order)
}

fn Source.next_in_order(self, agenda: Agenda) -> Span {
  @oldest_run_for_events_or_files(timeline.all_numbers, agenda, @retries.stuck.ranges)
    else no_samples
}

// Whether the logger is known to have taken any of these samples.
fn Source.has_taken(self, numbers: Span) -> Bool {
  numbers.size() > 0 and numbers.start < @memory.end
}

// Returns the oldest run of these samples that an open event or a file needs, leaving out those in
// `skipped`.
fn Source.oldest_run_for_events_or_files(
  self,
  numbers: Span,
  agenda: Agenda,
  skipped: Spans = Spans.new(),
) -> Span? {
  claim if result is some(run) {
    numbers.start <= run.start < run.end <= numbers.end
      and every number in run.start..run.end { @is_wanted(number, agenda) }
  }

  claim every number in numbers.start..numbers.end {
    if @is_wanted(number, agenda) and not skipped.has(number) {
      result is some(run) and run.start <= number
    }
  }

  for_event = @oldest_run_for_events(numbers, agenda, skipped)
  for_file = @oldest_run_for_files(numbers, skipped) else return for_event

  // An event's request stops short of a file's range, so as not to fail for its sake.
  for_event?.clipped(Span { start: 0, end: for_file.start }) else for_file
}

// The same, for the open events alone.
fn Source.oldest_run_for_events(self, numbers: Span, agenda: Agenda, skipped: Spans) -> Span? {
  held = try numbers.clipped(@not_overwritten())
  period = @logger.period
  from = agenda.events.partition_point(open => open.window.numbers(period).end <= held.start)
  for at in from..agenda.events.size {
    taken = agenda.events[at].window.numbers(period)
    if taken.start >= held.end { break }
    shared = taken.clipped(held) else continue
    if skipped.first_outside(shared, @track) is some(wanted) { return wanted }
  }

  none
}

// Whether the logger is known to have a wanted sample, so that there's no reason to pause.
pub fn Collector.has_samples_ready(self, logger: Int, now: MonotonicTime) -> Bool {
  @check_position(logger)
  source = @sources[logger]
  source.has_taken(source.next_wanted(@agenda, now))
}

// Whether the logger has sent all the wanted samples that it's known to have, apart from stuck
// ones.
pub fn Collector.is_caught_up(self, logger: Int) -> Bool {
  @check_position(logger)
  source = @sources[logger]
  not source.has_taken(source.next_in_order(@agenda))
}

// Notes that the request sent at `asked_at` has failed, or has left the logger caught up.
pub fn Collector.note_try(edit self, logger: Int, asked_at: MonotonicTime) {
  claim identical(self, Collector { ..old self, sources: @sources })
  claim @sources.size == (old @sources).size and every i, source in @sources {
    earlier = (old @sources)[i]
    identical(source, if i == logger { Source { ..earlier, tried_at: asked_at } } else { earlier })
  }

  @check_position(logger)
  @sources[logger].tried_at = asked_at
}

// Notes that a request failed after `took`, and returns what follows from that.
pub fn Collector.note_failure(
  edit self,
  logger: Int,
  asked: Span,
  took: Duration,
  batch: Bound,
) -> Setback {
  // Every failure counts toward the request that only brings trips.
  claim 0 <= logger < @sources.size
    and @sources[logger].retries.failures() == (old @sources)[logger].retries.failures() + 1

  // Only the samples that were asked for can lose their place in the order.
  claim @sources.size == (old @sources).size and every i, source in @sources {
    every number: Int {
      if source.retries.stuck.has(number) {
        (old @sources)[i].retries.stuck.has(number) or (i == logger and asked.has(number))
      }
    }
  }

  @check_position(logger)
  edit source = @sources[logger]
  is_for_file = source.oldest_run_for_files(asked) == asked
  source.retries.note_failure(Failure {
    asked,
    took,
    is_for_file,
    batch,
    untaken_from: source.memory.end,
  })
}

pub fn Collector.receive(edit self, logger: Int, reply: Reply, now: MonotonicTime) {
  claim 0 <= logger < (old @sources).size

  // Every trip is in an open event, with all of its window, and the open events lose nothing.
  claim every time in reply.trips {
    @is_collecting(Trigger { time, logger: (old @sources)[logger].logger.name })
  }

  claim @agenda.includes(old @agenda)

  // No trigger is made up, and the only new time is a trip's window or one that was given up on.
  claim every trigger: Trigger {
    if @agenda.has_trigger(trigger) {
      (old @agenda).has_trigger(trigger)
        or (trigger.logger == (old @sources)[logger].logger.name and reply.trips.has(trigger.time))
    }
  }

  claim every time: Int {
    if @has_asked_for(time) {
      (old self).has_asked_for(time) or any trip in reply.trips { @margins.around(trip).has(time) }
    }
  }

  // Each new sample in an open event is kept with the reading that was sent, and no other changes.
  claim @sources.size == (old @sources).size and every sample: Sample {
    before = (old @sources)[logger]
    is_new = reply.track.samples.has(sample) and not before.track.has(sample.number)
    @sources[logger].track.samples.has(sample)
      == (before.track.samples.has(sample)
        or (is_new and @agenda.has_time(sample.number * before.logger.period)))
  }

  // So is each one that a file lacks.
  claim @sources.size == (old @sources).size
    and @sources[logger].has_filled_from((old @sources)[logger], reply)

  // The reply is only taken as this logger's word, and the next request skips none of its trips.
  claim @sources.size == (old @sources).size and every i, source in @sources {
    if i == logger {
      source.logger == (old @sources)[i].logger
        and source.memory == reply.memory
        and source.trips_from <= reply.memory.end
    } else {
      identical(source, (old @sources)[i])
    }
  }

  @check_position(logger)
  for time in reply.trips {
    @add_trigger(Trigger { time, logger: @sources[logger].logger.name }, now)
  }

  @sources[logger].receive(reply, @agenda, now)
}

spec fn Source.has_filled_from(self, earlier: Source, reply: Reply) -> Bool {
  identical(@backlog.unfetched, earlier.backlog.unfetched) and every sample: Sample {
    @backlog.arrived.samples.has(sample)
      == (earlier.backlog.arrived.samples.has(sample)
        or (reply.track.samples.has(sample) and earlier.backlog.lacks(sample.number)))
  }
}

fn Source.receive(edit self, reply: Reply, agenda: Agenda, now: MonotonicTime) {
  claim @has_filled_from(old self, reply)
  claim @logger == old @logger and @memory == reply.memory and @trips_from <= reply.memory.end
  claim every sample: Sample {
    is_new = reply.track.samples.has(sample) and not (old @track).has(sample.number)
    @track.samples.has(sample)
      == ((old @track).samples.has(sample)
        or (is_new and agenda.has_time(sample.number * @logger.period)))
  }

  // An event may have been closed while the request was under way, and then its samples are
  // dropped.
  held_before = @track.samples.size
  for at, open in agenda.events {
    invariant every sample: Sample {
      is_new = reply.track.samples.has(sample) and not (old @track).has(sample.number)
      @track.samples.has(sample)
        == ((old @track).samples.has(sample)
          or (is_new
            and any i in 0..at { agenda.events[i].window.has(sample.number * @logger.period) }))
    }

    @track.add(reply.track.within(open.window.numbers(@logger.period)))
  }

  is_filling = @backlog.receive(reply.track)
  if is_filling or @track.samples.size > held_before { @delivered_at = now }
  @memory = reply.memory
  @review_retries(reply.track, agenda, now)

  // If the logger's clock was set back, its trips since then are below `trips_from`, so it's asked
  // for all of them. Hearing of a trip twice does no harm.
  @trips_from = if reply.memory.end < @trips_from { 0 } else { reply.memory.end }
}

fn Source.review_retries(edit self, sent: Track, agenda: Agenda, now: MonotonicTime) {
  claim identical(self, Source { ..old self, retries: @retries })

  var retries = @retries
  retries.note_answer(sent, now)
  retries.drop_stuck(
    span => not @has_taken(@oldest_run_for_events_or_files(span, agenda) else no_samples)
  )
  @retries = retries
}

// An open event has the trigger, and all of its window.
spec fn Collector.is_collecting(self, trigger: Trigger) -> Bool {
  any open in @agenda.events {
    open.triggers.has(trigger) and open.window.covers(@margins.around(trigger.time))
  }
}

// The time is in an open event, or in one that was given up on.
spec fn Collector.has_asked_for(self, time: Int) -> Bool {
  @agenda.has_time(time) or any window in @given_up { window.has(time) }
}

// An event that was given up on is opened again by a trigger that overlaps it. Such a trigger is
// likely to come from the logger that was silent, which may still have the samples.
fn Collector.add_trigger(edit self, trigger: Trigger, now: MonotonicTime) {
  claim identical(@sources, old @sources)
  claim @is_collecting(trigger) and @agenda.includes(old @agenda)
  claim every other: Trigger {
    @agenda.has_trigger(other) == ((old @agenda).has_trigger(other) or other == trigger)
  }

  claim every time: Int {
    @has_asked_for(time)
      == ((old self).has_asked_for(time) or @margins.around(trigger.time).has(time))
  }

  claim every closed in @given_up { not closed.overlaps(@margins.around(trigger.time)) }

  var window = @margins.around(trigger.time)
  while @given_up.find_where(closed => closed.overlaps(window)) is some(at) {
    invariant every time: Int {
      (window.has(time) or any closed in @given_up { closed.has(time) })
        == (@margins.around(trigger.time).has(time)
          or any closed in old @given_up { closed.has(time) })
    }

    window = window.joined(@given_up.swap_remove(at))
  }

  @agenda.add(OpenEvent { window, triggers: [trigger], heard_at: now })
}

// Returns the open events that are long, apart from any that takes in one that it returned before.
pub fn Collector.new_long_events(edit self) -> List<LongEvent> {
  claim identical(self, Collector { ..old self, logged: @logged })

  var found = List<LongEvent>()
  for OpenEvent { window, triggers, .. } in @agenda.events {
    is_long = window.last - window.first > longest_unlogged_window.micros()
    if is_long and not @logged.any(earlier => earlier.overlaps(window)) {
      found.push(LongEvent { since: window.first, busiest: busiest(@sources, triggers) })
      @logged.push(window)
    }
  }

  found
}

// A tie goes to the logger that's listed first.
fn busiest(sources: [Source], triggers: [Trigger]) -> Name {
  distinct = event.in_order(triggers)
  source = sources.min_by(each => -distinct.count(trigger => trigger.logger == each.logger.name))
  (source else panic("an event's triggers come from a listed logger")).logger.name
}

// Removes and returns the events that have nothing left to wait for.
pub fn Collector.close_finished(edit self, now: MonotonicTime) -> List<Event> {
  // Every event that's finished is returned, and the others stay open.
  claim every open in (old @agenda).events {
    if (old self).is_over(open, now) {
      not @agenda.events.has(open) and any closed in result { (old self).closes_as(open, closed) }
    } else {
      @agenda.events.has(open)
    }
  }

  claim every open in @agenda.events { (old @agenda).events.has(open) }
  claim result.size == (old @agenda).events.count(open => (old self).is_over(open, now))

  // Only an event that was just closed is given up on.
  claim every window in @given_up {
    (old @given_up).has(window) or any closed in result { closed.window == window }
  }

  // The events that stay open keep their samples.
  claim @has_open_samples_of(old self)

  // No request is made meanwhile, so it goes through each logger's samples at most once.
  claim Track.remove.calls.size <= (old @sources).size

  finished = @agenda.filter(open => @is_finished(open, now))
  if finished.events.is_empty() { return [] }
  for open in finished.events {
    if @sources.any(source => source.oldest_run_for_window(open.window) is not none) {
      @given_up.push(open.window)
    }
  }

  @close(finished)
}

pub fn Collector.has_open_events(self) -> Bool { not @agenda.events.is_empty() }

// Removes and returns every event, as it stands.
pub fn Collector.close_all(edit self) -> List<Event> {
  claim @agenda.events.is_empty() and result.size == (old @agenda).events.size
  claim every i, open in (old @agenda).events { (old self).closes_as(open, result[i]) }

  // No sample that was fetched is left behind.
  claim every source in old @sources {
    every sample in source.track.samples {
      any closed in result { closed.has_sample(source.logger, sample) }
    }
  }

  // A stop may not have long, so it goes through each logger's samples at most once.
  claim Track.remove.calls.size <= (old @sources).size

  @close(copy @agenda)
}

// The closed event has the open one's window and triggers, and a recording of every logger, whether
// or not it has ever answered.
spec fn Collector.closes_as(self, open: OpenEvent, closed: Event) -> Bool {
  closed.window == open.window
    and (every trigger: Trigger { closed.triggers.has(trigger) == open.triggers.has(trigger) })
    and closed.recordings.size == @sources.size
    and every i, source in @sources { source.is_recorded_as(open.window, closed.recordings[i]) }
}

spec fn Source.is_recorded_as(self, window: Window, recording: Recording) -> Bool {
  recording.logger == @logger and recording.oldest == @memory.start and every sample: Sample {
    recording.track.samples.has(sample)
      == (@track.samples.has(sample) and window.has(sample.number * @logger.period))
  }
}

// The sources are as they were, without the samples of the events that are no longer open.
spec fn Collector.has_open_samples_of(self, earlier: Collector) -> Bool {
  @sources.size == earlier.sources.size
    and every i, source in @sources { source.has_open_samples_of(earlier.sources[i], @agenda) }
}

spec fn Source.has_open_samples_of(self, earlier: Source, agenda: Agenda) -> Bool {
  identical(self, Source { ..earlier, track: @track }) and every sample: Sample {
    @track.samples.has(sample)
      == (earlier.track.samples.has(sample) and agenda.has_time(sample.number * @logger.period))
  }
}

// Each logger has nothing more for the event, or has been waited for long enough, and either was
// asked during that wait or only has samples left that are stuck.
spec fn Collector.is_over(self, open: OpenEvent, now: MonotonicTime) -> Bool {
  every source in @sources {
    source.has_no_more_for(open.window, @margins)
      or (now >= open.heard_at + @margins.after + @margins.before + @patience
        and (source.has_only_stuck_for(open.window, @margins)
          or (now >= source.delivered_at + @patience
            and source.tried_at >= open.heard_at + @margins.after + @margins.before
            and source.tried_at >= source.delivered_at)))
  }
}

// No sample is wanted, and the window of any trip that's yet to be heard of begins after this one.
spec fn Source.has_no_more_for(self, window: Window, margins: Margins) -> Bool {
  @trips_from * @logger.period - margins.before.micros() > window.last
    and every number: Int { not @wants(number, window) }
}

// The same, apart from samples that are stuck.
spec fn Source.has_only_stuck_for(self, window: Window, margins: Margins) -> Bool {
  @trips_from * @logger.period - margins.before.micros() > window.last
    and every number: Int { not @wants(number, window) or @retries.stuck.has(number) }
}

fn Collector.is_finished(self, open: OpenEvent, now: MonotonicTime) -> Bool {
  claim result == @is_over(open, now)

  // The latest trigger came before it was heard of. So by this time, the trailing samples have been
  // taken and no new trigger can overlap. That needs no agreement between the clocks.
  settled_at = open.heard_at + @margins.after + @margins.before
  @sources.all(source => {
    // Time alone doesn't show that a logger is silent, since the worker may not have been asking.
    waiting_since = max(settled_at, source.delivered_at)
    source.is_done_with(open.window, @margins)
      or (now >= waiting_since + @patience and source.tried_at >= waiting_since)
      or (now >= settled_at + @patience and source.is_stuck_on(open.window, @margins))
  })
}

// The logger has no more samples for the window, and it's too late for it to trip and extend it.
fn Source.is_done_with(self, window: Window, margins: Margins) -> Bool {
  claim result == @has_no_more_for(window, margins)

  @is_past(window, margins) and @oldest_run_for_window(window) is none
}

// Stuck samples aren't on their way, whatever else the logger sends.
fn Source.is_stuck_on(self, window: Window, margins: Margins) -> Bool {
  claim result == @has_only_stuck_for(window, margins)

  if not @is_past(window, margins) { return false }
  numbers = window.numbers(@logger.period).clipped(@not_overwritten()) else return true
  @retries.stuck.ranges.first_outside(numbers, @track) is none
}

fn Source.is_past(self, window: Window, margins: Margins) -> Bool {
  last_overlapping_trip = (window.last + margins.before.micros()) / @logger.period
  @trips_from > last_overlapping_trip
}

fn Collector.close(edit self, closing: Agenda) -> List<Event> {
  proved require every open in closing.events { @agenda.events.has(open) }
  claim result.size == closing.events.size
  claim every i, open in closing.events { (old self).closes_as(open, result[i]) }
  claim every open: OpenEvent {
    @agenda.events.has(open) == ((old @agenda).events.has(open) and not closing.events.has(open))
  }

  claim @has_open_samples_of(old self)
  claim Track.remove.calls.size <= (old @sources).size

  closed = closing.events.map(open => @as_event(open))
  @agenda.remove(closing)
  prove every time: Int {
    @agenda.has_time(time) == ((old @agenda).has_time(time) and not closing.has_time(time))
  }

  for i in 0..@sources.size {
    invariant @sources.size == (old @sources).size
    invariant every j in i..@sources.size { identical(@sources[j], (old @sources)[j]) }
    invariant every j in 0..i { @sources[j].has_open_samples_of((old @sources)[j], @agenda) }

    @sources[i].drop_samples_of(closing)
  }

  closed
}

fn Collector.as_event(self, open: OpenEvent) -> Event {
  claim @closes_as(open, result)

  Event.new(open.window, open.triggers, @sources.map(source => source.recording(open.window)))
}

fn Source.recording(self, window: Window) -> Recording {
  claim @is_recorded_as(window, result)

  track = @track.within(window.numbers(@logger.period))
  Recording { logger: @logger, track, oldest: @memory.start }
}

fn Source.drop_samples_of(edit self, closed: Agenda) {
  // The other samples stay for the events that are still open.
  claim identical(self, Source { ..old self, track: @track })
  claim every sample: Sample {
    @track.samples.has(sample)
      == ((old @track).samples.has(sample) and not closed.has_time(sample.number * @logger.period))
  }

  claim Track.remove.calls.size <= 1

  period = @logger.period
  @track.remove(number => number.checked_mul(period) is some(time) and closed.contains_time(time))
}
