// The tasks: one for each logger, so that none waits for another, and one that saves events and
// fills their files.
import cores
import io
import tasks
import ./archive { Archive, Stored }
import ./collector { Collector }
import ./config { Link, Options }
import ./event { Event, Outline }
import ./fetcher
import ./grace { Work }
import ./log
import ./printer
import ./report
import ./state { State, samples_wanted }
import ./survey { Survey }
import ./timeline { Margins, Window }

const save_retry_delay = 5s

// A folder that takes longer than this to list needs the rest of a stop's last second to count.
const late_listing_timeout = 200ms
const late_read_timeout = 100ms

// This is long enough to find every range in a small folder, so that even the first requests are in
// order. It's too short to matter to a new event.
const survey_head_start = 100ms

// Collects events until the task is canceled, and then saves the open ones and the fills as they
// stand, as far as `--grace` allows. Returns how many couldn't be saved.
pub fn run(links: [Link], edit saved: Archive, options: Options) -> Int {
  proved require config.are_distinct(links)
  claim before fetcher.follow(at, link, _) { 0 <= at < links.size and identical(link, links[at]) }
  claim before Collector.new(loggers, _, _) { loggers == links.map(link => link.logger) }

  margins = Margins { before: options.before, after: options.after }
  with State = Collector.new(links.map(link => link.logger), margins, options.patience) {
    collect(links, edit saved, options)
  }
}

fn collect(links: [Link], edit saved: Archive, options: Options) -> Int {
  // The open events are closed at the stop, and no reply is taken in after that.
  claim State.close_all returned _
  claim before State.receive(_, _, _) { State.close_all never called }

  // Each event that's closed is stored, or else is reported as not saved.
  claim after State.close_finished(_) returned closed { are_stored_or_reported(closed) }
  claim after State.close_all() returned closed { are_stored_or_reported(closed) }

  var survey = Survey.new(saved)
  _ = tasks.within(survey_head_start, () => {
    while look(edit survey) {}
  })

  (waiting, _, _) = tasks.all(
    () => save_events(edit saved, edit survey, options.poll),
    () => tasks.each_index(links.size, at => fetcher.follow(at, links[at], options)),
    () => grace.start_at_cancel(options.grace),
  )

  lost = save(edit saved, edit survey, waiting + State.close_all())
  if not lost.is_empty() and grace.is_over(:writing) {
    Log.line("ran out of time to save the events")
  }

  printer.print(fill_each(edit saved, edit survey, State.all_fills(), :starting_fills))

  // Even with nothing to save, an earlier batch may have failed to update the ledger.
  grace.allow(:finishing, () => saved.end_batch())
  write_index(edit survey)

  unwritten = State.fills_during(timeline.all_time)
  if not (lost.is_empty() and unwritten.is_empty()) { list_again(edit saved) }

  unfilled = saved.still_here(unwritten)
  failed = unfilled.filter(file => State.has_fill_failed(file))
  count = print_lost(saved, lost + failed.map(file => State.fill_for(file)))
  log_files_left(unfilled.size - failed.size)
  count
}

// If the folder can't be listed now, the last listing will do.
fn list_again(edit saved: Archive) {
  limit = grace.time_left(:starting_fills) + late_listing_timeout
  grace.allow(:reading, () => tasks.limit_waits(limit, () => saved.begin_batch())) catch _ {}
}

fn log_files_left(count: Int) {
  if count == 0 { return }

  // The log may share a pipe with the reports, which would leave no room for this line.
  _ = printer.flush()
  if count == 1 { return Log.line("stopped with 1 file left to fill") }
  Log.line("stopped with {count} files left to fill")
}

spec fn are_stored_or_reported(events: [Event]) -> Bool {
  any print_lost(_, lost) returned _ { are_stored_or_in(events, lost) }
}

spec fn are_stored_or_in(events: [Event], unsaved: [Event]) -> Bool {
  every each in events { Archive.store(_, each) returned _ or unsaved.has(each) }
}

// Returns how many events it reported.
fn print_lost(saved: Archive, lost: [Event]) -> Int {
  if lost.is_empty() { return 0 }
  events = event.joined(lost)
  tell(describe_lost(saved, events))
  events.size
}

// An earlier run, or a save that failed late, may have left some of the samples in the folder. Any
// that can't be read there count as lost. So an event's files are read even if that makes a stop
// late, until the disk is too slow to answer. A fill's report can do without its file.
fn describe_lost(saved: Archive, events: [Event]) -> Text {
  filed = Set.of(saved.still_here(events.map(each => each.window)))
  var reports = "", is_disk_slow = false
  for each in events {
    is_fill = each.triggers.is_empty()
    least = if is_fill or is_disk_slow { 0s } else { late_read_timeout }
    files = if filed.has(each.window) { read_in_time(saved, each.window, least) } else { [] }
    if files is none and is_fill {
      reports.add(report.not_filled(each))
      continue
    }

    is_disk_slow = is_disk_slow or files is none
    reports.add(report.not_saved(each, files else []))
  }

  if is_disk_slow {
    Log.line("ran out of time to read the folder, which may have some NOT SAVED samples")
  }

  reports
}

// Returns none if the stop's time runs out first, once the disk has had at least `least`.
fn read_in_time(saved: Archive, window: Window, least: Duration) -> List<Event>? {
  limit = max(grace.time_left(:reading), least)
  if limit == 0s { return none }
  found = tasks.uncanceled(forever, () => tasks.within(limit, () => saved.readable_during(window)))
  if found is :whole(files) { files } else { none }
}

// For a report that's the only record of what it says.
fn tell(reports: Str) {
  claim printer.was_printed(reports) or log.write_whole(reports, _) called

  if not printer.print_last(reports) { printer.log_last(reports) }
}

// Saves events as they finish, until the task is canceled. Returns those that are waiting for the
// disk to work again.
fn save_events(edit saved: Archive, edit survey: Survey, poll: Duration) -> List<Event> {
  claim after State.close_finished(_) returned closed { are_stored_or_in(closed, result) }

  var waiting = List<Event>()
  while catch_up(edit saved, edit survey, poll, is_retrying: not waiting.is_empty()) {
    waiting.append(State.close_finished(Clock.monotonic()))
    waiting = save(edit saved, edit survey, waiting)
  }

  waiting
}

// Spends the pause between saves on the files that are due to be filled, and on the survey. Either
// may take minutes, so they take turns, and what doesn't fit waits for the next pause. Returns
// false if the task is canceled.
fn catch_up(edit saved: Archive, edit survey: Survey, poll: Duration, is_retrying: Bool) -> Bool {
  until = Clock.monotonic() + if is_retrying { save_retry_delay } else { poll }
  var reports = "", due = State.due_fills(Clock.monotonic()).reversed()
  loop {
    if due.pop() is some(file) {
      // At a stop, it could take all the time that the events need.
      reports.add(fill(edit saved, edit survey, file, () => is_retrying or State.has_open_events()))
    }

    is_done = not look(edit survey) and due.is_empty()
    if is_done or Clock.monotonic() >= until or tasks.is_canceled() { break }
  }

  printer.print(reports)
  write_index(edit survey)
  tasks.sleep(max(until - Clock.monotonic(), 0s)) is :woke
}

// Looks for unfetched ranges in one more file. Returns false if there was none to look at.
fn look(edit survey: Survey) -> Bool {
  note_file(survey.next(State.held_since()) else return false)
  true
}

// Fills the files in turn, until a stop has no more time for that kind of work.
fn fill_each(edit saved: Archive, edit survey: Survey, files: [Window], work: Work) -> Text {
  claim before fill(_, _, _, _) { last grace.is_over(work) returned false }

  var reports = ""
  for file in files {
    if grace.is_over(work) { break }
    reports.add(fill(edit saved, edit survey, file, () => false))
  }

  reports
}

// Writes what has arrived for a file, and returns the report. If that fails or runs out of time,
// the collector keeps it.
fn fill(
  edit saved: Archive,
  edit survey: Survey,
  file: Window,
  is_in_the_way: concurrent nonblocking fn() -> Bool,
) -> Text {
  claim before Archive.fill(_, arrived) { last State.fill_for(file) returned arrived }
  claim before State.note_file(_) { Archive.fill returned _ }

  arrived = State.fill_for(file)
  stored = grace.allow(:writing, () => {
    grace.give_way(is_in_the_way, () => saved.fill(arrived))
  }) catch e {
    if e is cores.Interrupted(_) | io.Error { reason: :canceled, .. } { return "" }
    Log.line("couldn't fill the event from {timeline.moment(file.first)}: {e}")
    State.postpone_fill(file, Clock.monotonic() + save_retry_delay)
    return ""
  }

  filled = stored else {
    note_file(Outline { window: file })
    return ""
  }

  note_stored(edit survey, filled)
  report.saved(filled)
}

fn note_stored(edit survey: Survey, stored: Stored) {
  outline = stored.event.outline()
  note_file(outline)
  grace.allow(:finishing, () => survey.note_stored(stored.name, outline))
}

fn write_index(edit survey: Survey) { grace.allow(:finishing, () => survey.write_index()) }

fn note_file(file: Outline) {
  State.note_file(file)
  if not file.shortfalls.is_empty() { samples_wanted.wake_all() }
}

// Returns the events that couldn't be saved.
fn save(edit saved: Archive, edit survey: Survey, take events: List<Event>) -> List<Event> {
  claim are_stored_or_in(old events, result)

  // The folder may hold years of events, so it's listed once, however many are saved or fail.
  claim io.list_names.calls.size <= 1

  if events.is_empty() { return [] }
  grace.allow(:finishing, () => saved.begin_batch()) catch e {
    // With no time to save anything, the last listing still shows which events to skip.
    if not grace.is_over(:writing) {
      Log.line("couldn't save any event: {e}")
      return events
    }
  }

  var reports = "", unsaved = List<Event>()
  for each in take events {
    reports.add(fill_each(edit saved, edit survey, fills_ahead_of(each), :writing))
    stored = store(edit saved, each) catch e {
      if not grace.is_over(:writing) {
        Log.line("couldn't save the event from {timeline.moment(each.window.first)}: {e}")
      }

      unsaved.push(each)
      continue
    }

    file = stored else continue
    note_stored(edit survey, file)
    reports.add(report.saved(file))
  }

  grace.allow(:finishing, () => saved.end_batch())
  printer.print(reports)
  unsaved
}

// Samples that arrived for a file go in before an event is joined to it, unless the event has them
// too. Otherwise its report would call them missing.
fn fills_ahead_of(closed: Event) -> List<Window> {
  State.fills_during(closed.window).filter(file => not closed.knows_all_of(State.fill_for(file)))
}

// A stop doesn't interrupt a save while it has time.
fn store(edit saved: Archive, finished: Event) -> Stored? {
  grace.allow(:writing, () => saved.store(finished))
}
