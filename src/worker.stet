// The tasks: one for each logger, so that none waits for another, and one that saves events and
// fills their files.
import tasks
import ./archive { Archive }
import ./collector { Collector }
import ./config { Link, Options }
import ./event { Event }
import ./fetcher
import ./grace
import ./log
import ./printer
import ./report
import ./saver { Saver, are_stored_or_in }
import ./state { State }
import ./timeline { Margins, Window }

// A folder that takes longer than this to list needs the rest of a stop's last second to count.
const late_listing_timeout = 200ms
const late_read_timeout = 100ms

// Collects events until the task is canceled, and then saves the open ones and the fills as they
// stand, as far as `--grace` allows. Returns how many couldn't be saved.
pub fn run(links: [Link], edit saver: Saver, options: Options) -> Int {
  proved require config.are_distinct(links)
  claim before fetcher.follow(at, link, _) { 0 <= at < links.size and identical(link, links[at]) }
  claim before Collector.new(loggers, _, _) { loggers == links.map(link => link.logger) }

  margins = Margins { before: options.before, after: options.after }
  with State = Collector.new(links.map(link => link.logger), margins, options.patience) {
    collect(links, edit saver, options)
  }
}

fn collect(links: [Link], edit saver: Saver, options: Options) -> Int {
  // The open events are closed at the stop, and no reply is taken in after that.
  claim State.close_all returned _
  claim before State.receive(_, _, _) { State.close_all never called }

  // Each event that's closed is stored, or else is reported as not saved.
  claim after State.close_finished(_) returned closed { are_stored_or_reported(closed) }
  claim after State.close_all() returned closed { are_stored_or_reported(closed) }

  saver.begin_survey()
  (waiting, _, _) = tasks.all(
    () => saver.run(options.poll),
    () => tasks.each_index(links.size, at => fetcher.follow(at, links[at], options)),
    () => grace.start_at_cancel(options.grace),
  )

  lost = saver.save(waiting + State.close_all())
  if not lost.is_empty() and grace.is_over(:writing) {
    Log.line("ran out of time to save the events")
  }

  saver.fill_all()

  // Even with nothing to save, an earlier batch may have failed to update the ledger.
  saver.write_ledger()
  saver.write_index()

  unwritten = State.fills_during(timeline.all_time)
  if not (lost.is_empty() and unwritten.is_empty()) { list_again(edit saver) }

  unfilled = saver.archive.still_here(unwritten)
  failed = unfilled.filter(file => State.has_fill_failed(file))
  count = print_lost(saver.archive, lost + failed.map(file => State.fill_for(file)))
  log_files_left(unfilled.size - failed.size)
  count
}

// If the folder can't be listed now, the last listing will do.
fn list_again(edit saver: Saver) {
  limit = grace.time_left(:starting_fills) + late_listing_timeout
  grace.allow(:reading, () => tasks.limit_waits(limit, () => saver.list_folder())) catch _ {}
}

fn log_files_left(count: Int) {
  if count == 0 { return }

  // The log may share a pipe with the reports, which would leave no room for this line.
  _ = printer.flush()
  if count == 1 { return Log.line("stopped with 1 file left to fill") }
  Log.line("stopped with {count} files left to fill")
}

spec fn are_stored_or_reported(events: [Event]) -> Bool {
  any print_lost(_, lost) returned _ { are_stored_or_in(events, lost) }
}

// Returns how many events it reported.
fn print_lost(saved: Archive, lost: [Event]) -> Int {
  if lost.is_empty() { return 0 }
  events = event.joined(lost)
  tell(describe_lost(saved, events))
  events.size
}

// An earlier run, or a save that failed late, may have left some of the samples in the folder. Any
// that can't be read there count as lost. So an event's files are read even if that makes a stop
// late, until the disk is too slow to answer. A fill's report can do without its file.
fn describe_lost(saved: Archive, events: [Event]) -> Text {
  filed = Set.of(saved.still_here(events.map(each => each.window)))
  var reports = "", is_disk_slow = false
  for each in events {
    is_fill = each.triggers.is_empty()
    least = if is_fill or is_disk_slow { 0s } else { late_read_timeout }
    files = if filed.has(each.window) { read_in_time(saved, each.window, least) } else { [] }
    if files is none and is_fill {
      reports.add(report.not_filled(each))
      continue
    }

    is_disk_slow = is_disk_slow or files is none
    reports.add(report.not_saved(each, files else []))
  }

  if is_disk_slow {
    Log.line("ran out of time to read the folder, which may have some NOT SAVED samples")
  }

  reports
}

// Returns none if the stop's time runs out first, once the disk has had at least `least`.
fn read_in_time(saved: Archive, window: Window, least: Duration) -> List<Event>? {
  limit = max(grace.time_left(:reading), least)
  if limit == 0s { return none }
  found = tasks.uncanceled(forever, () => tasks.within(limit, () => saved.readable_during(window)))
  if found is :whole(files) { files } else { none }
}

// For a report that's the only record of what it says.
fn tell(reports: Str) {
  claim printer.was_printed(reports) or log.write_whole(reports, _) called

  if not printer.print_last(reports) { printer.log_last(reports) }
}
