// The NOT SAVED reports, for the events and fills that a stop couldn't write.
import tasks
import ./archive { Archive }
import ./event { Event }
import ./grace
import ./log
import ./printer
import ./report
import ./timeline { Window }

const late_read_timeout = 100ms

// Returns how many events it reported.
pub fn print(saved: Archive, lost: [Event]) -> Int {
  if lost.is_empty() { return 0 }
  events = event.joined(lost)
  tell(describe(saved, events))
  events.size
}

// An earlier run, or a save that failed late, may have left some of the samples in the folder. Any
// that can't be read there count as lost. So an event's files are read even if that makes a stop
// late, until the disk is too slow to answer. A fill's report can do without its file.
fn describe(saved: Archive, events: [Event]) -> Text {
  filed = Set.of(saved.still_here(events.map(each => each.window)))
  var reports = "", is_disk_slow = false
  for each in events {
    is_fill = each.triggers.is_empty()
    least = if is_fill or is_disk_slow { 0s } else { late_read_timeout }
    files = if filed.has(each.window) { read_in_time(saved, each.window, least) } else { [] }
    if files is none and is_fill {
      reports.add(report.not_filled(each))
      continue
    }

    is_disk_slow = is_disk_slow or files is none
    reports.add(report.not_saved(each, files else []))
  }

  if is_disk_slow {
    Log.line("ran out of time to read the folder, which may have some NOT SAVED samples")
  }

  reports
}

// Returns none if the stop's time runs out first, once the disk has had at least `least`.
fn read_in_time(saved: Archive, window: Window, least: Duration) -> List<Event>? {
  limit = max(grace.time_left(:reading), least)
  if limit == 0s { return none }
  found = tasks.uncanceled(forever, () => tasks.within(limit, () => saved.readable_during(window)))
  if found is :whole(files) { files } else { none }
}

// For a report that's the only record of what it says.
fn tell(reports: Str) {
  claim printer.was_printed(reports) or log.write_whole(reports, _) called

  if not printer.print_last(reports) { printer.log_last(reports) }
}
