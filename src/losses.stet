// The NOT SAVED reports, for the events and fills that a stop couldn't write.
import tasks
import ./archive { Archive }
import ./event { Event, Fill }
import ./grace { Work }
import ./printer
import ./report
import ./timeline { Window }

// What one report is about. A fill that overlaps an event is a part of that event's loss.
type Loss = event(Event) | fill(Fill)

fn Loss.window(self) -> Window {
  match self {
    :event(unsaved) => unsaved.window
    :fill(arrived) => arrived.window
  }
}

fn Loss.into_event(take self) -> Event {
  match take self {
    :event(unsaved) => unsaved
    :fill(arrived) => arrived.into_event()
  }
}

// Returns how many reports it printed.
pub fn print(saved: Archive, take events: List<Event>, take fills: List<Fill>) -> Int {
  var parts = List<Loss>()
  for unsaved in take events { parts.push(:event(unsaved)) }
  for arrived in take fills { parts.push(:fill(arrived)) }
  if parts.is_empty() { return 0 }

  losses = joined(parts)
  count = losses.size
  printer.print_or_log(describe(saved, losses))
  count
}

// Makes one loss of any that overlap, and puts them in order of time.
fn joined(take losses: List<Loss>) -> List<Loss> {
  claim every each in old losses {
    any whole in result { whole.includes(each) }
  }

  losses.sort_by(each => each.window().first)
  spec sorted = losses
  var apart = List<Loss>()
  for at, each in take losses {
    invariant every i in 0..at {
      any whole in apart { whole.includes(sorted[i]) }
    }

    if apart.last() is some(last) and last.window().overlaps(each.window()) {
      spec before = last
      var whole = apart.remove(apart.size - 1).into_event()
      whole.absorb(each.into_event())
      prove every other: Event {
        if before.into_event().includes(other) { whole.includes(other) }
      }

      apart.push(:event(whole))
    } else {
      apart.push(each)
    }
  }

  apart
}

spec fn Loss.includes(self, other: Loss) -> Bool { @into_event().includes(other.into_event()) }

// An earlier run, or a save that failed late, may have left some of the samples in the folder. Any
// that can't be read there count as lost. So an event's files are read even if that makes a stop
// late, until the disk is too slow to answer. A fill's report can do without its file.
fn describe(saved: Archive, take losses: List<Loss>) -> Text {
  filed = Set.of(saved.still_here(losses.map(loss => loss.window())))
  var reports = "", is_disk_slow = false
  for loss in take losses {
    window = loss.window()
    work: Work = if loss is :fill(_) or is_disk_slow { :reading } else { :reading_for_event }
    files = if filed.has(window) { read_in_time(saved, window, work) } else { [] }
    if files is none and loss is :fill(arrived) {
      reports.add(report.not_filled(arrived))
      continue
    }

    is_disk_slow = is_disk_slow or files is none
    reports.add(report.not_saved(loss.into_event(), files else []))
  }

  if is_disk_slow {
    Log.line("ran out of time to read the folder, which may have some NOT SAVED samples")
  }

  reports
}

// Returns none if the stop's time runs out first.
fn read_in_time(saved: Archive, window: Window, work: Work) -> List<Event>? {
  limit = grace.time_left(work)
  if limit == 0s { return none }
  found = tasks.uncanceled(forever, () => tasks.within(limit, () => saved.readable_during(window)))
  if found is :whole(files) { files } else { none }
}
