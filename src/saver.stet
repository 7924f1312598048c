// The task that saves events and fills their files. It's the only one that uses the folder, so a
// slow disk keeps no logger from being asked for an open event's samples.
import cores
import io
import tasks
import ./archive { Archive, Stored }
import ./event { Event, Outline }
import ./grace { Work }
import ./printer
import ./report
import ./state { State, samples_wanted }
import ./survey { Survey }
import ./timeline { Window }

const save_retry_delay = 5s

// This is long enough to find every range in a small folder, so that even the first requests are in
// order. It's too short to matter to a new event.
const survey_head_start = 100ms

pub type Saver {
  pub readonly archive: Archive,
  survey: Survey,
  // The reports of the batch that's under way, which are printed together at its end.
  reports: Text = "",
}

// This blocks, so it's for the start of a run.
pub fn Saver.open(folder: Path) -> Saver {
  opened = archive.open(folder)
  survey = Survey.new(opened)
  Saver { archive: opened, survey }
}

pub fn Saver.begin_survey(edit self) {
  _ = tasks.within(survey_head_start, () => {
    while @look() {}
  })
}

// Saves events as they finish, until the task is canceled. Returns those that are waiting for the
// disk to work again.
pub fn Saver.run(edit self, poll: Duration) -> List<Event> {
  claim after State.close_finished(_) returned closed { are_stored_or_in(closed, result) }

  var waiting = List<Event>()
  while @catch_up(poll, is_retrying: not waiting.is_empty()) {
    waiting.append(State.close_finished(Clock.monotonic()))
    waiting = @save(waiting)
  }

  waiting
}

pub spec fn are_stored_or_in(events: [Event], unsaved: [Event]) -> Bool {
  every each in events { Archive.store(_, each) returned _ or unsaved.has(each) }
}

// Spends the pause between saves on the files that are due to be filled, and on the survey. Either
// may take minutes, so they take turns, and what doesn't fit waits for the next pause. Returns
// false if the task is canceled.
fn Saver.catch_up(edit self, poll: Duration, is_retrying: Bool) -> Bool {
  until = Clock.monotonic() + if is_retrying { save_retry_delay } else { poll }
  var due = State.due_fills(Clock.monotonic()).reversed()
  loop {
    if due.pop() is some(file) {
      // At a stop, it could take all the time that the events need.
      @fill(file, () => is_retrying or State.has_open_events())
    }

    is_done = not @look() and due.is_empty()
    if is_done or Clock.monotonic() >= until or tasks.is_canceled() { break }
  }

  @print_reports()
  @write_index()
  tasks.sleep(max(until - Clock.monotonic(), 0s)) is :woke
}

// Looks for unfetched ranges in one more file. Returns false if there was none to look at.
fn Saver.look(edit self) -> Bool {
  note_file(@survey.next(State.held_since()) else return false)
  true
}

// Saves a batch of events, and returns those that couldn't be saved.
pub fn Saver.save(edit self, take events: List<Event>) -> List<Event> {
  claim are_stored_or_in(old events, result)

  // The folder may hold years of events, so it's listed once, however many are saved or fail.
  claim io.list_names.calls.size <= 1

  if events.is_empty() { return [] }
  grace.allow(:finishing, () => @list_folder()) catch e {
    // With no time to save anything, the last listing still shows which events to skip.
    if not grace.is_over(:writing) {
      Log.line("couldn't save any event: {e}")
      return events
    }
  }

  var unsaved = List<Event>()
  for each in take events {
    @fill_each(fills_ahead_of(each), :writing)
    stored = @store(each) catch e {
      if not grace.is_over(:writing) {
        Log.line("couldn't save the event from {timeline.moment(each.window.first)}: {e}")
      }

      unsaved.push(each)
      continue
    }

    if stored is some(file) { @note_stored(file) }
  }

  @write_ledger()
  @print_reports()
  unsaved
}

// A stop doesn't interrupt a save while it has time.
fn Saver.store(edit self, finished: Event) -> Stored? {
  grace.allow(:writing, () => @archive.store(finished))
}

// Samples that arrived for a file go in before an event is joined to it, unless the event has them
// too. Otherwise its report would call them missing.
fn fills_ahead_of(closed: Event) -> List<Window> {
  State.fills_during(closed.window)
    .filter(file => not closed.knows_all_of(State.fill_for(file).recordings))
}

// Fills every file that has anything new, due or not, until a stop's time has run out.
pub fn Saver.fill_all(edit self) {
  @fill_each(State.all_fills(), :starting_fills)
  @print_reports()
}

// Fills the files in turn, until a stop has no more time for that kind of work.
fn Saver.fill_each(edit self, files: [Window], work: Work) {
  claim before Saver.fill(_, _, _) { last grace.is_over(work) returned false }

  for file in files {
    if grace.is_over(work) { break }
    @fill(file, () => false)
  }
}

// Writes what has arrived for a file. If that fails or runs out of time, the collector keeps it.
fn Saver.fill(edit self, file: Window, is_in_the_way: concurrent nonblocking fn() -> Bool) {
  claim before Archive.fill(_, arrived) { last State.fill_for(file) returned arrived }
  claim before State.note_file(_) { Archive.fill returned _ }

  arrived = State.fill_for(file)
  filling = grace.allow(:writing, () => {
    grace.give_way(is_in_the_way, () => @archive.fill(arrived))
  }) catch e {
    is_put_off = e is cores.Interrupted(_) | io.Error { reason: :canceled, .. }
    if not is_put_off {
      Log.line("couldn't fill the event from {timeline.moment(file.first)}: {e}")
      State.note_failed_fill(file, Clock.monotonic() + save_retry_delay)
    }

    return
  }

  match filling {
    :stored(stored) => @note_stored(stored)
    :gone => note_file(Outline { window: file, finding: :gone })
    :damaged => note_file(Outline { window: file, finding: :damaged })
  }
}

fn Saver.note_stored(edit self, stored: Stored) {
  outline = stored.event.outline()
  note_file(outline)
  grace.allow(:finishing, () => @survey.note_stored(stored.name, outline))
  @reports.add(report.saved(stored))
}

fn note_file(file: Outline) {
  State.note_file(file)
  if file.finding is :lacking(_) { samples_wanted.wake_all() }
}

fn Saver.print_reports(edit self) { printer.print(replace(edit @reports, "")) }

pub fn Saver.list_folder(edit self) { @archive.begin_batch() }

pub fn Saver.write_ledger(edit self) { grace.allow(:finishing, () => @archive.end_batch()) }

pub fn Saver.write_index(edit self) { grace.allow(:finishing, () => @survey.write_index()) }
