// What the worker does once it's told to stop. grace.stet says how long each step may take.
import tasks
import ./event { Event }
import ./grace
import ./losses
import ./printer
import ./saver { Saver }
import ./state { State }
import ./timeline

// The loggers are no longer being asked, and `waiting` has the events whose saves have failed so
// far. Returns how many events and fills were reported as not saved.
pub fn finish(edit saver: Saver, take waiting: List<Event>) -> Int {
  // The events go first, since a later run can still fill the files.
  unsaved = saver.save(waiting + State.close_all())
  if not unsaved.is_empty() and grace.is_over(:writing) {
    Log.line("ran out of time to save the events")
  }

  saver.fill_all()

  // Even with nothing to save, an earlier batch may have failed to update the ledger.
  saver.write_ledger()
  saver.write_index()

  // What's left is accounted for, apart from the files that have been moved away.
  unwritten = State.fills_during(timeline.all_time)
  if not (unsaved.is_empty() and unwritten.is_empty()) { list_again(edit saver) }
  unfilled = saver.archive.still_here(unwritten)
  failed = unfilled.filter(file => State.has_fill_failed(file))
  count = losses.print(saver.archive, unsaved, failed.map(file => State.fill_for(file)))
  log_files_left(unfilled.size - failed.size)
  count
}

// If the folder can't be listed now, the last listing will do.
fn list_again(edit saver: Saver) {
  limit = grace.time_left(:listing)
  grace.allow(:reading, () => tasks.limit_waits(limit, () => saver.list_folder())) catch _ {}
}

fn log_files_left(count: Int) {
  if count == 0 { return }

  // The log may share a pipe with the reports, which would leave no room for this line.
  _ = printer.flush()
  if count == 1 { return Log.line("stopped with 1 file left to fill") }
  Log.line("stopped with {count} files left to fill")
}
