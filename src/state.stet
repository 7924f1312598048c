// The collector, as the tasks share it.
import tasks
import ./collector { Collector }

// This wakes the loggers' tasks when an event or a file may want more samples.
pub const samples_wanted = tasks.Notify.new()

pub shared port State = Collector {
  next_request,
  has_samples_ready,
  is_caught_up,
  receive,
  note_try,
  note_failure,
  new_long_events,
  close_finished,
  close_all,
  has_open_events,
  note_file,
  due_fills,
  fills_during,
  all_fills,
  fill_for,
  note_failed_fill,
  has_fill_failed,
  held_since,
}
