// Standard error. The usual log blocks every task while that's full, so a stalled reader would stop
// the fetching and the saving. This one drops a line instead. Only `write_whole` waits, and that's
// for the NOT SAVED reports at the end of a stop.
import exec { Exec }
import io
import net { ConnId, Net }
import system
import tasks

// A reader that pauses for longer than this has stalled.
const longest_pause = 5s

pub type DroppingLog { stream: ConnId? }

pub fn DroppingLog.new() -> DroppingLog {
  DroppingLog { stream: if Exec.standard_stream(:error) is :ok(stream) { stream } else { none } }
}

pub DroppingLog is Log {
  forward is_enabled

  // Whatever there's no room for is dropped.
  fn line(self, line: LogLine) {
    stream = @stream else return Log.line(line)
    _ = Net.write_some(stream, "{line}\n")
  }

  fn record(self, record: system.LogRecord) { @line(record.text()) }
}

// Writes text that mustn't be dropped while anyone is reading. A full log has `first_wait` to show
// that it's being read, and after that its reader may pause for longer.
pub fn write_whole(text: Str, first_wait: Duration) {
  :ok(stream) = Exec.standard_stream(:error) else return io.print_error(text)

  // An earlier write may have stopped in the middle of a line.
  whole = "\n{text}"
  :sent(at_once) = Net.write_some(stream, whole) else return
  rest = whole.bytes[at_once..]
  tasks.uncanceled(forever, () => {
    (_, read) = net.write_counted(stream, rest, min(first_wait, longest_pause))
    if 0 < read < rest.size { _ = net.write_counted(stream, rest[read..], longest_pause) }
  })
}

// The runtime's own last message doesn't go through this log, and waits for room. This drops it.
pub fn close_stderr() {
  if Exec.standard_stream(:error) is :ok(stream) { Net.close(stream) }
}
