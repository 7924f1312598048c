// A log that never waits. The usual one blocks every task while standard error is full, so a
// stalled reader would stop the fetching and the saving.
import exec { Exec }
import net { ConnId, Net }
import system

pub type DroppingLog { stream: ConnId? }

pub fn DroppingLog.new() -> DroppingLog {
  DroppingLog { stream: if Exec.standard_stream(:error) is :ok(stream) { stream } else { none } }
}

pub DroppingLog is Log {
  forward is_enabled

  // Whatever there's no room for is dropped.
  fn line(self, line: LogLine) {
    stream = @stream else return Log.line(line)
    _ = Net.write_some(stream, "{line}\n")
  }

  fn record(self, record: system.LogRecord) { @line(record.text()) }
}

// The runtime's own last message doesn't go through this log, and waits for room. This drops it.
pub fn close_stderr() {
  if Exec.standard_stream(:error) is :ok(stream) { Net.close(stream) }
}
