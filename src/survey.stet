// Finds the unfetched ranges in the files that were in the folder at the start. There may be years
// of them, so this goes a file at a time, while the loggers are being asked.
import cores
import io
import tasks
import ./archive { Archive, Entry }
import ./drafts { path_of }
import ./event { Outline }
import ./event_file
import ./timeline { Time, Window }

const retry_delay = 5s

pub type Survey {
  folder: Path,
  // The newest is first, so the oldest is cheap to remove.
  unread: List<Entry>,
  // The files that couldn't be read, which are tried again after the others.
  failed: List<Entry> = [],
  retry_at: MonotonicTime = MonotonicTime.distant_past(),
  has_logged: Bool = false,
}

pub fn Survey.new(saved: Archive) -> Survey {
  Survey { folder: saved.folder, unread: saved.entries.reversed() }
}

// Looks at the oldest file that reaches `held_since`, since a logger may still have its samples, or
// else at the oldest of all. Returns none if there's none to look at for now.
pub fn Survey.next(edit self, held_since: Time) -> Outline? {
  while not tasks.is_canceled() {
    if @unread.is_empty() and Clock.monotonic() >= @retry_at {
      @unread = replace(edit @failed, []).sorted_by(entry => -entry.window.first)
    }

    if @unread.is_empty() { return none }
    held = @unread.partition_point(entry => entry.window.last >= held_since)
    at = (if held > 0 { held } else { @unread.size }) - 1
    outline = read_outline(@folder, @unread[at]) catch e {
      if tasks.is_canceled() { return none }
      if not @has_logged {
        Log.line("couldn't look for unfetched ranges, and will try again: {e}")
      }

      @has_logged = true
      @failed.push(@unread.remove(at))
      @retry_at = Clock.monotonic() + retry_delay
      continue
    }

    _ = @unread.remove(at)
    return outline
  }

  none
}

// A file that has just been stored is known better than any that it overlaps.
pub fn Survey.note_stored(edit self, file: Outline) {
  @unread.retain(entry => not entry.window.overlaps(file.window))
  @failed.retain(entry => not entry.window.overlaps(file.window))
}

// A file that has gone or is damaged lacks nothing that could be filled in.
fn read_outline(folder: Path, entry: Entry) -> Outline {
  path = path_of(folder, entry.name)
  window = entry.window
  contents = cores.without_blocking(() => io.read(path)) catch io.Error { reason: :missing, .. } {
    return Outline { window }
  }

  cores.compute(() => outline_of(contents, window)) else fail io.error(path, :canceled)
}

fn outline_of(contents: [u8], window: Window) -> Outline {
  // Most files are complete, and this is far quicker than decoding them.
  if not contents.contains(`"unfetched"`) { return Outline { window } }
  saved = event_file.decode(contents) catch _ { return Outline { window } }
  if saved.window == window { saved.outline() } else { Outline { window } }
}
