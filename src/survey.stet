// Finds the unfetched ranges in the files that were in the folder at the start. There may be years
// of them, so this goes a file at a time, while the loggers are being asked.
import cores
import io
import tasks
import ./archive { Archive, Entry }
import ./drafts { path_of }
import ./event { Outline }
import ./event_file
import ./index { Index }
import ./timeline { Time, Window }

const retry_delay = 5s

pub type Survey {
  folder: Path,
  index: Index,
  has_read_index: Bool = false,
  // The newest is first, so the oldest is cheap to remove.
  unread: List<Entry>,
  // The files that couldn't be read, which are tried again after the others.
  failed: List<Entry> = [],
  retry_at: MonotonicTime = MonotonicTime.distant_past(),
  has_logged: Bool = false,
}

pub fn Survey.new(saved: Archive) -> Survey {
  Survey { folder: saved.folder, index: Index.new(saved.folder), unread: saved.entries.reversed() }
}

// Looks at the oldest file that reaches `held_since`, since a logger may still have its samples, or
// else at the oldest of all. Returns none if there's none to look at for now.
pub fn Survey.next(edit self, held_since: Time) -> Outline? {
  if not @has_read_index { @read_index() }
  while not tasks.is_canceled() {
    if @unread.is_empty() and Clock.monotonic() >= @retry_at {
      @unread = replace(edit @failed, []).sorted_by(entry => -entry.window.first)
    }

    if @unread.is_empty() { return none }
    held = @unread.partition_point(entry => entry.window.last >= held_since)
    at = (if held > 0 { held } else { @unread.size }) - 1
    outline = @outline_of(@unread[at]) catch e {
      if tasks.is_canceled() { return none }
      if not @has_logged {
        Log.line("couldn't look for unfetched ranges, and will try again: {e}")
      }

      @has_logged = true
      @failed.push(@unread.remove(at))
      @retry_at = Clock.monotonic() + retry_delay
      continue
    }

    _ = @unread.remove(at)
    return outline
  }

  none
}

fn Survey.read_index(edit self) {
  @index.read(Set.of(@unread.map(entry => entry.name))) catch e {
    if tasks.is_canceled() { return }
    Log.line("couldn't load the index: {e}")
  }

  @has_read_index = true
}

// A damaged file can pass for finished, since neither the index nor the quick look at its text
// tells them apart. Nothing is fetched for either.
fn Survey.outline_of(edit self, entry: Entry) -> Outline {
  gone = Outline { window: entry.window, finding: :gone }

  // This comes first, so that a file that changes meanwhile is read again at the next start.
  file = stat(@folder, entry.name) else return gone
  if @index.shortfalls_of(entry.name, file) is some(shortfalls) {
    return Outline.new(entry.window, shortfalls)
  }

  outline = read_outline(@folder, entry) catch io.Error { reason: :missing, .. } { return gone }
  @index.add(entry.name, file, outline.shortfalls())
  outline
}

// A file that has just been stored is known better than any that it overlaps.
pub fn Survey.note_stored(edit self, name: Str, outline: Outline) {
  @unread.retain(entry => not entry.window.overlaps(outline.window))
  @failed.retain(entry => not entry.window.overlaps(outline.window))

  // Without a note, the next start reads the file.
  file = stat(@folder, name) catch _ { return }
  if file is some(found) { @index.add(name, found, outline.shortfalls()) }
}

pub fn Survey.write_index(edit self) {
  @index.write() catch e { Log.line("couldn't update the index: {e}") }
}

fn stat(folder: Path, name: Str) -> io.Stat? {
  cores.without_blocking(() => io.stat(path_of(folder, name)))
}

fn read_outline(folder: Path, entry: Entry) -> Outline {
  path = path_of(folder, entry.name)
  window = entry.window
  contents = cores.without_blocking(() => io.read(path))
  cores.compute(() => decode_outline(contents, window)) else fail io.error(path, :canceled)
}

fn decode_outline(contents: [u8], window: Window) -> Outline {
  // Most files are finished, and this is far quicker than decoding them.
  if not contents.contains(`"unfetched"`) { return Outline { window, finding: :finished } }
  damaged = Outline { window, finding: :damaged }
  saved = event_file.decode(contents) catch _ { return damaged }
  if saved.window == window { saved.outline() } else { damaged }
}
