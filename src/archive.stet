// The folder of saved events, in which no two files overlap. A trigger can be heard of after the
// event that it overlaps was saved, as when a logger comes back or the worker restarts. So each
// save takes in the files that it overlaps.
import cores
import io
import ./event { Event }
import ./event_file
import ./timeline { Window }

// `event` is all that's in the file, and `replaced` names the other files that it took in.
pub data Stored { name: Text, event: Event, replaced: List<Text> }

data Entry { name: Text, window: Window }

data DamagedFile { name: Text, message: Text }

// It's safe to try this again after a failure. A disk that hangs holds up only this task.
pub fn store(folder: Path, collected: Event) -> Stored {
  loop {
    return cores.without_blocking(() => merge_and_save(folder, collected)) catch DamagedFile(file) {
      set_aside(folder, file)
      continue
    }
  }
}

fn merge_and_save(folder: Path, collected: Event) -> Stored {
  // A file is only removed once its replacement is on the disk.
  claim before io.remove(_, _) { io.save returned _ }
  claim if succeeds { io.save returned _ }

  var merged = collected, absorbed = List<Text>(), entries = list(folder)
  while entries.find_where(entry => entry.window.overlaps(merged.window)) is some(at) {
    entry = entries.remove(at)
    var earlier = load(folder, entry)
    earlier.absorb(merged)
    merged = earlier
    absorbed.push(entry.name)
  }

  name = event_file.name_for(merged.window)
  path: Path = "{folder}/{name}"

  // A long event takes seconds to encode, and the loggers' memory won't wait for that.
  io.save(path, cores.compute(() => event_file.encode(merged)) else fail io.error(path, :canceled))

  replaced = absorbed.filter(each => each != name)
  for each in replaced { io.remove("{folder}/{each}") }
  Stored { name, event: merged, replaced }
}

// A crash in `store` can leave a file beside its replacement. This finishes the job.
pub fn merge_leftovers(folder: Path) {
  while first_overlapping(list(folder)) is some(entry) {
    _ = store(folder, load(folder, entry)) catch DamagedFile(file) {
      set_aside(folder, file)
      continue
    }
  }
}

// The entries are in order of their start, so if any overlap, two neighbors do.
fn first_overlapping(entries: [Entry]) -> Entry? {
  for i in 1..entries.size {
    if entries[i - 1].window.overlaps(entries[i].window) { return entries[i] }
  }

  none
}

fn list(folder: Path) -> List<Entry> {
  io.list_names(folder).filter_map(name => {
    event_file.window_named(name).map(window => Entry { name, window })
  })
}

fn load(folder: Path, entry: Entry) -> Event {
  path: Path = "{folder}/{entry.name}"
  contents = io.read(path)
  decoded = cores.compute(() => event_file.decode(contents)) catch damage {
    fail DamagedFile { name: entry.name, message: damage.message }
  }

  saved = decoded else fail io.error(path, :canceled)
  if saved.window != entry.window {
    fail DamagedFile { name: entry.name, message: "its name isn't its window" }
  }

  saved
}

// A damaged file mustn't keep a new event from being saved.
fn set_aside(folder: Path, file: DamagedFile) {
  aside = "{file.name}.damaged-{Clock.now().ms()}"
  cores.without_blocking(() => io.rename_new("{folder}/{file.name}", "{folder}/{aside}"))
  Log.line("moved a damaged event to {aside}: {file.message}")
}
