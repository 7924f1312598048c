// The folder of saved events, in which no two files overlap. A trigger can be heard of after the
// event that it overlaps was saved, as when a logger comes back or the worker restarts. So each
// save takes in the files that it overlaps.
import cores
import io
import ./event { Event, Logger }
import ./event_file
import ./timeline { Window }
import ./track { Sample }

// `event` is all that's in the file, and `replaced` names the other files that it took in.
pub data Stored { name: Text, event: Event, replaced: List<Text> }

data Entry { name: Text, window: Window }

data DamagedFile { name: Text, message: Text }

// It's safe to try this again after a failure. A disk that hangs holds up only this task.
pub fn store(folder: Path, collected: Event) -> Stored {
  claim never uses files except [merge_and_save, io.rename_new]
  claim if succeeds { merge_and_save(folder, collected) returned result }

  loop {
    return cores.without_blocking(() => merge_and_save(folder, collected)) catch DamagedFile(file) {
      set_aside(folder, file)
      continue
    }
  }
}

fn merge_and_save(folder: Path, collected: Event) -> Stored {
  claim never uses files except [files.read, write, remove]
  claim write.calls.size <= 1
  claim before list(used) { used == folder }
  claim before load(used, _) { used == folder }
  claim before write(used, _) { used == folder }
  claim before remove(used, _) { used == folder }

  // The new file holds the collected event, and all of the files that it overlaps.
  claim before write(_, merged) {
    merged.includes(collected)
      and has_loaded_events(merged)
      and has_loaded_readings(merged)
      and has_no_other_readings(merged, collected)
      and has_no_other_oldest(merged, collected)
      and any list(_) returned entries {
        every entry in entries {
          if entry.window.overlaps(merged.window) { load(_, entry) returned _ }
        }
      }
  }

  // A file is only removed once it has been read, and another that holds it is on the disk.
  claim before remove(_, name) {
    any write(_, merged) returned _ {
      name != event_file.name_for(merged.window)
        and any load(_, entry) returned earlier { entry.name == name and merged.includes(earlier) }
    }
  }

  // Afterward, no other file overlaps the new one.
  claim if succeeds {
    write(_, result.event) returned _
      and result.name == event_file.name_for(result.event.window)
      and any list(_) returned entries {
        every entry in entries {
          if entry.window.overlaps(result.event.window) {
            entry.name == result.name or remove(_, entry.name) returned _
          }
        }
      }
  }

  var merged = collected, absorbed = List<Text>(), entries = list(folder)
  spec listed = entries
  while entries.find_where(entry => entry.window.overlaps(merged.window)) is some(at) {
    invariant merged.includes(collected)
    invariant has_loaded_events(merged) and has_no_other_oldest(merged, collected)

    // Each file absorbs what's merged so far, so a saved reading wins over one that's just fetched.
    invariant has_loaded_readings(merged) and has_no_other_readings(merged, collected)
    invariant every entry in listed {
      entries.has(entry) or (absorbed.has(entry.name) and load(_, entry) returned _)
    }

    invariant every name in absorbed {
      any load(_, entry) returned _ { entry.name == name }
    }

    entry = entries.remove(at)
    var earlier = load(folder, entry)
    earlier.absorb(merged)
    merged = earlier
    absorbed.push(entry.name)
  }

  write(folder, merged)
  name = event_file.name_for(merged.window)
  replaced = absorbed.filter(each => each != name)
  prove every entry in listed {
    if entry.window.overlaps(merged.window) { entry.name == name or replaced.has(entry.name) }
  }

  for each in replaced { remove(folder, each) }

  prove every each in replaced { remove(_, each) returned _ }

  Stored { name, event: merged, replaced }
}

spec fn has_loaded_events(merged: Event) -> Bool {
  every load(_, _) returned earlier { merged.includes(earlier) }
}

// A reading that was saved is unchanged, unless two of the files disagreed about it.
spec fn has_loaded_readings(merged: Event) -> Bool {
  every load(_, _) returned earlier {
    every logger: Logger {
      every sample: Sample {
        not earlier.holds(logger, sample)
          or merged.holds(logger, sample)
          or any load(_, _) returned other {
            other.has_number(logger, sample.number) and not other.holds(logger, sample)
          }
      }
    }
  }
}

spec fn has_no_other_readings(merged: Event, collected: Event) -> Bool {
  every logger: Logger {
    every sample: Sample {
      not merged.holds(logger, sample)
        or collected.holds(logger, sample)
        or any load(_, _) returned earlier { earlier.holds(logger, sample) }
    }
  }
}

spec fn has_no_other_oldest(merged: Event, collected: Event) -> Bool {
  every own in merged.recordings {
    collected.has_oldest(own.logger, own.oldest)
      or any load(_, _) returned earlier { earlier.has_oldest(own.logger, own.oldest) }
  }
}

fn write(folder: Path, merged: Event) {
  claim never uses files except [io.save]
  claim if succeeds { io.save returned _ }
  claim before io.save(path, contents, is_durable) {
    path == path_of(folder, event_file.name_for(merged.window))
      and contents == event_file.encode(merged).bytes
      and is_durable
  }

  path = path_of(folder, event_file.name_for(merged.window))

  // A long event takes seconds to encode, and the loggers' memory won't wait for that.
  io.save(path, cores.compute(() => event_file.encode(merged)) else fail io.error(path, :canceled))
}

fn remove(folder: Path, name: Text) {
  claim never uses files except [io.remove]
  claim if succeeds { io.remove returned _ }
  claim before io.remove(path, _) { path == path_of(folder, name) }

  io.remove(path_of(folder, name))
}

fn path_of(folder: Path, name: Str) -> Path { "{folder}/{name}" }

// A crash in `store` can leave a file beside its replacement. This finishes the job.
pub fn merge_leftovers(folder: Path) {
  claim never uses files except [files.read, store, set_aside]
  claim if succeeds { last list returned entries and are_apart(entries) }

  while first_overlapping(list(folder)) is some(entry) {
    _ = store(folder, load(folder, entry)) catch DamagedFile(file) {
      set_aside(folder, file)
      continue
    }
  }
}

spec fn are_apart(entries: [Entry]) -> Bool {
  every i in 0..entries.size {
    every j in 0..i { entries[j].window.last < entries[i].window.first }
  }
}

// The entries are in order of their start, so if any overlap, two neighbors do.
fn first_overlapping(entries: [Entry]) -> Entry? {
  proved require is_in_order(entries)
  claim (result is none) == are_apart(entries)

  for i in 1..entries.size {
    if entries[i - 1].window.overlaps(entries[i].window) { return entries[i] }
  }

  none
}

spec fn is_in_order(entries: [Entry]) -> Bool {
  every i in 0..entries.size {
    every j in 0..i { entries[j].window.first <= entries[i].window.first }
  }
}

fn list(folder: Path) -> List<Entry> {
  claim if succeeds { is_in_order(result) }
  claim if succeeds {
    any io.list_names(listed) returned names {
      listed == folder and every name in names {
        if event_file.window_named(name) is some(window) { result.has(Entry { name, window }) }
      }
    }
  }

  entries = io.list_names(folder).filter_map(name => {
    event_file.window_named(name).map(window => Entry { name, window })
  })

  entries.sorted_by(entry => entry.window.first)
}

fn load(folder: Path, entry: Entry) -> Event {
  claim if succeeds { result.window == entry.window }
  claim if succeeds {
    any io.read(path, _) returned contents {
      path == path_of(folder, entry.name)
        and event_file.decode(contents) returns saved
        and saved == result
    }
  }

  path = path_of(folder, entry.name)
  contents = io.read(path)
  decoded = cores.compute(() => event_file.decode(contents)) catch damage {
    fail DamagedFile { name: entry.name, message: damage.message }
  }

  saved = decoded else fail io.error(path, :canceled)
  if saved.window != entry.window {
    fail DamagedFile { name: entry.name, message: "its name isn't its window" }
  }

  saved
}

// A damaged file mustn't keep a new event from being saved.
fn set_aside(folder: Path, file: DamagedFile) {
  aside = "{file.name}.damaged-{Clock.now().ms()}"
  cores.without_blocking(() => io.rename_new(path_of(folder, file.name), path_of(folder, aside)))
  Log.line("moved a damaged event to {aside}: {file.message}")
}
