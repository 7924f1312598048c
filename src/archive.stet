// The folder of saved events, in which no two files overlap. A trigger can be heard of after the
// event that it overlaps was saved, as when a logger comes back or the worker restarts. So each
// save takes in the files that it overlaps. Engineers may move a file away at any time, so a ledger
// remembers what has been here.
import cores
import io
import tasks
import ./drafts { Unsynced, path_of }
import ./event { Event, Fill, Logger, Trigger }
import ./event_file
import ./ledger { Ledger }
import ./timeline { Window }
import ./track { Sample }

// `event` is all that's in the file, and `replaced` names the other files that it took in.
pub data Stored { name: Text, event: Event, replaced: List<Text>, outcome: Outcome = :saved }

// A file that's filled is rewritten with the same window and triggers.
pub type Outcome = saved | filled | unchanged

// What became of a fill that didn't fail. Its file may have been moved away, or be damaged.
pub type Filling = stored(Stored) | gone | damaged

pub data Entry { name: Text, window: Window }

// A key that puts one window's editions in order. Their names only differ in the number, which the
// first has none of, so a longer name is a later edition. As text alone, -10 would come before -9.
fn Entry.edition_order(self) -> (Int, Str) { (@name.size, @name[..]) }

// The folder as it was listed for one batch of saves, which keep the list up to date. It has every
// event's file. One that a save failed to write or to remove may be there, so it's listed too. One
// that has gone is dropped when a save finds that out.
pub type Archive {
  pub readonly folder: Path,
  pub readonly entries: List<Entry>,
  ledger: Ledger,
  // A write that failed may have changed the file without reaching the disk, and wasn't reported.
  // So it's done again, even if the file looks finished. These are events' windows and files'
  // names.
  failed_saves: Set<Window> = Set(),
  failed_fills: Set<Text> = Set(),
}

data DamagedFile { name: Text, message: Text }
data MovedFile { name: Text }

// This blocks, so it's for the start of a run.
pub fn open(folder: Path) -> Archive {
  claim if succeeds { result.folder == folder }

  var archive = Archive { folder, entries: [], ledger: Ledger.read(folder) }
  drafts.discard_all(folder, edit archive.ledger) catch e {
    Log.line("couldn't remove a draft: {e}")
  }

  archive.begin_batch()
  archive.adopt_files() catch e { Log.line("couldn't read the saved triggers: {e}") }
  archive.merge_leftovers()
  archive.end_batch()
  archive
}

pub fn Archive.begin_batch(edit self) {
  claim io.list_names.calls.size <= 1
  claim @folder == old @folder
  claim if succeeds { last list(@folder) returned listed and listed == @entries }

  @entries = list(@folder)
  for entry in @entries {
    if not @ledger.has_name(entry.name) { @ledger.reserve(entry.name) }
  }
}

// If this fails, the events are still saved, and the next call tries again.
pub fn Archive.end_batch(edit self) {
  @ledger.write() catch e { Log.line("couldn't update the ledger: {e}") }
}

// The files that are there count as saved, even if the ledger has no word of them.
fn Archive.adopt_files(edit self) {
  unknown = @entries.filter(entry => not @ledger.has_triggers_of(entry.name))
  if unknown.is_empty() { return }

  // After a kill, a file's name may not be on the disk yet.
  io.sync(@folder)
  for entry in unknown {
    // A file that can't be read doesn't count. It's dealt with if a save overlaps it.
    triggers = read_triggers(path_of(@folder, entry.name)) catch _ { continue }
    @ledger.note_saved(entry.name, triggers)
  }
}

// There may be years of files, so this stops short of the samples.
fn read_triggers(path: Path) -> List<Trigger> {
  var reader = io.reader(path), wanted = 4096
  while reader.fill(wanted) >= wanted
      and not reader.buffered().contains(event_file.end_of_triggers) {
    wanted = 2 * reader.buffered().size
  }

  event_file.decode_triggers(reader.buffered())
}

// Returns none, and writes nothing, if the event has been saved before and moved away. It's safe to
// try this again after a failure. A disk that hangs holds up only this task.
pub fn Archive.store(edit self, collected: Event) -> Stored? {
  claim never uses files except [merge_and_save, load, Archive.add_to, io.rename_new, Ledger.write]
  claim io.list_names never called
  claim @folder == old @folder
  claim if succeeds and result is some(stored) {
    merge_and_save(@folder, _, _, collected) returned stored
      or Archive.add_to(_, _, _, collected) returned stored
  }

  // An event is skipped just if the ledger has all of its triggers and no file overlaps it.
  claim if succeeds and result is none {
    (every trigger in collected.triggers { @ledger.has_trigger(trigger) })
      and every entry in @entries { not entry.window.overlaps(collected.window) }
  }

  claim before merge_and_save(_, listed, known, _) {
    collected.triggers.is_empty()
      or (any trigger in collected.triggers { not known.has_trigger(trigger) })
      or any entry in listed { entry.window.overlaps(collected.window) }
  }

  // Whatever fails, triggers are only noted as saved once their file is on the disk.
  claim before Ledger.note_saved(_, name, _) {
    drafts.create(_, _, name) returned _
      or drafts.update(_, name) returned _
      or (io.sync returned _ and any load(_, entry) returned _ { entry.name == name })
  }

  // Each save is given the whole list, which a file only leaves when it's gone.
  claim before merge_and_save(_, listed, _, _) { has_all_that_are_left(listed, old @entries) }
  claim has_all_that_are_left(@entries, old @entries)
  claim if succeeds and result is some(stored) {
    @entries.has(Entry { name: stored.name, window: stored.event.window })
  }

  loop {
    if @was_moved_away(collected) { return none }

    // A stop that's out of time may have thousands of events to turn away.
    if tasks.is_canceled() { fail io.error(@folder, :canceled) }
    return @try_to_store(collected) catch e {
      match e {
        DamagedFile(file) => {
          set_aside(@folder, edit @ledger, file)
          @entries.retain(entry => entry.name != file.name)
        }
        MovedFile(file) => @entries.retain(entry => entry.name != file.name)
        else => fail e
      }

      continue
    }
  }
}

fn Archive.try_to_store(edit self, collected: Event) -> Stored {
  claim before merge_and_save(_, listed, _, _) { listed == old @entries }
  claim every entry in old @entries { @entries.has(entry) or remove(_, entry.name) returned _ }
  claim if fails MovedFile { name } { fail_if_moved(_, name) failed MovedFile }
  claim if succeeds {
    @entries.has(Entry { name: result.name, window: result.event.window })
  }

  // An event is only added to a file that has just been read, if it overlaps no other.
  claim before Archive.add_to(_, entry, earlier, _) {
    load(old @folder, entry) returned earlier and every other in old @entries {
      if other.window.overlaps(collected.window) { other == entry }
    }
  }

  if not @failed_saves.has(collected.window) and @only_file_of(collected.window) is some(entry) {
    earlier = load(@folder, entry)
    if earlier.has_window_and_triggers_of(collected) { return @add_to(entry, earlier, collected) }
  }

  _ = @failed_saves.add(collected.window)
  stored = merge_and_save(@folder, edit @entries, edit @ledger, collected)
  _ = @failed_saves.swap_remove(collected.window)
  _ = @failed_fills.swap_remove(stored.name)
  stored
}

// Returns the file that has all of the window, unless another overlaps it too.
fn Archive.only_file_of(self, window: Window) -> Entry? {
  [entry] = @entries.filter(entry => entry.window.overlaps(window)) else return none
  if entry.window.covers(window) { entry } else { none }
}

// Adds samples to the file that has their window, and never makes a file. It's safe to try this
// again after a failure.
pub fn Archive.fill(edit self, arrived: Fill) -> Filling {
  claim never uses files except [load, Archive.add_to]
  claim drafts.create never called
  claim if succeeds and result is :stored(stored) { Archive.add_to returned stored }

  // The file that has just been read gets all of the news for its loggers.
  claim before Archive.add_to(_, entry, earlier, added) {
    load(old @folder, entry) returned earlier and added.is_news_for(earlier, arrived)
  }

  claim @folder == old @folder

  loop {
    entry = @latest_file_of(arrived.window) else return :gone
    stored = @try_to_fill(entry, arrived) catch e {
      match e {
        DamagedFile(file) => {
          Log.line("can't fill {file.name}, which is damaged: {file.message}")
          return :damaged
        }
        MovedFile(file) => @entries.retain(each => each.name != file.name)
        else => fail e
      }

      continue
    }

    return :stored(stored)
  }
}

fn Archive.try_to_fill(edit self, entry: Entry, arrived: Fill) -> Stored {
  proved require entry.window.covers(arrived.window)

  earlier = load(@folder, entry)
  news = arrived.news_for(earlier)
  @add_to(entry, earlier, news)
}

// A save that failed partway can leave a file beside the longer one that replaces it.
fn Archive.latest_file_of(self, window: Window) -> Entry? {
  @entries
    .filter(entry => entry.window.covers(window))
    .max_by(entry => (entry.window.last - entry.window.first, entry.edition_order()))
}

// Adds to a file that has just been read as `earlier`, and doesn't write it if nothing is new.
fn Archive.add_to(edit self, entry: Entry, take earlier: Event, added: Event) -> Stored {
  proved require earlier.window.covers(added.window)
  proved require every trigger in added.triggers { earlier.triggers.has(trigger) }
  claim never uses files except [write, io.sync]
  claim before write(used, written, merged, is_new, _) {
    used == old @folder
      and written == entry.name
      and not is_new
      and merged.is_filled_from(old earlier, added)
  }

  // It's rewritten, and called filled, just if there's news or the last try failed.
  claim if succeeds {
    result.name == entry.name
      and if (old earlier).has_no_news_in(added.recordings)
          and not (old @failed_fills).has(entry.name) {
            write never called and result.outcome is :unchanged and result.event == old earlier
          } else {
            (write(_, _, result.event) returned _ or write(_, _, result.event) failed Unsynced)
              and result.outcome is :filled
          }
  }

  claim if fails and write called { @failed_fills.has(entry.name) }

  name = entry.name
  if earlier.knows_all_of(added.recordings) and not @failed_fills.has(name) {
    // A file that was put in the folder during this run counts as saved from now on.
    if not earlier.triggers.all(trigger => @ledger.has_trigger(trigger)) {
      folder = @folder
      cores.without_blocking(() => io.sync(folder))
      @ledger.note_saved(name, earlier.triggers)
    }

    return Stored { name, event: earlier, replaced: [], outcome: :unchanged }
  }

  earlier.absorb(added)
  _ = @failed_fills.add(name)
  write(@folder, name, earlier, is_new: false, edit @ledger) catch Unsynced(e) {
    // If a power cut undoes the fill, the file is as it was, and a later run fills it.
    Log.line("filled {name}, but {e}")
  }

  _ = @failed_fills.swap_remove(name)
  Stored { name, event: earlier, replaced: [], outcome: :filled }
}

fn Archive.was_moved_away(self, collected: Event) -> Bool {
  not collected.triggers.is_empty()
    and collected.triggers.all(trigger => @ledger.has_trigger(trigger))
    and not @entries.any(entry => entry.window.overlaps(collected.window))
}

// Returns those of the windows that a listed file has. They have to be in order, and apart.
pub fn Archive.still_here(self, windows: [Window]) -> List<Window> {
  listed = Set.of(@entries.flat_map(entry => entry.window.overlapping(windows)))
  windows.filter(window => listed.has(window))
}

// Returns the events that overlap the window, as far as their files can be read.
pub fn Archive.readable_during(self, window: Window) -> List<Event> {
  claim never uses files except [io.read]

  @entries.filter_map(entry => {
    if entry.window.overlaps(window) {
      read_event(@folder, entry) catch _ { none }
    } else {
      none
    }
  })
}

spec fn has_all_that_are_left(entries: [Entry], earlier: [Entry]) -> Bool {
  every entry in earlier {
    entries.has(entry)
      or remove(_, entry.name) returned _
      or any set_aside(_, _, file) returned _ { file.name == entry.name }
      or fail_if_moved(_, entry.name) failed MovedFile
  }
}

fn merge_and_save(
  folder: Path,
  edit entries: List<Entry>,
  edit ledger: Ledger,
  collected: Event,
) -> Stored {
  claim never uses files except [files.read, write, remove]
  claim write.calls.size <= 1
  claim before load(used, _) { used == folder }
  claim before write(folder: used) { used == folder }
  claim before remove(used, _) { used == folder }

  claim if fails MovedFile { name } { fail_if_moved(_, name) failed MovedFile }

  // Even after a failure, the list has each file that's left, and any that was being written.
  claim every entry in old entries { entries.has(entry) or remove(_, entry.name) returned _ }
  claim every write(_, name, merged) returned _ {
    entries.has(Entry { name, window: merged.window })
  }

  claim every write(_, name, merged) failed _ { entries.has(Entry { name, window: merged.window }) }

  // The new file holds the collected event, and all of the files that it overlaps.
  claim before write(_, _, merged, _, _) {
    merged.includes(collected)
      and has_loaded_events(merged)
      and has_loaded_readings(merged)
      and has_no_other_readings(merged, collected)
      and has_no_other_oldest(merged, collected)
      and every entry in old entries {
        if entry.window.overlaps(merged.window) { load(_, entry) returned _ }
      }
  }

  // It has a name that was never used, or that of a file with the same window that it has just
  // read.
  claim before write(_, name, merged, is_new, _) {
    if is_new {
      drafts.unused_name(folder, _, merged.window) returned name
    } else {
      load(_, Entry { name, window: merged.window }) returned _
    }
  }

  // A file is only removed once it has been read, and another that holds it is on the disk.
  claim before remove(_, name) {
    any write(_, written, merged) returned _ {
      name != written
        and any load(_, entry) returned earlier { entry.name == name and merged.includes(earlier) }
    }
  }

  // Afterward, no other file overlaps the new one.
  claim if succeeds {
    write(_, result.name, result.event) returned _ and every entry in old entries {
      if entry.window.overlaps(result.event.window) {
        entry.name == result.name or remove(_, entry.name) returned _
      }
    }
  }

  var merged = collected, absorbed = Set<Entry>()
  while entries.first_where(
    entry => entry.window.overlaps(merged.window) and not absorbed.has(entry)
  ) is some(entry) {
    invariant merged.includes(collected)
    invariant has_loaded_events(merged) and has_no_other_oldest(merged, collected)

    // Each file absorbs what's merged so far, so a saved reading wins over one that's just fetched.
    invariant has_loaded_readings(merged) and has_no_other_readings(merged, collected)
    invariant every each in absorbed { load(_, each) returned _ }

    var earlier = load(folder, entry)
    earlier.absorb(merged)
    merged = earlier
    _ = absorbed.add(entry)
  }

  // A file keeps its name while its window is unchanged. If an earlier edition has been put back
  // beside it, that one's name may still be in an archive.
  kept = absorbed.keys()
    .filter(entry => entry.window == merged.window)
    .max_by(entry => entry.edition_order())
    .map(entry => copy entry.name)
  is_new = kept is none
  written = Entry {
    name: kept else drafts.unused_name(folder, ledger, merged.window),
    window: merged.window,
  }

  entries.push_unique(written)
  write(folder, written.name, merged, is_new, edit ledger)

  replaced = absorbed.keys().map(entry => entry.name).filter(name => name != written.name)
  for name in replaced {
    remove(folder, name)
    entries.retain(entry => entry.name != name)
  }

  prove every name in replaced { remove(_, name) returned _ }

  Stored { name: written.name, event: merged, replaced }
}

spec fn has_loaded_events(merged: Event) -> Bool {
  every load(_, _) returned earlier { merged.includes(earlier) }
}

// A reading that was saved is unchanged, unless two of the files disagreed about it.
spec fn has_loaded_readings(merged: Event) -> Bool {
  every load(_, _) returned earlier {
    every logger: Logger {
      every sample: Sample {
        not earlier.has_sample(logger, sample)
          or merged.has_sample(logger, sample)
          or any load(_, _) returned other {
            other.has_number(logger, sample.number) and not other.has_sample(logger, sample)
          }
      }
    }
  }
}

spec fn has_no_other_readings(merged: Event, collected: Event) -> Bool {
  every logger: Logger {
    every sample: Sample {
      not merged.has_sample(logger, sample)
        or collected.has_sample(logger, sample)
        or any load(_, _) returned earlier { earlier.has_sample(logger, sample) }
    }
  }
}

spec fn has_no_other_oldest(merged: Event, collected: Event) -> Bool {
  every own in merged.recordings {
    collected.has_oldest(own.logger, own.oldest)
      or any load(_, _) returned earlier { earlier.has_oldest(own.logger, own.oldest) }
  }
}

fn write(folder: Path, name: Text, merged: Event, is_new: Bool, edit ledger: Ledger) {
  claim never uses files except [drafts.create, drafts.update, Ledger.write, io.exists]
  claim if succeeds { drafts.create returned _ or drafts.update returned _ }
  claim is_new or drafts.create never called
  claim if fails MovedFile { name: moved } { fail_if_moved(_, moved) failed MovedFile }
  claim before drafts.create(used, _, created, contents) {
    used == folder and created == name and contents == event_file.encode(merged).bytes
  }

  claim before Ledger.note_saved(_, _, triggers) { triggers == merged.triggers }
  claim before drafts.update(used, updated, contents) {
    used == folder and updated == name and contents == event_file.encode(merged).bytes
  }

  path = path_of(folder, name)

  // A long event takes seconds to encode, and the loggers' memory won't wait for that.
  contents = cores.compute(() => event_file.encode(merged)) else fail io.error(path, :canceled)
  if is_new {
    drafts.create(folder, edit ledger, name, contents)
  } else {
    // If the worker is killed just after the update, the next start has to read the new triggers.
    if not merged.triggers.all(trigger => ledger.has_trigger(trigger)) {
      ledger.reserve(name)
      ledger.write()
    }

    drafts.update(folder, name, contents) catch io.Error(failure) {
      // A failed write mustn't pass for one that was only interrupted.
      fail_if_moved(folder, name) catch cores.Interrupted(_) {}
      fail failure
    }
  }

  ledger.note_saved(name, merged.triggers)
}

// A failure's reason can't settle this, since a broken link is `missing` too.
fn fail_if_moved(folder: Path, name: Text) {
  if not cores.without_blocking(() => io.exists(path_of(folder, name))) { fail MovedFile { name } }
}

fn remove(folder: Path, name: Text) {
  claim never uses files except [io.remove]
  claim if succeeds { io.remove returned _ }
  claim before io.remove(path, _) { path == path_of(folder, name) }

  cores.without_blocking(() => io.remove(path_of(folder, name)))
}

// A crash in `store` can leave a file beside its replacement. This finishes the job.
fn Archive.merge_leftovers(edit self) {
  claim never uses files except [files.read, Archive.store, set_aside]
  claim @folder == old @folder
  claim if succeeds { last list returned entries and are_apart(entries) }

  loop {
    @begin_batch()
    entry = first_overlapping(@entries) else return
    _ = @store(load(@folder, entry)) catch e {
      match e {
        DamagedFile(file) => set_aside(@folder, edit @ledger, file)
        MovedFile(_) => {}
        else => fail e
      }

      continue
    }
  }
}

spec fn are_apart(entries: [Entry]) -> Bool {
  every i in 0..entries.size {
    every j in 0..i { entries[j].window.last < entries[i].window.first }
  }
}

// The entries are in order of their start, so if any overlap, two neighbors do.
fn first_overlapping(entries: [Entry]) -> Entry? {
  proved require is_in_order(entries)
  claim (result is none) == are_apart(entries)

  for i in 1..entries.size {
    if entries[i - 1].window.overlaps(entries[i].window) { return entries[i] }
  }

  none
}

spec fn is_in_order(entries: [Entry]) -> Bool {
  every i in 0..entries.size {
    every j in 0..i { entries[j].window.first <= entries[i].window.first }
  }
}

fn list(folder: Path) -> List<Entry> {
  claim if succeeds { is_in_order(result) }
  claim if succeeds {
    any io.list_names(listed) returned names {
      listed == folder and every name in names {
        if event_file.window_named(name) is some(window) { result.has(Entry { name, window }) }
      }
    }
  }

  // There may be too many names to go through in the time that a stop has left.
  names = cores.without_blocking(() => io.list_names(folder))
  cores.compute(() => entries_named(names)) else fail io.error(folder, :canceled)
}

fn entries_named(names: [Text]) -> List<Entry> {
  entries = names.filter_map(name => {
    event_file.window_named(name).map(window => Entry { name, window })
  })

  entries.sorted_by(entry => entry.window.first)
}

fn load(folder: Path, entry: Entry) -> Event {
  claim if succeeds { result.window == entry.window }
  claim if succeeds {
    any io.read(path, _) returned contents {
      path == path_of(folder, entry.name)
        and event_file.decode(contents) returns saved
        and saved == result
    }
  }

  read_event(folder, entry) catch io.Error(failure) {
    fail_if_moved(folder, entry.name)
    fail failure
  }
}

fn read_event(folder: Path, entry: Entry) -> Event {
  path = path_of(folder, entry.name)
  contents = cores.without_blocking(() => io.read(path))
  decoded = cores.compute(() => event_file.decode(contents)) catch damage {
    fail DamagedFile { name: entry.name, message: damage.message }
  }

  saved = decoded else fail io.error(path, :canceled)
  if saved.window != entry.window {
    fail DamagedFile { name: entry.name, message: "its name isn't its window" }
  }

  saved
}

// A damaged file mustn't keep a new event from being saved.
fn set_aside(folder: Path, edit ledger: Ledger, file: DamagedFile) {
  aside = "{file.name}.damaged-{Clock.now().ms()}"
  {
    // This comes first, or after a crash the file would seem to have been archived.
    ledger.forget(file.name)
    ledger.write()
    cores.without_blocking(() => io.rename_new(path_of(folder, file.name), path_of(folder, aside)))
    Log.line("moved a damaged event to {aside}: {file.message}")
  } catch io.Error { reason: :missing, .. } {}
}
