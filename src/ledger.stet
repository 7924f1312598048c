// What has been saved in a folder, whether or not it's still there: the files' names and their
// triggers. The ledger's file has a line for each change, with a checksum, so that damage can't
// make up a trigger.
import cores
import io
import json { Json }
import ./checked_line
import ./event { Trigger }
import ./event_file

const file_name = ".ledger"

// With this first line, a file that has been emptied shows as damaged.
const heading =
  "# What has been saved in this folder. Leave this file here when you archive events."

type Change =
  | reserved(name: Text)                        // A file has this name, or is about to.
  | saved(name: Text, triggers: List<Trigger>)  // It's on the disk, with these new triggers.
  | released(name: Text)                        // No file got the name after all.
  | spoiled(name: Text)                         // The file is damaged, so only its name counts.

Change is Json { is_saved = true }

pub type Ledger {
  path: Path,
  names: Set<Text> = Set(),
  triggers: Set<Trigger> = Set(),
  // The files whose triggers are all known.
  settled: Set<Text> = Set(),
  // What the ledger's file should hold.
  lines: Text = "{heading}\n",
  // How much of that this run has written. It doesn't add to an earlier run's file, whose end may
  // not have reached the disk.
  written: Size? = none,
  // A folder gets no ledger until there's something to put in it.
  is_needed: Bool = false,
}
  claim if @written is some(end) { end <= @lines.size }

  // A trigger only comes to count as saved by being noted as saved.
  claim every method except [note_saved, apply] {
    every trigger in @triggers { (old @triggers).has(trigger) }
  }

  // A name stays used, whatever becomes of its file, unless it's given back because no file got it.
  claim every method except [release, apply] {
    every name in old @names { @names.has(name) }
  }

// Keeps every line that's sound. It writes nothing, so the next `write` mends any damage.
pub fn Ledger.read(folder: Path) -> Ledger {
  var ledger = Ledger { path: "{folder}/{file_name}" }
  contents = io.read(ledger.path) catch e {
    if e.reason is not :missing { set_aside(folder, e) }
    return ledger
  }

  for line in contents.split('\n') {
    if decode(line) is some(change) { ledger.apply(change) }
  }

  if contents != ledger.lines.bytes { log_damage() }
  ledger.is_needed = true
  ledger
}

// It may be readable again later, so it isn't written over.
fn set_aside(folder: Path, failure: io.Error) {
  aside = "{file_name}.damaged-{Clock.now().ms()}"
  io.rename_new("{folder}/{file_name}", "{folder}/{aside}")
  Log.line("moved a damaged ledger to {aside}: {failure}")
}

fn log_damage() {
  Log.line("the folder's .ledger is damaged, so events that were moved away may be saved again")
}

// Makes the changes so far durable, and restores the file if it has been removed or cut meanwhile.
// The other methods only change what's in memory.
pub fn Ledger.write(edit self) {
  claim never uses files except [io.stat, io.save, append]
  claim before io.save(path, _, is_durable) { path == old @path and is_durable }
  claim before append(path, _) { path == old @path }

  if not @is_needed { return }
  path = @path
  lines = @lines.bytes
  size = cores.without_blocking(() => io.stat(path))?.size
  if @written == lines.size and size == lines.size { return }

  // After a failure the file's end can't be trusted, so the next try replaces it.
  written = @written.take()
  if written is some(end) and size == end {
    cores.without_blocking(() => append(path, lines[end..]))
  } else {
    if written is not none and size is not none { log_damage() }
    cores.without_blocking(() => io.save(path, lines))
  }

  @written = lines.size
}

fn append(path: Path, lines: [u8]) {
  file = io.open_to_write(path, create: false, durable: false)
  file.add(lines)
  file.sync()
}

pub fn Ledger.has_name(self, name: Str) -> Bool { @names.has(name) }

pub fn Ledger.has_trigger(self, trigger: Trigger) -> Bool { @triggers.has(trigger) }

pub fn Ledger.has_triggers_of(self, name: Str) -> Bool { @settled.has(name) }

// Notes that a file has this name, or is about to, and that it may have triggers that aren't known.
pub fn Ledger.reserve(edit self, name: Str) { @apply(:reserved(name)) }

// Notes that this file is on the disk, with these triggers.
pub fn Ledger.note_saved(edit self, name: Str, triggers: [Trigger]) {
  claim every trigger: Trigger {
    @has_trigger(trigger) == ((old self).has_trigger(trigger) or triggers.has(trigger))
  }

  added = triggers.filter(trigger => not @has_trigger(trigger))
  if not (added.is_empty() and @has_triggers_of(name)) { @apply(:saved(name, added)) }
}

// Gives back a name that no file got.
pub fn Ledger.release(edit self, name: Str) {
  if @has_name(name) { @apply(:released(name)) }
}

// Forgets the triggers in a damaged file's window, so that they're saved again. Its name stays
// used, since an archive may have the file whole.
pub fn Ledger.forget(edit self, name: Str) { @apply(:spoiled(name)) }

fn Ledger.apply(edit self, change: Change) {
  match change {
    :reserved(name) | :spoiled(name) => {
      _ = @names.add(name)
      _ = @settled.swap_remove(name)
    }
    :saved(name, triggers) => {
      _ = @names.add(name)
      _ = @settled.add(name)
      @triggers.extend(triggers)
    }
    :released(name) => {
      _ = @names.swap_remove(name)
      _ = @settled.swap_remove(name)
    }
  }

  if change is :spoiled(name) and event_file.window_named(name) is some(window) {
    @triggers.retain(trigger => not (window.first <= trigger.time <= window.last))
  }

  @lines.add(encode(change))
  @is_needed = true
}

fn encode(change: Change) -> Text { checked_line.encode(json.encode(change)) }

fn decode(line: [u8]) -> Change? {
  json.decode_saved<Change>(try checked_line.decode(line)) catch _ { none }
}
