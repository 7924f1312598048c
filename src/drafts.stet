// Puts an event's file in the folder, and never under the name of one that was moved away.
//
// A file can be moved the instant that it appears, so its name goes in the ledger first. But a save
// that fails or is killed mustn't use up a name. So the file is written as a hidden draft before
// that, and renamed afterward: a name whose draft is still there has never been used.
import cores
import io
import ./event_file
import ./grace
import ./ledger { Ledger }
import ./timeline { Window }

// The draft of a new version of a file. It says nothing about that file's name.
const update_draft = ".draft"

// A file was replaced, but a stop had no time to sync the folder, so a power cut could undo that.
pub data Unsynced {}

pub Unsynced is Shown {
  fn text(self) -> LogLine { "there was no time to sync the folder" }
}

pub fn path_of(folder: Path, name: Str) -> Path { "{folder}/{name}" }

fn draft_of(folder: Path, name: Str) -> Path { path_of(folder, ".{name}.draft") }

pub fn unused_name(folder: Path, ledger: Ledger, window: Window) -> Text {
  claim if succeeds {
    not ledger.has_name(result) or has_draft(folder, result) returned true
  }

  var edition = 1
  loop {
    name = event_file.name_for(window, edition)
    if not ledger.has_name(name) or has_draft(folder, name) { return name }
    edition += 1
  }
}

fn has_draft(folder: Path, name: Str) -> Bool {
  cores.without_blocking(() => io.exists(draft_of(folder, name)))
}

// Writes a file, whole or not at all, under a name that has never been used.
pub fn create(folder: Path, edit ledger: Ledger, name: Str, contents: [u8]) {
  claim never uses files except [has_draft, discard, io.stage, Ledger.write, io.rename, io.sync]
  claim before io.stage(_, staged, _, is_durable) { staged == contents and is_durable }
  claim if succeeds { io.rename returned _ }
  claim after io.rename(_, _, _) returned _ { io.sync(folder) called }
  claim if succeeds { io.sync(folder) returned _ }

  // The file only appears once its draft and its name are on the disk.
  claim before io.rename(from, to, _) {
    to == path_of(folder, name) and io.stage(_, _, from) returned _ and Ledger.write returned _
  }

  claim before Ledger.write(written) { io.stage never called or written.has_name(name) }
  claim before Ledger.reserve(_, _) { io.stage returned _ }

  if has_draft(folder, name) { discard(folder, edit ledger, name) }

  path = path_of(folder, name)
  draft = draft_of(folder, name)
  cores.without_blocking(() => io.stage(path, contents, at: draft))
  ledger.reserve(name)
  ledger.write()
  cores.without_blocking(() => {
    // A durable rename would sync the contents a second time.
    io.rename(draft, path, durable: false)
    io.sync(folder)
  })
}

// Replaces a file, whole or not at all. If it has been moved away, this fails with `missing`, where
// a rename would bring its name back. If it's interrupted, the file is as it was.
pub fn update(folder: Path, name: Str, contents: [u8]) {
  claim never uses files except [
    io.stage,
    io.swap,
    io.rename,
    io.remove,
    io.sync,
    io.exists,
    io.is_open_for_writing,
  ]
  claim before io.stage(_, staged, _, _) { staged == contents }
  claim before io.remove(removed, _) { removed == path_of(folder, update_draft) }
  claim if succeeds { io.swap returned true or io.rename returned _ }

  // The draft is synced before it takes the file's place, and the folder is synced afterward.
  claim before io.swap(from, to, _) { is_ready_to_replace(folder, name, from, to) }
  claim before io.rename(from, to, _) {
    is_ready_to_replace(folder, name, from, to) and io.exists(to) returned true
  }

  claim before settle(_) { io.swap returned true or io.rename returned _ }
  claim if succeeds { settle(folder) returned _ }

  // A fill that's left for lack of time hasn't touched its file.
  claim if fails cores.Interrupted(_) { io.swap never called and io.rename never called }
  claim if fails Unsynced(_) { io.swap returned true or io.rename returned _ }

  path = path_of(folder, name)
  draft = path_of(folder, update_draft)
  cores.without_blocking(() => {
    io.remove(draft, durable: false)
    io.stage(path, contents, at: draft, durable: false)
    io.sync(draft)
  })

  // From here on the file may have changed, so these steps get a little longer.
  grace.allow(:finishing, () => {
    cores.without_blocking(() => put_in_place(draft, path)) catch cores.Interrupted(_) {
      fail io.error(path, :busy)
    }

    cores.without_blocking(() => settle(folder)) catch cores.Interrupted(_) { fail Unsynced {} }
  })
}

spec fn is_ready_to_replace(folder: Path, name: Str, from: Path, to: Path) -> Bool {
  to == path_of(folder, name) and io.stage(_, _, from) returned _ and io.sync(from) returned _
}

fn put_in_place(draft: Path, path: Path) {
  // A swap refuses a file that's open for writing, and some disks can't swap at all.
  if io.is_open_for_writing(path) != true and io.swap(draft, path, durable: false) { return }
  if not io.exists(path) { fail io.error(path, :missing) }
  io.rename(draft, path, durable: false)
}

fn settle(folder: Path) {
  claim if succeeds { io.sync(folder) returned _ }

  io.sync(folder)
  io.remove(path_of(folder, update_draft), durable: false)
}

// Removes the drafts that an earlier run left.
pub fn discard_all(folder: Path, edit ledger: Ledger) {
  for draft in io.list_names(folder) {
    if draft == update_draft { io.remove(path_of(folder, draft)) }
    name = draft.strip_prefix(".")?.strip_suffix(".draft") else continue
    if event_file.window_named(name) is not none { discard(folder, edit ledger, name) }
  }
}

// The draft is all that shows that the name is free, so it goes last.
fn discard(folder: Path, edit ledger: Ledger, name: Str) {
  ledger.release(name)
  ledger.write()
  cores.without_blocking(() => io.remove(draft_of(folder, name)))
}
