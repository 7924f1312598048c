// Puts an event's file in the folder, and never under the name of one that was moved away.
//
// A file can be moved the instant that it appears, so its name goes in the ledger first. But a save
// that fails or is killed mustn't use up a name. So the file is written as a hidden draft before
// that, and renamed afterward: a name whose draft is still there has never been used.
import cores
import io
import ./event_file
import ./ledger { Ledger }
import ./timeline { Window }

fn draft_of(folder: Path, name: Str) -> Path {
  draft = ".{name}.draft"
  "{folder}/{draft}"
}

pub fn unused_name(folder: Path, ledger: Ledger, window: Window) -> Text {
  var edition = 1
  loop {
    name = event_file.name_for(window, edition)
    if not ledger.has_name(name) or has_draft(folder, name) { return name }
    edition += 1
  }
}

fn has_draft(folder: Path, name: Str) -> Bool {
  cores.without_blocking(() => io.exists(draft_of(folder, name)))
}

// Writes a file, whole or not at all, under a name that has never been used.
pub fn create(folder: Path, edit ledger: Ledger, name: Str, contents: [u8]) {
  if has_draft(folder, name) { discard(folder, edit ledger, name) }

  path: Path = "{folder}/{name}"
  draft = draft_of(folder, name)
  cores.without_blocking(() => io.stage(path, contents, at: draft))
  ledger.reserve(name)
  ledger.write()
  cores.without_blocking(() => {
    // A durable rename would sync the contents a second time.
    io.rename(draft, path, durable: false)
    io.sync(folder)
  })
}

// Removes the drafts that an earlier run left.
pub fn discard_all(folder: Path, edit ledger: Ledger) {
  for draft in io.list_names(folder) {
    name = draft.strip_prefix(".")?.strip_suffix(".draft") else continue
    if event_file.window_named(name) is not none { discard(folder, edit ledger, name) }
  }
}

// The draft is all that shows that the name is free, so it goes last.
fn discard(folder: Path, edit ledger: Ledger, name: Str) {
  ledger.release(name)
  ledger.write()
  cores.without_blocking(() => io.remove(draft_of(folder, name)))
}
