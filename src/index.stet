// Remembers each file's unfetched ranges, so that a start needn't read the file again. A note only
// counts while the file's size and time are the same, so losing any of this only costs time, and
// it's never synced.
import cores
import io
import json { Json }
import system { FileTime }
import ./checked_line
import ./event { Shortfall }

data Note { name: Text, size: Int, modified: FileTime, shortfalls: List<Shortfall> }

Note is Json { is_saved = true }

pub type Index { path: Path, notes: Map<Text, Note> = Map(), unwritten: Text = "" }

pub fn Index.new(folder: Path) -> Index { Index { path: "{folder}/.index" } }

// Takes in the latest sound note for each of these files, and clears any other lines out.
pub fn Index.read(edit self, names: Set<Text>) {
  path = @path
  contents = cores.without_blocking(() => io.read(path)) catch io.Error { reason: :missing, .. } {
    return
  }

  (notes, tidied) = cores.compute(() => decode(contents, names)) else fail io.error(path, :canceled)
  @notes = notes
  if tidied.size == contents.size { return }
  cores.without_blocking(() => {
    if tidied.is_empty() {
      io.remove(path, durable: false)
    } else {
      io.save(path, tidied, durable: false)
    }
  })
}

// Returns the notes, and the lines that they're on.
fn decode(contents: [u8], names: Set<Text>) -> (Map<Text, Note>, List<u8>) {
  var notes = Map<Text, Note>(), lines = List<u8>()
  for line in reverse contents.split('\n').list() {
    body = checked_line.decode(line) else continue
    note = json.decode_saved<Note>(body) catch _ { continue }
    if names.has(note.name) and not notes.has(note.name) {
      notes[copy note.name] = note
      lines.extend(line)
      lines.push('\n')
    }
  }

  (notes, lines)
}

// Returns none if there's no note for this version of the file.
pub fn Index.shortfalls_of(self, name: Str, file: io.Stat) -> List<Shortfall>? {
  note = try @notes.get(name)
  if note.size == file.size and note.modified == file.modified { note.shortfalls } else { none }
}

pub fn Index.add(edit self, name: Str, file: io.Stat, shortfalls: [Shortfall]) {
  unfetched = shortfalls.filter(each => each.gaps.any(gap => gap.reason is :unfetched))
  if @shortfalls_of(name, file) == unfetched { return }
  note = Note { name, size: file.size, modified: file.modified, shortfalls: unfetched }
  @unwritten.add(checked_line.encode(json.encode(note)))
  @notes[name] = note
}

// If this fails, the next start reads the files whose notes were lost.
pub fn Index.write(edit self) {
  if @unwritten.is_empty() { return }
  path = @path
  lines = replace(edit @unwritten, "")
  cores.without_blocking(() => io.open_to_write(path, durable: false).add(lines))
}
