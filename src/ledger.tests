import system { FakeDisk, FakeLog }
import ./timeline { Window }

with Fs, Disk, FileInfo, FileControl = FakeDisk.new(), Log = FakeLog.new()

fn trip(time: Int) -> Trigger { Trigger { time, logger: "north" } }

fn with_two_files() -> Ledger {
  io.make_folders("events")
  var ledger = Ledger.read("events")
  for (name, time) in [("a", 10), ("b", 20)] {
    ledger.note_saved(name, [trip(time)])
    ledger.write()
  }

  ledger
}

test "a ledger reads back, and doesn't grow when it's told what it knows" {
  var ledger = with_two_files()
  for name in ["c", "d"] { ledger.reserve(name) }
  ledger.release("d")
  ledger.write()

  var back = Ledger.read("events")
  expect back.names == Set.of(["a", "b", "c"]) and back.settled == Set.of(["a", "b"])
  expect back.triggers == Set.of([trip(10), trip(20)])
  back.note_saved("a", [trip(10)])
  expect back.lines == ledger.lines and Log.line never called
}

test "a damaged event's triggers are forgotten, but not its name or any others" {
  var ledger = with_two_files()
  name = event_file.name_for(Window { first: 21, last: 30 })
  ledger.note_saved(name, [trip(21), trip(30)])
  ledger.forget(name)
  ledger.write()

  back = Ledger.read("events")
  expect back.names == Set.of(["a", "b", name]) and back.triggers == Set.of([trip(10), trip(20)])
}

test "a changed byte is logged and mended, and makes up nothing" {
  var contents = copy with_two_files().lines.bytes
  at = each(0..contents.size)
  is_line_end = contents[at] == '\n'
  contents[at] ^= 1
  io.save("events/.ledger", contents)

  var damaged = Ledger.read("events")
  expect Set.of([trip(10), trip(20)]).has_all(damaged.triggers)
  expect is_line_end or damaged.triggers.size >= 1
  damaged.write()
  expect Ledger.read("events").triggers == damaged.triggers and Log.line.calls.size == 1
}

test "a ledger that has been emptied is logged" {
  _ = with_two_files()
  io.save("events/.ledger", "")
  expect Ledger.read("events").names.is_empty() and Log.line.calls.size == 1
}

test "a ledger that can't be read is logged and kept aside" {
  io.make_folders("events/.ledger")
  _ = with_two_files()
  expect Ledger.read("events").names.size == 2 and Log.line.calls.size == 1
  expect io.list_names("events").count(name => name.starts_with(".ledger.damaged-")) == 1
}

test "a ledger that's removed or cut while it's in use is written again" {
  var ledger = with_two_files()
  if each(true, false) { io.remove("events/.ledger") } else { io.save("events/.ledger", "cut") }
  ledger.reserve("c")
  ledger.write()
  expect Ledger.read("events").names == Set.of(["a", "b", "c"])
}

test "whatever the disk does, a write that's tried again survives a power cut" {
  var ledger = with_two_files()
  ledger.note_saved("c", [trip(30)])
  simulate(() => ledger.write() catch _ {})
  ledger.write()
  Disk.restart(each(0..4))
  expect Ledger.read("events").triggers == Set.of([trip(10), trip(20), trip(30)])
}
