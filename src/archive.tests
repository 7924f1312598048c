import sim
import system { FakeDisk, FakeLog }
import ./event { Recording, north }
import ./track { track_of }

with Fs, Disk, FileInfo, FileControl = FakeDisk.new(), Log = FakeLog.new()

// North takes a sample every 10 us.
fn event_of(first: Int, last: Int, numbers: [Int]) -> Event {
  Event.new(
    Window { first, last },
    [],
    [Recording { logger: north, track: track_of(numbers), oldest: 0 }],
  )
}

fn saved_events() -> List<Event> { list("events").map(entry => load("events", entry)) }

fn store_two_apart() {
  io.make_folders("events")
  _ = store("events", event_of(0, 20, [0, 1, 2]))
  _ = store("events", event_of(50, 70, [5, 7]))
}

test "events that don't overlap have a file each" {
  store_two_apart()
  expect saved_events() == [event_of(0, 20, [0, 1, 2]), event_of(50, 70, [5, 7])]
}

test "a late event joins the files that it overlaps" {
  store_two_apart()
  expect store("events", event_of(20, 60, [2, 3, 6])).replaced.size == 2
  expect saved_events() == [event_of(0, 70, [0, 1, 2, 3, 5, 6, 7])]
}

test "an event that's collected again only adds to its file" {
  store_two_apart()
  expect store("events", event_of(50, 70, [6])).replaced == []
  expect saved_events()[1] == event_of(50, 70, [5, 6, 7])
}

test "a damaged file is kept aside, and doesn't stop a save" {
  store_two_apart()
  io.save("events/{list("events")[1].name}", "damaged")
  _ = store("events", event_of(50, 70, [6]))
  expect saved_events()[1] == event_of(50, 70, [6])
  expect io.list_names("events").any(name => io.read_text("events/{name}") == "damaged")
}

test "a damaged leftover is kept aside, and so is a file under another window's name" {
  store_two_apart()
  name = event_file.name_for(Window { first: 60, last: 90 })
  io.save("events/{name}", each("damaged", event_file.encode(event_of(60, 80, [6]))))
  merge_leftovers("events")
  expect saved_events() == [event_of(0, 20, [0, 1, 2]), event_of(50, 70, [5, 7])]
  expect io.list_names("events").count(each => each.starts_with("{name}.damaged-")) == 1
}

test "whenever the power fails, each saved sample is still there once" {
  store_two_apart()
  Fs.power_loss_after = each(0..30)
  _ = store("events", event_of(20, 60, [2, 3, 6])) catch _ { none }
  Disk.restart(each(0..4))

  merge_leftovers("events")
  events = saved_events()
  expect events == [event_of(0, 20, [0, 1, 2]), event_of(50, 70, [5, 7])]
    or events == [event_of(0, 70, [0, 1, 2, 3, 5, 6, 7])]
}

test "whatever the disk does, a save that's tried again ends with one file" {
  store_two_apart()
  late = event_of(20, 60, [2, 3, 6])
  simulate(() => {
    _ = store("events", late) catch _ { return }
  })

  _ = store("events", late)
  expect saved_events() == [event_of(0, 70, [0, 1, 2, 3, 5, 6, 7])]
}
