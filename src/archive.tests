import sim
import system { FakeDisk, FakeLog }
import ./event { Recording, Trigger, north, south }
import ./track { track_of }

with Fs, Disk, FileInfo, FileControl = FakeDisk.new(), Log = FakeLog.new()

// North takes a sample every 10 us.
fn event_of(first: Int, last: Int, numbers: [Int]) -> Event {
  proved require every number in numbers { first <= number * 10 <= last }

  Event.new(
    Window { first, last },
    [],
    [Recording { logger: north, track: track_of(numbers), oldest: 0 }],
  )
}

// Saves a batch of one.
fn store(folder: Path, collected: Event) -> Stored {
  var archive = open(folder)
  stored = archive.store(collected) else panic("it wasn't moved away")
  archive.end_batch()
  stored
}

fn saved_events() -> List<Event> { list("events").map(entry => load("events", entry)) }

fn store_two_apart() {
  io.make_folders("events")
  _ = store("events", event_of(0, 20, [0, 1, 2]))
  _ = store("events", event_of(50, 70, [5, 7]))
}

test "events that don't overlap have a file each" {
  store_two_apart()
  expect saved_events() == [event_of(0, 20, [0, 1, 2]), event_of(50, 70, [5, 7])]
}

test "a late event joins the files that it overlaps" {
  store_two_apart()
  expect store("events", event_of(20, 60, [2, 3, 6])).replaced.size == 2
  expect saved_events() == [event_of(0, 70, [0, 1, 2, 3, 5, 6, 7])]
}

test "an event that's collected again only adds to its file" {
  store_two_apart()
  expect store("events", event_of(50, 70, [6])).replaced == []
  expect saved_events()[1] == event_of(50, 70, [5, 6, 7])
}

test "a damaged file is kept aside, and doesn't stop a save" {
  store_two_apart()
  io.save("events/{list("events")[1].name}", "damaged")
  _ = store("events", event_of(50, 70, [6]))
  expect saved_events()[1] == event_of(50, 70, [6])
  expect io.list_names("events").any(name => io.read_text("events/{name}") == "damaged")
}

test "a damaged leftover is kept aside, and so is a file under another window's name" {
  store_two_apart()
  name = event_file.name_for(Window { first: 60, last: 90 })
  io.save("events/{name}", each("damaged", event_file.encode(event_of(60, 80, [6]))))
  _ = open("events")
  expect saved_events() == [event_of(0, 20, [0, 1, 2]), event_of(50, 70, [5, 7])]
  expect io.list_names("events").count(each => each.starts_with("{name}.damaged-")) == 1
}

test "whenever the power fails, each saved sample is still there once" {
  store_two_apart()
  Fs.power_loss_after = each(0..30)
  _ = store("events", event_of(20, 60, [2, 3, 6])) catch _ { none }
  Disk.restart(each(0..4))

  _ = open("events")
  events = saved_events()
  expect events == [event_of(0, 20, [0, 1, 2]), event_of(50, 70, [5, 7])]
    or events == [event_of(0, 70, [0, 1, 2, 3, 5, 6, 7])]
}

test "whatever the disk does, a save that's tried again ends with one file" {
  store_two_apart()
  late = event_of(20, 60, [2, 3, 6])
  simulate(() => {
    _ = store("events", late) catch _ { return }
  })

  _ = store("events", late)
  expect saved_events() == [event_of(0, 70, [0, 1, 2, 3, 5, 6, 7])]
}

test "a batch goes on after a failed save, and loses nothing that it may have written" {
  store_two_apart()
  var archive = open("events")
  simulate(() => {
    _ = archive.store(event_of(20, 60, [2, 3, 6])) catch _ { return }
  })

  _ = archive.store(event_of(90, 90, [9]))
  was_written = saved_events().has(event_of(0, 70, [0, 1, 2, 3, 5, 6, 7]))
  _ = archive.store(event_of(20, 60, [4]))

  numbers: List<Int> = if was_written { [0, 1, 2, 3, 4, 5, 6, 7] } else { [0, 1, 2, 4, 5, 7] }
  expect saved_events() == [event_of(0, 70, numbers), event_of(90, 90, [9])]
}

// An event from 0 to 20 us, with a trigger at each of these times.
fn tripped(times: [Int]) -> Event {
  triggers = times.map(time => Trigger { time, logger: "north" })
  Event.new(Window { first: 0, last: 20 }, triggers, [])
}

fn edition(number: Int) -> Text { event_file.name_for(Window { first: 0, last: 20 }, number) }

fn saved_names() -> List<Text> { list("events").map(entry => entry.name) }

test "all the triggers of a file that's found at a start count as saved, however many" {
  triggers = List.filled_by(each(1, 1000), time => Trigger { time, logger: "north" })
  found = Event.new(Window { first: 0, last: 1000 }, triggers, [])
  name = event_file.name_for(found.window)
  io.make_folders("events")
  io.save("events/{name}", event_file.encode(found))

  var archive = open("events")
  io.remove("events/{name}")
  expect archive.store(found) is none
}

test "an edition that's put back beside a later one is joined to that one" {
  io.make_folders("events")
  for number in [1, 9, 10] {
    io.save("events/{edition(number)}", event_file.encode(tripped([number])))
  }

  _ = open("events")
  expect saved_names() == [edition(10)] and saved_events() == [tripped([1, 9, 10])]
}

test "only the files that are still there are joined, though the batch listed more" {
  store_two_apart()
  var archive = open("events")
  io.remove("events/{edition(1)}")
  expect archive.store(event_of(20, 60, [3]))?.replaced.size == 1
  expect saved_events() == [event_of(20, 70, [3, 5, 7])]
}

test "a file is updated on a disk that can't swap, unless it has gone" {
  Fs.supports_swaps = false
  io.make_folders("events")
  for time in [1, 2] { _ = store("events", tripped([time])) }
  expect io.list_names("events") == [".ledger", edition(1)] and saved_events() == [tripped([1, 2])]

  io.remove("events/{edition(1)}")
  expect drafts.update("events", edition(1), "new") fails io.Error { reason: :missing, .. }
}

test "whenever the power fails in an update, a trigger is skipped just if the file got it" {
  Fs.supports_swaps = each(true, false)
  io.make_folders("events")
  _ = store("events", tripped([1]))
  Fs.power_loss_after = each(0..30)
  _ = store("events", tripped([2])) catch _ { none }
  Disk.restart(each(0..8))

  var archive = open("events")
  was_saved = saved_events() == [tripped([1, 2])]
  expect was_saved or saved_events() == [tripped([1])]
  io.remove("events/{edition(1)}")
  expect archive.store(tripped([2]))?.name == if was_saved { none } else { edition(2) }
}

test "whenever the power fails as a damaged file is set aside, its event is saved again" {
  io.make_folders("events")
  _ = store("events", tripped([1]))
  io.save("events/{edition(1)}", "damaged")
  Fs.power_loss_after = each(0..30)
  _ = store("events", tripped([1])) catch _ { none }
  Disk.restart(each(0..8))
  expect store("events", tripped([1])).name == edition(2)
}

test "whenever the power fails, a name is used up just if a file got it, and no trigger is lost" {
  io.make_folders("events")
  Fs.power_loss_after = each(0..30)
  _ = store("events", tripped([1])) catch _ { none }
  Disk.restart(each(0..8))

  was_moved = saved_names() == [edition(1)]
  io.remove("events/{edition(1)}")
  var archive = open("events")
  expect not io.list_names("events").any(name => name.ends_with(".draft"))
  if was_moved {
    expect archive.store(tripped([1, 2]))?.name == edition(2)
  } else {
    expect archive.store(tripped([1]))?.name == edition(1)
  }
}

test "whatever the disk does, a name is used up just if a file got it, and no trigger is lost" {
  io.make_folders("events")
  var archive = open("events")
  simulate(() => {
    _ = archive.store(tripped([1])) catch _ { none }
    archive.end_batch()
  })

  was_moved = saved_names() == [edition(1)]
  io.remove("events/{edition(1)}")
  if each(true, false) { archive = open("events") } else { archive.begin_batch() }
  if was_moved {
    expect archive.store(tripped([1, 2]))?.name == edition(2)
  } else {
    expect archive.store(tripped([1]))?.name == edition(1)
  }
}

// A copy that's put back may be whole. The worker saves an event with one of three triggers.
type Move = save(Time) | restart | archive | damage | put_back(is_damaged: Bool)
type Time = Int where 1 <= it <= 3

test "whatever is damaged, archived or put back, no file is made anew under a used name" (
  moves: [Move],
) {
  io.make_folders("events")
  var archive = open("events"), archived = Map<Text, Text>(), used = Set<Text>()
  for move in moves + [:save(1)] {
    match move {
      :save(time) => {
        whole = saved_names().filter(name => io.read_text("events/{name}") != "damaged")
        archive.begin_batch()
        if archive.store(tripped([time])) is some(stored) {
          expect used.add(stored.name) or whole.has(stored.name)
        }

        archive.end_batch()
      }
      :restart => {
        archive = open("events")
        used.extend(saved_names())
      }
      :archive => for name in saved_names() {
        archived[name] = io.read_text("events/{name}")
        io.remove("events/{name}")
      }
      :damage => for name in saved_names() { io.save("events/{name}", "damaged") }
      :put_back(is_damaged) => for name, contents in archived {
        io.save("events/{name}", if is_damaged { "damaged" } else { contents })
      }
    }
  }
}

test "a file is rewritten for a new sample or a newly overwritten one, but not for `oldest` alone" {
  (numbers, oldest, outcome): (List<Int>, Int, Outcome) =
    each(([5, 7], 0, :unchanged), ([], 6, :unchanged), ([], 7, :filled), ([6], 0, :filled))

  store_two_apart()
  recording = Recording { logger: north, track: track_of(numbers), oldest }
  expect store("events", Event.new(Window { first: 50, last: 70 }, [], [recording])).outcome
    == outcome
  expect (saved_events()[1] == event_of(50, 70, [5, 7])) == (outcome is :unchanged)
}

test "a file that's put in the folder during a run counts as saved once its event is stored" {
  io.make_folders("events")
  var archive = open("events")
  io.save("events/{edition(1)}", event_file.encode(tripped([1])))
  archive.begin_batch()
  expect archive.store(tripped([1]))?.outcome == :unchanged
  io.remove("events/{edition(1)}")
  expect archive.store(tripped([1])) is none
}

test "whatever the disk does, a save that's tried again is durable, and is reported as it would have been" {
  set_time_limit(120s)
  (collected, outcome): (Event, Outcome) = each(
    (event_of(90, 90, [9]), :saved),
    (event_of(20, 60, [3]), :saved),
    (event_of(50, 70, [6]), :filled),
  )

  store_two_apart()
  var archive = open("events")
  var stored = simulate(() => archive.store(collected) catch _ { none })
  if stored is none {
    archive.begin_batch()
    stored = archive.store(collected)
  }

  expect stored?.outcome == outcome
  expect archive.store(collected)?.outcome == :unchanged
  Disk.restart(each(0..4))
  expect saved_events().any(saved => saved.knows_all_of(collected.recordings))
}

fn fill_of(first: Int, last: Int, numbers: [Int]) -> Fill {
  proved require every number in numbers { first <= number * 10 <= last }

  Fill.new(Window { first, last }, event_of(first, last, numbers).recordings)
}

fn Filling.outcome(self) -> Outcome? {
  if self is :stored(stored) { stored.outcome } else { none }
}

fn fill(arrived: Fill) -> Filling {
  var archive = open("events")
  archive.fill(arrived)
}

test "a fill adds to a file, and changes neither a reading nor the list of loggers" {
  store_two_apart()
  recordings: List<Recording> = [
    Recording { logger: north, track: track_of([5, 6], microstrain: 9), oldest: 0 },
    Recording { logger: south, track: track_of([3]), oldest: 0 },
  ]

  arrived = Fill.new(Window { first: 50, last: 70 }, recordings)
  expect fill(arrived).outcome() == :filled and fill(arrived).outcome() == :unchanged
  [recording] = saved_events()[1].recordings else panic("only north is listed")
  expect recording.track.samples.map(sample => sample.microstrain) == [0, 9, 0]
}

test "a fill leaves alone a file that's damaged, and doesn't bring back one that has gone" {
  store_two_apart()
  var archive = open("events")
  path: Path = "events/{saved_names()[1]}"
  expected = each(Filling.damaged, Filling.gone)
  if expected is :damaged { io.save(path, "damaged") } else { io.remove(path) }
  names = io.list_names("events")
  expect archive.fill(fill_of(50, 70, [6])) == expected and io.list_names("events") == names
  expect not io.exists(path) or io.read_text(path) == "damaged"
}

test "whenever the power fails in a fill, the file is as it was or filled" {
  Fs.supports_swaps = each(true, false)
  store_two_apart()
  Fs.power_loss_after = each(0..30)
  outcome = fill(fill_of(50, 70, [6])).outcome() catch _ { none }
  Disk.restart(each(0..8))

  events = saved_events()
  expect events[1] == event_of(50, 70, [5, 6, 7])
    or (events[1] == event_of(50, 70, [5, 7]) and outcome is none)
}

test "whatever the disk does, a fill that's tried again is durable and is reported" {
  store_two_apart()
  var archive = open("events")
  arrived = fill_of(50, 70, [6])
  outcome = simulate(() => archive.fill(arrived).outcome() catch _ { none })
  expect (outcome else archive.fill(arrived).outcome()) == :filled
  Disk.restart(each(0..4))
  expect saved_events()[1] == event_of(50, 70, [5, 6, 7])
}

test "whatever the disk does to a join, a fill that comes before the next try isn't lost" {
  store_two_apart()
  var archive = open("events")
  late = event_of(20, 60, [3])
  _ = simulate(() => archive.store(late) catch _ { none })
  expect archive.fill(fill_of(50, 70, [6])).outcome() == :filled

  archive.begin_batch()
  _ = archive.store(late)
  expect saved_events() == [event_of(0, 70, [0, 1, 2, 3, 5, 6, 7])]
}

type Step = Int where 0 <= it <= 12
type Length = Int where 0 <= it <= 4
data Save { start: Step, length: Length, is_north: Bool, skipped: Length, begins_batch: Bool }
type Saves = List<Save> where it.size <= 6

// Each save's readings are its position, so a file shows which save a sample came from.
test "after any saves, the files cover just their windows, with each sample's first reading" (
  saves: Saves,
) {
  io.make_folders("events")
  var first_readings = Map<(Text, Int), Int>(), times = Set<Int>(), archive = open("events")
  for at, save in saves {
    if save.begins_batch { archive.begin_batch() }
    logger = if save.is_north { north } else { south }
    window = Window { first: save.start * 20, last: (save.start + save.length) * 20 }
    var numbers = List<Int>()
    for time in window.first..=window.last {
      _ = times.add(time)
      if time % logger.period == 0 and time != (save.start + save.skipped) * 20 {
        numbers.push(time / logger.period)
        _ = first_readings.get_or_insert((copy logger.name, time / logger.period), at)
      }
    }

    trigger = Trigger { time: window.first, logger: "gauge {at}" }
    recording = Recording { logger, track: track_of(numbers, at), oldest: 0 }
    _ = archive.store(Event.new(window, [trigger], [recording]))
  }

  events = saved_events()
  for time in 0..=340 {
    expect events.count(each => each.window.first <= time <= each.window.last)
      == if times.has(time) { 1 } else { 0 }
  }

  var readings = Map<(Text, Int), Int>()
  for recording in events.flat_map(each => each.recordings) {
    for sample in recording.track.samples {
      readings[(copy recording.logger.name, Int(sample.number))] = sample.microstrain
    }
  }

  expect readings == first_readings
  expect events.sum(each => each.triggers.size) == saves.size
  expect io.list_names("events").count(name => name != ".ledger") == events.size
}
