import system { FakeDisk, FakeLog }
import ./event { Event, Recording, north }
import ./track { track_of }

with Fs, Disk, FileInfo, FileControl = FakeDisk.new(), Log = FakeLog.new()

// Saves a file of one instant, at which north's sample is unfetched unless it's `held`.
fn save_file(number: Int, is_held: Bool = false) -> Text {
  proved require 0 <= number < 100

  window = Window { first: number * 10, last: number * 10 }
  track = if is_held { track_of([number]) } else { track_of([]) }
  name = event_file.name_for(window)
  io.make_folders("events")
  io.save(
    "events/{name}",
    event_file.encode(Event.new(window, [], [Recording { logger: north, track, oldest: 0 }])),
  )
  name
}

fn new_survey() -> Survey { Survey.new(archive.open("events")) }

// Returns the numbers of the files that it finds a range in, in the order that it finds them.
fn Survey.finish(edit self, held_since: Time = 0) -> List<Int> {
  var found = List<Int>()
  while @next(held_since) is some(outline) {
    if outline.finding is :lacking(_) { found.push(outline.window.first / 10) }
  }

  found
}

test "the files whose samples a logger may still have are looked at first, each lot oldest first" {
  for number in 0..6 { _ = save_file(number, is_held: number == 4) }
  var survey = new_survey()
  expect survey.finish(held_since: 30) == [3, 5, 0, 1, 2]
}

test "whatever the disk does, every range is found once it works again" {
  for number in 0..3 { _ = save_file(number) }
  var survey = new_survey()
  found = simulate(() => survey.finish())
  _ = tasks.sleep(5s)
  expect (found + survey.finish()).sorted() == [0, 1, 2]
}

fn run_survey() -> List<Int> {
  var survey = new_survey()
  found = survey.finish()
  survey.write_index()
  found
}

// Spoils a file in a way that its size and time don't show.
fn spoil_unseen(name: Str) { Fs.files["events/{name}"][0] = '?' }

test "a file is read once, and again when it has changed" {
  name = save_file(1)
  _ = save_file(2, is_held: true)
  expect run_survey() == [1]
  spoil_unseen(name)
  expect run_survey() == [1]
  _ = save_file(2)
  expect run_survey() == [1, 2]
}

test "an index with a changed byte, or that's cut short, still leads to every range, and is mended" {
  run_as_written()
  for number in 0..3 { _ = save_file(number, is_held: number == 1) }
  _ = run_survey()
  var contents = io.read("events/.index")
  size = contents.size
  at = each(0..size)
  if each(true, false) { contents[at] ^= 1 } else { contents.truncate(at) }
  io.save("events/.index", contents)
  expect run_survey() == [0, 2] and io.read("events/.index").size == size
}

test "the index forgets the files that have gone" {
  name = save_file(1)
  _ = run_survey()
  io.remove("events/{name}")
  expect run_survey() == [] and not io.exists("events/.index")
}
