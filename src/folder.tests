// The folder of events as an engineer sees it in the scenarios, with a reader and a writer of its
// files that share no JSON with the worker.
import json { Json }
import server/scenarios { main_host, read_file, remove_file, write_file }
import ./event_file
import ./fake_logger { Sample, samples_of }
import ./timeline { Window }

pub data Saved is Json { from_us: Int, to_us: Int, triggers: List<Trip>, loggers: List<Account> }
pub data Trip is Json { time_us: Int, logger: Text }
pub data Range is Json { first: Int, last: Int, reason: Text }

pub data Account {
  name: Text,
  period_us: Int,
  oldest: Int,
  missing: List<Range>,
  samples: List<Sample>,
}

pub fn Saved.is_whole(self) -> Bool { @loggers.all(account => account.missing.is_empty()) }

pub fn Account.reasons(self) -> List<Text> { @missing.map(range => range.reason) }

pub fn Account.is_missing(self, number: Int) -> Bool {
  @missing.any(range => range.first <= number <= range.last)
}

pub fn unfetched(first: Int, last: Int) -> Range { Range { first, last, reason: "unfetched" } }

pub fn names_in(folder: Str) -> List<Text> {
  paths = main_host().edit_disk(disk => disk.files.keys())
  paths.filter_map(path => path.cut_text("{folder}/").1.map(name => "{name}")).sorted()
}

pub fn event_names() -> List<Text> { names_in("events").filter(name => name.ends_with(".json")) }

pub fn contents_of(path: Str) -> Text { read_file(path) else panic("the file is there") }

pub fn read_event(path: Str) -> Saved { json.decode<Saved>(contents_of(path)) }

pub fn sample_counts(name: Str) -> List<Int> {
  read_event("events/{name}").loggers.map(account => account.samples.size)
}

// Returns each logger's missing ranges.
pub fn missing_from(name: Str) -> List<List<Range>> {
  read_event("events/{name}").loggers.map(account => account.missing)
}

// Moves an event's file to the archive, where it mustn't replace another.
pub fn move_away(name: Str) {
  expect not names_in("archive").has(name)
  write_file("archive/{name}", contents_of("events/{name}"))
  remove_file("events/{name}")
}

pub fn move_all_away() {
  for name in event_names() { move_away(name) }
}

// The file for a window, whose ends are in seconds from the epoch.
pub fn name_of(from: Int, to: Int) -> Text {
  event_file.name_for(Window { first: from * 1_000_000, last: to * 1_000_000 })
}

// Returns a file with all of north's samples and none of south's.
pub fn unfilled(from: Int, to: Int, period: Int) -> Text {
  first = from * 1_000_000 / period
  last = to * 1_000_000 / period
  samples = samples_of("north", period, first, last + 1)
  north = Account { name: "north", period_us: period, oldest: 0, missing: [], samples }
  south = Account { ..north, name: "south", missing: [unfetched(first, last)], samples: [] }
  json.encode(Saved {
    from_us: from * 1_000_000,
    to_us: to * 1_000_000,
    triggers: [Trip { time_us: from * 1_000_000, logger: "north" }],
    loggers: [north, south],
  })
}

// Puts such a file in the folder.
pub fn write_unfilled(from: Int, to: Int, period: Int) {
  write_file("events/{name_of(from, to)}", unfilled(from, to, period))
}
