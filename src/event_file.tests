import ./event { north }
import ./track { track_of }

fn sample_event() -> Event {
  Event.new(
    Window { first: 100, last: 150 },
    [Trigger { time: 120, logger: "north" }],
    [Recording { logger: north, track: track_of([12, 13], -7), oldest: 12 }],
  )
}

const sample_json = `{"from_us":100,"to_us":150,"triggers":[{"time_us":120,"logger":"north"}],`
  + `"loggers":[{"name":"north","period_us":10,"oldest":12,"missing":[`
  + `{"first":10,"last":11,"reason":"overwritten"},{"first":14,"last":15,"reason":"unfetched"}],`
  + `"samples":[{"number":12,"time_us":120,"microstrain":-7},`
  + `{"number":13,"time_us":130,"microstrain":-7}]}]}`

test "an event's file lists what's saved and what's missing, and reads back" {
  expect encode(sample_event()) == sample_json + "\n"
  expect decode(sample_json) == sample_event()
}

test "the triggers can be read without the samples, or from a file that was reformatted" {
  start = each(sample_json[..100], sample_json.replace(",", ", "))
  expect decode_triggers(start) == sample_event().triggers
}

test "a damaged file is refused" {
  expect decode(sample_json[..each(0..sample_json.size)]) fails Damaged { .. }
}

test "a file with a sample that's repeated or outside the window is refused" {
  expect decode(
    sample_json.replace(`"number":13`, each(`"number":12`, `"number":16`))
  ) fails Damaged { .. }
}

test "a file that lists a logger twice is refused" {
  entry = `{"name":"north","period_us":10,"oldest":0,"missing":[],"samples":[]},`
  expect decode(sample_json.replace(`"loggers":[`, `"loggers":[` + entry)) fails Damaged {
    message: "north is listed twice",
  }
}

expect name_for(Window { first: 1_803_891_600_000_000, last: 1_803_891_615_000_001 })
  == "2027-03-01T09-00-00.000000Z_2027-03-01T09-00-15.000001Z.json"

expect name_for(Window { first: 0, last: 1 }, 12)
  == "1970-01-01T00-00-00.000000Z_1970-01-01T00-00-00.000001Z-12.json"

test "a file's name gives its window" (window: Window, edition: Int) {
  expect window_named(name_for(window)) == window
  expect window_named(name_for(window, edition)) == window
}

test "a name with any other suffix isn't an event's" {
  suffix = each("-1", "-0", "-02", "-+2", "--2", "2", "-", "-copy", "-2-2")
  name = name_for(Window { first: 0, last: 1 }).replace(".json", "{suffix}.json")
  expect window_named(name) is none
}

test "other files aren't taken for events" {
  name = name_for(Window { first: 0, last: 1 })
  expect window_named(
    each("notes.json", "a_b.json", "{name}.damaged", name.replace("00.000000", "00"))
  ) is none
}
