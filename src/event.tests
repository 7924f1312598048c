import ./track { track_of }

pub const north = Logger { name: "north", period: 10 }
pub const south = Logger { name: "south", period: 20 }

fn event_of(first: Time, last: Time, triggers: [Trigger], recordings: [Recording]) -> Event {
  proved require first <= last and are_distinct(recordings)
  proved require every recording in recordings { recording.is_within(Window { first, last }) }

  Event.new(Window { first, last }, triggers, recordings)
}

expect Name.of("pier 3") is not none
expect Name.of(each("", " ", "two\nlines")) is none

test "events that overlap become one, with each sample and trigger once" {
  early = Trigger { time: 110, logger: "north" }
  late = Trigger { time: 130, logger: "north" }
  var event =
    event_of(120, 140, [late], [Recording { logger: north, track: track_of([12, 13]), oldest: 3 }])

  event.absorb(
    event_of(
      100,
      140,
      [early, late],
      [Recording { logger: north, track: track_of([11, 12]), oldest: 11 }],
    )
  )

  expect event == event_of(
    100,
    140,
    [early, late],
    [Recording { logger: north, track: track_of([11, 12, 13]), oldest: 11 }],
  )

  expect event.recordings[0].gaps(event.window) == [
    Gap { numbers: Span { start: 10, end: 11 }, reason: :overwritten },
    Gap { numbers: Span { start: 14, end: 15 }, reason: :unfetched },
  ]
}

test "where both events have a sample, the one that absorbs keeps its reading" {
  var event = event_of(0, 20, [], [Recording { logger: north, track: track_of([1], 5), oldest: 0 }])
  event.absorb(
    event_of(0, 20, [], [Recording { logger: north, track: track_of([1, 2], 6), oldest: 0 }])
  )
  expect event.recordings[0].track.samples.map(sample => sample.microstrain) == [5, 6]
}

test "a logger that's in only one of the events is accounted for over the whole window" {
  var event = event_of(100, 120, [], [Recording { logger: north, track: track_of([]), oldest: 0 }])
  event.absorb(
    event_of(120, 140, [], [Recording { logger: south, track: track_of([6, 7]), oldest: 0 }])
  )

  expect event.recordings.map(recording => recording.logger) == [north, south]
  expect event.recordings[1].gaps(event.window)
    == [Gap { numbers: Span { start: 5, end: 6 }, reason: :unfetched }]
}

test "samples at different periods aren't mixed, even under one name" {
  faster = Logger { ..north, period: 5 }
  var event = event_of(0, 20, [], [Recording { logger: north, track: track_of([1]), oldest: 0 }])
  event.absorb(event_of(0, 20, [], [Recording { logger: faster, track: track_of([1]), oldest: 0 }]))
  expect event.recordings.size == 2
}
