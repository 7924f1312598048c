import ./event { Logger, Trigger }
import ./track { track_of }

fn sample_event() -> Event {
  north = Logger { name: "north", period: 1_000_000 }
  south = Logger { name: "south", period: 2_000_000 }
  Event.new(
    Window { first: 10_000_000, last: 15_000_000 },
    [Trigger { time: 12_000_000, logger: "north" }],
    [
      Recording { logger: north, track: track_of([12, 13]), oldest: 12 },
      Recording { logger: south, track: track_of([5, 6, 7]), oldest: 0 },
    ],
  )
}

test "a report gives each missing range, by number and by time" {
  expect saved(Stored { name: "new.json", event: sample_event(), replaced: ["old.json"] }) == """
    saved new.json (1 trigger)
      replaces old.json
      north: 2 of 6 samples
        overwritten: 10 to 11 (1970-01-01T00:00:10.000Z to 1970-01-01T00:00:11.000Z)
        unfetched: 14 to 15 (1970-01-01T00:00:14.000Z to 1970-01-01T00:00:15.000Z)
      south: 3 of 3 samples

    """
}

test "an event that wasn't saved has every sample reported" {
  expect not_saved(sample_event()) == """
    NOT SAVED: 1970-01-01T00:00:10.000Z to 1970-01-01T00:00:15.000Z
      north: 0 of 6 samples
        overwritten: 10 to 11 (1970-01-01T00:00:10.000Z to 1970-01-01T00:00:11.000Z)
        unfetched: 14 to 15 (1970-01-01T00:00:14.000Z to 1970-01-01T00:00:15.000Z)
        fetched but not saved: 12 to 13 (1970-01-01T00:00:12.000Z to 1970-01-01T00:00:13.000Z)
      south: 0 of 3 samples
        fetched but not saved: 5 to 7 (1970-01-01T00:00:10.000Z to 1970-01-01T00:00:14.000Z)

    """
}
