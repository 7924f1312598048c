import ./event { Trigger }
import ./track { track_of }

fn sample_event() -> Event {
  north = Logger { name: "north", period: 1_000_000 }
  south = Logger { name: "south", period: 2_000_000 }
  Event.new(
    Window { first: 10_000_000, last: 15_000_000 },
    [Trigger { time: 12_000_000, logger: "north" }],
    [
      Recording { logger: north, track: track_of([12, 13]), oldest: 12 },
      Recording { logger: south, track: track_of([5, 6, 7]), oldest: 0 },
    ],
  )
}

test "a report gives each missing range, by number and by time" {
  expect saved(Stored { name: "new.json", event: sample_event(), replaced: ["old.json"] }) == """
    saved new.json (1 trigger)
      replaces old.json
      north: 2 of 6 samples
        overwritten: 10 to 11 (1970-01-01T00:00:10.000Z to 1970-01-01T00:00:11.000Z)
        unfetched: 14 to 15 (1970-01-01T00:00:14.000Z to 1970-01-01T00:00:15.000Z)
      south: 3 of 3 samples

    """
}

test "an event that wasn't saved has every sample reported" {
  expect not_saved(sample_event(), []) == """
    NOT SAVED: 1970-01-01T00:00:10.000Z to 1970-01-01T00:00:15.000Z
      north: 0 of 6 samples
        overwritten: 10 to 11 (1970-01-01T00:00:10.000Z to 1970-01-01T00:00:11.000Z)
        unfetched: 14 to 15 (1970-01-01T00:00:14.000Z to 1970-01-01T00:00:15.000Z)
        fetched but not saved: 12 to 13 (1970-01-01T00:00:12.000Z to 1970-01-01T00:00:13.000Z)
      south: 0 of 3 samples
        fetched but not saved: 5 to 7 (1970-01-01T00:00:10.000Z to 1970-01-01T00:00:14.000Z)

    """
}

test "samples that are in the folder aren't reported with an event that wasn't saved" {
  north = Logger { name: "north", period: 1_000_000 }
  file = Event.new(
    Window { first: 8_000_000, last: 14_000_000 },
    [],
    [Recording { logger: north, track: track_of([9, 10, 12, 14]), oldest: 0 }],
  )

  expect not_saved(sample_event(), [file]).contains("""
      north: 3 of 6 samples are in the folder already
        overwritten: 11 to 11 (1970-01-01T00:00:11.000Z to 1970-01-01T00:00:11.000Z)
        unfetched: 15 to 15 (1970-01-01T00:00:15.000Z to 1970-01-01T00:00:15.000Z)
        fetched but not saved: 13 to 13 (1970-01-01T00:00:13.000Z to 1970-01-01T00:00:13.000Z)
      south: 0 of 3 samples
    """)
}

// Returns the label of each printed range that has this number.
pub fn labels_for(number: Int, report: Str) -> List<Text> {
  report.lines().filter_map(line => {
    (label, some(range)) = (try line.strip_prefix("    ")).cut_text(": ") else return none
    words = range.words().list()
    if (try words[0].to_int()) <= number <= (try words[2].to_int()) { copy label } else { none }
  })
}

type Small = Int where 0 <= it <= 24

test "the printed ranges match a look at each number" (
  held: [Small],
  start: Small,
  size: Small,
  oldest: Small,
) {
  window = Window { first: start * 5, last: (start + size) * 5 }
  is_taken = List.filled_by(30, number => window.first <= number * 10 <= window.last)
  numbers = held.map(number => Int(number)).filter(number => is_taken[number])
  north = Logger { name: "north", period: 10 }
  collected = Event.new(window, [], [Recording { logger: north, track: track_of(numbers), oldest }])
  when_saved = saved(Stored { name: "new.json", event: collected, replaced: [] })
  when_lost = not_saved(collected, [])
  for number in 0..30 {
    is_held = numbers.has(number)
    missing: List<Text> = if is_held or not is_taken[number] {
      []
    } else if number < oldest {
      ["overwritten"]
    } else {
      ["unfetched"]
    }

    expect labels_for(number, when_saved) == missing
    expect labels_for(number, when_lost)
      == if is_held { ["fetched but not saved"] } else { missing }
  }
}
