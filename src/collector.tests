import ./track { track_of }

const north = 0
const south = 1

// North takes a sample each second, and south every two seconds.
fn new_collector() -> Collector {
  loggers = [
    Logger { name: "north", period: 1_000_000 },
    Logger { name: "south", period: 2_000_000 },
  ]
  Collector.new(loggers, Margins { before: 4s, after: 6s }, patience: 30s)
}

fn span(start: Int, end: Int) -> Span { Span { start, end } }

// Receives a reply now. Its trips are in seconds.
fn Collector.hear(
  edit self,
  logger: Int,
  memory: Span,
  trips: [Int] = [],
  sent: Span = span(0, 0),
) {
  var numbers = List<Int>()
  for number in sent.start..sent.end { numbers.push(number) }
  reply = Reply { memory, trips: trips.map(second => second * 1_000_000), track: track_of(numbers) }
  @receive(logger, reply, Clock.monotonic())
}

test "with no trigger, a logger is only asked for new trips" {
  var collector = new_collector()
  collector.hear(north, span(50, 100))
  expect collector.next_request(north) == Request { wanted: span(0, 0), trips_from: 100 }
  expect not collector.has_backlog(north)
}

test "one logger's trip is fetched from all of them, even one that has never answered" {
  var collector = new_collector()
  collector.hear(north, span(50, 101), trips: [100])
  expect collector.next_request(north).wanted == span(96, 107)
  expect collector.next_request(south).wanted == span(48, 54)
}

test "trailing samples are wanted, but aren't a backlog until they've been taken" {
  var collector = new_collector()
  collector.hear(north, span(50, 101), trips: [100])
  expect collector.has_backlog(north)
  collector.hear(north, span(50, 101), sent: span(96, 101))
  expect collector.next_request(north).wanted == span(101, 107)
  expect not collector.has_backlog(north)
}

test "a late trigger's older samples go first, apart from those that are overwritten" {
  var collector = new_collector()
  collector.hear(north, span(50, 101), trips: [100])
  collector.hear(north, span(50, 101), sent: span(96, 99))
  collector.hear(south, span(0, 51), trips: [52, 92])
  expect collector.next_request(north).wanted == span(50, 59)
  collector.hear(north, span(59, 110))
  expect collector.next_request(north).wanted == span(88, 96)
  collector.hear(north, span(59, 110), sent: span(88, 96))
  expect collector.next_request(north).wanted == span(99, 107)
}

test "samples outside every window aren't kept" {
  var collector = new_collector()
  collector.hear(north, span(50, 120), trips: [100], sent: span(90, 120))
  expect collector.sources[north].track.samples.size == 11
}

test "a logger whose clock was set back is asked for all its trips" {
  var collector = new_collector()
  collector.hear(north, span(5000, 5050))
  collector.hear(north, span(100, 105))
  expect collector.next_request(north).trips_from == 0
}
