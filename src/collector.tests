import tasks
import ./event { Finding, Shortfall }
import ./track { Gap, track_of }

const north = 0
const south = 1

// North takes a sample each second, and south every two seconds.
fn new_collector() -> Collector {
  loggers = [
    Logger { name: "north", period: 1_000_000 },
    Logger { name: "south", period: 2_000_000 },
  ]
  Collector.new(loggers, Margins { before: 4s, after: 6s }, patience: 30s)
}

fn span(start: Int, end: Int) -> Span { Span { start, end } }

// Receives a reply now. Its trips are in seconds.
fn Collector.hear(
  edit self,
  logger: Int,
  memory: Span,
  trips: [Int] = [],
  sent: Span = span(0, 0),
) {
  var numbers = List<Int>()
  for number in sent.start..sent.end { numbers.push(number) }
  reply = Reply { memory, trips: trips.map(second => second * 1_000_000), track: track_of(numbers) }
  @receive(logger, reply, Clock.monotonic())
}

fn Collector.wanted(self, logger: Int) -> Span { @next_request(logger, Clock.monotonic()).wanted }

test "with no trigger, a logger is only asked for new trips" {
  var collector = new_collector()
  collector.hear(north, span(50, 100))
  expect collector.next_request(north, Clock.monotonic())
    == Request { wanted: span(0, 0), trips_from: 100 }
  expect not collector.has_samples_ready(north, Clock.monotonic())
}

test "one logger's trip is fetched from all of them, even one that has never answered" {
  var collector = new_collector()
  collector.hear(north, span(50, 101), trips: [100])
  expect collector.wanted(north) == span(96, 107)
  expect collector.wanted(south) == span(48, 54)
}

test "trailing samples are wanted, but aren't ready until they've been taken" {
  var collector = new_collector()
  collector.hear(north, span(50, 101), trips: [100])
  expect collector.has_samples_ready(north, Clock.monotonic())
  collector.hear(north, span(50, 101), sent: span(96, 101))
  expect collector.wanted(north) == span(101, 107)
  expect not collector.has_samples_ready(north, Clock.monotonic())
}

test "a late trigger's older samples go first, apart from those that are overwritten" {
  var collector = new_collector()
  collector.hear(north, span(50, 101), trips: [100])
  collector.hear(north, span(50, 101), sent: span(96, 99))
  collector.hear(south, span(0, 51), trips: [52, 92])
  expect collector.wanted(north) == span(50, 59)
  collector.hear(north, span(59, 110))
  expect collector.wanted(north) == span(88, 96)
  collector.hear(north, span(59, 110), sent: span(88, 96))
  expect collector.wanted(north) == span(99, 107)
}

test "samples outside every window aren't kept" {
  var collector = new_collector()
  collector.hear(north, span(50, 120), trips: [100], sent: span(90, 120))
  expect collector.sources[north].track.samples.size == 11
}

test "a logger whose clock was set back is asked for all its trips" {
  var collector = new_collector()
  collector.hear(north, span(5000, 5050))
  collector.hear(north, span(100, 105))
  expect collector.next_request(north, Clock.monotonic()).trips_from == 0
}

// Both loggers are asked until then, and send nothing.
fn Collector.finished_after(edit self, time: Duration) -> List<Event> {
  _ = tasks.sleep(time)
  for logger in [north, south] { @note_try(logger, Clock.monotonic()) }
  @close_finished(Clock.monotonic())
}

fn gaps_of(closed: Event, logger: Int) -> List<Gap> {
  closed.recordings[logger].gaps(closed.window)
}

// Both loggers have sent the whole window of a trip at 100 s, which ends at 106 s.
fn with_whole_window() -> Collector {
  var collector = new_collector()
  collector.hear(north, span(50, 107), trips: [100], sent: span(96, 107))
  collector.hear(south, span(0, 54), sent: span(48, 54))
  collector
}

test "a whole event stays open until no logger's trip can overlap it" {
  var collector = with_whole_window()
  collector.hear(north, span(50, 111))
  collector.hear(south, span(0, 55))
  expect collector.finished_after(0s).is_empty()  // South may yet trip at 110 s.

  collector.hear(south, span(0, 56))
  closed = collector.finished_after(0s)
  expect closed.size == 1 and closed[0].triggers == [Trigger { time: 100_000_000, logger: "north" }]
  expect gaps_of(closed[0], north) == [] and gaps_of(closed[0], south) == []
  expect collector.close_all() == []
}

test "a silent logger is given up on, and its samples are unfetched" {
  var collector = new_collector()
  collector.hear(north, span(98, 111), trips: [100], sent: span(98, 107))
  expect collector.finished_after(39s).is_empty()

  closed = collector.finished_after(1s)
  expect gaps_of(closed[0], north) == [Gap { numbers: span(96, 98), reason: :overwritten }]
  expect gaps_of(closed[0], south) == [Gap { numbers: span(48, 54), reason: :unfetched }]
}

test "a logger is only given up on after a request that was sent during the wait" {
  var collector = new_collector()
  collector.hear(north, span(50, 111), trips: [100], sent: span(96, 107))
  heard_at = Clock.monotonic()
  collector.note_try(south, heard_at + 9s)
  expect collector.close_finished(heard_at + 1h).is_empty()
  collector.note_try(south, heard_at + 10s)
  expect collector.close_finished(heard_at + 1h).size == 1
}

test "a slow logger is waited for as long as it keeps sending samples" {
  var collector = new_collector()
  collector.hear(north, span(50, 111), trips: [100], sent: span(96, 107))
  for number in 48..54 {
    expect collector.finished_after(25s).is_empty()
    collector.hear(south, span(0, 60), sent: span(number, number + 1))
  }

  expect gaps_of(collector.finished_after(0s)[0], south) == []
}

test "the wait for a silent logger starts again with each trigger that joins the event" {
  var collector = new_collector()
  collector.hear(north, span(50, 101), trips: [100])
  expect collector.finished_after(20s).is_empty()
  collector.hear(north, span(50, 121), trips: [each(95, 105)])
  expect collector.finished_after(39s).is_empty()
  expect collector.finished_after(1s).size == 1
}

test "a logger that answers, but has stopped taking samples, doesn't keep an event open" {
  var collector = new_collector()
  collector.hear(north, span(50, 111), trips: [100], sent: span(96, 107))
  collector.hear(south, span(0, 50), sent: span(48, 50))
  expect collector.finished_after(39s).is_empty()
  collector.hear(south, span(0, 50), sent: each(span(0, 0), span(48, 50)))
  expect gaps_of(collector.finished_after(1s)[0], south)
    == [Gap { numbers: span(50, 54), reason: :unfetched }]
}

test "closing one event leaves the samples of the next" {
  var collector = with_whole_window()
  collector.hear(north, span(50, 113), trips: [111], sent: span(107, 113))
  collector.hear(south, span(0, 56))
  expect collector.finished_after(0s).size == 1

  rest = collector.close_all()
  expect rest.size == 1
  expect gaps_of(rest[0], north) == [Gap { numbers: span(113, 118), reason: :unfetched }]
}

// Hears of a trip every ten seconds, so that their windows just touch.
fn Collector.hear_trips(edit self, logger: Int, first: Int, last: Int) {
  trips = List.filled_by((last - first) / 10 + 1, i => first + i * 10)
  @hear(logger, span(0, last + 1), trips: trips)
}

test "a long event names the logger with the most triggers, or the first of those that tie" {
  (last, name) = each((690, "south"), (700, "north"))
  var collector = new_collector()
  for _ in 0..2 { collector.hear_trips(south, 100, 700) }  // Each trip only counts once.
  collector.hear_trips(north, 100, last)
  expect collector.new_long_events() == [LongEvent { since: 96_000_000, busiest: name }]
}

test "each long event is logged once, and one that takes it in isn't" {
  var collector = new_collector()
  collector.hear_trips(north, 100, 700)
  collector.hear_trips(south, 800, 1400)
  expect collector.new_long_events().map(long => long.busiest) == ["north", "south"]

  // That's so even if they've been given up on, and are opened again.
  if each(false, true) { expect collector.finished_after(1m).size == 2 }
  collector.hear_trips(south, 50, 800)
  expect collector.new_long_events() == []
}

test "short events that are joined into a long one are logged" {
  var collector = new_collector()
  collector.hear_trips(north, 100, 400)
  collector.hear_trips(north, 420, 700)
  expect collector.new_long_events() == []
  collector.hear_trips(south, 410, 410)
  expect collector.new_long_events() == [LongEvent { since: 96_000_000, busiest: "north" }]
}

// Notes a file from `first` to `last` seconds, which has none of either logger's samples.
fn Collector.find_file(edit self, first: Int, last: Int) -> Window {
  window = Window { first: first * 1_000_000, last: last * 1_000_000 }
  shortfalls = @sources.map(source => Shortfall {
    logger: source.logger,
    gaps: [Gap { numbers: window.numbers(source.logger.period), reason: :unfetched }],
  })

  @note_file(Outline.new(window, shortfalls))
  window
}

fn Collector.due_after(edit self, time: Duration) -> List<Window> {
  _ = tasks.sleep(time)
  @due_fills(Clock.monotonic())
}

test "files and open events share one order" {
  var collector = new_collector()
  for first in [120, 40, 60] { _ = collector.find_file(first, first + 10) }
  collector.hear(north, span(65, 200), trips: [100])
  for wanted in [span(65, 71), span(96, 107), span(120, 131), span(0, 0)] {
    expect collector.wanted(north) == wanted
    collector.hear(north, span(65, 200), sent: wanted)
  }
}

test "a file's range isn't wanted from a logger whose period has changed" {
  var collector = new_collector()
  gaps = [Gap { numbers: span(0, 3), reason: :unfetched }]
  shortfalls = [Shortfall { logger: Logger { name: "north", period: 500_000 }, gaps }]
  collector.note_file(Outline.new(Window { first: 0, last: 1_000_000 }, shortfalls))
  expect collector.wanted(north) == span(0, 0) and collector.unfilled == []
}

test "a file is due once one logger has finished with it, and those with samples go first" {
  var collector = new_collector()
  overwritten = collector.find_file(40, 50)
  fetched = collector.find_file(60, 70)
  expect collector.due_after(1h) == []
  collector.hear(north, span(55, 200), sent: span(60, 71))
  expect collector.due_after(0s) == [fetched, overwritten]

  collector.note_failed_fill(fetched, Clock.monotonic() + 5s)
  collector.note_file(Outline {
    window: overwritten,
    finding: each(Finding.finished, Finding.gone, Finding.damaged),
  })

  expect collector.due_after(4s) == [] and collector.due_after(1s) == [fetched]
}

test "a part is due once its logger has sent nothing of either kind for the patience" {
  var collector = new_collector()
  file = collector.find_file(60, 70)
  collector.hear(north, span(0, 200), sent: span(60, 65))
  expect collector.due_after(0s) == [] and collector.due_after(29s) == []
  collector.hear(north, span(0, 200), trips: [20], sent: span(16, 20))
  expect collector.due_after(29s) == [] and collector.due_after(1s) == [file]
}

test "an open event waits for a logger that's still sending a file's samples" {
  var collector = new_collector()
  _ = collector.find_file(60, 70)
  collector.hear(north, span(80, 111), trips: [100], sent: span(96, 107))
  for number in 30..36 {
    expect collector.finished_after(25s).is_empty()
    collector.hear(south, span(0, 60), sent: span(number, number + 1))
  }
}

test "what has arrived for a file is kept for the one that replaces it" {
  var collector = new_collector()
  _ = collector.find_file(60, 70)
  collector.hear(north, span(0, 200), sent: span(60, 65))
  longer = collector.find_file(60, 80)
  expect collector.wanted(north) == span(65, 81)
  expect collector.fills_during(timeline.all_time) == [longer]
  expect collector.fill_for(longer).recordings[north].track == track_of([60, 61, 62, 63, 64])
}

// North's next request fails each time that it's repeated, and then it answers one for no samples.
fn Collector.fail_round(edit self, batch: Int = 1000) -> Span {
  asked = @wanted(north)
  while @note_failure(north, asked, 0s, batch) is not :round_over(_) {
    expect @wanted(north) == asked
  }

  expect @wanted(north) == span(0, 0)
  @hear(north, span(0, 200))
  asked
}

test "a request is repeated five times, or less if it's slow or another range is stuck" {
  (took, has_stuck, tries) = each((0s, false, 5), (0s, true, 3), (1s, false, 2), (1m, true, 2))
  var collector = new_collector()
  for first in [40, 60] { _ = collector.find_file(first, first + 9) }
  collector.hear(north, span(0, 200))
  if has_stuck {
    for _ in 0..2 { _ = collector.fail_round() }
  }

  asked = collector.wanted(north)
  for _ in 0..tries {
    expect collector.wanted(north) == asked
    _ = collector.note_failure(north, asked, took, 1000)
    _ = tasks.sleep(2s)  // The stuck range's turn doesn't cut in.
  }

  expect collector.wanted(north) == span(0, 0)
}

test "a range keeps its place until it has failed two rounds, and is then halved every 2 s" {
  var collector = new_collector()
  for first in [40, 60] { _ = collector.find_file(first, first + 9) }
  collector.hear(north, span(0, 200), trips: [100])
  for first in [40, 40, 60, 60] { expect collector.fail_round() == span(first, first + 10) }
  expect collector.wanted(north) == span(96, 107)

  for wanted in [span(40, 45), span(45, 50), span(47, 50), span(40, 42), span(48, 50)] {
    _ = tasks.sleep(2s)
    expect collector.fail_round() == wanted and collector.wanted(north) == span(96, 107)
  }
}

test "an idle logger's pieces don't wait, and then its unreadable ranges take turns" {
  var collector = new_collector()
  for first in [40, 60] { _ = collector.find_file(first, first + 1) }
  collector.hear(north, span(0, 200))
  for _ in 0..4 { _ = collector.fail_round() }
  for number in [40, 41, 60, 61] { expect collector.fail_round() == span(number, number + 1) }

  var tried = List<Span>()
  for _ in 0..5 {
    expect not collector.has_samples_ready(north, Clock.monotonic())
    _ = tasks.sleep(2s)
    tried.push(collector.fail_round())
  }

  expect Set.of(tried) == Set.of([span(40, 41), span(41, 42), span(60, 61), span(61, 62)])

  // Once one of them is sent, the rest of its range has its place again.
  collector.hear(north, span(0, 200), sent: span(60, 61))
  expect collector.wanted(north) == span(61, 62)
}

test "only one batch is put behind at first, and twice as much each time that the next fails" {
  var collector = new_collector()
  _ = collector.find_file(40, 139)
  collector.hear(north, span(0, 200))
  for first in [40, 50, 70, 110] {
    for _ in 0..2 { expect collector.fail_round(batch: 10) == span(first, 140) }
  }
}

test "an open event that overlaps a stuck range is fetched on both sides of it" {
  var collector = new_collector()
  _ = collector.find_file(99, 101)
  collector.hear(north, span(0, 200), trips: [100])
  expect collector.wanted(north) == span(96, 99)
  expect collector.note_failure(north, span(96, 99), 0s, 1000) == :outage(100ms)
  collector.hear(north, span(0, 200), sent: span(96, 99))
  for _ in 0..2 { expect collector.fail_round() == span(99, 102) }
  expect collector.wanted(north) == span(102, 107)
}

test "the part before a stuck range is due, though the logger goes on sending later events" {
  var collector = new_collector()
  file = collector.find_file(60, 70)
  collector.hear(north, span(0, 200), trips: [100], sent: span(60, 65))
  for _ in 0..2 { _ = collector.fail_round() }
  expect collector.due_after(0s) == [] and collector.due_after(29s) == []
  collector.hear(north, span(0, 200), sent: span(96, 97))
  expect collector.due_after(1s) == [file]
}

test "an open event's range gets stuck too, but not the part that's yet to be taken" {
  var collector = new_collector()
  collector.hear(north, span(0, 200), trips: [198])
  for _ in 0..2 { expect collector.fail_round() == span(194, 205) }
  collector.hear(north, span(0, 201))
  expect collector.wanted(north) == span(200, 205)
}

test "an event with a stuck range is closed after the patience, though the logger sends later ones" {
  var collector = new_collector()
  collector.hear(north, span(0, 200), trips: [100, 150])
  collector.hear(south, span(0, 100), sent: span(48, 54))
  for _ in 0..2 { _ = collector.fail_round() }
  expect collector.finished_after(39s).is_empty()
  collector.hear(north, span(0, 200), sent: span(146, 147))
  expect gaps_of(collector.finished_after(1s)[0], north)
    == [Gap { numbers: span(96, 107), reason: :unfetched }]
}
