// Two loggers for the scenarios, whose clock runs. North is sound, but south may have a poor link
// or unreadable samples. Times are in seconds from the epoch.
import json
import sim
import server/scenarios { FakeResponse, PeerRequest, Peers, wait, write_file }
import ./bridge { Range, Trip }
import ./event_file
import ./fake_logger { FakeLogger, Sample, list_loggers, samples_of }
import ./still_bridge { read_event }
import ./timeline { Window }

// A link that's `losing` fails that many requests in a row, and then lets one through. A logger
// that's `busy` fails those that come that soon after a good reply.
pub type Link = sound | losing(Int) | busy(Duration)

pub shared type FaultyBridge {
  pub period: Int = 10_000,
  pub kept_seconds: Map<Text, Int> = Map.of_pairs([("north", 60), ("south", 60)]),
  pub trips: List<(Text, Int)> = [],
  pub link: Link = :sound,
  // South's readings of these samples are null.
  pub unreadable: List<Int> = [],
  // A request that fails takes this long.
  pub failure_ms: Int = 0,
  // The loggers' clock is this far ahead of the scene's.
  pub offset_us: Int = 0,
  pub south_requests: Int = 0,
  pub replied_at: Moment? = none,
}

fn FaultyBridge.is_lost(self, at: Moment) -> Bool {
  match @link {
    :sound => false
    :losing(count) => @south_requests % (count + 1) != 0
    :busy(time) => @replied_at is some(replied_at) and at - replied_at <= time
  }
}

pub FaultyBridge is Peers {
  fn respond(edit self, request: PeerRequest) -> FakeResponse {
    if request.peer == "south" {
      @south_requests += 1
      if @is_lost(request.at) { return FakeResponse { status: 500, delay_ms: @failure_ms } }
      @replied_at = request.at
    }

    next = (request.at.micros() + @offset_us) / @period + 1
    oldest = max(next - @kept_seconds[request.peer] * 1_000_000 / @period, 0)
    logger = FakeLogger { name: request.peer, period: @period, oldest, next }
    readings = logger.answer(request, @trips)
    if request.peer == "south" and @unreadable.any(number => readings.has_any(number, number)) {
      return FakeResponse { body: readings.body_with_null_readings(), delay_ms: @failure_ms }
    }

    FakeResponse { body: readings.body() }
  }
}

with Peers = FaultyBridge {}

// Lists the loggers, and sets their clock.
pub fn begin_at(second: Int) {
  sim.set_max_delay(0ms)
  Peers.offset_us = second * 1_000_000 - Clock.now().micros()
  list_loggers([("north", Peers.period), ("south", Peers.period)])
}

pub fn wait_until(second: Int) {
  wait((second * 1_000_000 - Peers.offset_us - Clock.now().micros()) * 1us)
}

pub fn name_of(from: Int, to: Int) -> Text {
  event_file.name_for(Window { first: from * 1_000_000, last: to * 1_000_000 })
}

// Writes a file with all of north's samples and none of south's, and returns its name.
pub fn write_unfilled(from: Int, to: Int) -> Text {
  first = from * 1_000_000 / Peers.period
  last = to * 1_000_000 / Peers.period
  triggers: List<Trip> = [Trip { time_us: from * 1_000_000, logger: "north" }]
  loggers = [
    account("north", [], samples_of("north", Peers.period, first, last + 1)),
    account("south", [Range { first, last, reason: "unfetched" }], []),
  ]

  contents = json.object()
    .put("from_us", from * 1_000_000)
    .put("to_us", to * 1_000_000)
    .put("triggers", triggers)
    .raw_list("loggers", loggers)
    .finish()
  write_file("events/{name_of(from, to)}", contents)
  name_of(from, to)
}

fn account(name: Str, missing: List<Range>, samples: List<Sample>) -> Text {
  json.object()
    .put("name", name)
    .put("period_us", Peers.period)
    .put("oldest", 0)
    .put("missing", missing)
    .put("samples", samples)
    .finish()
}

// Returns each logger's missing ranges.
pub fn missing_from(name: Str) -> List<List<Range>> {
  read_event("events/{name}").loggers.map(each => each.missing)
}
