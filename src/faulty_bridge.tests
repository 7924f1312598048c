// Two loggers for the scenarios, whose clock runs. North is sound, but south may have a poor link
// or unreadable samples. Times are in seconds from the epoch.
import sim
import server/scenarios { FakeResponse, PeerRequest, Peers, wait }
import ./fake_logger { FakeLogger, list_loggers }

// A link that's `losing` fails that many requests in a row, and then lets one through. A logger
// that's `busy` fails those that come that soon after a good reply.
pub type Link = sound | losing(Int) | busy(Duration)

pub shared type FaultyBridge {
  pub period: Int = 10_000,
  pub kept_seconds: Map<Text, Int> = Map.of_pairs([("north", 60), ("south", 60)]),
  pub trips: List<(Text, Int)> = [],
  pub link: Link = :sound,
  // South's readings of these samples are null.
  pub unreadable: List<Int> = [],
  // A request that fails takes this long.
  pub failure_ms: Int = 0,
  // The loggers' clock is this far ahead of the scene's.
  pub offset_us: Int = 0,
  pub south_requests: Int = 0,
  pub replied_at: Moment? = none,
}

fn FaultyBridge.is_lost(self, at: Moment) -> Bool {
  match @link {
    :sound => false
    :losing(count) => @south_requests % (count + 1) != 0
    :busy(time) => @replied_at is some(replied_at) and at - replied_at <= time
  }
}

pub FaultyBridge is Peers {
  fn respond(edit self, request: PeerRequest) -> FakeResponse {
    if request.peer == "south" {
      @south_requests += 1
      if @is_lost(request.at) { return FakeResponse { status: 500, delay_ms: @failure_ms } }
      @replied_at = request.at
    }

    next = (request.at.micros() + @offset_us) / @period + 1
    oldest = max(next - @kept_seconds[request.peer] * 1_000_000 / @period, 0)
    logger = FakeLogger { name: request.peer, period: @period, oldest, next }
    readings = logger.answer(request, @trips)
    if request.peer == "south" and @unreadable.any(number => readings.has_any(number, number)) {
      return FakeResponse { body: readings.body_with_null_readings(), delay_ms: @failure_ms }
    }

    FakeResponse { body: readings.body() }
  }
}

with Peers = FaultyBridge {}

// Lists the loggers, and sets their clock.
pub fn begin_at(second: Int) {
  sim.set_max_delay(0ms)
  Peers.offset_us = second * 1_000_000 - Clock.now().micros()
  list_loggers([("north", Peers.period), ("south", Peers.period)])
}

pub fn wait_until(second: Int) {
  wait((second * 1_000_000 - Peers.offset_us - Clock.now().micros()) * 1us)
}
