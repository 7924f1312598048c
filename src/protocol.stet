// The one request that a logger answers, which README.md describes. Each reply says what's in the
// logger's memory and lists its new trips, so the same request serves to watch and to fetch.
import json { Json }
import web
import ./timeline { Bound, Number, Period, Span, Time, end_of_time }
import ./track { Sample, Track }

// Asks for the samples in `wanted`, which may be empty, and for the trips from `trips_from` on.
pub data Request { wanted: Span, trips_from: Bound }

// `memory` is the samples that the logger had as it answered.
pub data Reply { memory: Span, trips: List<Time>, track: Track }

pub data Failure { message: Text }

data Readings is Json {
  period_us: Period,
  oldest: Bound,
  next: Bound,
  trips: List<Number>,
  samples: List<Reading>,
}

data Reading is Json { number: Number, time_us: Time, microstrain: Int }

// Makes one attempt, which the client's timeout limits. The logger counts `limit` from the first
// wanted sample that it still has. If the worker cut the span short instead, a slow link could
// leave it forever asking for a batch that has just been overwritten.
pub fn ask(logger: web.Client, period: Period, request: Request, limit: Int) -> Reply {
  // The reply is read from what this logger's address sent.
  claim if succeeds {
    any web.Client.send(client, _, _) returned :response(response) {
      identical(client, logger)
        and response.status == 200
        and read_reply(response.body, period, request) returns reply
        and reply == result
    }
  }

  Request { wanted, trips_from } = request
  sent = logger.send(
    "/readings?from={wanted.start}&to={wanted.end}&limit={limit}&trips_from={trips_from}",
    web.Request {},
  )

  // The client's own words for this name its default timeout, which isn't the one in use.
  if sent is :truncated(_, _) { fail Failure { message: "its reply stalled or broke off" } }
  :response(response) = sent else fail Failure { message: sent.describe() }
  if response.status != 200 {
    fail Failure { message: "it answered with status {response.status}" }
  }

  read_reply(response.body, period, request)
}

// Refuses a reply that contradicts the request or itself, so that no reading is filed under the
// wrong time, and a request that gets nowhere is followed by a pause.
fn read_reply(body: [u8], period: Period, request: Request) -> Reply {
  claim succeeds == (json.decode<Readings>(body) returns sent and sent.is_answer(period, request))
  claim if succeeds {
    json.decode<Readings>(body) returns sent and result.matches(sent)
  }

  readings = json.decode<Readings>(body) catch e {
    fail Failure { message: "its reply can't be read: {e}" }
  }

  if readings.period_us != period {
    fail Failure { message: "its period is {readings.period_us} us, and not {period} us" }
  }

  if not (readings.oldest <= readings.next <= end_of_time / period) {
    fail Failure { message: "its memory can't run from {readings.oldest} to {readings.next}" }
  }

  var trips = List<Time>()
  for number in readings.trips {
    if not (request.trips_from <= number < readings.next) {
      fail Failure { message: "it listed a trip at sample {number}, which is out of range" }
    }

    trips.push(number * period)
  }

  memory = Span { start: readings.oldest, end: readings.next }
  Reply { memory, trips, track: read_samples(readings.samples, period, request.wanted, memory) }
}

// These are the rules in README.md's "What a logger has to do".
spec fn Readings.is_answer(self, period: Int, request: Request) -> Bool {
  @period_us == period
    and @oldest <= @next
    and @next * period <= end_of_time
    and (every trip in @trips { request.trips_from <= trip < @next })
    and is_run(@samples, period, max(request.wanted.start, @oldest), min(request.wanted.end, @next))
}

// The readings count up from `start` and stop before `end`, with at least one if there can be.
spec fn is_run(readings: [Reading], period: Int, start: Int, end: Int) -> Bool {
  (readings.size > 0 or start >= end) and every i, reading in readings {
    reading.number == start + i
      and reading.number < end
      and reading.time_us == reading.number * period
  }
}

// Nothing that was sent is dropped or changed, and nothing is added.
spec fn Reply.matches(self, sent: Readings) -> Bool {
  @memory.start == sent.oldest
    and @memory.end == sent.next
    and @trips.size == sent.trips.size
    and (every i, number in sent.trips { @trips[i] == number * sent.period_us })
    and has_readings(@track, sent.samples)
}

spec fn has_readings(track: Track, readings: [Reading]) -> Bool {
  track.samples.size == readings.size and every i, reading in readings {
    track.samples[i].number == reading.number
      and track.samples[i].microstrain == reading.microstrain
  }
}

// The samples have to run on from the first wanted one that's in memory, but may stop early.
fn read_samples(readings: [Reading], period: Period, wanted: Span, memory: Span) -> Track {
  claim succeeds
    == is_run(readings, period, max(wanted.start, memory.start), min(wanted.end, memory.end))
  claim if succeeds { has_readings(result, readings) }

  start = max(wanted.start, memory.start)
  end = min(wanted.end, memory.end)
  if readings.is_empty() and start < end {
    fail Failure { message: "it has sample {start}, but didn't send it" }
  }

  var track = Track.new()
  for at, Reading { number, time_us, microstrain } in readings {
    if number != start + at or number >= end {
      fail Failure { message: "it sent sample {number} out of turn" }
    }

    if number.checked_mul(period) != time_us {
      fail Failure { message: "its sample {number} has the wrong time" }
    }

    if not track.push(Sample { number, microstrain }) { panic("the numbers count up") }
  }

  track
}
