// A logger's side of the protocol, which the three simulated bridges share. It uses none of the
// worker's code.
import json { Json }
import server/scenarios { PeerRequest, peer_address, write_file }

pub data Sample is Json { number: Int, time_us: Int, microstrain: Int }

pub data Readings is Json {
  period_us: Int,
  oldest: Int,
  next: Int,
  trips: List<Int>,
  samples: List<Sample>,
}

// A logger at the moment that it's asked. It has the samples from `oldest` up to `next`.
pub data FakeLogger { name: Text, period: Int, oldest: Int, next: Int }

// Each logger's readings are different, so that a sample filed under the wrong one shows.
pub fn reading(name: Str, number: Int) -> Int { (number * 7 + Int(name[0])) % 201 - 100 }

pub fn samples_of(name: Str, period: Int, from: Int, to: Int) -> List<Sample> {
  List.filled_by(max(to - from, 0), i => {
    number = from + i
    Sample { number, time_us: number * period, microstrain: reading(name, number) }
  })
}

pub fn parameter(request: PeerRequest, name: Str) -> Int {
  (request.query.get(name) else "").to_int() else panic("a parameter is missing")
}

// `trips` are the whole bridge's, and each is a logger's name and a sample's number.
pub fn FakeLogger.answer(self, request: PeerRequest, trips: [(Text, Int)]) -> Readings {
  expect request.route == ["GET", "readings"]
  trips_from = parameter(request, "trips_from")
  from = max(parameter(request, "from"), @oldest)
  to = min(min(parameter(request, "to"), @next), from + parameter(request, "limit"))
  Readings {
    period_us: @period,
    oldest: @oldest,
    next: @next,
    trips: trips.filter_map(((logger, number)) => {
      if logger == @name and trips_from <= number < @next { number } else { none }
    }),
    samples: samples_of(@name, @period, from, to),
  }
}

// Whether any of its samples is numbered from `first` to `last`.
pub fn Readings.has_any(self, first: Int, last: Int) -> Bool {
  [earliest, ..] = @samples else return false
  max(earliest.number, first) <= min(earliest.number + @samples.size - 1, last)
}

pub fn Readings.body(self) -> Text { json.encode(self) }

pub fn Readings.body_with_null_readings(self) -> Text {
  @body().replace(`"microstrain":`, `"microstrain":null,"was":`)
}

// Writes the list of loggers, from their names and periods.
pub fn list_loggers(periods: [(Text, Int)]) {
  entries = periods.map(((name, period)) => {
    json.object().put("name", name).put("url", peer_address(name)).put("period_us", period).finish()
  })

  write_file("loggers.json", json.object().raw_list("loggers", entries).finish())
}
