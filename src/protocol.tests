const request = Request { wanted: Span { start: 5, end: 9 }, trips_from: 7 }

const valid = `{"period_us":10,"oldest":6,"next":20,"trips":[8],"samples":[`
  + `{"number":6,"time_us":60,"microstrain":-3},{"number":7,"time_us":70,"microstrain":4}]}`

fn refusal(body: Str) -> Text {
  _ = read_reply(body, 10, request) catch e { return e.message }
  "accepted"
}

test "a logger is asked over HTTP, and may send only the start of what it still has" {
  var http = web.FakeHttp { replies: [web.reply(200, valid), web.reply(503)] }
  logger = web.Client { site: web.site("http://north.example/gauge") }
  with Http = edit http {
    reply = ask(logger, 10, request, 2)
    expect reply.memory == Span { start: 6, end: 20 } and reply.trips == [80]
    expect reply.track.samples
      == [Sample { number: 6, microstrain: -3 }, Sample { number: 7, microstrain: 4 }]
    expect ask(logger, 10, request, 2) fails Failure { message: "it answered with status 503" }
  }

  expect http.sent[0].url == "http://north.example/gauge/readings?from=5&to=9&limit=2&trips_from=7"
}

table Damage   | before: Str             | after: Str                 | message: Str {
  other_period | `"period_us":10`        | `"period_us":20`           | "its period is 20 us, and not 10 us"
  backward     | `"next":20`             | `"next":5`                 | "its memory can't run from 6 to 5"
  too_late     | `"next":20`             | `"next":25340230080000000` | "its memory can't run from 6 to 25340230080000000"
  old_trip     | `[8]`                   | `[6]`                      | "it listed a trip at sample 6, which is out of range"
  future_trip  | `[8]`                   | `[20]`                     | "it listed a trip at sample 20, which is out of range"
  skipped      | `"oldest":6`            | `"oldest":5`               | "it sent sample 6 out of turn"
  repeated     | `"number":7`            | `"number":6`               | "it sent sample 6 out of turn"
  not_taken    | `"next":20,"trips":[8]` | `"next":7,"trips":[]`      | "it sent sample 7 out of turn"
  wrong_time   | `"time_us":70`          | `"time_us":71`             | "its sample 7 has the wrong time"
  withheld     | `"samples"`             | `"samples":[],"other"`     | "it has sample 6, but didn't send it"
}

test "a reply that contradicts the request or itself is refused" {
  damage = each(Damage.all)
  expect refusal(valid.replace(damage.before, damage.after)) == damage.message
}

test "a reply that's cut short is refused" {
  expect refusal(valid[..each(0..valid.size)]).starts_with("its reply can't be read")
}

test "no reply causes a panic" (readings: Readings, asked: Request) {
  _ = read_reply(json.encode(readings), readings.period_us, asked) catch _ { return }
}
