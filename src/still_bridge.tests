// Two loggers for the scenarios, whose clock only moves when a test sets it. Each logger takes 100
// samples a second, and keeps the last `kept`.
import server/scenarios { FakeResponse, HostProcess, PeerRequest, Peers, start_command, wait }
import ./fake_logger { FakeLogger, list_loggers, parameter }
import ./main

pub const period = 10_000

// The file for north's trip at sample 10000, and the report of a fill that completes it.
pub const first_name = "1970-01-01T00-01-39.000000Z_1970-01-01T00-01-42.000000Z.json"

pub const whole_report =
  "filled {first_name}\n  north: 301 of 301 samples\n  south: 301 of 301 samples\n"

// `second` counts from the epoch, and each trip is a logger's name and a sample's number.
pub shared type StillBridge {
  pub second: Int = 110,
  pub kept: Int = 2000,
  pub south_period: Int = period,
  pub trips: List<(Text, Int)> = [("north", 10_000)],
  // South answers only with an error once it has sent this many replies with samples.
  pub south_replies_left: Int? = none,
  // A logger's readings from the first of its two numbers to the second are null. A reply with one
  // takes this long.
  pub unreadable: Map<Text, (Int, Int)> = Map(),
  pub unreadable_delay_ms: Int = 0,
  // Each request that was answered: its logger, and the numbers that it asked for from and to.
  pub answered: List<(Text, Int, Int)> = [],
}

pub StillBridge is Peers {
  fn respond(edit self, request: PeerRequest) -> FakeResponse {
    if request.peer == "south" and @south_replies_left == 0 { return FakeResponse { status: 500 } }
    name = request.peer
    own_period = if name == "south" { @south_period } else { period }
    next = @second * 1_000_000 / own_period + 1
    logger = FakeLogger { name, period: own_period, oldest: max(next - @kept, 0), next }
    readings = logger.answer(request, @trips)
    @answered.push((copy name, parameter(request, "from"), parameter(request, "to")))
    if name == "south" and readings.samples.size > 0 and @south_replies_left is some(left) {
      @south_replies_left = left - 1
    }

    if @unreadable.get(name) is some((first, last)) and readings.has_any(first, last) {
      body = readings.body_with_null_readings()
      return FakeResponse { body, delay_ms: @unreadable_delay_ms }
    }

    FakeResponse { body: readings.body() }
  }
}

with Peers = StillBridge {}

pub fn list_both_loggers() {
  list_loggers([("north", period), ("south", Peers.south_period)])
}

pub fn on_still_bridge(story: fn()) {
  scenarios.run(main.main, autostart: false, () => {
    list_both_loggers()
    story()
  })
}

// A trigger's window runs from 1 s before it to 2 s after.
pub fn start_run(options: Str = "") -> HostProcess {
  start_command("loggers.json events --before 1s --after 2s {options}".trim())
}

pub fn end_run(worker: HostProcess) -> Int? {
  worker.signal(:term)
  worker.wait_for_exit(20m)
}

// Runs the worker for long enough to fetch everything, and stops it.
pub fn run_once() -> HostProcess {
  worker = start_run()
  wait(600ms)
  expect end_run(worker) == 0
  worker
}
