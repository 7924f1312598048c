// A simulated bridge of three loggers with different periods, and a check of the saved files that
// shares no code with the worker. Times here are in seconds from the start of the scene.
import json
import server/scenarios {
  FakeResponse, HostProcess, PeerRequest, Peers, main_host, start_command, wait,
}
import ./fake_logger { FakeLogger, Sample, list_loggers, reading }
import ./folder { Account, Saved }
import ./main

const scene_start_us = 1_803_891_600_000_000

// The loggers' names and periods.
const gauges: List<(Text, Int)> = [("north", 100_000), ("south", 250_000), ("deck", 70_000)]

pub fn micros(second: Int) -> Int { scene_start_us + second * 1_000_000 }

fn period_of(name: Str) -> Int {
  (gauges.first_where(gauge => gauge.0 == name) else panic("no such logger")).1
}

// The sample that's the latest at that time.
pub fn number_at(name: Str, second: Int) -> Int { micros(second) / period_of(name) }

// A trip is at the time of its sample.
pub fn trip_time(name: Str, second: Int) -> Int { number_at(name, second) * period_of(name) }

// `numbers` are the samples that a logger sent at one time.
pub data Delivery { logger: Text, at: Moment, numbers: List<Int> }

pub shared type Bridge {
  pub trips: List<(Text, Int)> = [],
  // How much each ring holds, if it isn't a minute.
  pub ring_seconds: Map<Text, Int> = Map(),
  pub delays_ms: Map<Text, Int> = Map(),
  // The second after which a logger takes no more samples, though it still answers.
  pub last_seconds: Map<Text, Int> = Map(),
  pub deliveries: List<Delivery> = [],
  // The oldest sample that each logger has said it has.
  pub oldest: Map<Text, Int> = Map(),
}

pub Bridge is Peers {
  fn respond(edit self, request: PeerRequest) -> FakeResponse {
    name = request.peer
    period = period_of(name)
    next = min(request.at.micros(), micros(@last_seconds.get(name) else 1_000_000)) / period + 1
    oldest = next - (@ring_seconds.get(name) else 60) * 1_000_000 / period
    @oldest[name] = oldest

    trips = @trips.map(((logger, second)) => (copy logger, number_at(logger, second)))
    readings = FakeLogger { name, period, oldest, next }.answer(request, trips)
    if not readings.samples.is_empty() {
      numbers = readings.samples.map(sample => sample.number)
      @deliveries.push(Delivery { logger: name, at: request.at, numbers })
    }

    FakeResponse { body: readings.body(), delay_ms: @delays_ms.get(name) else 0 }
  }
}

with Peers = Bridge {}

pub fn on_bridge(trips: [(Text, Int)], story: fn()) {
  Peers.trips = trips
  scenarios.run(main.main, autostart: false, () => {
    list_loggers(gauges)
    story()
  })
}

pub fn sent_by(logger: Str) -> List<Int> {
  Peers.deliveries.filter(each => each.logger == logger).flat_map(each => each.numbers)
}

// A trigger's window runs from 2 s before it to 3 s after.
pub fn start_worker(options: Str = "") -> HostProcess {
  start_command("loggers.json events --before 2s --after 3s --patience 8s {options}")
}

pub fn stop(worker: HostProcess) -> Int? {
  worker.signal(:term)
  worker.wait_for_exit(1s)
}

pub fn wait_until_second(second: Int) { wait((micros(second) - Clock.now().micros()) * 1us) }

pub fn seconds_of(saved: Saved) -> (Int, Int) {
  ((saved.from_us - scene_start_us) / 1_000_000, (saved.to_us - scene_start_us) / 1_000_000)
}

fn read_events() -> List<Saved> {
  files = main_host().edit_disk(disk => {
    disk.files.filter_map((path, contents) => {
      if path.contains("events/") and path.ends_with(".json") { copy contents } else { none }
    })
  })

  files.map(contents => json.decode<Saved>(contents)).sorted_by(saved => saved.from_us)
}

pub fn accounts_of(logger: Str) -> List<Account> {
  read_events().flat_map(saved => saved.loggers).filter(each => each.name == logger)
}

// Returns the saved events, once it has checked the rules that must always hold of them.
pub fn checked_events() -> List<Saved> {
  events = read_events()
  for at, saved in events {
    expect at == 0 or events[at - 1].to_us < saved.from_us
    expect saved.loggers.map(account => account.name) == gauges.map(gauge => gauge.0)
    for account in saved.loggers { check_account(saved, account, Peers.oldest) }
  }

  events
}

fn check_account(saved: Saved, account: Account, oldest: Map<Text, Int>) {
  period = period_of(account.name)
  var listed = List<Int>()
  for Sample { number, time_us, microstrain } in account.samples {
    expect time_us == number * period and microstrain == reading(account.name, number)
    listed.push(number)
  }

  for range in account.missing {
    for number in range.first..=range.last { listed.push(number) }
    expect range.reason == "unfetched"
      or (range.reason == "overwritten" and range.last < oldest[account.name])
  }

  var taken = List<Int>()
  for number in saved.from_us / period..=saved.to_us / period {
    if number * period >= saved.from_us { taken.push(number) }
  }

  expect listed.sorted() == taken
}
