// Two loggers for main.tests whose clock only moves when a test sets it, and an engineer who
// archives their events. Each logger takes 100 samples a second, and keeps the last `kept`.
import json
import server/scenarios {
  FakeResponse, HostProcess, PeerRequest, Peers, main_host, peer_address, read_file, remove_file,
  start_command, wait, write_file,
}
import ./bridge { Sample, Saved, parameter }

const period = 10_000

// `second` counts from the epoch, and each trip is a logger's name and a sample's number.
pub shared type StillBridge {
  pub second: Int = 110,
  pub kept: Int = 2000,
  pub trips: List<(Text, Int)> = [("north", 10_000)],
}

pub StillBridge is Peers {
  fn respond(edit self, request: PeerRequest) -> FakeResponse {
    next = @second * 100 + 1
    oldest = max(next - @kept, 0)
    trips = @trips
      .filter_map(((logger, number)) => if logger == request.peer { number } else { none })
      .filter(number => parameter(request, "trips_from") <= number < next)

    from = max(parameter(request, "from"), oldest)
    to = min(min(parameter(request, "to"), next), from + parameter(request, "limit"))
    var samples = List<Sample>()
    for number in from..to {
      samples.push(Sample { number, time_us: number * period, microstrain: number % 100 })
    }

    body = json.object()
      .put("period_us", period)
      .put("oldest", oldest)
      .put("next", next)
      .put("trips", trips)
      .put("samples", samples)
      .finish()
    FakeResponse { body }
  }
}

pub fn list_loggers() {
  entries = ["north", "south"].map(name => {
    json.object().put("name", name).put("url", peer_address(name)).put("period_us", period).finish()
  })

  write_file("loggers.json", json.object().raw_list("loggers", entries).finish())
}

pub fn start_run() -> HostProcess { start_command("loggers.json events --before 1s --after 2s") }

pub fn end_run(worker: HostProcess) -> Int? {
  worker.signal(:term)
  worker.wait_for_exit(20m)
}

// Runs the worker for long enough to fetch everything, and stops it.
pub fn run_once() -> HostProcess {
  worker = start_run()
  wait(600ms)
  expect end_run(worker) == 0
  worker
}

pub fn names_in(folder: Str) -> List<Text> {
  paths = main_host().edit_disk(disk => disk.files.keys())
  paths.filter_map(path => path.cut_text("{folder}/").1.map(name => "{name}")).sorted()
}

pub fn event_names() -> List<Text> { names_in("events").filter(name => name.ends_with(".json")) }

pub fn read_event(path: Str) -> Saved {
  json.decode<Saved>(read_file(path) else panic("the file is there"))
}

// Moves an event's file to the archive, where it mustn't replace another.
pub fn move_away(name: Str) {
  expect not names_in("archive").has(name)
  write_file("archive/{name}", read_file("events/{name}") else panic("the file is there"))
  remove_file("events/{name}")
}

pub fn move_all_away() {
  for name in event_names() { move_away(name) }
}
