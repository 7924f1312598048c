// These tests run the real main with the loggers in faulty_bridge.tests, and check that requests
// that fail cost no sample that the logger would send.
import server/scenarios { HostProcess, Peers, start_command, wait }
import ./faulty_bridge { FaultyBridge, Link, begin_at, wait_until }
import ./folder { event_names, missing_from, move_all_away, name_of, unfetched, write_unfilled }
import ./main
import ./still_bridge { end_run }

with scenarios, Peers = FaultyBridge {}

fn from_second(second: Int, story: fn()) {
  scenarios.run(main.main, autostart: false, () => {
    begin_at(second)
    story()
  })
}

fn start_worker(options: Str = "") -> HostProcess {
  start_command("loggers.json events {options}".trim())
}

// The samples from 100 s to 130 s are wanted, and the loggers begin to overwrite them in 15 s.
fn race_the_ring(is_fill: Bool, time: Duration, options: Str = "") {
  from_second(145, () => {
    if is_fill {
      write_unfilled(100, 130, Peers.period)
    } else {
      Peers.trips = [("north", 100_000_000 / Peers.period)]
    }

    worker = start_worker("--before 0s --after 30s {options}")
    wait(time)
    expect end_run(worker) == 0 and event_names() == [name_of(100, 130)]
    expect missing_from(name_of(100, 130)) == [[], []]
    expect not worker.stderr().contains("keeps failing")
  })
}

test "on a poor link, a fill gets every sample, as an open event does" {
  set_time_limit(120s)
  Peers.period = 1000
  Peers.link = each(Link.losing(1), Link.busy(50ms))
  race_the_ring(is_fill: each(false, true), time: 5s)
}

// These are the worst links that README.md allows.
type PoorLink = losing(Losses) | busy(BusyMs) | stalling
type Losses = Int where 1 <= it <= 4
type BusyMs = Int where 1 <= it <= 1400
type Batches = Int where 1 <= it <= 10

// Returns how long a request takes to get through, if it's just tried again after each pause.
fn use_link(link: PoorLink) -> Duration {
  retry_times = [100ms, 300ms, 700ms, 1500ms]
  match link {
    :losing(count) => {
      Peers.link = :losing(count)
      retry_times[count - 1]
    }
    :busy(ms) => {
      Peers.link = :busy(ms * 1ms)
      retry_times.first_where(time => time > ms * 1ms) else panic("the last is long enough")
    }
    :stalling => {
      Peers.link = :losing(1)
      Peers.failure_ms = 60_000
      2100ms
    }
  }
}

test "on any poor link, samples come as fast as trying each request again would get them" (
  link: PoorLink,
  batches: Batches,
  is_fill: Bool,
) {
  set_time_limit(120s)
  Peers.period = 100_000
  Peers.kept_seconds["south"] = 600

  // One more request is for the trips.
  time = (use_link(link) + 10ms) * (batches + 1) + 500ms
  race_the_ring(is_fill, time, "--batch {301.ceil_div(batches)}")
}

// North trips at 100 s and keeps 20 s. South keeps ten minutes, but can't read these samples.
fn with_unreadable(numbers: [Int], story: fn(HostProcess)) {
  Peers.kept_seconds = Map.of_pairs([("north", 20), ("south", 600)])
  Peers.trips = [("north", 10_000)]
  Peers.unreadable = numbers
  from_second(99, () => story(start_worker()))
}

test "an unreadable sample in an open event doesn't cost the next truck" {
  with_unreadable([10_000], _ => {
    Peers.trips.push(("south", 11_800))
    wait_until(135)
    expect event_names().has(name_of(113, 128)) and missing_from(name_of(113, 128)) == [[], []]
    wait_until(250)
    expect missing_from(name_of(95, 110)) == [[], [unfetched(10_000, 10_000)]]
  })
}

test "an unreadable sample in an archived event doesn't cost the next truck after a restart" {
  with_unreadable([10_000], first => {
    wait_until(250)
    expect missing_from(name_of(95, 110)) == [[], [unfetched(10_000, 10_000)]]
    expect end_run(first) == 0
    move_all_away()

    _ = start_worker()
    Peers.trips.push(("south", 25_200))
    wait_until(350)
    expect event_names() == [name_of(247, 262)] and missing_from(name_of(247, 262)) == [[], []]
  })
}

// The event with the unreadable samples is new, or a restart opens it again, or it's only a file.
type Place = new_event | restarted | archived | file
type Offset = Int where 0 <= it <= 150
type Offsets = List<Offset> where 1 <= it.size <= 4
type Delay = Int where 0 <= it <= 15

test "wherever samples are unreadable, their event is saved in time and later trucks are whole" (
  offsets: Offsets,
  place: Place,
  delay: Delay,
  is_stalling: Bool,
) {
  set_time_limit(120s)
  Peers.period = 100_000
  Peers.kept_seconds = Map.of_pairs([("north", 20), ("south", 600)])
  Peers.unreadable = offsets.map(offset => 950 + offset)
  Peers.failure_ms = if is_stalling { 60_000 } else { 0 }
  from_second(100, () => {
    if place is :file {
      write_unfilled(95, 110, Peers.period)
    } else {
      Peers.trips = [("north", 1000)]
    }

    if place is :restarted | :archived {
      first = start_worker("--poll 1s")
      wait_until(112)
      expect end_run(first) == 0
      if place is :archived { move_all_away() }
    }

    // South is never quiet for as long as the patience.
    trucks = [120 + delay, 142 + delay, 164 + delay]
    Peers.trips.extend(trucks.map(second => ("south", second * 10)))
    _ = start_worker("--poll 1s")
    wait_until(152)
    expect event_names().has(name_of(95, 110)) == (place is not :archived)

    wait_until(205)
    for second in trucks {
      expect missing_from(name_of(second - 5, second + 10)) == [[], []]
    }
  })
}

test "the good samples of ten files are fetched, though each has an unreadable one" {
  set_time_limit(120s)
  Peers.kept_seconds["south"] = 2000
  Peers.unreadable = List.filled_by(10, i => 10_050 + 1000 * i)
  from_second(1000, () => {
    for i in 0..10 { write_unfilled(99 + 10 * i, 102 + 10 * i, Peers.period) }
    _ = start_worker()
    wait(10m)
    for i, number in Peers.unreadable {
      expect missing_from(name_of(99 + 10 * i, 102 + 10 * i)) == [[], [unfetched(number, number)]]
    }
  })
}

// A run of unreadable samples in one of twelve events, which have 31 samples each.
data Burst { event: Position, offset: ShortOffset, length: Length }
type Position = Int where 0 <= it <= 11
type ShortOffset = Int where 0 <= it <= 30
type Length = Int where 1 <= it <= 5
type Bursts = List<Burst> where it.size <= 20
type Batch = Int where 1 <= it <= 40
type Weather = fair | losing | busy

// Returns the numbers of south's samples that the files lack.
fn lacking_from_south() -> List<Int> {
  event_names()
    .flat_map(name => missing_from(name)[1])
    .flat_map(range => List.filled_by(range.last + 1 - range.first, i => range.first + i))
}

test "however many samples are unreadable, all the others are fetched, in 4 s for each" (
  bursts: Bursts,
  batch: Batch,
  weather: Weather,
  is_fill: Bool,
) {
  set_time_limit(120s)
  Peers.period = 100_000
  Peers.kept_seconds["south"] = 10_000
  Peers.link = match weather {
    :fair => :sound
    :losing => :losing(1)
    :busy => :busy(50ms)
  }

  for Burst { event, offset, length } in bursts {
    for at in offset..min(offset + length, 31) {
      Peers.unreadable.push_unique(1000 + 100 * event + at)
    }
  }

  from_second(1000, () => {
    for i in 0..12 {
      if is_fill {
        write_unfilled(100 + 10 * i, 103 + 10 * i, Peers.period)
      } else {
        Peers.trips.push(("north", 1000 + 100 * i))
      }
    }

    worker = start_worker("--before 0s --after 3s --poll 2s --batch {batch}")
    wait(5s + 150ms * 12 * 31.ceil_div(batch) + 4s * Peers.unreadable.size)
    expect end_run(worker) == 0 and event_names().size == 12
    expect lacking_from_south() == Peers.unreadable.sorted()
  })
}

test "the request for trips after a round is soon tried again, if the logger is busy" {
  Peers.link = :busy(50ms)
  Peers.kept_seconds["south"] = 600
  Peers.unreadable = [10_000]
  from_second(145, () => {
    write_unfilled(100, 101, Peers.period)
    worker = start_worker()
    wait(4s)
    expect worker.stderr().contains("keeps failing")
  })
}

test "the samples around a burst of unreadable ones are fetched before a short ring loses them" {
  set_time_limit(120s)
  (first, last) = each((9600, 9999), (10_000, 10_000), (10_300, 10_900))
  with_unreadable(List.filled_by(last + 1 - first, i => first + i), worker => {
    Peers.kept_seconds["south"] = 20
    wait_until(130)
    expect end_run(worker) == 0 and lacking_from_south() == Peers.unreadable
  })
}

test "a sample that stalls its requests doesn't keep a long fill from racing the ring" {
  set_time_limit(120s)
  Peers.period = 1000
  Peers.unreadable = [100_000]
  Peers.failure_ms = 60_000
  from_second(145, () => {
    write_unfilled(100, 130, Peers.period)
    worker = start_worker()
    wait_until(160)
    expect end_run(worker) == 0 and lacking_from_south().all(number => number < 101_000)
  })
}

test "on any poor link, an unreadable sample keeps no other from being fetched" (link: PoorLink) {
  set_time_limit(120s)
  Peers.period = 100_000
  Peers.kept_seconds["south"] = 600
  Peers.trips = [("north", 1000), ("south", 1300)]
  Peers.unreadable = [1000]
  _ = use_link(link)
  from_second(112, () => {
    worker = start_worker()
    wait_until(300)
    expect end_run(worker) == 0 and missing_from(name_of(125, 140)) == [[], []]
    expect lacking_from_south() == [1000]
  })
}

test "hundreds of files with unreadable samples don't keep a new truck waiting" {
  set_time_limit(120s)
  Peers.period = 1_000_000
  Peers.kept_seconds["south"] = 10_000
  Peers.unreadable = List.filled_by(200, i => 103 + 10 * i)
  Peers.trips = [("south", 2980)]
  from_second(3000, () => {
    for i in 0..200 { write_unfilled(100 + 10 * i, 103 + 10 * i, Peers.period) }
    _ = start_worker(each("", "--batch 2"))
    wait(40s)
    expect event_names().has(name_of(2975, 2990)) and missing_from(name_of(2975, 2990)) == [[], []]
  })
}
