// These tests run the real main with the loggers in still_bridge.tests, and check that the files
// that an outage left unfinished are filled.
import server/scenarios {
  DiskFault, HostProcess, Peers, read_file, remove_file, write_file, set_disk_fault, set_peer, wait,
  wait_for,
}
import sim
import ./folder {
  Range, event_names, missing_from, move_all_away, names_in, read_event, sample_counts, unfetched,
  write_unfilled,
}
import ./still_bridge {
  StillBridge, end_run, first_name, on_still_bridge, period, run_once, start_run, whole_report,
}

with scenarios, Peers = StillBridge { kept: 20_000 }

// South is silent until north's trip has been saved without it. The story gets the running worker.
fn after_outage(options: Str, story: fn(HostProcess)) {
  on_still_bridge(() => {
    set_peer("south", :stall)
    worker = start_run("--patience 3s {options}")
    wait_for(20s, () => worker.stdout() != "")
    expect sample_counts(first_name) == [301, 0]
    story(worker)
  })
}

// Returns what was printed after the first event's report.
fn later_reports(worker: HostProcess) -> Text {
  worker.stdout().lines()[4..].map(line => "{line}\n").join("")
}

fn missing_from_south(name: Str) -> List<Range> { missing_from(name)[1] }

// Returns where each of the logger's requests for samples began.
fn starts_asked_of(logger: Str) -> List<Int> {
  Peers.answered.filter(((name, from, to)) => name == logger and from < to).map(asked => asked.1)
}

// Counts the logger's requests for samples, without their repeats.
fn rounds_asked_of(logger: Str) -> Int {
  var requests = Peers.answered.filter(asked => asked.0 == logger)
  requests.dedup()
  requests.count(((_, from, to)) => from < to)
}

test "a file is filled when its logger comes back" {
  after_outage("", worker => {
    set_peer("south", :ok)
    wait(5s)
    expect later_reports(worker) == whole_report and sample_counts(first_name) == [301, 301]
    expect starts_asked_of("north") == [9900]
    expect end_run(worker) == 0 and later_reports(worker) == whole_report

    contents = read_file("events/{first_name}")
    Peers.second = 400
    expect run_once().stdout() == "" and read_file("events/{first_name}") == contents
  })
}

test "what a logger has lost by the time it comes back is overwritten" {
  (second, count, last, time) = each((300, 200, 10_000, "40"), (400, 0, 10_200, "42"))
  after_outage("", worker => {
    Peers.second = second
    set_peer("south", :ok)
    wait(10s)
    expect missing_from_south(first_name) == [Range { first: 9900, last, reason: "overwritten" }]
    expect later_reports(worker) == """
      filled {first_name}
        north: 301 of 301 samples
        south: {count} of 301 samples
          overwritten: 9900 to {last} (1970-01-01T00:01:39.000Z to 1970-01-01T00:01:{time}.000Z)

      """
  })
}

// The file for a trip at sample 11500.
const later_name = "1970-01-01T00-01-54.000000Z_1970-01-01T00-01-57.000000Z.json"

test "a file's range is fetched before a later open event" {
  after_outage("--batch 100", worker => {
    Peers.second = 120
    Peers.trips.push(("north", 11_500))
    wait(500ms * each(1..=5))
    set_peer("south", :ok)
    wait(10s)
    expect starts_asked_of("south")
      == [9900, 10_000, 10_100, 10_200, 11_400, 11_500, 11_600, 11_700]
    expect sample_counts(first_name) == [301, 301] and sample_counts(later_name) == [301, 301]
    expect worker.stdout().count("filled") == 1
  })
}

// South sends 9900 to 9999, and falls silent again.
fn send_one_batch() {
  Peers.south_replies_left = 1
  set_peer("south", :ok)
  wait_for(10s, () => Peers.south_replies_left == 0)
  wait(100ms)
}

test "a file that has been moved away isn't filled or reported" {
  after_outage("--batch 100", worker => {
    if each(false, true) { send_one_batch() }
    move_all_away()
    Peers.south_replies_left = none
    set_peer("south", :ok)
    wait(each(0s, 10s))
    expect end_run(worker) == 0 and event_names() == [] and later_reports(worker) == ""
  })
}

test "a part is written after the patience, or at a stop" {
  after_outage("--batch 100", worker => {
    send_one_batch()
    wait(2s)
    expect later_reports(worker) == ""
    if each(false, true) { wait(2s) } else { expect end_run(worker) == 0 }
    expect sample_counts(first_name) == [301, 100]
    expect later_reports(worker) == """
      filled {first_name}
        north: 301 of 301 samples
        south: 100 of 301 samples
          unfetched: 10000 to 10200 (1970-01-01T00:01:40.000Z to 1970-01-01T00:01:42.000Z)

      """
  })
}

test "a fill that can't be written is NOT SAVED at a stop" {
  after_outage("--batch 100", worker => {
    contents = read_file("events/{first_name}")
    send_one_batch()
    set_disk_fault(:full)
    wait(each(0s, 10s))
    expect end_run(worker) == 1 and read_file("events/{first_name}") == contents
    expect later_reports(worker) == """
      NOT SAVED: 1970-01-01T00:01:39.000Z to 1970-01-01T00:01:42.000Z
        north: 301 of 301 samples are in the folder already
        south: 0 of 301 samples
          unfetched: 10000 to 10200 (1970-01-01T00:01:40.000Z to 1970-01-01T00:01:42.000Z)
          fetched but not saved: 9900 to 9999 (1970-01-01T00:01:39.000Z to 1970-01-01T00:01:39.990Z)

      """
  })
}

test "a fill that failed is tried again every 5 s, and reported" {
  after_outage("", worker => {
    set_disk_fault(each(DiskFault.full, DiskFault.error, DiskFault.error_after(1)))
    set_peer("south", :ok)
    wait_for(10s, () => worker.stderr().contains("couldn't fill"))
    wait(7s)
    expect worker.stderr().count("couldn't fill") == 2

    Peers.second = 400
    set_disk_fault(:ok)
    wait(5s)
    expect later_reports(worker) == whole_report and end_run(worker) == 0
  })
}

test "a trigger that joins a file loses nothing that has arrived" {
  longer = "1970-01-01T00-01-39.000000Z_1970-01-01T00-01-45.000000Z.json"
  Peers.second = 102
  after_outage("--batch 100", worker => {
    send_one_batch()
    Peers.second = 110
    Peers.trips.push(("north", 10_300))
    wait(500ms)
    is_stopped = each(false, true)
    if not is_stopped {
      // South comes back without the samples that it sent.
      Peers.second = 300
      Peers.south_replies_left = none
      wait(10s)
    }

    count = if is_stopped { 100 } else { 600 }
    expect end_run(worker) == 0 and event_names() == [longer]
    expect sample_counts(longer) == [601, count]
    expect (worker.stdout().cut_text("saved {longer}").1 else "").contains("south: {count} of 601")
  })
}

test "a range that keeps failing holds up neither trips nor later events" {
  Peers.unreadable["south"] = (10_000, 10_000)
  Peers.unreadable_delay_ms = each(0, 60_000)
  after_outage(each("", "--batch 100"), worker => {
    set_peer("south", :ok)
    wait(each(0s, 5s))
    Peers.second = 120
    Peers.trips.push(("south", 11_500))
    wait_for(15s, () => event_names().has(later_name))
    expect sample_counts(later_name) == [301, 301]

    // In the end, only the unreadable sample is missing.
    wait(80s)
    expect missing_from_south(first_name)
      == [Range { first: 10_000, last: 10_000, reason: "unfetched" }]
    Peers.answered = []
    wait(20s)
    expect 2 <= rounds_asked_of("south") <= 10
    expect worker.stderr().count("south") == 3 and worker.stderr().count("keeps failing") == 1

    Peers.second = 400
    wait(5s)
    expect missing_from_south(first_name)
      == [Range { first: 10_000, last: 10_000, reason: "overwritten" }]
  })
}

test "a range that kept failing is fetched once it can be read" {
  Peers.unreadable["south"] = (0, 20_000)
  after_outage("", worker => {
    set_peer("south", :ok)
    wait(20s)

    // An open event's requests fail too, and the tries still aren't each logged.
    Peers.second = 120
    Peers.trips.push(("north", 11_500))
    wait(40s)
    expect sample_counts(later_name) == [301, 0] and worker.stderr().count("south") == 5
    expect rounds_asked_of("south") < 200  // Each halving takes 0.3 s.

    Peers.unreadable = Map()
    wait(3s)
    expect sample_counts(first_name) == [301, 301] and sample_counts(later_name) == [301, 301]
  })
}

test "two loggers' unreadable samples are all that's missing, and each logger is logged once" {
  Peers.unreadable = Map.of_pairs([("north", (9900, 9900)), ("south", (10_200, 10_200))])

  // A logger that answers just while the event is being saved is logged again, as README.md's
  // limits say. These times keep south's replies away from that instant.
  sim.set_max_delay(0ms)
  Peers.unreadable_delay_ms = 5
  on_still_bridge(() => {
    worker = start_run("--patience 3s")
    wait(1m)
    expect sample_counts(first_name) == [300, 300]
    expect missing_from(first_name) == [[unfetched(9900, 9900)], [unfetched(10_200, 10_200)]]
    lines = worker.stderr().lines().filter(line => line.contains("keeps failing"))
    expect lines.size == 2
    for name in ["north", "south"] { expect lines.count(line => line.contains(name)) == 1 }
  })
}

test "an unreadable sample is no longer asked for once it's overwritten" {
  Peers.trips = []
  Peers.unreadable["south"] = (10_050, 10_050)
  on_still_bridge(() => {
    write_unfilled(99, 102, period)
    worker = start_run("--patience 3s")
    wait_for(1m, () => worker.stdout().contains("south: 300 of 301"))
    earlier = worker.stdout()
    Peers.second = 400
    wait_for(10s, () => worker.stdout() != earlier)

    Peers.answered = []
    wait(20s)
    expect starts_asked_of("south") == [] and worker.stdout() == earlier + """
      filled {first_name}
        north: 301 of 301 samples
        south: 300 of 301 samples
          overwritten: 10050 to 10050 (1970-01-01T00:01:40.500Z to 1970-01-01T00:01:40.500Z)

      """
  })
}

// An earlier run is stopped at 101 s, without 10101 to 10200. Then no logger lists its trip.
fn leave_unfinished() {
  Peers.second = 101
  _ = run_once()
  expect sample_counts(first_name) == [201, 201]
  Peers.second = 110
  Peers.trips = []
}

fn hidden_names() -> List<Text> { names_in("events").filter(name => name.starts_with(".")) }

test "an earlier run's file is filled, without waiting for every logger" {
  on_still_bridge(() => {
    leave_unfinished()
    expect hidden_names() == [".index", ".ledger"]
    match each("kept", "lost", "damaged") {
      "lost" => for name in hidden_names() { remove_file("events/{name}") }
      "damaged" => for name in hidden_names() { write_file("events/{name}", "damaged") }
      else => {}
    }

    if each(true, false) {
      set_peer("south", :stall)
    } else {
      list = read_file("loggers.json") else panic("the loggers are listed")
      write_file("loggers.json", list.replace("10000\}]", "5000\}]"))
    }

    worker = start_run("--patience 3s")
    wait(1s)
    report = """
      filled {first_name}
        north: 301 of 301 samples
        south: 201 of 301 samples
          unfetched: 10101 to 10200 (1970-01-01T00:01:41.010Z to 1970-01-01T00:01:42.000Z)

      """
    expect worker.stdout() == report
    wait(10s)
    expect end_run(worker) == 0 and worker.stdout() == report
  })
}

test "an earlier run's ranges go ahead of a later trip from the first request" {
  on_still_bridge(() => {
    leave_unfinished()
    Peers.trips = [("south", 10_600)]
    Peers.answered = []
    _ = run_once()
    expect starts_asked_of("north") == [10_101, 10_500]
      and starts_asked_of("south") == [10_101, 10_500]
  })
}

test "a file that's put back is filled from the next start, even over its filled version" {
  on_still_bridge(() => {
    leave_unfinished()
    unfinished = read_file("events/{first_name}") else panic("it was saved")
    if each(true, false) { move_all_away() }
    _ = run_once()
    write_file("events/{first_name}", unfinished)
    expect run_once().stdout() == whole_report
  })
}

test "a damaged file isn't filled, and is left alone" {
  on_still_bridge(() => {
    leave_unfinished()
    damaged = (read_file("events/{first_name}") else panic("it was saved"))[..1000]
    write_file("events/{first_name}", damaged)
    expect run_once().stdout() == "" and read_file("events/{first_name}") == damaged
  })
}

test "whatever fails, a fill keeps what was saved, and the next run finishes it" {
  set_time_limit(120s)
  on_still_bridge(() => {
    leave_unfinished()
    earlier = read_event("events/{first_name}")
    simulate(() => {
      worker = start_run()
      wait(400ms)
      expect end_run(worker) is not none
    })

    for at, account in read_event("events/{first_name}").loggers {
      expect account.samples.starts_with(earlier.loggers[at].samples)
    }

    _ = run_once()
    expect event_names() == [first_name] and sample_counts(first_name) == [301, 301]
  })
}

test "a file that's moved away at any point of a fill doesn't come back" {
  set_time_limit(120s)
  on_still_bridge(() => {
    leave_unfinished()
    operation = each(1..=90)
    (worker, moved) =
      sim.pause_at_file_operation(operation, 1m, () => run_once(), _ => move_all_away())
    if operation == 90 { expect moved is none }  // So no operation was left out.

    expect event_names().is_empty() == (moved is not none)
      and not worker.stderr().contains("couldn't")
    if worker.stdout() != "" {
      expect read_event("{if moved is none { "events" } else { "archive" }}/{first_name}")
        .is_whole()
    }
  })
}
