// These tests stop the real main while it has files to fill, with the loggers in
// still_bridge.tests.
import server/scenarios {
  DiskFault, HostProcess, Peers, read_file, run_command, set_disk_fault, set_peer, wait, wait_for,
}
import sim
import ./folder {
  Range, event_names, move_all_away, move_away, name_of, read_event, sample_counts, unfilled,
  write_unfilled,
}
import ./still_bridge {
  StillBridge, end_run, first_name, on_still_bridge, period, run_once, start_run,
}

with scenarios, Peers = StillBridge { kept: 20_000, trips: [] }

// File i of a backlog runs from 10i s to 10i + 1 s.
fn backlog_name(file: Int) -> Text { name_of(10 * file, 10 * file + 1) }

// The story gets a worker that has found every range of a backlog. South is silent, and still has
// the samples of the last 10 files.
fn with_backlog(files: Int, options: Str, story: fn(HostProcess)) {
  sim.set_max_delay(0ms)  // Only the syncs take time.
  Peers.second = files * 10 + 105
  on_still_bridge(() => {
    for file in 1..=files { write_unfilled(10 * file, 10 * file + 1, period) }
    set_peer("south", :stall)
    worker = start_run("--patience 3s {options}")
    wait_for(1m, () => (read_file("events/.index") else "").count("\n") == files)
    story(worker)
  })
}

// South sends its 1,010 samples. A fill then takes about 0.1 s.
fn south_comes_back() {
  Peers.south_replies_left = 11
  set_peer("south", :ok)
  while Peers.south_replies_left != 1 { wait(5ms) }
  set_disk_fault(:slow(50ms), optional: true)
  wait(300ms)  // The last reply arrives.
}

fn reported_names(worker: HostProcess) -> List<Text> {
  worker.stdout().lines().filter_map(line => line.strip_prefix("filled ").map(name => "{name}"))
}

// Returns the names of the files that have changed, once it has checked that each is finished.
fn changed_names(files: Int) -> List<Text> {
  var names = List<Text>()
  for file in 1..=files {
    name = backlog_name(file)
    if read_file("events/{name}") == unfilled(10 * file, 10 * file + 1, period) { continue }
    [north, south] = read_event("events/{name}").loggers else panic("there are two loggers")
    expect north.samples.size == 101
    expect if file > files - 10 {
      south.samples.size == 101 and south.missing == []
    } else {
      south.missing
        == [Range { first: file * 1000, last: file * 1000 + 100, reason: "overwritten" }]
    }

    names.push(name)
  }

  names
}

test "a stop that has the time fills every file, and exits as soon as that's done" {
  set_time_limit(120s)
  with_backlog(300, each("", "--grace 10m"), worker => {
    south_comes_back()
    worker.signal(:term)
    expect worker.wait_for_exit(32s) == 0
    changed = changed_names(300)
    expect changed.size == 300 and reported_names(worker).sorted() == changed
    expect lines_about_files_left(worker) == []
  })
}

test "a stop begins with the files that gain samples" {
  // With so long a poll, every fill waits for the stop.
  with_backlog(20, "--poll 1m", worker => {
    south_comes_back()
    expect worker.stdout() == "" and end_run(worker) == 0
    changed = changed_names(20)
    expect reported_names(worker) == changed[10..20] + changed[..10]
  })
}

fn lines_about_files_left(worker: HostProcess) -> List<Text> {
  worker.stderr().lines().filter(line => line.contains("left")).map(line => "{line}")
}

test "a stop leaves the fills that it has no time for, and the next run writes them" {
  set_time_limit(120s)
  with_backlog(300, "--grace 3s", worker => {
    south_comes_back()
    worker.signal(each(:term, :int, :hup))
    expect worker.wait_for_exit(2900ms) is none
    worker.signal(:term)  // The time still counts from the first signal.
    expect worker.wait_for_exit(1100ms) == 0
    changed = changed_names(300)
    expect changed.size < 50 and changed[changed.size - 10] == backlog_name(291)
    expect reported_names(worker).sorted() == changed
    expect lines_about_files_left(worker)
      == ["stopped with {300 - changed.size} files left to fill"]

    next = start_run("--grace 3s")
    expect next.wait_for_exit(1m) is none
    all = changed_names(300)
    expect all.size == 300 and (reported_names(next) + changed).sorted() == all
    expect end_run(next) == 0 and lines_about_files_left(next) == []
  })
}

test "a file that has been moved away isn't counted as left" {
  with_backlog(20, "--poll 1m --grace 50ms", worker => {
    south_comes_back()
    for file in 2..=20 {
      if file != 11 { move_away(backlog_name(file)) }
    }

    expect end_run(worker) == 0 and reported_names(worker) == [backlog_name(11)]
    expect lines_about_files_left(worker) == ["stopped with 1 file left to fill"]
  })
}

test "files that are only waiting for a logger don't hold up a stop, and aren't counted as left" {
  with_backlog(300, "--grace 3s", worker => {
    worker.signal(:term)
    expect worker.wait_for_exit(100ms) == 0 and changed_names(300) == []
    expect worker.stdout() == "" and lines_about_files_left(worker) == []
  })
}

test "a second Ctrl-C doesn't wait for the time limit" {
  with_backlog(50, "--grace 3s", worker => {
    south_comes_back()
    worker.signal(:int)
    wait(1s)
    worker.signal(:int)
    expect worker.wait_for_exit(100ms) == 130
  })
}

test "an open event is saved in the same way with a time limit" {
  Peers.second = 101
  Peers.trips = [("north", 10_000)]
  on_still_bridge(() => {
    worker = start_run(each("", "--grace 30s", "--grace 1us"))
    wait(1s)
    worker.signal(:term)
    expect worker.wait_for_exit(100ms) == 0 and sample_counts(first_name) == [201, 201]
    expect worker.stdout() == """
      saved {first_name} (1 trigger)
        north: 201 of 301 samples
          unfetched: 10101 to 10200 (1970-01-01T00:01:41.010Z to 1970-01-01T00:01:42.000Z)
        south: 201 of 301 samples
          unfetched: 10101 to 10200 (1970-01-01T00:01:41.010Z to 1970-01-01T00:01:42.000Z)

      """
  })
}

test "a time limit has to be a time of more than 0s" {
  on_still_bridge(() => {
    refusal = run_command("loggers.json events --grace {each("0s", "5")}")
    expect refusal.exit_code == 2 and refusal.stderr.contains("--grace") and Peers.answered == []
  })
}

// Stops the worker, and hangs the disk at one of its file operations. Returns the exit code, or
// none if it takes over 2 s.
fn hang_disk_at(operation: Int, worker: HostProcess) -> Int? {
  (code, _) = sim.pause_at_file_operation(
    operation,
    1m,
    () => {
      worker.signal(:term)
      worker.wait_for_exit(2s)
    },
    _ => set_disk_fault(:stalled("events"), optional: true),
  )
  set_disk_fault(:ok)
  code
}

test "wherever the disk hangs, a stop ends on time and accounts for each file once" {
  set_time_limit(120s)
  with_backlog(10, "--poll 1m --grace 1s", worker => {
    south_comes_back()
    code = hang_disk_at(each(1..=80), worker)
    filled = reported_names(worker)
    changed = changed_names(10)

    // A disk that hangs in the middle of a swap has failed that fill.
    failed = worker.stdout().count("NOT SAVED")
    expect failed <= 1 and code == failed and failed == worker.stderr().count("couldn't fill")
    expect changed.starts_with(filled) and changed.size <= filled.size + failed
    expect lines_about_files_left(worker)
      == ["stopped with {10 - filled.size - failed} files left to fill"]

    Peers.south_replies_left = none
    _ = run_once()
    expect changed_names(10).size == 10
  })
}

test "a fill that's under way can't take the time that an open event needs" {
  with_backlog(10, "--grace 3s", worker => {
    set_disk_fault(:stalled("events/{backlog_name(1)}"))
    set_peer("south", :ok)
    wait(5s)
    Peers.second += 1
    Peers.trips = [("north", Peers.second * 100)]
    wait(1s)
    worker.signal(:term)
    wait(100ms)
    expect event_names().size == 11 and worker.stdout().starts_with("saved")
    expect worker.wait_for_exit(3900ms) == 0
    set_disk_fault(:ok)
    expect changed_names(10) == []
    expect lines_about_files_left(worker) == ["stopped with 10 files left to fill"]
  })
}

test "a fill that's slow at the stop is finished, if there's time" {
  with_backlog(10, "--grace 3s", worker => {
    set_disk_fault(:stalled("events/{backlog_name(1)}"))
    set_peer("south", :ok)
    wait(5s)
    worker.signal(:term)
    wait(1s)
    set_disk_fault(:ok)
    expect worker.wait_for_exit(100ms) == 0 and reported_names(worker) == changed_names(10)
    expect changed_names(10).size == 10 and lines_about_files_left(worker) == []
  })
}

test "the events that there's no time to save are NOT SAVED, unless they've been archived" {
  Peers.second = 200
  Peers.trips = [("north", 19_000)]
  on_still_bridge(() => {
    _ = run_once()
    move_all_away()

    Peers.trips.extend(List.filled_by(20, i => ("north", 5000 + 500 * i)))
    set_peer("south", :stall)
    worker = start_run("--grace 1s")
    wait(2s)
    set_disk_fault(each(DiskFault.slow(50ms), DiskFault.stalled("events")))
    worker.signal(:term)
    expect worker.wait_for_exit(2s) == 1
    set_disk_fault(:ok)

    // A save that was cut short may have left its file, and then nothing is reported as lost.
    report = worker.stdout()
    expect report.count("(1 trigger)") + report.count("NOT SAVED") == 20
    expect event_names().size + report.count("fetched but not saved") == 20

    set_peer("south", :ok)
    next = start_run()
    wait(10s)
    expect end_run(next) == 0
    expect event_names().map(sample_counts) == List.filled(20, [301, 301])
  })
}

test "a fill whose write has failed is reported in the same way with a time limit" {
  with_backlog(10, each("", "--grace 3s"), worker => {
    set_disk_fault(:full)
    set_peer("south", :ok)
    wait(3s)
    expect end_run(worker) == 1 and lines_about_files_left(worker) == []
    expect worker.stdout().count("NOT SAVED") == 10 and worker.stdout().starts_with("""
      NOT SAVED: 1970-01-01T00:00:10.000Z to 1970-01-01T00:00:11.000Z
        north: 101 of 101 samples are in the folder already
        south: 0 of 101 samples
          fetched but not saved: 1000 to 1100 (1970-01-01T00:00:10.000Z to 1970-01-01T00:00:11.000Z)
      NOT SAVED
      """)
  })
}

test "a failed fill and an open event that overlaps it share one report" {
  Peers.second = 103
  Peers.trips = [("north", 10_200)]
  on_still_bridge(() => {
    write_unfilled(99, 102, period)
    set_peer("south", :stall)
    worker = start_run(each("", "--grace 20s"))
    wait(1s)
    set_disk_fault(:full)
    set_peer("south", :ok)
    wait_for(10s, () => Peers.answered.has(("south", 10_301, 10_401)))

    expect end_run(worker) == 1 and worker.stderr().contains("couldn't save 1 of the events")
    expect read_file("events/{first_name}") == unfilled(99, 102, period)
    expect worker.stdout() == """
      NOT SAVED: 1970-01-01T00:01:39.000Z to 1970-01-01T00:01:44.000Z
        north: 301 of 501 samples are in the folder already
          unfetched: 10301 to 10400 (1970-01-01T00:01:43.010Z to 1970-01-01T00:01:44.000Z)
          fetched but not saved: 10201 to 10300 (1970-01-01T00:01:42.010Z to 1970-01-01T00:01:43.000Z)
        south: 0 of 501 samples
          unfetched: 10301 to 10400 (1970-01-01T00:01:43.010Z to 1970-01-01T00:01:44.000Z)
          fetched but not saved: 9900 to 10300 (1970-01-01T00:01:39.000Z to 1970-01-01T00:01:43.000Z)

      """
  })
}

test "a failed fill whose file can't be read in time calls none of that file's samples missing" {
  with_backlog(10, "--grace 3s", worker => {
    set_disk_fault(:full)
    set_peer("south", :ok)
    wait(3s)
    set_disk_fault(:stalled("events"))
    worker.signal(:term)
    expect worker.wait_for_exit(4s) == 1 and lines_about_files_left(worker) == []
    expect worker.stdout().count("NOT SAVED") == 10 and worker.stdout().starts_with("""
      NOT SAVED: 1970-01-01T00:00:10.000Z to 1970-01-01T00:00:11.000Z
        south:
          fetched but not saved: 1000 to 1100 (1970-01-01T00:00:10.000Z to 1970-01-01T00:00:11.000Z)
      NOT SAVED
      """)
  })
}

test "an event that there's no time for doesn't call the samples in its file lost" {
  Peers.second = 200
  Peers.trips = [("north", 19_000)]
  on_still_bridge(() => {
    _ = run_once()

    // The earlier trip's save takes all of the time.
    Peers.trips.insert(0, ("north", 5000))
    set_peer("south", :stall)
    worker = start_run("--grace 100ms")
    wait(2s)
    set_disk_fault(:slow(800ms))
    worker.signal(:term)
    expect worker.wait_for_exit(1100ms) == 1 and worker.stdout().ends_with("""
      NOT SAVED: 1970-01-01T00:03:09.000Z to 1970-01-01T00:03:12.000Z
        north: 301 of 301 samples are in the folder already
        south: 301 of 301 samples are in the folder already

      """)
  })
}
