// These tests stop the real main while it has files to fill, with the loggers in
// still_bridge.tests.
import json
import server/scenarios {
  HostProcess, Peers, read_file, run_command, set_disk_fault, set_peer, wait, wait_for, write_file,
}
import sim
import ./bridge { Range, Sample, Trip }
import ./event_file
import ./main
import ./still_bridge {
  StillBridge, end_run, first_name, list_loggers, move_away, read_event, sample_counts, start_run,
}
import ./timeline { Window }

with scenarios, Peers = StillBridge { kept: 20_000, trips: [] }

// File i of a backlog runs from 10i s to 10i + 1 s.
fn name_of(file: Int) -> Text {
  event_file.name_for(Window { first: file * 10_000_000, last: file * 10_000_000 + 1_000_000 })
}

fn range_of(file: Int, reason: Str) -> Range {
  Range { first: file * 1000, last: file * 1000 + 100, reason }
}

fn account(name: Str, missing: List<Range>, samples: List<Sample>) -> Text {
  json.object()
    .put("name", name)
    .put("period_us", 10_000)
    .put("oldest", 0)
    .put("missing", missing)
    .put("samples", samples)
    .finish()
}

// It has all of north's samples, and none of south's.
fn unfilled(file: Int) -> Text {
  samples = List.filled_by(101, i => {
    Sample { number: file * 1000 + i, time_us: (file * 1000 + i) * 10_000, microstrain: i % 100 }
  })

  triggers: List<Trip> = [Trip { time_us: samples[0].time_us, logger: "north" }]
  loggers = [account("north", [], samples), account("south", [range_of(file, "unfetched")], [])]
  json.object()
      .put("from_us", samples[0].time_us)
      .put("to_us", samples[100].time_us)
      .put("triggers", triggers)
      .raw_list("loggers", loggers)
      .finish()
    + "\n"
}

// The story gets a worker that has found every range of a backlog. South is silent, and still has
// the samples of the last 10 files.
fn with_backlog(files: Int, options: Str, story: fn(HostProcess)) {
  sim.set_max_delay(0ms)  // Only the syncs take time.
  Peers.second = files * 10 + 105
  scenarios.run(main.main, autostart: false, () => {
    list_loggers()
    for file in 1..=files { write_file("events/{name_of(file)}", unfilled(file)) }
    set_peer("south", :stall)
    worker = start_run("--patience 3s {options}")
    wait_for(1m, () => (read_file("events/.index") else "").count("\n") == files)
    story(worker)
  })
}

// South sends its 1,010 samples. A fill then takes about 0.1 s.
fn south_comes_back() {
  Peers.south_replies_left = 11
  set_peer("south", :ok)
  while Peers.south_replies_left != 1 { wait(5ms) }
  set_disk_fault(:slow(33ms), optional: true)
  wait(300ms)  // The last reply arrives.
}

fn reported_names(worker: HostProcess) -> List<Text> {
  worker.stdout().lines().filter_map(line => line.strip_prefix("filled ").map(name => "{name}"))
}

// Returns the names of the files that have changed, once it has checked that each is finished.
fn changed_names(files: Int) -> List<Text> {
  var names = List<Text>()
  for file in 1..=files {
    name = name_of(file)
    if read_file("events/{name}") == unfilled(file) { continue }
    [north, south] = read_event("events/{name}").loggers else panic("there are two loggers")
    expect north.samples.size == 101
    expect if file > files - 10 {
      south.samples.size == 101 and south.missing == []
    } else {
      south.missing == [range_of(file, "overwritten")]
    }

    names.push(name)
  }

  names
}

test "a stop that has the time fills every file, and exits as soon as that's done" {
  set_time_limit(120s)
  with_backlog(300, each("", "--grace 10m"), worker => {
    south_comes_back()
    worker.signal(:term)
    expect worker.wait_for_exit(32s) == 0
    changed = changed_names(300)
    expect changed.size == 300 and reported_names(worker).sorted() == changed
    expect lines_about_files_left(worker) == []
  })
}

test "a stop begins with the files that gain samples" {
  // With so long a poll, every fill waits for the stop.
  with_backlog(20, "--poll 1m", worker => {
    south_comes_back()
    expect worker.stdout() == "" and end_run(worker) == 0
    changed = changed_names(20)
    expect reported_names(worker) == changed[10..20] + changed[..10]
  })
}

fn lines_about_files_left(worker: HostProcess) -> List<Text> {
  worker.stderr().lines().filter(line => line.contains("left")).map(line => "{line}")
}

test "a stop leaves the fills that it has no time for, and the next run writes them" {
  set_time_limit(120s)
  with_backlog(300, "--grace 3s", worker => {
    south_comes_back()
    worker.signal(each(:term, :int, :hup))
    expect worker.wait_for_exit(2900ms) is none
    worker.signal(:term)  // The time still counts from the first signal.
    expect worker.wait_for_exit(1100ms) == 0
    changed = changed_names(300)
    expect changed.size < 50 and changed[changed.size - 10] == name_of(291)
    expect reported_names(worker).sorted() == changed
    expect lines_about_files_left(worker)
      == ["stopped with {300 - changed.size} files left to fill"]

    next = start_run("--grace 3s")
    expect next.wait_for_exit(1m) is none
    all = changed_names(300)
    expect all.size == 300 and (reported_names(next) + changed).sorted() == all
    expect end_run(next) == 0 and lines_about_files_left(next) == []
  })
}

test "a file that has been moved away isn't counted as left" {
  with_backlog(20, "--poll 1m --grace 50ms", worker => {
    south_comes_back()
    for file in 2..=20 {
      if file != 11 { move_away(name_of(file)) }
    }

    expect end_run(worker) == 0 and reported_names(worker) == [name_of(11)]
    expect lines_about_files_left(worker) == ["stopped with 1 file left to fill"]
  })
}

test "files that are only waiting for a logger don't hold up a stop, and aren't counted as left" {
  with_backlog(300, "--grace 3s", worker => {
    worker.signal(:term)
    expect worker.wait_for_exit(100ms) == 0 and changed_names(300) == []
    expect worker.stdout() == "" and lines_about_files_left(worker) == []
  })
}

test "a second Ctrl-C doesn't wait for the time limit" {
  with_backlog(50, "--grace 3s", worker => {
    south_comes_back()
    worker.signal(:int)
    wait(1s)
    worker.signal(:int)
    expect worker.wait_for_exit(100ms) == 130
  })
}

test "an open event is saved in the same way with a time limit" {
  Peers.second = 101
  Peers.trips = [("north", 10_000)]
  scenarios.run(main.main, autostart: false, () => {
    list_loggers()
    worker = start_run(each("", "--grace 30s", "--grace 1us"))
    wait(1s)
    worker.signal(:term)
    expect worker.wait_for_exit(100ms) == 0 and sample_counts(first_name) == [201, 201]
    expect worker.stdout() == """
      saved {first_name} (1 trigger)
        north: 201 of 301 samples
          unfetched: 10101 to 10200 (1970-01-01T00:01:41.010Z to 1970-01-01T00:01:42.000Z)
        south: 201 of 301 samples
          unfetched: 10101 to 10200 (1970-01-01T00:01:41.010Z to 1970-01-01T00:01:42.000Z)

      """
  })
}

test "a time limit has to be a time of more than 0s" {
  scenarios.run(main.main, autostart: false, () => {
    list_loggers()
    refusal = run_command("loggers.json events --grace {each("0s", "5")}")
    expect refusal.exit_code == 2 and refusal.stderr.contains("--grace") and Peers.answered == []
  })
}
