// These tests stop the real main while it has files to fill, with the loggers in
// still_bridge.tests.
import json
import server/scenarios {
  HostProcess, Peers, read_file, set_disk_fault, set_peer, wait, wait_for, write_file,
}
import sim
import ./bridge { Range, Sample, Trip }
import ./event_file
import ./main
import ./still_bridge { StillBridge, end_run, list_loggers, read_event, start_run }
import ./timeline { Window }

with scenarios, Peers = StillBridge { kept: 20_000, trips: [] }

// File i of a backlog runs from 10i s to 10i + 1 s.
fn name_of(file: Int) -> Text {
  event_file.name_for(Window { first: file * 10_000_000, last: file * 10_000_000 + 1_000_000 })
}

fn range_of(file: Int, reason: Str) -> Range {
  Range { first: file * 1000, last: file * 1000 + 100, reason }
}

fn account(name: Str, missing: List<Range>, samples: List<Sample>) -> Text {
  json.object()
    .put("name", name)
    .put("period_us", 10_000)
    .put("oldest", 0)
    .put("missing", missing)
    .put("samples", samples)
    .finish()
}

// It has all of north's samples, and none of south's.
fn unfilled(file: Int) -> Text {
  samples = List.filled_by(101, i => {
    Sample { number: file * 1000 + i, time_us: (file * 1000 + i) * 10_000, microstrain: i % 100 }
  })

  triggers: List<Trip> = [Trip { time_us: samples[0].time_us, logger: "north" }]
  loggers = [account("north", [], samples), account("south", [range_of(file, "unfetched")], [])]
  json.object()
      .put("from_us", samples[0].time_us)
      .put("to_us", samples[100].time_us)
      .put("triggers", triggers)
      .raw_list("loggers", loggers)
      .finish()
    + "\n"
}

// The story gets a worker that has found every range of a backlog. South is silent, and still has
// the samples of the last 10 files.
fn with_backlog(files: Int, options: Str, story: fn(HostProcess)) {
  sim.set_max_delay(0ms)  // Only the syncs take time.
  Peers.second = files * 10 + 105
  scenarios.run(main.main, autostart: false, () => {
    list_loggers()
    for file in 1..=files { write_file("events/{name_of(file)}", unfilled(file)) }
    set_peer("south", :stall)
    worker = start_run("--patience 3s {options}")
    wait_for(1m, () => (read_file("events/.index") else "").count("\n") == files)
    story(worker)
  })
}

// South sends its 1,010 samples. A fill then takes about 0.1 s.
fn south_comes_back() {
  Peers.south_replies_left = 11
  set_peer("south", :ok)
  while Peers.south_replies_left != 1 { wait(5ms) }
  set_disk_fault(:slow(33ms), optional: true)
  wait(300ms)  // The last reply arrives.
}

fn reported_names(worker: HostProcess) -> List<Text> {
  worker.stdout().lines().filter_map(line => line.strip_prefix("filled ").map(name => "{name}"))
}

// Returns the names of the files that have changed, once it has checked that each is finished.
fn changed_names(files: Int) -> List<Text> {
  var names = List<Text>()
  for file in 1..=files {
    name = name_of(file)
    if read_file("events/{name}") == unfilled(file) { continue }
    [north, south] = read_event("events/{name}").loggers else panic("there are two loggers")
    expect north.samples.size == 101
    expect if file > files - 10 {
      south.samples.size == 101 and south.missing == []
    } else {
      south.missing == [range_of(file, "overwritten")]
    }

    names.push(name)
  }

  names
}

test "a stop fills every file, and exits as soon as that's done" {
  with_backlog(300, "", worker => {
    south_comes_back()
    worker.signal(:term)
    expect worker.wait_for_exit(32s) == 0
    changed = changed_names(300)
    expect changed.size == 300 and reported_names(worker).sorted() == changed
  })
}

test "a stop begins with the files that gain samples" {
  // With so long a poll, every fill waits for the stop.
  with_backlog(20, "--poll 1m", worker => {
    south_comes_back()
    expect worker.stdout() == "" and end_run(worker) == 0
    changed = changed_names(20)
    expect reported_names(worker) == changed[10..20] + changed[..10]
  })
}
