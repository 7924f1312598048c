// These tests run the real main with the loggers in faulty_bridge.tests, and check that requests
// that fail cost no sample that the logger would send.
import server/scenarios { HostProcess, Peers, start_command, wait }
import ./faulty_bridge { FaultyBridge, Link, begin_at, missing_from, name_of, write_unfilled }
import ./main
import ./still_bridge { end_run, event_names }

with scenarios, Peers = FaultyBridge {}

fn from_second(second: Int, story: fn()) {
  scenarios.run(main.main, autostart: false, () => {
    begin_at(second)
    story()
  })
}

fn start_worker(options: Str = "") -> HostProcess {
  start_command("loggers.json events {options}".trim())
}

// The samples from 100 s to 130 s are wanted, and the loggers begin to overwrite them in 15 s.
fn race_the_ring(is_fill: Bool, seconds: Int, options: Str = "") {
  from_second(145, () => {
    if is_fill {
      _ = write_unfilled(100, 130)
    } else {
      Peers.trips = [("north", 100_000_000 / Peers.period)]
    }

    worker = start_worker("--before 0s --after 30s {options}")
    wait(seconds * 1s)
    expect end_run(worker) == 0 and event_names() == [name_of(100, 130)]
    expect missing_from(name_of(100, 130)) == [[], []]
    expect not worker.stderr().contains("keeps failing")
  })
}

test "on a poor link, a fill gets every sample, as an open event does" {
  set_time_limit(120s)
  Peers.period = 1000
  Peers.link = each(Link.losing(1), Link.busy(50ms))
  race_the_ring(is_fill: each(false, true), seconds: 5)
}
