// These tests run the real main with the loggers in still_bridge.tests, and give it unusual
// windows.
import server/scenarios { Peers, set_peer, start_command, wait }
import ./folder { event_names, sample_counts }
import ./still_bridge { StillBridge, end_run, on_still_bridge, run_once, start_run }

with scenarios, Peers = StillBridge { kept: 20_000 }

test "a window that would begin before the epoch begins at it" {
  name = "1970-01-01T00-00-00.000000Z_1970-01-01T00-00-02.500000Z.json"
  Peers.trips = [("north", 50)]
  on_still_bridge(() => {
    _ = run_once()
    expect event_names() == [name] and sample_counts(name) == [251, 251]
  })
}

test "a logger that takes no sample in a window of one instant has none missing" {
  Peers.south_period = 30_000
  on_still_bridge(() => {
    worker = start_command("loggers.json events --before 0s --after 0s")
    wait(600ms)
    expect end_run(worker) == 0 and worker.stdout() == """
      saved 1970-01-01T00-01-40.000000Z_1970-01-01T00-01-40.000000Z.json (1 trigger)
        north: 1 of 1 samples
        south: 0 of 0 samples

      """
  })
}

test "an event is logged once it's longer than ten minutes" with Peers = StillBridge {} {
  line = "long event: open since 1970-01-01T00:01:39.000Z, most triggers from north"
  Peers.trips = List.filled_by(600, i => ("north", (100 + i) * 100))
  on_still_bridge(() => {
    set_peer("south", :stall)
    worker = start_run()
    for (second, times) in [(697, 0), (698, 1), (699, 1)] {
      Peers.second = second
      wait(1s)
      expect worker.stderr().count("long event") == times
    }

    expect worker.stderr().lines().has(line)
  })
}
