// These tests run the real main with the loggers in still_bridge.tests, and give it unusual
// windows.
import server/scenarios { Peers, set_peer, wait }
import ./still_bridge { StillBridge, on_still_bridge, start_run }

with scenarios, Peers = StillBridge {}

test "an event is logged once it's longer than ten minutes" {
  line = "long event: open since 1970-01-01T00:01:39.000Z, most triggers from north"
  Peers.trips = List.filled_by(600, i => ("north", (100 + i) * 100))
  on_still_bridge(() => {
    set_peer("south", :stall)
    worker = start_run()
    for (second, times) in [(697, 0), (698, 1), (699, 1)] {
      Peers.second = second
      wait(1s)
      expect worker.stderr().count("long event") == times
    }

    expect worker.stderr().lines().has(line)
  })
}
