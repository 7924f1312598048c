// These tests run the real main on a simulated machine, network and clock, with the loggers in
// bridge.tests. A trigger's window runs from 2 s before it to 3 s after.
import server/scenarios { CommandResult, Peers, run_command, write_file }
import ./bridge {
  Bridge, Saved, loggers_file, read_and_check_events, start_worker, wait_until_second,
}

with scenarios, Peers = Bridge {}

fn on_bridge(trips: [(Text, Int)], story: fn()) {
  Peers.trips = trips
  scenarios.run(main, autostart: false, () => {
    write_file("loggers.json", loggers_file())
    story()
  })
}

fn checked_events() -> List<Saved> { read_and_check_events(Peers.oldest) }

test "one gauge's trip saves every logger's samples, with those that trail it" {
  on_bridge([("south", 4)], () => {
    worker = start_worker()
    wait_until_second(8)
    expect checked_events() == []

    wait_until_second(10)
    events = checked_events()
    expect events.size == 1 and events[0].seconds() == (2, 7) and events[0].is_whole()
    expect worker.stdout() == """
      saved 2027-03-01T09-00-02.000000Z_2027-03-01T09-00-07.000000Z.json (1 trigger)
        north: 51 of 51 samples
        south: 21 of 21 samples
        deck: 72 of 72 samples

      """
  })
}

test "a list of loggers that can't be used is refused" {
  entry = `{"name":"a","url":"http://a","period_us":1}`
  (entries, message) = each(
    ("", "no loggers are listed"),
    ("{entry},{entry}", `"a" is listed twice`),
    (entry.replace("http://a", "a"), `"a" has no valid URL`),
    (entry.replace("http:", "https:"), "has to be plain http"),
    (entry.replace(":1", ":0"), "period_us"),
  )

  on_bridge([], () => {
    write_file("loggers.json", `{"loggers":[` + entries + "]}")
    refused = run_command("loggers.json events")
    expect refused.exit_code == 2 and refused.stderr.contains(message)
  })
}

test "a second worker can't use the same folder" {
  on_bridge([], () => {
    _ = start_worker()
    wait_until_second(1)
    expect run_command("loggers.json events") == CommandResult {
      exit_code: 1,
      stderr: "strain-collector: another worker is using events\n",
    }
  })
}
