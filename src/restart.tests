// These tests run the real main again and again with the loggers in still_bridge.tests, which go on
// listing a trip that has been saved.
import server/scenarios { DiskFault, Peers, read_file, set_disk_fault, set_peer }
import ./folder { event_names }
import ./still_bridge {
  StillBridge, first_name, list_both_loggers, on_still_bridge, run_once, whole_report,
}

with scenarios, Peers = StillBridge {}

test "a restart with nothing new rewrites and reports nothing" {
  on_still_bridge(() => {
    _ = run_once()
    contents = read_file("events/{first_name}")
    Peers.second = 400
    set_disk_fault(each(DiskFault.ok, DiskFault.full), optional: true)
    expect run_once().stdout() == "" and read_file("events/{first_name}") == contents

    set_disk_fault(:ok)
    Peers.trips.push(("south", 10_100))
    longer = "1970-01-01T00-01-39.000000Z_1970-01-01T00-01-43.000000Z.json"
    expect run_once().stdout() == """
      saved {longer} (2 triggers)
        replaces {first_name}
        north: 301 of 401 samples
          overwritten: 10201 to 10300 (1970-01-01T00:01:42.010Z to 1970-01-01T00:01:43.000Z)
        south: 301 of 401 samples
          overwritten: 10201 to 10300 (1970-01-01T00:01:42.010Z to 1970-01-01T00:01:43.000Z)

      """
    expect event_names() == [longer]
  })
}

test "a restart that adds samples to a file reports it as filled" {
  on_still_bridge(() => {
    set_peer("south", :stall)
    _ = run_once()
    expect run_once().stdout() == ""

    set_peer("south", :ok)
    expect run_once().stdout() == whole_report
  })
}

test "a logger whose period has changed is listed once for each period" {
  Peers.kept = 20_000
  on_still_bridge(() => {
    set_peer("south", :stall)
    _ = run_once()

    set_peer("south", :ok)
    Peers.south_period = 20_000
    list_both_loggers()
    expect run_once().stdout() == """
      filled {first_name}
        north: 301 of 301 samples
        south: 0 of 301 samples
          unfetched: 9900 to 10200 (1970-01-01T00:01:39.000Z to 1970-01-01T00:01:42.000Z)
        south: 151 of 151 samples

      """
    expect event_names() == [first_name]
  })
}
