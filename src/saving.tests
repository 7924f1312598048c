// These tests run the real main with the loggers in bridge.tests, and check that each sample is
// saved or reported when the worker is stopped or the disk fails.
import server/scenarios { DiskFault, Peers, set_disk_fault, set_peer, wait, write_file }
import ./bridge {
  Bridge, accounts_of, checked_events, number_at, on_bridge, seconds_of, sent_by, start_worker,
  stop, wait_until_second,
}
import ./report { labels_for }

with scenarios, Peers = Bridge {}

test "a stop saves the open event at once, and tells overwritten samples from unfetched ones" {
  Peers.ring_seconds["north"] = 1
  on_bridge([("north", 4)], () => {
    set_peer("south", :stall)
    worker = start_worker()
    wait_until_second(6)
    worker.signal(each(:term, :int, :hup))
    expect worker.wait_for_exit(100ms) == 0

    reasons = checked_events()[0].loggers.map(account => account.reasons())
    expect reasons == [["overwritten", "unfetched"], ["unfetched"], ["unfetched"]]
    expect worker.stdout().contains("""
        south: 0 of 21 samples
          unfetched: 7215566408 to 7215566428 (2027-03-01T09:00:02.000Z to 2027-03-01T09:00:07.000Z)
      """)
  })
}

test "whenever it's stopped, every sample that was sent is saved and the rest are accounted for" {
  on_bridge([("north", 1), ("south", 3)], () => {
    worker = start_worker()
    wait_until_second(2)
    wait(570ms * each(0..12))
    sent = sent_by("deck")
    wait(50ms)  // The replies that are on their way arrive.
    expect stop(worker) == 0

    [saved] = checked_events() else panic("there's one event")
    expect saved.loggers[2].samples.map(sample => sample.number).starts_with(sent)
  })
}

test "a stop saves each of several open events, with its own triggers and samples" {
  on_bridge([("north", -20), ("deck", -19), ("north", -10), ("north", 1)], () => {
    set_peer("south", :stall)
    worker = start_worker()
    wait_until_second(5)
    expect checked_events() == [] and stop(worker) == 0

    events = checked_events()
    expect events.map(saved => saved.triggers.map(trip => trip.logger))
      == [["north", "deck"], ["north"], ["north"]]
    for saved in events {
      expect saved.loggers.map(account => account.reasons()) == [[], ["unfetched"], []]
    }
  })
}

test "a damaged file that's in the way is logged and kept, and the event is saved" {
  on_bridge([("north", -10)], () => {
    write_file("events/2027-03-01T08-59-48.000000Z_2027-03-01T08-59-53.000000Z.json", "damaged")
    worker = start_worker()
    wait_until_second(2)
    expect checked_events().map(saved => saved.is_whole()) == [true]
    expect worker.stderr().count("moved a damaged event") == 1
  })
}

test "a stop waits for a save that's under way" {
  on_bridge([("north", -10)], () => {
    worker = start_worker("--poll 2s")
    wait_until_second(1)
    set_disk_fault(:slow(3s))
    wait_until_second(3)
    worker.signal(:term)
    expect worker.wait_for_exit(20s) == 0 and checked_events()[0].is_whole()
  })
}

test "the next run finishes an event that was cut short, in the same file" {
  on_bridge([("north", 4)], () => {
    first = start_worker()
    wait_until_second(5)
    first.signal(each(:term, :kill))
    expect first.wait_for_exit(1s) is not none

    _ = start_worker()
    wait_until_second(11)
    events = checked_events()
    expect events.size == 1 and events[0].is_whole() and events[0].triggers.size == 1
  })
}

test "a start removes a file that a crash left beside its replacement" {
  on_bridge([("north", -10)], () => {
    first = start_worker()
    wait_until_second(1)
    expect stop(first) == 0

    Peers.trips = []
    write_file(
      "events/2027-03-01T08-59-48.000000Z_2027-03-01T08-59-49.000000Z.json",
      `{"from_us":1803891588000000,"to_us":1803891589000000,"triggers":[],"loggers":[]}`,
    )

    _ = start_worker()
    wait_until_second(2)
    expect checked_events().map(seconds_of) == [(-12, -7)]
  })
}

test "events are still saved once nobody reads the reports" {
  on_bridge([("north", 1), ("north", 7)], () => {
    worker = start_worker()
    worker.close_output()
    wait_until_second(13)
    expect checked_events().map(saved => saved.is_whole()) == [true, true]
  })
}

test "while the disk is full or hangs, fetching goes on, and the events are saved afterward" {
  Peers.ring_seconds["north"] = 3
  on_bridge([("north", 2), ("north", 10)], () => {
    _ = start_worker()
    wait_until_second(1)
    set_disk_fault(each(DiskFault.full, DiskFault.stalled("events")))
    wait_until_second(17)
    expect checked_events() == []

    set_disk_fault(:ok)
    wait_until_second(23)
    expect checked_events().map(saved => saved.is_whole()) == [true, true]
  })
}

test "a stop with a full disk reports every event that it loses" {
  on_bridge([("north", 1), ("north", 8)], () => {
    worker = start_worker()
    wait_until_second(1)
    set_disk_fault(:full)
    wait_until_second(9)
    expect stop(worker) == 1
    expect worker.stdout().count("NOT SAVED") == 2
    expect worker.stdout().contains("fetched but not saved: 7215566396 to 7215566416")
  })
}

test "a lost event is reported in the log if the report can't be printed" {
  on_bridge([("north", 1)], () => {
    worker = start_worker()
    wait_until_second(1)
    set_disk_fault(:full)
    worker.close_output()
    wait_until_second(9)
    expect stop(worker) == 1
    expect worker.stderr().contains("NOT SAVED")
    expect worker.stderr().contains("fetched but not saved: 7215566396 to 7215566416")
  })
}

test "samples that an earlier run saved aren't reported missing when the disk is full" {
  Peers.ring_seconds["north"] = 10
  on_bridge([("north", 1)], () => {
    first = start_worker()
    wait_until_second(20)
    expect stop(first) == 0 and checked_events()[0].is_whole()

    // Without a new trigger, there would be nothing to write.
    Peers.trips.push(("south", 1))
    second = start_worker()
    set_disk_fault(:full)
    wait_until_second(22)
    expect stop(second) == 1
    expect second.stdout() == """
      NOT SAVED: 2027-03-01T08:59:59.000Z to 2027-03-01T09:00:04.000Z
        north: 51 of 51 samples are in the folder already
        south: 21 of 21 samples are in the folder already
        deck: 72 of 72 samples are in the folder already

      """
  })
}

test "whatever fails, the files keep the rules, and the next run completes the event" {
  set_time_limit(120s)
  on_bridge([("north", -9), ("south", -1)], () => {
    first = start_worker()
    wait_until_second(5)
    expect stop(first) == 0 and checked_events().size == 2

    // This trip joins the two files. The rings are long enough to outlast any outage.
    for name in ["north", "south", "deck"] { Peers.ring_seconds[name] = 100_000 }
    Peers.trips.push(("deck", -5))
    simulate(() => {
      second = start_worker("--poll 1s")
      wait(2s)
      second.signal(:term)
      expect second.wait_for_exit(20m) is not none
    })

    third = start_worker("--poll 1s")
    wait(2s)
    expect stop(third) == 0
    [saved] = checked_events() else panic("there's one event")
    expect seconds_of(saved) == (-11, 2) and saved.is_whole() and saved.triggers.size == 3
  })
}

type Second = Int where 0 <= it <= 15
type Seconds = Int where 0 <= it <= 20
type Syncs = Int where 0 <= it <= 4

// South comes back late with its trip, so one event may be closed twice. Its numbers are far from
// the other loggers', so they tell its ranges apart in the report.
test "after a stop on a failing disk, each sample is in a file or reported, and only once" (
  first_run: Second,
  late_trip: Second,
  outage: Seconds,
  good_syncs: Syncs,
) {
  set_time_limit(120s)
  on_bridge([("north", 1), ("south", late_trip)], () => {
    first = start_worker("--poll 1s")
    wait_until_second(first_run + 1)
    expect stop(first) == 0

    set_peer("south", :down)
    second = start_worker("--poll 1s")
    wait(10ms)
    set_disk_fault(:error_after(good_syncs))
    wait(outage * 1s)
    set_peer("south", :ok)
    wait(20s)
    expect stop(second) is not none

    lost = second.stdout().cut_text("NOT SAVED").1 else ""
    accounts = accounts_of("south")
    for trip in [1, late_trip] {
      for number in number_at("south", trip - 2)..=number_at("south", trip + 3) {
        times_reported = labels_for(number, lost).size
        if accounts.any(account => account.samples.any(sample => sample.number == number)) {
          expect times_reported == 0
        } else if accounts.any(account => account.is_missing(number)) {
          expect times_reported <= 1
        } else {
          expect times_reported == 1
        }
      }
    }
  })
}
