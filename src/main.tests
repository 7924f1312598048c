// These tests run the real main on a simulated machine, network and clock, with the loggers in
// bridge.tests, and check what it fetches.
import server/scenarios {
  Behavior, CommandResult, Peers, checkpoint, run_command, set_peer, set_peer_behavior, wait,
  write_file,
}
import ./bridge {
  Bridge, accounts_of, checked_events, number_at, on_bridge, seconds_of, sent_by, start_worker,
  stop, trip_time, wait_until_second,
}
import ./folder { Range }

with scenarios, Peers = Bridge {}

test "one gauge's trip saves every logger's samples, with those that trail it" {
  on_bridge([("south", 4)], () => {
    worker = start_worker()
    wait_until_second(8)
    expect checked_events() == []

    wait_until_second(10)
    events = checked_events()
    expect events.size == 1 and seconds_of(events[0]) == (2, 7) and events[0].is_whole()
    expect worker.stdout() == """
      saved 2027-03-01T09-00-02.000000Z_2027-03-01T09-00-07.000000Z.json (1 trigger)
        north: 51 of 51 samples
        south: 21 of 21 samples
        deck: 72 of 72 samples

      """
  })
}

test "a list of loggers that can't be used is refused" {
  entry = `{"name":"a","url":"http://a","period_us":1}`
  (entries, message) = each(
    ("", "no loggers are listed"),
    ("{entry},{entry}", `"a" is listed twice`),
    (entry.replace("http://a", "a"), `"a" has no valid URL`),
    (entry.replace("http:", "https:"), "has to be plain http"),
    (entry.replace(":1", ":0"), "period_us"),
  )

  on_bridge([], () => {
    write_file("loggers.json", `{"loggers":[` + entries + "]}")
    refused = run_command("loggers.json events")
    expect refused.exit_code == 2 and refused.stderr.contains(message)
  })
}

test "a second worker can't use the same folder" {
  on_bridge([], () => {
    _ = start_worker()
    wait_until_second(1)
    expect run_command("loggers.json events") == CommandResult {
      exit_code: 1,
      stderr: "strain-collector: another worker is using events\n",
    }
  })
}

test "triggers that overlap are one event, though fetching has begun, and others are apart" {
  on_bridge([("north", 3), ("south", 8), ("deck", 14)], () => {
    _ = start_worker()
    wait_until_second(7)
    expect sent_by("north").size == 51  // The first window is all in before the second trip.

    wait_until_second(20)
    events = checked_events()
    expect events.map(seconds_of).first() == (1, 11)
    expect events.map(saved => saved.triggers.size) == [2, 1]
    expect events.all(saved => saved.is_whole())
    expect sent_by("north").size == events.sum(saved => saved.loggers[0].samples.size)
  })
}

test "a backlog is fetched oldest first, which beats the ring" {
  // At the start, the ring has only 3 s left for the oldest sample, and the backlog takes 5 s.
  Peers.ring_seconds["north"] = 30
  Peers.delays_ms["north"] = 300
  on_bridge([("south", -5), ("south", -25), ("south", -15)], () => {
    _ = start_worker("--batch 10")
    wait_until_second(8)
    events = checked_events()
    expect events.size == 3 and events.all(saved => saved.is_whole())
    expect sent_by("north").is_sorted()
  })
}

test "a link that's slower than the ring still gets some samples, and the rest are overwritten" {
  Peers.ring_seconds["north"] = 1
  Peers.delays_ms["north"] = 900
  on_bridge([("south", 4)], () => {
    _ = start_worker("--batch 3")
    wait_until_second(13)
    north = checked_events()[0].loggers[0]
    expect north.samples.size >= 9
    expect north.missing.size > 1 and north.reasons().all(reason => reason == "overwritten")
  })
}

test "a silent logger doesn't hold up the others, whose rings are short" {
  for name in ["north", "deck"] { Peers.ring_seconds[name] = 3 }
  on_bridge([("north", 4)], () => {
    set_peer("south", each(:stall, :down, :drop, :status(500)))
    worker = start_worker()
    wait_until_second(18)
    [north, south, deck] = checked_events()[0].loggers else panic("there are three loggers")
    expect north.missing.is_empty() and deck.missing.is_empty()
    expect south.missing
      == [Range { first: number_at("south", 2), last: number_at("south", 7), reason: "unfetched" }]
    expect worker.stderr().count("failed, and will be tried again") == 1
  })
}

test "a stalled request is tried again, and only what was overwritten meanwhile is lost" {
  Peers.ring_seconds["south"] = 4
  on_bridge([("north", 4)], () => {
    worker = start_worker()
    wait_until_second(3)
    set_peer("south", :stall)
    wait_until_second(7)
    set_peer("south", :ok)
    wait_until_second(11)

    south = checked_events()[0].loggers[1]
    expect south.reasons() == ["overwritten"] and south.missing[0].first == number_at("south", 2)
    expect south.samples.size >= 14
    expect worker.stderr().contains("answering again")
  })
}

test "the pause between tries doubles from 0.1 s up to 2 s, and starts again after an answer" {
  on_bridge([], () => {
    _ = start_worker()
    for start in [1, 15] {
      wait_until_second(start)
      set_peer("south", :status(500))
      outage = checkpoint()
      wait_until_second(start + 9)
      times = outage.outgoing_calls("").filter(call => call.peer == "south").map(call => call.at)
      tenths = List.filled_by(times.size - 1, i => (times[i + 1] - times[i]) / 100)
      expect tenths == [1, 2, 4, 8, 16, 20, 20]
      set_peer("south", :ok)
    }
  })
}

test "a reply that stalls partway is timed out and asked for again" {
  on_bridge([("north", 1)], () => {
    set_peer_behavior("south", Behavior { send_duration: 1m })
    worker = start_worker()
    wait_until_second(3)
    set_peer("south", :ok)
    wait_until_second(8)
    expect checked_events()[0].is_whole()
    expect worker.stderr().contains("its reply stalled or broke off")
  })
}

test "a logger isn't given up on while it's waiting to be asked" {
  on_bridge([("north", -1)], () => {
    _ = start_worker("--poll 20s")
    wait_until_second(45)
    expect checked_events().map(saved => saved.is_whole()) == [true]
  })
}

test "a logger that answers, but has stopped taking samples, is given up on" {
  Peers.last_seconds["south"] = 5
  on_bridge([("north", 4)], () => {
    _ = start_worker()
    wait_until_second(18)
    expect checked_events()[0].loggers[1].missing == [
      Range { first: number_at("south", 5) + 1, last: number_at("south", 7), reason: "unfetched" },
    ]
  })
}

test "a worker that was suspended asks the loggers before it gives up on them" {
  Peers.delays_ms["south"] = 500
  on_bridge([("north", 1)], () => {
    worker = start_worker()
    wait_until_second(2)
    worker.signal(:stop)
    wait_until_second(30)
    worker.signal(:cont)
    wait_until_second(35)
    expect checked_events().map(saved => saved.is_whole()) == [true]
  })
}

test "a trigger that's heard of after its neighbors were saved joins them into one file" {
  Peers.ring_seconds["north"] = 10
  on_bridge([("north", 2), ("south", 6), ("north", 10)], () => {
    set_peer("south", :down)
    worker = start_worker()
    wait_until_second(24)
    expect checked_events().map(seconds_of) == [(0, 5), (8, 13)]

    set_peer("south", :ok)
    wait_until_second(28)
    events = checked_events()
    expect events.size == 1 and seconds_of(events[0]) == (0, 13) and events[0].triggers.size == 3
    expect worker.stdout().count("replaces") == 2

    // North has kept what was saved, though its ring has moved on. The stretch between is gone.
    [north, south, deck] = events[0].loggers else panic("there are three loggers")
    expect south.missing.is_empty() and deck.missing.is_empty()
    expect north.missing == [
      Range {
        first: number_at("north", 5) + 1,
        last: number_at("north", 8) - 1,
        reason: "overwritten",
      },
    ]
  })
}

type Gauge = north | south | deck
type Second = Int where 0 <= it <= 15
type RingSeconds = Int where 1 <= it <= 10
type Trips = List<(Gauge, Second)> where it.size <= 5

test "with a flaky logger, any trips end up in events that cover just their windows" (
  trips: Trips,
  flaky: Gauge,
  ring: RingSeconds,
) {
  set_time_limit(120s)
  Peers.ring_seconds[flaky.name] = ring
  on_bridge(trips.map(((gauge, second)) => (copy gauge.name, Int(second))), () => {
    worker = start_worker("--poll 1s")
    set_peer(flaky.name, :flaky(40))
    wait_until_second(16)
    set_peer(flaky.name, :ok)
    wait_until_second(21)
    expect stop(worker) == 0

    var expected = List<(Int, Int)>()
    for at in trips.map(((gauge, second)) => trip_time(gauge.name, second)).sorted() {
      if expected.last() is some((from, to)) and at - 2_000_000 <= to {
        expected[expected.size - 1] = (from, at + 3_000_000)
      } else {
        expected.push((at - 2_000_000, at + 3_000_000))
      }
    }

    expect checked_events().map(saved => (saved.from_us, saved.to_us)) == expected
  })
}

type Seconds = Int where 0 <= it <= 20

test "loggers that answer every request in time lose nothing, however slow they or the worker are" (
  trip: Second,
  poll: Seconds,
  delay: Seconds,
  suspended: Seconds,
) {
  set_time_limit(120s)
  for name in ["north", "south", "deck"] { Peers.ring_seconds[name] = 1000 }
  Peers.delays_ms["south"] = delay * 1000
  on_bridge([("north", trip - 10)], () => {
    worker = start_worker("--poll {poll + 1}s --timeout 1m")
    wait_until_second(2)
    worker.signal(:stop)
    wait(suspended * 1s)
    worker.signal(:cont)
    for _ in 0..40 {
      if checked_events().is_empty() { wait(5s) }
    }

    expect checked_events().map(saved => saved.is_whole()) == [true]
  })
}

test "after any outage and restart, nothing stays unfetched and nothing that was sent is lost" (
  trips: Trips,
  outage: Seconds,
  restart: Seconds,
  ring: Seconds,
  is_flaky: Bool,
) {
  set_time_limit(120s)
  Peers.ring_seconds["south"] = 10 + ring
  on_bridge(trips.map(((gauge, second)) => (copy gauge.name, second * 2 - 20)), () => {
    set_peer("south", :down)
    first = start_worker("--poll 1s --batch 30")
    wait_until_second(restart + 1)
    expect stop(first) == 0

    Peers.trips.retain(((_, second)) => second > restart - 5)
    _ = start_worker("--poll 1s --batch 30")
    wait(outage * 1s)
    set_peer("south", if is_flaky { :flaky(30) } else { :ok })
    wait(5s)
    set_peer("south", :ok)
    wait(20s)

    accounts = checked_events().flat_map(saved => saved.loggers)
    expect not accounts.any(account => account.reasons().has("unfetched"))

    // A flaky link loses replies that the logger has sent.
    if not is_flaky {
      for account in accounts_of("south") {
        expect not sent_by("south").any(number => account.is_missing(number))
      }
    }
  })
}
