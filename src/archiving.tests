// These tests run the real main with the loggers in still_bridge.tests, while an engineer archives
// the files, or puts them back.
import server/scenarios {
  DiskFault, Peers, remove_file, set_disk_fault, set_peer, wait, write_file,
}
import sim
import ./folder {
  Range, Trip, contents_of, event_names, move_all_away, move_away, names_in, read_event,
  sample_counts,
}
import ./still_bridge { StillBridge, end_run, first_name, on_still_bridge, run_once, start_run }

with scenarios, Peers = StillBridge {}

test "an event whose file was moved away doesn't come back" {
  on_still_bridge(() => {
    _ = run_once()
    expect event_names() == [first_name] and sample_counts(first_name) == [301, 301]

    move_all_away()
    Peers.second = 200
    expect run_once().stdout() == "" and event_names() == []
  })
}

test "a file can be moved away while its event is open again" {
  on_still_bridge(() => {
    _ = run_once()
    Peers.second = 200
    set_peer("south", :stall)
    worker = start_run()
    wait(2s)
    move_all_away()
    expect end_run(worker) == 0 and worker.stdout() == "" and event_names() == []
  })
}

test "files count as saved if the ledger is missing or damaged" {
  on_still_bridge(() => {
    _ = run_once()
    is_damaged = each(false, true)
    if is_damaged { write_file("events/.ledger", "damaged") } else { remove_file("events/.ledger") }

    // That's so even in a run that doesn't hear of their trips.
    set_peer("north", each(:ok, :stall))
    expect run_once().stderr().contains("damaged") == is_damaged

    set_peer("north", :ok)
    move_all_away()
    last = run_once()
    expect last.stdout() == "" and event_names() == [] and not last.stderr().contains("damaged")
  })
}

test "a ledger that's deleted during a run is back after the stop" {
  on_still_bridge(() => {
    _ = run_once()
    worker = start_run()
    wait(1s)
    move_all_away()
    remove_file("events/.ledger")
    expect end_run(worker) == 0
    expect run_once().stdout() == "" and event_names() == []
  })
}

test "an older trip that was never saved is saved, and no other" {
  on_still_bridge(() => {
    _ = run_once()
    move_all_away()
    Peers.second = 200
    Peers.trips.push(("south", 5000))
    _ = run_once()

    name = "1970-01-01T00-00-49.000000Z_1970-01-01T00-00-52.000000Z.json"
    expect event_names() == [name]
    saved = read_event("events/{name}")
    gone = Range { first: 4900, last: 5200, reason: "overwritten" }
    expect saved.triggers.size == 1 and saved.loggers.map(each => each.missing) == [[gone], [gone]]
  })
}

test "a new trigger's file doesn't take an archived file's name" {
  stem = "1970-01-01T00-01-39.000000Z_1970-01-01T00-01-43.000000Z"
  Peers.trips.push(("north", 10_100))
  on_still_bridge(() => {
    set_peer("south", :stall)
    _ = run_once()
    expect event_names() == ["{stem}.json"]

    move_all_away()
    set_peer("south", :ok)
    Peers.trips.push(("south", 10_050))
    for is_new in [true, false] {
      report = run_once().stdout()
      expect if is_new {
        report.starts_with("saved {stem}-2.json (3 triggers)\n  north")
      } else {
        report == ""
      }

      expect event_names() == ["{stem}-2.json"] and sample_counts("{stem}-2.json") == [401, 401]
    }

    move_all_away()
    Peers.trips.push(("south", 10_060))
    _ = run_once()
    expect event_names() == ["{stem}-3.json"]
    expect read_event("events/{stem}-3.json").triggers.size == 4
  })
}

test "an event that wasn't saved is saved by the next run" {
  on_still_bridge(() => {
    worker = start_run()
    wait(10ms)
    set_disk_fault(each(DiskFault.full, DiskFault.error))
    wait(1s)
    expect end_run(worker) == 1 and worker.stdout().contains("NOT SAVED") and event_names() == []

    set_disk_fault(:ok)
    _ = run_once()
    expect event_names() == [first_name] and sample_counts(first_name) == [301, 301]
  })
}

test "an archived event isn't called NOT SAVED when the disk is full" {
  on_still_bridge(() => {
    _ = run_once()
    move_all_away()
    set_disk_fault(:full, optional: true)
    expect run_once().stdout() == ""
  })
}

const second_name = "1970-01-01T00-01-39.000000Z_1970-01-01T00-01-42.000000Z-2.json"

test "a file that's damaged after it was saved is saved again" {
  on_still_bridge(() => {
    _ = run_once()
    write_file("events/{first_name}", each("damaged", contents_of("events/{first_name}")[..8192]))
    _ = run_once()
    expect event_names() == [second_name] and sample_counts(second_name) == [301, 301]

    saved = contents_of("events/{second_name}")
    expect run_once().stdout() == "" and event_names() == [second_name]
    expect contents_of("events/{second_name}") == saved
  })
}

test "a file that's damaged twice is set aside twice, and saved under a third name" {
  third_name = first_name.replace(".json", "-3.json")
  Peers.kept = 20_000
  on_still_bridge(() => {
    _ = run_once()
    for name in [first_name, second_name] {
      write_file("events/{name}", contents_of("events/{name}")[..8192])
      _ = run_once()
    }

    expect names_in("events").count(name => name.contains(".json.damaged-")) == 2
    expect event_names() == [third_name] and sample_counts(third_name) == [301, 301]
  })
}

test "a damaged copy that's put back doesn't cost the archived original" {
  on_still_bridge(() => {
    _ = run_once()
    move_all_away()
    original = contents_of("archive/{first_name}")
    annotated = original.replace(`"from_us"`, `"note":"a crane","from_us"`)
    write_file("events/{first_name}", each(original[..8192], annotated))
    Peers.second = 200
    expect run_once().stderr().contains("moved a damaged event")

    gone = Range { first: 9900, last: 10_200, reason: "overwritten" }
    expect event_names() == [second_name]
    expect read_event("events/{second_name}").loggers.map(each => each.missing) == [[gone], [gone]]
    move_all_away()
    expect contents_of("archive/{first_name}") == original
  })
}

test "a file can be moved away at any point of a run" {
  set_time_limit(120s)
  on_still_bridge(() => {
    _ = run_once()

    // The next run has the same event, or a new trigger in the same window, or a longer window.
    trip: (Text, Int) = each(("north", 10_000), ("south", 10_000), ("south", 10_100))
    Peers.trips.push_unique(trip)
    operation = each(1..=90)
    (worker, moved) =
      sim.pause_at_file_operation(operation, 1m, () => run_once(), _ => move_all_away())
    if operation == 90 { expect moved is none }  // So no operation was left out.

    expect not worker.stdout().contains("NOT SAVED") and not worker.stderr().contains("couldn't")
    move_all_away()
    expect triggers_in("archive").has(Trip { time_us: trip.1 * 10_000, logger: trip.0 })
    if trip.0 == "north" { expect names_in("archive") == [first_name] }
    expect run_once().stdout() == "" and names_in("events") == [".ledger"]
  })
}

test "whatever fails before files are archived, no trip is skipped and no name is reused" {
  set_time_limit(120s)
  on_still_bridge(() => {
    // The run that fails writes a first file, or updates one, or joins one to a longer window.
    if each(false, true) { _ = run_once() }
    Peers.trips.push(("south", each(10_000, 10_100)))
    simulate(() => {
      worker = start_run()
      wait(300ms)
      expect end_run(worker) is not none
    })

    for number in [10_000, 10_100] {
      move_all_away()
      Peers.trips.push_unique(("north", number))
      _ = run_once()
      kept = triggers_in("archive") + triggers_in("events")
      for (logger, trip) in Peers.trips { expect kept.has(Trip { time_us: trip * 10_000, logger }) }
    }

    move_all_away()
  })
}

// A gauge trips, the worker is run, and then the engineer archives some of the files. Two trips'
// windows overlap unless they're three steps apart, and they may be the same.
data Round { is_north: Bool, step: Step, is_south_silent: Bool, archived: Archived }
type Step = Int where 0 <= it <= 4
type Archived = nothing | oldest | everything
type Rounds = List<Round> where it.size <= 5

fn triggers_in(folder: Str) -> List<Trip> {
  names_in(folder)
    .filter(name => name.ends_with(".json"))
    .flat_map(name => read_event("{folder}/{name}").triggers)
}

test "however files are archived, none comes back or replaces another, and no trip is skipped" (
  rounds: Rounds,
) with Peers = StillBridge { second: 200, trips: [] } {
  set_time_limit(120s)
  on_still_bridge(() => {
    for round in rounds {
      Peers.trips.push((if round.is_north { "north" } else { "south" }, 10_000 + round.step * 150))
      set_peer("south", if round.is_south_silent { :stall } else { :ok })
      archived = triggers_in("archive")
      left = event_names().map(name => (copy name, read_event("events/{name}")))
      report = run_once().stdout()

      // Each file has grown from one that was left, or has a trigger that the archive lacks.
      for name in event_names() {
        saved = read_event("events/{name}")
        expect left.any(((_, earlier)) => saved.from_us <= earlier.from_us <= saved.to_us)
          or saved.triggers.any(trigger => not archived.has(trigger))
        for (earlier_name, earlier) in left {
          if (earlier.from_us, earlier.to_us) == (saved.from_us, saved.to_us) {
            expect name == earlier_name
          }
        }
      }

      for name in names_in("archive") {
        expect not event_names().has(name) and not report.contains(name)
      }

      kept = archived + triggers_in("events")
      for (logger, number) in Peers.trips {
        if logger == "north" or not round.is_south_silent {
          expect kept.has(Trip { time_us: number * 10_000, logger })
        }
      }

      match round.archived {
        :nothing => {}
        :oldest => if event_names().first() is some(name) { move_away(name) }
        :everything => move_all_away()
      }
    }
  })
}
