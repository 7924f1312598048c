fn agenda_of(windows: [(Int, Int)]) -> Agenda {
  var agenda = Agenda.new()
  for (first, last) in windows {
    agenda.add(OpenEvent {
      window: Window { first, last },
      triggers: [Trigger { time: first, logger: "north" }],
      heard_at: Clock.monotonic(),
    })
  }

  agenda
}

fn windows_of(agenda: Agenda) -> List<(Int, Int)> {
  agenda.events.map(event => (Int(event.window.first), Int(event.window.last)))
}

test "windows that only come close stay apart, in order of time" {
  expect windows_of(agenda_of([(11, 20), (0, 10)])) == [(0, 10), (11, 20)]
}

test "a late trigger can join two events" {
  agenda = agenda_of([(0, 10), (20, 30), (50, 60), (10, 20)])
  expect windows_of(agenda) == [(0, 30), (50, 60)]
  expect agenda.events[0].triggers.size == 3
}

type Small = Int where 0 <= it <= 40

test "the events don't depend on the order that triggers are heard in" (starts: [Small]) {
  var expected = List<(Int, Int)>()
  for start in starts.sorted() {
    if expected.last() is some((first, last)) and start <= last {
      expected[expected.size - 1] = (first, start + 5)
    } else {
      expected.push((start, start + 5))
    }
  }

  expect windows_of(agenda_of(starts.map(start => (Int(start), start + 5)))) == expected
}
