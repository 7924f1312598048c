import ./track { track_of }

type Small = Int where 0 <= it <= 24

// Each step is a reply with these samples, or a file of five numbers that holds them.
type Step = reply(List<Small>) | file(position: Position, held: List<Small>, oldest: Small)
type Position = Int where 0 <= it <= 4

test "after any replies and files, the backlog matches a look at each number" (
  steps: [Step],
  from: Small,
) {
  var backlog = Backlog {}
  var is_unfetched = List.filled(25, false)
  var has_arrived = List.filled(25, false)
  for step in steps {
    match step {
      :reply(sent) => {
        is_new = sent.any(number => is_unfetched[number] and not has_arrived[number])
        expect backlog.receive(track_of(sent.map(number => Int(number)))) == is_new
        for number in sent {
          if is_unfetched[number] { has_arrived[number] = true }
        }
      }
      :file(position, held, oldest) => {
        numbers = Span { start: position * 5, end: position * 5 + 5 }
        backlog.replace(numbers, track_of(held.map(number => Int(number))).gaps(numbers, oldest))
        for number in numbers.start..numbers.end {
          is_held = held.any(other => other == number)
          is_unfetched[number] = not is_held and number >= oldest
          if is_held { has_arrived[number] = false }
        }
      }
    }
  }

  var lacking = List<Int>()
  for number in 0..25 {
    expect backlog.arrived.contains(number) == has_arrived[number]
    if number >= from and is_unfetched[number] and not has_arrived[number] { lacking.push(number) }
  }

  expect backlog.first_lacking(Span { start: from, end: 25 }).map(run => Int(run.start))
    == lacking.first()
}

test "a file has news once a sample has arrived, or an unfetched one is overwritten" {
  numbers = Span { start: 10, end: 20 }
  var backlog = Backlog {}
  backlog.replace(numbers, track_of([10, 11]).gaps(numbers, 0))
  expect not backlog.has_news(numbers, 12) and backlog.has_news(numbers, 13)
  expect not backlog.has_news(Span { start: 0, end: 10 }, 99)
  expect backlog.receive(track_of([19])) and backlog.has_news(numbers, 0)
}
