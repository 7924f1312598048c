fn lost_event(first: Int, last: Int) -> Loss { :event(Event.new(Window { first, last }, [], [])) }

fn lost_fill(first: Int, last: Int) -> Loss { :fill(Fill.new(Window { first, last }, [])) }

test "events that overlap are joined, in whatever order they come, and others stay apart" {
  losses = [(50, 60), (10, 20), (0, 30), (30, 40)].map(((first, last)) => lost_event(first, last))
  expect joined(losses) == [lost_event(0, 40), lost_event(50, 60)]
}

test "a fill is only a loss of its own if it overlaps no event" {
  losses = [lost_event(10, 20), lost_fill(0, 10), lost_fill(20, 30), lost_fill(31, 40)]
  expect joined(losses) == [lost_event(0, 30), lost_fill(31, 40)]
}
