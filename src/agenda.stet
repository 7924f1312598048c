// The events that are still being collected. They hold no samples, so merging two of them while
// requests are under way only changes a window.
import ./event { Trigger }
import ./timeline { Window }

// `heard_at` is when the worker heard of the latest of the triggers.
pub data OpenEvent { window: Window, triggers: List<Trigger>, heard_at: MonotonicTime }

pub type Agenda { pub readonly events: List<OpenEvent> = [] }
  // The events are in order of time, and no two overlap.
  claim are_apart(@events)

spec fn are_apart(events: [OpenEvent]) -> Bool {
  every i in 0..events.size {
    every j in 0..i { events[j].window.last < events[i].window.first }
  }
}

// This event has all the time and all the triggers of the other.
pub spec fn OpenEvent.includes(self, other: OpenEvent) -> Bool {
  @window.covers(other.window) and every trigger in other.triggers { @triggers.has(trigger) }
}

pub spec fn Agenda.includes(self, other: Agenda) -> Bool {
  every earlier in other.events {
    any event in @events { event.includes(earlier) }
  }
}

pub spec fn Agenda.has_time(self, time: Int) -> Bool {
  any event in @events { event.window.has(time) }
}

pub spec fn Agenda.has_trigger(self, trigger: Trigger) -> Bool {
  any event in @events { event.triggers.has(trigger) }
}

pub fn Agenda.new() -> Agenda {
  claim result.events.is_empty()

  Agenda {}
}

// Adds an event, and merges it with those that it overlaps.
pub fn Agenda.add(edit self, added: OpenEvent) {
  claim any event in @events { event.includes(added) }
  claim @includes(old self)

  // An event that it doesn't overlap stays as it was.
  claim every earlier in old @events {
    if not earlier.window.overlaps(added.window) { @events.has(earlier) }
  }

  // No other time is covered, and no trigger is made up.
  claim every time: Int {
    @has_time(time) == ((old self).has_time(time) or added.window.has(time))
  }

  claim every trigger: Trigger {
    @has_trigger(trigger) == ((old self).has_trigger(trigger) or added.triggers.has(trigger))
  }

  from = @events.partition_point(event => event.window.last < added.window.first)
  to = @events.partition_point(event => event.window.first <= added.window.last)
  later = @events.split_off(to)
  overlapping = @events.split_off(from)
  @events.push(merge(added, overlapping))
  @events.append(later)
}

fn merge(first: OpenEvent, take others: List<OpenEvent>) -> OpenEvent {
  claim result.includes(first)
  claim every other in old others { result.includes(other) }
  claim result.window.first == first.window.first
    or any other in old others { result.window.first == other.window.first }
  claim result.window.last == first.window.last
    or any other in old others { result.window.last == other.window.last }
  claim every trigger in result.triggers {
    first.triggers.has(trigger) or any other in old others { other.triggers.has(trigger) }
  }

  var merged = first
  for other in take others {
    merged = OpenEvent {
      window: merged.window.joined(other.window),
      triggers: combined(take merged.triggers, take other.triggers),
      heard_at: max(merged.heard_at, other.heard_at),
    }
  }

  merged
}

// The shorter list goes on the end of the longer, or each new trigger in a long event would cost
// more than the last.
fn combined(take triggers: List<Trigger>, take others: List<Trigger>) -> List<Trigger> {
  if triggers.size < others.size { swap(edit triggers, edit others) }
  triggers.append(others)
  triggers
}

// This is `has_time`, for code that runs.
pub fn Agenda.contains_time(self, time: Int) -> Bool {
  claim result == @has_time(time)

  at = @events.partition_point(event => event.window.last < time)
  at < @events.size and @events[at].window.first <= time
}

pub fn Agenda.filter(self, is_kept: fn(OpenEvent) -> Bool) -> Agenda {
  Agenda { events: @events.filter(is_kept) }
}

// Removes the events of `part`.
pub fn Agenda.remove(edit self, part: Agenda) {
  proved require every event in part.events { @events.has(event) }
  claim every event: OpenEvent {
    @events.has(event) == ((old @events).has(event) and not part.events.has(event))
  }

  @events.retain(event => not part.contains_time(event.window.first))
}
