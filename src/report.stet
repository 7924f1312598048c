// What's printed about an event.
import ./archive { Stored }
import ./event { Event, Recording }
import ./timeline { Period, Span, Window, moment }

pub fn saved(stored: Stored) -> Text {
  collected = stored.event
  var report = "saved {stored.name} ({collected.triggers.size.with_noun("trigger", "triggers")})\n"
  for name in stored.replaced { report.add("  replaces {name}\n") }
  for recording in collected.recordings {
    report.add("  {recording.logger.name}: {recording.track.samples.size} of ")
    report.add("{recording.numbers(collected.window).size()} samples\n")
    report.add(gap_lines(recording, collected.window))
  }

  report
}

fn gap_lines(recording: Recording, window: Window) -> Text {
  period = recording.logger.period
  recording.gaps(window).map(gap => range_line(gap.reason.name, gap.numbers, period)).join("")
}

fn range_line(label: Str, numbers: Span, period: Period) -> Text {
  first = numbers.start
  last = numbers.end - 1
  "    {label}: {first} to {last} ({moment(first * period)} to {moment(last * period)})\n"
}
