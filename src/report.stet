// What's printed about an event.
import ./archive { Stored }
import ./event { Event, Fill, Logger, Recording }
import ./timeline { Period, Span, Window, moment }
import ./track { Track }

pub fn saved(stored: Stored) -> Text {
  collected = stored.event
  var report = match stored.outcome {
    :saved => "saved {stored.name} ({collected.triggers.size.with_noun("trigger", "triggers")})\n"
    :filled => "filled {stored.name}\n"
    :unchanged => return ""
  }

  for name in stored.replaced { report.add("  replaces {name}\n") }
  for recording in collected.recordings {
    report.add("  {recording.logger.name}: {recording.track.samples.size} of ")
    report.add("{recording.numbers(collected.window).size()} samples\n")
    report.add(gap_lines(recording, collected.window))
  }

  report
}

// This is the only record of an event that couldn't be saved, so it also lists what was fetched.
// The samples in `files` aren't lost, so they're in none of its ranges.
pub fn not_saved(collected: Event, files: [Event]) -> Text {
  window = collected.window
  var report = not_saved_heading(window)
  for recording in collected.recordings {
    numbers = recording.numbers(window)
    kept = saved_samples(recording.logger, numbers, files)
    report.add("  {recording.logger.name}: {kept.samples.size} of {numbers.size()} samples")
    report.add(if kept.samples.is_empty() { "\n" } else { " are in the folder already\n" })

    var known = copy recording, unsaved = copy recording
    known.track.add(kept)
    unsaved.track.remove(
      number => kept.first_missing(Span { start: number, end: number + 1 }) is none
    )
    report.add(gap_lines(known, window))
    report.add(fetched_lines(unsaved, window))
  }

  report
}

// For a failed fill whose file there's no time to read. That file accounts for the other samples.
pub fn not_filled(arrived: Fill) -> Text {
  var report = not_saved_heading(arrived.window)
  for recording in arrived.recordings {
    if recording.track.samples.is_empty() { continue }
    report.add("  {recording.logger.name}:\n{fetched_lines(recording, arrived.window)}")
  }

  report
}

fn not_saved_heading(window: Window) -> Text {
  "NOT SAVED: {moment(window.first)} to {moment(window.last)}\n"
}

fn fetched_lines(recording: Recording, window: Window) -> Text {
  period = recording.logger.period
  fetched_runs(recording, window)
    .map(run => range_line("fetched but not saved", run, period))
    .join("")
}

fn saved_samples(logger: Logger, numbers: Span, files: [Event]) -> Track {
  var kept = Track.new()
  for file in files {
    for recording in file.recordings {
      if recording.logger == logger { kept.add(recording.track.within(numbers)) }
    }
  }

  kept
}

fn fetched_runs(recording: Recording, window: Window) -> List<Span> {
  // With the gaps, these account for every sample of the window.
  claim every number: Int {
    (any run in result { run.has(number) })
      == (window.has(number * recording.logger.period) and recording.track.has(number))
  }

  claim every run in result { run.start < run.end <= recording.numbers(window).end }

  numbers = recording.numbers(window)
  var runs = List<Span>(), start = numbers.start
  gaps = recording.gaps(window)
  prove every gap in gaps {
    numbers.has(gap.numbers.start) and numbers.has(gap.numbers.end - 1)
  } by {
    prove gap.numbers.has(gap.numbers.start) and gap.numbers.has(gap.numbers.end - 1)
  }

  for at, gap in gaps {
    invariant start == if at == 0 { numbers.start } else { gaps[at - 1].numbers.end }
    invariant every number: Int {
      (any run in runs { run.has(number) })
        == (numbers.start <= number < start and not any each in gaps { each.numbers.has(number) })
    }

    runs.push(Span { start, end: gap.numbers.start })
    start = gap.numbers.end
  }

  runs.push(Span { start, end: numbers.end })
  runs.filter(run => run.size() > 0)
}

fn gap_lines(recording: Recording, window: Window) -> Text {
  period = recording.logger.period
  recording.gaps(window).map(gap => range_line(gap.reason.name, gap.numbers, period)).join("")
}

fn range_line(label: Str, numbers: Span, period: Period) -> Text {
  require numbers.size() > 0 and numbers.end - 1 <= timeline.end_of_time / period

  first = numbers.start
  last = numbers.end - 1
  "    {label}: {first} to {last} ({moment(first * period)} to {moment(last * period)})\n"
}
